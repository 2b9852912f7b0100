// How much one member may store. Sizes are in bytes of compact JSON.
import error
import runtime
import server/http
import server/saved_state { Tx }
import ./state { SavedTable, State }

// For the routes that take or send a definition, and those that take or send a profile. Either can
// take longer than a request is usually given, and a repeated profile is compared with a stored
// one.
pub const definition_routes = http.Options { max_body: 1 << 20, cpu: 5s }
pub const profile_routes = http.Options { max_body: 8 << 20, cpu: 5s, memory: 512 << 20 }

// For the routes that resolve a contract. It may inherit a whole quota of columns, and a verdict
// may have a violation for each.
pub const resolving_routes = http.Options { cpu: 10s, memory: 1 << 30 }

// A survey holds two verdicts at once, so it gets twice the memory of one. A safe save also holds
// copies of what its survey found.
pub const max_survey_memory = 2 << 30
pub const preview_routes = http.Options { ..definition_routes, cpu: 10s, memory: max_survey_memory }
pub const saving_routes = http.Options { ..preview_routes, memory: 2 * max_survey_memory }

pub const max_keys = 20_000

// The store refuses everyone's writes, and all but small reads, at three quarters of the memory.
// Texts stop growing sooner, so that they can't take it there, before a restart or after one.
pub type RoomForTexts = to_spare | used_up

pub fn room_for_texts() -> RoomForTexts {
  limit = runtime.read(:memory_limit) else return :to_spare
  used = runtime.read(:memory_long_lived) else return :to_spare
  if used < limit / 3 * 2 { :to_spare } else { :used_up }
}

// A text may always shrink, or keep its size.
pub fn RoomForTexts.require_for(self, growth: Int) {
  if self is :used_up and growth > 0 {
    fail error.with_client_message(
      error.new(507, "texts have used their share of the memory", code: "memory"),
      "there's no room to save it",
    )
  }
}

// Each message is sent with a 409.
pub fn guard(before: State, after: State, edit tx: Tx) {
  tx.guard_rule(
    "the quota of definitions",
    has_room(before.definitions, after.definitions),
    message: "an account may have 10,000 definitions, of 16 MiB in all",
  )

  tx.guard_rule(
    "the quota of contracts",
    has_room(before.contracts, after.contracts),
    message: "an account may have 10,000 contracts, of 16 MiB in all",
  )

  has_room_for_versions = after.versions.all_new_values(
    before.versions,
    row => row.owner,
    owner => {
      after.versions.count_by(it => it.owner, owner) <= 100_000
        and after.versions.sum_by(it => it.owner, owner) <= 8 << 30
    },
  )

  tx.guard_rule(
    "the quota of versions",
    has_room_for_versions,
    message: "an account may have 100,000 versions, with 8 GiB of profiles in all",
  )

  tx.guard_rule(
    "the quota of keys",
    after.key_counts.all_changes(before.key_counts, (_, _, count) => (count else 0) <= max_keys),
    message: "an account may have 20,000 keys, over all of its datasets",
  )
}

fn has_room(before: SavedTable, after: SavedTable) -> Bool {
  after.all_changes(before, (_, _, now) => {
    saved = now else return true
    after.count_by(it => it.owner, saved.owner) <= 10_000
      and after.sum_by(it => it.owner, saved.owner) <= 16 << 20
  })
}
