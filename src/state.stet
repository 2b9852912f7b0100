// The stored data, and the rules that it follows.
part validity

import error
import json
import server/api_keys
import server/saved_state { Tx }
import server/store
import ./contract { Definition, Name }
import ./lineage
import ./profile { Profile }
import ./quotas

// A shared definition or a contract, as it was last saved. `owner` is a member's id. Each save
// has a `revision` that no other has had, and `text_revision` is that of the last save that changed
// the text. `size` counts toward the owner's quota.
pub data Saved {
  owner: Text,
  revision: Int,
  text_revision: Int,
  size: Size,
  definition: Frozen<Definition>,
}

// A Saved as it's on the disk, where an older one has no `text_revision`.
data SavedRecord {
  owner: Text,
  revision: Int,
  text_revision: Int? = none,
  size: Size,
  definition: Frozen<Definition>,
}

pub Saved is StandIn {
  fn stand_in(self) -> SavedRecord {
    Saved { owner, revision, text_revision, size, definition } = self
    SavedRecord { owner, revision, text_revision, size, definition }
  }

  fn from_stand_in(take record: SavedRecord) -> Saved? {
    SavedRecord { owner, revision, text_revision, size, definition } = record

    // A list or a map that has just been read has up to twice the room that it needs, and a copy
    // has none to spare. Without this, the rows could take more memory after a restart than before.
    compact = Frozen.of(copy definition.value)
    Saved { owner, revision, text_revision: text_revision else revision, size, definition: compact }
  }
}

pub data SavedIndexes { owner: store.Index<Text>, parent: store.Index<Text> }

pub SavedIndexes is store.Indexes<Name, Saved> {
  fn add_keys(edit self, _name: Name, saved: Saved) {
    claim every name: Name {
      @parent.has(name) == ((old @parent).has(name) or saved.definition.extends.has(name))
    }

    @owner.add_amount(saved.owner, saved.size)
    for parent in saved.definition.extends { @parent.add(parent) }
  }
}

pub type SavedTable = store.Table<Name, Saved, store.InMemory, SavedIndexes>

// What a row of a SavedTable said before its last change, until that's undone. `parent_owners` says
// who owned each of its parents then, and is empty if it was kept before those were recorded.
pub data Earlier { definition: Frozen<Definition>, parent_owners: Map<Name, Text> = Map() }

// These count toward no quota, so they aren't held in memory.
pub type EarlierTable = store.Table<Name, Earlier, store.OnDisk>

// Later versions have higher `profile_id`s. The profile's `size` counts toward the quota of the
// dataset's `owner`. `posting` tells a version from a deleted one of the same name, and is 0 if it
// was posted before they were counted.
pub data Version { owner: Text, size: Size, profile_id: Text, posted_at: Moment, posting: Int = 0 }

pub data VersionIndexes {
  owner: store.Index<Text>,
  posted: store.Index<(Text, Text)>,
  profile: store.Index<Text>,
}

pub VersionIndexes is store.Indexes<(Name, Name), Version> {
  fn add_keys(edit self, key: (Name, Name), version: Version) {
    @owner.add_amount(version.owner, version.size)
    @posted.add((key.0, version.profile_id))
    @profile.add(version.profile_id)
  }
}

pub type State {
  pub definitions: SavedTable = store.Table(),
  pub contracts: SavedTable = store.Table(),  // by dataset
  pub earlier_definitions: EarlierTable = store.Table(),
  pub earlier_contracts: EarlierTable = store.Table(),

  // These are keyed by dataset and version.
  pub versions: store.Table<(Name, Name), Version, store.InMemory, VersionIndexes> = store.Table(),

  // These are large and keep coming, so they aren't held in memory.
  pub profiles: store.Table<Text, Profile, store.OnDisk> = store.Table(),

  // How many keys each member's datasets have. A member has no row until they next make one.
  pub key_counts: store.Table<Text, Int> = store.Table(),

  // The last revision and posting are in rows, so that a live page sleeps through other writes.
  pub counters: store.Table<Text, Int> = store.Table(),
}

pub State is store.Tables

pub fn State.last_revision(self) -> Int { @counters.get("revision") else 0 }

fn State.next_revision(edit self) -> Int {
  revision = @last_revision() + 1
  @counters.put("revision", revision)
  revision
}

// A deletion leaves no row to hold a new revision. It uses one up all the same, since live pages
// and checks in progress take the same last revision to mean that nothing has changed.
pub fn State.note_deletion(edit self) { _ = @next_revision() }

pub fn State.last_posting(self) -> Int { @counters.get("posting") else 0 }

pub fn State.next_posting(edit self) -> Int {
  posting = @last_posting() + 1
  @counters.put("posting", posting)
  posting
}

// Returns a row to save in place of `previous`, with a revision of its own.
pub fn State.revise(
  edit self,
  owner: Str,
  definition: Definition,
  previous: Saved? = none,
) -> Saved {
  revision = @next_revision()
  if previous is some(was) and definition.has_the_text_of(was.definition) {
    return Saved { ..was, owner, revision }
  }

  size = json.encode(definition).size
  Saved { owner, revision, text_revision: revision, size, definition: Frozen.of(definition) }
}

pub fn State.definition(self, name: Name) -> Saved { error.found(@definitions.get(name)) }

pub fn State.contract(self, dataset: Name) -> Saved {
  @contracts.get(dataset)
    else fail error.new(404, "that dataset has no contract", code: "no_dataset")
}

pub fn State.version(self, dataset: Name, version: Name) -> Version {
  _ = @contract(dataset)
  @versions.get((dataset, version))
    else fail error.new(404, "that version hasn't been posted", code: "no_version")
}

pub fn State.latest_version(self, dataset: Name) -> Name? {
  newest = @versions.all_by(it => it.posted).under(dataset).reversed().limit(1).keys()
  newest.first().map(((_, version)) => version)
}

pub fn State.profile(self, id: Str) -> Profile {
  @profiles.get(id) else panic("each version has its profile")
}

fn State.has_version_with(self, profile_id: Text) -> Bool {
  claim result == any key: (Name, Name) { @versions.row(key)?.profile_id == profile_id }

  @versions.count_by(it => it.profile, profile_id) > 0
}

pub fn State.unknown_parent(self, definition: Definition) -> Name? {
  definition.extends.first_where(parent => not @definitions.has(parent))
}

pub fn State.text_revision_of(self, name: Name) -> Int? {
  @definitions.read(name, saved => saved.text_revision)
}

// Who owns each of these definitions. Those that don't exist are left out.
pub fn State.owners_of(self, names: [Name]) -> Map<Name, Text> {
  claim every name: Name {
    result.get(name) == if names.has(name) { @definitions.row(name)?.owner } else { none }
  }

  var owners = Map<Name, Text>()
  for name in names {
    if @definitions.get(name) is some(saved) { owners[name] = saved.owner }
  }

  owners
}

pub fn State.parents_of(self, name: Name) -> List<Name>? {
  claim result == @definitions.row(name)?.definition.extends

  @definitions.read(name, saved => copy saved.definition.extends)
}

// Fails with `lineage.Broken`.
pub fn State.lineage_of(self, extends: [Name]) -> List<Name> {
  claim if succeeds {
    lineage.is_lineage(result, extends, name => @parents_of(name))
  }

  claim if succeeds {
    every name in result { @is_on_no_cycle(name) }
  }

  claim if @has_every_parent() and @has_no_cycle() and @has_each(extends) { succeeds }

  order = lineage.of(extends, name => @parents_of(name))
  prove every names: List<Name> {
    if @is_cycle(names) {
      every name in names { not order.has(name) }
    }
  } by {
    lineage.no_cycle_has_a_place(order, names, name => @parents_of(name))
  }

  order
}

// Returns why the definition `name` can't stay as it has just been saved, if it can't. Any new
// cycle has to come back to it, so one that nothing extends needs no walk.
pub fn State.fault_of(self, name: Name) -> lineage.Broken? {
  claim if result is none {
    @has_parents_of(@definitions.row(name)) and @is_on_no_cycle(name)
  }

  claim if result is some(:cycle(names)) { @is_cycle(names) }

  // So no edit is refused that would leave the definitions sound.
  claim if @has_every_parent() and @has_no_cycle() { result is none }

  saved = try @definitions.get(name)
  if @unknown_parent(saved.definition) is some(parent) { return :unknown(parent) }
  if @is_extended(name) {
    _ = @lineage_of([name]) catch broken { return broken }
  }

  none
}

pub fn State.is_extended(self, name: Name) -> Bool {
  claim result == any child: Name {
    is_extension(@definitions.row(child), name) or is_extension(@contracts.row(child), name)
  }

  @definitions.count_by(it => it.parent, name) > 0 or @contracts.count_by(it => it.parent, name) > 0
}

pub const database = saved_state.Database<State>.new()

pub State is saved_state.Stored {
  keeps_members = true

  // This runs after every write, whichever route made it. If a rule is broken, nothing is saved.
  fn rules(before: State, after: State, edit tx: Tx) {
    // A new table won't compile until it's listed here. Give it a rule, or write `name: _`.
    State {
      definitions,
      contracts,
      earlier_definitions,
      earlier_contracts,
      versions,
      profiles,
      key_counts: _,  // `quotas.guard` has its rule.
      counters: _,
    } = after

    by_owner = definitions.all_changes(before.definitions, (_, was, now) => {
      is_own(was, tx.user_id) and is_own(now, tx.user_id)
    })

    kept_by_owner = tx.keeps_rule("only its owner changes a definition", by_owner)
    proved require kept_by_owner

    by_dataset_owner = contracts.all_changes(before.contracts, (_, was, now) => {
      is_own(was, tx.user_id) and is_own(now, tx.user_id)
    })

    kept_by_dataset_owner = tx.keeps_rule("only its owner changes a contract", by_dataset_owner)
    proved require kept_by_dataset_owner

    // Cached verdicts are found by their revisions, so this is what keeps them from going stale.
    (last, new_last) = (before.last_revision(), after.last_revision())
    revised = last <= new_last
      and definitions.all_changes(
        before.definitions,
        (_, _, now) => is_revised(now, last, new_last),
      )
      and contracts.all_changes(before.contracts, (_, _, now) => is_revised(now, last, new_last))
    kept_revised = tx.keeps_rule("each edit has a higher revision than all before it", revised)
    proved require kept_revised

    // A check begins again, and a cached verdict is passed over, just for a new `text_revision`.
    marked = definitions.all_changes(before.definitions, (_, was, now) => is_marked(was, now))
      and contracts.all_changes(before.contracts, (_, was, now) => is_marked(was, now))
    kept_marked = tx.keeps_rule("a text's revision rises just when it changes", marked)
    proved require kept_marked

    no_orphans = definitions.all_changes(before.definitions, (name, _, now) => {
      now is not none or not after.is_extended(name)
    })

    kept_no_orphans = tx.keeps_rule("a definition stays while anything extends it", no_orphans)
    proved require kept_no_orphans

    sound =
      definitions.all_changes(before.definitions, (name, _, _) => after.fault_of(name) is none)
    kept_sound = tx.keeps_rule("a definition's parents exist, and don't include it", sound)
    proved require kept_sound

    has_parents = contracts.all_changes(before.contracts, (_, _, now) => {
      saved = now else return true
      after.unknown_parent(saved.definition) is none
    })

    kept_has_parents = tx.keeps_rule("a contract's parents exist", has_parents)
    proved require kept_has_parents

    in_step = are_in_step(
      before.definitions, definitions, before.earlier_definitions, earlier_definitions,
    ) and are_in_step(before.contracts, contracts, before.earlier_contracts, earlier_contracts)
    tx.guard_rule("an earlier text is the one from before the last change", in_step)

    by_publisher = versions.all_changes(before.versions, ((dataset, _), _, now) => {
      contracts.get(dataset)?.owner == tx.user_id or (now is not none and is_by_key_of(dataset, tx))
    })

    tx.guard_rule("only a dataset's owner or pipelines change its versions", by_publisher)

    never_edited =
      versions.all_changes(before.versions, (_, was, now) => was is none or now is none)
    kept_never_edited = tx.keeps_rule("a version is never edited", never_edited)
    proved require kept_never_edited

    // This keeps a version that's deleted and posted again from getting the old one's verdict.
    (last_posting, new_last_posting) = (before.last_posting(), after.last_posting())
    numbered = last_posting <= new_last_posting
      and versions.all_changes(before.versions, (_, _, now) => {
        posted = now else return true
        last_posting < posted.posting <= new_last_posting
      })

    kept_numbered = tx.keeps_rule("each posting has a higher number than all before it", numbered)
    proved require kept_numbered

    with_profile = versions.all_changes(before.versions, (_, was, now) => {
      if now is some(posted) { return profiles.has(posted.profile_id) }
      was is some(deleted) and not profiles.has(deleted.profile_id)
    })

    kept_with_profile = tx.keeps_rule("a version comes and goes with its profile", with_profile)
    proved require kept_with_profile

    profile_stays = profiles.all_changes(before.profiles, (id, was, now) => {
      was is none or (now is none and not after.has_version_with(id))
    })

    tx.guard_rule("a profile stays as it is until its version goes", profile_stays)

    // Otherwise they would pass to whoever took the name next.
    no_versions_left = contracts.all_changes(before.contracts, (dataset, _, now) => {
      now is not none or versions.count_under(dataset) == 0
    })

    kept_no_versions_left = tx.keeps_rule("a dataset stays while it has versions", no_versions_left)
    proved require kept_no_versions_left

    quotas.guard(before, after, edit tx)

    // These never run. They say what the rules above add up to (validity.stet).
    if not tx.skips_proof {
      proved require if before.is_valid() { after.is_valid() }
      proved require if before.is_valid() { profile_stays }
      proved require if before.is_valid() { in_step }
      proved require if before.is_valid() { after.follows(before) }
    }
  }
}

fn is_own(row: Saved?, user_id: Str) -> Bool { row is none or row?.owner == user_id }

fn is_revised(row: Saved?, last: Int, new_last: Int) -> Bool {
  if row is some(saved) { last < saved.revision <= new_last } else { last < new_last }
}

fn is_marked(was: Saved?, now: Saved?) -> Bool {
  saved = now else return true
  if was is some(replaced) and saved.definition.has_the_text_of(replaced.definition) {
    saved.text_revision == replaced.text_revision
  } else {
    saved.text_revision == saved.revision
  }
}

// Whether each row's earlier text is replaced by a change, used up by an undo, forgotten with a
// deletion, and otherwise left alone.
fn are_in_step(
  old_rows: SavedTable,
  rows: SavedTable,
  old_earlier: EarlierTable,
  earlier: EarlierTable,
) -> Bool {
  rows.all_changes(old_rows, (name, was, now) => {
    replaced = was?.definition else return true
    text = now?.definition else return not earlier.has(name)
    text.has_the_text_of(replaced) or match earlier.get(name) {
      some(kept) => kept.definition.has_the_text_of(replaced)
      none => old_earlier.get(name) is some(undone) and text.has_the_text_of(undone.definition)
    }
  })
    and earlier.all_changes(old_earlier, (name, _, _) => {
      replaced = old_rows.get(name)?.definition else return false
      text = rows.get(name)?.definition else return true
      not text.has_the_text_of(replaced)
    })
}

fn is_by_key_of(dataset: Str, tx: Tx) -> Bool {
  api_keys.list(tx.members, :team(dataset)).any(key => tx.caller_id == "key:{key.id}")
}
