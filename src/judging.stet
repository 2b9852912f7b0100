// Works out verdicts, and caches them.
import error
import json { Json }
import server/cached
import server/http { Request }
import server/saved_state
import ./contract { Name }
import ./layers { Layers }
import ./profile { Profile }
import ./state { database, State, Version }
import ./violations { Violation }

// An entry never becomes wrong, so this only says how long one may be kept.
const cache_lifetime = 24h

const max_tries = 5

// `resolution` rises whenever the contract or anything that it inherits from is saved.
pub data Verdict is Json {
  dataset: Text,
  version: Text,
  passed: Bool,
  violations: List<Violation>,
  resolution: Int,
  posted_at: Moment,
  checked_at: Moment,
}

// What a verdict is about: one posting of a version, and every layer of its contract.
pub type Subject { dataset: Name, version: Name, posted: Version, layers: Layers }

pub fn subject(state: State, dataset: Name, version: Name) -> Subject {
  posted = state.version(dataset, version)
  Subject { dataset, version, posted, layers: layers.of(state.contract(dataset), state) }
}

// A revision names one content for good, so this list stands for the fully resolved contract, and
// a hit needn't merge the layers. An edit to any of them leads to another key, so no entry ever has
// to be removed.
data Key is Json { dataset: Text, version: Text, posting: Int, revisions: List<Int> }

fn Subject.key(self) -> Key {
  Key {
    dataset: @dataset,
    version: @version,
    posting: @posted.posting,
    revisions: revisions(@layers),
  }
}

fn revisions(found: Layers) -> List<Int> { found.rows.map(row => row.revision) }

pub fn current(request: Request, find: pure fn(State) -> Subject fails error.Error) -> Verdict {
  current_each(request, state => [find(state)], verdict => verdict)[0]
}

// Returns what `show` makes of the verdict on each subject that `find` finds. Checks can take a
// while, so this begins again if any of their contracts was edited meanwhile.
pub fn current_each<T: Owned>(
  request: Request,
  find: pure fn(State) -> List<Subject> fails error.Error,
  show: fn(take Verdict) -> T,
) -> List<T> {
  claim if succeeds { last are_current returned true }

  for _ in 0..max_tries {
    state = database.state()
    (subjects, found_at) = (saved_state.read(request, state, find), state.last_revision())
    shown = subjects.map(found => show(found.cached_verdict(request, state)))
    if are_current(request, subjects, found_at) { return shown }
  }

  fail error.with_client_message(
    error.unavailable("a contract kept changing"),
    "the contract is being edited, so ask again",
  )
}

fn are_current(request: Request, subjects: [Subject], found_at: Int) -> Bool {
  database.read(request, latest => subjects.all(found => found.is_current(latest, found_at)))
}

// `found_at` is the last revision of the State in which this subject was found.
fn Subject.is_current(self, state: State, found_at: Int) -> Bool {
  if state.last_revision() == found_at { return true }
  state.contracts.get(@dataset) is some(own)
    and revisions(layers.of(own, state)) == revisions(@layers)
}

// `state` has to be the one in which this subject was found, since a later one may lack its
// profile.
fn Subject.cached_verdict(self, request: Request, state: Frozen<State>) -> Verdict {
  cached.any_answer("verdicts", cache_lifetime, @key(), () => {
    now = Clock.now()
    saved_state.read(request, state, stored => @judge(stored.profile(@posted.profile_id), now))
  })
}

fn Subject.judge(self, profile: Profile, now: Moment) -> Verdict {
  claim result.violations == violations.find(@layers.resolved(), profile)
  claim result.passed == violations.is_safe_to_use(@layers.resolved(), profile)

  found = violations.find(@layers.resolved(), profile)
  Verdict {
    dataset: @dataset,
    version: @version,
    passed: found.is_empty(),
    violations: found,
    resolution: revisions(@layers).max() else panic("a contract is its own last layer"),
    posted_at: @posted.posted_at,
    checked_at: now,
  }
}
