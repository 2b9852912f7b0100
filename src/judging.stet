// Works out verdicts, and caches them.
import error
import json { Json }
import server/cached
import server/http { Request }
import server/saved_state
import ./contract { Name }
import ./layers { Layers }
import ./profile { Profile }
import ./state { database, Saved, State, Version }
import ./violations { Violation }

// An entry never becomes wrong, so this only says how long one may be kept.
const cache_lifetime = 24h

const max_tries = 5

// A verdict can have far more than a person would read, or than the cache could hold for a page.
const max_brief_violations = 100
const max_brief_bytes = 64 << 10

// `resolution` rises whenever the contract or anything that it inherits from is saved.
pub data Verdict is Json {
  dataset: Text,
  version: Text,
  passed: Bool,
  violations: List<Violation>,
  resolution: Int,
  posted_at: Moment,
  checked_at: Moment,
}

pub type Length = whole | brief

// `verdict` has just the first violations if it's brief. `violation_count` counts them all.
pub data Excerpt is Json { verdict: Verdict, violation_count: Size }

fn Verdict.excerpt(take self, length: Length) -> Excerpt {
  claim result.violation_count == @violations.size
  claim result.verdict
    == Verdict { ..self, violations: @violations[..result.verdict.violations.size] }
  claim if length is :whole { result.verdict == self }

  violation_count = @violations.size
  var verdict = self
  if length is :brief { verdict.violations.truncate(brief_count(verdict.violations)) }
  Excerpt { verdict, violation_count }
}

// Any one violation fits, since the texts that it quotes are limited.
fn brief_count(found: [Violation]) -> Size {
  var bytes = 0
  for at, violation in found.first_items(max_brief_violations) {
    bytes += (violation.column?.size else 0) + violation.message.size
    if bytes > max_brief_bytes { return at }
  }

  min(found.size, max_brief_violations)
}

// What a verdict is about: one posting of a version, and every layer of its contract. It keeps the
// State that it was found in, since a later one may lack its profile.
type Subject {
  found_in: Frozen<State>,
  dataset: Name,
  version: Name,
  posted: Version,
  layers: Layers,
}
  claim @found_in.versions.row((@dataset, @version)) == @posted
  claim @layers.are_of_dataset(@dataset, @found_in)

fn subject(state: Frozen<State>, dataset: Name, version: Name) -> Subject {
  claim if succeeds {
    identical(result.found_in, state) and result.dataset == dataset and result.version == version
  }

  claim succeeds
    == (state.contracts.row(dataset) is not none
      and state.versions.row((dataset, version)) is not none)

  posted = state.version(dataset, version)
  Subject {
    found_in: state,
    dataset,
    version,
    posted,
    layers: layers.of(state.contract(dataset), state),
  }
}

// A text revision names one text for good, so this list stands for the fully resolved contract, and
// a hit needn't merge the layers. A change to any of them leads to another key, so no entry ever
// has to be removed.
data Key is Json {
  dataset: Text,
  version: Text,
  posting: Int,
  text_revisions: List<Int>,
  length: Length,
}

fn Subject.key(self, length: Length) -> Key {
  Key {
    dataset: @dataset,
    version: @version,
    posting: @posted.posting,
    text_revisions: @layers.text_revisions(),
    length,
  }
}

// A cached verdict is the one that a new check would give, whatever was changed in between.
pub proof fn one_key_has_one_verdict(
  a: Subject,
  b: Subject,
  lengths: (Length, Length),
  profile: Profile,
  now: Moment,
) {
  require a.found_in.is_valid() and b.found_in.follows(a.found_in)
  require a.key(lengths.0) == b.key(lengths.1)

  claim lengths.0 == lengths.1
  claim identical(a.layers.definitions(), b.layers.definitions())
  claim if a.layers.resolved() returns first and b.layers.resolved() returns second {
    identical(first, second)
  }

  claim identical(a.stored_profile(), b.stored_profile()) and a.stored_profile() is not none
  claim if a.judge(profile, now) returns kept and b.judge(profile, now) returns fresh {
    fresh == Verdict { ..kept, resolution: fresh.resolution }
  }

  prove identical(a.layers.ancestors, b.layers.ancestors)
  prove identical(a.layers.definitions(), b.layers.definitions())
  prove identical(a.layers.parents(), b.layers.parents())
}

spec fn Subject.stored_profile(self) -> Profile? { @found_in.profiles.row(@posted.profile_id) }

// Each is a dataset's name and a version's.
pub type Find = pure fn(State) -> List<(Name, Name)> fails error.Error

pub fn current(
  request: Request,
  dataset: Name,
  version_in: pure fn(State) -> Name fails error.Error,
) -> Verdict {
  claim before current_each<Verdict>(_, _, length, _) { length is :whole }

  current_each(request, state => [(dataset, version_in(state))], :whole, whole => whole.verdict)[0]
}

// Returns what `show` makes of the verdict on each version that `find` names. Checks can take a
// while, so this begins again if any of their contracts was changed meanwhile.
pub fn current_each<T: Copy + Owned>(
  request: Request,
  find: Find,
  length: Length,
  show: fn(take Excerpt) -> T,
) -> List<T> {
  // The last look is at just the subjects of the verdicts that are returned, and comes after them.
  claim if succeeds {
    last show_each<T>(subjects: judged) returned shown
      and identical(shown, result)
      and last are_current(checked) returned true
      and identical(checked, judged)
  }

  claim if succeeds {
    after show_each returned _ { are_current called }
  }

  claim before show_each<T>(_, _, cut_to, _) { cut_to == length }

  for _ in 0..max_tries {
    state = database.state()
    subjects = saved_state.read(request, state, stored => {
      find(stored).map(((dataset, version)) => subject(state, dataset, version))
    })

    shown = show_each(request, subjects, length, show)
    if are_current(subjects) { return shown }
  }

  fail error.with_client_message(
    error.unavailable("a contract kept changing"),
    "the contract is being edited, so ask again",
  )
}

fn show_each<T: Copy + Owned>(
  request: Request,
  subjects: [Subject],
  length: Length,
  show: fn(take Excerpt) -> T,
) -> List<T> {
  claim before Subject.cached_verdict(found, _, cut_to) {
    cut_to == length and any listed in subjects { identical(listed, found) }
  }

  subjects.map(found => show(found.cached_verdict(request, length)))
}

// This doesn't wait, so that an edit has the least time to slip in after it.
fn are_current(subjects: [Subject]) -> Bool {
  claim last saved_state.Database<State>.state returned latest
    and result == every found in subjects { found.is_current(latest) }

  latest = database.state()
  subjects.all(found => found.is_current(latest))
}

// Whether `now` has the layer's text, and has had it ever since this was found.
spec fn Subject.is_unchanged(self, layer: Saved, now: Saved?) -> Bool {
  now is some(saved)
    and identical(saved.definition, layer.definition)
    and saved.text_revision <= @found_in.last_revision()
}

fn Subject.is_current(self, latest: State) -> Bool {
  // It passes exactly when the contract still has these layers, and none of their texts has
  // changed.
  claim if @found_in.is_valid() and latest.follows(@found_in) {
    result
      == (@is_unchanged(@layers.rows[@layers.ancestors.size], latest.contracts.row(@dataset))
        and every at, name in @layers.ancestors {
          @is_unchanged(@layers.rows[at], latest.definitions.row(name))
        })
  }

  latest.last_revision() == @found_in.last_revision()
    or @layers.have_their_texts_in(latest, @dataset)
}

// A brief verdict has an entry of its own. If it were cut from the whole one's, a page of large
// verdicts would push each of them out of the cache before it was asked for again.
fn Subject.cached_verdict(self, request: Request, length: Length) -> Excerpt {
  claim before cached.any_answer<Key, Excerpt>(_, _, key, _) { key == @key(length) }
  claim if succeeds {
    last cached.any_answer<Key, Excerpt> returned kept
      and result == Excerpt {
        ..kept,
        verdict: Verdict { ..kept.verdict, resolution: @layers.last_revision() },
      }
  }

  claim before Subject.judge(judged, profile, _) {
    identical(judged, self) and identical(@stored_profile(), some(profile))
  }

  claim before Verdict.excerpt(_, cut_to) { cut_to == length }

  // A proof doesn't know that `read` passes on the State that it's given, so this names it again.
  var excerpt = cached.any_answer("verdicts", cache_lifetime, @key(length), () => {
    now = Clock.now()
    saved_state.read(request, @found_in, _ => {
      @judge(@found_in.profile(@posted.profile_id), now).excerpt(length)
    })
  })

  // A save that changes nothing raises this, and leaves the key as it was.
  excerpt.verdict.resolution = @layers.last_revision()
  excerpt
}

fn Subject.judge(self, profile: Profile, now: Moment) -> Verdict {
  claim result.violations == violations.find(@layers.resolved(), profile)
  claim result.resolution == @layers.last_revision()
  claim result.passed == violations.is_safe_to_use(@layers.resolved(), profile)

  found = violations.find(@layers.resolved(), profile)
  Verdict {
    dataset: @dataset,
    version: @version,
    passed: found.is_empty(),
    violations: found,
    resolution: @layers.last_revision(),
    posted_at: @posted.posted_at,
    checked_at: now,
  }
}
