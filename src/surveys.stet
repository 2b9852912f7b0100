// Judges the latest version of each dataset that an edit reaches, with the edit and without it.
// Nothing here uses the cache, where an unsaved edit's verdicts would be filed under a revision
// that the next save goes on to take.
part proofs/surveys

import format
import server/members { Members }
import ./differences { DatasetDifference, Difference, Preview }
import ./contract { Contract, Definition, Name }
import ./edits { Edit }
import ./effort { Budget, Spend }
import ./heirs
import ./layers { Inheritance, Layers }
import ./lineage
import ./profile { Profile }
import ./state { Saved, State, Version }
import ./violations { Violation }

// Other writers wait while a safe save's write brings its survey up to date, so that work has three
// limits. The first two are tested before it begins, and bound what no step counts: reading each
// dataset's profile from the disk, going through its values, and gathering and merging its layers.
const max_datasets_in_a_write = 10
const max_bytes_in_a_write = 4 << 20

// Sizes miss a small contract that's slow, because its parents are tangled, or because it's copied
// for each dataset that inherits it. Only resolving shows that, so steps are counted as it goes.
const max_steps_in_a_write = 100_000_000

// A dataset's latest version, and the `owner` and `text_revision` of its own contract.
data Latest { owner: Text, text_revision: Int, version: Name, posted: Version }

data Finding { latest: Latest, difference: Difference? }

// `findings` has the reached datasets that have a version. `inherited` has the `text_revision` of
// each definition that those inherit, with the edit or without it. A finding stays true for as long
// as these revisions and its own `latest` stay the same.
pub type Survey {
  pub readonly proposed: Edit,
  reached: Size = 0,
  findings: Map<Name, Finding> = Map(),
  inherited: Map<Name, Int> = Map(),
}

// Nothing has been judged yet.
pub fn Survey.new(take proposed: Edit) -> Survey {
  claim every state: State { result.may_be_reused_in(state) }

  Survey { proposed }
}

// The survey to go on with. `last_survey` is no use if it's of another edit, as an undo's is
// once there's a newer change to take back.
pub fn Survey.resumed_from(self, last_survey: Survey?) -> read Survey {
  if last_survey is some(begun) and begun.proposed.is_same_as(@proposed) { begun } else { self }
}

// The parents that a contract has without the edit, and with it.
type Extends = (List<Name>, List<Name>)

// Returns the survey of `state`, for which it judges only what this one doesn't know. Fails with
// `lineage.Broken`.
pub fn Survey.taken_in(self, state: State) -> Survey {
  claim if succeeds { identical(result.proposed, @proposed) }
  claim if succeeds and @may_be_reused_in(state) { result.describes(state) }

  @taken_within(state, reached_by(@proposed, state), effort.unlimited)
}

// Like `taken_in`, but returns none unless that's quick enough for a write. `edited` is `state`
// with the edit.
pub fn Survey.caught_up_in(self, state: State, edited: State) -> Survey? {
  claim if result is some(survey) {
    identical(survey.proposed, @proposed)
      and if @may_be_reused_in(state) { survey.describes(state) }
  }

  reached = reached_by(@proposed, state)
  if not @has_little_to_judge_in(state, edited, reached) { return none }
  var budget = Budget { steps: max_steps_in_a_write }
  @taken_within(state, reached, steps => budget.spend(steps)) catch failure {
    match failure {
      effort.OverBudget(_) => return none
      lineage.Broken(_) => panic("the edit has just been applied")
    }
  }
}

// Whether `taken_in(state)` has few enough datasets and bytes to judge for a write.
fn Survey.has_little_to_judge_in(self, state: State, edited: State, reached: Set<Name>) -> Bool {
  reusable = @if_reusable_in(state)
  var count = 0, bytes = 0, resolved = Set<Extends>()
  for dataset in reached {
    latest = latest_of(dataset, state) else continue
    if reusable?.finding_on(dataset, latest) is not none { continue }
    (own, edited_own) = (own_of(dataset, state), own_of(dataset, edited))
    count += 1
    bytes += latest.posted.size
      + if resolved.add(extends_of(dataset, state, edited)) {
        layers.size_up_to(max_bytes_in_a_write, own, state)
          + layers.size_up_to(max_bytes_in_a_write, edited_own, edited)
      } else {
        own.size + edited_own.size
      }

    if count > max_datasets_in_a_write or bytes > max_bytes_in_a_write { return false }
  }

  true
}

// Returns none if a definition that it rests on has changed, since then no finding can be reused.
fn Survey.if_reusable_in(self, state: State) -> read Survey? {
  claim (result is not none) == are_revisions_in(@inherited, state)
  claim if result is some(survey) { identical(survey, self) }

  if @inherited.all((name, revision) => state.text_revision_of(name) == revision) {
    self
  } else {
    none
  }
}

// Returns none unless the finding is of this very version and contract.
fn Survey.finding_on(self, dataset: Name, latest: Latest) -> read Finding? {
  if @findings.get(dataset) is some(known) and known.latest == latest { known } else { none }
}

fn Survey.taken_within<E>(self, state: State, reached: Set<Name>, spend: Spend<E>) -> Survey {
  proved require every dataset: Name {
    if reaches(@proposed, dataset, state) { reached.has(dataset) }
  }

  claim if succeeds { identical(result.proposed, @proposed) }
  claim if succeeds and @may_be_reused_in(state) { result.describes(state) }

  edited = @proposed.applied_to(state, owner: "")  // No verdict depends on who owns a row.
  reusable = @if_reusable_in(state)
  var survey = Survey { proposed: @proposed, reached: reached.size }
  var unjudged = Map<Extends, List<Name>>()
  if reusable is not none { survey.inherited = @inherited }
  for dataset in reached {
    invariant identical(survey.proposed, @proposed) and are_revisions_in(survey.inherited, state)
    invariant if reusable is not none { identical(survey.inherited, @inherited) }
    invariant if @may_be_reused_in(state) { survey.is_sound_in(state) }
    invariant every extends, datasets in unjudged { all_extend(datasets, extends, state, edited) }
    invariant every done in reached {
      if not _rest.has(done) and state.latest_version(done) is not none {
        survey.findings.has(done) or any _, datasets in unjudged { datasets.has(done) }
      }
    }

    latest = latest_of(dataset, state) else continue
    if reusable?.finding_on(dataset, latest) is some(known) {
      survey.findings[dataset] = known
    } else {
      unjudged.get_or_insert(extends_of(dataset, state, edited), []).push(dataset)
    }
  }

  for extends, datasets in unjudged {
    invariant identical(survey.proposed, @proposed)
    invariant if @may_be_reused_in(state) { survey.is_sound_in(state) }
    invariant every dataset in reached {
      if state.latest_version(dataset) is not none {
        survey.findings.has(dataset)
          or any later, waiting in unjudged { _rest.has(later) and waiting.has(dataset) }
      }
    }

    survey.judge(datasets, extends, state, edited, spend)
  }

  survey
}

spec fn all_extend(datasets: [Name], extends: Extends, state: State, edited: State) -> Bool {
  every dataset in datasets {
    state.contracts.row(dataset)?.definition.extends == extends.0
      and edited.contracts.row(dataset)?.definition.extends == extends.1
  }
}

// These datasets have the same parents, so their ancestors are resolved once for all of them.
fn Survey.judge<E>(
  edit self,
  datasets: [Name],
  extends: Extends,
  state: State,
  edited: State,
  spend: Spend<E>,
) {
  proved require @proposed.turns(state, edited) and all_extend(datasets, extends, state, edited)
  claim identical(@proposed, old @proposed)
  claim if (old self).is_sound_in(state) { @is_sound_in(state) }
  claim if succeeds {
    every dataset: Name {
      @findings.has(dataset) == ((old @findings).has(dataset) or datasets.has(dataset))
    }
  }

  (before, after) = (Inheritance(extends.0, state, spend), Inheritance(extends.1, edited, spend))
  spend(datasets.size * (before.resolved.steps_to_judge() + after.resolved.steps_to_judge()))
  @note_revisions(before.layers.ancestors, state)
  @note_revisions(after.layers.ancestors, state)
  for dataset in datasets {
    @findings[dataset] = @finding(dataset, before, after, state, edited)
  }
}

fn Survey.finding(
  self,
  dataset: Name,
  before: Inheritance,
  after: Inheritance,
  state: State,
  edited: State,
) -> Finding {
  proved require @proposed.turns(state, edited)
  proved require state.contracts.row(dataset)?.definition.extends == before.extends()
  proved require edited.contracts.row(dataset)?.definition.extends == after.extends()
  proved require is_from(before, state, none) and is_from(after, state, @proposed)
  proved require every name in before.layers.ancestors { @inherited.has(name) }
  proved require every name in after.layers.ancestors { @inherited.has(name) }
  claim result.is_true_of(dataset, state, @proposed, @inherited)

  latest = latest_of(dataset, state) else panic("it has a version")
  profile = state.profile(latest.posted.profile_id)
  found_before = violations.find(before.under(own_of(dataset, state).definition), profile)
  found_after = violations.find(after.under(own_of(dataset, edited).definition), profile)
  Finding { latest, difference: differences.between(found_before, found_after) }
}

fn Finding.breaks(self) -> Bool { @difference?.breaks() == true }

pub fn Survey.breaks_any(self) -> Bool {
  claim every state: State {
    if @describes(state) and not result { is_harmless(@proposed, state) }
  }

  @findings.any((_, finding) => finding.breaks())
}

fn Survey.note_revisions(edit self, ancestors: [Name], state: State) {
  claim identical(@proposed, old @proposed) and identical(@findings, old @findings)
  claim every name: Name {
    @inherited.has(name) == ((old @inherited).has(name) or ancestors.has(name))
  }

  claim if (old self).is_sound_in(state) { @is_sound_in(state) }

  spec fewer = @inherited
  for name in ancestors {
    invariant if are_revisions_in(fewer, state) { are_revisions_in(@inherited, state) }

    @inherited[name] = state.text_revision_of(name) else panic("an ancestor exists")
  }

  prove every dataset, finding in @findings {
    if finding.is_true_of(dataset, state, @proposed, fewer) {
      finding.is_true_of(dataset, state, @proposed, @inherited)
    }
  } by {
    more_revisions_keep_it_true(finding, dataset, state, @proposed, fewer, @inherited)
  }
}

fn reached_by(proposed: Edit, state: State) -> Set<Name> {
  claim every dataset: Name {
    if reaches(proposed, dataset, state) { result.has(dataset) }
  }

  match proposed.target {
    :definition(name) => heirs.datasets(state, name)
    :contract(dataset) => if state.contracts.has(dataset) { Set.of([dataset]) } else { Set() }
  }
}

fn own_of(dataset: Name, state: State) -> Saved {
  state.contracts.get(dataset) else panic("a reached dataset has a contract")
}

fn extends_of(dataset: Name, state: State, edited: State) -> Extends {
  (own_of(dataset, state).definition.extends, own_of(dataset, edited).definition.extends)
}

fn latest_of(dataset: Name, state: State) -> Latest? {
  claim if result is some(latest) {
    latest.is_of(dataset, state)
  } else {
    state.latest_version(dataset) is none
  }

  version = try state.latest_version(dataset)
  own = own_of(dataset, state)
  posted = state.versions.get((dataset, version)) else panic("the latest version exists")
  Latest { owner: own.owner, text_revision: own.text_revision, version, posted }
}

pub fn Survey.preview(self, accounts: Members) -> Preview {
  changed = @findings.filter_map((dataset, finding) => {
    difference = format.Flat(try finding.difference)
    owner = accounts.get(finding.latest.owner) else panic("members are never removed")
    DatasetDifference { dataset, owner: owner.name, version: finding.latest.version, difference }
  })

  differences.preview(@reached, changed)
}
