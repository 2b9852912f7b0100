// Judges the latest version of each dataset that an edit reaches, with the edit and without it.
// Nothing here uses the cache, where an unsaved edit's verdicts would be filed under a revision
// that the next save goes on to take.
import format
import server/members { Members }
import ./changes { Change, Difference, Preview }
import ./contract { Name }
import ./edits { Edit }
import ./heirs
import ./layers { Layers }
import ./state { State, Version }
import ./violations

// Other writers wait while `clears` runs, so it judges only this much of definitions and profiles.
const max_bytes_in_a_change = 1 << 20

// A dataset's latest version, and the `owner` and `revision` of its own contract.
data Latest { owner: Text, revision: Int, version: Name, posted: Version }

data Finding { latest: Latest, difference: Difference? }

// `findings` has the reached datasets that have a version. `inherited` has the revision of each
// definition that those inherit, with the edit or without it. A finding stays true for as long as
// these revisions and its own `latest` stay the same.
pub type Survey {
  pub readonly proposed: Edit,
  reached: Size = 0,
  findings: Map<Name, Finding> = Map(),
  inherited: Map<Name, Int> = Map(),
}

// Nothing has been judged yet.
pub fn Survey.new(take proposed: Edit) -> Survey { Survey { proposed } }

// Returns the survey of `state`, for which it judges only what this one doesn't know. Fails with
// `lineage.Broken`.
pub fn Survey.taken_in(self, state: State) -> Survey {
  edited = @proposed.applied_to(state, owner: "")  // No verdict depends on who owns a row.
  reached = reached_by(@proposed, state)
  is_reusable = @has_its_definitions_in(state)
  var survey = Survey { proposed: @proposed, reached: reached.size }
  if is_reusable { survey.inherited = @inherited }
  for dataset in reached {
    latest = latest_of(dataset, state) else continue
    if is_reusable and @findings.get(dataset) is some(known) and known.latest == latest {
      survey.findings[dataset] = known
      continue
    }

    (before, after) = (layers_of(dataset, state), layers_of(dataset, edited))
    survey.note_revisions(before.ancestors, state)
    survey.note_revisions(after.ancestors, state)
    survey.findings[dataset] = Finding { latest, difference: judge(latest, before, after, state) }
  }

  survey
}

// Whether it's sure that no dataset breaks if `state` becomes `edited`. It judges the versions that
// came after the survey, so that a steady flow of them can't hold a save up. It returns false if
// there's too much of that.
pub fn Survey.clears(self, state: State, edited: State) -> Bool {
  is_reusable = @has_its_definitions_in(state)
  var bytes = 0
  for dataset in reached_by(@proposed, state) {
    latest = latest_of(dataset, state) else continue
    if is_reusable and @findings.get(dataset) is some(known) and known.latest == latest {
      if known.breaks() { return false }
      continue
    }

    (before, after) = (layers_of(dataset, state), layers_of(dataset, edited))
    bytes += before.size() + after.size() + latest.posted.size
    if bytes > max_bytes_in_a_change { return false }
    if judge(latest, before, after, state)?.breaks() == true { return false }
  }

  true
}

fn Finding.breaks(self) -> Bool { @difference?.breaks() == true }

pub fn Survey.breaks_any(self) -> Bool { @findings.any((_, finding) => finding.breaks()) }

fn Survey.has_its_definitions_in(self, state: State) -> Bool {
  @inherited.all((name, revision) => state.revision_of(name) == revision)
}

fn Survey.note_revisions(edit self, ancestors: [Name], state: State) {
  for name in ancestors {
    @inherited[name] = state.revision_of(name) else panic("an ancestor exists")
  }
}

fn reached_by(proposed: Edit, state: State) -> Set<Name> {
  match proposed.target {
    :definition(name) => heirs.datasets(state, name)
    :contract(dataset) => if state.contracts.has(dataset) { Set.of([dataset]) } else { Set() }
  }
}

fn latest_of(dataset: Name, state: State) -> Latest? {
  version = try state.latest_version(dataset)
  own = state.contracts.get(dataset) else panic("a reached dataset has a contract")
  posted = state.versions.get((dataset, version)) else panic("the latest version exists")
  Latest { owner: own.owner, revision: own.revision, version, posted }
}

fn layers_of(dataset: Name, state: State) -> Layers {
  layers.of(state.contracts.get(dataset) else panic("a reached dataset has a contract"), state)
}

fn judge(latest: Latest, before: Layers, after: Layers, state: State) -> Difference? {
  profile = state.profile(latest.posted.profile_id)
  found_before = violations.find(before.resolved(), profile)
  found_after = violations.find(after.resolved(), profile)
  changes.between(found_before, found_after)
}

pub fn Survey.preview(self, accounts: Members) -> Preview {
  changed = @findings.filter_map((dataset, finding) => {
    difference = format.Flat(try finding.difference)
    owner = accounts.get(finding.latest.owner) else panic("members are never removed")
    Change { dataset, owner: owner.name, version: finding.latest.version, difference }
  })

  changes.preview(@reached, changed)
}
