// Judges the latest version of each dataset that an edit reaches, with the edit and without it.
// Nothing here uses the cache, where an unsaved edit's verdicts would be filed under a revision
// that the next save goes on to take.
import format
import server/members { Members }
import ./changes { Change, Difference, Preview }
import ./contract { Name }
import ./edits { Edit }
import ./heirs
import ./layers { Inheritance }
import ./state { Saved, State, Version }
import ./violations

// Other writers wait for a change, so one judges at most this many datasets, with this many bytes
// of definitions and profiles between them.
const max_datasets_in_a_change = 10
const max_bytes_in_a_change = 4 << 20

// A dataset's latest version, and the `owner` and `revision` of its own contract.
data Latest { owner: Text, revision: Int, version: Name, posted: Version }

data Finding { latest: Latest, difference: Difference? }

// `findings` has the reached datasets that have a version. `inherited` has the revision of each
// definition that those inherit, with the edit or without it. A finding stays true for as long as
// these revisions and its own `latest` stay the same.
pub type Survey {
  proposed: Edit,
  reached: Size = 0,
  findings: Map<Name, Finding> = Map(),
  inherited: Map<Name, Int> = Map(),
}

// Nothing has been judged yet.
pub fn Survey.new(take proposed: Edit) -> Survey { Survey { proposed } }

// The parents that a contract has without the edit, and with it.
type Extends = (List<Name>, List<Name>)

// Returns the survey of `state`, for which it judges only what this one doesn't know. Fails with
// `lineage.Broken`.
pub fn Survey.taken_in(self, state: State) -> Survey {
  edited = @proposed.applied_to(state, owner: "")  // No verdict depends on who owns a row.
  reached = reached_by(@proposed, state)
  is_reusable = @has_its_definitions_in(state)
  var survey = Survey { proposed: @proposed, reached: reached.size }
  var unjudged = Map<Extends, List<Name>>()
  if is_reusable { survey.inherited = @inherited }
  for dataset in reached {
    latest = latest_of(dataset, state) else continue
    if is_reusable and @findings.get(dataset) is some(known) and known.latest == latest {
      survey.findings[dataset] = known
    } else {
      unjudged.get_or_insert(extends_of(dataset, state, edited), []).push(dataset)
    }
  }

  for extends, datasets in unjudged { survey.judge(datasets, extends, state, edited) }
  survey
}

// These datasets have the same parents, so their ancestors are resolved once for all of them.
fn Survey.judge(edit self, datasets: [Name], extends: Extends, state: State, edited: State) {
  (before, after) = (Inheritance(extends.0, state), Inheritance(extends.1, edited))
  @note_revisions(before.layers.ancestors, state)
  @note_revisions(after.layers.ancestors, state)
  for dataset in datasets {
    latest = latest_of(dataset, state) else panic("it has a version")
    profile = state.profile(latest.posted.profile_id)
    found_before = violations.find(before.under(own_of(dataset, state).definition), profile)
    found_after = violations.find(after.under(own_of(dataset, edited).definition), profile)
    @findings[dataset] = Finding { latest, difference: changes.between(found_before, found_after) }
  }
}

// Whether `taken_in(state)` has so little to judge that it may run inside a change. `edited` is
// `state` with the edit.
pub fn Survey.is_close_to(self, state: State, edited: State) -> Bool {
  is_reusable = @has_its_definitions_in(state)
  var count = 0, bytes = 0, resolved = Set<Extends>()
  for dataset in reached_by(@proposed, state) {
    latest = latest_of(dataset, state) else continue
    if is_reusable and @findings.get(dataset)?.latest == latest { continue }
    (own, edited_own) = (own_of(dataset, state), own_of(dataset, edited))
    count += 1
    bytes += latest.posted.size
      + if resolved.add(extends_of(dataset, state, edited)) {
        layers.of(own, state).size() + layers.of(edited_own, edited).size()
      } else {
        own.size + edited_own.size
      }

    if count > max_datasets_in_a_change or bytes > max_bytes_in_a_change { return false }
  }

  true
}

fn Finding.breaks(self) -> Bool { @difference?.breaks() == true }

pub fn Survey.breaks_any(self) -> Bool { @findings.any((_, finding) => finding.breaks()) }

fn Survey.has_its_definitions_in(self, state: State) -> Bool {
  @inherited.all((name, revision) => state.revision_of(name) == revision)
}

fn Survey.note_revisions(edit self, ancestors: [Name], state: State) {
  for name in ancestors {
    @inherited[name] = state.revision_of(name) else panic("an ancestor exists")
  }
}

fn reached_by(proposed: Edit, state: State) -> Set<Name> {
  match proposed.target {
    :definition(name) => heirs.datasets(state, name)
    :contract(dataset) => if state.contracts.has(dataset) { Set.of([dataset]) } else { Set() }
  }
}

fn own_of(dataset: Name, state: State) -> Saved {
  state.contracts.get(dataset) else panic("a reached dataset has a contract")
}

fn extends_of(dataset: Name, state: State, edited: State) -> Extends {
  (own_of(dataset, state).definition.extends, own_of(dataset, edited).definition.extends)
}

fn latest_of(dataset: Name, state: State) -> Latest? {
  version = try state.latest_version(dataset)
  own = own_of(dataset, state)
  posted = state.versions.get((dataset, version)) else panic("the latest version exists")
  Latest { owner: own.owner, revision: own.revision, version, posted }
}

pub fn Survey.preview(self, accounts: Members) -> Preview {
  changed = @findings.filter_map((dataset, finding) => {
    difference = format.Flat(try finding.difference)
    owner = accounts.get(finding.latest.owner) else panic("members are never removed")
    Change { dataset, owner: owner.name, version: finding.latest.version, difference }
  })

  changes.preview(@reached, changed)
}
