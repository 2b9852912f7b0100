// Judges the latest version of each dataset that an edit reaches, with the edit and without it.
// Nothing here uses the cache, where an unsaved edit's verdicts would be filed under a revision
// that the next save goes on to take.
import format
import server/members { Members }
import ./changes { Change, Difference, Preview }
import ./contract { Name }
import ./edits { Edit }
import ./heirs
import ./layers
import ./profile { Profile }
import ./state { State, Version }
import ./violations { Violation }

// A dataset's latest version, and the `owner` and `revision` of its own contract.
data Latest { owner: Text, revision: Int, version: Name, posted: Version }

data Finding { latest: Latest, difference: Difference? }

// `findings` has the reached datasets that have a version.
pub type Survey { reached: Size, findings: Map<Name, Finding> }

// Fails with `lineage.Broken`.
pub fn of(proposed: Edit, state: State) -> Survey {
  edited = proposed.applied_to(state, owner: "")  // No verdict depends on who owns a row.
  reached = reached_by(proposed, state)
  var findings = Map<Name, Finding>()
  for dataset in reached {
    latest = latest_of(dataset, state) else continue
    profile = state.profile(latest.posted.profile_id)
    difference = changes.between(judge(dataset, profile, state), judge(dataset, profile, edited))
    findings[dataset] = Finding { latest, difference }
  }

  Survey { reached: reached.size, findings }
}

fn reached_by(proposed: Edit, state: State) -> Set<Name> {
  match proposed.target {
    :definition(name) => heirs.datasets(state, name)
    :contract(dataset) => if state.contracts.has(dataset) { Set.of([dataset]) } else { Set() }
  }
}

fn latest_of(dataset: Name, state: State) -> Latest? {
  version = try state.latest_version(dataset)
  own = state.contracts.get(dataset) else panic("a reached dataset has a contract")
  posted = state.versions.get((dataset, version)) else panic("the latest version exists")
  Latest { owner: own.owner, revision: own.revision, version, posted }
}

fn judge(dataset: Name, profile: Profile, state: State) -> List<Violation> {
  own = state.contracts.get(dataset) else panic("a reached dataset has a contract")
  violations.find(layers.of(own, state).resolved(), profile)
}

pub fn Survey.preview(self, accounts: Members) -> Preview {
  changed = @findings.filter_map((dataset, finding) => {
    difference = format.Flat(try finding.difference)
    owner = accounts.get(finding.latest.owner) else panic("members are never removed")
    Change { dataset, owner: owner.name, version: finding.latest.version, difference }
  })

  changes.preview(@reached, changed)
}
