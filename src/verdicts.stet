// Works out verdicts, and has the routes that ask for them.
import error
import json { Json }
import server/http { Request, SignedIn }
import server/verbs { Verbs }
import ./contract { Name }
import ./state { database, Saved, State, Version }
import ./violations { Violation }

// Checking a large profile can take longer than a request is usually given.
pub const costly = http.Options { cpu: 5s }

pub fn add_routes(edit router: http.Router<Text>) {
  router.with(costly, group => {
    group.read("GET /datasets/:dataset/verdict", show_latest)
    group.read("GET /datasets/:dataset/versions/:version/verdict", show)
  })
}

// `resolution` rises whenever the contract or anything that it inherits from is saved.
pub data Verdict is Json {
  dataset: Text,
  version: Text,
  passed: Bool,
  violations: List<Violation>,
  resolution: Int,
  posted_at: Moment,
}

fn show(_: SignedIn<Text>, request: Request, dataset: Name, version: Name) -> Verdict {
  database.read(request, state => subject(state, dataset, version).judge(state))
}

fn show_latest(_: SignedIn<Text>, request: Request, dataset: Name) -> Verdict {
  database.read(request, state => {
    _ = state.contract(dataset)
    version = state.latest_version(dataset)
      else fail error.new(404, "no version has been posted", code: "no_version")
    subject(state, dataset, version).judge(state)
  })
}

// What a verdict is about: one posting of a version, and every layer of its contract.
type Subject { dataset: Name, version: Name, posting: Version, layers: List<Saved> }

fn subject(state: State, dataset: Name, version: Name) -> Subject {
  posting = state.version(dataset, version)
  Subject { dataset, version, posting, layers: state.layers(state.contract(dataset)) }
}

fn Subject.judge(self, state: State) -> Verdict {
  resolved = contract.resolve(@layers.map(layer => layer.definition))
  found = violations.find(resolved, state.profile(@posting.profile_id))
  Verdict {
    dataset: @dataset,
    version: @version,
    passed: found.is_empty(),
    violations: found,
    resolution: @layers.map(layer => layer.revision).max()
      else panic("a contract is its own last layer"),
    posted_at: @posting.posted_at,
  }
}
