// The routes that ask for a verdict.
import error
import server/http { Request, SignedIn }
import server/verbs { Verbs }
import ./access
import ./contract { Name }
import ./judging { Verdict }
import ./quotas

pub fn add_routes(edit router: http.Router<Text>) {
  options = http.Options {
    ..quotas.resolving_routes,
    caller_kinds: access.for_pipelines_too.caller_kinds,
  }

  router.with(options, group => {
    group.read("GET /datasets/:dataset/verdict", show_latest)
    group.read("GET /datasets/:dataset/versions/:version/verdict", show)
  })
}

fn show(_: SignedIn<Text>, request: Request, dataset: Name, version: Name) -> Verdict {
  judging.current(request, dataset, _ => version)
}

fn show_latest(_: SignedIn<Text>, request: Request, dataset: Name) -> Verdict {
  judging.current(request, dataset, state => {
    _ = state.contract(dataset)
    state.latest_version(dataset)
      else fail error.new(404, "no version has been posted", code: "no_version")
  })
}
