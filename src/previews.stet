// The routes that say what an edit would break.
import server/http { Request, Response, SignedIn }
import server/saved_state
import server/verbs { Verbs }
import ./contract { Definition, Name }
import ./edits { Edit }
import ./lineage
import ./quotas
import ./replies
import ./state { database }
import ./surveys { Survey }

// These are POSTs because they have a body. As `read` routes, they can't save anything.
pub fn add_routes(edit router: http.Router<Text>) {
  router.with(quotas.preview_routes, group => {
    group.read("POST /definitions/:name/preview", of_definition)
    group.read("POST /datasets/:dataset/contract/preview", of_contract)
  })
}

fn of_definition(
  _: SignedIn<Text>,
  request: Request,
  name: Name,
  definition: Definition,
) -> Response {
  show(request, Edit { target: :definition(name), definition })
}

fn of_contract(
  _: SignedIn<Text>,
  request: Request,
  dataset: Name,
  definition: Definition,
) -> Response {
  show(request, Edit { target: :contract(dataset), definition })
}

fn show(request: Request, proposed: Edit) -> Response {
  // The members are read second, so that they include each owner in the State.
  (state, accounts) = (database.state(), database.members())
  saved_state.read(request, state, stored => {
    survey = Survey(proposed).taken_in(stored) catch broken {
      return replies.broken_lineage(broken).response
    }

    http.json_of(200, survey.preview(accounts))
  })
}
