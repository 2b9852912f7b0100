// The routes for datasets and their contracts. A dataset exists once it has a contract.
import error
import json { Json }
import server/http { Request, Response, SignedIn }
import server/verbs { Verbs }
import ./access
import ./contract { Contract, Definition, Name }
import ./edits { Edit, Target }
import ./heirs
import ./keys
import ./layers
import ./quotas
import ./replies { Filter, Listing, Paging, SavedView }
import ./saving
import ./state { database }

pub fn add_routes(edit router: http.Router<Text>) {
  router.read("GET /datasets", list)
  router.with(quotas.definition_routes, group => {
    group.read("GET /datasets/:dataset/contract", show_contract)
    group.write("DELETE /datasets/:dataset", delete)
  })

  router.with(quotas.saving_routes, group => {
    group.write("PUT /datasets/:dataset/contract", put_contract)
    group.write("POST /datasets/:dataset/contract/undo", undo_contract)
  })

  router.with(quotas.resolving_routes, group => {
    group.read("GET /datasets/:dataset/contract/resolved", show_resolved)
  })
}

fn list(_: SignedIn<Text>, request: Request, paging: Paging, filter: Filter) -> Listing {
  database.read(request, state => {
    only = filter.ancestor_in(state).map(ancestor => heirs.datasets(state, ancestor))
    replies.listing(state.contracts, paging, only)
  })
}

fn show_contract(_: SignedIn<Text>, dataset: Name) -> SavedView {
  replies.view(dataset, database.state().contract(dataset))
}

data Resolved is Json { inherits: List<Name>, contract: Contract }

fn show_resolved(_: SignedIn<Text>, request: Request, dataset: Name) -> Resolved {
  database.read(request, state => {
    found = layers.of(state.contract(dataset), state)
    Resolved { inherits: found.ancestors, contract: found.resolved() }
  })
}

fn put_contract(
  caller: SignedIn<Text>,
  request: Request,
  dataset: Name,
  definition: Definition,
) -> Response {
  saving.save(caller, request, Edit { target: :contract(dataset), definition })
}

fn undo_contract(caller: SignedIn<Text>, request: Request, dataset: Name) -> Response {
  saving.undo(caller, request, :contract(dataset))
}

fn delete(caller: SignedIn<Text>, request: Request, dataset: Name) -> Response {
  database.write(request, caller, (state, tx) => {
    access.require_owner(tx.user_id, state.contract(dataset))
    if state.versions.count_under(dataset) > 0 {
      fail error.conflict("delete its versions first", code: "in_use")
    }

    Target.contract(dataset).delete(edit state)
    keys.revoke_all(edit state, edit tx, dataset)  // Someone else may take this name next.
    http.empty(204)
  })
}
