// The routes for shared definitions.
import error
import server/http { Request, Response, SignedIn }
import server/verbs { Verbs }
import ./access
import ./contract { Definition, Name }
import ./heirs
import ./quotas
import ./replies { Filter, Listing, Paging, SavedView }
import ./state { database }

pub fn add_routes(edit router: http.Router<Text>) {
  router.read("GET /definitions", list)
  router.with(quotas.definition_routes, group => {
    group.read("GET /definitions/:name", show)
    group.write("PUT /definitions/:name", put)
    group.write("DELETE /definitions/:name", delete)
  })
}

fn list(_: SignedIn<Text>, request: Request, paging: Paging, filter: Filter) -> Listing {
  database.read(request, state => {
    only = filter.ancestor_in(state).map(ancestor => heirs.definitions(state, ancestor))
    replies.listing(state.definitions, paging, only)
  })
}

fn show(_: SignedIn<Text>, name: Name) -> SavedView {
  replies.view(name, error.found(database.state().definitions.get(name)))
}

fn put(caller: SignedIn<Text>, request: Request, name: Name, definition: Definition) -> Response {
  database.write(request, caller, (state, tx) => {
    previous = state.definitions.get(name)
    access.require_owner_or_free(tx.user_id, previous)

    // The edit is made in a copy, so that it's proved that no broken lineage is ever in the State.
    var edited = copy state
    saved = edited.revise(tx, definition)
    edited.definitions.put(name, saved)
    if edited.fault_of(name) is some(broken) { return replies.refusal(broken) }
    state = edited
    replies.receipt(name, is_new: previous is none)
  })
}

fn delete(caller: SignedIn<Text>, request: Request, name: Name) -> Response {
  database.write(request, caller, (state, tx) => {
    access.require_owner(tx.user_id, error.found(state.definitions.get(name)))
    if state.is_extended(name) { fail error.conflict("something extends it", code: "in_use") }
    state.definitions.remove(name)
    state.note_deletion()
    http.empty(204)
  })
}
