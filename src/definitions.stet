// The routes for shared definitions.
import error
import server/http { Request, Response, SignedIn }
import server/verbs { Verbs }
import ./access
import ./contract { Definition, Name }
import ./edits { Edit, Target }
import ./heirs
import ./quotas
import ./replies { Filter, Listing, Paging, SavedView }
import ./saving
import ./state { database }

pub fn add_routes(edit router: http.Router<Text>) {
  router.read("GET /definitions", list)
  router.with(quotas.definition_routes, group => {
    group.read("GET /definitions/:name", show)
    group.write("DELETE /definitions/:name", delete)
  })

  router.with(quotas.saving_routes, group => {
    group.write("PUT /definitions/:name", put)
    group.write("POST /definitions/:name/undo", undo)
  })
}

fn list(_: SignedIn<Text>, request: Request, paging: Paging, filter: Filter) -> Listing {
  database.read(request, state => {
    only = filter.ancestor_in(state).map(ancestor => heirs.definitions(state, ancestor))
    replies.listing(state.definitions, paging, only)
  })
}

fn show(_: SignedIn<Text>, name: Name) -> SavedView {
  replies.view(name, database.state().definition(name))
}

fn put(caller: SignedIn<Text>, request: Request, name: Name, definition: Definition) -> Response {
  saving.save(caller, request, Edit { target: :definition(name), definition })
}

fn undo(caller: SignedIn<Text>, request: Request, name: Name) -> Response {
  saving.undo(caller, request, :definition(name))
}

fn delete(caller: SignedIn<Text>, request: Request, name: Name) -> Response {
  database.write(request, caller, (state, tx) => {
    access.require_owner(tx.user_id, state.definition(name))
    if state.is_extended(name) { fail error.conflict("something extends it", code: "in_use") }
    Target.definition(name).delete(edit state)
    http.empty(204)
  })
}
