// The routes for shared definitions.
import json { Json }
import server/http { Request, Response, SignedIn }
import server/verbs { Verbs }
import ./access
import ./contract { Definition, Name }
import ./state { database, Saved }

pub fn add_routes(edit router: http.Router<Text>) { router.write("PUT /definitions/:name", put) }

data Receipt is Json { name: Text }

fn put(caller: SignedIn<Text>, request: Request, name: Name, definition: Definition) -> Response {
  database.write(request, caller, (state, tx) => {
    previous = state.definitions.get(name)
    access.require_owner_or_free(tx, previous)
    state.definitions.put(name, Saved { owner: tx.user_id, definition: Frozen.of(definition) })
    http.json_of(if previous is none { 201 } else { 200 }, Receipt { name })
  })
}
