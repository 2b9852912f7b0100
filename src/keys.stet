// The routes for pipelines' keys. To server/api_keys, a key's team is its dataset.
import json { Json }
import server/account
import server/api_keys
import server/http { Request, Response, SignedIn }
import server/members
import server/verbs { Verbs }
import ./access
import ./contract { Name }
import ./state { database }

pub fn add_routes(edit router: http.Router<Text>) {
  router.read("GET /datasets/:dataset/keys", list)
  router.write("DELETE /datasets/:dataset/keys/:id", revoke)
  router.with(members.slow, group => group.write("POST /datasets/:dataset/keys", create))
}

data KeyList is Json { keys: List<api_keys.Key> }

fn list(caller: SignedIn<Text>, dataset: Name) -> KeyList {
  access.require_owner(caller.id, database.state().contract(dataset))
  KeyList { keys: api_keys.list(database.members(), :team(dataset)) }
}

data NewKey is Json { label: Text, password: account.Password? }

// A key outlasts the session that made it, so ten minutes after logging in this needs the password.
fn create(caller: SignedIn<Text>, request: Request, dataset: Name, new: NewKey) -> Response {
  api_keys.create(
    request,
    caller,
    new.password,
    new.label,
    database,
    password_grace: 10m,
    rights: :team(dataset),
    respond: (state, tx, key) => {
      access.require_owner(tx.user_id, state.contract(dataset))
      http.json_of(201, key)
    },
  )
}

fn revoke(caller: SignedIn<Text>, request: Request, dataset: Name, id: Str) -> Response {
  database.write(request, caller, (state, tx) => {
    access.require_owner(tx.user_id, state.contract(dataset))
    api_keys.revoke(edit tx, :team(dataset), id)
    http.empty(204)
  })
}
