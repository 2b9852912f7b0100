// The routes for pipelines' keys. To server/api_keys, a key's team is its dataset.
import json { Json }
import server/account
import server/api_keys
import server/http { Request, Response, SignedIn }
import server/members
import server/saved_state { Tx }
import server/verbs { Verbs }
import ./access
import ./contract { Name }
import ./quotas
import ./state { database, State }

pub fn add_routes(edit router: http.Router<Text>) {
  router.read("GET /datasets/:dataset/keys", list)
  router.write("DELETE /datasets/:dataset/keys/:id", revoke)
  router.with(members.slow, group => group.write("POST /datasets/:dataset/keys", create))
}

data KeyList is Json { keys: List<api_keys.Key> }

fn list(caller: SignedIn<Text>, dataset: Name) -> KeyList {
  access.require_owner(caller.id, database.state().contract(dataset))
  KeyList { keys: api_keys.list(database.members(), :team(dataset)) }
}

data NewKey is Json { label: Text, password: account.Password? }

// A key outlasts the session that made it, so ten minutes after logging in this needs the password.
fn create(caller: SignedIn<Text>, request: Request, dataset: Name, new: NewKey) -> Response {
  api_keys.create(
    request,
    caller,
    new.password,
    new.label,
    database,
    password_grace: 10m,
    rights: :team(dataset),
    respond: (state, tx, key) => {
      access.require_owner(tx.user_id, state.contract(dataset))
      if not add_to_count(edit state, tx, 1) {
        state.key_counts.put(tx.user_id, count_up_to_quota(state, tx))
      }

      http.json_of(201, key)
    },
  )
}

fn revoke(caller: SignedIn<Text>, request: Request, dataset: Name, id: Str) -> Response {
  database.write(request, caller, (state, tx) => {
    access.require_owner(tx.user_id, state.contract(dataset))
    api_keys.revoke(edit tx, :team(dataset), id)
    _ = add_to_count(edit state, tx, -1)
    http.empty(204)
  })
}

// The caller owns the dataset.
pub fn revoke_all(edit state: State, edit tx: Tx, dataset: Name) {
  _ = add_to_count(edit state, tx, -api_keys.list(tx.members, :team(dataset)).size)
  api_keys.revoke_team_keys(edit tx, dataset)
}

// Returns false if the caller's keys haven't been counted yet.
fn add_to_count(edit state: State, tx: Tx, added: Int) -> Bool {
  state.key_counts.update(tx.user_id, count => count += added)
}

// It stops once it's over the quota, since an earlier build let an account make far more.
fn count_up_to_quota(state: State, tx: Tx) -> Int {
  var count = 0
  for dataset in state.contracts.all_with_key(it => it.owner, tx.user_id).keys() {
    count += api_keys.list(tx.members, :team(dataset)).size
    if count > quotas.max_keys { break }
  }

  count
}
