// Who may do what. Every member may read every definition, contract, profile and verdict.
import error
import server/api_keys
import server/http { SignedIn }
import server/saved_state { Tx }
import ./contract { Name }
import ./state { Earlier, Saved, State }

// A pipeline's key works only on the routes that have these options.
pub const for_pipelines_too = http.Options { caller_kinds: ["_", "team_key"] }

pub fn require_owner(user_id: Str, saved: Saved) {
  if saved.owner != user_id {
    fail error.forbidden("only its owner may do that", code: "not_owner")
  }
}

// A name that nobody has used is free for any member to take.
pub fn require_owner_or_free(user_id: Str, row: Saved?) {
  if row is some(saved) { require_owner(user_id, saved) }
}

// Since an earlier text was replaced, this parent has been deleted, and a stranger has taken its
// name.
pub data TakenParent { name: Name }

pub fn require_no_strangers_parent(user_id: Str, earlier: Earlier, state: State) {
  claim succeeds == every name, was in earlier.parent_owners {
    if state.definitions.row(name) is some(now) { now.owner == was or now.owner == user_id }
  }

  for name, was in earlier.parent_owners {
    if state.definitions.get(name) is some(now) and now.owner != was and now.owner != user_id {
      fail TakenParent { name }
    }
  }
}

pub fn require_owner_or_pipeline(state: State, tx: Tx, caller: SignedIn<Text>, dataset: Name) {
  own = state.contract(dataset)
  keys_dataset = api_keys.team_of(tx.members, caller) else return require_owner(tx.user_id, own)
  if keys_dataset != dataset {
    fail error.forbidden("this key is for another dataset", code: "wrong_dataset")
  }
}
