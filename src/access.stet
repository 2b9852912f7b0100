// Who may do what. Every member may read everything, so these checks are all about changes.
import error
import server/saved_state { Tx }
import ./state { Saved }

pub fn require_owner(tx: Tx, saved: Saved) {
  if saved.owner != tx.user_id {
    fail error.forbidden("only its owner may do that", code: "not_owner")
  }
}

// A name that nobody has used is free for any member to take.
pub fn require_owner_or_free(tx: Tx, row: Saved?) {
  if row is some(saved) { require_owner(tx, saved) }
}
