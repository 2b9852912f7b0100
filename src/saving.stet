// Saves an edit to a shared definition or a contract.
import server/http { Request, Response, SignedIn }
import ./access
import ./edits { Edit }
import ./replies
import ./state { database }

pub fn save(caller: SignedIn<Text>, request: Request, proposed: Edit) -> Response {
  database.write(request, caller, (state, tx) => {
    previous = proposed.previous_in(state)
    access.require_owner_or_free(tx.user_id, previous)
    state = proposed.applied_to(state, tx.user_id) catch broken { return replies.refusal(broken) }
    replies.receipt(proposed.name(), is_new: previous is none)
  })
}
