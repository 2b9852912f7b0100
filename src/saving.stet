// Saves an edit to a shared definition or a contract, and with `safe=true`, only if it breaks no
// dataset.
import error
import url
import server/http { Request, Response, SignedIn }
import server/saved_state { Tx }
import ./access
import ./edits { Edit }
import ./lineage
import ./quotas
import ./replies
import ./state { database, State }
import ./surveys { Survey }

const max_tries = 5

pub fn save(caller: SignedIn<Text>, request: Request, proposed: Edit) -> Response {
  if wants_safety(request) { return save_safely(caller, request, proposed) }
  database.write(request, caller, (state, tx) => apply(edit state, tx, proposed))
}

// An `http.Query` would ignore a misspelled parameter, and the guard would be dropped.
fn wants_safety(request: Request) -> Bool {
  (_, query) = request.target().cut('?')
  match url.parse_query(query else "").map(param => "{param.name}={param.value}") {
    [] | ["safe=false"] => false
    ["safe=true"] => true
    else => fail error.bad_request("the query can only be safe=true or safe=false")
  }
}

fn apply(edit state: State, tx: Tx, proposed: Edit) -> Response {
  previous = proposed.previous_in(state)
  access.require_owner_or_free(tx.user_id, previous)
  state = proposed.applied_to(state, tx.user_id) catch broken { return replies.refusal(broken) }
  replies.receipt(proposed.name(), is_new: previous is none)
}

// A survey is too slow for a change, so it's taken outside one, and the change checks that it still
// holds. The first try has none, so the other refusals and a repeat's stored reply come before it.
fn save_safely(caller: SignedIn<Text>, request: Request, proposed: Edit) -> Response {
  var survey = Survey(proposed)
  for _ in 0..max_tries {
    if try_to_save(caller, request, survey) is some(response) { return response }
    (state, accounts) = (database.state(), database.members())
    survey = saved_state.read(
      request,
      state,
      stored => survey.taken_in(stored),
    ) catch lineage.Broken(broken) {
      return replies.refusal(broken)
    }

    if survey.breaks_any() {
      return request.compute(() => replies.would_break(survey.preview(accounts)))
    }
  }

  fail error.with_client_message(
    error.unavailable("a safe save's datasets kept changing"),
    "the datasets that this edit reaches keep changing, so try again",
  )
}

// Returns none, and saves nothing, if the survey doesn't clear the edit.
fn try_to_save(caller: SignedIn<Text>, request: Request, survey: Survey) -> Response? {
  database.write(request, caller, (state, tx) => {
    before = copy state
    response = apply(edit state, tx, survey.proposed)
    if response.status >= 400 { return response }
    quotas.guard(before, state, edit tx)
    if tx.broken_rule is some(over_quota) { fail over_quota }
    if not survey.clears(before, state) {
      tx.rollback()  // so that this request may write again
      fail error.conflict(code: "not_cleared")
    }

    response
  }) catch error.Error { code: "not_cleared", .. } {
    none
  }
}
