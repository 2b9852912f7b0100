// Saves or undoes an edit to a shared definition or a contract, and with `safe=true`, only if that
// breaks no dataset.
import error
import tasks
import url
import server/http { Request, Response, SignedIn }
import server/marks
import server/saved_state { Tx }
import ./access
import ./edits { Edit, Target }
import ./quotas { RoomForTexts }
import ./replies { Refusal }
import ./state { database, State }
import ./surveys { Survey }

const max_surveys = 5

// What a request asks for. Which edit an undo makes depends on the State that it's made in.
type Action = save(Edit) | undo(Target)

pub fn save(caller: SignedIn<Text>, request: Request, proposed: Edit) -> Response {
  carry_out(caller, request, :save(proposed))
}

pub fn undo(caller: SignedIn<Text>, request: Request, target: Target) -> Response {
  carry_out(caller, request, :undo(target))
}

fn carry_out(caller: SignedIn<Text>, request: Request, action: Action) -> Response {
  if wants_safety(request) {
    return save_safely(
      caller,
      request,
      action,
      last_survey => take_survey(caller, request, action, last_survey),
    )
  }

  write(caller, request, action.target(), (state, tx, room) => {
    proposed = action.edit_in(state, tx.user_id)
    action.apply(proposed, edit state, tx, room)
  })
}

type MakeEdit =
  pure fn(edit State, edit Tx, RoomForTexts) fails Refusal | error.Error allowing marks.InTx

// Runs `make_edit` in a write to the store, and replies with its refusal or else with a receipt.
fn write(
  caller: SignedIn<Text>,
  request: Request,
  target: Target,
  make_edit: MakeEdit,
) -> Response {
  // The store only runs pure code in a write, so the memory can't be measured inside one.
  room = quotas.room_for_texts()
  database.write(request, caller, (state, tx) => {
    is_new = target.row_in(state) is none
    make_edit(edit state, edit tx, room) catch Refusal(refusal) { return refusal.response }
    replies.receipt(target.name(), is_new)
  })
}

fn Action.target(self) -> Target {
  match self {
    :save(proposed) => proposed.target
    :undo(target) => target
  }
}

// Whether `made` is the edit that was asked for, if it's made in `state`. An undo never inherits
// from an account that its text didn't, unless that's the caller's own.
spec fn Action.asks_for(self, made: Edit, state: State, user_id: Str) -> Bool {
  match self {
    :save(proposed) => made.is_same_as(proposed)
    :undo(target) => made.target == target
      and target.earlier_in(state) is some(earlier)
      and made.definition.has_the_text_of(earlier.definition)
      and every parent, was in earlier.parent_owners {
        if state.definitions.row(parent) is some(now) { now.owner == was or now.owner == user_id }
      }
  }
}

fn Action.edit_in(self, state: State, user_id: Str) -> Edit {
  claim if succeeds { @asks_for(result, state, user_id) }

  match self {
    :save(proposed) => proposed
    :undo(target) => undo_of(target, state, user_id)
  }
}

fn undo_of(target: Target, state: State, user_id: Str) -> Edit {
  access.require_owner(user_id, target.existing_row_in(state))
  found = target.undo_in(state, user_id) catch taken { fail replies.taken_parent(taken) }
  found else fail error.conflict("it has no change to undo", code: "nothing_to_undo")
}

// An `http.Query` would ignore a misspelled parameter, and the guard would be dropped.
fn wants_safety(request: Request) -> Bool {
  (_, query) = request.target().cut('?')
  match url.parse_query(query else "").map(param => "{param.name}={param.value}") {
    [] | ["safe=false"] => false
    ["safe=true"] => true
    else => fail error.bad_request("the query can only be safe=true or safe=false")
  }
}

// Makes `proposed`, which is the edit that this asks for in `state`.
fn Action.apply(self, proposed: Edit, edit state: State, tx: Tx, room: RoomForTexts) {
  claim if fails { identical(state, old state) }
  claim if succeeds {
    proposed.is_made_by(tx.user_id, old state, state)
      and proposed.leaves_one_step_back(self is :undo(_), old state, state)
  }

  replaced = if proposed.changes_nothing_in(state) { none } else { proposed.target.row_in(state) }
  state = with_allowed_edit(state, proposed, tx.user_id, room)
  match self {
    :save(_) => if replaced is some(row) { proposed.target.keep_earlier_text(edit state, row) }
    :undo(_) => proposed.target.forget_earlier_text(edit state)
  }
}

// Returns a copy of `state` that has the edit, unless its owner, its parents or its size rule it
// out.
fn with_allowed_edit(state: State, proposed: Edit, user_id: Str, room: RoomForTexts) -> State {
  claim if succeeds {
    identical(result.earlier_definitions, state.earlier_definitions)
      and identical(result.earlier_contracts, state.earlier_contracts)
  }

  claim if succeeds { proposed.is_made_by(user_id, state, result) }

  previous = proposed.target.row_in(state)
  access.require_owner_or_free(user_id, previous)
  edited = proposed.applied_to(state, user_id) catch broken { fail replies.broken_lineage(broken) }
  room.require_for(growth: (proposed.target.row_in(edited)?.size else 0) - (previous?.size else 0))
  edited
}

// A survey is too slow for a write, so `next_survey` takes it outside one, and the write only
// brings it up to date. If that's too much work, it goes round again.
fn save_safely(
  caller: SignedIn<Text>,
  request: Request,
  action: Action,
  next_survey: fn(Survey?) -> Survey? fails Refusal | error.Error,
) -> Response {
  // The first write has no survey, so that the other refusals, and a repeat's stored reply, don't
  // wait for one.
  var last_survey: Survey? = none, surveys_taken = 0
  loop {
    return write_if_cleared(caller, request, action, last_survey) catch failure {
      if not is_unsettled(failure) or surveys_taken == max_surveys { fail failure }
      last_survey = next_survey(last_survey) catch Refusal(refusal) { return refusal.response }
      surveys_taken += 1
      continue
    }
  }
}

// The failure of a write that can't tell that its edit is harmless. The caller only gets it once
// the surveys have run out.
fn unsettled() -> error.Error {
  error.with_client_message(
    error.unavailable("a safe save's datasets kept changing"),
    "the datasets that this edit reaches keep changing, so try again",
  )
}

// The library lets only an `error.Error` out of a write, so this can't be a type of its own.
fn is_unsettled(failure: error.Error) -> Bool { failure.reason == unsettled().reason }

fn write_if_cleared(
  caller: SignedIn<Text>,
  request: Request,
  action: Action,
  last_survey: Survey?,
) -> Response {
  write(caller, request, action.target(), (state, tx, room) => {
    apply_if_cleared(edit state, edit tx, action, last_survey, room)
  })
}

// Fails with `unsettled()` if the edit isn't refused and isn't cleared either. Without a survey,
// it's only cleared if it's no change.
fn apply_if_cleared(
  edit state: State,
  edit tx: Tx,
  action: Action,
  last_survey: Survey?,
  room: RoomForTexts,
) {
  // Nothing is saved but this edit, and that only if it changes no text, or is harmless to the very
  // State that it's in.
  claim if fails { identical(state, old state) }
  claim if succeeds {
    any made: Edit {
      action.asks_for(made, old state, tx.user_id)
        and made.is_made_by(tx.user_id, old state, state)
        and made.leaves_one_step_back(action is :undo(_), old state, state)
        and (state.has_the_texts_of(old state)
          or (last_survey is some(survey)
            and if survey.may_be_reused_in(old state) { surveys.is_harmless(made, old state) }))
    }
  }

  // Every other writer waits for this, so it starts no work that has no limit.
  claim never uses Survey.taken_in

  begun = Survey(action.edit_in(state, tx.user_id)).resumed_from(last_survey)
  var edited = copy state
  action.apply(begun.proposed, edit edited, tx, room)
  if not begun.proposed.changes_nothing_in(state) {
    // `State.rules` would look at the quotas only after the survey.
    quotas.guard(state, edited, edit tx)
    if tx.broken_rule is some(over_quota) { fail over_quota }
    if last_survey is none or not clears(begun, state, edited) {
      tx.rollback()  // so that this request may write again
      fail unsettled()
    }
  }

  state = edited
}

// It judges the versions that came after the survey, so that a steady flow of them can't hold a
// save up.
fn clears(begun: Survey, state: State, edited: State) -> Bool {
  claim if result and begun.may_be_reused_in(state) { surveys.is_harmless(begun.proposed, state) }

  begun.caught_up_in(state, edited) is some(survey) and not survey.breaks_any()
}

// Returns a survey that finds the edit harmless, or fails with its refusal. Returns none if an undo
// can no longer be made. The next write then refuses it, unless this request is a repeat of the one
// that has just made it, which only a write can tell.
fn take_survey(
  caller: SignedIn<Text>,
  request: Request,
  action: Action,
  last_survey: Survey?,
) -> Survey? {
  (state, accounts) = (database.state(), database.members())
  with_limits_of_a_preview(() => saved_state.read(request, state, stored => {
    fresh = Survey(action.edit_in(stored, caller.id)) catch _ { return none }

    // Another request may have saved this very text since the last try.
    if fresh.proposed.changes_nothing_in(stored) { return fresh }
    survey = fresh.resumed_from(last_survey).taken_in(stored) catch broken {
      fail replies.broken_lineage(broken)
    }

    if survey.breaks_any() { fail replies.would_break(survey.preview(accounts)) }
    survey
  }))
}

// The library sends 507 and 504 only for a route that reads. This one would get 500 or 503.
fn with_limits_of_a_preview(
  work: concurrent fn() -> Survey? fails Refusal | error.Error,
) -> Survey? {
  tasks.isolated(limits: tasks.Limits { memory: quotas.max_survey_memory }, work) catch failure {
    match take failure {
      Refusal(refusal) => fail refusal
      _ if tasks.cancel_reason() == :timed_out => fail error.with_client_message(
        error.new(504, "a safe save ran out of time"),
        "the datasets that this edit reaches take too long to check, so it wasn't saved",
      )
      tasks.StopReport(report) => fail error_for_stop(report)
      error.Error(other) => fail other
    }
  }
}

fn error_for_stop(report: tasks.StopReport) -> error.Error {
  match report.reason {
    :memory => error.with_client_message(
      error.new(507, "a safe save ran out of memory", code: "over_memory"),
      "the datasets that this edit reaches are too large to check, so it wasn't saved",
    )
    :cpu | :canceled | :shutdown => error.unavailable("a safe save's survey was stopped")
    :panic => panic("a safe save's survey panicked")
  }
}
