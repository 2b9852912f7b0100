import server/http { SignedIn }
import server/saved_state_disk
import server/scenarios { TestClient }
import server/verbs { Verbs }
import ./contract { Definition }
import ./edits { Edit, Target }
import ./sample_rows { version_row }
import ./scenes { extending, profile_of, serve_with, sign_up }
import ./state { Saved }

// No two of these have the same text.
fn revised(edit state: State, extends: List<Name>) -> Saved {
  state.revise("ann", Definition { extends, min_rows: some(contract.Count(state.last_revision())) })
}

fn define(edit state: State, name: Name, extends: List<Name> = []) {
  row = revised(edit state, extends)
  state.definitions.put(name, row)
}

// Whether a check that began before this edit may still be returned after it.
fn outlasts(make_edit: fn(edit State)) -> Bool {
  var state = State {}
  define(edit state, "base")
  define(edit state, "middle", extends: ["base"])
  own = revised(edit state, ["middle"])
  state.contracts.put("orders", own)
  state.versions.put(("orders", "v1"), version_row("p"))

  found = subject(Frozen.of(copy state), "orders", "v1")
  make_edit(edit state)
  found.is_current(state)
}

test "a check is thrown away only if its own contract was edited meanwhile" {
  expect outlasts(_ => {})
  expect outlasts(state => define(edit state, "unrelated"))
  expect not outlasts(state => define(edit state, "base"))
  expect not outlasts(state => define(edit state, "middle"))
  expect not outlasts(state => {
    own = revised(edit state, ["middle"])
    state.contracts.put("orders", own)
  })

  expect not outlasts(state => {
    state.contracts.remove("orders")
    state.note_deletion()
  })
}

type Layer = base | middle | own

fn Layer.target(self) -> Target {
  match self {
    :base | :middle => :definition(Name(@name))
    :own => :contract("orders")
  }
}

fn save(edit state: State, target: Target, text: fn(Definition) -> Definition) {
  row = target.row_in(state) else panic("it exists")
  state = Edit { target, definition: text(row.definition) }.applied_to(state, "ann") catch _ {
    panic("its parents exist")
  }
}

test "a check outlasts any saves that change nothing" (saved: List<Layer>) {
  expect outlasts(state => for layer in saved { save(edit state, layer.target(), same => same) })
}

test "a check doesn't outlast a change, though it's taken back or saved again" {
  target = each(Layer.all).target()
  last_max_rows = each<contract.Count??>(none, some(some(1)))
  expect not outlasts(state => {
    save(edit state, target, text => Definition { ..text, max_rows: some(1) })
    save(edit state, target, text => Definition { ..text, max_rows: last_max_rows })
  })
}

data Interrupted is Json { verdicts: List<Verdict>, tries: Int, is_unavailable: Bool = false }

// Asks for the verdicts on users and orders. In each of the first `edits` tries, it makes the
// definition `name` need more rows, after both verdicts have been worked out.
fn ask_during_edits(
  caller: SignedIn<Text>,
  request: Request,
  name: Name,
  edits: Int,
) -> Interrupted {
  var tries = 0
  verdicts = current_each(request, _ => [("users", "v1"), ("orders", "v1")], :whole, whole => {
    if whole.verdict.dataset == "orders" {
      tries += 1
      if tries <= edits {
        database.change(caller, (state, tx) => {
          definition = Definition { min_rows: some(contract.Count(5 + tries)) }
          if state.definitions.get(name) is some(was)
              and not definition.has_the_text_of(was.definition) {
            Target.definition(name).keep_earlier_text(edit state, was)
          }

          row = state.revise(tx.user_id, definition, state.definitions.get(name))
          state.definitions.put(name, row)
        })
      }
    }

    whole.verdict
  }) catch error.Error { status: 503, .. } {
    // The library would send it as 500, since this route has saved something.
    return Interrupted { verdicts: [], tries, is_unavailable: true }
  }

  Interrupted { verdicts, tries }
}

// No client can time an edit to land inside a check, so this server has a route that does.
fn main() {
  with saved_state.Store = saved_state_disk.open(database) {
    serve_with(router => router.write("POST /edit/:name/:edits", ask_during_edits))
  }
}

// Each dataset extends a definition of its own, and its v1 has 5 rows.
fn publisher() -> TestClient {
  ann = sign_up("ann")
  for dataset in ["users", "orders"] {
    _ = ann.put("/definitions/{dataset}-base", `{}`)
    _ = ann.put("/datasets/{dataset}/contract", extending(["{dataset}-base"]))
    expect ann.put("/datasets/{dataset}/versions/v1", profile_of(rows: 5)).status() == 201
  }

  ann
}

test "a check begins again if any of its contracts is edited meanwhile" with scenarios {
  (name, passed, tries) = each(
    ("users-base", "false true", 2),
    ("orders-base", "true false", 2),
    ("unrelated", "true true", 1),
  )

  scenarios.run(main, () => {
    reply = publisher().post("/edit/{name}/1", "")
    expect [0, 1].map(i => reply.json_at("verdicts.{i}.passed")).join(" ") == passed
    expect reply.int_at("tries") == tries
  })
}

test "after five tries, the caller gets 503 and no verdict" with scenarios {
  scenarios.run(main, () => {
    ann = publisher()
    answered = ann.post("/edit/orders-base/4", "")
    expect answered.int_at("tries") == 5 and answered.json_at("verdicts.1.passed") == "false"
    expect ann.post("/edit/orders-base/5", "").body
      == `{"verdicts":[],"tries":5,"is_unavailable":true}`
  })
}
