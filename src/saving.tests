import json
import runtime
import server/saved_state_disk
import server/scenarios
import server/verbs { Verbs }
import ./contract { ColumnName, ColumnSettings, Definition, Name }
import ./profile { Profile }
import ./state { Earlier }
import ./currencies {
  add_crowd, money, outline, passes, post, two_teams, with_gbp, with_hrk, without_hrk,
}
import ./sample_rows { version_row }
import ./scenes { megabyte_body, profile_of, serve_with, sign_up, with_server }

with scenarios

const safely = "/definitions/currency?safe=true"

test "a safe save is refused until no dataset would go from passed to failed" {
  with_server(() => {
    (platform, sales) = two_teams()
    paths = ["/definitions/currency", "/datasets/orders/verdict", "/?dataset=orders"]
    before = paths.map(path => sales.get(path).body)
    expect sales.put(safely, without_hrk).status() == 403

    refused = platform.put(safely, without_hrk)
    preview = sales.post("/definitions/currency/preview", without_hrk).body
    expect refused.status() == 409 and outline(preview)[0] == "reached 5, changed 2, broken 1"
    expect refused.body
      == `{"error":"would_break","message":"this edit would break 1 dataset, so it wasn't saved",`
        + preview[1..]
    expect paths.map(path => sales.get(path).body) == before

    post(sales, "orders", "v3", ["EUR"])
    saved = platform.put(safely, without_hrk)
    expect saved.status() == 200 and saved.body == `{"name":"currency"}` and passes(sales, "orders")
    dirty = sales.get("/datasets/dirty/verdict")
    expect [0, 1].map(i => dirty.text_at("violations.{i}.rule")) == ["allowed", "nullable"]

    // The refusal used up no revision, so this is the one after the last save's.
    revisions = ["/definitions/money", "/datasets/other/contract"].map(
      path => sales.get(path).int_at("revision")
    )
    expect sales.get("/definitions/currency").int_at("revision") - 1 == revisions.max()
  })
}

test "a contract can be saved safely too, and an unused name breaks nothing" {
  with_server(() => {
    (platform, sales) = two_teams()
    body = `{"extends":["money"],"max_rows":9}`
    refused = sales.put("/datasets/legacy/contract?safe=true", body)
    expect refused.status() == 409 and refused.text_at("error") == "would_break"
    expect outline(refused.body)
      == ["reached 1, changed 1, broken 1", "legacy v1 pass to fail: +null.max_rows"]
    expect passes(sales, "legacy")

    expect platform.put("/datasets/legacy/contract?safe=true", body).status() == 403
    expect sales.put("/datasets/dirty/contract?safe=true", body).status() == 200
    expect sales.put("/datasets/fresh/contract?safe=true", body).status() == 201
    expect sales.put("/definitions/fresh?safe=true", body).status() == 201
  })
}

test "a safe save doesn't guard a version that becomes the latest by a deletion" {
  with_server(() => {
    ann = sign_up("ann")
    expect ann.put("/datasets/o/contract", `{}`).status() == 201
    for (version, rows) in [("v1", 0), ("v2", 5)] {
      expect ann.put("/datasets/o/versions/{version}", profile_of(rows)).status() == 201
    }

    expect ann.put("/datasets/o/contract?safe=true", `{"min_rows":1}`).status() == 200
    expect ann.delete("/datasets/o/versions/v2").status() == 204
    verdict = ann.get("/datasets/o/verdict")
    expect verdict.text_at("version") == "v1" and verdict.json_at("passed") == "false"
    expect verdict.int_at("violations.size") == 1
    expect verdict.text_at("violations.0.rule") == "min_rows"
  })
}

test "a typo can't drop the guard, and safe=false forces the edit" {
  with_server(() => {
    (platform, sales) = two_teams()
    for query in [
      "safe=yes",
      "saef=true",
      "safe",
      "safe=",
      "safe=1",
      "safe=TRUE",
      "Safe=true",
      "safe%3Dtrue",
      "safe=true&safe=false",
      "safe=false&force=true",
      "safe=true&force",
    ] {
      expect platform.put("/definitions/currency?{query}", without_hrk).status() == 400
      expect sales.put("/datasets/orders/contract?{query}", `{"max_rows":9}`).status() == 400
    }

    expect passes(sales, "orders")
    expect platform.put("/definitions/currency?safe=false", without_hrk).status() == 200
    expect not passes(sales, "orders")
  })
}

test "a cycle, an unknown parent and a quota are refused before what would break" {
  set_time_limit(120s)
  with_server(() => {
    (platform, _) = two_teams()
    expect platform.put(safely, `{"extends":["money"],"max_rows":9}`).text_at("error") == "cycle"
    expect platform.put(safely, `{"extends":["nope"],"max_rows":9}`).text_at("error")
      == "unknown_definition"

    large = megabyte_body(column: "currency")
    for i in 0..16 { _ = platform.put("/definitions/d{i}", large) }
    refused = platform.put(safely, large)
    expect refused.status() == 409 and refused.contains("16 MiB")
    expect refused.body == platform.put("/definitions/currency", large).body
    expect outline(platform.post("/definitions/currency/preview", large).body)[0]
      == "reached 5, changed 3, broken 2"
  })
}

test "a repeat gets the first reply, though the edit would break a dataset by now" {
  with_server(() => {
    (platform, sales) = two_teams()
    keyed = platform.with_header("idempotency-key", "drop-hrk")
    expect keyed.put(safely, without_hrk).status() == 409
    post(sales, "orders", "v3", ["EUR"])
    expect keyed.put(safely, without_hrk).status() == 200

    _ = platform.put("/definitions/currency", with_hrk)
    post(sales, "orders", "v4", ["HRK"])
    expect keyed.put(safely, without_hrk).status() == 200 and passes(sales, "orders")
  })
}

data Rivalry is http.Query { each_differs: Bool = false }

// Safely saves `currency` without HRK. After each of its first `edits` surveys, the caller's
// definition `name` is saved as `rival`, with another `max_rows` each time if `each_differs`.
fn save_during_edits(
  caller: SignedIn<Text>,
  request: Request,
  name: Name,
  edits: Int,
  query: Rivalry,
  rival: Definition,
) -> List<Int> {
  proposed = Edit {
    target: :definition("currency"),
    definition: json.decode<Definition>(without_hrk),
  }

  rivals = List.filled_by(edits, i => {
    max_rows = if query.each_differs { some(some(contract.Count(100 + i))) } else { rival.max_rows }
    Edit { target: :definition(name), definition: Definition { ..rival, max_rows } }
  })

  act_during(caller, request, :save(proposed), rivals)
}

// Safely undoes `currency`, which is saved as `rival` after the first survey.
fn undo_during_an_edit(caller: SignedIn<Text>, request: Request, rival: Definition) -> List<Int> {
  target = Target.definition("currency")
  act_during(caller, request, :undo(target), [Edit { target, definition: rival }])
}

// Safely undoes `currency`, and waits 2 s before each survey.
fn undo_slowly(caller: SignedIn<Text>, request: Request) -> Response {
  action = Action.undo(:definition("currency"))
  save_safely(caller, request, action, last_survey => {
    _ = tasks.sleep(2s)
    take_survey(caller, request, action, last_survey)
  })
}

// Saves the next of the `rivals` after each survey. Returns the action's status and its count of
// surveys.
fn act_during(
  caller: SignedIn<Text>,
  request: Request,
  action: Action,
  rivals: [Edit],
) -> List<Int> {
  var surveys = 0
  status = save_safely(caller, request, action, last_survey => {
    surveys += 1
    survey = take_survey(caller, request, action, last_survey)
    if rivals.get(surveys - 1) is some(rival) {
      database.change(caller, (state, tx) => {
        Action.save(rival).apply(rival, edit state, tx, room: :to_spare) catch Refusal(_) {
          panic("its parents are sound")
        }
      })
    }

    survey
  }).status catch error.Error { status: 503, .. } {
    503  // The library would send it as 500, since this route has saved something.
  }

  [status, surveys]
}

// No client can time an edit to land just after a survey, so this server has routes that do.
fn main() {
  with saved_state.Store = saved_state_disk.open(database) {
    serve_with(router => {
      router.write("POST /edit/:name/:edits", save_during_edits)
      router.write("POST /undo", undo_during_an_edit)
      router.write("POST /slow-undo", undo_slowly)
    })
  }
}

test "a safe save looks again after an edit to what it reaches, and gets 503 after five tries" {
  (name, edits, answer) = each(
    ("unrelated", 5, "[200,1]"),
    ("money", 1, "[200,2]"),
    ("money", 4, "[200,5]"),
    ("money", 5, "[503,5]"),
  )

  scenarios.run(main, () => {
    (platform, sales) = two_teams()
    post(sales, "orders", "v3", ["EUR"])
    add_crowd(sales)
    expect platform.post("/edit/{name}/{edits}?each_differs=true", money).body == answer
    expect platform.get("/definitions/currency").contains("HRK") == (answer == "[503,5]")
  })
}

test "a safe save doesn't look again after a save that changes nothing" {
  scenarios.run(main, () => {
    (platform, sales) = two_teams()
    post(sales, "orders", "v3", ["EUR"])
    add_crowd(sales)
    expect platform.post("/edit/money/5", money).body == "[200,1]"
  })
}

test "a safe save that's no change needs no survey, and gets a new revision" {
  scenarios.run(main, () => {
    (platform, sales) = two_teams()
    add_crowd(sales)
    _ = platform.put("/definitions/currency", without_hrk)
    paths = [("/definitions/currency", "revision"), ("/datasets/orders/verdict", "resolution")]
    before = paths.map(((path, field)) => sales.get(path).int_at(field))
    expect sales.post("/edit/money/0", money).status() == 403
    expect platform.post("/edit/money/0", money).body == "[200,0]"
    expect paths.map(((path, field)) => sales.get(path).int_at(field) - 1) == before
  })
}

test "a few datasets that changed after the survey are judged in the save's own write" {
  scenarios.run(main, () => {
    (platform, sales) = two_teams()
    post(sales, "orders", "v3", ["EUR"])
    expect platform.post("/edit/money/5?each_differs=true", money).body == "[200,1]"
  })
}

test "a dataset that comes to inherit the definition after the survey isn't broken" {
  scenarios.run(main, () => {
    (platform, sales) = two_teams()
    post(sales, "orders", "v3", ["EUR"])
    _ = platform.put("/definitions/plain", `{}`)
    _ = sales.put("/datasets/other/contract", `{"extends":["plain"]}`)
    expect platform.post("/edit/plain/1", money).body == "[409,2]" and passes(sales, "other")
  })
}

test "a safe undo takes back a change that's saved after its survey, and judges that afresh" {
  is_crowded = each(false, true)
  (rival, answer, crowded_answer, left) = each(
    (`{}`, "[200,1]", "[200,2]", `["EUR","USD","HRK","GBP"]`),
    (with_gbp, "[200,1]", "[200,1]", `["EUR","USD","HRK"]`),
  )

  scenarios.run(main, () => {
    (platform, sales) = two_teams()
    if is_crowded { add_crowd(sales) }
    _ = platform.put("/definitions/currency", with_gbp)
    expect platform.post("/undo", rival).body == if is_crowded { crowded_answer } else { answer }
    expect sales.get("/definitions/currency").json_at("definition.columns.currency.allowed") == left
    expect platform.post("/definitions/currency/undo", "").text_at("error") == "nothing_to_undo"
  })
}

test "a safe undo isn't cleared by its survey of an older text" {
  scenarios.run(main, () => {
    (platform, sales) = two_teams()
    _ = platform.put("/definitions/currency", without_hrk)
    expect platform.post("/undo", `{}`).body == "[409,2]" and passes(sales, "orders")
    expect platform.post("/definitions/currency/undo", "").status() == 200
    expect not passes(sales, "orders")
  })
}

test "a safe undo's repeat gets the first reply, though that undo is made just before its survey" {
  scenarios.run(main, () => {
    (platform, _) = two_teams()
    _ = platform.put("/definitions/currency", without_hrk)
    keyed = platform.with_header("idempotency-key", "take-it-back")
    statuses = tasks.map_index(2, i => {
      scenarios.wait(1s * i)
      keyed.post("/slow-undo", "").status()
    })

    expect statuses == [200, 200] and platform.get("/definitions/currency").contains("HRK")
  })
}

// The ways for a contract of a few megabytes to take long to judge, and one that's far larger.
type Shape = disputed_pairs | shared_chain | many_ancestors | many_columns | many_links

fn names(prefix: Str, count: Int) -> List<Name> { List.filled_by(count, i => Name("{prefix}{i}")) }

// Each has an owner of its own, so that no quota applies.
fn define(edit state: State, name: Name, extends: [Name] = [], columns: [Name] = []) {
  typed = Map.of(columns, column => (ColumnName(column), ColumnSettings { type_name: some("t") }))
  row = state.revise(name, Definition { extends, columns: typed })
  state.definitions.put(name, row)
}

// Defines `count` definitions, of which each pair writes a column, and two that rank them in
// opposite orders.
fn define_pairs(edit state: State, count: Int) {
  writers = names("w", count)
  for i, name in writers {
    define(edit state, name, columns: List.filled_by(count, j => Name("{min(i, j)}_{max(i, j)}")))
  }

  define(edit state, "up", writers)
  define(edit state, "down", writers.reversed())
}

// Returns the parents of a contract that has this shape. `scale` is from 1 to 10.
fn Shape.define_in(self, edit state: State, scale: Int) -> List<Name> {
  define(edit state, "e")
  repeats = List.filled(10_000 * scale, Name("e"))
  match self {
    :disputed_pairs => {
      define_pairs(edit state, 10 * scale)
      repeats + ["up", "down"]
    }
    :shared_chain => {
      define_pairs(edit state, 5 * scale)
      links = names("link", 100 * scale)
      for i, name in links {
        define(
          edit state,
          name,
          if i == 0 { ["up", "down"] } else { repeats[..99] + [links[i - 1]] },
        )
      }

      links.last_items(1)
    }
    :many_ancestors => {
      ancestors = names("a", 1_500 * scale)
      for i, name in ancestors { define(edit state, name, ancestors[max(i - 2, 0)..i]) }
      ancestors.reversed()
    }
    :many_columns => {
      define(edit state, "wide", columns: names("", 9_000 * scale))
      ["wide"]
    }
    :many_links => {
      parents = names("p", 4 * scale)
      for name in parents { define(edit state, name, repeats) }
      parents
    }
  }
}

fn steps_so_far() -> Int {
  runtime.read(:test_steps) else panic("a test counts its steps")
}

// The steps of a safe save's write, if each dataset has had a new version since its survey.
fn Shape.steps_in_a_write(self, scale: Int) -> Int {
  var state = State {}, tx = saved_state.fake_tx("base", Moment.epoch())
  define(edit state, "base")
  extends = @define_in(edit state, scale) + ["base"]
  for dataset in names("d", if self is :many_columns { 10 } else { 1 }) {
    row = state.revise("ann", Definition { extends })
    state.contracts.put(dataset, row)
    state.versions.put((dataset, "v1"), version_row(profile_id: dataset))
    state.profiles.put(dataset, Profile { rows: 0, columns: Map() })
  }

  proposed = Edit { target: :definition("base"), definition: Definition { max_rows: some(5) } }
  began = steps_so_far()
  apply_if_cleared(
    edit state,
    edit tx,
    :save(proposed),
    Survey(proposed),
    room: :to_spare,
  ) catch error.Error(failure) {
    expect is_unsettled(failure)
  }

  steps_so_far() - began
}

test "however its datasets are built, a safe save's own write is brief" {
  set_time_limit(120s)

  // The built server takes about a tenth of a second over this many.
  expect each(Shape.all).steps_in_a_write(each(1, 3, 7, 10)) < 2_500_000_000
}

test "an earlier text that was kept without its parents' owners inherits from whoever has them" {
  var state = State {}
  define(edit state, "cur")
  define(edit state, "child")
  definition = Frozen.of(Definition { extends: ["cur"] })
  state.earlier_definitions.put("child", Earlier { definition })
  expect undo_of(:definition("child"), state, "child").definition.extends == ["cur"]
}
