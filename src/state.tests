// These tests break each rule in rules.stet on purpose. The routes never do, so nothing else
// would notice if a rule were weakened or removed.
import ./sample_rows { version_row }

fn put_definition(edit state: State, name: Name, owner: Str, extends: List<Name> = []) {
  row = state.revise(owner, Definition { extends }, state.definitions.get(name))
  state.definitions.put(name, row)
}

fn put_contract(edit state: State, dataset: Name, owner: Str, extends: List<Name> = []) {
  row = state.revise(owner, Definition { extends }, state.contracts.get(dataset))
  state.contracts.put(dataset, row)
}

fn put_version(edit state: State, dataset: Name, name: Name, profile_id: Str) {
  posting = state.next_posting()
  state.versions.put((dataset, name), version_row(profile_id, posting: posting))
}

fn post(edit state: State, dataset: Name, name: Name, profile_id: Str) {
  put_version(edit state, dataset, name, profile_id)
  state.profiles.put(profile_id, Profile { rows: 1, columns: Map() })
}

fn delete_v1(edit state: State) {
  state.versions.remove(("users", "v1"))
  state.profiles.remove("p1")
}

fn delete_definition(edit state: State, name: Name) {
  state.definitions.remove(name)
  state.note_deletion()
}

fn delete_contract(edit state: State, dataset: Name) {
  state.contracts.remove(dataset)
  state.note_deletion()
}

// Returns the rule that stops `user_id` from making this edit, in a State where Ann owns
// everything. Each case expects its own rule, so that another can't hide the loss of it.
fn refusal(user_id: Str, make_edit: fn(edit State)) -> Text? {
  refusal_after(_ => {}, user_id, make_edit)
}

fn refusal_after(set_up: fn(edit State), user_id: Str, make_edit: fn(edit State)) -> Text? {
  var before = State {}
  put_definition(edit before, "id", "ann")
  for dataset in [Name("orders"), Name("users")] { put_contract(edit before, dataset, "ann") }
  post(edit before, "users", "v1", "p1")
  set_up(edit before)
  var after = copy before, tx = saved_state.fake_tx(user_id, Moment.epoch())
  make_edit(edit after)
  saved_state.run_rules(before, after, edit tx)
  tx.broken_rule.map(broken => "{broken.text()}")
}

test "only its owner changes a definition" {
  rule = "only its owner changes a definition"
  expect refusal("ann", state => delete_definition(edit state, "id")) is none
  expect refusal("bo", state => delete_definition(edit state, "id")) == rule
  expect refusal("bo", state => put_definition(edit state, "id", "bo")) == rule
  expect refusal("bo", state => put_definition(edit state, "new", "ann")) == rule
}

test "a definition stays while anything extends it" {
  rule = "a definition stays while anything extends it"
  expect rule == refusal("ann", state => {
    put_definition(edit state, "child", "ann", extends: ["id"])
    delete_definition(edit state, "id")
  })

  expect rule == refusal("ann", state => {
    put_contract(edit state, "orders", "ann", extends: ["id"])
    delete_definition(edit state, "id")
  })
}

test "a definition's parents exist, and don't include it" {
  rule = "a definition's parents exist, and don't include it"
  expect refusal("ann", state => put_definition(edit state, "child", "ann", ["id"])) is none
  expect refusal("ann", state => put_definition(edit state, "id", "ann", ["gone"])) == rule
  expect refusal("ann", state => put_definition(edit state, "id", "ann", ["id"])) == rule
  expect rule == refusal("ann", state => {
    put_definition(edit state, "child", "ann", extends: ["id"])
    put_definition(edit state, "id", "ann", extends: ["child"])
  })
}

test "a contract's parents exist" {
  rule = "a contract's parents exist"
  expect refusal("ann", state => {
    put_contract(edit state, "orders", "ann", ["id"])
    state.earlier_contracts.put("orders", Earlier { definition: Frozen.of(Definition {}) })
  }) is none

  // Another dataset's contract isn't a definition.
  expect refusal("ann", state => put_contract(edit state, "orders", "ann", ["id", "users"])) == rule
}

test "only its owner changes a contract" {
  rule = "only its owner changes a contract"
  expect refusal("ann", state => delete_contract(edit state, "orders")) is none
  expect refusal("bo", state => delete_contract(edit state, "orders")) == rule
  expect refusal("bo", state => put_contract(edit state, "orders", "bo")) == rule
}

test "each edit has a higher revision than all before it" {
  rule = "each edit has a higher revision than all before it"
  edited = Frozen.of(Definition { min_rows: some(1) })
  expect refusal("ann", state => put_definition(edit state, "id", "ann")) is none
  expect rule
    == refusal("ann", state => _ = state.definitions.update("id", row => row.definition = edited))
  expect rule
    == refusal("ann", state => _ = state.contracts.update("users", row => row.definition = edited))
  expect rule
    == refusal("ann", state => _ = state.contracts.update("users", row => row.revision = 99))
  expect rule == refusal("ann", state => state.counters.remove("revision"))
  expect rule == refusal("ann", state => state.definitions.remove("id"))
  expect rule == refusal("ann", state => state.contracts.remove("orders"))
}

test "a text's revision rises just when it changes" {
  is_contract = each(false, true)
  is_changed = each(false, true)
  expect "a text's revision rises just when it changes" == refusal("ann", state => {
    row = state.revise(
      "ann",
      if is_changed { Definition { min_rows: some(1) } } else { Definition {} },
    )
    edit rows = if is_contract { state.contracts } else { state.definitions }
    _ = rows.update(if is_contract { "orders" } else { "id" }, was => {
      was = Saved {
        ..row,
        text_revision: if is_changed { was.text_revision } else { row.revision },
      }
    })
  })
}

// Each letter is a column. None is no row, or no earlier text.
data Texts { now: Text? = none, earlier: Text? = none }

fn with_columns(letters: Str) -> Definition {
  columns =
    Map.of(letters.char_list(), name => (contract.ColumnName("{name}"), contract.ColumnSettings {}))
  Definition { columns }
}

fn set_texts(edit state: State, is_contract: Bool, texts: Texts) {
  previous = if is_contract { state.contracts.get("it") } else { state.definitions.get("it") }
  row = texts.now.map(letters => state.revise("ann", with_columns(letters), previous))
  state.note_deletion()
  edit rows = if is_contract { state.contracts } else { state.definitions }
  if row is some(saved) { rows.put("it", saved) } else { rows.remove("it") }

  edit earlier = if is_contract { state.earlier_contracts } else { state.earlier_definitions }
  match texts.earlier {
    some(letters) => earlier.put("it", Earlier { definition: Frozen.of(with_columns(letters)) })
    none => earlier.remove("it")
  }
}

test "an earlier text is the one from before the last change" {
  is_contract = each(false, true)
  changed = Texts { now: "ab", earlier: "cd" }
  cases: List<(Texts, Texts, Bool)> = [
    (Texts {}, Texts { now: "ab" }, true),
    (Texts {}, changed, false),
    (Texts {}, Texts { earlier: "cd" }, false),
    (Texts { now: "cd" }, changed, true),
    (Texts { now: "cd" }, Texts { now: "ab" }, false),
    (changed, changed, true),
    (changed, Texts { now: "ab" }, false),
    (changed, Texts { now: "ab", earlier: "ab" }, false),
    (changed, Texts { now: "ba", earlier: "ab" }, true),
    (changed, Texts { now: "ba", earlier: "cd" }, false),
    (changed, Texts { now: "e", earlier: "ba" }, false),
    (changed, Texts { now: "cd" }, true),
    (changed, Texts { now: "dc" }, false),
    (changed, Texts { now: "cd", earlier: "cd" }, false),
    (changed, Texts {}, true),
    (changed, Texts { earlier: "cd" }, false),
  ]

  for (was, now, is_allowed) in cases {
    broken = refusal_after(
      state => set_texts(edit state, is_contract, was),
      "ann",
      state => set_texts(edit state, is_contract, now),
    )

    expect broken
      == if is_allowed {
        none
      } else {
        some("an earlier text is the one from before the last change")
      }
  }
}

test "each posting has a higher number than all before it" {
  rule = "each posting has a higher number than all before it"
  expect rule == refusal("ann", state => state.counters.remove("posting"))
  for posting in [1, 99] {
    expect rule == refusal("ann", state => {
      post(edit state, "users", "v2", "p2")
      _ = state.versions.update(("users", "v2"), version => version.posting = posting)
    })
  }
}

test "only a dataset's owner or pipelines change its versions" {
  rule = "only a dataset's owner or pipelines change its versions"
  expect refusal("ann", state => post(edit state, "users", "v2", "p2")) is none
  expect refusal("bo", state => post(edit state, "users", "v2", "p2")) == rule
  expect refusal("key:1", state => post(edit state, "users", "v2", "p2")) == rule
  expect refusal("bo", delete_v1) == rule
  expect refusal("ann", state => post(edit state, "other", "v1", "p2")) == rule
}

test "a version is never edited" {
  expect refusal("ann", delete_v1) is none
  expect refusal("ann", state => post(edit state, "users", "v1", "p2"))
    == "a version is never edited"
}

test "a version comes and goes with its profile" {
  rule = "a version comes and goes with its profile"
  expect refusal("ann", state => put_version(edit state, "users", "v2", "p2")) == rule
  expect refusal("ann", state => state.versions.remove(("users", "v1"))) == rule
}

test "a profile stays as it is until its version goes" {
  rule = "a profile stays as it is until its version goes"
  other = Profile { rows: 2, columns: Map() }
  expect refusal("ann", state => state.profiles.put("p1", other)) == rule

  // If this were allowed, the next write could put another profile under the same id.
  expect refusal("ann", state => state.profiles.remove("p1")) == rule
}

test "a dataset stays while it has versions" {
  expect refusal("ann", state => delete_contract(edit state, "users"))
    == "a dataset stays while it has versions"
}
