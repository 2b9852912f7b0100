// These tests break each rule in `State.rules` on purpose. The routes never do, so nothing else
// would notice if a rule were weakened or removed.

fn saved(edit state: State, owner: Str, extends: List<Name> = []) -> Saved {
  state.revise(saved_state.fake_tx(owner, Moment.epoch()), Definition { extends })
}

fn put_definition(edit state: State, name: Name, owner: Str, extends: List<Name> = []) {
  row = saved(edit state, owner, extends)
  state.definitions.put(name, row)
}

fn put_contract(edit state: State, dataset: Name, owner: Str, extends: List<Name> = []) {
  row = saved(edit state, owner, extends)
  state.contracts.put(dataset, row)
}

fn version(profile_id: Str) -> Version {
  Version { owner: "ann", size: 1, profile_id, posted_at: Moment.epoch() }
}

// Returns whether the rules let `user_id` make this edit, in a State where Ann owns everything.
fn is_allowed(user_id: Str, make_edit: fn(edit State)) -> Bool {
  var before = State {}
  put_definition(edit before, "id", "ann")
  for dataset in [Name("orders"), Name("users")] { put_contract(edit before, dataset, "ann") }
  before.versions.put(("users", "v1"), version("p1"))
  before.profiles.put("p1", Profile { rows: 1, columns: Map() })
  var after = copy before, tx = saved_state.fake_tx(user_id, Moment.epoch())
  make_edit(edit after)
  saved_state.run_rules(before, after, edit tx)
  tx.broken_rule is none
}

test "only its owner changes a definition" {
  expect is_allowed("ann", state => state.definitions.remove("id"))
  expect not is_allowed("bo", state => state.definitions.remove("id"))
  expect not is_allowed("bo", state => put_definition(edit state, "id", "bo"))
  expect not is_allowed("bo", state => put_definition(edit state, "new", "ann"))
}

test "a definition stays while anything extends it" {
  expect not is_allowed("ann", state => {
    put_definition(edit state, "child", "ann", extends: ["id"])
    state.definitions.remove("id")
  })
}

test "a definition's parents exist, and don't include it" {
  expect is_allowed("ann", state => put_definition(edit state, "child", "ann", extends: ["id"]))
  expect not is_allowed("ann", state => put_definition(edit state, "id", "ann", extends: ["gone"]))
  expect not is_allowed("ann", state => put_definition(edit state, "id", "ann", extends: ["id"]))
  expect not is_allowed("ann", state => {
    put_definition(edit state, "child", "ann", extends: ["id"])
    put_definition(edit state, "id", "ann", extends: ["child"])
  })
}

test "a contract's parents exist" {
  expect is_allowed("ann", state => put_contract(edit state, "orders", "ann", extends: ["id"]))

  // Another dataset's contract isn't a definition.
  expect not is_allowed("ann", state => put_contract(edit state, "orders", "ann", ["id", "users"]))
}

test "only its owner changes a contract" {
  expect is_allowed("ann", state => state.contracts.remove("orders"))
  expect not is_allowed("bo", state => state.contracts.remove("orders"))
  expect not is_allowed("bo", state => put_contract(edit state, "orders", "bo"))
}

test "each edit has a higher revision than all before it" {
  edited = Frozen.of(Definition { min_rows: some(1) })
  expect is_allowed("ann", state => put_definition(edit state, "id", "ann"))
  expect not is_allowed(
    "ann",
    state => _ = state.definitions.update("id", row => row.definition = edited),
  )
  expect not is_allowed(
    "ann",
    state => _ = state.contracts.update("users", row => row.definition = edited),
  )
  expect not is_allowed(
    "ann",
    state => _ = state.contracts.update("users", row => row.revision = 99),
  )
  expect not is_allowed("ann", state => state.counters.remove("revision"))
}

test "only a dataset's owner or pipelines change its versions" {
  expect is_allowed("ann", state => state.versions.put(("users", "v2"), version("p2")))
  expect not is_allowed("bo", state => state.versions.put(("users", "v2"), version("p2")))
  expect not is_allowed("key:1", state => state.versions.put(("users", "v2"), version("p2")))
  expect not is_allowed("bo", state => state.versions.remove(("users", "v1")))
  expect not is_allowed("ann", state => state.versions.put(("other", "v1"), version("p2")))
}

test "a version is never edited" {
  expect is_allowed("ann", state => state.versions.remove(("users", "v1")))
  expect not is_allowed("ann", state => state.versions.put(("users", "v1"), version("p2")))
  expect not is_allowed("ann", state => state.profiles.put("p1", Profile {
    rows: 2,
    columns: Map(),
  }))
}

test "a dataset stays while it has versions" {
  expect not is_allowed("ann", state => state.contracts.remove("users"))
}
