// These tests break each rule in `State.rules` on purpose. The routes never do, so nothing else
// would notice if a rule were weakened or removed.

fn saved(owner: Str) -> Saved { Saved { owner, definition: Frozen.of(Definition {}) } }

fn version(profile_id: Str) -> Version { Version { profile_id, posted_at: Moment.epoch() } }

// Returns whether the rules let `user_id` make this edit, in a State where Ann owns everything.
fn is_allowed(user_id: Str, make_edit: fn(edit State)) -> Bool {
  var before = State {}
  before.definitions.put("id", saved("ann"))
  before.contracts.put("orders", saved("ann"))
  before.contracts.put("users", saved("ann"))
  before.versions.put(("users", "v1"), version("p1"))
  var after = copy before, tx = saved_state.fake_tx(user_id, Moment.epoch())
  make_edit(edit after)
  saved_state.run_rules(before, after, edit tx)
  tx.broken_rule is none
}

test "only its owner changes a definition" {
  expect is_allowed("ann", state => state.definitions.remove("id"))
  expect not is_allowed("bo", state => state.definitions.remove("id"))
  expect not is_allowed("bo", state => state.definitions.put("id", saved("bo")))
  expect not is_allowed("bo", state => state.definitions.put("new", saved("ann")))
}

test "a definition stays while anything extends it" {
  expect not is_allowed("ann", state => {
    state.definitions.put("child", Saved {
      ..saved("ann"),
      definition: Frozen.of(Definition { extends: ["id"] }),
    })

    state.definitions.remove("id")
  })
}

test "only its owner changes a contract" {
  expect is_allowed("ann", state => state.contracts.remove("orders"))
  expect not is_allowed("bo", state => state.contracts.remove("orders"))
  expect not is_allowed("bo", state => state.contracts.put("orders", saved("bo")))
}

test "a version is never edited" {
  expect is_allowed("ann", state => state.versions.remove(("users", "v1")))
  expect not is_allowed("ann", state => state.versions.put(("users", "v1"), version("p2")))
}

test "a dataset stays while it has versions" {
  expect not is_allowed("ann", state => state.contracts.remove("users"))
}
