import ./contract { Definition }
import ./state { Saved }

fn revised(edit state: State, extends: List<Name>) -> Saved {
  state.revise(saved_state.fake_tx("ann", Moment.epoch()), Definition { extends })
}

fn define(edit state: State, name: Name, extends: List<Name> = []) {
  row = revised(edit state, extends)
  state.definitions.put(name, row)
}

// Whether a check that began before this edit may still be returned after it.
fn outlasts(make_edit: fn(edit State)) -> Bool {
  var state = State {}
  define(edit state, "base")
  define(edit state, "middle", extends: ["base"])
  own = revised(edit state, ["middle"])
  state.contracts.put("orders", own)
  state.versions.put(("orders", "v1"), Version {
    owner: "ann",
    size: 1,
    profile_id: "p",
    posted_at: Moment.epoch(),
  })

  found = subject(Frozen.of(copy state), "orders", "v1")
  make_edit(edit state)
  found.is_current(state)
}

test "a check is thrown away only if its own contract was edited meanwhile" {
  expect outlasts(_ => {})
  expect outlasts(state => define(edit state, "unrelated"))
  expect not outlasts(state => define(edit state, "base"))
  expect not outlasts(state => define(edit state, "middle"))
}
