import ./contract { Definition, Name }
import ./sample_rows { version_row }
import ./state { Saved }

fn fits(make_edit: fn(edit State)) -> Bool {
  var after = State {}, tx = saved_state.fake_tx("ann", Moment.epoch())
  make_edit(edit after)
  guard(State {}, after, edit tx)
  tx.broken_rule is none
}

fn fill(edit rows: SavedTable, owner: Str, count: Int, size: Size) {
  definition = Frozen.of(Definition {})
  for i in 0..count {
    rows.put(Name("{owner}{i}"), Saved { owner, revision: i, text_revision: i, size, definition })
  }
}

fn post(edit state: State, count: Int, size: Size) {
  for i in 0..count {
    state.versions.put(("orders", Name("v{i}")), version_row("{i}", size))
  }
}

test "definitions and contracts are limited by count and by size" {
  for (count, size, should_fit) in [
    (10_000, 1, true),
    (10_001, 1, false),
    (16, 1 << 20, true),
    (17, 1 << 20, false),
  ] {
    expect fits(state => fill(edit state.definitions, "ann", count, Size(size))) == should_fit
    expect fits(state => fill(edit state.contracts, "ann", count, Size(size))) == should_fit
  }
}

test "each account has its own quota" {
  expect fits(
    state => for owner in ["ann", "bo"] { fill(edit state.definitions, owner, 16, 1 << 20) }
  )
}

test "versions are limited by count and by size" {
  set_time_limit(120s)
  expect fits(state => post(edit state, 1_024, 8 << 20))
  expect not fits(state => post(edit state, 1_025, 8 << 20))
  expect fits(state => post(edit state, 100_000, 1))
  expect not fits(state => post(edit state, 100_001, 1))
}

test "keys are limited by count" {
  expect fits(state => state.key_counts.put("ann", 20_000))
  expect not fits(state => state.key_counts.put("ann", 20_001))
}

test "once texts have used up their room, they can only stay as they are or shrink" {
  RoomForTexts.to_spare.require_for(growth: 1)
  RoomForTexts.used_up.require_for(growth: each(-1, 0))
  expect RoomForTexts.used_up.require_for(growth: 1) fails error.Error { status: 507, .. }
}
