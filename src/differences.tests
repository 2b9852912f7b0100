fn violation(column: ColumnName?, rule: Rule, message: Str = "") -> Violation {
  Violation { column, rule, message }
}

fn missing(count: Size) -> List<Violation> {
  List.filled_by(count, i => violation(ColumnName("c{i}"), :present))
}

test "violations are the same if their column and rule are, whatever their words or order" {
  before = [violation(none, :min_rows, "needs 11"), violation("id", :allowed, "has a")]
  after = [violation("id", :allowed, "has a and b"), violation(none, :min_rows, "needs 12")]
  expect between(before, after) is none
  expect between([], []) is none
}

test "what's added or removed is in its own verdict's order and words" {
  kept = violation("id", :nullable)
  removed: List<Violation> = [violation(none, :max_rows, "old"), violation("id", :allowed, "old")]
  added: List<Violation> = [violation("to", :allowed, "new"), violation("at", :nullable, "new")]
  expect between([removed[0], kept, removed[1]], [added[0], kept, added[1]]) == Difference {
    passed_before: false,
    passed_after: false,
    added,
    added_count: 2,
    removed,
    removed_count: 2,
  }
}

test "20 violations are listed, and all are counted" {
  count = Size(each(1, 20, 21))
  broken = between([], missing(count)) else panic("it has changed")
  expect broken.breaks() and broken.added == missing(min(count, 20)) and broken.added_count == count

  mended = between(missing(count), []) else panic("it has changed")
  expect not mended.breaks() and mended.removed == broken.added and mended.removed_count == count
}

fn line(dataset: Name, passed_before: Bool) -> DatasetDifference {
  difference =
    between(missing(if passed_before { 0 } else { 1 }), missing(2)) else panic("it has changed")
  DatasetDifference { dataset, owner: "ann", version: "v1", difference: format.Flat(difference) }
}

test "the broken datasets come first, even if 1,000 others have earlier names" {
  others = List.filled_by(1_000, i => line(Name("a{(999 - i).zero_pad(3)}"), false))
  found = preview(reached: 2_000, others + [line("z", true), line("y", true)])
  expect (found.reached, found.changed, found.broken) == (2_000, 1_002, 2)
  expect found.changes.map(it => Text(it.dataset))
    == ["y", "z"] + List.filled_by(998, i => "a{i.zero_pad(3)}")
}
