// How verdicts differ with an edit and without it, as a preview reports it.
import format
import json { Json }
import ./contract { ColumnName, Name }
import ./violations { Rule, Violation }

const max_listed_datasets = 1_000
const max_listed_violations = 20

// How a version's verdict with an edit differs from the one without it. `added` and `removed` have
// just the first violations, and their counts are of all.
pub data Difference is Json {
  passed_before: Bool,
  passed_after: Bool,
  added: List<Violation>,
  added_count: Size,
  removed: List<Violation>,
  removed_count: Size,
}

// The violations in `found` whose column and rule aren't those of any in `other`.
spec fn not_in(found: [Violation], other: [Violation]) -> [Violation] {
  found.filter(
    ours => not other.any(theirs => theirs.column == ours.column and theirs.rule == ours.rule)
  )
}

pub spec fn is_between(difference: Difference?, before: [Violation], after: [Violation]) -> Bool {
  (added, removed) = (not_in(after, before), not_in(before, after))
  found = difference else return added.is_empty() and removed.is_empty()
  added.size + removed.size > 0
    and found.passed_before == before.is_empty()
    and found.passed_after == after.is_empty()
    and found.added == added[..min(added.size, 20)]
    and found.added_count == added.size
    and found.removed == removed[..min(removed.size, 20)]
    and found.removed_count == removed.size
}

// Returns none if the two verdicts have the same violations, whatever their words.
pub fn between(before: [Violation], after: [Violation]) -> Difference? {
  claim is_between(result, before, after)

  // The harm: a version that goes from passed to failed is never missed, and no other is blamed.
  claim (result is some(found) and found.breaks()) == (before.is_empty() and not after.is_empty())

  (added, added_count) = only_in(after, other: before)
  (removed, removed_count) = only_in(before, other: after)
  if added_count == 0 and removed_count == 0 { return none }
  Difference {
    passed_before: before.is_empty(),
    passed_after: after.is_empty(),
    added,
    added_count,
    removed,
    removed_count,
  }
}

// Returns the first of the violations that `other` lacks, and how many it lacks in all.
fn only_in(found: [Violation], other: [Violation]) -> (List<Violation>, Size) {
  claim result.1 == not_in(found, other).size
    and result.0 == not_in(found, other)[..min(result.1, 20)]

  var known = Set<(ColumnName?, Rule)>()
  for at, violation in other {
    invariant every key: (ColumnName?, Rule) {
      known.has(key) == other[..at].any(it => it.column == key.0 and it.rule == key.1)
    }

    known.add((violation.column, violation.rule))
  }

  lacking = found.filter(violation => not known.has((violation.column, violation.rule)))
  (copy lacking.first_items(max_listed_violations), lacking.size)
}

pub fn Difference.breaks(self) -> Bool { @passed_before and not @passed_after }

// A line of a preview. `owner` is the member's name, so that a reader knows whom to warn.
pub data DatasetDifference is Json {
  dataset: Name,
  owner: Text,
  version: Name,
  difference: format.Flat<Difference>,
}

pub data Preview is Json {
  reached: Size,
  changed: Size,
  broken: Size,
  changes: List<DatasetDifference>,
}

// `lines` has one for each dataset whose verdict would differ, in any order.
pub fn preview(reached: Size, take lines: List<DatasetDifference>) -> Preview {
  claim result.reached == reached and result.changed == (old lines).size
  claim result.broken == (old lines).count(line => line.difference.value.breaks())
  claim result.changes.size == min(result.changed, 1_000)
  claim every line in result.changes { (old lines).has(line) }

  (changed, broken) = (lines.size, lines.count(line => line.difference.value.breaks()))
  lines.sort_by(line => (not line.difference.value.breaks(), line.dataset[..]))
  lines.truncate(max_listed_datasets)
  Preview { reached, changed, broken, changes: lines }
}
