// Checks a profile against a resolved contract.
import json { Json }
import ./contract { Column, ColumnName, Contract, Count }
import ./profile { ColumnProfile, Profile }

pub type Rule = min_rows | max_rows | present | type_name | nullable | allowed
pub Rule is Json { type_name as "type" }

// The two rules on the count of rows have no column.
pub data Violation { column: ColumnName?, rule: Rule, message: Text }
pub Violation is Json { writes_null = true }

const max_quoted_values = 10
const max_quoted_bytes = 100

// What it means to break each rule, as the spec has it.
spec fn is_violated(contract: Contract, profile: Profile, column: ColumnName?, rule: Rule) -> Bool {
  name = column else return match rule {
    :min_rows => contract.min_rows is some(least) and profile.rows < least
    :max_rows => contract.max_rows is some(most) and profile.rows > most
    else => false
  }

  wanted = contract.columns.get(name) else return false
  actual = profile.columns.get(name) else return rule is :present
  is_violated_in_column(wanted, actual, profile.rows, rule)
}

spec fn is_violated_in_column(
  wanted: Column,
  actual: ColumnProfile,
  rows: Int,
  rule: Rule,
) -> Bool {
  match rule {
    :type_name => wanted.type_name is some(type_name) and type_name != actual.type_name
    :nullable => not wanted.nullable and actual.nulls != 0
    :allowed => wanted.allowed is some(allowed) and not has_only(allowed, actual, rows)
    else => false
  }
}

spec fn has_only(allowed: [Text], actual: ColumnProfile, rows: Int) -> Bool {
  if actual.values is some(values) {
    every value in values { allowed.has(value) }
  } else {
    actual.nulls == rows
  }
}

// What a consumer counts on when they see a pass. It shares nothing with `is_violated`.
pub spec fn is_safe_to_use(contract: Contract, profile: Profile) -> Bool {
  (contract.min_rows else 0) <= profile.rows <= (contract.max_rows else profile.rows)
    and every name, wanted in contract.columns {
      profile.columns.get(name) is some(actual)
        and actual.type_name == (wanted.type_name else actual.type_name)
        and (wanted.nullable or actual.nulls == 0)
        and if wanted.allowed is some(allowed) {
          (actual.values is not none or actual.nulls == profile.rows)
            and if actual.values is some(values) { values.all(value => allowed.has(value)) }
        }
    }
}

// A pipeline that's told that its profile is already stored gets the verdict that its own deserves.
pub proof fn a_repeat_breaks_the_same_rules(
  stored: Profile,
  repeat: Profile,
  contract: Contract,
  column: ColumnName?,
  rule: Rule,
) {
  claim if stored.is_same_as(repeat) {
    is_violated(contract, stored, column, rule) == is_violated(contract, repeat, column, rule)
  }
}

spec fn times_listed(found: [Violation], column: ColumnName?, rule: Rule) -> Int {
  found.count(violation => violation.column == column and violation.rule == rule)
}

// Whether `found` lists each violated rule once, with its column, and nothing else.
pub spec fn are_all_of(found: [Violation], contract: Contract, profile: Profile) -> Bool {
  every column: ColumnName? {
    every rule: Rule {
      times_listed(found, column, rule)
        == if is_violated(contract, profile, column, rule) { 1 } else { 0 }
    }
  }
}

// Those about the count of rows come first, and then each column's, in the contract's order.
pub fn find(contract: Contract, profile: Profile) -> List<Violation> {
  claim are_all_of(result, contract, profile)
  claim result.is_empty() == is_safe_to_use(contract, profile)

  var found = List<Violation>()
  if contract.min_rows is some(least) and profile.rows < least {
    message =
      "has {profile.rows.with_noun("row", "rows")}, but needs at least {least.with_commas()}"
    found.push(Violation { column: none, rule: :min_rows, message })
  }

  if contract.max_rows is some(most) and profile.rows > most {
    message =
      "has {profile.rows.with_noun("row", "rows")}, but may have at most {most.with_commas()}"
    found.push(Violation { column: none, rule: :max_rows, message })
  }

  for name, wanted in contract.columns {
    invariant every column: ColumnName? {
      every rule: Rule {
        times_listed(found, column, rule)
          == if is_violated(contract, profile, column, rule)
              and not (column is some(later) and _rest.has(later)) {
                1
              } else {
                0
              }
      }
    }

    if profile.columns.get(name) is some(actual) {
      found.append(find_in_column(name, wanted, actual, profile.rows))
    } else {
      found.push(Violation { column: name, rule: :present, message: "is missing" })
    }
  }

  found
}

fn find_in_column(
  name: ColumnName,
  wanted: Column,
  actual: ColumnProfile,
  rows: Count,
) -> List<Violation> {
  claim every column: ColumnName? {
    every rule: Rule {
      times_listed(result, column, rule)
        == if column == name and is_violated_in_column(wanted, actual, rows, rule) { 1 } else { 0 }
    }
  }

  var found = List<Violation>()
  if wanted.type_name is some(type_name) and actual.type_name != type_name {
    message = "has type {actual.type_name}, but has to be {type_name}"
    found.push(Violation { column: name, rule: :type_name, message })
  }

  if not wanted.nullable and actual.nulls > 0 {
    message = "has {actual.nulls.with_noun("null", "nulls")}, but isn't nullable"
    found.push(Violation { column: name, rule: :nullable, message })
  }

  if wanted.allowed is some(allowed)
      and complaint_about_values(allowed, actual, rows) is some(message) {
    found.push(Violation { column: name, rule: :allowed, message })
  }

  found
}

fn complaint_about_values(allowed: [Text], actual: ColumnProfile, rows: Count) -> Text? {
  claim (result is none) == has_only(allowed, actual, rows)

  values = actual.values else {
    if actual.nulls == rows { return none }
    return "may have only certain values, but the profile doesn't list its values"
  }

  permitted = Set.of(allowed)
  strays = values.filter(value => not permitted.has(value))
  if strays.is_empty() { none } else { describe_strays(strays) }
}

fn describe_strays(strays: [Text]) -> Text {
  distinct = Set.of(strays).keys()
  quoted = distinct.first_items(max_quoted_values).map(quote)
  count = distinct.size.with_noun("value that isn't", "values that aren't")
  "has {count} allowed: {quoted.join(", ")}{if distinct.size > quoted.size { ", …" } else { "" }}"
}

fn quote(value: Text) -> Text {
  if value.size <= max_quoted_bytes { return json.quote(value) }
  "{json.quote(value.first_bytes(max_quoted_bytes))}…"
}
