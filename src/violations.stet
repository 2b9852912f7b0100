// Checks a profile against a resolved contract.
import json { Json }
import ./contract { Column, ColumnName, Contract, Count }
import ./profile { ColumnProfile, Profile }

pub type Rule = min_rows | max_rows | present | type_name | nullable | allowed
pub Rule is Json { type_name as "type" }

// The two rules on the count of rows have no column.
pub data Violation { column: ColumnName?, rule: Rule, message: Text }
pub Violation is Json { writes_null = true }

const max_quoted_values = 10
const max_quoted_bytes = 100

// Those about the count of rows come first, and then each column's, in the contract's order.
pub fn find(contract: Contract, profile: Profile) -> List<Violation> {
  var found = List<Violation>()
  if contract.min_rows is some(least) and profile.rows < least {
    message =
      "has {profile.rows.with_noun("row", "rows")}, but needs at least {least.with_commas()}"
    found.push(Violation { column: none, rule: :min_rows, message })
  }

  if contract.max_rows is some(most) and profile.rows > most {
    message =
      "has {profile.rows.with_noun("row", "rows")}, but may have at most {most.with_commas()}"
    found.push(Violation { column: none, rule: :max_rows, message })
  }

  for name, wanted in contract.columns {
    if profile.columns.get(name) is some(actual) {
      found.append(find_in_column(name, wanted, actual, profile.rows))
    } else {
      found.push(Violation { column: name, rule: :present, message: "is missing" })
    }
  }

  found
}

fn find_in_column(
  name: ColumnName,
  wanted: Column,
  actual: ColumnProfile,
  rows: Count,
) -> List<Violation> {
  var found = List<Violation>()
  if wanted.type_name is some(type_name) and actual.type_name != type_name {
    message = "has type {actual.type_name}, but has to be {type_name}"
    found.push(Violation { column: name, rule: :type_name, message })
  }

  if not wanted.nullable and actual.nulls > 0 {
    message = "has {actual.nulls.with_noun("null", "nulls")}, but isn't nullable"
    found.push(Violation { column: name, rule: :nullable, message })
  }

  if wanted.allowed is some(allowed)
      and complaint_about_values(allowed, actual, rows) is some(message) {
    found.push(Violation { column: name, rule: :allowed, message })
  }

  found
}

fn complaint_about_values(allowed: [Text], actual: ColumnProfile, rows: Count) -> Text? {
  values = actual.values else {
    if actual.nulls == rows { return none }
    return "may have only certain values, but the profile doesn't list its values"
  }

  permitted = Set.of(allowed)
  strays = values.filter(value => not permitted.has(value))
  if strays.is_empty() { none } else { describe_strays(strays) }
}

fn describe_strays(strays: [Text]) -> Text {
  distinct = Set.of(strays).keys()
  quoted = distinct.first_items(max_quoted_values).map(quote)
  count = distinct.size.with_noun("value that isn't", "values that aren't")
  "has {count} allowed: {quoted.join(", ")}{if distinct.size > quoted.size { ", …" } else { "" }}"
}

fn quote(value: Text) -> Text {
  if value.size <= max_quoted_bytes { return json.quote(value) }
  "{json.quote(value.first_bytes(max_quoted_bytes))}…"
}
