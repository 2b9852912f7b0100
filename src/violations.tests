// Each violation as "column rule: message".
fn lines(contract: Str, profile: Str) -> List<Text> {
  found = find(json.decode_strict<Contract>(contract), json.decode_strict<Profile>(profile))
  found.map(it => "{it.column else "-"} {it.rule.name}: {it.message}")
}

const status = `{"columns":{"status":{"type":"string","nullable":false,"allowed":["new","paid"]}}}`

fn with_status(statistics: Str) -> Text { `{"rows":50,"columns":{"status":{` + statistics + "}}}" }

test "a profile that keeps every rule has no violations, even with more columns" {
  expect lines(status, with_status(`"type":"string","nulls":0,"values":["paid"]`)).is_empty()
  expect lines(`{}`, with_status(`"type":"int","nulls":3`)).is_empty()
}

test "each violated rule is listed once, however many values break it" {
  expect lines(status, with_status(`"type":"int","nulls":2,"values":["x","new","Paid","x"]`)) == [
    "status type_name: has type int, but has to be string",
    "status nullable: has 2 nulls, but isn't nullable",
    `status allowed: has 2 values that aren't allowed: "x", "Paid"`,
  ]
}

test "a missing column is one violation" {
  expect lines(status, `{"rows":0,"columns":{}}`) == ["status present: is missing"]
}

test "values that aren't listed can't pass, unless the column is all null" {
  contract = `{"columns":{"status":{"allowed":["new"]}}}`
  expect lines(contract, with_status(`"type":"string","nulls":49`))
    == ["status allowed: may have only certain values, but the profile doesn't list its values"]
  expect lines(contract, with_status(`"type":"string","nulls":50`)).is_empty()
}

test "an empty list of allowed values allows none" {
  found = lines(
    `{"columns":{"status":{"allowed":[]}}}`,
    with_status(`"type":"t","nulls":0,"values":[""]`),
  )
  expect found == [`status allowed: has 1 value that isn't allowed: ""`]
}

test "the bounds on rows are inclusive" {
  profile = `{"rows":1000,"columns":{}}`
  expect lines(`{"min_rows":1000,"max_rows":1000}`, profile).is_empty()
  expect lines(`{"min_rows":1001,"max_rows":999}`, profile) == [
    "- min_rows: has 1,000 rows, but needs at least 1,001",
    "- max_rows: has 1,000 rows, but may have at most 999",
  ]
}

test "a message quotes only the start of many or long values" {
  expect describe_strays(List.filled_by(11, i => "{i}")).ends_with(`"8", "9", …`)
  expect quote("é".repeat(51)) == "\"{"é".repeat(50)}\"…"
}
