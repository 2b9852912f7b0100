// Two teams and their data, for the tests of what an edit reaches and what it would break.
import json { Json }
import server/scenarios { TestClient }
import ./scenes { extending, sign_up }

pub const with_hrk = `{"columns":{"currency":{"allowed":["EUR","USD","HRK"]}}}`
pub const without_hrk = `{"columns":{"currency":{"allowed":["EUR","USD"]}}}`
pub const with_gbp = `{"columns":{"currency":{"allowed":["EUR","USD","HRK","GBP"]}}}`
pub const money = `{"extends":["currency"],"columns":{"amount":{"nullable":false}}}`

// Posts a version of 10 rows.
pub fn post(
  sales: TestClient,
  dataset: Str,
  version: Str,
  currencies: List<Text>,
  null_amounts: Int = 0,
) {
  currency = json.object().put("type", "string").put("nulls", 0).put("values", currencies)
  amount = json.object().put("type", "decimal").put("nulls", null_amounts)
  columns = json.object().object("currency", currency).object("amount", amount)
  profile = json.object().put("rows", 10).object("columns", columns).finish()
  expect sales.put("/datasets/{dataset}/versions/{version}", profile).status() == 201
}

// Returns `platform`, who owns the definitions, and `sales`, who owns the datasets.
pub fn two_teams() -> (TestClient, TestClient) {
  (platform, sales) = (sign_up("platform"), sign_up("sales"))
  expect platform.put("/definitions/currency", with_hrk).status() == 201
  expect platform.put("/definitions/money", money).status() == 201

  contracts: List<(Text, Text)> = [
    ("orders", extending(["money", "currency"])),
    ("quotes", extending(["money"])),
    ("legacy", `{"extends":["money"],"columns":{"currency":{"allowed":["HRK"]}}}`),
    ("dirty", extending(["money"])),
    ("empty", extending(["money"])),
    ("other", `{}`),
  ]

  for (dataset, body) in contracts {
    expect sales.put("/datasets/{dataset}/contract", body).status() == 201
  }

  post(sales, "orders", "v1", ["EUR"])
  post(sales, "orders", "v2", ["EUR", "HRK"])
  post(sales, "quotes", "v1", ["HRK"])
  post(sales, "quotes", "v2", ["EUR"])
  post(sales, "legacy", "v1", ["HRK"])
  post(sales, "dirty", "v1", ["HRK"], null_amounts: 2)
  post(sales, "other", "v1", ["HRK"])
  (platform, sales)
}

// The same teams with less data. `platform` has saved only `currency`, and `sales` has only
// `orders`, which extends it and whose one version uses HRK.
pub fn orders_alone() -> (TestClient, TestClient) {
  (platform, sales) = (sign_up("platform"), sign_up("sales"))
  expect platform.put("/definitions/currency", with_hrk).status() == 201
  expect sales.put("/datasets/orders/contract", extending(["currency"])).status() == 201
  post(sales, "orders", "v1", ["EUR", "HRK"])
  (platform, sales)
}

// Adds more datasets than a write may judge. They pass, with or without HRK.
pub fn add_crowd(sales: TestClient) {
  for i in 0..11 {
    _ = sales.put("/datasets/crowd{i}/contract", extending(["money"]))
    post(sales, "crowd{i}", "v1", ["EUR"])
  }
}

pub fn passes(client: TestClient, dataset: Str) -> Bool {
  client.get("/datasets/{dataset}/verdict").json_at("passed") == "true"
}

data Violation { column: Text?, rule: Text }

data DatasetDifference {
  dataset: Text,
  version: Text,
  passed_before: Bool,
  passed_after: Bool,
  added: List<Violation>,
  removed: List<Violation>,
}

data Preview is Json { reached: Int, changed: Int, broken: Int, changes: List<DatasetDifference> }

// A line for a preview's counts, and then one for each dataset that it lists.
pub fn outline(body: Str) -> List<Text> {
  preview = json.decode<Preview>(body)
  counts: List<Text> = [
    "reached {preview.reached}, changed {preview.changed}, broken {preview.broken}",
  ]
  counts + preview.changes.map(line => {
    results = [line.passed_before, line.passed_after].map(it => if it { "pass" } else { "fail" })
    listed = line.added.map(it => "+{it.column else "null"}.{it.rule}")
      + line.removed.map(it => "-{it.column else "null"}.{it.rule}")
    "{line.dataset} {line.version} {results[0]} to {results[1]}: {listed.join(" ")}"
  })
}
