import server/scenarios { TestClient, anonymous, wait }
import ./currencies { outline, passes, two_teams, with_hrk, without_hrk }
import ./scenes { extending, new_pipeline, with_server }

with scenarios

fn preview(client: TestClient, path: Str, body: Str) -> List<Text> {
  reply = client.post("{path}/preview", body)
  expect reply.status() == 200
  outline(reply.body)
}

test "any member can see which latest versions an edit would break, and whose they are" {
  with_server(() => {
    (platform, sales) = two_teams()
    expect preview(sales, "/definitions/currency", without_hrk) == [
      "reached 5, changed 2, broken 1",
      "orders v2 pass to fail: +currency.allowed",
      "dirty v1 fail to fail: +currency.allowed",
    ]

    expect platform.post("/definitions/currency/preview", without_hrk).json_at("changes.0")
      == `{"dataset":"orders","owner":"sales","version":"v2","passed_before":true,`
        + `"passed_after":false,"added":[{"column":"currency","rule":"allowed","message":`
        + `"has 1 value that isn't allowed: \"HRK\""}],"added_count":1,"removed":[],"removed_count":0}`
  })
}

test "a preview leaves no trace, even once a save takes the next revision" {
  with_server(() => {
    (platform, sales) = two_teams()
    paths = ["/datasets/orders/verdict", "/definitions/currency", "/?dataset=orders"]
    before = paths.map(path => sales.get(path).body)
    wait(1s)
    _ = preview(sales, "/definitions/currency", without_hrk)
    expect paths.map(path => sales.get(path).body) == before and passes(sales, "orders")

    resolution = sales.get("/datasets/orders/verdict").int_at("resolution")
    eur_and_hrk = `{"columns":{"currency":{"allowed":["EUR","HRK"]}}}`
    expect platform.put("/definitions/currency", eur_and_hrk).status() == 200
    expect passes(sales, "orders") and sales.get("/?dataset=orders").contains(">Passed<")

    // Five contracts were saved after that of orders.
    expect platform.get("/definitions/currency").int_at("revision") == resolution + 6
  })
}

test "a preview shows what an edit would mend" {
  with_server(() => {
    (platform, sales) = two_teams()
    expect platform.put("/definitions/currency", without_hrk).status() == 200
    expect not passes(sales, "orders")
    expect preview(platform, "/definitions/currency", with_hrk) == [
      "reached 5, changed 2, broken 0",
      "dirty v1 fail to fail: -currency.allowed",
      "orders v2 fail to pass: -currency.allowed",
    ]
  })
}

test "the broken datasets are listed by name, and then the others" {
  with_server(() => {
    (platform, _) = two_teams()
    body = `{"extends":["currency"],"columns":{"amount":{"nullable":true}},"min_rows":11}`
    expect preview(platform, "/definitions/money", body) == [
      "reached 5, changed 4, broken 3",
      "legacy v1 pass to fail: +null.min_rows",
      "orders v2 pass to fail: +null.min_rows",
      "quotes v2 pass to fail: +null.min_rows",
      "dirty v1 fail to fail: +null.min_rows -amount.nullable",
    ]
  })
}

test "a contract's edit reaches its own dataset, and an unused name reaches nothing" {
  with_server(() => {
    (platform, _) = two_teams()
    body = `{"extends":["money"],"max_rows":9}`
    expect preview(platform, "/datasets/legacy/contract", body)
      == ["reached 1, changed 1, broken 1", "legacy v1 pass to fail: +null.max_rows"]
    expect preview(platform, "/datasets/empty/contract", body) == ["reached 1, changed 0, broken 0"]
    for path in ["/datasets/fresh/contract", "/definitions/fresh", "/definitions/orders"] {
      expect platform.post("{path}/preview", body).body
        == `{"reached":0,"changed":0,"broken":0,"changes":[]}`
      expect platform.get(path).status() == 404
    }
  })
}

test "a malformed body, a cycle or an unknown parent gets the save's refusal" {
  with_server(() => {
    (platform, sales) = two_teams()
    cycle = sales.post("/definitions/currency/preview", extending(["money"]))
    expect cycle.json_at("cycle") == `["currency","money","currency"]`

    cases: List<(TestClient, Text, Text, Int)> = [
      (platform, "/definitions/currency", extending(["money"]), 409),
      (platform, "/definitions/fresh", extending(["fresh"]), 409),
      (platform, "/definitions/money", extending(["nope"]), 409),
      (platform, "/definitions/money", `{"colums":{}}`, 400),
      (sales, "/datasets/orders/contract", extending(["nope"]), 409),
      (sales, "/datasets/fresh/contract", extending(["nope"]), 409),
      (sales, "/datasets/orders/contract", `{"min_rows":-1}`, 400),
    ]

    for (owner, path, body, status) in cases {
      refused = owner.post("{path}/preview", body)
      expect refused.status() == status and refused.body == owner.put(path, body).body
    }
  })
}

test "no key or stranger may preview" {
  with_server(() => {
    (_, sales) = two_teams()
    for client in [new_pipeline(sales, "orders"), anonymous()] {
      for path in ["/definitions/currency", "/datasets/orders/contract"] {
        expect client.post("{path}/preview", without_hrk).status() == 401
      }
    }
  })
}
