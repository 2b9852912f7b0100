import server/scenarios
import ./scenes { extending, sign_up, with_server }

with scenarios

test "in a diamond, an override isn't undone by the side that only inherits" {
  with_server(() => {
    ann = sign_up("ann")
    _ = ann.put("/definitions/base", `{"columns":{"id":{"type":"string","nullable":false}}}`)
    _ = ann.put("/definitions/left", `{"extends":["base"],"columns":{"id":{"type":"uuid"}}}`)
    _ = ann.put("/definitions/right", `{"extends":["base"],"min_rows":1}`)
    for parents in [["left", "right"], ["right", "left"], ["left", "base"]] {
      _ = ann.put("/datasets/orders/contract", extending(parents))
      id = ann.get("/datasets/orders/contract/resolved").json_at("contract.columns.id")
      expect id == `{"type":"uuid","nullable":false,"allowed":null}`
    }
  })
}

test "a later parent overrides an earlier one, and the contract overrides both" {
  with_server(() => {
    ann = sign_up("ann")
    _ = ann.put("/definitions/a", `{"min_rows":1,"max_rows":10}`)
    _ = ann.put("/definitions/b", `{"min_rows":2,"max_rows":20}`)
    _ = ann.put("/datasets/orders/contract", `{"extends":["a","b"],"max_rows":30}`)
    expect ann.get("/datasets/orders/contract/resolved").body
      == `{"inherits":["a","b"],"contract":{"columns":{},"min_rows":2,"max_rows":30}}`
  })
}

test "a setting that lost inside a parent doesn't come back through that parent" {
  with_server(() => {
    ann = sign_up("ann")
    _ = ann.put("/definitions/lenient", `{"min_rows":0}`)
    _ = ann.put("/definitions/strict", `{"min_rows":9}`)
    _ = ann.put("/definitions/standard", extending(["lenient", "strict"]))
    cases: List<(List<Str>, Int)> = [
      (["strict"], 9),
      (["standard"], 9),
      (["standard", "strict"], 9),
      (["strict", "standard"], 9),
    ]

    for (parents, min_rows) in cases {
      _ = ann.put("/datasets/orders/contract", extending(parents))
      expect ann.get("/datasets/orders/contract/resolved").int_at("contract.min_rows") == min_rows
    }
  })
}

test "a contract needs its parents, and keeps them from being deleted" {
  with_server(() => {
    (ann, bo) = (sign_up("ann"), sign_up("bo"))
    expect bo.put("/datasets/orders/contract", extending(["id"])).status() == 409
    _ = ann.put("/definitions/id", `{}`)
    expect bo.put("/datasets/orders/contract", extending(["id"])).status() == 201
    expect ann.delete("/definitions/id").status() == 409

    expect bo.delete("/datasets/orders").status() == 204
    expect bo.get("/datasets/orders/contract").text_at("error") == "no_dataset"
    expect ann.delete("/definitions/id").status() == 204
  })
}

test "other members can read a contract, and can't change it" {
  with_server(() => {
    (ann, bo) = (sign_up("ann"), sign_up("bo"))
    _ = ann.put("/datasets/orders/contract", `{"min_rows":1}`)
    expect bo.put("/datasets/orders/contract", `{}`).status() == 403
    expect bo.delete("/datasets/orders").status() == 403
    expect bo.get("/datasets").json_at("names") == `["orders"]`
    expect bo.get("/datasets/orders/contract").int_at("definition.min_rows") == 1
  })
}
