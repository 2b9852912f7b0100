// Which setting a contract gets when it has several parents, as its verdict and its page show it.
import server/scenarios { TestClient }
import ./scenes { extending, sign_up, with_server }

with scenarios

fn define(ann: TestClient, name: Str, body: Str) {
  expect ann.put("/definitions/{name}", body).status() is 200 | 201
}

// Version v1 of orders has 10 rows, and 2 nulls in id.
fn publisher() -> TestClient {
  ann = sign_up("ann")
  define(ann, "lenient", `{"columns":{"id":{"nullable":true}}}`)
  define(ann, "strict", `{"columns":{"id":{"nullable":false}}}`)
  define(ann, "standard", extending(["lenient", "strict"]))
  _ = ann.put("/datasets/orders/contract", `{}`)
  profile = `{"rows":10,"columns":{"id":{"type":"string","nulls":2,"values":["a","b"]}}}`
  expect ann.put("/datasets/orders/versions/v1", profile).status() == 201
  ann
}

// Returns "passed", or each violation's column and rule.
fn verdict(ann: TestClient) -> Text {
  reply = ann.get("/datasets/orders/verdict")
  if reply.json_at("passed") == "true" { return "passed" }
  found = List.filled_by(reply.int_at("violations.size"), i => {
    "{reply.json_at("violations.{i}.column")} {reply.text_at("violations.{i}.rule")}"
  })

  found.join(", ")
}

fn verdict_under(ann: TestClient, parents: [Str]) -> Text {
  expect ann.put("/datasets/orders/contract", extending(parents)).status() == 200
  verdict(ann)
}

fn resolved(ann: TestClient, field: Str) -> Text {
  ann.get("/datasets/orders/contract/resolved").json_at(field)
}

const has_nulls = `"id" nullable`

test "a version that fails each of two parents fails the contract that extends both" {
  with_server(() => {
    ann = publisher()
    expect verdict_under(ann, ["strict"]) == has_nulls
    expect verdict_under(ann, ["standard"]) == has_nulls
    expect verdict_under(ann, ["strict", "standard"]) == has_nulls
    expect resolved(ann, "contract.columns.id.nullable") == "false"
    expect resolved(ann, "inherits") == `["strict","lenient","standard"]`
    expect ann.get("/?dataset=orders").contains(">Failed<")
  })
}

test "adding a stricter ancestor to an earlier parent doesn't switch its rule off" {
  with_server(() => {
    ann = publisher()
    define(ann, "house", `{}`)
    expect verdict_under(ann, ["house", "standard"]) == has_nulls
    define(ann, "house", extending(["strict"]))
    expect verdict(ann) == has_nulls
  })
}

test "a parent that only inherits a setting doesn't undo another's override of it" {
  with_server(() => {
    ann = publisher()
    define(ann, "tight", `{"extends":["lenient"],"columns":{"id":{"nullable":false}}}`)
    define(ann, "plain", extending(["lenient"]))
    expect verdict_under(ann, ["tight", "plain"]) == has_nulls
    expect verdict_under(ann, ["plain", "tight"]) == has_nulls
  })
}

test "a later parent wins, unless an earlier one inherits from it" {
  with_server(() => {
    ann = publisher()
    expect verdict_under(ann, ["lenient", "strict"]) == has_nulls
    expect verdict_under(ann, ["strict", "lenient"]) == "passed"
    expect verdict_under(ann, ["standard", "lenient"]) == has_nulls
  })
}

test "each setting is resolved by itself" {
  with_server(() => {
    ann = publisher()
    define(ann, "wide", `{"min_rows":1,"columns":{"id":{"type":"string","allowed":["a","b"]}}}`)
    define(ann, "narrow", `{"min_rows":20,"columns":{"id":{"allowed":["a"]}}}`)
    define(ann, "both", extending(["wide", "narrow"]))
    expect verdict_under(ann, ["narrow", "both"]) == `null min_rows, "id" allowed`
    expect resolved(ann, "contract.min_rows") == "20"
    expect resolved(ann, "contract.columns.id")
      == `{"type":"string","nullable":true,"allowed":["a"]}`
  })
}

test "a null that lifts a rule is a setting like any other" {
  with_server(() => {
    ann = publisher()
    define(ann, "capped", `{"max_rows":5}`)
    define(ann, "lifted", `{"max_rows":null}`)
    define(ann, "open", extending(["capped", "lifted"]))
    expect verdict_under(ann, ["lifted", "open"]) == "passed"
    expect resolved(ann, "contract.max_rows") == "null"
  })
}

test "if two parents rank the same definitions in opposite orders, the first decides" {
  with_server(() => {
    ann = publisher()
    define(ann, "reversed", extending(["strict", "lenient"]))
    expect verdict_under(ann, ["standard", "reversed"]) == has_nulls
    expect verdict_under(ann, ["reversed", "standard"]) == "passed"
  })
}

test "a shared definition is resolved as a contract is, and follows an edit" {
  with_server(() => {
    ann = publisher()
    define(ann, "team", extending(["strict", "standard"]))
    expect verdict_under(ann, ["team"]) == has_nulls
    define(ann, "standard", extending(["lenient"]))
    expect verdict(ann) == "passed"
  })
}
