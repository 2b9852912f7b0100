// Undoing the last change to a definition or a contract.
import server/scenarios { TestClient, anonymous, kill, start }
import ./currencies { orders_alone, outline, passes, post, with_gbp, with_hrk, without_hrk }
import ./scenes { extending, megabyte_body, new_pipeline, sign_up, with_server }

with scenarios

const currency = "/definitions/currency"
const orders = "/datasets/orders/contract"

const only_eur = `{"columns":{"currency":{"allowed":["EUR"]}}}`

fn save(owner: TestClient, path: Str, body: Str) { expect owner.put(path, body).status() == 200 }

// Returns the status, and the error's code if it's a 409.
fn undo(client: TestClient, path: Str, query: Str = "") -> Text {
  reply = client.post("{path}/undo{query}", "")
  if reply.status() == 409 { "409 {reply.text_at("error")}" } else { "{reply.status()}" }
}

fn allowed(client: TestClient) -> Text {
  client.get(currency).json_at("definition.columns.currency.allowed")
}

test "an undo takes one change back, and verdicts and pages follow" {
  with_server(() => {
    (platform, sales) = orders_alone()
    expect undo(platform, currency) == "409 nothing_to_undo"
    save(platform, currency, without_hrk)
    expect not passes(sales, "orders")
    live = sales.stream("/events?dataset=orders")
    expect not live.read_for(2s).is_empty() and live.read_for(2s).is_empty()

    undone = platform.post("{currency}/undo", "")
    expect undone.status() == 200 and undone.body == `{"name":"currency"}`
    expect allowed(sales) == `["EUR","USD","HRK"]` and passes(sales, "orders")
    expect not live.read_for(2s).is_empty() and sales.get("/?dataset=orders").contains(">Passed<")
    expect undo(platform, currency) == "409 nothing_to_undo" and passes(sales, "orders")
  })
}

test "saving the same text doesn't cost the undo, and nor does a restart" {
  with_server(() => {
    (platform, sales) = orders_alone()
    for _ in 0..3 { save(platform, currency, without_hrk) }
    save(
      platform,
      currency,
      `{ "extends": [], "columns": {"currency": {"allowed": ["EUR", "USD"]}} }`,
    )
    kill()
    start([])
    expect undo(platform, currency) == "200" and allowed(sales) == `["EUR","USD","HRK"]`

    // Nor does it make something to undo.
    save(platform, currency, with_hrk)
    kill()
    start([])
    expect undo(platform, currency) == "409 nothing_to_undo"
  })
}

test "there's only one step back" {
  with_server(() => {
    (platform, sales) = orders_alone()
    for body in [without_hrk, only_eur] { save(platform, currency, body) }
    expect undo(platform, currency) == "200"
    expect allowed(sales) == `["EUR","USD"]` and not passes(sales, "orders")
    expect undo(platform, currency) == "409 nothing_to_undo"
  })
}

test "any difference that GET shows is a change, and is taken back exactly" {
  path = each("/definitions/it", "/datasets/it/contract")
  with_server(() => {
    ann = sign_up("ann")
    first = `{"extends":[],"columns":{"b":{"allowed":["x","y"]},"a":{"type":null}},"max_rows":null}`
    _ = ann.put(path, first)
    for changed in [
      `{"columns":{"a":{"type":null},"b":{"allowed":["x","y"]}},"max_rows":null}`,
      first.replace(`"x","y"`, `"y","x"`),
      first.replace(`"type":null`, ""),
      first.replace(`,"max_rows":null`, ""),
    ] {
      save(ann, path, changed)
      kill()
      start([])
      expect undo(ann, path) == "200" and ann.get(path).json_at("definition") == first
    }
  })
}

test "undoing a contract leaves its versions, its keys and a definition of the same name alone" {
  with_server(() => {
    (_, sales) = orders_alone()
    pipeline = new_pipeline(sales, "orders")
    save(sales, orders, `{"extends":["currency"],"min_rows":11}`)
    for body in [`{"max_rows":1}`, `{"max_rows":2}`] { _ = sales.put("/definitions/orders", body) }
    expect sales.get("/datasets/orders/verdict").text_at("violations.0.rule") == "min_rows"
    paths = ["/datasets/orders/versions", "/datasets/orders/keys", "/definitions/orders"]
    before = paths.map(path => sales.get(path).body)

    expect sales.post("{orders}/undo", "").body == `{"name":"orders"}`
    expect sales.get(orders).json_at("definition") == `{"extends":["currency"],"columns":{}}`
    expect paths.map(path => sales.get(path).body) == before
    expect pipeline.get("/datasets/orders/versions/v1/verdict").json_at("passed") == "true"
    expect undo(sales, "/definitions/orders") == "200"
    expect sales.get("/definitions/orders").int_at("definition.max_rows") == 1
  })
}

test "only its owner may undo, whether or not there's anything to" {
  is_changed = each(false, true)
  query = each("", "?safe=false", "?safe=true")
  with_server(() => {
    (platform, sales) = orders_alone()
    pipeline = new_pipeline(sales, "orders")
    if is_changed {
      save(platform, currency, without_hrk)
      save(sales, orders, `{}`)
    }

    expect undo(sales, currency, query) == "403" and undo(platform, orders, query) == "403"
    expect undo(platform, "/definitions/nope", query) == "404"
    expect undo(sales, "/datasets/nope/contract", query) == "404"
    for (owner, path) in [(platform, currency), (sales, orders)] {
      expect undo(pipeline, path, query) == "401" and undo(anonymous(), path, query) == "401"
      for typo in ["?saef=true", "?safe=yes", "?safe=", "?safe=true&safe=false"] {
        expect undo(owner, path, typo) == "400"
      }
    }

    answer = if is_changed { "200" } else { "409 nothing_to_undo" }
    expect undo(platform, currency, query) == answer and undo(sales, orders, query) == answer
    expect passes(sales, "orders")
  })
}

test "a bad query is refused before a stranger or an unknown name is" {
  with_server(() => {
    (ann, bo) = (sign_up("ann"), sign_up("bo"))
    expect ann.put("/definitions/a", `{}`).status() == 201
    for refused in [
      bo.put("/definitions/a?saef=true", `{}`),
      bo.post("/definitions/a/undo?saef=true", ""),
      bo.post("/definitions/nope/undo?saef=true", ""),
      bo.post("/datasets/nope/contract/undo?saef=true", ""),
    ] {
      expect refused.status() == 400 and refused.text_at("error") == "bad_request"
    }
  })
}

test "an undo or a deletion of an unknown name says which kind is missing" {
  (path, whole, code) = each(
    ("/definitions/nope", "/definitions/nope", "not_found"),
    ("/datasets/nope/contract", "/datasets/nope", "no_dataset"),
  )

  with_server(() => {
    ann = sign_up("ann")
    for refused in [ann.post("{path}/undo", ""), ann.delete(whole)] {
      expect refused.status() == 404 and refused.text_at("error") == code
    }
  })
}

test "a safe undo that would break a dataset is refused, and can then be forced" {
  path = each(currency, orders)
  with_server(() => {
    (platform, sales) = orders_alone()
    owner = if path == currency { platform } else { sales }
    earlier = owner.get(path).json_at("definition")
    save(owner, path, with_gbp)
    post(sales, "orders", "v2", ["GBP"])
    paths = [path, "/datasets/orders/verdict"]
    before = paths.map(it => sales.get(it).body)

    refused = owner.post("{path}/undo?safe=true", "")
    expect refused.status() == 409 and refused.text_at("error") == "would_break"
    expect outline(refused.body)
      == ["reached 1, changed 1, broken 1", "orders v2 pass to fail: +currency.allowed"]
    expect refused.body == owner.put("{path}?safe=true", earlier).body
    expect paths.map(it => sales.get(it).body) == before and passes(sales, "orders")

    expect undo(owner, path) == "200"
    expect sales.get("/datasets/orders/verdict").text_at("violations.0.rule") == "allowed"
  })
}

test "a repeat of an undo gets the first reply, and takes nothing else back" {
  query = each("", "?safe=true")
  with_server(() => {
    (platform, sales) = orders_alone()
    keyed = platform.with_header("idempotency-key", "take-it-back")
    save(platform, currency, without_hrk)
    for _ in 0..2 { expect undo(keyed, currency, query) == "200" }
    save(platform, currency, only_eur)
    expect undo(keyed, currency, query) == "200" and allowed(sales) == `["EUR"]`
  })
}

test "a preview or a refused save isn't a change" {
  with_server(() => {
    (platform, sales) = orders_alone()
    save(platform, currency, with_gbp)
    expect platform.post("{currency}/preview", only_eur).status() == 200
    expect platform.put("{currency}?safe=true", only_eur).text_at("error") == "would_break"
    expect platform.put(currency, extending(["currency"])).text_at("error") == "cycle"
    expect undo(platform, currency) == "200" and allowed(sales) == `["EUR","USD","HRK"]`
  })
}

test "the earlier text is forgotten with its definition or its dataset" {
  (path, whole) = each(
    ("/definitions/spare", "/definitions/spare"),
    ("/datasets/spare/contract", "/datasets/spare"),
  )

  with_server(() => {
    (platform, sales) = orders_alone()
    for body in [`{"min_rows":1}`, `{"min_rows":2}`] { _ = platform.put(path, body) }
    expect platform.delete(whole).status() == 204 and undo(platform, path) == "404"
    expect sales.put(path, `{}`).status() == 201 and undo(sales, path) == "409 nothing_to_undo"
  })
}

test "an undo that would close a cycle or extend nothing is refused, and can be tried again" {
  query = each("", "?safe=true")
  with_server(() => {
    (platform, sales) = orders_alone()
    _ = sales.put("/definitions/base", `{}`)
    for body in [extending(["base"]), with_hrk] { save(platform, currency, body) }
    for body in [extending(["base"]), `{}`] { save(sales, orders, body) }
    before = [currency, orders].map(path => sales.get(path).body)

    save(sales, "/definitions/base", extending(["currency"]))
    expect platform.post("{currency}/undo{query}", "").json_at("cycle")
      == `["currency","base","currency"]`
    expect sales.delete("/definitions/base").status() == 204
    expect undo(platform, currency, query) == "409 unknown_definition"
    expect undo(sales, orders, query) == "409 unknown_definition"
    expect [currency, orders].map(path => sales.get(path).body) == before

    _ = sales.put("/definitions/base", `{}`)
    for (owner, path) in [(platform, currency), (sales, orders)] {
      expect undo(owner, path, query) == "200"
      expect owner.get(path).json_at("definition.extends") == `["base"]`
    }
  })
}

test "an earlier text counts toward the quota only when it's put back" {
  set_time_limit(120s)
  with_server(() => {
    ann = sign_up("ann")
    large = megabyte_body()
    for body in [large, `{}`] { _ = ann.put("/definitions/shrunk", body) }
    for i in 0..16 { expect ann.put("/definitions/d{i}", large).status() == 201 }
    for query in ["", "?safe=true"] {
      refused = ann.post("/definitions/shrunk/undo{query}", "")
      expect refused.status() == 409 and refused.contains("16 MiB")
    }

    save(ann, "/definitions/d0", `{}`)
    expect undo(ann, "/definitions/shrunk") == "200"
    expect ann.get("/definitions/shrunk").body.size > 1_040_000
  })
}

const cur = "/definitions/cur"

// The text at `path` once extended `cur`, and `orders` fails. Since then `platform` has deleted
// `cur`, and `stranger` has taken its name. Returns `platform`, `sales` and `stranger`.
fn after_a_stranger_takes_the_parent(path: Str) -> (TestClient, TestClient, TestClient) {
  (platform, sales, stranger) = (sign_up("platform"), sign_up("sales"), sign_up("stranger"))
  expect platform.put(cur, only_eur).status() == 201
  expect sales.put(path, extending(["cur"])).status() == 201
  save(sales, path, without_hrk)
  if path != orders {
    expect sales.put(orders, extending(["currency"])).status() == 201
  }

  post(sales, "orders", "v1", ["XXX"])
  expect platform.delete(cur).status() == 204 and stranger.put(cur, `{}`).status() == 201
  kill()
  start([])
  (platform, sales, stranger)
}

test "an undo doesn't inherit from a stranger who took a deleted parent's name" {
  path = each(orders, currency)
  with_server(() => {
    (_, sales, _) = after_a_stranger_takes_the_parent(path)
    before = sales.get(path).body
    for query in ["", "?safe=true"] {
      refused = sales.post("{path}/undo{query}", "")
      expect refused.status() == 409 and refused.text_at("error") == "unknown_definition"
      expect refused.text_at("message").words().has("cur")
      expect sales.get(path).body == before and not passes(sales, "orders")
    }
  })
}

test "an undo inherits a parent that its old owner, or whoever is undoing, has saved again" {
  path = each(orders, currency)
  is_its_old_owner = each(true, false)
  with_server(() => {
    (platform, sales, stranger) = after_a_stranger_takes_the_parent(path)
    expect undo(sales, path) == "409 unknown_definition" and stranger.delete(cur).status() == 204
    saver = if is_its_old_owner { platform } else { sales }
    expect saver.put(cur, only_eur.replace("EUR", "GBP")).status() == 201
    expect undo(sales, path) == "200"
    expect sales.get("{orders}/resolved").json_at("contract.columns.currency.allowed") == `["GBP"]`
  })
}

test "an undo names a stranger's parent before a missing one or a cycle" {
  with_server(() => {
    (ann, bo, child) = (sign_up("ann"), sign_up("bo"), "/definitions/child")
    parents = ["gone", "taken"]
    for name in parents { expect ann.put("/definitions/{name}", `{}`).status() == 201 }
    expect ann.put(child, extending(parents)).status() == 201
    save(ann, child, `{}`)
    for name in parents { expect ann.delete("/definitions/{name}").status() == 204 }
    missing = ann.post("{child}/undo", "")
    expect missing.status() == 409 and missing.text_at("error") == "unknown_definition"
    expect missing.text_at("message") == "no definition is named gone"

    expect bo.put("/definitions/taken", extending(["child"])).status() == 201
    for query in ["", "?safe=true"] {
      taken = ann.post("{child}/undo{query}", "")
      expect taken.status() == 409 and taken.text_at("error") == "unknown_definition"
      expect taken.text_at("message")
        == "the definition taken was deleted, and another account has taken its name"
      not_his = bo.post("{child}/undo{query}", "")
      expect not_his.status() == 403 and not_his.text_at("error") == "not_owner"
    }
  })
}

test "saving the same text doesn't let an undo inherit from a stranger, though a save may" {
  with_server(() => {
    (ann, bo, cy) = (sign_up("ann"), sign_up("bo"), sign_up("cy"))
    (parent, path) = ("/definitions/p", "/datasets/d/contract")
    expect bo.put(parent, `{}`).status() == 201 and ann.put(path, extending(["p"])).status() == 201
    save(ann, path, `{}`)
    expect bo.delete(parent).status() == 204 and cy.put(parent, `{}`).status() == 201
    save(ann, path, `{}`)
    expect undo(ann, path) == "409 unknown_definition"
    save(ann, path, extending(["p"]))
  })
}
