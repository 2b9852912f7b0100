import server/cached
import server/scenarios { OpenStream, TestClient, anonymous }
import ./main as service
import ./scenes { extending, profile_of, sign_up, with_server }
import ./state { Version }

with scenarios

// Orders and users both extend base, and v1 of orders passes.
fn publisher() -> TestClient {
  ann = sign_up("ann")
  _ = ann.put("/definitions/base", `{"min_rows":1}`)
  for dataset in ["orders", "users"] {
    _ = ann.put("/datasets/{dataset}/contract", extending(["base"]))
  }

  expect ann.put("/datasets/orders/versions/v1", profile_of(rows: 5)).status() == 201
  ann
}

test "the page has the latest verdict of each dataset in its address" {
  with_server(() => {
    (ann, bo) = (publisher(), sign_up("bo"))
    shown = bo.get("/?dataset=orders&dataset=users&dataset=nope&dataset=orders").body
    expect shown.count("<section>") == 3 and shown.count(">Passed<") == 1
    expect shown.contains("No version has been posted")
      and shown.contains("No dataset has this name")
    expect not bo.get("/?dataset=users").contains("orders")

    _ = ann.put("/definitions/base", `{"min_rows":6}`)
    failed = bo.get("/?dataset=orders")
    expect failed.contains(">Failed<") and failed.contains("has 5 rows, but needs at least 6")
  })
}

test "a visitor who hasn't logged in gets only the form for that" {
  with_server(() => {
    _ = publisher()
    shown = anonymous().get("/?dataset=orders")
    expect shown.contains(`action="/login"`) and not shown.contains("orders")
  })
}

test "a pipeline's text can't put markup on the page" {
  with_server(() => {
    ann = publisher()
    _ = ann.put("/definitions/base", `{"columns":{"<u>":{"type":"t","allowed":[]}}}`)
    profile = `{"rows":1,"columns":{"<u>":{"type":"<u>","nulls":0,"values":["<u>"]}}}`
    _ = ann.put("/datasets/orders/versions/v2", profile)
    shown = ann.get("/?dataset=orders").body
    expect shown.count("&lt;u&gt;") == 4 and not shown.contains("<u>")
  })
}

test "a long verdict is cut short, with a link to all of it" {
  with_server(() => {
    ann = publisher()
    columns = List.filled_by(101, i => "\"c{i}\":\{}").join(",")
    _ = ann.put("/definitions/base", "\{\"columns\":\{{columns}}}")
    shown = ann.get("/?dataset=orders").body
    expect shown.count("is missing") == 100 and shown.contains("See all 101 violations")
    expect shown.contains("/datasets/orders/versions/v1/verdict")
  })
}

// The real server, with a cache that a test can fill.
fn main() -> u8 {
  with cached.Store = cached.MemoryStore.new(1 << 20) { service.main() }
}

// Each check puts its answer in the cache.
fn checks_so_far() -> Int { cached.Store.add.calls.size }

test "a page isn't worked out again, though its verdicts are larger than the cache" {
  scenarios.run(main, () => {
    ann = publisher()
    _ = ann.put("/datasets/users/versions/v1", profile_of(rows: 5))
    columns = List.filled_by(12_000, i => "\"c{i}\":\{}").join(",")
    _ = ann.put("/definitions/base", "\{\"columns\":\{{columns}}}")
    for _ in 0..2 {
      expect ann.get("/?dataset=orders&dataset=users").body.count("See all 12,000") == 2
      expect checks_so_far() == 2
    }
  })
}

fn is_told(live: OpenStream) -> Bool { not live.read_for(2s).is_empty() }

test "a live page is told of each change to what it shows" {
  with_server(() => {
    (ann, bo) = (publisher(), sign_up("bo"))
    live = bo.stream("/events?dataset=orders&dataset=later")
    expect is_told(live) and not is_told(live)
    for (method, path, body) in [
      ("PUT", "/datasets/orders/versions/v2", `{"rows":0,"columns":{}}`),
      ("PUT", "/definitions/base", `{}`),
      ("PUT", "/datasets/orders/contract", `{"max_rows":1}`),
      ("DELETE", "/datasets/orders/versions/v2", ""),
      ("PUT", "/datasets/later/contract", `{}`),
      ("DELETE", "/datasets/later", ""),
    ] {
      expect ann.call(method, path, body).status() < 300
      expect is_told(live)
    }

    _ = ann.put("/datasets/users/versions/v1", profile_of(rows: 1))
    expect not is_told(live)
  })
}

fn post(edit state: State, version: Name) {
  posting = state.next_posting()
  row = Version {
    owner: "ann",
    size: 1,
    profile_id: "{posting}",
    posted_at: Moment.epoch(),
    posting,
  }

  state.versions.put(("orders", version), row)
}

// A scene's server looks after each save, but a busy one may only look every 10 s.
test "a version that's replaced between two looks is noticed, though its name is the same" {
  var state = State {}
  post(edit state, "v1")
  seen = change_mark(state, ["orders"])

  post(edit state, "v2")
  state.versions.remove(("orders", "v1"))  // It's not the latest, so this uses up no revision.
  post(edit state, "v1")
  expect change_mark(state, ["orders"]) != seen
}

test "the events need a session, and end with it" {
  with_server(() => {
    bo = sign_up("bo")
    expect anonymous().get("/events?dataset=orders").status() == 401
    live = bo.stream("/events?dataset=orders")
    expect is_told(live)
    _ = bo.post("/logout", "")
    expect live.wait_for_close(40s) is not none
  })
}

test "the page's script is served" {
  with_server(() => {
    expect anonymous().get("/").contains(`src="/dashboard.js"`)
    expect anonymous().get("/dashboard.js").contains("/events")
  })
}
