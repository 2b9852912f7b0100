import json
import server/cached
import server/scenarios { OpenStream, TestClient, anonymous }
import ./main as service
import ./sample_rows { version_row }
import ./scenes { extending, profile_of, sign_up, with_server }
import ./violations { Rule }

with scenarios

// Orders and users both extend base, and v1 of orders passes.
fn publisher() -> TestClient {
  ann = sign_up("ann")
  _ = ann.put("/definitions/base", `{"min_rows":1}`)
  for dataset in ["orders", "users"] {
    _ = ann.put("/datasets/{dataset}/contract", extending(["base"]))
  }

  expect ann.put("/datasets/orders/versions/v1", profile_of(rows: 5)).status() == 201
  ann
}

test "the page has the latest verdict of each dataset in its address" {
  with_server(() => {
    (ann, bo) = (publisher(), sign_up("bo"))
    shown = bo.get("/?dataset=orders&dataset=users&dataset=nope&dataset=orders").body
    expect shown.count("<section>") == 3 and shown.count(">Passed<") == 1
    expect shown.contains("No version has been posted")
      and shown.contains("No dataset has this name")
    expect not bo.get("/?dataset=users").contains("orders")

    _ = ann.put("/definitions/base", `{"min_rows":6}`)
    failed = bo.get("/?dataset=orders")
    expect failed.contains(">Failed<") and failed.contains("has 5 rows, but needs at least 6")
  })
}

test "a page watches up to 100 datasets, and offers another only while it has room" {
  with_server(() => {
    ann = sign_up("ann")
    watched = List.filled_by(101, i => "dataset=d{i}")
    for (count, has_room) in [(99, true), (100, false)] {
      shown = ann.get("/?{watched[..count].join("&")}").body
      expect shown.count("<section>") == count
      expect shown.contains("<button>Watch</button>") == has_room
    }

    expect ann.get("/?{watched.join("&")}").status() == 400
  })
}

test "a visitor who hasn't logged in gets only the form for that" {
  with_server(() => {
    _ = publisher()
    shown = anonymous().get("/?dataset=orders")
    expect shown.contains(`action="/login"`) and not shown.contains("orders")
  })
}

test "a pipeline's text can't put markup on the page" {
  with_server(() => {
    ann = publisher()
    _ = ann.put("/definitions/base", `{"columns":{"<u>":{"type":"t","allowed":[]}}}`)
    profile = `{"rows":1,"columns":{"<u>":{"type":"<u>","nulls":0,"values":["<u>"]}}}`
    _ = ann.put("/datasets/orders/versions/v2", profile)
    shown = ann.get("/?dataset=orders").body
    expect shown.count("&lt;u&gt;") == 4 and not shown.contains("<u>")
  })
}

test "a long verdict is cut short, with a link to all of it" {
  with_server(() => {
    ann = publisher()
    columns = List.filled_by(101, i => "\"c{i}\":\{}").join(",")
    _ = ann.put("/definitions/base", "\{\"columns\":\{{columns}}}")
    shown = ann.get("/?dataset=orders").body
    expect shown.count("is missing") == 100 and shown.contains("See all 101 violations")
    expect shown.contains("/datasets/orders/versions/v1/verdict")
  })
}

// The real server, with a cache that a test can fill.
fn main() -> u8 {
  with cached.Store = cached.MemoryStore.new(1 << 20) { service.main() }
}

// Each check puts its answer in the cache.
fn checks_so_far() -> Int { cached.Store.add.calls.size }

test "a page isn't worked out again, though its verdicts are larger than the cache" {
  scenarios.run(main, () => {
    ann = publisher()
    _ = ann.put("/datasets/users/versions/v1", profile_of(rows: 5))
    columns = List.filled_by(12_000, i => "\"c{i}\":\{}").join(",")
    _ = ann.put("/definitions/base", "\{\"columns\":\{{columns}}}")
    for _ in 0..2 {
      expect ann.get("/?dataset=orders&dataset=users").body.count("See all 12,000") == 2
      expect checks_so_far() == 2
    }
  })
}

// Returns a definition and a profile that break `rule` in each of these columns.
fn breaking(rule: Rule, names: [Text], text: Str) -> (Text, Text) {
  var wanted = json.object(), actual = json.object()
  for name in names {
    wanted = wanted.object(name, match rule {
      :type_name => json.object().put("type", "not {text}")
      :allowed => json.object().put("allowed", List<Text>())
      else => json.object()
    })

    if rule is not :present {
      values = List.filled_by(10, i => "{i}{text.first_bytes(100)}")
      column = json.object().put("type", text).put("nulls", 0).put("values", values)
      actual = actual.object(name, column)
    }
  }

  (
    json.object().object("columns", wanted).finish(),
    json.object().put("rows", 10).object("columns", actual).finish(),
  )
}

// Each case makes two verdicts that are too large to be cached together, by the count of their
// violations, or by any text that one quotes.
test "whatever makes a verdict large, its card is small, true and worked out once" {
  set_time_limit(120s)
  (rule, name_size, text_size, count) = each(
    (Rule.present, 5, 0, 12_000),
    (Rule.present, 1_000, 0, 600),
    (Rule.type_name, 5, 400, 700),
    (Rule.type_name, 1_000, 9_990, 30),
    (Rule.allowed, 5, 100, 600),
    (Rule.allowed, 1_000, 100, 300),
  )

  scenarios.run(main, () => {
    ann = publisher()
    names = List.filled_by(count, i => i.zero_pad(name_size))
    (definition, profile) = breaking(rule, names, "x".repeat(text_size))
    expect ann.put("/definitions/base", definition).status() == 200
    for dataset in ["orders", "users"] {
      expect ann.put("/datasets/{dataset}/versions/v2", profile).status() == 201
    }

    shown = ann.get("/?dataset=orders&dataset=users").body
    expect shown.size < 2 * 80_000
    expect ann.get("/?dataset=orders&dataset=users").body == shown and checks_so_far() == 2

    // Each card begins as the whole verdict does, which is still given in full.
    whole = ann.get("/datasets/orders/verdict")
    expect whole.body.size > 1 << 19 and whole.int_at("violations.size") == count
    expect shown.count("See all {count.with_commas()} violations") == 2
    listed = shown.count("<code>") / 2
    expect listed > 0
    for name in names[..listed] { expect shown.count("<code>{name}</code>") == 2 }
  })
}

fn is_told(live: OpenStream) -> Bool { not live.read_for(2s).is_empty() }

test "a live page is told of each change to what it shows" {
  with_server(() => {
    (ann, bo) = (publisher(), sign_up("bo"))
    live = bo.stream("/events?dataset=orders&dataset=later")
    expect is_told(live) and not is_told(live)
    for (method, path, body) in [
      ("PUT", "/datasets/orders/versions/v2", `{"rows":0,"columns":{}}`),
      ("PUT", "/definitions/base", `{}`),
      ("PUT", "/datasets/orders/contract", `{"max_rows":1}`),
      ("DELETE", "/datasets/orders/versions/v2", ""),
      ("PUT", "/datasets/later/contract", `{}`),
      ("DELETE", "/datasets/later", ""),
    ] {
      expect ann.call(method, path, body).status() < 300
      expect is_told(live)
    }

    _ = ann.put("/datasets/users/versions/v1", profile_of(rows: 1))
    expect not is_told(live)
  })
}

fn post(edit state: State, version: Name) {
  posting = state.next_posting()
  state.versions.put(("orders", version), version_row("{posting}", posting: posting))
}

// A scene's server looks after each save, but a busy one may only look every 10 s.
test "a version that's replaced between two looks is noticed, though its name is the same" {
  var state = State {}
  post(edit state, "v1")
  seen = update_mark(state, ["orders"])

  post(edit state, "v2")
  state.versions.remove(("orders", "v1"))  // It's not the latest, so this uses up no revision.
  post(edit state, "v1")
  expect update_mark(state, ["orders"]) != seen
}

test "the events need a session, and end with it" {
  with_server(() => {
    bo = sign_up("bo")
    expect anonymous().get("/events?dataset=orders").status() == 401
    live = bo.stream("/events?dataset=orders")
    expect is_told(live)
    _ = bo.post("/logout", "")
    expect live.wait_for_close(40s) is not none
  })
}

test "the page's script is served" {
  with_server(() => {
    expect anonymous().get("/").contains(`src="/dashboard.js"`)
    expect anonymous().get("/dashboard.js").contains("/events")
  })
}
