// Previews, safe saves and undos, while other clients change what they depend on.
import tasks
import server/scenarios { TestClient }
import ./currencies { add_crowd, outline, passes, post, two_teams, with_hrk, without_hrk }
import ./scenes { extending, with_server }

with scenarios

const safely = "/definitions/currency?safe=true"

// Each leaves a dataset that passes only while HRK is allowed.
table Rival     | dataset: Str {
  post          | "orders"
  delete        | "orders"
  drop_override | "legacy"
  inherit       | "other"
  edit_parent   | "other"
}

fn Rival.act(self, platform: TestClient, sales: TestClient) {
  reply = match self {
    :post => return post(sales, "orders", "v4", ["HRK"])
    :delete => sales.delete("/datasets/orders/versions/v3")
    :drop_override | :inherit => sales.put("/datasets/{@dataset}/contract", extending(["money"]))
    :edit_parent => platform.put("/definitions/plain", extending(["money"]))
  }

  expect reply.status() is 200 | 204
}

test "a dataset that was seen to pass during a safe save still passes after it" {
  set_time_limit(120s)
  race_to_drop_hrk(each(Rival.all), platform => platform.put(safely, without_hrk).status())
}

test "a dataset that was seen to pass during a safe undo still passes after it" {
  set_time_limit(120s)
  race_to_drop_hrk(each(Rival.all), platform => undo(platform, "?safe=true"))
}

fn undo(platform: TestClient, query: Str) -> Int {
  platform.post("/definitions/currency/undo{query}", "").status()
}

fn race_to_drop_hrk(rival: Rival, drop_safely: concurrent fn(TestClient) -> Int) {
  with_server(() => {
    (platform, sales) = two_teams()
    for body in [without_hrk, with_hrk] { _ = platform.put("/definitions/currency", body) }
    post(sales, "orders", "v3", ["EUR"])
    _ = platform.put("/definitions/plain", `{}`)
    _ = sales.put("/datasets/other/contract", extending(["plain"]))
    (saved, was_passing) = simulate(
      only: [],
      () => tasks.all(
        () => drop_safely(platform),
        () => {
          rival.act(platform, sales)
          passes(sales, rival.dataset)
        },
      ),
    )

    expect saved is 200 | 409
    expect passes(sales, rival.dataset) == (saved == 409)
    if was_passing { expect saved == 409 }
  })
}

test "of two safe saves that would break a dataset between them, just one is saved" {
  with_server(() => {
    (platform, sales) = two_teams()
    post(sales, "orders", "v3", ["EUR"])
    statuses = simulate(
      only: [],
      () => tasks.all(
        () => platform.put(safely, without_hrk).status(),
        () => sales.put("/datasets/legacy/contract?safe=true", extending(["money"])).status(),
      ),
    )

    expect statuses is (200, 409) | (409, 200) and passes(sales, "legacy")
  })
}

test "a preview describes one moment, though versions and definitions change during it" {
  with_server(() => {
    (platform, sales) = two_teams()
    preview = simulate(
      only: [],
      () => tasks.all(
        () => outline(sales.post("/definitions/currency/preview", without_hrk).body),
        () => {
          post(sales, "quotes", "v3", ["HRK"])
          post(sales, "orders", "v3", ["EUR"])
          _ = platform.put("/definitions/money", `{}`)
        },
      ).0,
    )

    orders = "orders v2 pass to fail: +currency.allowed"
    quotes = "quotes v3 pass to fail: +currency.allowed"
    dirty = "dirty v1 fail to fail: +currency.allowed"
    moments: List<List<Text>> = [
      ["reached 5, changed 2, broken 1", orders, dirty],
      ["reached 5, changed 3, broken 2", orders, quotes, dirty],
      ["reached 5, changed 2, broken 1", quotes, dirty],
      ["reached 1, changed 0, broken 0"],
    ]

    expect moments.has(preview)
  })
}

// Returns the status of a harmless safe save, while each of ten clients does `work` 30 times.
fn status_amid(platform: TestClient, work: concurrent fn(client: Int, round: Int)) -> Int {
  tasks.all(
    () => platform.put(safely, without_hrk).status(),
    () => _ = tasks.map_index(10, client => for round in 0..30 { work(client, round) }),
  ).0
}

test "a safe save isn't held up by a flow of versions, or of edits that don't concern it" {
  is_posting = each(true, false)
  with_server(() => {
    (platform, sales) = two_teams()
    post(sales, "orders", "v3", ["EUR"])
    add_crowd(sales)
    expect 200 == status_amid(platform, (client, round) => if is_posting {
      post(sales, "crowd{client}", "round{round}", ["EUR"])
    } else {
      _ = platform.put("/definitions/unrelated{client}", `{}`)
    })
  })
}

test "whatever fails during a safe save, one that would break a dataset isn't saved" {
  set_time_limit(120s)
  is_harmless = each(false, true)
  with_server(() => {
    (platform, sales) = two_teams()
    if is_harmless { post(sales, "orders", "v3", ["EUR"]) }
    reply = simulate(() => platform.put(safely, without_hrk))
    is_saved = not platform.get("/definitions/currency").contains("HRK")
    if reply.end is :status(200) { expect is_saved }
    expect passes(sales, "orders") and (is_harmless or not is_saved)
  })
}

fn cap_rows(platform: TestClient, rows: Int) -> Int {
  platform.put("/definitions/currency", "\{\"max_rows\":{rows}}").status()
}

// Returns `platform`, who has changed `currency` from 100 rows at most to 200.
fn after_a_change() -> TestClient {
  (platform, _) = two_teams()
  for rows in [100, 200] { expect cap_rows(platform, rows) == 200 }
  platform
}

// The `max_rows` of `currency`, and then the one that an undo puts back, if it can.
fn caps(platform: TestClient) -> List<Int> {
  var found = List<Int>()
  loop {
    found.push(platform.get("/definitions/currency").int_at("definition.max_rows"))
    if undo(platform, "") == 409 { return found }
    expect found.size == 1
  }
}

test "an undo and a save at the same time end as if one had come first" {
  set_time_limit(120s)
  query = each("", "?safe=true")
  (rows, undo_first, save_first) = each((300, "[300, 100]", "[200]"), (200, "[200, 100]", "[100]"))
  with_server(() => {
    platform = after_a_change()
    statuses = simulate(
      only: [],
      () => tasks.all(() => undo(platform, query), () => cap_rows(platform, rows)),
    )
    left = "{caps(platform)}"
    expect statuses == (200, 200) and (left == undo_first or left == save_first)
  })
}

test "of several undos at the same time, just one is made" {
  set_time_limit(120s)
  with_server(() => {
    platform = after_a_change()
    queries = ["?safe=true", "?safe=true", ""]
    statuses = simulate(only: [], () => tasks.map_index(3, i => undo(platform, queries[i])))
    expect statuses.sorted() == [200, 409, 409] and caps(platform) == [100]
  })
}

test "a safe undo and its repeat at the same time both get its reply" {
  set_time_limit(120s)
  with_server(() => {
    platform = after_a_change()
    keyed = platform.with_header("idempotency-key", "take-it-back")
    statuses = simulate(only: [], () => tasks.map_index(2, _ => undo(keyed, "?safe=true")))
    expect statuses == [200, 200] and caps(platform) == [100]
  })
}

test "whatever fails during an undo, it's either made whole or still there to make" {
  set_time_limit(120s)
  query = each("", "?safe=true")
  with_server(() => {
    platform = after_a_change()
    reply = simulate(() => platform.post("/definitions/currency/undo{query}", ""))
    left = caps(platform)
    expect left == [100] or (left == [200, 100] and reply.end is not :status(200))
  })
}

test "whatever fails during a change, its text and the earlier one are saved together" {
  set_time_limit(120s)
  with_server(() => {
    platform = after_a_change()
    reply = simulate(() => platform.put("/definitions/currency", `{"max_rows":300}`))
    left = caps(platform)
    expect left == [300, 200] or (left == [200, 100] and reply.end is not :status(200))
  })
}
