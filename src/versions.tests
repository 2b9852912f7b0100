import tasks
import server/scenarios { TestClient, kill, move_clock, start }
import ./scenes { profile_of, sign_up, with_server }

with scenarios

fn owner_of_orders() -> TestClient {
  ann = sign_up("ann")
  expect ann.put("/datasets/orders/contract", `{}`).status() == 201
  ann
}

const v1 = "/datasets/orders/versions/v1"

test "a version can be posted again, but not with another profile" {
  with_server(() => {
    ann = owner_of_orders()
    profile =
      `{"rows":2,"columns":{"a":{"type":"t","nulls":0,"values":["x"]},"b":{"type":"t","nulls":1}}}`
    reordered =
      `{"rows":2,"columns":{"b":{"type":"t","nulls":1},"a":{"type":"t","nulls":0,"values":["x"]}}}`
    expect ann.put(v1, profile).status() == 201
    expect ann.put(v1, reordered).status() == 200
    expect ann.put(v1, profile_of(rows: 2)).text_at("error") == "version_exists"
    expect ann.get(v1).body == profile
  })
}

test "a retry is accepted though it lists a column's values in another order" {
  with_server(() => {
    ann = owner_of_orders()
    profile = `{"rows":2,"columns":{"a":{"type":"t","nulls":0,"values":["x","y"]}}}`
    expect ann.put(v1, profile).status() == 201
    expect ann.put(v1, profile.replace(`"x","y"`, `"y","x"`)).status() == 200
    expect ann.put(v1, profile.replace(`"x","y"`, `"x","z"`)).status() == 409
    expect ann.get(v1).body == profile
  })
}

test "of two profiles that race for one version, the one that's acknowledged is kept" {
  with_server(() => {
    ann = owner_of_orders()
    statuses =
      simulate(only: [], () => tasks.map_index(2, i => ann.put(v1, profile_of(rows: i)).status()))
    expect statuses.sorted() == [201, 409] and statuses[ann.get(v1).int_at("rows")] == 201
  })
}

test "a profile that's incomplete or impossible is refused" {
  with_server(() => {
    ann = owner_of_orders()
    for body in [
      `{"columns":{}}`,
      `{"rows":1,"columns":{"a":{"type":"t"}}}`,
      `{"rows":1,"columns":{"a":{"type":"t","nulls":1},"a":{"type":"t","nulls":0}}}`,
      `{"rows":1,"columns":{"a":{"type":"t","nulls":2}}}`,
      `{"rows":1,"columns":{"a":{"type":"t","nulls":0,"values":[]}}}`,
    ] {
      expect ann.put(v1, body).status() == 400
    }

    expect ann.get(v1).text_at("error") == "no_version"
    expect ann.put("/datasets/other/versions/v1", profile_of(rows: 1)).text_at("error")
      == "no_dataset"
  })
}

test "versions are listed newest first, whatever their names and the clock say" {
  with_server(() => {
    ann = owner_of_orders()
    for version in ["b", "c", "a"] {
      _ = ann.put("/datasets/orders/versions/{version}", profile_of(rows: 1))
      move_clock(-1h)
      kill()
      start([])
    }

    listed = ann.get("/datasets/orders/versions")
    expect [0, 1, 2].map(i => listed.text_at("versions.{i}.version")) == ["a", "c", "b"]
  })
}

test "only the owner posts or deletes a version, and its dataset stays until then" {
  with_server(() => {
    (ann, bo) = (owner_of_orders(), sign_up("bo"))
    expect bo.put(v1, profile_of(rows: 1)).status() == 403
    _ = ann.put(v1, profile_of(rows: 1))
    expect bo.delete(v1).status() == 403
    expect ann.delete("/datasets/orders").text_at("error") == "in_use"
    expect ann.delete(v1).status() == 204
    expect ann.delete("/datasets/orders").status() == 204
  })
}

// This runs with a crash, a power loss, a full disk or a failed sync at each write in turn.
test "whatever fails, an acknowledged profile is kept, and a retry succeeds" {
  with_server(() => {
    ann = owner_of_orders()
    paths = ["/datasets/orders/versions/a", "/datasets/orders/versions/b"]
    replies = simulate(() => tasks.map_index(2, i => ann.put(paths[i], profile_of(rows: i))))
    for i, reply in replies {
      retried = ann.put(paths[i], profile_of(rows: i)).status()
      expect retried == 200 or (retried == 201 and reply.end is not :status(201))
      expect ann.get(paths[i]).int_at("rows") == i
    }
  })
}
