import tasks
import server/scenarios { TestClient, anonymous, wait }
import ./scenes { extending, profile_of, sign_up, with_server }

const v1 = "/datasets/orders/versions/v1"
const v1_verdict = "/datasets/orders/versions/v1/verdict"

// The contract of orders extends middle, which extends base. Version v1 has 5 rows, and passes.
fn owner_of_orders() -> TestClient {
  ann = sign_up("ann")
  _ = ann.put("/definitions/base", `{"min_rows":1}`)
  _ = ann.put("/definitions/middle", extending(["base"]))
  _ = ann.put("/datasets/orders/contract", extending(["middle"]))
  expect ann.put(v1, profile_of(rows: 5)).status() == 201
  ann
}

fn passes(client: TestClient) -> Bool { client.get(v1_verdict).json_at("passed") == "true" }

test "a failed verdict lists each violated rule with its column" with scenarios {
  with_server(() => {
    ann = owner_of_orders()
    _ = ann.put("/definitions/base", `{"columns":{"id":{"type":"uuid"},"at":{}},"min_rows":9}`)
    _ = ann.put("/definitions/middle", `{"extends":["base"],"columns":{"id":{"type":"string"}}}`)
    _ = ann.put(
      "/datasets/orders/versions/v2",
      `{"rows":2,"columns":{"id":{"type":"int","nulls":1}}}`,
    )

    verdict = sign_up("bo").get("/datasets/orders/versions/v2/verdict")
    expect verdict.json_at("passed") == "false" and verdict.int_at("violations.size") == 3
    expect [0, 1, 2].map(i => verdict.json_at("violations.{i}")) == [
      `{"column":null,"rule":"min_rows","message":"has 2 rows, but needs at least 9"}`,
      `{"column":"id","rule":"type","message":"has type int, but has to be string"}`,
      `{"column":"at","rule":"present","message":"is missing"}`,
    ]
    expect anonymous().get(v1_verdict).status() == 401
  })
}

test "a dataset's verdict is that of the version that was posted last" with scenarios {
  with_server(() => {
    ann = owner_of_orders()
    _ = ann.put("/datasets/orders/versions/a", profile_of(rows: 0))
    _ = ann.put(v1, profile_of(rows: 5))  // A retry doesn't make it the latest.
    expect ann.get("/datasets/orders/verdict").text_at("version") == "a"
    _ = ann.delete("/datasets/orders/versions/a")
    expect ann.get("/datasets/orders/verdict").text_at("version") == "v1"
    _ = ann.delete(v1)
    expect ann.get("/datasets/orders/verdict").text_at("error") == "no_version"
    expect ann.get("/datasets/other/verdict").text_at("error") == "no_dataset"
  })
}

test "an edit at any depth shows in the next verdict" with scenarios {
  with_server(() => {
    ann = owner_of_orders()
    var resolution = 0
    for (path, body, should_pass) in [
      ("/definitions/base", `{"min_rows":6}`, false),
      ("/definitions/middle", `{"extends":["base"],"min_rows":5}`, true),
      ("/datasets/orders/contract", `{"extends":["base"]}`, false),
      ("/datasets/orders/contract", `{}`, true),
    ] {
      expect passes(ann) != should_pass
      expect ann.put(path, body).status() == 200
      expect passes(ann) == should_pass
      expect ann.get(v1_verdict).int_at("resolution") > resolution
      resolution = ann.get(v1_verdict).int_at("resolution")
    }
  })
}

fn checked_at(client: TestClient) -> Text {
  wait(1s)  // A new check would now have a later time.
  client.get(v1_verdict).text_at("checked_at")
}

test "a verdict is worked out once, until something that it inherits is edited" with scenarios {
  with_server(() => {
    (ann, bo) = (owner_of_orders(), sign_up("bo"))
    first = checked_at(ann)
    _ = ann.put("/definitions/unrelated", `{"min_rows":99}`)
    _ = ann.put("/datasets/orders/versions/v2", profile_of(rows: 0))
    expect checked_at(bo) == first

    // Even an edit that's undone doesn't bring the old verdict back.
    _ = ann.put("/definitions/base", `{"min_rows":6}`)
    _ = ann.put("/definitions/base", `{"min_rows":1}`)
    second = checked_at(bo)
    expect second != first and checked_at(ann) == second
    expect ann.get(v1_verdict).header("cache-control").contains("no-store")
  })
}

test "a save that changes nothing raises the resolution, and costs no new check" with scenarios {
  path = each("/definitions/base", "/definitions/middle", "/datasets/orders/contract")
  with_server(() => {
    ann = owner_of_orders()
    first = checked_at(ann)
    expect ann.put(path, ann.get(path).json_at("definition")).status() == 200
    expect ann.get(v1_verdict).int_at("resolution") == ann.get(path).int_at("revision")
    expect checked_at(ann) == first
  })
}

test "a version that's deleted and posted again is judged by its new profile" with scenarios {
  with_server(() => {
    ann = owner_of_orders()
    expect passes(ann)
    _ = ann.delete(v1)
    expect ann.get(v1_verdict).status() == 404
    _ = ann.put(v1, profile_of(rows: 0))
    expect not passes(ann)
  })
}

test "checks that race with an edit leave nothing stale behind" with scenarios {
  with_server(() => {
    ann = owner_of_orders()
    simulate(only: [], () => {
      _ = tasks.map_index(3, i => {
        if i == 1 {
          expect ann.put("/definitions/base", `{"min_rows":6}`).status() == 200
          expect not passes(ann)
        } else {
          expect ann.get(v1_verdict).status() == 200
        }
      })
    })

    expect not passes(ann)
  })
}

test "whatever fails during an edit, the verdict follows the definition that's stored"
    with scenarios {
  with_server(() => {
    ann = owner_of_orders()
    expect passes(ann)
    reply = simulate(() => ann.put("/definitions/base", `{"min_rows":6}`))
    min_rows = ann.get("/definitions/base").int_at("definition.min_rows")
    if reply.end is :status(200) { expect min_rows == 6 }
    expect passes(ann) == (min_rows == 1)
  })
}
