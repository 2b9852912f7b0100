import server/scenarios { TestClient, day, wait }
import ./scenes { new_pipeline, profile_of, sign_up, with_server }

with scenarios

fn owner_of(name: Str, datasets: [Str]) -> TestClient {
  owner = sign_up(name)
  for dataset in datasets {
    expect owner.put("/datasets/{dataset}/contract", `{}`).status() == 201
  }

  owner
}

fn post_to(pipeline: TestClient, dataset: Str) -> Int {
  pipeline.put("/datasets/{dataset}/versions/v1", profile_of(rows: 1)).status()
}

test "a key posts only to its own dataset, and asks for any verdict" {
  with_server(() => {
    ann = owner_of("ann", ["orders", "users"])
    (orders, users) = (new_pipeline(ann, "orders"), new_pipeline(ann, "users"))
    expect post_to(users, "orders") == 403 and post_to(orders, "orders") == 201
    for pipeline in [orders, users] {
      expect pipeline.get("/datasets/orders/versions/v1/verdict").json_at("passed") == "true"
    }
  })
}

test "a pipeline can't loosen its contract, withdraw a version or manage keys" {
  with_server(() => {
    pipeline = new_pipeline(owner_of("ann", ["orders"]), "orders")
    _ = post_to(pipeline, "orders")
    for reply in [
      pipeline.put("/datasets/orders/contract", `{}`),
      pipeline.put("/definitions/new", `{}`),
      pipeline.delete("/datasets/orders/versions/v1"),
      pipeline.get("/datasets/orders/keys"),
      pipeline.post("/datasets/orders/keys", `{"label":"more"}`),
    ] {
      expect reply.status() == 401  // To these routes, a key isn't a way of signing in.
    }
  })
}

test "only the owner manages a dataset's keys, and a revoked one stops at once" {
  with_server(() => {
    (ann, bo) = (owner_of("ann", ["orders"]), owner_of("bo", ["users"]))
    (first, second) = (new_pipeline(ann, "orders"), new_pipeline(ann, "orders"))
    id = ann.get("/datasets/orders/keys").text_at("keys.0.id")
    expect bo.get("/datasets/orders/keys").status() == 403
    expect bo.post("/datasets/orders/keys", `{"label":"mine"}`).status() == 403
    expect bo.delete("/datasets/orders/keys/{id}").status() == 403
    expect bo.delete("/datasets/users/keys/{id}").status() == 404
    expect ann.get("/datasets/orders/keys").int_at("keys.size") == 2

    expect ann.delete("/datasets/orders/keys/{id}").status() == 204
    expect post_to(first, "orders") == 401 and post_to(second, "orders") == 201
  })
}

test "a deleted dataset's key doesn't work for whoever takes the name next" {
  with_server(() => {
    ann = owner_of("ann", ["orders"])
    pipeline = new_pipeline(ann, "orders")
    expect ann.delete("/datasets/orders").status() == 204
    _ = owner_of("bo", ["orders"])
    expect post_to(pipeline, "orders") == 401
  })
}

test "an old session needs the password to make a key" {
  with_server(() => {
    ann = owner_of("ann", ["orders"])
    wait(day)
    expect ann.post("/datasets/orders/keys", `{"label":"a"}`).status() == 403
    expect ann.post("/datasets/orders/keys", `{"label":"a","password":"ann password"}`).status()
      == 201
  })
}
