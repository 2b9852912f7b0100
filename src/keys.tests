import random
import tasks
import server/auth
import server/saved_state
import server/saved_state_disk
import server/scenarios { TestClient, day, kill, start, wait }
import ./scenes { new_pipeline, profile_of, serve_with, sign_up, with_server }

with scenarios

fn owner_of(name: Str, datasets: [Str]) -> TestClient {
  owner = sign_up(name)
  for dataset in datasets {
    expect owner.put("/datasets/{dataset}/contract", `{}`).status() == 201
  }

  owner
}

fn post_to(pipeline: TestClient, dataset: Str) -> Int {
  pipeline.put("/datasets/{dataset}/versions/v1", profile_of(rows: 1)).status()
}

test "a key posts only to its own dataset, and asks for any verdict" {
  with_server(() => {
    ann = owner_of("ann", ["orders", "users"])
    (orders, users) = (new_pipeline(ann, "orders"), new_pipeline(ann, "users"))
    expect post_to(users, "orders") == 403 and post_to(orders, "orders") == 201
    for pipeline in [orders, users] {
      expect pipeline.get("/datasets/orders/versions/v1/verdict").json_at("passed") == "true"
    }
  })
}

test "a pipeline can't loosen its contract, withdraw a version or manage keys" {
  with_server(() => {
    pipeline = new_pipeline(owner_of("ann", ["orders"]), "orders")
    _ = post_to(pipeline, "orders")
    for reply in [
      pipeline.put("/datasets/orders/contract", `{}`),
      pipeline.put("/definitions/new", `{}`),
      pipeline.delete("/datasets/orders/versions/v1"),
      pipeline.get("/datasets/orders/keys"),
      pipeline.post("/datasets/orders/keys", `{"label":"more"}`),
    ] {
      expect reply.status() == 401  // To these routes, a key isn't a way of signing in.
    }
  })
}

test "only the owner manages a dataset's keys, and a revoked one stops at once" {
  with_server(() => {
    (ann, bo) = (owner_of("ann", ["orders"]), owner_of("bo", ["users"]))
    (first, second) = (new_pipeline(ann, "orders"), new_pipeline(ann, "orders"))
    id = ann.get("/datasets/orders/keys").text_at("keys.0.id")
    expect bo.get("/datasets/orders/keys").status() == 403
    expect bo.post("/datasets/orders/keys", `{"label":"mine"}`).status() == 403
    expect bo.delete("/datasets/orders/keys/{id}").status() == 403
    expect bo.delete("/datasets/users/keys/{id}").status() == 404
    expect ann.get("/datasets/orders/keys").int_at("keys.size") == 2

    expect ann.delete("/datasets/orders/keys/{id}").status() == 204
    expect post_to(first, "orders") == 401 and post_to(second, "orders") == 201
  })
}

test "a deleted dataset's key doesn't work for whoever takes the name next" {
  with_server(() => {
    ann = owner_of("ann", ["orders"])
    pipeline = new_pipeline(ann, "orders")
    expect ann.delete("/datasets/orders").status() == 204
    _ = owner_of("bo", ["orders"])
    expect post_to(pipeline, "orders") == 401
  })
}

test "an old session needs the password to make a key" {
  with_server(() => {
    ann = owner_of("ann", ["orders"])
    wait(day)
    expect ann.post("/datasets/orders/keys", `{"label":"a"}`).status() == 403
    expect ann.post("/datasets/orders/keys", `{"label":"a","password":"ann password"}`).status()
      == 201
  })
}

test "a dataset may have 100 keys" {
  with_server(() => {
    (ann, path) = (owner_of("ann", ["orders"]), "/datasets/orders/keys")
    for _ in 0..100 { expect make_key(ann, "orders") == 201 }
    refused = ann.post(path, `{"label":"new"}`)
    expect refused.status() == 409 and refused.text_at("error") == "too_many_keys"
    expect key_count(ann, "orders") == 100

    expect ann.delete("{path}/{ann.get(path).text_at("keys.0.id")}").status() == 204
    expect make_key(ann, "orders") == 201
  })
}

// Gives a dataset keys as a build that didn't count them did.
fn add_old_keys(caller: SignedIn<Text>, dataset: Name, count: Int) -> Response {
  tokens = List.filled_by(count, _ => auth.new_prefixed_token("key_"))
  database.change(caller, (state, tx) => {
    state.key_counts.remove(tx.user_id)
    for token in tokens {
      _ = api_keys.add(edit tx, caller, "old", token, rights: :team(dataset))
    }
  })

  http.empty(204)
}

fn main() {
  with saved_state.Store = saved_state_disk.open(database) {
    serve_with(router => router.write("POST /old/:dataset/:count", add_old_keys))
  }
}

// Returns an account that has 19,900 old keys in `bulk` datasets, 98 in `most`, and `extra` in `a`.
fn owner_of_old_keys(extra: Int) -> TestClient {
  bulk = List.filled_by(199, i => "bulk{i}")
  ann = owner_of("ann", (bulk + ["most", "a", "b"]).map(name => name[..]))
  for (dataset, count) in bulk.map(name => (name, 100)) + [("most", 98), ("a", extra)] {
    expect ann.post("/old/{dataset}/{count}", "").status() == 204
  }

  ann
}

fn key_count(owner: TestClient, dataset: Str) -> Int {
  owner.get("/datasets/{dataset}/keys").int_at("keys.size")
}

fn make_key(owner: TestClient, dataset: Str) -> Int {
  owner.post("/datasets/{dataset}/keys", `{"label":"new"}`).status()
}

test "however keys come and go, an account gets another just if it lists fewer than 20,000" {
  set_time_limit(120s)
  extra = each(0, 2, 6)
  var rng = random.new(u64(extra))
  scenarios.run(main, () => {
    (ann, bo) = (owner_of_old_keys(extra), owner_of("bo", ["other"]))
    expect key_count(ann, "a") == extra
    for _ in 0..60 {
      dataset = if rng.below(2) == 0 { "a" } else { "b" }
      path = "/datasets/{dataset}"
      match rng.below(16) {
        0..=7 => {
          listed = 19_998 + key_count(ann, "a") + key_count(ann, "b")
          expect make_key(ann, dataset) == if listed < 20_000 { 201 } else { 409 }
        }
        8..=10 => if key_count(ann, dataset) > 0 {
          id = ann.get("{path}/keys").text_at("keys.0.id")
          expect [bo, ann, ann].map(it => it.delete("{path}/keys/{id}").status()) == [403, 204, 404]
        }
        11 => {
          expect ann.delete(path).status() == 204
          expect ann.put("{path}/contract", `{}`).status() == 201
        }
        12..=14 => expect make_key(bo, dataset) == 403 and make_key(bo, "other") == 201
        else => {
          kill()
          start([])
        }
      }
    }
  })
}

test "of several keys that are asked for at once, only those that fit are made" {
  set_time_limit(120s)
  scenarios.run(main, () => {
    ann = owner_of_old_keys(0)
    statuses = tasks.map_index(6, i => make_key(ann, if i % 2 == 0 { "a" } else { "b" }))
    expect statuses.sorted() == [201, 201, 409, 409, 409, 409]
  })
}

test "an account that already has more than 20,000 keys keeps them, and they work" {
  set_time_limit(120s)
  scenarios.run(main, () => {
    ann = owner_of_old_keys(0)
    pipeline = new_pipeline(ann, "b")
    expect ann.post("/old/a/100", "").status() == 204
    expect make_key(ann, "b") == 409
      and key_count(ann, "a") == 100
      and post_to(pipeline, "b") == 201
  })
}
