// Runs generated edits against the server, and compares each verdict with a model that has no
// cache and no order of layers. The model looks a setting up through the parents, as a person
// would.
import json
import server/scenarios { TestClient }
import ./scenes { profile_of, sign_up, with_server }

type Node = a | b | c | contract
type Rows = Int where 0 <= it <= 3
type Step = define(Node, List<Parent>, Rows?) | post(Rows)
type Parent = a | b | c

data Body is json.Json { extends: List<Text>, min_rows: Int? }
type Model { bodies: Map<Text, Body> = Map(), rows: Int = 0 }

fn Model.inherits(self, name: Str, ancestor: Str) -> Bool {
  @bodies[name].extends.any(parent => parent == ancestor or @inherits(parent, ancestor))
}

// The settings that no descendant overrides. The spec lets any of them win.
fn Model.candidates(self) -> List<Int> {
  setters = @bodies.keys().filter(name => {
    @bodies[name].min_rows is not none and (name == "contract" or @inherits("contract", name))
  })

  setters
    .filter(name => not setters.any(other => @inherits(other, name)))
    .filter_map(name => @bodies[name].min_rows)
}

fn Model.run(edit self, ann: TestClient, step: Step) {
  match step {
    :define(node, parents, min_rows) => {
      body = Body {
        extends: parents.map(parent => Text(parent.name)),
        min_rows: min_rows.map(n => Int(n)),
      }

      path = if node is :contract {
        "/datasets/orders/contract"
      } else {
        "/definitions/{node.name}"
      }

      is_cycle = body.extends.any(parent => parent == node.name or @inherits(parent, node.name))
      expect ann.put(path, json.encode(body)).status() == if is_cycle { 409 } else { 200 }
      if not is_cycle { @bodies[node.name] = body }
    }
    :post(rows) => {
      _ = ann.delete("/datasets/orders/versions/v")
      expect ann.put("/datasets/orders/versions/v", profile_of(rows)).status() == 201
      @rows = rows
    }
  }
}

test "after any edits, the verdict is the model's" (steps: List<Step>) with scenarios {
  with_server(() => {
    ann = sign_up("ann")
    var model = Model {}
    for node in Node.all {
      model.bodies[node.name] = Body { extends: [], min_rows: none }
    }

    for parent in Parent.all { _ = ann.put("/definitions/{parent.name}", `{}`) }
    _ = ann.put("/datasets/orders/contract", `{}`)
    model.run(ann, :post(1))

    for step in steps {
      model.run(ann, step)
      resolved = ann.get("/datasets/orders/contract/resolved").json_at("contract.min_rows").to_int()
      if resolved is some(least) {
        expect model.candidates().has(least)
      } else {
        expect model.candidates().is_empty()
      }

      expect ann.get("/datasets/orders/verdict").json_at("passed")
        == "{model.rows >= (resolved else 0)}"
    }
  })
}
