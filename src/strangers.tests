// Three accounts save, delete and take over two parents, while `ann` edits and undoes a child.
import random
import server/scenarios { kill, start }
import ./scenes { extending, sign_up, with_server }

const parent_names: List<Text> = ["a", "b"]

// The child's parents, each with the account that owned it when the child last had this text.
type Lineage = List<(Text, Int)>

test "an undo inherits only from whoever the text did, or from whoever is undoing" (seed: u64)
    with scenarios {
  set_time_limit(120s)
  var rng = random.new(seed)
  child = if rng.below(2) == 0 { "/definitions/child" } else { "/datasets/child/contract" }
  with_server(() => {
    accounts = ["ann", "bo", "cy"].map(name => sign_up(name))
    ann = accounts[0]
    var owners = Map<Text, Int>(), now = Lineage(), earlier: Lineage? = none
    expect ann.put(child, `{}`).status() == 201
    for _ in 0..60 {
      match rng.below(16) {
        0..=5 => {
          (name, taker) = (parent_names[rng.below(2)], rng.below(3))
          if now.any(((parent, _)) => parent == name) { continue }
          if owners.swap_remove(name) is some(owner) {
            expect accounts[owner].delete("/definitions/{name}").status() == 204
          }

          if rng.below(8) == 0 { continue }
          expect accounts[taker].put("/definitions/{name}", `{}`).status() == 201
          owners[name] = taker
        }
        6..=10 => {
          next = parent_names.filter_map(name => {
            if rng.below(2) == 0 { none } else { (name, try owners.get(name)) }
          })

          expect ann.put(child, extending(next.map(it => it.0[..]))).status() == 200
          if next != now { earlier = replace(edit now, next) }
        }
        11..=14 => {
          reply = ann.post("{child}/undo?safe={rng.below(2) == 0}", "")
          was = earlier else {
            expect reply.text_at("error") == "nothing_to_undo"
            continue
          }

          if was.all(((name, owner)) => owners.get(name) == owner or owners.get(name) == 0) {
            expect reply.status() == 200
            now = was.map(((name, _)) => (name, owners[name]))
            earlier = none
          } else {
            expect reply.status() == 409 and reply.text_at("error") == "unknown_definition"
          }
        }
        else => {
          kill()
          start([])
        }
      }
    }
  })
}
