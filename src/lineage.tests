type Graph = Map<Text, List<Name>>

fn lineage_in(graph: Graph, extends: [Name]) -> List<Name> { of(extends, name => graph.get(name)) }

fn graph_of(rows: [(Text, List<Name>)]) -> Graph { Map.of_pairs(rows) }

test "a shared ancestor comes once, before both of its children" {
  graph = graph_of([("base", []), ("left", ["base"]), ("right", ["base"])])
  expect lineage_in(graph, ["left", "right"]) == ["base", "left", "right"]
  expect lineage_in(graph, ["left", "base", "left"]) == ["base", "left"]
  expect lineage_in(graph, []).is_empty()
}

test "a cycle is named in full, without the chain that led to it" {
  graph = graph_of([("in", ["a"]), ("a", ["ok", "b"]), ("ok", []), ("b", ["c"]), ("c", ["a"])])
  expect lineage_in(graph, ["in"]) fails Broken.cycle(["a", "b", "c", "a"])
  expect lineage_in(graph_of([("a", ["a"])]), ["a"]) fails Broken.cycle(["a", "a"])
}

test "a missing parent is named" {
  expect lineage_in(graph_of([("a", ["b"])]), ["a"]) fails Broken.unknown("b")
}

test "a deep ladder of diamonds takes neither a deep stack nor exponential time" {
  var graph = graph_of([("d0", []), ("d1", [])])
  for i in 2..50_000 { graph["d{i}"] = [Name("d{i - 1}"), Name("d{i - 2}")] }
  expect lineage_in(graph, ["d49999"]).size == 50_000
}

type Node = a | b | c | d | e

// The names that can be reached from `start` in one step or more, found the slow way.
fn ancestors(graph: Graph, start: Str) -> Set<Name> {
  var found = Set.of(graph[start])
  for _ in Node.all {
    for name in found.keys() { found.extend(graph[name]) }
  }

  found
}

test "just the cyclic graphs are refused, and the rest list each ancestor once" (
  edges: List<(Node, Node)>,
) {
  var graph = Map.of(Node.all, node => (Text(node.name), List<Name>()))
  for (child, parent) in edges { graph[child.name].push(Name(parent.name)) }
  var reached = ancestors(graph, "a")
  reached.add("a")
  has_cycle = reached.any(name => ancestors(graph, name).has(name))

  order = lineage_in(graph, ["a"]) catch broken {
    :cycle(cycle) = broken else panic("every name is defined")
    expect has_cycle and cycle.first() == cycle.last() and Set.of(cycle).size == cycle.size - 1
    for i in 1..cycle.size { expect graph[cycle[i - 1]].has(cycle[i]) }
    return
  }

  expect not has_cycle and Set.of(order) == reached and order.size == reached.size
  for at, name in order { expect graph[name].all(parent => order[..at].has(parent)) }
}
