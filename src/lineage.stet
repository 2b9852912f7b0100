// Works out which definitions a contract inherits from, and the order in which they apply.
import ./contract { Name }

// A cycle begins and ends with the same name, and each name in it extends the next.
pub type Broken = cycle(List<Name>) | unknown(Name)

// A definition that's being visited, and how many of its parents have been dealt with.
data Visit { name: Name, parents: List<Name>, done: Size = 0 }

// Returns `extends` and all that they inherit from, with each definition after its parents. One
// that's reached twice keeps its first place. If it came again, it would undo the overrides of the
// child that reached it first.
//
// `parents_of` returns none if there's no such definition.
pub fn of(extends: [Name], parents_of: fn(Name) -> List<Name>?) -> List<Name> {
  var order = Set<Name>()
  for root in extends { add_with_ancestors(edit order, root, parents_of) }
  order.keys()
}

// This keeps its own stack, since users decide how deep a chain goes.
fn add_with_ancestors(edit order: Set<Name>, root: Name, parents_of: fn(Name) -> List<Name>?) {
  if order.has(root) { return }
  var path: List<Visit> = [visit(root, parents_of)], started = Set.of([root])
  while not path.is_empty() {
    top = path.size - 1
    if path[top].done == path[top].parents.size {
      order.add(path[top].name)
      path.truncate(top)
      continue
    }

    parent = path[top].parents[path[top].done]
    if order.has(parent) {
      path[top].done += 1
    } else if started.has(parent) {
      fail Broken.cycle(cycle_back_to(parent, path))
    } else {
      started.add(parent)
      path.push(visit(parent, parents_of))
    }
  }
}

fn visit(name: Name, parents_of: fn(Name) -> List<Name>?) -> Visit {
  Visit { name, parents: parents_of(name) else fail Broken.unknown(name) }
}

fn cycle_back_to(name: Name, path: [Visit]) -> List<Name> {
  start =
    path.find_where(step => step.name == name) else panic("an unfinished visit is on the path")
  var cycle = path[start..].map(step => step.name)
  cycle.push(name)
  cycle
}
