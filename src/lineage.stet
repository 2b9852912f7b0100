// Works out which definitions a contract inherits from, and lists each after its parents.
import ./contract { Name }

// A cycle begins and ends with the same name, and each name in it extends the next.
pub type Broken = cycle(List<Name>) | unknown(Name)

// Returns the names that a definition extends, or none if there's no such definition.
pub type ParentsOf = readonly fn(Name) -> List<Name>?

// A definition that's being visited, and how many of its parents have been dealt with.
data Visit { name: Name, parents: List<Name>, done: Size = 0 }

pub spec fn is_parent(parent: Name, child: Name, parents_of: ParentsOf) -> Bool {
  parents_of(child) is some(parents) and parents.has(parent)
}

// No order like this can have a definition that includes itself.
pub spec fn has_parents_first(order: [Name], parents_of: ParentsOf) -> Bool {
  every at, name in order {
    parents_of(name) is some(parents) and every parent in parents { order[..at].has(parent) }
  }
}

// Whether `order` has `extends` and all that they inherit from, once each, after its own parents.
// It has nothing else, since going from a name to a child leads later, and ends in `extends`.
pub spec fn is_lineage(order: [Name], extends: [Name], parents_of: ParentsOf) -> Bool {
  (every root in extends { order.has(root) })
    and has_parents_first(order, parents_of)
    and (every at, name in order { not order[..at].has(name) })
    and every name in order { extends.has(name) or has_child_in(order, name, parents_of) }
}

spec fn has_child_in(names: [Name], parent: Name, parents_of: ParentsOf) -> Bool {
  any child in names { is_parent(parent, child, parents_of) }
}

pub spec fn is_cycle(names: [Name], parents_of: ParentsOf) -> Bool {
  names.size >= 2
    and names[0] == names[names.size - 1]
    and every i in 1..names.size { is_parent(names[i], names[i - 1], parents_of) }
}

// Whether something extends `name`, though there's no such definition.
pub spec fn is_missing(name: Name, extends: [Name], parents_of: ParentsOf) -> Bool {
  parents_of(name) is none
    and (extends.has(name) or any child: Name { is_parent(name, child, parents_of) })
}

// The harm that the order rules out: going from child to parent never leads back.
pub proof fn no_cycle_has_a_place(order: [Name], names: [Name], parents_of: ParentsOf) {
  require has_parents_first(order, parents_of) and is_cycle(names, parents_of)
  claim every name in names { not order.has(name) }

  if order.size > 0 {
    no_cycle_has_a_place(order[..order.size - 1], names, parents_of)
  }
}

// Each visit is to the parent that the one before it is waiting for.
spec fn is_chain(path: [Visit], parents_of: ParentsOf) -> Bool {
  (every step in path {
    parents_of(step.name) == step.parents and step.done <= step.parents.size
  }) and every i in 1..path.size { path[i - 1].parents.get(path[i - 1].done) == path[i].name }
}

// Returns `extends` and all that they inherit from, with each definition after its parents. One
// that's reached twice keeps its first place.
pub fn of(extends: [Name], parents_of: ParentsOf) -> List<Name> {
  claim if succeeds { is_lineage(result, extends, parents_of) }

  // Each refusal names a real fault, so a sound chain is never refused.
  claim if fails Broken.cycle(names) { is_cycle(names, parents_of) }
  claim if fails Broken.unknown(name) { is_missing(name, extends, parents_of) }
  claim never panics

  var order = Set<Name>()
  for at, root in extends {
    invariant every earlier in extends[..at] { order.has(earlier) }
    invariant every name in order {
      extends.has(name) or has_child_in(order.keys(), name, parents_of)
    }

    add_with_ancestors(edit order, root, parents_of)
  }

  order.keys()
}

// This keeps its own stack, since users decide how deep a chain goes.
fn add_with_ancestors(edit order: Set<Name>, root: Name, parents_of: ParentsOf) {
  proved require has_parents_first(order.keys(), parents_of)
  claim has_parents_first(order.keys(), parents_of)
  claim if succeeds {
    order.has(root) and every name in old order { order.has(name) }
  }

  claim if succeeds {
    every name in order {
      (old order).has(name) or name == root or has_child_in(order.keys(), name, parents_of)
    }
  }

  claim if fails Broken.cycle(names) { is_cycle(names, parents_of) }
  claim if fails Broken.unknown(name) { is_missing(name, [root], parents_of) }

  if order.has(root) { return }
  var path: List<Visit> = [visit(root, parents_of)], started = Set.of([root])
  while not path.is_empty() {
    invariant has_parents_first(order.keys(), parents_of) and is_chain(path, parents_of)
    invariant every step in path {
      every i in 0..step.done { order.has(step.parents[i]) }
    }

    invariant every name in old order { order.has(name) }
    invariant if path.is_empty() { order.has(root) } else { path[0].name == root }
    invariant every name in started {
      order.has(name) or any step in path { step.name == name }
    }

    invariant every name in order {
      (old order).has(name)
        or name == root
        or has_child_in(order.keys(), name, parents_of)
        or any step in path { step.parents.has(name) }
    }

    top = path.size - 1
    if path[top].done == path[top].parents.size {
      order.add(path[top].name)
      path.truncate(top)
      continue
    }

    parent = path[top].parents[path[top].done]
    if order.has(parent) {
      path[top].done += 1
    } else if started.has(parent) {
      fail Broken.cycle(cycle_back_to(parent, path))
    } else {
      started.add(parent)
      path.push(visit(parent, parents_of))
    }
  }
}

fn visit(name: Name, parents_of: ParentsOf) -> Visit {
  Visit { name, parents: parents_of(name) else fail Broken.unknown(name) }
}

fn cycle_back_to(name: Name, path: [Visit]) -> List<Name> {
  start =
    path.find_where(step => step.name == name) else panic("an unfinished visit is on the path")
  var cycle = path[start..].map(step => step.name)
  cycle.push(name)
  cycle
}
