// Finds what inherits a definition, at any depth.
import ./contract { Name }
import ./layers { Layers }
import ./lineage
import ./state { SavedTable, State }

// The datasets whose contracts inherit `ancestor`.
pub fn datasets(state: State, ancestor: Name) -> Set<Name> {
  claim every dataset in result { state.contracts.row(dataset) is not none }

  // They're just those that have it among the layers that their verdicts are worked out from.
  claim every dataset: Name {
    every stored: Layers {
      if stored.are_of_dataset(dataset, state) {
        result.has(dataset) == stored.ancestors.has(ancestor)
      }
    }
  }

  var parents = definitions(state, ancestor), found = Set<Name>()
  parents.add(ancestor)
  for parent in parents {
    invariant every dataset: Name {
      found.has(dataset) == any done: Name {
        parents.has(done) and not _rest.has(done) and has_parent(state.contracts, dataset, done)
      }
    }

    found.extend(children(state.contracts, parent))
  }

  prove every dataset: Name {
    every stored: Layers {
      if stored.are_of_dataset(dataset, state) and stored.ancestors.has(ancestor) {
        found.has(dataset)
      }
    }
  } by {
    a_lineage_starts_at_an_heir(stored, dataset, state, parents, ancestor)
  }

  found
}

// The definitions that inherit `ancestor`.
pub fn definitions(state: State, ancestor: Name) -> Set<Name> {
  claim every name in result { comes_only_with(name, ancestor, state) }
  claim every parent: Name {
    if parent == ancestor or result.has(parent) { has_children_in(result, parent, state) }
  }

  var found = Set<Name>(), waiting: List<Name> = [ancestor]
  while waiting.pop() is some(parent) {
    invariant every name in found { comes_only_with(name, ancestor, state) }
    invariant every name in waiting { name == ancestor or found.has(name) }
    invariant every name: Name {
      if name == ancestor or found.has(name) {
        waiting.has(name) or has_children_in(found, name, state)
      }
    }

    fresh = children(state.definitions, parent).filter(child => not found.has(child))
    found.extend(fresh)
    waiting.extend(fresh)
  }

  found
}

fn children(rows: SavedTable, parent: Name) -> List<Name> {
  claim every child: Name { result.has(child) == has_parent(rows, child, parent) }

  rows.all_with_key(it => it.parent, parent).keys()
}

spec fn has_parent(rows: SavedTable, child: Name, parent: Name) -> Bool {
  rows.row(child) is some(saved) and saved.definition.extends.has(parent)
}

spec fn has_children_in(names: Set<Name>, parent: Name, state: State) -> Bool {
  every child: Name {
    if has_parent(state.definitions, child, parent) { names.has(child) }
  }
}

// Whether every lineage that has `name` has `ancestor` too.
spec fn comes_only_with(name: Name, ancestor: Name, state: State) -> Bool {
  every order: List<Name> {
    if lineage.has_parents_first(order, it => state.parents_of(it)) and order.has(name) {
      order.has(ancestor)
    }
  }
}

// The last of the `heirs` in a lineage has no child there, so the contract itself extends it.
proof fn a_lineage_starts_at_an_heir(
  stored: Layers,
  dataset: Name,
  state: State,
  heirs: Set<Name>,
  ancestor: Name,
) {
  require stored.are_of_dataset(dataset, state) and heirs.has(ancestor)
  require every parent in heirs { has_children_in(heirs, parent, state) }
  claim if stored.ancestors.has(ancestor) {
    any parent in heirs { has_parent(state.contracts, dataset, parent) }
  }

  if stored.ancestors.find_last_where(name => heirs.has(name)) is some(at) {
    prove has_parent(state.contracts, dataset, stored.ancestors[at])
  }
}
