// Finds what inherits a definition, at any depth.
import ./contract { Name }
import ./state { SavedTable, State }

// The definitions that inherit `ancestor`.
pub fn definitions(state: State, ancestor: Name) -> Set<Name> {
  var found = Set<Name>(), waiting: List<Name> = [ancestor]
  while waiting.pop() is some(parent) {
    for child in children(state.definitions, parent) {
      if not found.has(child) {
        found.add(child)
        waiting.push(child)
      }
    }
  }

  found
}

// The datasets whose contracts inherit `ancestor`.
pub fn datasets(state: State, ancestor: Name) -> Set<Name> {
  var found = Set.of(children(state.contracts, ancestor))
  for parent in definitions(state, ancestor) { found.extend(children(state.contracts, parent)) }
  found
}

fn children(rows: SavedTable, parent: Name) -> List<Name> {
  rows.all_with_key(it => it.parent, parent).keys()
}
