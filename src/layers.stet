// Gathers the stored rows that a contract is resolved from.
import ./contract { ColumnName, Contract, Definition, Name }
import ./lineage
import ./precedence { Parents }
import ./state { Saved, State }

// `rows` has the row of each of the `ancestors`, in their order, and then the contract's own.
pub data Layers { ancestors: List<Name>, rows: List<Saved> }

// Whether these are all of the layers that `own` has in `state`, and no others.
pub spec fn Layers.are_of(self, own: Saved, state: State) -> Bool {
  lineage.is_lineage(@ancestors, own.definition.extends, name => state.parents_of(name))
    and @rows.size == @ancestors.size + 1
    and identical(@rows[@ancestors.size], own)
    and every at, name in @ancestors {
      state.definitions.row(name) is some(row) and identical(row, @rows[at])
    }
}

pub spec fn Layers.are_of_dataset(self, dataset: Name, state: State) -> Bool {
  state.contracts.row(dataset) is some(own) and @are_of(own, state)
}

pub fn of(own: Saved, state: State) -> Layers {
  claim result.are_of(own, state)

  ancestors = state.lineage_of(own.definition.extends) catch _ {
    panic("a broken lineage is never saved")
  }

  var rows = ancestors.map(name => state.definitions.get(name) else panic("an ancestor exists"))
  rows.push(own)
  Layers { ancestors, rows }
}

// This is only here to be proved, since `never panics` can't have a condition.
pub fn each_stored_contract_has_layers(dataset: Name, state: State) {
  proved require state.is_valid()
  claim never panics

  if state.contracts.get(dataset) is some(own) { _ = of(own, state) }
}

pub fn Layers.definitions(self) -> List<Frozen<Definition>> {
  claim result.size == @rows.size
  claim every at, row in @rows { identical(result[at], row.definition) }

  @rows.map(row => row.definition)
}

pub fn Layers.revisions(self) -> List<Int> { @rows.map(row => row.revision) }

pub fn Layers.have_their_revisions_in(self, state: State, dataset: Name) -> Bool {
  for at, name in @ancestors {
    if state.definitions.read(name, saved => saved.revision) != @rows[at].revision { return false }
  }

  state.contracts.get(dataset)?.revision == @rows[@ancestors.size].revision
}

pub fn Layers.resolved(self) -> Contract { contract.resolve(@definitions(), @parents()) }

// Returns each row's `extends`, as positions in `rows`.
fn Layers.parents(self) -> Parents {
  var positions = Map<Name, Int>()
  for at, name in @ancestors { positions[name] = at }
  @rows.map(row => row.definition.extends.map(parent => positions[parent]))
}

// What a team counts on when it writes a contract: nothing that it inherits overrides it, and no
// parent's column is dropped.
pub proof fn a_contract_has_the_last_word(
  found: Layers,
  own: Saved,
  state: State,
  name: ColumnName,
) {
  require found.are_of(own, state)

  spec resolved = found.resolved()
  claim if own.definition.min_rows is some(setting) { resolved.min_rows == setting }
  claim if own.definition.max_rows is some(setting) { resolved.max_rows == setting }
  claim if own.definition.columns.get(name) is some(settings) {
    resolved.columns.get(name) is some(column)
      and column.type_name == (settings.type_name else column.type_name)
      and column.nullable == (settings.nullable else column.nullable)
      and column.allowed == (settings.allowed else column.allowed)
  }

  claim every parent in own.definition.extends {
    if state.definitions.row(parent) is some(row) and row.definition.columns.has(name) {
      resolved.columns.has(name)
    }
  }
}
