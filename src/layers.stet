// Gathers the stored rows that a contract is resolved from.
import ./contract { ColumnName, Contract, Definition, Name, Setting }
import ./effort { Spend }
import ./lineage
import ./precedence { Parents }
import ./state { Saved, State }

// `rows` has the row of each of the `ancestors`, in their order, and then the contract's own.
pub type Layers { pub readonly ancestors: List<Name>, pub readonly rows: List<Saved> }
  claim @rows.size == @ancestors.size + 1
  claim every at, name in @ancestors { not @ancestors[..at].has(name) }
  claim every at, row in @rows {
    every parent in row.definition.extends { @ancestors[..at].has(parent) }
  }

  claim every name in @ancestors {
    any row in @rows { row.definition.extends.has(name) }
  }

// Whether these are all of the layers that `own` has in `state`, and no others.
pub spec fn Layers.are_of(self, own: Saved, state: State) -> Bool {
  lineage.is_lineage(@ancestors, own.definition.extends, name => state.parents_of(name))
    and @rows.size == @ancestors.size + 1
    and identical(@rows[@ancestors.size], own)
    and every at, name in @ancestors {
      state.definitions.row(name) is some(row) and identical(row, @rows[at])
    }
}

pub spec fn Layers.are_of_dataset(self, dataset: Name, state: State) -> Bool {
  state.contracts.row(dataset) is some(own) and @are_of(own, state)
}

pub fn of(own: Saved, state: State) -> Layers {
  claim result.are_of(own, state)

  ancestors = state.lineage_of(own.definition.extends) catch _ {
    panic("a broken lineage is never saved")
  }

  var rows = ancestors.map(name => state.definitions.get(name) else panic("an ancestor exists"))
  rows.push(own)
  Layers { ancestors, rows }
}

// The bytes in the layers that `own` has, as the quotas count them. It stops once it's past
// `limit`.
pub fn size_up_to(limit: Int, own: Saved, state: State) -> Int {
  var bytes: Int = own.size, seen = Set<Name>(), waiting: List<Saved> = [own]
  while bytes <= limit and waiting.pop() is some(row) {
    for name in row.definition.extends {
      if not seen.add(name) { continue }
      parent = state.definitions.get(name) else panic("an ancestor exists")
      bytes += parent.size
      waiting.push(parent)
    }
  }

  bytes
}

// This is only here to be proved, since `never panics` can't have a condition.
pub fn each_stored_contract_has_layers(dataset: Name, state: State) {
  proved require state.is_valid()
  claim never panics

  if state.contracts.get(dataset) is some(own) { _ = of(own, state) }
}

pub fn Layers.definitions(self) -> List<Frozen<Definition>> {
  claim result.size == @rows.size
  claim every at, row in @rows { identical(result[at], row.definition) }

  @rows.map(row => row.definition)
}

pub fn Layers.text_revisions(self) -> List<Int> { @rows.map(row => row.text_revision) }

pub fn Layers.last_revision(self) -> Int {
  @rows.map(row => row.revision).max() else panic("a contract is its own last layer")
}

pub fn Layers.have_their_texts_in(self, state: State, dataset: Name) -> Bool {
  for at, name in @ancestors {
    if state.text_revision_of(name) != @rows[at].text_revision { return false }
  }

  state.contracts.get(dataset)?.text_revision == @rows[@ancestors.size].text_revision
}

// Whether `parents` has each row's `extends`, as positions in `rows`.
pub spec fn Layers.are_linked_by(self, parents: Parents) -> Bool {
  parents.size == @rows.size and every at, row in @rows {
    parents[at].size == row.definition.extends.size
      and every n, name in row.definition.extends { @ancestors.get(parents[at][n]) == name }
  }
}

pub fn Layers.parents(self) -> Parents {
  claim @are_linked_by(result)
  claim precedence.is_lineage(result)

  link(@ancestors, @definitions())
}

// It's apart from Layers, so that a proof can see that no revision matters to it.
fn link(ancestors: [Name], definitions: [Frozen<Definition>]) -> Parents {
  claim result.size == definitions.size and every at, layer in definitions {
    result[at].size == layer.extends.size
      and every n, name in layer.extends { ancestors.get(result[at][n]) == name }
  }

  var positions = Map<Name, Int>()
  for at, name in ancestors {
    invariant every known, position in positions { ancestors.get(position) == known }

    positions[name] = at
  }

  definitions.map(layer => layer.extends.map(parent => positions[parent]))
}

pub fn Layers.resolved(self) -> Contract {
  claim result.is_resolved_from(@definitions(), @parents())

  contract.resolve(@definitions(), @parents(), effort.unlimited)
}

// What a contract inherits, which depends only on its `extends`. The last of the `layers` stands in
// for the contract, and has no settings.
pub type Inheritance {
  pub readonly layers: Layers,
  definitions: List<Frozen<Definition>>,
  parents: Parents,
  pub readonly resolved: Contract,
}
  claim @definitions.size == @layers.rows.size and @definitions[@layers.ancestors.size].is_bare()
  claim every at, row in @layers.rows { identical(@definitions[at], row.definition) }
  claim @layers.are_linked_by(@parents) and @resolved.is_resolved_from(@definitions, @parents)

pub fn Inheritance.new<E>(extends: [Name], state: State, spend: Spend<E>) -> Inheritance {
  claim if succeeds { result.extends() == extends }
  claim if succeeds {
    every at, name in result.layers.ancestors {
      state.definitions.row(name) is some(row) and identical(row, result.layers.rows[at])
    }
  }

  bare = Saved {
    owner: "",
    revision: 0,
    text_revision: 0,
    size: 0,
    definition: Frozen.of(Definition { extends }),
  }

  layers = of(bare, state)
  (definitions, parents) = (layers.definitions(), layers.parents())
  resolved = contract.resolve(definitions, parents, spend)
  Inheritance { resolved, layers, definitions, parents }
}

pub spec fn Inheritance.extends(self) -> [Name] { @definitions[@layers.ancestors.size].extends }

// Whether `resolved` is what the rule gives the contract `own`, if these are its ancestors.
pub spec fn Inheritance.gives(self, own: Frozen<Definition>, resolved: Contract) -> Bool {
  own.extends == @extends()
    and resolved.is_resolved_from(@definitions[..@layers.ancestors.size] + [own], @parents)
}

// The resolved form of a contract that has these parents.
pub fn Inheritance.under(self, own: Frozen<Definition>) -> Contract {
  proved require own.extends == @extends()
  claim @gives(own, result)

  contract.put_on_top(own, @resolved, proof_only(@definitions), proof_only(@parents))
}

// What a team counts on when it writes a contract: nothing that it inherits overrides it, it gets
// no setting that none of its parents has, and no parent's column is dropped.
pub proof fn a_contract_has_the_last_word(
  resolved: Contract,
  found: Layers,
  parents: Parents,
  own: Saved,
  state: State,
  setting: Setting,
  name: ColumnName,
) {
  require found.are_of(own, state) and found.are_linked_by(parents)
  require precedence.is_lineage(parents) and resolved.is_resolved_from(found.definitions(), parents)

  claim if own.definition.written(setting) is some(value) { resolved.value(setting) == value }
  claim if own.definition.written(setting) is none and not own.definition.extends.is_empty() {
    any parent in parents[found.ancestors.size] {
      resolved.value(setting) == contract.value_at(found.definitions(), parents, parent, setting)
    }
  }

  claim if own.definition.columns.has(name) { resolved.columns.has(name) }
  claim every parent in own.definition.extends {
    if state.definitions.row(parent) is some(row) and row.definition.columns.has(name) {
      resolved.columns.has(name)
    }
  }

  writers = contract.writers_of(found.definitions(), setting)
  precedence.an_inherited_writer_is_a_parents(parents, writers, found.ancestors.size)
}
