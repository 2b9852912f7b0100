// An edit to a shared definition or a contract, apart from whether it's ever saved.
import ./contract { Definition, Name }
import ./lineage
import ./state { Earlier, Saved, State }

pub type Target = definition(Name) | contract(Name)
pub data Edit { target: Target, definition: Definition }

pub fn Edit.name(self) -> Name {
  match @target {
    :definition(name) | :contract(name) => name
  }
}

// The row that it would replace.
pub fn Edit.previous_in(self, state: State) -> Saved? {
  match @target {
    :definition(name) => state.definitions.get(name)
    :contract(dataset) => state.contracts.get(dataset)
  }
}

pub spec fn Edit.definition_after(self, state: State, name: Name) -> Frozen<Definition>? {
  if @target == :definition(name) {
    Frozen.of(@definition)
  } else {
    state.definitions.row(name)?.definition
  }
}

pub spec fn Edit.contract_after(self, state: State, dataset: Name) -> Frozen<Definition>? {
  if @target == :contract(dataset) {
    Frozen.of(@definition)
  } else {
    state.contracts.row(dataset)?.definition
  }
}

// Whether `edited` is `state` with this edit, and with no other row changed but its counters and
// its earlier texts.
pub spec fn Edit.turns(self, state: State, edited: State) -> Bool {
  identical(edited.versions, state.versions)
    and identical(edited.profiles, state.profiles)
    and every name: Name {
      identical(edited.definitions.row(name)?.definition, @definition_after(state, name))
        and identical(edited.contracts.row(name)?.definition, @contract_after(state, name))
        and (@target == :definition(name)
          or identical(edited.definitions.row(name), state.definitions.row(name)))
        and (@target == :contract(name)
          or identical(edited.contracts.row(name), state.contracts.row(name)))
    }
}

// Call this once the edit has replaced `previous`. It's apart from `applied_to`, since a preview
// has no use for it.
pub fn Edit.keep_earlier_text(self, edit state: State, previous: Saved) {
  if @definition.has_the_text_of(previous.definition) { return }
  earlier = Earlier { definition: previous.definition }
  match @target {
    :definition(name) => state.earlier_definitions.put(name, earlier)
    :contract(dataset) => state.earlier_contracts.put(dataset, earlier)
  }
}

// Returns a copy of `state` that has the edit, or fails with `lineage.Broken`. Since it's a copy,
// it's proved that no broken lineage is ever in the stored State.
pub fn Edit.applied_to(self, state: State, owner: Str) -> State {
  claim if succeeds { @turns(state, result) }

  var edited = copy state
  saved = edited.revise(owner, @definition)
  match @target {
    :definition(name) => {
      edited.definitions.put(name, saved)
      if edited.fault_of(name) is some(broken) { fail broken }
    }
    :contract(dataset) => {
      if state.unknown_parent(@definition) is some(parent) { fail lineage.Broken.unknown(parent) }
      edited.contracts.put(dataset, saved)
    }
  }

  edited
}
