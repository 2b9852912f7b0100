// An edit to a shared definition or a contract, apart from whether it's ever saved.
import ./contract { Definition, Name }
import ./lineage
import ./state { Earlier, Saved, State }

pub type Target = definition(Name) | contract(Name)
pub data Edit { target: Target, definition: Definition, is_undo: Bool = false }

// The edit that would take back the target's last change, if there's one to take back.
pub fn Target.undo_in(self, state: State) -> Edit? {
  earlier = try match self {
    :definition(name) => state.earlier_definitions.get(name)
    :contract(dataset) => state.earlier_contracts.get(dataset)
  }

  Edit { target: self, definition: earlier.definition, is_undo: true }
}

pub fn Edit.name(self) -> Name {
  match @target {
    :definition(name) | :contract(name) => name
  }
}

pub fn Edit.is_same_as(self, other: Edit) -> Bool {
  @target == other.target
    and @is_undo == other.is_undo
    and @definition.has_the_text_of(other.definition)
}

// The row that it would replace.
pub fn Edit.previous_in(self, state: State) -> Saved? {
  match @target {
    :definition(name) => state.definitions.get(name)
    :contract(dataset) => state.contracts.get(dataset)
  }
}

pub spec fn Edit.definition_after(self, state: State, name: Name) -> Frozen<Definition>? {
  if @target == :definition(name) {
    Frozen.of(@definition)
  } else {
    state.definitions.row(name)?.definition
  }
}

pub spec fn Edit.contract_after(self, state: State, dataset: Name) -> Frozen<Definition>? {
  if @target == :contract(dataset) {
    Frozen.of(@definition)
  } else {
    state.contracts.row(dataset)?.definition
  }
}

// Whether `edited` is `state` with this edit, and with no other row changed but its counters and
// its earlier texts.
pub spec fn Edit.turns(self, state: State, edited: State) -> Bool {
  identical(edited.versions, state.versions)
    and identical(edited.profiles, state.profiles)
    and every name: Name {
      identical(edited.definitions.row(name)?.definition, @definition_after(state, name))
        and identical(edited.contracts.row(name)?.definition, @contract_after(state, name))
        and (@target == :definition(name)
          or identical(edited.definitions.row(name), state.definitions.row(name)))
        and (@target == :contract(name)
          or identical(edited.contracts.row(name), state.contracts.row(name)))
    }
}

// A change keeps the text that it replaces, and an undo uses that up. This is apart from
// `applied_to`, since a preview has no use for it.
pub fn Edit.update_earlier_text(self, edit state: State, previous: Saved) {
  edit earlier = if @target is :definition(_) {
    state.earlier_definitions
  } else {
    state.earlier_contracts
  }

  if @is_undo {
    earlier.remove(@name())
  } else if not @definition.has_the_text_of(previous.definition) {
    earlier.put(@name(), Earlier { definition: previous.definition })
  }
}

// Returns a copy of `state` that has the edit, or fails with `lineage.Broken`. Since it's a copy,
// it's proved that no broken lineage is ever in the stored State.
pub fn Edit.applied_to(self, state: State, owner: Str) -> State {
  claim if succeeds { @turns(state, result) }

  var edited = copy state
  saved = edited.revise(owner, @definition)
  match @target {
    :definition(name) => {
      edited.definitions.put(name, saved)
      if edited.fault_of(name) is some(broken) { fail broken }
    }
    :contract(dataset) => {
      if state.unknown_parent(@definition) is some(parent) { fail lineage.Broken.unknown(parent) }
      edited.contracts.put(dataset, saved)
    }
  }

  edited
}
