// An edit to a shared definition or a contract, apart from whether it's ever saved.
import ./access
import ./contract { Definition, Name }
import ./lineage
import ./state { Earlier, Saved, State }

pub type Target = definition(Name) | contract(Name)
pub data Edit { target: Target, definition: Definition }

pub fn Target.name(self) -> Name {
  match self {
    :definition(name) | :contract(name) => name
  }
}

pub fn Target.row_in(self, state: State) -> Saved? {
  match self {
    :definition(name) => state.definitions.get(name)
    :contract(dataset) => state.contracts.get(dataset)
  }
}

// Fails with 404 if it has no row.
pub fn Target.existing_row_in(self, state: State) -> Saved {
  match self {
    :definition(name) => state.definition(name)
    :contract(dataset) => state.contract(dataset)
  }
}

// What it said before its last change, unless that has been undone.
pub spec fn Target.earlier_in(self, state: State) -> Earlier? {
  match self {
    :definition(name) => state.earlier_definitions.row(name)
    :contract(dataset) => state.earlier_contracts.row(dataset)
  }
}

// The edit that would take back its last change. Fails with `access.TakenParent`.
pub fn Target.undo_in(self, state: State, user_id: Str) -> Edit? {
  earlier = try match self {
    :definition(name) => state.earlier_definitions.get(name)
    :contract(dataset) => state.earlier_contracts.get(dataset)
  }

  access.require_no_strangers_parent(user_id, earlier, state)
  Edit { target: self, definition: earlier.definition }
}

pub fn Target.keep_earlier_text(self, edit state: State, replaced: Saved) {
  claim @earlier_in(state) is some(kept) and is_kept_from(kept, replaced, old state)

  parent_owners = state.owners_of(replaced.definition.extends)
  earlier = Earlier { definition: replaced.definition, parent_owners }
  match self {
    :definition(name) => state.earlier_definitions.put(name, earlier)
    :contract(dataset) => state.earlier_contracts.put(dataset, earlier)
  }
}

pub fn Target.forget_earlier_text(self, edit state: State) {
  match self {
    :definition(name) => state.earlier_definitions.remove(name)
    :contract(dataset) => state.earlier_contracts.remove(dataset)
  }
}

pub fn Target.delete(self, edit state: State) {
  match self {
    :definition(name) => state.definitions.remove(name)
    :contract(dataset) => state.contracts.remove(dataset)
  }

  @forget_earlier_text(edit state)
  state.note_deletion()
}

pub fn Edit.is_same_as(self, other: Edit) -> Bool {
  @target == other.target and @definition.has_the_text_of(other.definition)
}

pub fn Edit.changes_nothing_in(self, state: State) -> Bool {
  @target.row_in(state) is some(was) and @definition.has_the_text_of(was.definition)
}

pub spec fn Edit.definition_after(self, state: State, name: Name) -> Frozen<Definition>? {
  if @target == :definition(name) and not @changes_nothing_in(state) {
    Frozen.of(@definition)
  } else {
    state.definitions.row(name)?.definition
  }
}

pub spec fn Edit.contract_after(self, state: State, dataset: Name) -> Frozen<Definition>? {
  if @target == :contract(dataset) and not @changes_nothing_in(state) {
    Frozen.of(@definition)
  } else {
    state.contracts.row(dataset)?.definition
  }
}

// Whether `edited` is `state` with this edit, and with no other row changed but its counters and
// its earlier texts.
pub spec fn Edit.turns(self, state: State, edited: State) -> Bool {
  identical(edited.versions, state.versions)
    and identical(edited.profiles, state.profiles)
    and every name: Name {
      identical(edited.definitions.row(name)?.definition, @definition_after(state, name))
        and identical(edited.contracts.row(name)?.definition, @contract_after(state, name))
        and (@target == :definition(name)
          or identical(edited.definitions.row(name), state.definitions.row(name)))
        and (@target == :contract(name)
          or identical(edited.contracts.row(name), state.contracts.row(name)))
    }
}

// Whether `edited` has this edit in a row of `owner`'s, with the next revision and sound parents.
pub spec fn Edit.is_made_by(self, owner: Str, state: State, edited: State) -> Bool {
  @turns(state, edited)
    and (@target.row_in(state)?.owner else owner) == owner
    and @target.row_in(edited) is some(row)
    and row.owner == owner
    and row.revision == state.last_revision() + 1
    and (if @changes_nothing_in(state) {
      edited.has_the_texts_of(state)
    } else {
      row.text_revision == row.revision
    })
    and edited.last_revision() == row.revision
    and edited.last_posting() == state.last_posting()
    and (if state.has_no_cycle() { edited.has_no_cycle() })
    and match @target {
      :definition(name) => edited.fault_of(name) is none
      :contract(_) => edited.unknown_parent(row.definition) is none
    }
}

spec fn is_kept_from(kept: Earlier, replaced: Saved, state: State) -> Bool {
  identical(kept.definition, replaced.definition) and every parent in replaced.definition.extends {
    kept.parent_owners.get(parent) == state.definitions.row(parent)?.owner
  }
}

// A change can be undone and an undo can't. A save of the same text, or of another row, doesn't
// cost the undo.
pub spec fn Edit.leaves_one_step_back(self, is_undo: Bool, state: State, edited: State) -> Bool {
  own = @target.earlier_in(edited)
  is_own_right = if is_undo {
    own is none
  } else if @target.row_in(state) is some(was) and not @definition.has_the_text_of(was.definition) {
    own is some(kept) and is_kept_from(kept, was, state)
  } else {
    identical(own, @target.earlier_in(state))
  }

  is_own_right and every name: Name {
    identical(
      edited.earlier_definitions.row(name),
      if @target == :definition(name) { own } else { state.earlier_definitions.row(name) },
    )
      and identical(
        edited.earlier_contracts.row(name),
        if @target == :contract(name) { own } else { state.earlier_contracts.row(name) },
      )
  }
}

// Returns a copy of `state` that has the edit, or fails with `lineage.Broken`. Since it's a copy,
// it's proved that no broken lineage is ever in the stored State.
pub fn Edit.applied_to(self, state: State, owner: Str) -> State {
  claim if succeeds { @turns(state, result) }

  var edited = copy state
  saved = edited.revise(owner, @definition, @target.row_in(state))
  match @target {
    :definition(name) => {
      edited.definitions.put(name, saved)
      if edited.fault_of(name) is some(broken) { fail broken }
    }
    :contract(dataset) => {
      if state.unknown_parent(@definition) is some(parent) { fail lineage.Broken.unknown(parent) }
      edited.contracts.put(dataset, saved)
    }
  }

  edited
}
