// What's true of every State that the server can reach. `State.rules` proves that each change keeps
// it true.
part of state

pub spec fn State.is_valid(self) -> Bool {
  @has_every_parent() and @has_no_cycle() and @has_every_profile()
}

pub proof fn a_new_state_is_valid() { claim State {}.is_valid() }

spec fn State.has_each(self, names: [Name]) -> Bool {
  every name in names { @definitions.row(name) is not none }
}

pub spec fn State.has_parents_of(self, row: Saved?) -> Bool {
  if row is some(saved) { @has_each(saved.definition.extends) }
}

spec fn State.has_every_parent(self) -> Bool {
  every name: Name {
    @has_parents_of(@definitions.row(name)) and @has_parents_of(@contracts.row(name))
  }
}

spec fn State.has_no_cycle(self) -> Bool {
  every names: List<Name> { not @is_cycle(names) }
}

spec fn State.is_cycle(self, names: [Name]) -> Bool {
  lineage.is_cycle(names, name => @parents_of(name))
}

spec fn State.is_on_no_cycle(self, name: Name) -> Bool {
  every names: List<Name> { not (@is_cycle(names) and names.has(name)) }
}

spec fn is_extension(row: Saved?, parent: Name) -> Bool {
  row is some(saved) and saved.definition.extends.has(parent)
}

// Each version has a profile of its own.
spec fn State.has_every_profile(self) -> Bool {
  every key: (Name, Name) {
    if @versions.row(key) is some(version) {
      @profiles.row(version.profile_id) is not none and every other: (Name, Name) {
        other == key or @versions.row(other)?.profile_id != version.profile_id
      }
    }
  }
}
