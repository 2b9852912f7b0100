// What's true of every State that the server can reach, and of any two of them. `State.rules`
// proves that each write keeps it true.
part of state

pub spec fn State.is_valid(self) -> Bool {
  @has_every_parent()
    and @has_no_cycle()
    and @has_every_profile()
    and @is_numbered()
    and @has_sound_earlier_texts()
}

pub proof fn a_new_state_is_valid() { claim State {}.is_valid() }

spec fn State.has_each(self, names: [Name]) -> Bool {
  every name in names { @definitions.row(name) is not none }
}

pub spec fn State.has_parents_of(self, row: Saved?) -> Bool {
  if row is some(saved) { @has_each(saved.definition.extends) }
}

spec fn State.has_every_parent(self) -> Bool {
  every name: Name {
    @has_parents_of(@definitions.row(name)) and @has_parents_of(@contracts.row(name))
  }
}

pub spec fn State.has_no_cycle(self) -> Bool {
  every names: List<Name> { not @is_cycle(names) }
}

spec fn State.is_cycle(self, names: [Name]) -> Bool {
  lineage.is_cycle(names, name => @parents_of(name))
}

spec fn State.is_on_no_cycle(self, name: Name) -> Bool {
  every names: List<Name> { not (@is_cycle(names) and names.has(name)) }
}

spec fn is_extension(row: Saved?, parent: Name) -> Bool {
  row is some(saved) and saved.definition.extends.has(parent)
}

// Each version has a profile of its own.
spec fn State.has_every_profile(self) -> Bool {
  every key: (Name, Name) {
    if @versions.row(key) is some(version) {
      @profiles.row(version.profile_id) is not none and every other: (Name, Name) {
        other == key or @versions.row(other)?.profile_id != version.profile_id
      }
    }
  }
}

// An earlier text is only kept beside a row, and is never that row's own, so an undo always alters
// what's shown.
spec fn State.has_sound_earlier_texts(self) -> Bool {
  every name: Name {
    may_precede(@earlier_definitions.row(name), @definitions.row(name))
      and may_precede(@earlier_contracts.row(name), @contracts.row(name))
  }
}

spec fn may_precede(earlier: Earlier?, row: Saved?) -> Bool {
  if earlier is some(kept) {
    row is some(saved) and not kept.definition.has_the_text_of(saved.definition)
  }
}

// No row is ahead of its counter, and no two definitions share either kind of revision.
spec fn State.is_numbered(self) -> Bool {
  (every name: Name {
    if @definitions.row(name) is some(saved) {
      saved.text_revision <= saved.revision <= @last_revision() and every other: Name {
        other == name
          or (@definitions.row(other)?.revision != saved.revision
            and @definitions.row(other)?.text_revision != saved.text_revision)
      }
    }
  })
    and (every dataset: Name {
      if @contracts.row(dataset) is some(saved) {
        saved.text_revision <= saved.revision <= @last_revision()
      }
    })
    and every key: (Name, Name) {
      if @versions.row(key) is some(version) { version.posting <= @last_posting() }
    }
}

// Whether each row is either just as it was in `earlier`, or has a number that shows that it's
// newer, and the same goes for its text.
pub spec fn State.follows(self, earlier: State) -> Bool {
  (last, new_last) = (earlier.last_revision(), @last_revision())
  last <= new_last
    and earlier.last_posting() <= @last_posting()
    and (every name: Name {
      is_kept_or_revised(earlier.definitions.row(name), @definitions.row(name), last, new_last)
        and is_kept_or_revised(earlier.contracts.row(name), @contracts.row(name), last, new_last)
    })
    and every key: (Name, Name) {
      if @versions.row(key) is some(version) and version.posting <= earlier.last_posting() {
        earlier.versions.row(key) == version
          and identical(earlier.profiles.row(version.profile_id), @profiles.row(version.profile_id))
      }
    }
}

spec fn is_kept_or_revised(was: Saved?, now: Saved?, last: Int, new_last: Int) -> Bool {
  identical(was, now)
    or (last < new_last
      and if now is some(saved) {
        last < saved.revision and (last < saved.text_revision or has_same_text(was, now))
      })
}

spec fn has_same_text(was: Saved?, now: Saved?) -> Bool {
  was?.text_revision == now?.text_revision and identical(was?.definition, now?.definition)
}

// Whether every text is as it was in `earlier`, so that no verdict differs, and no check in
// progress has to begin again.
pub spec fn State.has_the_texts_of(self, earlier: State) -> Bool {
  every name: Name {
    has_same_text(earlier.definitions.row(name), @definitions.row(name))
      and has_same_text(earlier.contracts.row(name), @contracts.row(name))
  }
}

// So a State follows every earlier one, however many writes lie between them.
pub proof fn following_carries_over(first: State, second: State, third: State) {
  claim first.follows(first)
  claim if second.follows(first) and third.follows(second) { third.follows(first) }
}
