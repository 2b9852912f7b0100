// The stored data, and the rules that it follows.
part rules, validity

import error
import json
import server/api_keys
import server/saved_state { Tx }
import server/store
import ./contract { Definition, Name }
import ./lineage
import ./profile { Profile }
import ./quotas

// A shared definition or a contract, as it was last saved. `owner` is a member's id. Each save
// has a `revision` that no other has had, and `text_revision` is that of the last save that changed
// the text. `size` counts toward the owner's quota.
pub data Saved {
  owner: Text,
  revision: Int,
  text_revision: Int,
  size: Size,
  definition: Frozen<Definition>,
}

// A Saved as it's on the disk, where an older one has no `text_revision`.
data SavedRecord {
  owner: Text,
  revision: Int,
  text_revision: Int? = none,
  size: Size,
  definition: Frozen<Definition>,
}

pub Saved is StandIn {
  fn stand_in(self) -> SavedRecord {
    Saved { owner, revision, text_revision, size, definition } = self
    SavedRecord { owner, revision, text_revision, size, definition }
  }

  fn from_stand_in(take record: SavedRecord) -> Saved? {
    SavedRecord { owner, revision, text_revision, size, definition } = record

    // A list or a map that has just been read has up to twice the room that it needs, and a copy
    // has none to spare. Without this, the rows could take more memory after a restart than before.
    compact = Frozen.of(copy definition.value)
    Saved { owner, revision, text_revision: text_revision else revision, size, definition: compact }
  }
}

pub data SavedIndexes { owner: store.Index<Text>, parent: store.Index<Text> }

pub SavedIndexes is store.Indexes<Name, Saved> {
  fn add_keys(edit self, _name: Name, saved: Saved) {
    claim every name: Name {
      @parent.has(name) == ((old @parent).has(name) or saved.definition.extends.has(name))
    }

    @owner.add_amount(saved.owner, saved.size)
    for parent in saved.definition.extends { @parent.add(parent) }
  }
}

pub type SavedTable = store.Table<Name, Saved, store.InMemory, SavedIndexes>

// What a row of a SavedTable said before its last change, until that's undone. `parent_owners` says
// who owned each of its parents then, and is empty if it was kept before those were recorded.
pub data Earlier { definition: Frozen<Definition>, parent_owners: Map<Name, Text> = Map() }

// These count toward no quota, so they aren't held in memory.
pub type EarlierTable = store.Table<Name, Earlier, store.OnDisk>

// Later versions have higher `profile_id`s. The profile's `size` counts toward the quota of the
// dataset's `owner`. `posting` tells a version from a deleted one of the same name, and is 0 if it
// was posted before they were counted.
pub data Version { owner: Text, size: Size, profile_id: Text, posted_at: Moment, posting: Int = 0 }

pub data VersionIndexes {
  owner: store.Index<Text>,
  posted: store.Index<(Text, Text)>,
  profile: store.Index<Text>,
}

pub VersionIndexes is store.Indexes<(Name, Name), Version> {
  fn add_keys(edit self, key: (Name, Name), version: Version) {
    @owner.add_amount(version.owner, version.size)
    @posted.add((key.0, version.profile_id))
    @profile.add(version.profile_id)
  }
}

pub type State {
  pub definitions: SavedTable = store.Table(),
  pub contracts: SavedTable = store.Table(),  // by dataset
  pub earlier_definitions: EarlierTable = store.Table(),
  pub earlier_contracts: EarlierTable = store.Table(),

  // These are keyed by dataset and version.
  pub versions: store.Table<(Name, Name), Version, store.InMemory, VersionIndexes> = store.Table(),

  // These are large and keep coming, so they aren't held in memory.
  pub profiles: store.Table<Text, Profile, store.OnDisk> = store.Table(),

  // How many keys each member's datasets have. A member has no row until they next make one.
  pub key_counts: store.Table<Text, Int> = store.Table(),

  // The last revision and posting are in rows, so that a live page sleeps through other writes.
  pub counters: store.Table<Text, Int> = store.Table(),
}

pub State is store.Tables

pub fn State.last_revision(self) -> Int { @counters.get("revision") else 0 }

fn State.next_revision(edit self) -> Int {
  revision = @last_revision() + 1
  @counters.put("revision", revision)
  revision
}

// A deletion leaves no row to hold a new revision. It uses one up all the same, since live pages
// and checks in progress take the same last revision to mean that nothing has changed.
pub fn State.note_deletion(edit self) { _ = @next_revision() }

pub fn State.last_posting(self) -> Int { @counters.get("posting") else 0 }

pub fn State.next_posting(edit self) -> Int {
  posting = @last_posting() + 1
  @counters.put("posting", posting)
  posting
}

// Returns a row to save in place of `previous`, with a revision of its own.
pub fn State.revise(
  edit self,
  owner: Str,
  definition: Definition,
  previous: Saved? = none,
) -> Saved {
  revision = @next_revision()
  if previous is some(was) and definition.has_the_text_of(was.definition) {
    return Saved { ..was, owner, revision }
  }

  size = json.encode(definition).size
  Saved { owner, revision, text_revision: revision, size, definition: Frozen.of(definition) }
}

pub fn State.definition(self, name: Name) -> Saved { error.found(@definitions.get(name)) }

pub fn State.contract(self, dataset: Name) -> Saved {
  @contracts.get(dataset)
    else fail error.new(404, "that dataset has no contract", code: "no_dataset")
}

pub fn State.version(self, dataset: Name, version: Name) -> Version {
  _ = @contract(dataset)
  @versions.get((dataset, version))
    else fail error.new(404, "that version hasn't been posted", code: "no_version")
}

pub fn State.latest_version(self, dataset: Name) -> Name? {
  newest = @versions.all_by(it => it.posted).under(dataset).reversed().limit(1).keys()
  newest.first().map(((_, version)) => version)
}

pub fn State.profile(self, id: Str) -> Profile {
  @profiles.get(id) else panic("each version has its profile")
}

fn State.has_version_with(self, profile_id: Text) -> Bool {
  claim result == any key: (Name, Name) { @versions.row(key)?.profile_id == profile_id }

  @versions.count_by(it => it.profile, profile_id) > 0
}

pub fn State.unknown_parent(self, definition: Definition) -> Name? {
  definition.extends.first_where(parent => not @definitions.has(parent))
}

pub fn State.text_revision_of(self, name: Name) -> Int? {
  @definitions.read(name, saved => saved.text_revision)
}

// Who owns each of these definitions. Those that don't exist are left out.
pub fn State.owners_of(self, names: [Name]) -> Map<Name, Text> {
  claim every name: Name {
    result.get(name) == if names.has(name) { @definitions.row(name)?.owner } else { none }
  }

  var owners = Map<Name, Text>()
  for name in names {
    if @definitions.get(name) is some(saved) { owners[name] = saved.owner }
  }

  owners
}

pub fn State.parents_of(self, name: Name) -> List<Name>? {
  claim result == @definitions.row(name)?.definition.extends

  @definitions.read(name, saved => copy saved.definition.extends)
}

// Fails with `lineage.Broken`.
pub fn State.lineage_of(self, extends: [Name]) -> List<Name> {
  claim if succeeds {
    lineage.is_lineage(result, extends, name => @parents_of(name))
  }

  claim if succeeds {
    every name in result { @is_on_no_cycle(name) }
  }

  claim if @has_every_parent() and @has_no_cycle() and @has_each(extends) { succeeds }

  order = lineage.of(extends, name => @parents_of(name))
  prove every names: List<Name> {
    if @is_cycle(names) {
      every name in names { not order.has(name) }
    }
  } by {
    lineage.no_cycle_has_a_place(order, names, name => @parents_of(name))
  }

  order
}

// Returns why the definition `name` can't stay as it has just been saved, if it can't. Any new
// cycle has to come back to it, so one that nothing extends needs no walk.
pub fn State.fault_of(self, name: Name) -> lineage.Broken? {
  claim if result is none {
    @has_parents_of(@definitions.row(name)) and @is_on_no_cycle(name)
  }

  claim if result is some(:cycle(names)) { @is_cycle(names) }

  // So no edit is refused that would leave the definitions sound.
  claim if @has_every_parent() and @has_no_cycle() { result is none }

  saved = try @definitions.get(name)
  if @unknown_parent(saved.definition) is some(parent) { return :unknown(parent) }
  if @is_extended(name) {
    _ = @lineage_of([name]) catch broken { return broken }
  }

  none
}

pub fn State.is_extended(self, name: Name) -> Bool {
  claim result == any child: Name {
    is_extension(@definitions.row(child), name) or is_extension(@contracts.row(child), name)
  }

  @definitions.count_by(it => it.parent, name) > 0 or @contracts.count_by(it => it.parent, name) > 0
}

pub const database = saved_state.Database<State>.new()

pub State is saved_state.Stored {
  keeps_members = true

  // This runs after every write, whichever route made it. If a rule is broken, nothing is saved.
  fn rules(before: State, after: State, edit tx: Tx) {
    // A new table won't compile until it's listed here. Give it its rules in rules.stet.
    State {
      definitions: _,
      contracts: _,
      earlier_definitions: _,
      earlier_contracts: _,
      versions: _,
      profiles: _,
      key_counts: _,  // `quotas.guard` has its rule.
      counters: _,
    } = after

    guard_owners(before, after, edit tx)
    guard_revisions(before, after, edit tx)
    guard_parents(before, after, edit tx)
    guard_earlier_texts(before, after, edit tx)
    guard_versions(before, after, edit tx)
    guard_profiles(before, after, edit tx)
    quotas.guard(before, after, edit tx)

    // These never run. They say what the rules above add up to (validity.stet).
    if not tx.skips_proof {
      proved require if before.is_valid() { after.is_valid() }
      proved require if before.is_valid() { after.follows(before) }
    }
  }
}
