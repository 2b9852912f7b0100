// The stored data, and the rules that it follows.
import error
import server/saved_state { Tx }
import server/store
import ./contract { Definition, Name }
import ./lineage

// A shared definition or a contract, as it was last saved. `owner` is a member's id.
pub data Saved { owner: Text, definition: Frozen<Definition> }

pub data SavedIndexes { parent: store.Index<Text> }

pub SavedIndexes is store.Indexes<Name, Saved> {
  fn add_keys(edit self, _name: Name, saved: Saved) {
    for parent in saved.definition.extends { @parent.add(parent) }
  }
}

pub type SavedTable = store.Table<Name, Saved, store.InMemory, SavedIndexes>

pub type State {
  pub definitions: SavedTable = store.Table(),
  pub contracts: SavedTable = store.Table(),  // by dataset
}

pub State is store.Tables

pub fn State.contract(self, dataset: Name) -> Saved {
  @contracts.get(dataset)
    else fail error.new(404, "that dataset has no contract", code: "no_dataset")
}

// Fails with `lineage.Broken`.
pub fn State.lineage_of(self, extends: [Name]) -> List<Name> {
  lineage.of(extends, name => @definitions.read(name, saved => copy saved.definition.extends))
}

// The names of all that a saved row inherits from, in the order that they apply.
pub fn State.ancestors(self, saved: Saved) -> List<Name> {
  @lineage_of(saved.definition.extends) catch _ { panic("a broken lineage is never saved") }
}

// Those ancestors' rows, and then the row itself.
pub fn State.layers(self, saved: Saved) -> List<Saved> {
  var layers =
    @ancestors(saved).map(name => @definitions.get(name) else panic("an ancestor exists"))
  layers.push(saved)
  layers
}

pub fn State.is_extended(self, name: Str) -> Bool {
  @definitions.count_by(it => it.parent, name) > 0 or @contracts.count_by(it => it.parent, name) > 0
}

pub const database = saved_state.Database<State>.new()

pub State is saved_state.Stored {
  keeps_members = true

  // This runs after every change, whichever route made it. If a rule is broken, nothing is saved.
  fn rules(before: State, after: State, edit tx: Tx) {
    // A new table won't compile until it's listed here. Give it a rule, or write `name: _`.
    State { definitions, contracts } = after

    by_owner = definitions.all_changes(before.definitions, (_, was, now) => {
      is_own(was, tx.user_id) and is_own(now, tx.user_id)
    })

    tx.guard_rule("only its owner changes a definition", by_owner)

    by_dataset_owner = contracts.all_changes(before.contracts, (_, was, now) => {
      is_own(was, tx.user_id) and is_own(now, tx.user_id)
    })

    tx.guard_rule("only its owner changes a contract", by_dataset_owner)

    no_orphans = definitions.all_changes(before.definitions, (name, _, now) => {
      now is not none or not after.is_extended(name)
    })

    tx.guard_rule("a definition stays while anything extends it", no_orphans)
  }
}

fn is_own(row: Saved?, user_id: Str) -> Bool { row is none or row?.owner == user_id }
