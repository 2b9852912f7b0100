// The stored data, and the rules that it follows.
import server/saved_state { Tx }
import server/store
import ./contract { Definition, Name }

// A definition as it was last saved. `owner` is a member's id.
pub data Saved { owner: Text, definition: Frozen<Definition> }

pub type State { pub definitions: store.Table<Name, Saved> = store.Table() }
pub State is store.Tables

pub const database = saved_state.Database<State>.new()

pub State is saved_state.Stored {
  keeps_members = true

  // This runs after every change, whichever route made it. If a rule is broken, nothing is saved.
  fn rules(before: State, after: State, edit tx: Tx) {
    // A new table won't compile until it's listed here. Give it a rule, or write `name: _`.
    State { definitions } = after

    by_owner = definitions.all_changes(before.definitions, (_, was, now) => {
      is_own(was, tx.user_id) and is_own(now, tx.user_id)
    })

    tx.guard_rule("only its owner changes a definition", by_owner)
  }
}

fn is_own(row: Saved?, user_id: Str) -> Bool { row is none or row?.owner == user_id }
