// The stored data, and the rules that every change to it has to pass.
import server/saved_state { Tx }
import server/store
import ./access
import ./design { Design }

const slug_symbols = ascii_set_where(c => c is 'a'..='z' | '0'..='9' | '-')

// The designer chooses each id.
pub type Slug = Text
  where 1 <= it.size <= 40 and it.bytes.all(c => slug_symbols.has(c)),
    "must have 1 to 40 lower-case letters, digits and hyphens"

pub data Level { design: Design }

pub type State { pub levels: store.Table<Text, Level> = store.Table() }
pub State is store.Tables

pub const database = saved_state.Database<State>.new()

pub State is saved_state.Stored {
  keeps_members = true

  fn rules(before: State, after: State, edit tx: Tx) {
    // A new table won't compile until it's listed here.
    State { levels } = after

    by_designer = tx.role >= access.designer_role
    tx.guard_rule(
      "only the designer changes a level",
      levels.all_changes(before.levels, (_, _, _) => by_designer),
    )
  }
}
