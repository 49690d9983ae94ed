// The stored data, and the rules that every change to it has to pass.
import server/saved_state { Tx }
import server/store
import ./access
import ./design { Design }
import ./game { Moves, Trick, Win }

const slug_symbols = ascii_set_where(c => c is 'a'..='z' | '0'..='9' | '-')

// The designer chooses each id.
pub type Slug = Text
  where 1 <= it.size <= 40 and it.bytes.all(c => slug_symbols.has(c)),
    "must have 1 to 40 lower-case letters, digits and hyphens"

// `requires` is the design's intended tricks, less those that a solution has bypassed.
pub data Level { design: Design, revision: Int, requires: List<Trick> }

// `win` is how the moves won the revision that they were played on.
pub data Solution { moves: Moves, revision: Int, win: Win }

// A level's id, a member's id and the solution's own id. Those are in the order of submission.
pub type SolutionKey = (Text, Text, Text)

pub fn new_solution_key(edit tx: Tx, level_id: Str) -> SolutionKey {
  solution_id = tx.new_id()
  (level_id, tx.user_id, solution_id)
}

pub type State {
  pub levels: store.Table<Text, Level> = store.Table(),
  pub solutions: store.Table<SolutionKey, Solution> = store.Table(),
}

pub State is store.Tables

pub const database = saved_state.Database<State>.new()

pub State is saved_state.Stored {
  keeps_members = true

  fn rules(before: State, after: State, edit tx: Tx) {
    // A new table won't compile until it's listed here.
    State { levels, solutions } = after

    // Anyone's shortcut can change what a level requires, but not its design.
    by_designer = tx.role >= access.designer_role
    designs_are_safe =
      levels.all_changes(before.levels, (_, was, now) => by_designer or was?.design == now?.design)
    tx.guard_rule("only the designer changes a level's design", designs_are_safe)

    are_own =
      solutions.all_changes(before.solutions, ((_, member, _), _, _) => member == tx.user_id)
    tx.guard_rule("a member submits only their own solutions", are_own)

    // One that a revision breaks may work again after the next, as a record or as a shortcut.
    tx.guard_rule(
      "a solution is kept for good",
      solutions.all_old_rows(before.solutions, _ => false),
    )
  }
}
