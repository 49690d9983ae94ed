// Taking in a solution from a tester or a player.
import error
import ./design
import ./game { Moves, Trick, Win }
import ./state { Level, Solution, SolutionKey, State }

const max_solutions_each = 100

// `bypassed` is the tricks that the level claimed to require until now.
pub data Receipt { win: Win, bypassed: List<Trick>, is_new: Bool }

// Fails unless the moves win. A shortcut is kept like any other solution, and the level stops
// claiming the tricks that it does without.
pub fn submit(edit state: State, key: SolutionKey, moves: Moves) -> Receipt {
  (id, member, _) = key
  level = error.found(state.levels.get(id))
  win = design.winning(level.design.puzzle, moves)
  bypassed = level.requires.filter(trick => not win.tricks.has(trick))
  earlier = state.solutions.all().under((id, member)).values()
  if earlier.any(solution => solution.moves == moves) {
    return Receipt { win, bypassed, is_new: false }
  }

  // The quota never keeps a shortcut out, or the level would go on making a false claim.
  if earlier.size >= max_solutions_each and bypassed.is_empty() {
    fail error.conflict("You have too many solutions to this level.", code: "too_many_solutions")
  }

  state.solutions.insert(key, Solution { moves, revision: level.revision, win })
  state.levels.put(id, Level {
    ..level,
    requires: level.requires.filter(trick => win.tricks.has(trick)),
  })

  Receipt { win, bypassed, is_new: true }
}
