// Taking in a solution from a tester or a player.
import error
import ./design
import ./game { Moves, Trick, Win }
import ./state { beats, Best, Completion, Level, Record, Solution, SolutionKey, State }

const max_solutions_each = 100

// `bypassed` is the tricks that the level claimed to require until now, and `is_record` says that
// the solution is now its player's best.
pub data Receipt { win: Win, bypassed: List<Trick>, is_record: Bool, is_new: Bool }

// Fails unless the moves win. A shortcut is kept like any other solution, and the level stops
// claiming the tricks that it does without.
pub fn submit(edit state: State, key: SolutionKey, moves: Moves, now: Moment) -> Receipt {
  (id, member, solution_id) = key
  level = error.found(state.levels.get(id))
  win = design.winning(level.design.puzzle, moves)
  is_ranked = level.release is not none
  earlier = state.solutions.all().under((id, member)).values()
  if earlier.any(solution => solution.moves == moves and solution.is_ranked == is_ranked) {
    return Receipt { win, bypassed: [], is_record: false, is_new: false }
  }

  record = state.records.get((id, member))
  is_record = is_ranked and beats(win, record?.best)
  bypassed = level.requires.filter(trick => not win.tricks.has(trick))

  // The quota never keeps out a record, or a shortcut that disproves the level's claim.
  if earlier.size >= max_solutions_each and not is_record and bypassed.is_empty() {
    fail error.conflict("You have too many solutions to this level.", code: "too_many_solutions")
  }

  state.solutions.insert(key, Solution { moves, revision: level.revision, win, is_ranked })
  if not bypassed.is_empty() {
    state.levels.put(id, Level {
      ..level,
      requires: level.requires.filter(trick => win.tricks.has(trick)),
    })
  }

  if is_record {
    completed = record?.completed else Completion { at: now, revision: level.revision }
    state.records.put((id, member), Record {
      completed,
      best: Best { solution_id, length: win.length },
    })
  }

  Receipt { win, bypassed, is_record, is_new: true }
}
