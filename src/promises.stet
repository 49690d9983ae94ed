// What's true of the stored data after every change. `State.rules` has each route prove it.
import ./game { Moves, Trick }
import ./puzzle { Puzzle }
import ./state { SolutionKey, State }

pub proof fn a_new_server_keeps_them() { claim claims_are_true(State {}) }

// No level claims to require a trick that its own solution, or any other, wins without.
pub spec fn claims_are_true(state: State) -> Bool {
  own_solutions_agree(state) and submitted_solutions_agree(state)
}

spec fn own_solutions_agree(state: State) -> Bool {
  every id: Text {
    if state.levels.row(id) is some(level) {
      every trick in level.requires { level.design.win.tricks.has(trick) }
    }
  }
}

spec fn submitted_solutions_agree(state: State) -> Bool {
  every key: SolutionKey {
    if state.solutions.row(key) is some(solution) {
      state.levels.row(key.0) is some(level)
        and needs_all(level.design.puzzle, solution.moves, level.requires)
    }
  }
}

// These moves either don't win, or use each of the tricks.
pub spec fn needs_all(puzzle: Puzzle, moves: Moves, tricks: [Trick]) -> Bool {
  opaque
  if game.win_of(puzzle, moves) is some(win) {
    every trick in tricks { win.tricks.has(trick) }
  } else {
    true
  }
}
