// Replays that are made ahead of a revision, since other writers wait while it's saved.
import ./game { Moves, Win }
import ./puzzle { Puzzle }
import ./state { SolutionKey, Solutions }

pub type Replays { pub readonly puzzle: Puzzle, wins: Map<Moves, Win?> }
  claim every moves: Moves {
    if @wins.get(moves) is some(win) { win == game.win_of(@puzzle, moves) }
  }

pub spec fn Replays.has(self, moves: Moves) -> Bool { @wins.has(moves) }

// Replays each of a level's stored solutions on this puzzle.
pub fn Replays.new(solutions: Solutions, level_id: Str, puzzle: Puzzle) -> Replays {
  claim result.puzzle == puzzle
  claim every key: SolutionKey {
    if key.0 == level_id and solutions.row(key) is some(solution) { result.has(solution.moves) }
  }

  var wins = Map<Moves, Win?>()
  keys = solutions.all().under(level_id).keys()
  for done, key in keys {
    invariant every moves: Moves {
      if wins.get(moves) is some(win) { win == game.win_of(puzzle, moves) }
    }

    invariant every earlier in keys[..done] {
      solutions.row(earlier) is some(solution) and wins.has(solution.moves)
    }

    solution = solutions.get(key) else panic("a solution is never removed")
    if not wins.has(solution.moves) {
      wins.put(solution.moves, game.win_of(puzzle, solution.moves))
    }
  }

  Replays { puzzle, wins }
}

// For looking at a few players' solutions, where it would be slow to replay the whole level's.
pub fn Replays.on_demand(puzzle: Puzzle) -> Replays { Replays { puzzle, wins: Map() } }

// Moves that have arrived since are replayed now.
pub fn Replays.win_of(self, moves: Moves) -> Win? {
  claim result == game.win_of(@puzzle, moves)

  if @wins.get(moves) is some(win) { win } else { game.win_of(@puzzle, moves) }
}
