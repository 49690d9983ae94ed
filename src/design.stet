// A level as the designer made it, which always comes with a solution that wins.
import error
import json { Json }
import server/store
import ./game { Moves, Trick, Win }
import ./puzzle { Puzzle }

pub type Title = Text
  where not it.is_blank() and it.char_count() <= 80, "must have 1 to 80 characters"

pub type Tricks = List<Trick> where Set.of(it).size == it.size, "can't have a trick twice"

// What the designer sends. She means every solution to need the tricks in `requires`.
pub data Draft is Json { title: Title, puzzle: Puzzle, solution: Moves, requires: Tricks = [] }

pub type Design {
  pub readonly title: Title,
  pub readonly puzzle: Puzzle,
  pub readonly solution: Moves,
  pub readonly win: Win,
  pub readonly intended: Tricks,
}
  // The solution wins when it's replayed, and uses each trick that the level is meant to require.
  claim game.replay(@puzzle, @solution) == :won(@win)
  claim every trick in @intended { @win.tricks.has(trick) }

pub Design is store.Row

pub fn Design.new(draft: Draft) -> Design {
  claim succeeds
    == (game.replay(draft.puzzle, draft.solution) is :won(win)
      and draft.requires.all(trick => win.tricks.has(trick)))
  claim if succeeds {
    (result.title, result.puzzle, result.solution, result.intended)
      == (draft.title, draft.puzzle, draft.solution, draft.requires)
  }

  win = winning(draft.puzzle, draft.solution)
  if draft.requires.first_where(trick => not win.tricks.has(trick)) is some(unused) {
    fail error.new(422, "The solution wins without {unused}.", code: "trick_not_used")
  }

  Design {
    title: draft.title,
    puzzle: draft.puzzle,
    solution: draft.solution,
    win,
    intended: draft.requires,
  }
}

// Replays the moves, and fails with the reason if they don't win.
pub fn winning(puzzle: Puzzle, moves: Moves) -> Win {
  match game.replay(puzzle, moves) {
    :won(win) => win
    :blocked(number) => fail error.new(422, "Move {number} is blocked.", code: "blocked_move")
    :unfinished =>
      fail error.new(422, "The moves end before every crate is on a goal.", code: "not_a_win")
  }
}
