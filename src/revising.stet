// Saving a level's design, which replays every solution that was ever submitted for it.
import error
import ./design { Design }
import ./game
import ./puzzle { Puzzle }
import ./releasing
import ./state { beats, Best, Level, RecordKey, Solution, SolutionKey, State }

// `key` names the level, and is where the designer's solution is filed, so that later revisions
// replay it too. Saving the current design again makes no new revision.
pub fn save(edit state: State, key: SolutionKey, new: Design) -> Level {
  id = key.0
  refuse_shortcuts(state, id, new)
  current = state.levels.get(id)
  if current is some(same) and same.design == new { return same }

  revision = (current?.revision else 0) + 1
  level = Level { design: new, revision, requires: new.intended, release: current?.release }
  if level.release is some(release) { releasing.check_revision(state, release.pack, id, level) }
  state.levels.put(id, level)
  state.solutions.insert(key, Solution {
    moves: new.solution,
    revision,
    win: new.win,
    is_ranked: false,
  })

  rank_again(edit state, id, new.puzzle)
  level
}

fn refuse_shortcuts(state: State, id: Str, new: Design) {
  for row in state.solutions.all().under(id) {
    :won(win) = game.replay(new.puzzle, row.value().moves) else continue
    if new.intended.first_where(trick => not win.tricks.has(trick)) is some(bypassed) {
      fail error.conflict("A submitted solution wins without {bypassed}.", code: "shortcut")
    }
  }
}

fn rank_again(edit state: State, id: Str, puzzle: Puzzle) {
  for key in state.records.all().under(id).keys() {
    best = best_of(state, key, puzzle)
    _ = state.records.update(key, record => { record.best = best })
  }
}

fn best_of(state: State, key: RecordKey, puzzle: Puzzle) -> Best? {
  var best: Best? = none
  for ((_, _, solution_id), solution) in state.solutions.all().under(key).to_list() {
    if not solution.is_ranked { continue }
    :won(win) = game.replay(puzzle, solution.moves) else continue
    if beats(win, best) { best = Best { solution_id, length: win.length } }
  }

  best
}
