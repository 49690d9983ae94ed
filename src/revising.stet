// Saving a level's design, which replays every solution that was ever submitted for it.
import error
import ./design { Design }
import ./game
import ./puzzle { Puzzle }
import ./releasing
import ./standing { Effect, Tally }
import ./state { beats, Best, Level, Record, RecordKey, Revision, Solution, SolutionKey, State }

// `key` names the level, and is where the designer's solution is filed, so that later revisions
// replay it too. Saving the current design again makes no new revision.
pub fn save(edit state: State, key: SolutionKey, new: Design, now: Moment) -> Level {
  id = key.0
  refuse_shortcuts(state, id, new)
  current = state.levels.get(id)
  if current is some(same) and same.design == new { return same }

  revision = (current?.revision else 0) + 1
  level = Level { design: new, revision, requires: new.intended, release: current?.release }
  if level.release is some(release) { releasing.check_revision(state, release.pack, id, level) }
  state.levels.put(id, level)
  state.solutions.insert(key, Solution {
    moves: new.solution,
    revision,
    win: new.win,
    is_ranked: false,
  })

  tally = rank_again(edit state, id, revision, new.puzzle)
  state.revisions.insert((id, revision), Revision { puzzle: new.puzzle, at: now, tally })
  level
}

fn refuse_shortcuts(state: State, id: Str, new: Design) {
  for row in state.solutions.all().under(id) {
    :won(win) = game.replay(new.puzzle, row.value().moves) else continue
    if new.intended.first_where(trick => not win.tricks.has(trick)) is some(bypassed) {
      fail error.conflict("A submitted solution wins without {bypassed}.", code: "shortcut")
    }
  }
}

// Finds each player's best solution on the revised puzzle, and notes what became of their record.
fn rank_again(edit state: State, id: Str, revision: Int, puzzle: Puzzle) -> Tally {
  var effects = List<Effect>()
  for key in state.records.all().under(id).keys() {
    record = state.records.get(key) else panic("a record is never removed")
    best = best_of(state, key, puzzle)
    effect = Effect { before: record.best?.length, after: best?.length }
    if best != record.best { state.records.put(key, Record { ..record, best }) }
    state.effects.insert((id, revision, key.1), effect)
    effects.push(effect)
  }

  standing.tally(effects)
}

fn best_of(state: State, key: RecordKey, puzzle: Puzzle) -> Best? {
  var best: Best? = none
  for ((_, _, solution_id), solution) in state.solutions.all().under(key).to_list() {
    if not solution.is_ranked { continue }
    :won(win) = game.replay(puzzle, solution.moves) else continue
    if beats(win, best) { best = Best { solution_id, length: win.length } }
  }

  best
}
