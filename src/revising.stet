// Saving a level's design, which replays every solution that was ever submitted for it.
import error
import ./design { Design }
import ./game { Moves, Trick }
import ./promises
import ./puzzle { Puzzle }
import ./releasing
import ./standing { Effect, Tally }
import ./state { beats, Best, Level, Record, RecordKey, Revision, Solution, SolutionKey, State }

// `key` names the level, and is where the designer's solution is filed, so that later revisions
// replay it too. Saving the current design again makes no new revision.
pub fn save(edit state: State, key: SolutionKey, new: Design, now: Moment) -> Level {
  claim if succeeds and promises.claims_are_true(old state) { promises.claims_are_true(state) }

  id = key.0
  refuse_shortcuts(state, id, new)
  current = state.levels.get(id)
  if current is some(same) and same.design == new { return same }

  revision = (current?.revision else 0) + 1
  level = Level { design: new, revision, requires: new.intended, release: current?.release }
  if level.release is some(release) { releasing.check_revision(state, release.pack, id, level) }
  state.levels.put(id, level)
  state.solutions.insert(key, Solution {
    moves: new.solution,
    revision,
    win: new.win,
    is_ranked: false,
  })

  tally = rank_again(edit state, id, revision, new.puzzle)
  state.revisions.insert((id, revision), Revision { puzzle: new.puzzle, at: now, tally })
  level
}

fn refuse_shortcuts(state: State, id: Str, new: Design) {
  claim succeeds == every key: SolutionKey {
    if key.0 == id and state.solutions.row(key) is some(solution) {
      promises.needs_all(new.puzzle, solution.moves, new.intended)
    }
  }

  keys = state.solutions.all().under(id).keys()
  for done, key in keys {
    invariant every earlier in keys[..done] {
      state.solutions.row(earlier) is some(solution)
        and promises.needs_all(new.puzzle, solution.moves, new.intended)
    }

    solution = state.solutions.get(key) else panic("a solution is never removed")
    if first_bypassed(new, solution.moves) is some(bypassed) {
      fail error.conflict("A submitted solution wins without {bypassed}.", code: "shortcut")
    }
  }
}

fn first_bypassed(new: Design, moves: Moves) -> Trick? {
  claim (result is none) == promises.needs_all(new.puzzle, moves, new.intended)

  win = game.win_of(new.puzzle, moves)
  new.intended.first_where(trick => game.does_without(win, trick))
}

// Finds each player's best solution on the revised puzzle, and notes what became of their record.
fn rank_again(edit state: State, id: Str, revision: Int, puzzle: Puzzle) -> Tally {
  claim identical(state, State { ..old state, records: state.records, effects: state.effects })

  var effects = List<Effect>()
  for key in state.records.all().under(id).keys() {
    record = state.records.get(key) else panic("a record is never removed")
    best = best_of(state, key, puzzle)
    effect = Effect { before: record.best?.length, after: best?.length }
    if best != record.best { state.records.put(key, Record { ..record, best }) }
    state.effects.insert((id, revision, key.1), effect)
    effects.push(effect)
  }

  standing.tally(effects)
}

fn best_of(state: State, key: RecordKey, puzzle: Puzzle) -> Best? {
  var best: Best? = none
  for ((_, _, solution_id), solution) in state.solutions.all().under(key).to_list() {
    if not solution.is_ranked { continue }
    win = game.win_of(puzzle, solution.moves) else continue
    if beats(win, best) { best = Best { solution_id, length: win.length } }
  }

  best
}
