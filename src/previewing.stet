// What saving a design would do to its level, worked out without changing anything.
import ./design { Design }
import ./game { Moves, Trick }
import ./pack_order
import ./promises
import ./puzzle { Puzzle }
import ./releasing
import ./replays { Replays }
import ./revising
import ./staging
import ./standing { Effect, Tally }
import ./state { RecordKey, SolutionKey, Solutions, State }
import ./teaching { Problem }

// A stored solution that wins in `length` moves without the trick.
pub data Shortcut { trick: Trick, key: SolutionKey, moves: Moves, length: Int }

pub data Preview { tally: Tally, shortcuts: List<Shortcut>, problems: List<Problem> }

pub fn preview(state: State, id: Str, new: Design) -> Preview {
  claim result.shortcuts.is_empty() == revising.has_no_shortcut(state, id, new)
  claim revising.is_tally(state, id, new.puzzle, result.tally)

  replays = Replays(state.solutions, id, new.puzzle)
  shortcuts =
    new.intended.filter_map(trick => shortest_without(state.solutions, id, trick, replays))

  // Saving the live design changes nothing, so its pack isn't checked.
  is_live = state.levels.get(id)?.design == new
  problems = if is_live { [] } else { pack_order.problems_added(state, id, new) }
  Preview { tally: tally_of(state, id, replays), shortcuts, problems }
}

fn tally_of(state: State, id: Str, replays: Replays) -> Tally {
  claim revising.is_tally(state, id, replays.puzzle, result)

  standing.tally(state.records.all().under(id).keys().map(key => effect_on(state, key, replays)))
}

// What would become of a player's record.
pub fn effect_on(state: State, key: RecordKey, replays: Replays) -> Effect {
  claim revising.is_effect(state, key, replays.puzzle, result)

  best = revising.best_of(state.solutions, key, replays)
  Effect { before: state.records.get(key)?.best?.length, after: best?.length }
}

// Of equals, it's the earliest. The keys are in order of member first, so their ids are compared.
fn shortest_without(solutions: Solutions, id: Str, trick: Trick, replays: Replays) -> Shortcut? {
  spec puzzle = replays.puzzle
  claim (result is not none) == promises.is_bypassed(solutions, id, puzzle, trick)
  claim if result is some(found) { is_shortcut(solutions, id, puzzle, trick, found) }
  claim every key: SolutionKey {
    if key.0 == id { does_not_displace(solutions, key, puzzle, trick, result) }
  }

  var shortest: Shortcut? = none
  keys = solutions.all().under(id).keys()
  for done, key in keys {
    invariant if shortest is some(found) { is_shortcut(solutions, id, puzzle, trick, found) }
    invariant every earlier in keys[..done] {
      does_not_displace(solutions, earlier, puzzle, trick, shortest)
    }

    solution = solutions.get(key) else panic("a solution is never removed")
    win = replays.win_of(solution.moves) else continue
    if win.tricks.has(trick) { continue }
    if shortest is not some(held) or (win.length, key.2) < (held.length, held.key.2) {
      shortest = Shortcut { trick, key, moves: solution.moves, length: win.length }
    }
  }

  shortest
}

spec fn is_shortcut(
  solutions: Solutions,
  id: Str,
  puzzle: Puzzle,
  trick: Trick,
  found: Shortcut,
) -> Bool {
  (found.key.0, found.trick) == (id, trick)
    and solutions.row(found.key)?.moves == found.moves
    and game.win_of(puzzle, found.moves) is some(win)
    and win.length == found.length
    and not win.tricks.has(trick)
}

// If this solution wins without the trick, it's no shorter than `shortest`, nor as short and
// earlier.
spec fn does_not_displace(
  solutions: Solutions,
  key: SolutionKey,
  puzzle: Puzzle,
  trick: Trick,
  shortest: Shortcut?,
) -> Bool {
  solution = solutions.row(key) else return true
  win = game.win_of(puzzle, solution.moves) else return true
  win.tricks.has(trick)
    or (shortest is some(held)
      and (held.length < win.length or (held.length == win.length and held.key.2 <= key.2)))
}

// Proves that publishing does what a preview said, if nothing changes in between. Nothing calls
// this.
pub fn publishing_keeps_to_the_preview(
  edit state: State,
  key: SolutionKey,
  member: Text,
  now: Moment,
) -> ProofOnly<Bool> fails nothing {
  claim result

  id = key.0
  trial = state.trials.get(id) else return proof_only(true)
  was = state.levels.get(id) else return proof_only(true)
  seen = preview(state, id, trial.design)
  effect = effect_on(state, (id, member), Replays.on_demand(trial.design.puzzle))
  is_clear = seen.shortcuts.is_empty() and seen.problems.is_empty()
  has_credit = state.records.has((id, member))

  ahead = staging.replays_for(state, id, trial.number)
  level = staging.publish(edit state, key, trial.number, ahead, now) catch _ {
    return proof_only(not is_clear)
  }

  if level.revision == was.revision { return proof_only(is_clear) }
  has_tally = state.revisions.get((id, level.revision))?.tally == seen.tally
  has_effect = not has_credit or state.effects.get((id, level.revision, member)) == effect
  proof_only(is_clear and has_tally and has_effect)
}
