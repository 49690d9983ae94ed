// What saving a design would do to its level, worked out without changing anything.
import ./design { Design }
import ./game { Moves, Trick }
import ./releasing
import ./replays { Replays }
import ./revising
import ./standing { Effect, Tally }
import ./state { Record, RecordKey, SolutionKey, Solutions, State }
import ./teaching { Problem }

// A stored solution that wins in `length` moves without the trick.
pub data Shortcut { trick: Trick, key: SolutionKey, moves: Moves, length: Int }

pub data Preview { tally: Tally, shortcuts: List<Shortcut>, problems: List<Problem> }

pub fn preview(state: State, id: Str, new: Design) -> Preview {
  replays = Replays(state.solutions, id, new.puzzle)
  Preview {
    tally: tally_of(state, id, replays),
    shortcuts: new.intended.filter_map(
      trick => shortest_without(state.solutions, id, trick, replays)
    ),
    problems: releasing.problems_added(state, id, new),
  }
}

fn tally_of(state: State, id: Str, replays: Replays) -> Tally {
  standing.tally(state.records.all().under(id).keys().map(key => {
    record = state.records.get(key) else panic("a record is never removed")
    effect_on(state.solutions, key, record, replays)
  }))
}

// What would become of a player's record.
pub fn effect_on(solutions: Solutions, key: RecordKey, record: Record, replays: Replays) -> Effect {
  Effect { before: record.best?.length, after: revising.best_of(solutions, key, replays)?.length }
}

// Of equals, it's the earliest. The keys are in order of member first, so their ids are compared.
fn shortest_without(solutions: Solutions, id: Str, trick: Trick, replays: Replays) -> Shortcut? {
  var shortest: Shortcut? = none
  for key in solutions.all().under(id).keys() {
    solution = solutions.get(key) else panic("a solution is never removed")
    win = replays.win_of(solution.moves) else continue
    if win.tricks.has(trick) { continue }
    if shortest is not some(held) or (win.length, key.2) < (held.length, held.key.2) {
      shortest = Shortcut { trick, key, moves: solution.moves, length: win.length }
    }
  }

  shortest
}
