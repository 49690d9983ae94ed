// The order in which saves and publishes arrive. Each replays its level's solutions before it makes
// its change, so they may finish in another order.
import error
import ./state { State }

// A later request has a higher number. They begin again at each start, which no request outlasts.
pub type Arrival = distinct Int

pub locked port Arrivals = Counter { next }

default Arrivals = Counter {}

pub type Counter { count: Int = 0 }

pub fn Counter.next(edit self) -> Arrival {
  @count += 1
  Arrival(@count)
}

// Call this in the request's own change, so that it supersedes nothing if that's refused.
pub fn accept(edit state: State, level_id: Str, arrival: Arrival) {
  if state.last_accepted.get(level_id) is some(last) and last >= arrival {
    fail error.conflict(
      "A later save or publish of this level was accepted first.",
      code: "superseded",
    )
  }

  state.last_accepted.put(level_id, arrival)
}
