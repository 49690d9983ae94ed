// The order in which saves and publishes arrive. Each replays its level's solutions before it makes
// its change, so they may finish in another order.

// A later request has a higher number. They begin again at each start, which no request outlasts.
pub type Arrival = distinct Int
