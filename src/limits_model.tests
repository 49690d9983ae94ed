// A plain model of the quota and the daily limit, which the stories in model.tests are too short to
// reach. It keeps a list of what was stored, and calls none of the server's code.
import random
import server/scenarios { kill, move_clock, start }
import ./helpers {
  around, log_in, refusal, release_steps, sign_up, submit, until_midnight, waits_then_push,
}

const names = ["dee", "ann", "bo"]
const level_ids = ["a", "b", "c", "d", "drift"]

data Entry { by: Text, level: Text, moves: Text, length: Int, day: Int }
data Model { entries: List<Entry> = [], players: List<Text> = ["ann", "bo"] }

// Returns the server's answer to this win, and why.
fn Model.send(edit self, sent: Entry) -> (Text, Text) {
  earlier = @entries.filter(it => it.by == sent.by and it.level == sent.level)
  if earlier.any(it => it.moves == sent.moves) { return ("200", "a repeat") }

  is_over_quota = earlier.size >= 100
  is_over_today = @entries.count(it => it.by == sent.by and it.day == sent.day) >= 300
  reason: Text = if not @players.any(name => name == sent.by) {
    "no limits"
  } else if earlier.is_empty() {
    "credit"
  } else if sent.moves == around and not @entries.any(it => it.moves == around) {
    "a disproof"
  } else if is_over_quota and earlier.any(it => it.length <= sent.length) {
    return ("409 too_many_solutions", if is_over_today { "both limits" } else { "the quota" })
  } else if is_over_today {
    return ("429 daily_limit", "the daily limit")
  } else {
    "within the limits"
  }

  @entries.push(sent)
  ("201", if is_over_today { "{reason} past 300" } else { reason })
}

// Sends runs of wins that get shorter, between changes of role, crashes and midnights. Returns the
// reasons that came up.
pub fn compare(seed: u64, run_count: Int) -> Set<Text> {
  clients = [log_in("dee"), sign_up("ann"), sign_up("bo")]
  release_steps(clients[0])
  var rng = random.new(seed), model = Model {}, day = 0, seen = Set<Text>()
  for run in 0..run_count {
    match rng.below(12) {
      0 => {
        move_clock(until_midnight())
        day += 1
      }
      1 => {
        kill()
        start([])
      }
      2 | 3 => {
        expect clients[0].put("/testers/ann", "").status() == 204
        model.players = ["bo"]
      }
      4..=7 => {
        expect clients[0].delete("/testers/ann").status() == 204
        model.players = ["ann", "bo"]
      }
      else => {}
    }

    // Most runs are Ann's, and the levels come in gradually, so that she reaches some past 300.
    sender = [0, 1, 1, 1, 1, 1, 1, 2][rng.below(8)]
    level = level_ids[rng.below(min(2 + run / 3, level_ids.size))]
    shortest = 3 + rng.below(400)
    for size in reverse shortest..shortest + [5, 60, 120][rng.below(3)] {
      (moves, length) = if level != "drift" {
        (waits_then_push(size), size)
      } else if size == shortest {
        ("{around}", 8)
      } else {
        ("w".repeat(size), 3)
      }

      (expected, reason) = model.send(Entry { by: names[sender], level, moves, length, day })
      reply = submit(clients[sender], level, moves)
      expect (if reply.status() < 400 { "{reply.status()}" } else { refusal(reply) }) == expected
      seen.add(reason)
    }
  }

  seen
}
