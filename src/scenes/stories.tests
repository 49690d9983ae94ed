// The whole server, compared with the plain model in src/model.tests.
import server/scenarios
import /src/main { with_server }
import /src/model { Action, Sketch }

with scenarios

type Actions = List<Action> where it.size <= 20

// Both levels are drafted, and so are two packs that could be released now.
const opening: List<Action> = [
  :revise(:a, Sketch { beach: :leaky, solution: :waiting, intent: :floating }),
  :revise(:b, Sketch { beach: :hemmed, solution: :circling, intent: :pushing }),
  :draft_pack(:p, :only_a, :anything),
  :draft_pack(:q, :b_then_a, :push_then_float),
]

// A level that requires two tricks is released, and a tester then wins its earlier draft.
const redrawn: List<Action> = [
  :revise(:a, Sketch { beach: :sealed, solution: :strolling, intent: :nothing }),
  :revise(:a, Sketch { beach: :leaky, solution: :strolling, intent: :climbing }),
  :draft_pack(:p, :only_a, :anything),
  :release(:p),
  :solve(:a, :ann, :strolling, back: 1),
]

test "the server agrees with a plain list of what was submitted" (actions: Actions) {
  set_time_limit(5m)
  with_server(() => _ = model.compare(opening + actions))
}

// Plays `count` stories, each on a new server. They begin with each of the `starts` in turn, and go
// on as `story_for` says for their seed. Returns the kinds of outcome that came up, in order.
fn outcomes_of(
  starts: [List<Action>],
  count: Int,
  story_for: fn(u64) -> List<Action>,
) -> List<Text> {
  var seen = Set<Text>()
  for seed in 0..count {
    story = starts[seed % starts.size] + story_for(u64(seed))
    with_server(() => seen.add_all(model.compare(story)))
  }

  seen.keys().sorted()
}

test "the server agrees with the plain list through long stories, which reach every outcome" {
  set_time_limit(5m)
  starts: List<List<Action>> = [
    [],
    opening,
    opening + [:release(:q)],
    opening + [:release(:p)],
    redrawn,
  ]
  seen = outcomes_of(starts, 10, seed => model.long_story(seed, 80))

  expect seen == [
    "a partial shortcut",
    "a shortcut",
    "broken",
    "crash",
    "draft 200",
    "draft 201",
    "draft 409 released",
    "draft 422 unknown_level",
    "late credit",
    "late on a draft",
    "longer",
    "release 200",
    "release 404 not_found",
    "release 409 level_taken",
    "release 409 out_of_order",
    "restored",
    "revise 200",
    "revise 201",
    "revise 409 out_of_order",
    "revise 409 shortcut",
    "revise 422 blocked_move",
    "revise 422 trick_not_used",
    "role 204",
    "role 403 outranked",
    "solve 200",
    "solve 201",
    "solve 404 not_found",
    "solve 422 blocked_move",
    "stands",
    "still_broken",
  ]
}

// The released level's own design is staged and published, and a trial's shortcut then wins it too.
const tried: List<Action> = [
  :release(:p),
  :stage(:a, Sketch { beach: :leaky, solution: :waiting, intent: :floating }),
  :publish(:a, back: 0),
  :stage(:a, Sketch { beach: :hemmed, solution: :waiting, intent: :floating }),
  :try_trial(:a, :ann, :circling, back: 0),
]

test "the server agrees with the plain list through stories with trials, which reach every outcome" {
  set_time_limit(5m)
  starts: List<List<Action>> = [
    [],
    opening + tried,
    opening + [:release(:q)],
    opening + [:release(:q)],
    redrawn,
  ]
  seen = outcomes_of(starts, 10, seed => model.story_with_trials(seed, 50))

  kinds = ["stage", "drop", "try", "publish", "a shortcut from"]
  expect seen.filter(outcome => kinds.any(kind => outcome.starts_with(kind))) == [
    "a shortcut from a trial",
    "drop 204",
    "drop 404 not_found",
    "publish 200",
    "publish 404 not_found",
    "publish 409 out_of_order",
    "publish 409 shortcut",
    "publish 409 stale_trial",
    "published unchanged",
    "stage 200",
    "stage 201",
    "stage 404 not_found",
    "stage 409 not_released",
    "stage 422 blocked_move",
    "stage 422 trick_not_used",
    "try 200",
    "try 201",
    "try 403 forbidden",
    "try 404 not_found",
    "try 409 stale_trial",
    "try 422 blocked_move",
  ]
}

test "the server agrees with the plain list through stories with additions, which reach every outcome" {
  set_time_limit(5m)
  teaching_float: List<Action> = opening + [:draft_pack(:p, :only_a, :only_float), :release(:p)]
  shortcut = Action.solve(:a, :bo, :circling, back: 0)
  loose = Action.revise(:b, Sketch { beach: :sealed, solution: :waiting, intent: :nothing })
  unplanned = Action.revise(:b, Sketch { beach: :sealed, solution: :strolling, intent: :climbing })
  starts: List<List<Action>> = [
    redrawn,
    teaching_float + [shortcut],
    teaching_float + [loose],
    teaching_float + [shortcut, loose],
    teaching_float + [unplanned],
    teaching_float + [:draft_pack(:q, :only_b, :anything), :release(:q)],
  ]
  seen = outcomes_of(starts, 24, seed => model.story_with_additions(seed, 12))

  // With two levels, no pack is ever full.
  expect seen.filter(outcome => outcome.starts_with("add")) == [
    "add 200",
    "add 201",
    "add 404 not_found",
    "add 409 level_taken",
    "add 409 not_released",
    "add 409 out_of_order",
    "add 422 bad_position",
    "add 422 unknown_level",
  ]
}
