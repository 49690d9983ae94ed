// These tests break each rule in `State.rules` on purpose. The routes never do, so nothing else
// would notice if a rule were weakened or removed.
import ./access
import ./design { Draft }
import ./puzzle { Row, Tide }
import ./releasing
import ./replays { Replays }
import ./revising
import ./submitting { Attempt }

fn shove(row: Row) -> Design {
  beach = Puzzle { rows: [row], tide: Tide { period: 3, toward: :up } }
  Design(Draft { title: "Shove", puzzle: beach, solution: "r" })
}

const bay = Pack {
  title: "Bay",
  levels: ["a"],
  syllabus: Syllabus { assumes: [:push], teaches: [] },
}

fn draft_level(edit state: State, key: SolutionKey) {
  drawn = shove("@$.")
  replays = Replays(state.solutions, key.0, drawn.puzzle)
  _ = revising.save(edit state, key, drawn, replays, Moment.epoch())
}

fn solve(edit state: State, member: Str) {
  attempt = Attempt { moves: "r", revision: 1, role: access.player_role }
  _ = submitting.submit(edit state, ("a", member, "1"), attempt, Moment.epoch())
}

// Returns the rule that's broken if `member` makes this edit, once Ann has solved a released level.
// That has a trial. Dee is the designer, and anyone else has `role`.
fn broken_by(member: Str, role: Int = access.tester_role, make_edit: fn(edit State)) -> Text {
  var before = State {}
  draft_level(edit before, ("a", "dee", "0"))
  releasing.save_draft(edit before, "bay", bay)
  releasing.release(edit before, "bay")
  solve(edit before, "ann")
  before.trials.put("a", Trial { number: 1, design: shove("@$.#") })
  before.trial_counts.put("a", 1)

  own_role = if member == "dee" { access.designer_role } else { role }
  broken_from(before, member, own_role, make_edit)
}

fn broken_from(before: State, member: Str, role: Int, make_edit: fn(edit State)) -> Text {
  var after = copy before, tx = saved_state.fake_tx(member, Moment.epoch(), role)
  make_edit(edit after)
  saved_state.run_rules(before, after, edit tx)
  tx.broken_rule.map(broken => "{broken.text()}") else "none"
}

test "only the designer changes a level's design or a pack" {
  expect broken_by(
    "bo",
    state => _ = state.levels.update("a", level => level.design = shove("@$.-")),
  ) == "only the designer changes a level's design"
  expect broken_by("bo", state => state.packs.put("cove", bay))
    == "only the designer changes a pack"
  expect broken_by("dee", state => state.packs.put("cove", bay)) == "none"
}

fn put_trial(edit state: State, number: Int, count: Int) {
  state.trials.put("a", Trial { number, design: shove("@$.-") })
  state.trial_counts.put("a", count)
}

test "only the designer changes a trial" {
  expect broken_by("bo", state => put_trial(edit state, 2, 2))
    == "only the designer changes a trial"
  expect broken_by("bo", state => state.trials.remove("a")) == "only the designer changes a trial"
  expect broken_by("dee", state => state.trials.remove("a")) == "none"
}

test "a trial's number is never reused" {
  rule = "a trial's number is never reused"
  expect broken_by("dee", state => put_trial(edit state, 2, 2)) == "none"
  expect broken_by("dee", state => put_trial(edit state, 1, each(1, 2))) == rule
  expect broken_by("dee", state => put_trial(edit state, 2, 1)) == rule
  expect broken_by("dee", state => state.trial_counts.remove("a")) == rule
}

test "a released pack changes only by gaining levels" {
  was = Pack { ..bay, levels: ["a", "b"], is_released: true }
  var before = State {}
  before.packs.put("bay", was)

  grown = Pack { ..was, levels: ["c", "a", "d", "b", "e"] }
  expect broken_from(before, "dee", access.designer_role, state => state.packs.put("bay", grown))
    == "none"

  rule = "a released pack changes only by gaining levels"
  expect broken_from(before, "dee", access.designer_role, state => state.packs.remove("bay"))
    == rule
  for changed in [
    Pack { ..was, is_released: false },
    Pack { ..grown, title: "Cove" },
    Pack { ..grown, syllabus: Syllabus { assumes: [], teaches: [:push] } },
    Pack { ..was, levels: ["a"] },
    Pack { ..was, levels: ["a", "c", "d"] },
    Pack { ..was, levels: ["b", "a"] },
    Pack { ..was, levels: ["b", "c", "a"] },
  ] {
    expect broken_from(
      before,
      "dee",
      access.designer_role,
      state => state.packs.put("bay", changed),
    ) == rule
  }
}

test "a member submits only their own solutions, and they're kept for good" {
  expect broken_by("bo", state => solve(edit state, "bo")) == "none"
  expect broken_by("bo", state => solve(edit state, "cy"))
    == "a member submits only their own solutions"
  expect broken_by("ann", state => state.solutions.remove(("a", "ann", "1")))
    == "a solution is kept for good"
}

test "a level is released with its pack, and for good" {
  rule = "a level is released with its pack, and for good"
  expect broken_by("dee", state => state.levels.remove("a")) == rule
  release = each<Release?>(none, Release { pack: "bay", revision: 0 })
  expect broken_by("dee", state => _ = state.levels.update("a", level => level.release = release))
    == rule
}

test "a draft level is released only at its newest revision, by a released pack that lists it" {
  (listed, is_released, revision) = (each<Slug>("a", "b"), each(true, false), each(0, 1))
  broken = broken_by("dee", state => {
    draft_level(edit state, ("b", "dee", "2"))
    _ = state.levels.update("b", level => level.release = Release { pack: "cove", revision })
    state.packs.put("cove", Pack { ..bay, levels: [listed], is_released })
  })

  is_fair = listed == "b" and is_released and revision == 1
  expect broken == if is_fair { "none" } else { "a level is released with its pack, and for good" }
}

test "a solution is ranked just if it was played on a released revision" {
  (revision, is_ranked) = (each(0, 1, 2), each(true, false))
  added = Solution { moves: "r", revision, win: shove("@$.").win, is_ranked }
  rule = "a solution is ranked just if it was played on a released revision"
  expect broken_by("bo", state => state.solutions.put(("a", "bo", "2"), added))
    == if is_ranked == (revision == 1) { "none" } else { rule }
}

test "a solution to a trial is never ranked" {
  is_ranked = each(true, false)
  added = Solution { moves: "r", revision: none, trial: 1, win: shove("@$.").win, is_ranked }
  rule = "a solution is ranked just if it was played on a released revision"
  expect broken_by("bo", state => state.solutions.put(("a", "bo", "2"), added))
    == if is_ranked { rule } else { "none" }
}

test "past 300 in a day, a player stores only credit or a disproof" {
  (count, role) = (each(300, 301), each(access.player_role, access.tester_role))
  added = Solution { moves: "r", revision: 1, win: shove("@$.").win, is_ranked: true }
  broken = broken_by("ann", role, state => {
    for i in 0..count { state.solutions.insert(("a", "ann", "extra {i}"), added) }
  })

  rule = "past 300 in a day, a player stores only credit or a disproof"
  expect broken == if count == 301 and role == access.player_role { rule } else { "none" }
}

test "a player never loses credit for a level" {
  rule = "a player never loses credit for a level"
  expect broken_by("dee", state => state.records.remove(("a", "ann"))) == rule
  expect broken_by(
    "dee",
    state => _ = state.records.update(("a", "ann"), record => record.completed.revision = 2),
  ) == rule
  expect broken_by(
    "dee",
    state => _ = state.records.update(("a", "ann"), record => record.best = none),
  ) == "none"
}

test "a level's history never changes" {
  expect broken_by("dee", state => state.revisions.remove(("a", 1)))
    == "a level's history never changes"
}
