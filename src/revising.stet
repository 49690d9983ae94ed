// Saving a level's design, which replays every solution that was ever submitted for it.
import error
import ./design { Design }
import ./game { Moves, Trick }
import ./pack_order
import ./promises
import ./puzzle { Puzzle }
import ./releasing
import ./replays { Replays }
import ./standing { Effect, Standing, Tally }
import ./state {
  beats, Best, Level, Record, RecordKey, Revision, Solution, SolutionKey, Solutions, State,
}

// `key` names the level, and is where the designer's solution is filed, so that later revisions
// replay it too. Saving the current design again makes no new revision.
pub fn save(
  edit state: State,
  key: SolutionKey,
  new: Design,
  replays: Replays,
  now: Moment,
) -> Level {
  require replays.puzzle == new.puzzle

  // Other writers aren't kept waiting for a replay that's been made already.
  claim before game.replay(_, moves) { not replays.has(moves) }

  claim if succeeds { promises.are_kept(old state, state) }
  claim if succeeds { promises.revisions_are_reported(old state, state) }

  // The level has the design that was sent.
  claim if succeeds { result.design == new and state.levels.row(key.0) == result }

  // Only a changed design makes a revision, and its solution is filed for later ones to replay.
  claim if succeeds {
    if (old state).levels.row(key.0)?.design == new {
      identical(state, old state)
    } else {
      result.revision == ((old state).levels.row(key.0)?.revision else 0) + 1
        and state.solutions.row(key) is some(filed)
        and filed.moves == new.solution
        and not filed.is_ranked
    }
  }

  claim if succeeds { keeps_pack_flawless(old state, state, key.0) }

  // A draft is refused only for a shortcut.
  claim if (old state).levels.row(key.0)?.release is none {
    succeeds == has_no_shortcut(old state, key.0, new)
  }

  // A released level is also refused for a new problem in its pack, and for nothing else.
  claim succeeds
    == (has_no_shortcut(old state, key.0, new)
      and ((old state).levels.row(key.0)?.design == new
        or pack_order.problems_added(old state, key.0, new).is_empty()))

  // A revision says truly what became of each record, and its tally counts them.
  claim if succeeds and (old state).levels.row(key.0)?.design != new {
    every member: Text {
      if (old state).records.row((key.0, member)) is not none {
        state.effects.row((key.0, result.revision, member)) is some(effect)
          and is_effect(old state, (key.0, member), new.puzzle, effect)
      }
    }
  }

  claim if succeeds and (old state).levels.row(key.0)?.design != new {
    state.revisions.row((key.0, result.revision)) is some(made)
      and is_tally(old state, key.0, new.puzzle, made.tally)
  }

  id = key.0
  refuse_shortcuts(state, id, new, replays)
  current = state.levels.get(id)
  if current is some(same) and same.design == new { return same }

  revision = (current?.revision else 0) + 1
  level = Level { design: new, revision, requires: new.intended, release: current?.release }
  replace_level(edit state, id, level)
  state.solutions.insert(key, Solution {
    moves: new.solution,
    revision,
    win: new.win,
    is_ranked: false,
  })

  // The designer's solution isn't ranked, so it makes no difference to anyone's record.
  spec filed = state
  prove every player: RecordKey {
    every effect: Effect {
      is_effect(filed, player, new.puzzle, effect)
        == is_effect(old state, player, new.puzzle, effect)
    }
  }

  tally = rank_again(edit state, id, revision, replays)
  state.revisions.insert((id, revision), Revision { puzzle: new.puzzle, at: now, tally })
  prove if promises.claims_are_whole(old state) { promises.claims_are_whole(state) }
  level
}

// Fails if the level is released, and this gives its pack a new problem.
fn replace_level(edit state: State, id: Str, level: Level) {
  proved require level.release == state.levels.row(id)?.release
  proved require level.requires == level.design.intended
  claim identical(state, State { ..old state, levels: state.levels })
  claim if level.release is none { succeeds }
  claim succeeds == pack_order.problems_added(old state, id, level.design).is_empty()
  claim if succeeds { keeps_pack_flawless(old state, state, id) }
  claim if succeeds {
    state.levels.differs_only_at((old state).levels, id)
      and identical(state.levels.row(id), some(level))
  }

  claim if succeeds and promises.packs_are_in_order(old state) {
    promises.packs_are_in_order(state)
  }

  pack_order.refuse_any(pack_order.problems_added(state, id, level.design))
  state.levels.put(id, level)

  prove if level.release is some(release) and state.packs.row(release.pack) is some(pack) {
    checked = pack_order.lessons_with(old state, pack, id, level.design)
    checked == pack_order.lessons_in(state, pack)
      and checked.map(lesson => lesson.uses) == promises.uses_in(state.levels, pack)
  }

  prove if promises.packs_are_in_order(old state) { promises.packs_are_in_order(state) } by {
    prove every pack_id: Text {
      promises.is_sound_pack(state.levels, pack_id, state.packs.row(pack_id))
    }
  }
}

// If the level's released pack had none of the four flaws, it still has none. So only a shortcut
// can give it a lesson that players may skip.
spec fn keeps_pack_flawless(before: State, after: State, id: Str) -> Bool {
  release = before.levels.row(id)?.release else return true
  pack = before.packs.row(release.pack) else return true
  not pack_order.is_flawless(before, pack) or pack_order.is_flawless(after, pack)
}

pub spec fn has_no_shortcut(state: State, id: Str, new: Design) -> Bool {
  every key: SolutionKey {
    if key.0 == id and state.solutions.row(key) is some(solution) {
      promises.needs_all(new.puzzle, solution.moves, new.intended)
    }
  }
}

// `effect` has the length of the player's record, and of their best solution on this puzzle.
pub spec fn is_effect(state: State, key: RecordKey, puzzle: Puzzle, effect: Effect) -> Bool {
  effect.before == state.records.row(key)?.best?.length and any best: Best? {
    promises.is_best(state.solutions, key, puzzle, best) and effect.after == best?.length
  }
}

// `tally` counts the level's players by what this puzzle would do to their records.
pub spec fn is_tally(state: State, id: Str, puzzle: Puzzle, tally: Tally) -> Bool {
  every wanted: Standing {
    tally.of(wanted)
      == state.records.all().under(id).keys().count(key => has_standing(state, key, puzzle, wanted))
  }
}

pub spec fn has_standing(state: State, key: RecordKey, puzzle: Puzzle, wanted: Standing) -> Bool {
  any effect: Effect {
    is_effect(state, key, puzzle, effect) and effect.standing() == wanted
  }
}

fn refuse_shortcuts(state: State, id: Str, new: Design, replays: Replays) {
  proved require replays.puzzle == new.puzzle
  claim succeeds == has_no_shortcut(state, id, new)

  keys = state.solutions.all().under(id).keys()
  for done, key in keys {
    invariant every earlier in keys[..done] {
      state.solutions.row(earlier) is some(solution)
        and promises.needs_all(new.puzzle, solution.moves, new.intended)
    }

    solution = state.solutions.get(key) else panic("a solution is never removed")
    if first_bypassed(new.intended, solution.moves, replays) is some(bypassed) {
      fail error.conflict("A submitted solution wins without {bypassed}.", code: "shortcut")
    }
  }
}

fn first_bypassed(tricks: [Trick], moves: Moves, replays: Replays) -> Trick? {
  claim (result is none) == promises.needs_all(replays.puzzle, moves, tricks)

  win = replays.win_of(moves)
  tricks.first_where(trick => game.does_without(win, trick))
}

// Finds each player's best solution on the revised puzzle, and notes what became of their record.
fn rank_again(edit state: State, id: Str, revision: Int, replays: Replays) -> Tally {
  claim identical(state, State { ..old state, records: state.records, effects: state.effects })
  claim every key: RecordKey {
    is_ranked_again(old state, state, key, key.0 == id, replays.puzzle)
  }

  claim every key: (Text, Int, Text) {
    promises.is_listed_if(old state, state, key, key.0 == id and key.1 == revision)
  }

  claim promises.counts_new_effects(result, old state, state)
  claim is_tally(old state, id, replays.puzzle, result)

  var effects = List<Effect>()
  keys = state.records.all().under(id).keys()
  for done, key in keys {
    invariant identical(state, State {
      ..old state,
      records: state.records,
      effects: state.effects,
    })

    invariant every other: RecordKey {
      is_ranked_again(old state, state, other, keys[..done].has(other), replays.puzzle)
    }

    invariant every other: (Text, Int, Text) {
      promises.is_listed_if(
        old state,
        state,
        other,
        other.1 == revision and keys[..done].has((other.0, other.2)),
      )
    }

    invariant every wanted: Standing {
      effects.count(effect => effect.standing() == wanted)
        == promises.added_with(wanted, old state, state)
    }

    invariant every wanted: Standing {
      effects.count(effect => effect.standing() == wanted)
        == keys[..done].count(other => has_standing(old state, other, replays.puzzle, wanted))
    }

    record = state.records.get(key) else panic("a record is never removed")
    best = best_of(state.solutions, key, replays)
    effect = Effect { before: record.best?.length, after: best?.length }
    if best != record.best { state.records.put(key, Record { ..record, best }) }
    state.effects.insert((id, revision, key.1), effect)
    effects.push(effect)
  }

  standing.tally(effects)
}

// The record is still there with its credit. It's right for `puzzle` if it's due, and otherwise
// unchanged.
spec fn is_ranked_again(
  before: State,
  after: State,
  key: RecordKey,
  is_due: Bool,
  puzzle: Puzzle,
) -> Bool {
  match (before.records.row(key), after.records.row(key)) {
    (some(was), some(now)) => now.completed == was.completed
      and if is_due {
        promises.is_best(before.solutions, key, puzzle, now.best)
      } else {
        now == was
      }
    (was, now) => was is none and now is none
  }
}

pub fn best_of(solutions: Solutions, player: RecordKey, replays: Replays) -> Best? {
  spec puzzle = replays.puzzle
  claim promises.is_best(solutions, player, puzzle, result)

  var best: Best? = none
  keys = solutions.all().under(player).keys()
  for done, key in keys {
    invariant if best is some(held) {
      promises.ranked_length(solutions.row((player.0, player.1, held.solution_id)), puzzle)
        == held.length
    }

    invariant every earlier in keys[..done] {
      promises.is_no_better(promises.ranked_length(solutions.row(earlier), puzzle), best)
    }

    solution = solutions.get(key) else panic("a solution is never removed")
    if not solution.is_ranked { continue }
    win = replays.win_of(solution.moves) else continue
    if beats(win, best) { best = Best { solution_id: key.2, length: win.length } }
  }

  best
}
