// What's true of the stored data after every change. `State.rules` has each route prove it.
import ./game { Moves, Trick }
import ./puzzle { Puzzle }
import ./standing { Effect, Standing, Tally }
import ./state { Best, Level, Levels, Pack, RecordKey, Solution, SolutionKey, Solutions, State }
import ./teaching

// A change keeps each promise that held before it, whether or not the others did. A new promise
// goes here and in `a_new_server_keeps_them`. The prover is slow on the five together, so a
// function that claims this may end with a step that repeats its hardest one.
pub spec fn are_kept(before: State, after: State) -> Bool {
  (not history_is_right(before) or history_is_right(after))
    and (not claims_are_true(before) or claims_are_true(after))
    and (not claims_are_whole(before) or claims_are_whole(after))
    and (not records_are_right(before) or records_are_right(after))
    and (not packs_are_in_order(before) or packs_are_in_order(after))
}

pub proof fn a_new_server_keeps_them() {
  claim history_is_right(State {})
  claim claims_are_true(State {})
  claim claims_are_whole(State {})
  claim records_are_right(State {})
  claim packs_are_in_order(State {})
}

// Each level has every revision from the first to its newest, which has the level's own puzzle.
// A solution that was played on a revision wins it, in the length and with the tricks on file.
pub spec fn history_is_right(state: State) -> Bool {
  revisions_are_numbered(state) and newest_revisions_are_live(state) and solutions_won(state)
}

spec fn revisions_are_numbered(state: State) -> Bool {
  every key: (Text, Int) {
    (state.revisions.row(key) is not none)
      == (state.levels.row(key.0) is some(level) and 1 <= key.1 <= level.revision)
  }
}

spec fn newest_revisions_are_live(state: State) -> Bool {
  every id: Text {
    if state.levels.row(id) is some(level) {
      state.revisions.row((id, level.revision))?.puzzle == level.design.puzzle
    }
  }
}

spec fn solutions_won(state: State) -> Bool {
  every key: SolutionKey {
    if state.solutions.row(key) is some(solution) {
      if solution.revision is some(number) {
        state.revisions.row((key.0, number)) is some(played)
          and game.win_of(played.puzzle, solution.moves) == solution.win
      }
    }
  }
}

// No level claims to require a trick that its own solution, or any other, wins without.
pub spec fn claims_are_true(state: State) -> Bool {
  own_solutions_agree(state) and submitted_solutions_agree(state)
}

spec fn own_solutions_agree(state: State) -> Bool {
  every id: Text {
    if state.levels.row(id) is some(level) {
      every trick in level.requires { level.design.win.tricks.has(trick) }
    }
  }
}

spec fn submitted_solutions_agree(state: State) -> Bool {
  every key: SolutionKey {
    if state.solutions.row(key) is some(solution) {
      state.levels.row(key.0) is some(level)
        and needs_all(level.design.puzzle, solution.moves, level.requires)
    }
  }
}

// These moves either don't win, or use each of the tricks.
pub spec fn needs_all(puzzle: Puzzle, moves: Moves, tricks: [Trick]) -> Bool {
  opaque
  if game.win_of(puzzle, moves) is some(win) {
    every trick in tricks { win.tricks.has(trick) }
  } else {
    true
  }
}

// A level requires only tricks that its design intends, and drops one only if a stored solution
// wins without it.
pub spec fn claims_are_whole(state: State) -> Bool {
  every id: Text {
    if state.levels.row(id) is some(level) {
      (every trick in level.requires { level.design.intended.has(trick) })
        and every trick in level.design.intended {
          level.requires.has(trick) or is_bypassed(state.solutions, id, level.design.puzzle, trick)
        }
    }
  }
}

pub spec fn is_bypassed(solutions: Solutions, id: Str, puzzle: Puzzle, trick: Trick) -> Bool {
  any key: SolutionKey {
    key.0 == id
      and solutions.row(key) is some(solution)
      and game.win_of(puzzle, solution.moves) is some(win)
      and not win.tricks.has(trick)
  }
}

// A player has credit for a level just if they've won a released revision of it, and each record
// has its player's best solution to the level as it is now.
pub spec fn records_are_right(state: State) -> Bool {
  only_released_wins_are_ranked(state)
    and everyone_has_credit(state)
    and all_credit_was_earned(state)
    and bests_are_right(state)
}

spec fn only_released_wins_are_ranked(state: State) -> Bool {
  every key: SolutionKey {
    if state.solutions.row(key) is some(solution) and solution.is_ranked {
      solution.revision is some(played) and is_released_at(state.levels.row(key.0), played)
    }
  }
}

pub spec fn is_released_at(stored: Level?, revision: Int) -> Bool {
  stored?.release is some(release) and release.revision <= revision
}

spec fn everyone_has_credit(state: State) -> Bool {
  every key: SolutionKey {
    if state.solutions.row(key) is some(solution) and solution.is_ranked {
      state.records.row((key.0, key.1)) is not none
    }
  }
}

spec fn all_credit_was_earned(state: State) -> Bool {
  every key: RecordKey {
    if state.records.row(key) is some(record) {
      any id: Text {
        state.solutions.row((key.0, key.1, id)) is some(solution)
          and solution.is_ranked
          and solution.revision == record.completed.revision
      }
    }
  }
}

spec fn bests_are_right(state: State) -> Bool {
  every key: RecordKey {
    if state.records.row(key) is some(record) {
      state.levels.row(key.0) is some(level)
        and is_best(state.solutions, key, level.design.puzzle, record.best)
    }
  }
}

// `best` is one of the player's ranked solutions and wins in that many moves, and none of the
// others wins in fewer. It's none only if none of them wins.
pub spec fn is_best(solutions: Solutions, key: RecordKey, puzzle: Puzzle, best: Best?) -> Bool {
  (if best is some(held) {
    ranked_length(solutions.row((key.0, key.1, held.solution_id)), puzzle) == held.length
  } else {
    true
  })
    and every id: Text {
      is_no_better(ranked_length(solutions.row((key.0, key.1, id)), puzzle), best)
    }
}

pub spec fn is_no_better(length: Int?, best: Best?) -> Bool {
  if length is some(moves) { best is some(held) and held.length <= moves } else { true }
}

// How many moves a solution takes to win, if it's ranked and it wins.
pub spec fn ranked_length(stored: Solution?, puzzle: Puzzle) -> Int? {
  if stored is some(solution) and solution.is_ranked {
    game.win_of(puzzle, solution.moves)?.length
  } else {
    none
  }
}

// A change makes at most one revision. That lists each player who has credit for the level, with
// the length of their record before and after, and its tally counts them. Nothing else is listed.
pub spec fn revisions_are_reported(before: State, after: State) -> Bool {
  effects_are_listed(before, after) and every key: (Text, Int) {
    if is_new_revision(before, after, key) and after.revisions.row(key) is some(revision) {
      counts_new_effects(revision.tally, before, after)
        and every other: (Text, Int) { other == key or not is_new_revision(before, after, other) }
    }
  }
}

spec fn is_new_revision(before: State, after: State, key: (Text, Int)) -> Bool {
  before.revisions.row(key) is none and after.revisions.row(key) is not none
}

spec fn effects_are_listed(before: State, after: State) -> Bool {
  every key: (Text, Int, Text) {
    is_listed_if(before, after, key, is_new_revision(before, after, (key.0, key.1)))
  }
}

// If the row is due and its player had credit, it's new and says what became of their record.
// Otherwise it's as it was.
pub spec fn is_listed_if(
  before: State,
  after: State,
  key: (Text, Int, Text),
  is_due: Bool,
) -> Bool {
  if is_due and before.records.row((key.0, key.2)) is some(was) {
    before.effects.row(key) is none
      and after.effects.row(key) is some(effect)
      and effect.before == was.best?.length
      and effect.after == after.records.row((key.0, key.2))?.best?.length
  } else {
    after.effects.row(key) == before.effects.row(key)
  }
}

pub spec fn counts_new_effects(tally: Tally, before: State, after: State) -> Bool {
  every standing: Standing { tally.of(standing) == added_with(standing, before, after) }
}

// How many more rows have this standing.
pub spec fn added_with(standing: Standing, before: State, after: State) -> Int? {
  after.effects.sum_change(before.effects, effect => if effect.standing() == standing {
    1
  } else {
    0
  })
}

// A level's design changes only for a request that arrived after the last one accepted for it, and
// the level never forgets one for an earlier one.
pub spec fn designs_follow_arrivals(before: State, after: State) -> Bool {
  every id: Text {
    if after.last_accepted.row(id) == before.last_accepted.row(id) {
      after.levels.row(id)?.design == before.levels.row(id)?.design
    } else {
      after.last_accepted.row(id) is some(later)
        and (before.last_accepted.row(id) is not some(earlier) or earlier < later)
    }
  }
}

// A change touched only trials, solutions and the tricks that levels require. privacy.stet shows
// that players can't see the first two, and `claims_are_whole` that it takes a disproof to change
// the third.
pub spec fn is_unseen_but_for_claims(before: State, after: State) -> Bool {
  identical(after, State {
    ..before,
    trials: after.trials,
    trial_counts: after.trial_counts,
    solutions: after.solutions,
    levels: after.levels,
  })
    and every id: Text {
      match (before.levels.row(id), after.levels.row(id)) {
        (some(was), some(now)) => now == Level { ..was, requires: now.requires }
          and every trick in now.requires { was.requires.has(trick) }
        (was, now) => was is none and now is none
      }
    }
}

pub spec fn packs_are_in_order(state: State) -> Bool {
  every id: Text { is_sound_pack(state.levels, id, state.packs.row(id)) }
}

// If the pack is released, so are its levels, and they introduce its tricks in order.
pub spec fn is_sound_pack(levels: Levels, id: Str, stored: Pack?) -> Bool {
  if stored is some(pack) and pack.is_released {
    (every level_id in pack.levels { pack_of(levels.row(level_id)) == id })
      and teaching.is_in_order(pack.syllabus, uses_in(levels, pack))
  } else {
    true
  }
}

// The packs stay in order if each is either sound now, or unchanged and has kept its levels.
pub proof fn packs_stay_in_order(before: State, after: State) {
  claim if packs_are_in_order(before) and every id: Text {
    is_sound_pack(after.levels, id, after.packs.row(id))
      or (identical(after.packs.row(id), before.packs.row(id))
        and keeps_levels_of(before.levels, after.levels, id))
  } {
    packs_are_in_order(after)
  }
}

spec fn keeps_levels_of(before: Levels, after: Levels, pack_id: Str) -> Bool {
  every id: Text {
    if pack_of(before.row(id)) == pack_id {
      pack_of(after.row(id)) == pack_id and uses_of(after.row(id)) == uses_of(before.row(id))
    }
  }
}

pub spec fn pack_of(stored: Level?) -> Text? { stored?.release?.pack }

pub spec fn uses_in(levels: Levels, pack: Pack) -> [List<Trick>] {
  pack.levels.map(id => uses_of(levels.row(id)))
}

pub spec fn uses_of(stored: Level?) -> List<Trick> {
  if stored is some(level) { level.design.win.tricks } else { [] }
}
