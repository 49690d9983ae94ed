// Taking in a solution from a tester or a player.
import error
import ./access
import ./design
import ./game { does_without, Moves, Trick, Win }
import ./promises
import ./state {
  beats, Best, Completion, Level, Record, RecordKey, Solution, SolutionKey, Solutions, State,
  start_of_day, Trial,
}

const max_solutions_each = 100
const max_solutions_a_day = 300  // state_rules.stet checks this against a 300 of its own.

// Some moves, and the revision that they were played on, which may not be the current one. `role`
// is their sender's, at the time of sending.
pub data Attempt { moves: Moves, revision: Int, role: Int }

// A repeat is `filed_as` the solution that it repeats. `win_now` is how the moves do on the current
// revision. `bypassed` is the tricks that the level claimed to require until now, and `is_record`
// says that the solution is now its player's best.
pub data Receipt {
  filed_as: SolutionKey,
  win: Win,
  win_now: Win?,
  bypassed: List<Trick>,
  is_record: Bool,
}

// Fails unless the moves win the revision that they were played on. A shortcut is kept like any
// other solution, and the level stops claiming the tricks that it does without.
pub fn submit(edit state: State, key: SolutionKey, attempt: Attempt, now: Moment) -> Receipt {
  claim if succeeds { promises.are_kept(old state, state) }

  // Moves that are accepted are on file under their sender. They're ranked, and earn credit, if
  // they were played on a released revision.
  claim if succeeds {
    (result.filed_as.0, result.filed_as.1) == (key.0, key.1)
      and state.solutions.row(result.filed_as) is some(filed)
      and filed.moves == attempt.moves
      and filed.is_ranked
        == promises.is_released_at((old state).levels.row(key.0), attempt.revision)
  }

  claim if succeeds
      and promises.records_are_right(old state)
      and state.levels.row(key.0)?.release is some(release)
      and attempt.revision >= release.revision {
    state.records.row((key.0, key.1)) is not none
  }

  claim if must_accept(old state, (key.0, key.1), attempt, now) { succeeds }

  (id, member, solution_id) = key
  Attempt { moves, revision, role } = attempt
  level = error.found(state.levels.get(id))
  win = design.winning(error.found(state.revisions.get((id, revision))).puzzle, moves)
  win_now = game.win_of(level.design.puzzle, moves)
  is_ranked = level.release is some(release) and revision >= release.revision
  if find_repeat(state.solutions, (id, member), moves, is_ranked) is some(filed_as) {
    return Receipt { filed_as, win, win_now, bypassed: [], is_record: false }
  }

  was = state.records.get((id, member))
  var record = was else Record { completed: Completion { at: now, revision }, best: none }
  if win_now is some(current) and beats(current, record.best) {
    record.best = Best { solution_id, length: current.length }
  }

  earns_credit = is_ranked and was is none
  is_record = is_ranked and record.best != was?.best
  bypassed = bypassed_by(win_now, level.requires)

  // No limit keeps out credit, or a shortcut that disproves the level's claim.
  if access.has_limits(role) and not earns_credit and bypassed.is_empty() {
    check_limits(state, (id, member), is_record, now)
  }

  keep(edit state, key, Solution { moves, revision, win, is_ranked }, level, bypassed)
  if earns_credit or is_record { state.records.put((id, member), record) }
  prove if promises.records_are_right(old state) { promises.records_are_right(state) }
  Receipt { filed_as: key, win, win_now, bypassed, is_record }
}

// Fails unless the moves win the trial. As on a draft, they're a repeat of any that aren't ranked.
pub fn submit_to_trial(edit state: State, key: SolutionKey, trial: Trial, moves: Moves) -> Receipt {
  claim if succeeds { promises.are_kept(old state, state) }

  // No limit refuses a win, and it's on file under its sender.
  claim if (old state).levels.row(key.0) is not none {
    succeeds == (game.win_of(trial.design.puzzle, moves) is not none)
  }

  claim if succeeds {
    (result.filed_as.0, result.filed_as.1) == (key.0, key.1)
      and state.solutions.row(result.filed_as) is some(filed)
      and filed.moves == moves
      and not filed.is_ranked
  }

  claim if succeeds { promises.is_unseen_but_for_claims(old state, state) }

  win = design.winning(trial.design.puzzle, moves)
  if find_repeat(state.solutions, (key.0, key.1), moves, is_ranked: false) is some(filed_as) {
    win_now = game.win_of(error.found(state.levels.get(key.0)).design.puzzle, moves)
    return Receipt { filed_as, win, win_now, bypassed: [], is_record: false }
  }

  file_for_trial(edit state, key, trial.number, moves, win)
}

// Files a win on a trial, which earns nothing. It counts against the level's claims like any other.
pub fn file_for_trial(
  edit state: State,
  key: SolutionKey,
  trial: Int,
  moves: Moves,
  win: Win,
) -> Receipt {
  claim if succeeds { promises.are_kept(old state, state) }

  level = error.found(state.levels.get(key.0))
  win_now = game.win_of(level.design.puzzle, moves)
  bypassed = bypassed_by(win_now, level.requires)
  solution = Solution { moves, revision: none, trial, win, is_ranked: false }
  keep(edit state, key, solution, level, bypassed)
  prove if promises.records_are_right(old state) { promises.records_are_right(state) }
  Receipt { filed_as: key, win, win_now, bypassed, is_record: false }
}

// Stores a solution, and withdraws its level's claims to the tricks that it has `bypassed`.
fn keep(edit state: State, key: SolutionKey, solution: Solution, level: Level, bypassed: [Trick]) {
  proved require identical(state.levels.row(key.0), some(level))
  proved require every trick: Trick {
    bypassed.has(trick)
      == (level.requires.has(trick)
        and does_without(game.win_of(level.design.puzzle, solution.moves), trick))
  }

  // This can't claim `are_kept`, since a ranked solution's record is left to the caller.
  claim if promises.claims_are_true(old state) { promises.claims_are_true(state) }
  claim if promises.claims_are_whole(old state) { promises.claims_are_whole(state) }
  claim if promises.packs_are_in_order(old state) { promises.packs_are_in_order(state) }

  id = key.0
  state.solutions.insert(key, solution)
  if not bypassed.is_empty() { state.levels.put(id, withdrawn(level, bypassed)) }

  // The new solution is the evidence against each trick that's withdrawn.
  prove every trick in bypassed {
    promises.is_bypassed(state.solutions, id, level.design.puzzle, trick)
  }

  proof promises.packs_stay_in_order(old state, state)
}

// A new record is let past the quota, but not the daily limit.
fn check_limits(state: State, player: RecordKey, is_record: Bool, now: Moment) {
  if not is_record and state.solutions.count_under(player) >= max_solutions_each {
    fail error.conflict("You have too many solutions to this level.", code: "too_many_solutions")
  }

  if state.stored_today(player.1, now) >= max_solutions_a_day {
    refusal = error.new(429, "You've stored too many solutions today.", code: "daily_limit")
    fail error.with_retry_after(refusal, start_of_day(now) + 24h - now)
  }
}

// The moves win the revision that they were played on. Their sender is a tester or the designer, or
// they disprove one of the level's claims, or earn credit. Or else the sender has stored fewer than
// 300 today, and has fewer than 100 for the level or is beating their record.
spec fn must_accept(state: State, sender: RecordKey, attempt: Attempt, now: Moment) -> Bool {
  level = state.levels.row(sender.0) else return false
  played = state.revisions.row((sender.0, attempt.revision)) else return false
  if game.win_of(played.puzzle, attempt.moves) is none { return false }
  if attempt.role >= 1 { return true }
  if not promises.needs_all(level.design.puzzle, attempt.moves, level.requires) { return true }
  is_ranked = promises.is_released_at(level, attempt.revision)
  record = state.records.row(sender)
  if is_ranked and record is none { return true }
  if (state.daily_counts.row((sender.1, now.round_down(24h))) else 0) >= 300 { return false }
  length = game.win_of(level.design.puzzle, attempt.moves)?.length
  state.solutions.count_in(:under(sender)) < 100
    or (is_ranked and not promises.is_no_better(length, record?.best))
}

pub fn bypassed_by(win: Win?, requires: [Trick]) -> List<Trick> {
  claim every trick: Trick {
    result.has(trick) == (requires.has(trick) and win is some(won) and not won.tricks.has(trick))
  }

  requires.filter(trick => does_without(win, trick))
}

fn withdrawn(level: Level, bypassed: [Trick]) -> Level {
  claim result == Level { ..level, requires: result.requires }
  claim every trick: Trick {
    result.requires.has(trick) == (level.requires.has(trick) and not bypassed.has(trick))
  }

  Level { ..level, requires: level.requires.filter(trick => not bypassed.has(trick)) }
}

fn find_repeat(
  solutions: Solutions,
  player: RecordKey,
  moves: Moves,
  is_ranked: Bool,
) -> SolutionKey? {
  claim if result is some(key) {
    (key.0, key.1) == player
      and solutions.row(key) is some(same)
      and same.moves == moves
      and same.is_ranked == is_ranked
  }

  // A tester may have any number of these, so they're read in place.
  for row in solutions.all().under(player) {
    if row.read(earlier => earlier.moves == moves and earlier.is_ranked == is_ranked) {
      return row.key()
    }
  }

  none
}
