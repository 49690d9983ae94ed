// The rules that `State.rules` holds every change to. Each is checked as the server runs. One with
// a `proved require` is also proved of every route.
import server/saved_state { Tx }
import ./access
import ./state { Level, State }

// A proof doesn't know which role a staff route's caller has, so these three are only guarded.
pub fn only_the_designer_designs(before: State, after: State, edit tx: Tx) {
  by_designer = tx.role >= access.designer_role

  // Anyone's shortcut can change what a level requires, but not its design.
  designs_are_safe = after.levels.all_changes(before.levels, (_, was, now) => {
    by_designer or was?.design == now?.design
  })

  tx.guard_rule("only the designer changes a level's design", designs_are_safe)

  packs_are_safe = after.packs.all_changes(before.packs, (_, _, _) => by_designer)
  tx.guard_rule("only the designer changes a pack", packs_are_safe)

  trials_are_safe = after.trials.all_changes(before.trials, (_, _, _) => by_designer)
  tx.guard_rule("only the designer changes a trial", trials_are_safe)
}

// So a number only ever names one design.
pub fn trial_numbers_are_never_reused(before: State, after: State, edit tx: Tx) {
  holds = after.trials.all_changes(before.trials, (id, _, now) => {
    now is not some(trial) or before.trials_staged(id) < trial.number <= after.trials_staged(id)
  })
    and after.trial_counts.all_changes(before.trial_counts, (id, _, _) => {
      before.trials_staged(id) <= after.trials_staged(id)
    })

  kept = tx.keeps_rule("a trial's number is never reused", holds)
  proved require kept
}

pub fn released_packs_only_grow(before: State, after: State, edit tx: Tx) {
  holds = after.packs.all_changes(before.packs, (_, was, now) => {
    was is not some(earlier)
      or not earlier.is_released
      or (now is some(pack) and pack.extends(earlier))
  })

  kept = tx.keeps_rule("a released pack changes only by gaining levels", holds)
  proved require kept
}

pub fn levels_are_released_with_their_packs(before: State, after: State, edit tx: Tx) {
  holds = after.levels.all_changes(before.levels, (id, was, now) => {
    now is some(level)
      and (level.release == was?.release
        or (was?.release is none and is_fair_release(after, id, level)))
  })

  kept = tx.keeps_rule("a level is released with its pack, and for good", holds)
  proved require kept
}

// Whether a level's release starts at its newest revision, in a released pack that lists it.
fn is_fair_release(state: State, id: Str, level: Level) -> Bool {
  level.release is some(release)
    and release.revision == level.revision
    and state.packs.get(release.pack) is some(pack)
    and pack.is_released
    and pack.levels.any(listed => listed == id)
}

pub fn members_submit_their_own(before: State, after: State, edit tx: Tx) {
  holds =
    after.solutions.all_changes(before.solutions, ((_, member, _), _, _) => member == tx.user_id)
  kept = tx.keeps_rule("a member submits only their own solutions", holds)
  proved require kept
}

// One that a revision breaks may work again after the next, as a record or as a shortcut.
pub fn solutions_are_kept(before: State, after: State, edit tx: Tx) {
  holds = after.solutions.all_old_rows(before.solutions, _ => false)
  kept = tx.keeps_rule("a solution is kept for good", holds)
  proved require kept
}

// A design's solution is for a revision that didn't exist before, so it's never ranked.
pub fn only_released_wins_are_ranked(before: State, after: State, edit tx: Tx) {
  holds = after.solutions.all_changes(before.solutions, ((id, _, _), _, now) => {
    now is not some(added)
      or added.is_ranked == (added.revision is some(played) and has_released(before, id, played))
  })

  kept = tx.keeps_rule("a solution is ranked just if it was played on a released revision", holds)
  proved require kept
}

// Whether players have been given this revision of a level.
fn has_released(state: State, id: Str, revision: Int) -> Bool {
  state.levels.get(id)?.release is some(release)
    and release.revision <= revision
    and state.revisions.has((id, revision))
}

// This is kept apart from `submitting.max_solutions_a_day` on purpose. The rule checks the code
// that uses that, so one slip mustn't change both.
const promised_daily_limit = 300

// A player can change a level only by disproving one of its claims.
pub fn players_keep_to_the_daily_limit(before: State, after: State, edit tx: Tx) {
  holds = after.solutions.all_changes(before.solutions, ((id, member, _), _, _) => {
    tx.role >= access.tester_role
      or after.stored_today(member, tx.now) <= promised_daily_limit
      or (after.records.has((id, member)) and not before.records.has((id, member)))
      or after.levels.get(id) != before.levels.get(id)
  })

  kept = tx.keeps_rule("past 300 in a day, a player stores only credit or a disproof", holds)
  proved require kept
}

pub fn credit_is_kept(before: State, after: State, edit tx: Tx) {
  holds = after.records.all_changes(before.records, (_, was, now) => {
    was is none or was?.completed == now?.completed
  })

  kept = tx.keeps_rule("a player never loses credit for a level", holds)
  proved require kept
}

pub fn history_never_changes(before: State, after: State, edit tx: Tx) {
  holds = after.revisions.all_old_rows(before.revisions, _ => false)
    and after.effects.all_old_rows(before.effects, _ => false)
  kept = tx.keeps_rule("a level's history never changes", holds)
  proved require kept
}
