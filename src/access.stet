// Who may do what. The designer is the server's staff, so her routes take an `http.Staff`.
import error
import server/http
import server/store
import server/verbs
import ./state { Level, Pack, Revision, Solution, SolutionKey, Solutions, State, Trial }

pub const player_role = 0
pub const tester_role = 1
pub const designer_role = 2

// A caller who is a tester or the designer.
pub type Tester = verbs.HasRole<Text, tester_role>

fn sees_drafts(role: Int) -> Bool { role >= tester_role }

// Testers and the designer may store any number of solutions, since one may be a shortcut.
pub fn has_limits(role: Int) -> Bool { role < tester_role }

// Someone who hasn't signed in sees what a player does.
pub fn role_of(visitor: http.IfSignedIn<Text>) -> Int { visitor.caller?.role else player_role }

// What the claims mean by a guest or a player. It shares no code with what it checks.
pub spec fn is_player(visitor: http.IfSignedIn<Text>) -> Bool {
  visitor.caller is not some(caller) or caller.role == 0
}

pub fn can_see_level(role: Int, shown: Level) -> Bool {
  shown.release is not none or sees_drafts(role)
}

pub fn can_see_pack(role: Int, shown: Pack) -> Bool { shown.is_released or sees_drafts(role) }

// A level that's hidden from this role gets 404, as if it didn't exist.
pub fn level(state: State, role: Int, id: Str) -> Level {
  found = error.found(state.levels.get(id))
  if not can_see_level(role, found) { fail error.not_found() }
  found
}

// The earliest revision of a level that this role may see. Those before its release were drafts.
pub fn first_revision(state: State, role: Int, level_id: Str) -> Int {
  match level(state, role, level_id).release {
    some(release) if not sees_drafts(role) => release.revision
    else => 1
  }
}

pub fn revision(state: State, role: Int, level_id: Str, number: Int) -> Revision {
  if number < first_revision(state, role, level_id) { fail error.not_found() }
  error.found(state.revisions.get((level_id, number)))
}

pub fn pack(state: State, role: Int, id: Str) -> Pack {
  found = error.found(state.packs.get(id))
  if not can_see_pack(role, found) { fail error.not_found() }
  found
}

// A player is refused whether or not there's a trial.
pub fn check_sees_trials(role: Int) {
  if not sees_drafts(role) { fail error.forbidden() }
}

pub fn trial(state: State, role: Int, level_id: Str) -> Trial {
  check_sees_trials(role)
  error.found(state.trials.get(level_id))
}

// The designer sees everyone's solutions to a level, and anyone else sees only their own.
pub fn solutions(
  stored: Solutions,
  caller: http.SignedIn<Text>,
  level_id: Str,
) -> store.Iter<SolutionKey, Solution> {
  claim if caller.role < 2 {
    every key: SolutionKey {
      if result.plan.rows.get(key) is some(solution) {
        key.0 == level_id and key.1 == caller.id and stored.row(key) == solution
      }
    }
  }

  rows = stored.all()
  if caller.role >= designer_role {
    rows.under(level_id)
  } else {
    rows.under((level_id, caller.id))
  }
}
