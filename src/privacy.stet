// Proves that what's hidden from a player makes no difference to what they're sent. Nothing calls
// this code. Each function makes a reply, changes one hidden row, and makes the reply again.
//
// A proof can't compare two walks of a table that has changed. So the one list that walks the
// hidden row's table is only shown to refuse in the same way, and its `list_for` claims that each
// item comes from a row that the caller may see.
import error
import server/http { IfSignedIn, SignedIn }
import server/members { Members }
import server/store
import ./design { Design }
import ./history { EffectView, RevisionView }
import ./levels { LevelView }
import ./packs { PackSummary, PackView }
import ./paging { Listing, Wanted }
import ./promises
import ./records { OwnRecord, Ranked }
import ./solutions { Filter, SolutionView, Submission }
import ./state { Level, Pack, Revision, Slug, Solution, SolutionKey, State, Trial }
import ./trials { TrialView }

// The routes that aren't the designer's alone. main.stet claims that there are no others, so a new
// one has to be listed here. If it reads the stored data, give it a case in `Get` too.
pub spec fn is_open_route(route: Str) -> Bool {
  route is "GET /levels" | "GET /levels/:id" | "GET /packs" | "GET /packs/:id"
    | "GET /levels/:id/revisions" | "GET /levels/:id/revisions/:number/records"
    | "GET /levels/:id/ranking" | "GET /me/records" | "GET /levels/:id/solutions" | "GET /trials"
    | "GET /levels/:id/trial" | "POST /levels/:id/trial/solutions" | "POST /levels/:id/solutions"
    | "POST /join" | "POST /login" | "POST /logout" | "GET /healthz"
}

// Each GET that a player may send, with its inputs.
pub type Get =
  | levels(IfSignedIn<Text>, Wanted)
  | level(IfSignedIn<Text>, Slug)
  | packs(IfSignedIn<Text>, Wanted)
  | pack(IfSignedIn<Text>, Slug)
  | revisions(IfSignedIn<Text>, Slug, Wanted)
  | effects(IfSignedIn<Text>, Slug, Int, Wanted)
  | ranking(IfSignedIn<Text>, Slug, Wanted)
  | records(SignedIn<Text>, Wanted)
  | solutions(SignedIn<Text>, Slug, Filter, Wanted)
  | trials(SignedIn<Text>, Wanted)
  | trial(SignedIn<Text>, Slug)

type Reply =
  | levels(Listing<LevelView>)
  | level(LevelView)
  | packs(Listing<PackSummary>)
  | pack(PackView)
  | revisions(Listing<RevisionView>)
  | effects(Listing<EffectView>)
  | ranking(Listing<Ranked>)
  | records(Listing<OwnRecord>)
  | solutions(Listing<SolutionView>)
  | trials(Listing<TrialView>)
  | trial(TrialView)
  | refused(error.Error)

fn reply_to(state: State, everyone: Members, get: Get) -> Reply {
  match get {
    :levels(by, wanted) => Reply.levels(levels.list_for(state, by, wanted))
    :level(by, id) => :level(levels.level_for(state, by, id))
    :packs(by, wanted) => :packs(packs.list_for(state, by, wanted))
    :pack(by, id) => :pack(packs.pack_for(state, by, id))
    :revisions(by, id, wanted) => :revisions(history.list_for(state, by, id, wanted))
    :effects(by, id, number, wanted) =>
      :effects(history.effects_for(state, everyone, by, id, number, wanted))
    :ranking(by, id, wanted) => :ranking(records.ranking_for(state, everyone, by, id, wanted))
    :records(by, wanted) => :records(records.records_for(state, by, wanted))
    :solutions(by, id, filter, wanted) =>
      :solutions(solutions.list_for(state, everyone, by, id, filter, wanted))
    :trials(by, wanted) => :trials(trials.list_for(state, by, wanted))
    :trial(by, id) => :trial(trials.trial_for(state, by, id))
  } catch refusal {
    :refused(refusal)
  }
}

// A guest or a player. This doesn't call access.stet, or a mistake there would change the rule
// along with the code.
fn is_from_player(get: Get) -> Bool {
  match get {
    :levels(by, _)
      | :level(by, _)
      | :packs(by, _)
      | :pack(by, _)
      | :revisions(by, _, _)
      | :effects(by, _, _, _)
      | :ranking(by, _, _) => by.caller is not some(caller) or caller.role == 0
    :records(by, _) | :solutions(by, _, _, _) | :trials(by, _) | :trial(by, _) => by.role == 0
  }
}

fn set_row<K: store.SavedKey, V: Copy + Owned>(edit rows: store.Table<K, V>, key: K, row: V?) {
  if row is some(value) { rows.put(key, value) } else { rows.remove(key) }
}

// Adding, changing or removing a level that isn't released.
pub fn draft_levels_are_hidden(
  edit state: State,
  everyone: Members,
  get: Get,
  id: Str,
  other: Level?,
) -> ProofOnly<Bool> fails nothing {
  proved require promises.packs_are_in_order(state)  // so a released pack lists no draft
  claim result

  is_draft = state.levels.get(id)?.release is none and other?.release is none
  if not (is_draft and is_from_player(get)) { return proof_only(true) }

  before = reply_to(state, everyone, get)
  set_row(edit state.levels, id, other)
  after = reply_to(state, everyone, get)
  proof_only(identical(before, after) or (before is :levels(_) and after is :levels(_)))
}

// Adding, changing or removing a pack that isn't released.
pub fn draft_packs_are_hidden(
  edit state: State,
  everyone: Members,
  get: Get,
  id: Str,
  other: Pack?,
) -> ProofOnly<Bool> fails nothing {
  claim result

  is_draft = state.packs.get(id)?.is_released != true and other?.is_released != true
  if not (is_draft and is_from_player(get)) { return proof_only(true) }

  before = reply_to(state, everyone, get)
  set_row(edit state.packs, id, other)
  after = reply_to(state, everyone, get)
  proof_only(identical(before, after) or (before is :packs(_) and after is :packs(_)))
}

// Adding, changing or removing a revision from before its level's release.
pub fn draft_revisions_are_hidden(
  edit state: State,
  everyone: Members,
  get: Get,
  key: (Text, Int),
  other: Revision?,
) -> ProofOnly<Bool> fails nothing {
  claim result

  is_draft = state.levels.get(key.0)?.release is not some(release) or key.1 < release.revision
  if not (is_draft and is_from_player(get)) { return proof_only(true) }

  before = reply_to(state, everyone, get)
  set_row(edit state.revisions, key, other)
  after = reply_to(state, everyone, get)
  proof_only(identical(before, after) or (before is :revisions(_) and after is :revisions(_)))
}

// Staging, replacing or dropping a trial.
pub fn trials_are_hidden(
  edit state: State,
  everyone: Members,
  get: Get,
  id: Str,
  other: Trial?,
  count: Int?,
) -> ProofOnly<Bool> fails nothing {
  claim result

  if not is_from_player(get) { return proof_only(true) }

  before = reply_to(state, everyone, get)
  set_row(edit state.trials, id, other)
  set_row(edit state.trial_counts, id, count)
  proof_only(identical(before, reply_to(state, everyone, get)))
}

// Adding, changing or removing anyone's solution. This holds for testers too.
pub fn solutions_are_hidden(
  edit state: State,
  everyone: Members,
  get: Get,
  key: SolutionKey,
  other: Solution?,
) -> ProofOnly<Bool> fails nothing {
  claim result

  before = reply_to(state, everyone, get)
  set_row(edit state.solutions, key, other)
  after = reply_to(state, everyone, get)
  proof_only(identical(before, after) or (before is :solutions(_) and after is :solutions(_)))
}

// Swapping the designer's solution for another that's as long. This holds for testers too.
pub fn designers_moves_are_hidden(
  edit state: State,
  everyone: Members,
  get: Get,
  id: Str,
  other: Design,
) -> ProofOnly<Bool> fails nothing {
  claim result

  level = state.levels.get(id) else return proof_only(true)
  if not looks_alike(level.design, other) { return proof_only(true) }

  before = reply_to(state, everyone, get)
  state.levels.put(id, Level { ..level, design: other })
  after = reply_to(state, everyone, get)
  prove if before is :pack(was) and after is :pack(now) { identical(was.levels, now.levels) }
  proof_only(identical(before, after) or (before is :levels(_) and after is :levels(_)))
}

// The same for her solution to a trial, whose intended tricks testers are told.
pub fn trial_moves_are_hidden(
  edit state: State,
  everyone: Members,
  get: Get,
  id: Str,
  other: Design,
) -> ProofOnly<Bool> fails nothing {
  claim result

  trial = state.trials.get(id) else return proof_only(true)
  if not looks_alike(trial.design, other) or other.intended != trial.design.intended {
    return proof_only(true)
  }

  before = reply_to(state, everyone, get)
  state.trials.put(id, Trial { ..trial, design: other })
  after = reply_to(state, everyone, get)
  proof_only(identical(before, after) or (before is :trials(_) and after is :trials(_)))
}

fn looks_alike(was: Design, other: Design) -> Bool {
  (other.title, other.puzzle, other.win.length) == (was.title, was.puzzle, was.win.length)
}

// A player who sends moves for a draft, or for a revision from before the release, is told just
// what they would be if there were no such level. The moves aren't replayed.
pub fn drafts_take_no_moves(state: State, id: Slug, sent: Submission) -> ProofOnly<Bool>
    fails nothing {
  claim result

  is_draft = state.levels.get(id)?.release is not some(release)
    or (sent.revision is some(number) and number < release.revision)
  if not is_draft { return proof_only(true) }

  _ = solutions.attempt_for(state, 0, id, sent) catch refusal {
    return proof_only(identical(refusal, error.not_found()))
  }

  proof_only(false)
}
