// The stored data. `State.rules` lists the rules that every change to it has to pass.
import error
import json
import server/saved_state { Tx }
import server/store
import ./arrivals { Arrival }
import ./design { Design, Title }
import ./game { Moves, Trick, Win }
import ./promises
import ./puzzle { Puzzle }
import ./standing { Effect, Tally }
import ./state_rules
import ./teaching { Syllabus }

const slug_symbols = ascii_set_where(c => c is 'a'..='z' | '0'..='9' | '-')

// The designer chooses each id.
pub type Slug = Text
  where 1 <= it.size <= 40 and it.bytes.all(c => slug_symbols.has(c)),
    "must have 1 to 40 lower-case letters, digits and hyphens"

// For a route that creates something. A path that's read as a Slug gets 404 if it isn't one.
pub fn check_id(id: Str) {
  // `Slug.of` doesn't say why it refuses a text, but a reader gives the type's own message.
  _ = json.decode<Slug>(json.quote(id)) catch refusal {
    fail error.with_field(error.new_with_cause(400, refusal.reason_as_sentence(), :invalid), "id")
  }
}

// `requires` is the design's intended tricks, less those that a solution has bypassed.
pub data Level { design: Design, revision: Int, requires: List<Trick>, release: Release? = none }

// The pack that a level was released in, and the first revision that players saw.
pub data Release { pack: Text, revision: Int }

pub data Revision { puzzle: Puzzle, at: Moment, tally: Tally }

// A design that's staged for a released level, and that only testers and the designer can see.
pub data Trial { number: Int, design: Design }

pub const max_pack_size = 200

pub type LevelIds = List<Slug>
  where 1 <= it.size <= max_pack_size, "must have 1 to 200 levels",
    Set.of(it).size == it.size, "can't have a level twice"

pub data Pack { title: Title, levels: LevelIds, syllabus: Syllabus, is_released: Bool = false }

// Whether this is the `earlier` pack, apart from any levels that have been added to it.
pub fn Pack.extends(self, earlier: Pack) -> Bool {
  Pack { ..self, levels: earlier.levels } == earlier
    and @levels.filter(id => earlier.levels.has(id)) == earlier.levels
}

// `win` is how the moves won the revision or the trial that they were played on. A solution isn't
// ranked if it came with a design, was played on a draft or a trial, or came before the release.
pub data Solution { moves: Moves, revision: Int?, win: Win, is_ranked: Bool, trial: Int? = none }
  where (revision is none) != (trial is none)

// A level's id, a member's id and the solution's own id. Those are in the order of submission.
pub type SolutionKey = (Text, Text, Text)

pub fn new_solution_key(edit tx: Tx, level_id: Str) -> SolutionKey {
  solution_id = tx.new_id()
  (level_id, tx.user_id, solution_id)
}

// A player's credit for a level. `best` is none while none of their solutions wins it.
pub data Record { completed: Completion, best: Best? }

pub data Completion { at: Moment, revision: Int }

// A player's shortest solution on the level's current revision. Of equals, it's the earliest.
pub data Best { solution_id: Text, length: Int }

pub fn beats(win: Win, best: Best?) -> Bool { best is not some(held) or win.length < held.length }

// A level's id and a member's id.
pub type RecordKey = (Text, Text)

pub data RecordIndexes { member: store.Index<Text>, ranking: store.Index<(Text, Int, Text)> }

pub RecordIndexes is store.Indexes<RecordKey, Record> {
  fn add_keys(edit self, key: RecordKey, record: Record) {
    (level_id, member_id) = key
    @member.add(member_id)
    if record.best is some(best) { @ranking.add((level_id, best.length, best.solution_id)) }
  }
}

pub type Levels = store.Table<Text, Level>
pub type Solutions = store.Table<SolutionKey, Solution>

pub type State {
  pub levels: Levels = store.Table(),
  pub solutions: Solutions = store.Table(),
  pub packs: store.Table<Text, Pack> = store.Table(),
  pub records: store.Table<RecordKey, Record, store.InMemory, RecordIndexes> = store.Table(),
  pub revisions: store.Table<(Text, Int), Revision> = store.Table(),  // by level and number
  // by level, revision and member
  pub effects: store.Table<(Text, Int, Text), Effect> = store.Table(),
  // How many solutions were stored, by member and the start of a UTC day.
  pub daily_counts: store.Table<(Text, Moment), Int> = store.Table(),
  pub password_hashes: store.Table<Text, Text> = store.Table(),  // by designer's id
  pub trials: store.Table<Text, Trial> = store.Table(),          // by level
  // How many trials each level has had, including those that are gone.
  pub trial_counts: store.Table<Text, Int> = store.Table(),
  // The last save or publish that each level has accepted since the server started.
  pub last_accepted: store.Table<Text, Arrival, store.Unsaved> = store.Table(),
}

pub State is store.Tables

pub fn start_of_day(now: Moment) -> Moment { now.round_down(24h) }

// How many solutions have been stored for a member on the UTC day of `now`.
pub fn State.stored_today(self, member: Str, now: Moment) -> Int {
  @daily_counts.get((member, start_of_day(now))) else 0
}

pub fn State.trials_staged(self, id: Str) -> Int { @trial_counts.get(id) else 0 }

// A level that a stored pack lists.
pub fn State.listed_level(self, id: Str) -> Level {
  @levels.get(id) else panic("a level is never removed")
}

pub const database = saved_state.Database<State>.new()

pub State is saved_state.Stored {
  keeps_members = true

  // Each solution counts toward its sender's day, whatever their role or the route.
  fn add_to_change(before: State, edit after: State, edit tx: Tx) {
    added = after.solutions.size() - before.solutions.size()
    if added > 0 {
      count = before.stored_today(tx.user_id, tx.now) + added
      after.daily_counts.put((tx.user_id, start_of_day(tx.now)), count)
    }
  }

  fn rules(before: State, after: State, edit tx: Tx) {
    // A new table won't compile until it's listed here, so decide which rules it needs.
    State {
      levels: _,
      solutions: _,
      packs: _,
      records: _,
      revisions: _,
      effects: _,
      daily_counts: _,
      password_hashes: _,
      trials: _,
      trial_counts: _,
      last_accepted: _,
    } = after

    state_rules.only_the_designer_designs(before, after, edit tx)
    state_rules.trial_numbers_are_never_reused(before, after, edit tx)
    state_rules.released_packs_only_grow(before, after, edit tx)
    state_rules.levels_are_released_with_their_packs(before, after, edit tx)
    state_rules.members_submit_their_own(before, after, edit tx)
    state_rules.solutions_are_kept(before, after, edit tx)
    state_rules.only_released_wins_are_ranked(before, after, edit tx)
    state_rules.players_keep_to_the_daily_limit(before, after, edit tx)
    state_rules.credit_is_kept(before, after, edit tx)
    state_rules.history_never_changes(before, after, edit tx)

    // These are about rows that a change may not touch, so they're proved and never run.
    if not tx.skips_proof {
      proved require promises.are_kept(before, after)
      proved require promises.revisions_are_reported(before, after)
      proved require promises.designs_follow_arrivals(before, after)
    }
  }
}
