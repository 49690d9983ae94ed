// The routes for solutions.
import json { Json }
import server/http { Request, Response, SignedIn, Staff }
import server/members { Members }
import server/saved_state { Tx }
import server/verbs { Verbs }
import ./access
import ./accounts
import ./game { Moves, Trick, Win }
import ./paging { Listing, Wanted }
import ./promises
import ./puzzle { Puzzle }
import ./state { database, new_solution_key, Slug, Solution, SolutionKey, State }
import ./submitting { Attempt, Receipt }

// The search for a repeat reads all of the sender's solutions to the level.
pub const submit_limits = http.Options { cpu: 10s }

pub fn add_routes(edit router: http.Router<Text>) {
  router.with(submit_limits, group => group.write("POST /levels/:id/solutions", submit))
  router.read("GET /levels/:id/solutions", list)
}

// A player's game may have fetched the level before its latest revision.
pub data Submission is Json { moves: Moves, revision: Int? }

fn submit(caller: SignedIn<Text>, request: Request, id: Slug, sent: Submission) -> Response {
  database.write(request, caller, (state, tx) => {
    attempt = attempt_for(state, tx.role, id, sent)
    key = new_solution_key(edit tx, id)
    receipt = submitting.submit(edit state, key, attempt, tx.now)
    acknowledge(edit tx, key, receipt)
  })
}

// `skips` is the tricks that a trial intends, and that the moves win it without. It's left out of
// the reply unless they were played on one.
data ReceiptView {
  win: Win,
  win_now: Win?,
  bypassed: List<Trick>,
  is_record: Bool,
  skips: List<Trick>??,
}

ReceiptView is Json { writes_null = true }

// Ends the change that took in a solution under `key`, whether to a revision or to a trial.
pub fn acknowledge(
  edit tx: Tx,
  key: SolutionKey,
  receipt: Receipt,
  skips: List<Trick>? = none,
) -> Response {
  Receipt { filed_as, win, win_now, bypassed, is_record } = receipt

  // No limit counts a repeat, so it mustn't store even its idempotency key.
  is_new = filed_as == key
  if not is_new { tx.rollback() }
  reply = ReceiptView { win, win_now, bypassed, is_record, skips: left_out_if_none(skips) }
  http.json_of(if is_new { 201 } else { 200 }, reply)
}

// These views write a `T?` that's none as null, so a field that may be left out has to be a `T??`.
// Its outer none leaves it out.
fn left_out_if_none<T: Owned>(take value: T?) -> T?? {
  if value is none { none } else { some(value) }
}

pub fn attempt_for(state: State, role: Int, id: Slug, sent: Submission) -> Attempt {
  claim succeeds
    == (state.levels.row(id) is some(level) and {
      revision = sent.revision else level.revision
      state.revisions.row((id, revision)) is not none
        and if role >= 1 { revision >= 1 } else { promises.is_released_at(level, revision) }
    })

  claim if succeeds {
    (result.moves, result.role) == (sent.moves, role)
      and result.revision == (sent.revision else state.levels.row(id)?.revision)
  }

  revision = sent.revision else access.level(state, role, id).revision
  _ = access.revision(state, role, id, revision)
  Attempt { moves: sent.moves, revision, role }
}

// `win` is for the revision or the trial that it was played on, and `win_now` is for the current
// revision. If it was played on a trial, `revision` is null. Otherwise `trial` is left out, and
// isn't null, which is why it's an `Int??` (see `left_out_if_none`).
pub data SolutionView {
  by: Text,
  moves: Text,
  revision: Int?,
  trial: Int??,
  win: Win,
  win_now: Win?,
}

pub SolutionView is Json { writes_null = true }

// With `without`, the list has only the solutions that now win without that trick.
pub data Filter is http.Query { without: Trick? }

fn list(
  caller: SignedIn<Text>,
  request: Request,
  id: Slug,
  filter: Filter,
  wanted: Wanted,
) -> Listing<SolutionView> {
  everyone = database.members()
  database.read(request, state => list_for(state, everyone, caller, id, filter, wanted))
}

pub fn list_for(
  state: State,
  everyone: Members,
  caller: SignedIn<Text>,
  id: Slug,
  filter: Filter,
  wanted: Wanted,
) -> Listing<SolutionView> {
  // Anyone but the designer is shown only their own solutions.
  claim if succeeds and caller.role < 2 {
    every item in result.items {
      any key: SolutionKey {
        (key.0, key.1) == (id, caller.id)
          and state.solutions.row(key) is some(own)
          and state.levels.row(id) is some(level)
          and item == view_of(everyone, level.design.puzzle, key, own, filter)
      }
    }
  }

  puzzle = access.level(state, caller.role, id).design.puzzle
  rows = access.solutions(state.solutions, caller, id)
  paging.listing(
    rows.page(
      wanted.from,
      wanted.limit,
      (key, solution) => view_of(everyone, puzzle, key, solution, filter),
    )
  )
}

// Returns none if the filter leaves the solution out.
fn view_of(
  everyone: Members,
  puzzle: Puzzle,
  key: SolutionKey,
  solution: Solution,
  filter: Filter,
) -> SolutionView? {
  win_now = game.win_of(puzzle, solution.moves)
  if filter.without is some(trick) and not game.does_without(win_now, trick) { return none }
  SolutionView {
    by: accounts.name_of(everyone, key.1),
    moves: solution.moves,
    revision: solution.revision,
    trial: left_out_if_none(solution.trial),
    win: solution.win,
    win_now,
  }
}
