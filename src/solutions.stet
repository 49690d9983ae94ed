// The routes for solutions.
import json { Json }
import server/http { Request, Response, SignedIn, Staff }
import server/verbs { Verbs }
import ./access
import ./accounts
import ./game { Moves, Trick, Win }
import ./paging { Listing, Wanted }
import ./state { database, new_solution_key, Slug, Solution }
import ./submitting

pub fn add_routes(edit router: http.Router<Text>) {
  router.write("POST /levels/:id/solutions", submit)
  router.read("GET /levels/:id/solutions", list)
}

data Attempt is Json { moves: Moves }
data ReceiptView is Json { win: Win, bypassed: List<Trick>, is_record: Bool }

fn submit(caller: SignedIn<Text>, request: Request, id: Slug, attempt: Attempt) -> Response {
  database.write(request, caller, (state, tx) => {
    _ = access.level(state, tx.role, id)
    receipt = submitting.submit(edit state, new_solution_key(edit tx, id), attempt.moves, tx.now)
    view = ReceiptView {
      win: receipt.win,
      bypassed: receipt.bypassed,
      is_record: receipt.is_record,
    }

    http.json_of(if receipt.is_new { 201 } else { 200 }, view)
  })
}

// `win` is for the revision that it was played on, and `win_now` is for the current one.
data SolutionView { by: Text, moves: Text, revision: Int, win: Win, win_now: Win? }
SolutionView is Json { writes_null = true }

// With `without`, the list has only the solutions that now win without that trick.
data Filter is http.Query { without: Trick? }

fn list(
  caller: SignedIn<Text>,
  request: Request,
  id: Slug,
  filter: Filter,
  wanted: Wanted,
) -> Listing<SolutionView> {
  everyone = database.members()
  database.read(request, state => {
    level = access.level(state, caller.role, id)
    rows = access.solutions(state, caller, id)
    paging.listing(rows.page(wanted.from, wanted.limit, ((_, member, _), solution) => {
      win_now = game.replay(level.design.puzzle, solution.moves).win()
      if filter.without is some(trick) and (try win_now).tricks.has(trick) { return none }
      SolutionView {
        by: accounts.name_of(everyone, member),
        moves: solution.moves,
        revision: solution.revision,
        win: solution.win,
        win_now,
      }
    }))
  })
}
