// The routes for trials.
import json { Json }
import server/http { Request, Response, SignedIn, Staff }
import server/verbs { Verbs }
import ./access { Tester }
import ./design { Draft }
import ./game { Trick }
import ./paging { Listing, Wanted }
import ./puzzle { Puzzle }
import ./staging
import ./state { database, new_solution_key, Slug, State, Trial }

pub fn add_routes(edit router: http.Router<Text>) {
  router.write("PUT /levels/:id/trial", stage)
  router.write("DELETE /levels/:id/trial", drop)
  router.read("GET /trials", list)
  router.read("GET /levels/:id/trial", show)
}

// A trial as it's played. This never has the solution.
pub data TrialView is Json {
  level: Text,
  trial: Int,
  title: Text,
  puzzle: Puzzle,
  par: Int,
  intends: List<Trick>,
}

fn view_of(id: Str, trial: Trial) -> TrialView {
  staged = trial.design
  TrialView {
    level: id,
    trial: trial.number,
    title: staged.title,
    puzzle: staged.puzzle,
    par: staged.win.length,
    intends: staged.intended,
  }
}

fn list(tester: Tester, request: Request, wanted: Wanted) -> Listing<TrialView> {
  database.read(request, state => list_for(state, tester.caller, wanted))
}

pub fn list_for(state: State, caller: SignedIn<Text>, wanted: Wanted) -> Listing<TrialView> {
  access.check_sees_trials(caller.role)
  paging.listing(
    state.trials.all().page(wanted.from, wanted.limit, (id, trial) => view_of(id, trial))
  )
}

fn show(tester: Tester, request: Request, id: Slug) -> TrialView {
  database.read(request, state => trial_for(state, tester.caller, id))
}

pub fn trial_for(state: State, caller: SignedIn<Text>, id: Slug) -> TrialView {
  view_of(id, access.trial(state, caller.role, id))
}

fn stage(designer: Staff<Text>, request: Request, id: Slug, draft: Draft) -> Response {
  database.write(request, designer, (state, tx) => {
    // The daily limit's proof can't tell that a staff route's caller isn't a player.
    access.check_sees_trials(tx.role)
    is_first = not state.trials.has(id)
    trial = staging.stage(edit state, new_solution_key(edit tx, id), draft)
    http.json_of(if is_first { 201 } else { 200 }, view_of(id, trial))
  })
}

fn drop(designer: Staff<Text>, request: Request, id: Slug) -> Response {
  database.write(request, designer, (state, _) => {
    staging.drop(edit state, id)
    http.empty(204)
  })
}
