// The routes for trials.
import error
import json { Json }
import server/http { Request, Response, SignedIn, Staff }
import server/verbs { Verbs }
import ./access { Tester }
import ./accounts
import ./arrivals { Arrivals }
import ./design { Draft }
import ./game { Moves, Trick }
import ./history { EffectView }
import ./levels
import ./paging { Listing, Wanted }
import ./previewing
import ./puzzle { Puzzle }
import ./replays { Replays }
import ./solutions
import ./staging
import ./standing { Tally }
import ./state { database, new_solution_key, Slug, State, Trial }
import ./submitting
import ./teaching { Problem }

pub fn add_routes(edit router: http.Router<Text>) {
  router.write("PUT /levels/:id/trial", stage)
  router.write("DELETE /levels/:id/trial", drop)
  router.read("GET /trials", list)
  router.read("GET /levels/:id/trial", show)
  router.with(solutions.submit_limits, group => {
    group.write("POST /levels/:id/trial/solutions", submit)
  })

  // These replay what a revision does, so they work on any level that can be revised.
  router.with(levels.revision_limits, group => {
    group.write("POST /levels/:id/trial/publish", publish)
    group.read("GET /levels/:id/trial/check", check)
    group.read("GET /levels/:id/trial/records", effects)
  })
}

// A trial as it's played. This never has the solution.
pub data TrialView is Json {
  level: Text,
  trial: Int,
  title: Text,
  puzzle: Puzzle,
  par: Int,
  intends: List<Trick>,
}

fn view_of(id: Str, trial: Trial) -> TrialView {
  staged = trial.design
  TrialView {
    level: id,
    trial: trial.number,
    title: staged.title,
    puzzle: staged.puzzle,
    par: staged.win.length,
    intends: staged.intended,
  }
}

fn list(tester: Tester, request: Request, wanted: Wanted) -> Listing<TrialView> {
  database.read(request, state => list_for(state, tester.caller, wanted))
}

pub fn list_for(state: State, caller: SignedIn<Text>, wanted: Wanted) -> Listing<TrialView> {
  claim if succeeds {
    every item in result.items {
      state.trials.row(item.level) is some(trial) and item == view_of(item.level, trial)
    }
  }

  access.check_sees_trials(caller.role)
  paging.listing(
    state.trials.all().page(wanted.from, wanted.limit, (id, trial) => view_of(id, trial))
  )
}

fn show(tester: Tester, request: Request, id: Slug) -> TrialView {
  database.read(request, state => trial_for(state, tester.caller, id))
}

pub fn trial_for(state: State, caller: SignedIn<Text>, id: Slug) -> TrialView {
  view_of(id, access.trial(state, caller.role, id))
}

fn stage(designer: Staff<Text>, request: Request, id: Slug, draft: Draft) -> Response {
  database.write(request, designer, (state, tx) => {
    // The daily limit's proof can't tell that a staff route's caller isn't a player.
    access.check_sees_trials(tx.role)
    is_first = not state.trials.has(id)
    trial = staging.stage(edit state, new_solution_key(edit tx, id), draft)
    http.json_of(if is_first { 201 } else { 200 }, view_of(id, trial))
  })
}

fn drop(designer: Staff<Text>, request: Request, id: Slug) -> Response {
  database.write(request, designer, (state, _) => {
    staging.drop(edit state, id)
    http.empty(204)
  })
}

data Submission is Json { moves: Moves, trial: Int }

fn submit(tester: Tester, request: Request, id: Slug, sent: Submission) -> Response {
  database.write(request, tester.caller, (state, tx) => {
    // `Tester` has checked this, but the daily limit's proof can't tell that it's the same role.
    access.check_sees_trials(tx.role)
    trial = staging.named(state, id, sent.trial)
    key = new_solution_key(edit tx, id)
    receipt = submitting.submit_to_trial(edit state, key, trial, sent.moves)
    skips = submitting.bypassed_by(receipt.win, trial.design.intended)
    solutions.acknowledge(edit tx, key, receipt, skips)
  })
}

data ShortcutView { trick: Trick, by: Text, moves: Text }

data CheckView is Json {
  trial: Int,
  records: Tally,
  shortcuts: List<ShortcutView>,
  problems: List<Problem>,
}

fn check(_: Staff<Text>, request: Request, id: Slug) -> CheckView {
  everyone = database.members()
  database.read(request, state => {
    trial = error.found(state.trials.get(id))
    found = previewing.preview(state, id, trial.design)
    shortcuts = found.shortcuts.map(it => {
      ShortcutView { trick: it.trick, by: accounts.name_of(everyone, it.key.1), moves: it.moves }
    })

    CheckView { trial: trial.number, records: found.tally, shortcuts, problems: found.problems }
  })
}

fn effects(_: Staff<Text>, request: Request, id: Slug, wanted: Wanted) -> Listing<EffectView> {
  everyone = database.members()
  database.read(request, state => {
    replays = Replays.on_demand(error.found(state.trials.get(id)).design.puzzle)
    rows = state.records.all().under(id)
    paging.listing(rows.page(wanted.from, wanted.limit, (key, _) => {
      effect = previewing.effect_on(state, key, replays)
      history.effect_view_of(everyone, key.1, effect)
    }))
  })
}

data Choice is Json { trial: Int }

fn publish(designer: Staff<Text>, request: Request, id: Slug, chosen: Choice) -> Response {
  arrival = Arrivals.next()

  // Only the write refuses, so that a retry under an idempotency key gets its first reply.
  ahead = database.read(request, state => staging.replays_for(state, id, chosen.trial))
  database.write(request, designer, (state, tx) => {
    arrivals.accept(edit state, id, arrival)
    level = staging.publish(edit state, new_solution_key(edit tx, id), chosen.trial, ahead, tx.now)
    http.json_of(200, levels.design_view_of(id, level))
  })
}
