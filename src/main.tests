// These tests run the real server on a simulated network, disk and clock.
import error
import json
import server/access_test { Customer }
import server/account
import server/request_search
import server/rules
import server/scenarios { anonymous }
import server/two_worlds
import server/verbs { Verbs }
import ./helpers {
  add_level, around, designer_settings, draft, floating, leaky_beach, log_in, new_tester, pack,
  publish, release_bay, release_pack, rocky_beach, sealed_beach, sign_up, stage, submit, try_trial,
}
import ./model { Action, Sketch }

with scenarios

pub fn with_server(scene: fn()) { scenarios.run(main, settings: designer_settings, scene) }

pub fn with_no_designer(scene: fn()) { scenarios.run(main, scene) }

// Unlike `with_server`, this uses the test's `Arrivals`.
pub fn with_chosen_arrivals(scene: fn()) {
  scenarios.run(() => main(), settings: designer_settings, scene)
}

// The server runs as an earlier release, until the scene starts it with UPGRADED=1.
pub fn with_earlier_release(keeps_hash: Bool, scene: fn()) {
  given = if keeps_hash { designer_settings + ["KEEPS_HASH=1"] } else { designer_settings }
  scenarios.run(either_main, settings: given, scene)
}

fn either_main() -> u8 {
  if settings.has("UPGRADED") { return main() }
  earlier_main() catch _ { return 1 }
  0
}

// Starts as earlier releases did, where each new name became another designer. The first of them
// kept no `password_hashes`, and nor does this without KEEPS_HASH.
fn earlier_main() {
  with saved_state.Store = database.open() {
    members.add_admin_from_env("DESIGNER_NAME", "DESIGNER_PASSWORD", database, role: 2)
    if settings.has("KEEPS_HASH") and settings.text("DESIGNER_NAME") is some(name) {
      id = error.found(database.members().by_name("{name}")).id
      hash = account.hash_env_password("DESIGNER_PASSWORD", account.PasswordRules {})
      database.change(rules.no_caller(), (state, _) => state.password_hashes.put(id, hash))
    }

    http_config = http.Config { staff_role: 2 }
    http.serve(
      "127.0.0.1",
      8090,
      http_config,
      sign_in,
      routes: add_earlier_routes,
      store: database.upkeep(),
    )
  }
}

// Earlier releases let a name mix any letters.
fn add_earlier_routes(edit router: http.Router<Text>) {
  add_routes(edit router)
  router.with(members.slow, group => group.write("POST /earlier/join", join_with_any_name))
}

fn join_with_any_name(_: http.Anyone<http.NoLimit>, request: http.Request) -> http.Response {
  members.sign_up_by_name(request, database)
}

// The server starts with a released pack, and a level that's still a draft.
fn with_bay(scene: fn()) {
  with_server(() => {
    dee = log_in("dee")
    release_bay(dee)
    _ = dee.put("/levels/spare", floating(leaky_beach))
    scene()
  })
}

fn set_up_player(name: Str) -> Customer {
  (player, spare, dee) = (sign_up(name), log_in(name), log_in("dee"))
  _ = player.post(
    "/levels/drift/solutions",
    json.object().put("moves", around).put("revision", 1).finish(),
  )
  _ = dee.put("/levels/drift", floating(sealed_beach))
  _ = submit(player, "drift", "www")
  _ = stage(dee, "drift", floating(rocky_beach))
  _ = try_trial(dee, "drift", 1, "rlw")
  trial = stage(dee, "shove", draft("@$.-", "r", "push")).int_at("trial")
  _ = publish(dee, "shove", trial)
  _ = dee.put("/testers/{name}", "")
  _ = dee.delete("/testers/{name}")
  _ = dee.put("/packs/cove", pack("spare", "float"))
  _ = dee.put("/levels/treat", draft("@$.", "r"))
  _ = add_level(dee, "bay", "treat", 2)
  Customer {
    people: [player],
    staff: [dee],
    staff_only: [
      "GET /testers", "/testers/*", "PUT /levels/:id", "/levels/:id/design", "PUT /packs/:id",
      "/packs/:id/check", "/packs/:id/release", "/packs/:id/levels", "GET /trials",
      "/levels/:id/trial/*",
    ],
    leavers: [(spare, spare.new_request("POST", "/logout", ""))],
  }
}

test "players are kept apart, except in the rankings, and out of the designer's routes" {
  set_time_limit(5m)
  access_test.run(with_bay, set_up_player, [
    :shared_reply("GET /levels/:id/ranking"),
    :shared_reply("GET /levels/:id/revisions/:number/records"),
    // Anyone may read these once a level is released, without signing in.
    :outlives_removal("GET /levels/:id"),
    :outlives_removal("GET /levels/:id/ranking"),
    :outlives_removal("GET /levels/:id/revisions"),
    :outlives_removal("GET /packs/:id"),
  ])
}

test "no sequence of requests breaks a rule" (seed: request_search.Seed) {
  request_search.run(with_bay, seed, set_up_player)
}

test "players can't tell that there's a draft" {
  two_worlds.run(with_bay, worlds => {
    (dee, ann) = (log_in("dee"), sign_up("ann"))
    _ = submit(ann, "shove", "r")
    _ = worlds.secretly(owner: dee, outsiders: [ann, anonymous()], () => {
      _ = dee.put("/levels/secret", draft("@$-.", "rr"))
      dee.put("/packs/hidden", pack("secret", "push"))
    })
  })
}

// A cursor has a row's key, and so is only sent once a list has a second page.
test "a ranking's cursor doesn't tell that there's a draft" {
  two_worlds.run(with_bay, worlds => {
    (dee, ann, bo) = (log_in("dee"), sign_up("ann"), sign_up("bo"))
    _ = worlds.secretly(owner: dee, outsiders: [ann, anonymous()], () => {
      dee.put("/levels/secret", draft("@$-.", "rr"))
    })

    for (player, moves) in [(ann, "r"), (ann, "wr"), (bo, "wwr")] {
      _ = submit(player, "shove", moves)
    }

    worlds.also_get(["/levels/shove/ranking?limit=1", "/levels/shove/solutions?limit=1"])
  })
}

// The drafts sort before, between and after the rows that players see.
test "the pages of levels and packs don't tell that there's a draft" {
  two_worlds.run(with_bay, worlds => {
    (dee, ann) = (log_in("dee"), sign_up("ann"))
    release_pack(dee, "cove", pack("spare", "float"))
    for id in ["buoy", "eel", "wreck"] {
      _ = worlds.secretly(owner: dee, outsiders: [ann, anonymous()], () => {
        _ = dee.put("/levels/{id}", draft("@$.", "r"))
        dee.put("/packs/{id}", pack(id, "push"))
      })
    }

    for limit in 1..=3 {
      worlds.also_get(["/levels?limit={limit}", "/packs?limit={limit}"])
    }
  })
}

test "players can't tell what a level was before its release" {
  is_added = each(false, true)
  two_worlds.run(with_bay, worlds => {
    (dee, ann) = (log_in("dee"), sign_up("ann"))
    _ = worlds.secretly_either(
      owner: dee,
      outsiders: [ann, anonymous()],
      () => dee.put("/levels/new", draft("@$-.", "rr")),
      () => dee.put("/levels/new", draft("@$--.", "rrr")),
    )

    _ = dee.put("/levels/new", draft("@$.", "r", "push"))
    if is_added {
      expect add_level(dee, "bay", "new").status() == 201
    } else {
      release_pack(dee, "cove", pack("new", "push"))
    }

    _ = ann.post("/levels/new/solutions", `{"moves":"rr","revision":1}`)
    worlds.also_get(["/levels/new/revisions?limit=1", "/levels/new/revisions/1/records"])
  })
}

test "members can't tell which moves a player won with, even by sending the same ones" {
  two_worlds.run(with_bay, worlds => {
    (dee, ann, bo) = (log_in("dee"), sign_up("ann"), sign_up("bo"))
    tess = new_tester(dee, "tess")
    _ = worlds.secretly_either(
      owner: bo,
      outsiders: [ann, tess, anonymous()],
      () => submit(bo, "drift", "rlw"),
      () => submit(bo, "drift", "rdu"),
    )

    for member in [ann, tess] { expect submit(member, "drift", "rlw").status() == 201 }
    worlds.also_get(["/levels/drift/solutions?without=climb", "/levels/drift/ranking?limit=1"])
  })
}

test "members can't tell which moves the designer won with, even by sending the same ones" {
  two_worlds.run(with_bay, worlds => {
    (dee, ann) = (log_in("dee"), sign_up("ann"))
    tess = new_tester(dee, "tess")
    _ = worlds.secretly_either(
      owner: dee,
      outsiders: [ann, tess, anonymous()],
      () => dee.put("/levels/drift", draft(sealed_beach, "rlw", "float")),
      () => dee.put("/levels/drift", draft(sealed_beach, "rwl", "float")),
    )

    for member in [ann, tess] { expect submit(member, "drift", "rlw").status() == 201 }
  })
}

test "players can't tell that there's a trial, or that it was tried" {
  two_worlds.run(with_bay, worlds => {
    (dee, ann, bo) = (log_in("dee"), sign_up("ann"), sign_up("bo"))
    tess = new_tester(dee, "tess")
    _ = submit(ann, "drift", "rlw")
    _ = worlds.secretly(owner: dee, outsiders: [ann, anonymous()], () => {
      _ = stage(dee, "drift", floating(sealed_beach))
      expect try_trial(tess, "drift", 1, "rdu").status() == 201
      stage(dee, "drift", floating(rocky_beach))
    })

    for player in [ann, bo] { expect submit(player, "drift", "rdu").status() == 201 }
    for outsider in [ann, anonymous()] {
      _ = (try_trial(outsider, "drift", 2, "www"), publish(outsider, "drift", 2))
    }

    worlds.also_get(["/levels/drift/ranking?limit=1", "/levels/drift/solutions?limit=1"])
  })
}

test "testers can't tell which moves the designer won a trial with, even by sending the same ones" {
  two_worlds.run(with_bay, worlds => {
    dee = log_in("dee")
    tess = new_tester(dee, "tess")
    _ = worlds.secretly_either(
      owner: dee,
      outsiders: [tess],
      () => stage(dee, "drift", draft(sealed_beach, "rlw", "float")),
      () => stage(dee, "drift", draft(sealed_beach, "rwl", "float")),
    )

    expect try_trial(tess, "drift", 1, "rlw").status() == 201
  })
}

type Actions = List<Action> where it.size <= 20

// Both levels are drafted, and so are two packs that could be released now.
const opening: List<Action> = [
  :revise(:a, Sketch { beach: :leaky, solution: :waiting, intent: :floating }),
  :revise(:b, Sketch { beach: :hemmed, solution: :circling, intent: :pushing }),
  :draft_pack(:p, :only_a, :anything),
  :draft_pack(:q, :b_then_a, :push_then_float),
]

// A level that requires two tricks is released, and a tester then wins its earlier draft.
const redrawn: List<Action> = [
  :revise(:a, Sketch { beach: :sealed, solution: :strolling, intent: :nothing }),
  :revise(:a, Sketch { beach: :leaky, solution: :strolling, intent: :climbing }),
  :draft_pack(:p, :only_a, :anything),
  :release(:p),
  :solve(:a, :ann, :strolling, back: 1),
]

test "the server agrees with a plain list of what was submitted" (actions: Actions) {
  set_time_limit(5m)
  with_server(() => _ = model.compare(opening + actions))
}

// Plays `count` stories, each on a new server. They begin with each of the `starts` in turn, and go
// on as `story_for` says for their seed. Returns the kinds of outcome that came up, in order.
fn outcomes_of(
  starts: [List<Action>],
  count: Int,
  story_for: fn(u64) -> List<Action>,
) -> List<Text> {
  var seen = Set<Text>()
  for seed in 0..count {
    story = starts[seed % starts.size] + story_for(u64(seed))
    with_server(() => seen.add_all(model.compare(story)))
  }

  seen.keys().sorted()
}

test "the server agrees with the plain list through long stories, which reach every outcome" {
  set_time_limit(5m)
  starts: List<List<Action>> = [
    [],
    opening,
    opening + [:release(:q)],
    opening + [:release(:p)],
    redrawn,
  ]
  seen = outcomes_of(starts, 10, seed => model.long_story(seed, 80))

  expect seen == [
    "a partial shortcut",
    "a shortcut",
    "broken",
    "crash",
    "draft 200",
    "draft 201",
    "draft 409 released",
    "draft 422 unknown_level",
    "late credit",
    "late on a draft",
    "longer",
    "release 200",
    "release 404 not_found",
    "release 409 level_taken",
    "release 409 out_of_order",
    "restored",
    "revise 200",
    "revise 201",
    "revise 409 out_of_order",
    "revise 409 shortcut",
    "revise 422 blocked_move",
    "revise 422 trick_not_used",
    "role 204",
    "role 403 outranked",
    "solve 200",
    "solve 201",
    "solve 404 not_found",
    "solve 422 blocked_move",
    "stands",
    "still_broken",
  ]
}

// The released level's own design is staged and published, and a trial's shortcut then wins it too.
const tried: List<Action> = [
  :release(:p),
  :stage(:a, Sketch { beach: :leaky, solution: :waiting, intent: :floating }),
  :publish(:a, back: 0),
  :stage(:a, Sketch { beach: :hemmed, solution: :waiting, intent: :floating }),
  :try_trial(:a, :ann, :circling, back: 0),
]

test "the server agrees with the plain list through stories with trials, which reach every outcome" {
  set_time_limit(5m)
  starts: List<List<Action>> = [
    [],
    opening + tried,
    opening + [:release(:q)],
    opening + [:release(:q)],
    redrawn,
  ]
  seen = outcomes_of(starts, 10, seed => model.story_with_trials(seed, 50))

  kinds = ["stage", "drop", "try", "publish", "a shortcut from"]
  expect seen.filter(outcome => kinds.any(kind => outcome.starts_with(kind))) == [
    "a shortcut from a trial",
    "drop 204",
    "drop 404 not_found",
    "publish 200",
    "publish 404 not_found",
    "publish 409 out_of_order",
    "publish 409 shortcut",
    "publish 409 stale_trial",
    "published unchanged",
    "stage 200",
    "stage 201",
    "stage 404 not_found",
    "stage 409 not_released",
    "stage 422 blocked_move",
    "stage 422 trick_not_used",
    "try 200",
    "try 201",
    "try 403 forbidden",
    "try 404 not_found",
    "try 409 stale_trial",
    "try 422 blocked_move",
  ]
}

test "the server agrees with the plain list through stories with additions, which reach every outcome" {
  set_time_limit(5m)
  teaching_float: List<Action> = opening + [:draft_pack(:p, :only_a, :only_float), :release(:p)]
  shortcut = Action.solve(:a, :bo, :circling, back: 0)
  loose = Action.revise(:b, Sketch { beach: :sealed, solution: :waiting, intent: :nothing })
  unplanned = Action.revise(:b, Sketch { beach: :sealed, solution: :strolling, intent: :climbing })
  starts: List<List<Action>> = [
    redrawn,
    teaching_float + [shortcut],
    teaching_float + [loose],
    teaching_float + [shortcut, loose],
    teaching_float + [unplanned],
    teaching_float + [:draft_pack(:q, :only_b, :anything), :release(:q)],
  ]
  seen = outcomes_of(starts, 24, seed => model.story_with_additions(seed, 12))

  // With two levels, no pack is ever full.
  expect seen.filter(outcome => outcome.starts_with("add")) == [
    "add 200",
    "add 201",
    "add 404 not_found",
    "add 409 level_taken",
    "add 409 not_released",
    "add 409 out_of_order",
    "add 422 bad_position",
    "add 422 unknown_level",
  ]
}
