// Who may call each route, and that no reply gives away a draft, a trial or anyone's moves.
import json
import server/access_test { Customer }
import server/request_search
import server/scenarios { anonymous }
import server/two_worlds
import /src/helpers {
  add_level, around, draft, floating, leaky_beach, log_in, new_tester, pack, publish, release_bay,
  release_pack, rocky_beach, sealed_beach, sign_up, stage, submit, try_trial,
}
import /src/main { with_server }

with scenarios

// The server starts with a released pack, and a level that's still a draft.
fn with_bay(scene: fn()) {
  with_server(() => {
    dee = log_in("dee")
    release_bay(dee)
    _ = dee.put("/levels/spare", floating(leaky_beach))
    scene()
  })
}

fn set_up_player(name: Str) -> Customer {
  (player, spare, dee) = (sign_up(name), log_in(name), log_in("dee"))
  _ = player.post(
    "/levels/drift/solutions",
    json.object().put("moves", around).put("revision", 1).finish(),
  )
  _ = dee.put("/levels/drift", floating(sealed_beach))
  _ = submit(player, "drift", "www")
  _ = stage(dee, "drift", floating(rocky_beach))
  _ = try_trial(dee, "drift", 1, "rlw")
  trial = stage(dee, "shove", draft("@$.-", "r", "push")).int_at("trial")
  _ = publish(dee, "shove", trial)
  _ = dee.put("/testers/{name}", "")
  _ = dee.delete("/testers/{name}")
  _ = dee.put("/packs/cove", pack("spare", "float"))
  _ = dee.put("/levels/treat", draft("@$.", "r"))
  _ = add_level(dee, "bay", "treat", 2)
  Customer {
    people: [player],
    staff: [dee],
    staff_only: [
      "GET /testers", "/testers/*", "PUT /levels/:id", "/levels/:id/design", "PUT /packs/:id",
      "/packs/:id/check", "/packs/:id/release", "/packs/:id/levels", "GET /trials",
      "/levels/:id/trial/*",
    ],
    leavers: [(spare, spare.new_request("POST", "/logout", ""))],
  }
}

test "players are kept apart, except in the rankings, and out of the designer's routes" {
  set_time_limit(5m)
  access_test.run(with_bay, set_up_player, [
    :shared_reply("GET /levels/:id/ranking"),
    :shared_reply("GET /levels/:id/revisions/:number/records"),
    // Anyone may read these once a level is released, without signing in.
    :outlives_removal("GET /levels/:id"),
    :outlives_removal("GET /levels/:id/ranking"),
    :outlives_removal("GET /levels/:id/revisions"),
    :outlives_removal("GET /packs/:id"),
  ])
}

test "no sequence of requests breaks a rule" (seed: request_search.Seed) {
  request_search.run(with_bay, seed, set_up_player)
}

test "players can't tell that there's a draft" {
  two_worlds.run(with_bay, worlds => {
    (dee, ann) = (log_in("dee"), sign_up("ann"))
    _ = submit(ann, "shove", "r")
    _ = worlds.secretly(owner: dee, outsiders: [ann, anonymous()], () => {
      _ = dee.put("/levels/secret", draft("@$-.", "rr"))
      dee.put("/packs/hidden", pack("secret", "push"))
    })
  })
}

// A cursor has a row's key, and so is only sent once a list has a second page.
test "a ranking's cursor doesn't tell that there's a draft" {
  two_worlds.run(with_bay, worlds => {
    (dee, ann, bo) = (log_in("dee"), sign_up("ann"), sign_up("bo"))
    _ = worlds.secretly(owner: dee, outsiders: [ann, anonymous()], () => {
      dee.put("/levels/secret", draft("@$-.", "rr"))
    })

    for (player, moves) in [(ann, "r"), (ann, "wr"), (bo, "wwr")] {
      _ = submit(player, "shove", moves)
    }

    worlds.also_get(["/levels/shove/ranking?limit=1", "/levels/shove/solutions?limit=1"])
  })
}

// The drafts sort before, between and after the rows that players see.
test "the pages of levels and packs don't tell that there's a draft" {
  two_worlds.run(with_bay, worlds => {
    (dee, ann) = (log_in("dee"), sign_up("ann"))
    release_pack(dee, "cove", pack("spare", "float"))
    for id in ["buoy", "eel", "wreck"] {
      _ = worlds.secretly(owner: dee, outsiders: [ann, anonymous()], () => {
        _ = dee.put("/levels/{id}", draft("@$.", "r"))
        dee.put("/packs/{id}", pack(id, "push"))
      })
    }

    for limit in 1..=3 {
      worlds.also_get(["/levels?limit={limit}", "/packs?limit={limit}"])
    }
  })
}

test "players can't tell what a level was before its release" {
  is_added = each(false, true)
  two_worlds.run(with_bay, worlds => {
    (dee, ann) = (log_in("dee"), sign_up("ann"))
    _ = worlds.secretly_either(
      owner: dee,
      outsiders: [ann, anonymous()],
      () => dee.put("/levels/new", draft("@$-.", "rr")),
      () => dee.put("/levels/new", draft("@$--.", "rrr")),
    )

    _ = dee.put("/levels/new", draft("@$.", "r", "push"))
    if is_added {
      expect add_level(dee, "bay", "new").status() == 201
    } else {
      release_pack(dee, "cove", pack("new", "push"))
    }

    _ = ann.post("/levels/new/solutions", `{"moves":"rr","revision":1}`)
    worlds.also_get(["/levels/new/revisions?limit=1", "/levels/new/revisions/1/records"])
  })
}

test "members can't tell which moves a player won with, even by sending the same ones" {
  two_worlds.run(with_bay, worlds => {
    (dee, ann, bo) = (log_in("dee"), sign_up("ann"), sign_up("bo"))
    tess = new_tester(dee, "tess")
    _ = worlds.secretly_either(
      owner: bo,
      outsiders: [ann, tess, anonymous()],
      () => submit(bo, "drift", "rlw"),
      () => submit(bo, "drift", "rdu"),
    )

    for member in [ann, tess] { expect submit(member, "drift", "rlw").status() == 201 }
    worlds.also_get(["/levels/drift/solutions?without=climb", "/levels/drift/ranking?limit=1"])
  })
}

test "members can't tell which moves the designer won with, even by sending the same ones" {
  two_worlds.run(with_bay, worlds => {
    (dee, ann) = (log_in("dee"), sign_up("ann"))
    tess = new_tester(dee, "tess")
    _ = worlds.secretly_either(
      owner: dee,
      outsiders: [ann, tess, anonymous()],
      () => dee.put("/levels/drift", draft(sealed_beach, "rlw", "float")),
      () => dee.put("/levels/drift", draft(sealed_beach, "rwl", "float")),
    )

    for member in [ann, tess] { expect submit(member, "drift", "rlw").status() == 201 }
  })
}

test "players can't tell that there's a trial, or that it was tried" {
  two_worlds.run(with_bay, worlds => {
    (dee, ann, bo) = (log_in("dee"), sign_up("ann"), sign_up("bo"))
    tess = new_tester(dee, "tess")
    _ = submit(ann, "drift", "rlw")
    _ = worlds.secretly(owner: dee, outsiders: [ann, anonymous()], () => {
      _ = stage(dee, "drift", floating(sealed_beach))
      expect try_trial(tess, "drift", 1, "rdu").status() == 201
      stage(dee, "drift", floating(rocky_beach))
    })

    for player in [ann, bo] { expect submit(player, "drift", "rdu").status() == 201 }
    for outsider in [ann, anonymous()] {
      _ = (try_trial(outsider, "drift", 2, "www"), publish(outsider, "drift", 2))
    }

    worlds.also_get(["/levels/drift/ranking?limit=1", "/levels/drift/solutions?limit=1"])
  })
}

test "testers can't tell which moves the designer won a trial with, even by sending the same ones" {
  two_worlds.run(with_bay, worlds => {
    dee = log_in("dee")
    tess = new_tester(dee, "tess")
    _ = worlds.secretly_either(
      owner: dee,
      outsiders: [tess],
      () => stage(dee, "drift", draft(sealed_beach, "rlw", "float")),
      () => stage(dee, "drift", draft(sealed_beach, "rwl", "float")),
    )

    expect try_trial(tess, "drift", 1, "rlw").status() == 201
  })
}
