// Staging, trying, previewing and publishing a trial.
import tasks
import server/scenarios { TestClient, anonymous, kill, start, stored_rows }
import /src/helpers {
  around, draft, far_around, floating, leaky_beach, log_in, new_tester, publish, ranking, refusal,
  release_bay, release_drift, rocky_beach, rows, sealed_beach, sign_up, stage, submit, try_trial,
}
import /src/main { with_server }

with scenarios

// Ann has pushed the crate around, so the released "drift" claims nothing, and Bob has waited. The
// scene is given the designer, a tester and Ann.
fn with_drift_solved(scene: fn(TestClient, TestClient, TestClient)) {
  with_server(() => {
    (dee, ann, bob) = (log_in("dee"), sign_up("ann"), sign_up("bob"))
    release_drift(dee)
    expect submit(ann, "drift", around).status() == 201
    expect submit(bob, "drift", "www").status() == 201
    scene(dee, new_tester(dee, "tess"), ann)
  })
}

test "testers see a trial without its solution, and players see no change" {
  with_drift_solved((dee, tess, ann) => {
    public = ["/levels/drift", "/packs/lagoon", "/levels/drift/ranking", "/levels/drift/revisions"]
    before = public.map(path => ann.get(path).body)
    staged = stage(dee, "drift", floating(rocky_beach))
    expect staged.status() == 201
    expect staged.body
      == `{"level":"drift","trial":1,"title":"A beach","puzzle":`
        + `{"rows":["-@---","#$=.-","-----","-----"],"tide":{"period":3,"toward":"right"}},`
        + `"par":3,"intends":["float"]}`
    expect tess.get("/levels/drift/trial").body == staged.body
    expect tess.get("/trials").body == `{"items":[` + staged.body + `],"next":null}`
    expect public.map(path => ann.get(path).body) == before
  })
}

test "a trial's routes refuse those who may not use them, whether or not there's a trial" {
  with_drift_solved((dee, tess, ann) => {
    if each(true, false) { _ = stage(dee, "drift", floating(rocky_beach)) }
    for (client, status) in [(ann, 403), (anonymous(), 401)] {
      expect client.get("/trials").status() == status
      expect client.get("/levels/drift/trial").status() == status
      expect client.get("/levels/lost/trial").status() == status
      expect try_trial(client, "drift", 1, "www").status() == status
      expect client.post("/levels/drift/trial/solutions", `{}`).status() == status
    }

    for (client, status) in [(tess, 403), (ann, 403), (anonymous(), 401)] {
      expect stage(client, "drift", floating(sealed_beach)).status() == status
      expect client.delete("/levels/drift/trial").status() == status
      expect publish(client, "drift", 1).status() == status
      expect client.get("/levels/drift/trial/check").status() == status
      expect client.get("/levels/drift/trial/records").status() == status
    }
  })
}

test "a trial needs a released level and a sound design, and a refusal uses up no number" {
  with_server(() => {
    dee = log_in("dee")
    release_drift(dee)
    sound = floating(sealed_beach)
    _ = dee.put("/levels/spare", sound)
    expect refusal(stage(dee, "spare", sound)) == "409 not_released"
    expect stage(dee, "lost", sound).status() == 404
    expect refusal(stage(dee, "drift", draft(sealed_beach, "w", "float"))) == "422 not_a_win"
    expect refusal(stage(dee, "drift", draft(sealed_beach, "www", "push"))) == "422 trick_not_used"
    expect dee.get("/levels/drift/trial").status() == 404
    expect stage(dee, "drift", floating(sealed_beach)).int_at("trial") == 1
  })
}

test "each level numbers its own trials, and reuses no number after a drop or a crash" {
  with_server(() => {
    dee = log_in("dee")
    release_bay(dee)
    expect stage(dee, "shove", draft("@$-.", "rr")).status() == 201
    expect stage(dee, "drift", floating(rocky_beach)).status() == 201
    for _ in 0..2 {
      replaced = stage(dee, "drift", floating(sealed_beach))
      expect replaced.status() == 200 and replaced.int_at("trial") == 2
    }

    expect dee.delete("/levels/drift/trial").status() == 204
    expect dee.delete("/levels/drift/trial").status() == 404
    kill()
    start([])
    expect stage(dee, "drift", floating(sealed_beach)).status() == 201

    first = dee.get("/trials?limit=1")
    expect rows(first, "level trial") == "drift 3"
    expect rows(dee.get("/trials?from={first.text_at("next")}"), "level trial") == "shove 1"
  })
}

test "the designer's solution to a trial is a submitted one, which can disprove a live claim" {
  with_server(() => {
    dee = log_in("dee")
    release_drift(dee)
    for _ in 0..2 { _ = stage(dee, "drift", draft(leaky_beach, around)) }

    expect anonymous().get("/levels/drift").json_at("requires") == "[]"
    expect ranking("drift") == "" and dee.get("/me/records").int_at("items.size") == 0

    _ = dee.delete("/levels/drift/trial")
    listed = dee.get("/levels/drift/solutions")
    expect rows(listed, "moves revision") == "www 1, {around} null"
    expect not listed.json_at("items.0").contains("trial") and listed.int_at("items.1.trial") == 1
    expect refusal(dee.put("/levels/drift", floating(leaky_beach))) == "409 shortcut"
  })
}

test "a tester's win on a trial is kept once, says what it skips, and earns nothing" {
  with_drift_solved((dee, tess, _) => {
    expect try_trial(tess, "drift", 1, "www").status() == 404
    _ = stage(dee, "drift", floating(rocky_beach))
    expect refusal(try_trial(tess, "drift", 1, around)) == "422 blocked_move"
    expect refusal(try_trial(tess, "drift", each(0, 2), around)) == "409 stale_trial"

    won = `{"length":12,"tricks":["push","climb"]}`
    for status in [201, 200] {
      reply = try_trial(tess, "drift", 1, far_around)
      expect reply.status() == status
      expect reply.json_at("win") == won and reply.json_at("win_now") == won
      expect reply.json_at("skips") == `["float"]` and reply.json_at("bypassed") == "[]"
      expect reply.json_at("is_record") == "false"
    }

    expect tess.get("/me/records").int_at("items.size") == 0
    expect ranking("drift") == "1 bob 3, 2 ann 8"

    stored = stored_rows().size
    expect try_trial(tess.with_header("idempotency-key", "new"), "drift", 1, far_around).status()
      == 200
    expect stored_rows().size == stored
  })
}

test "a shortcut on a trial drops the live claim at once, and outlasts the trial" {
  with_server(() => {
    dee = log_in("dee")
    release_drift(dee)
    tess = new_tester(dee, "tess")
    _ = stage(dee, "drift", floating(rocky_beach))
    reply = try_trial(tess, "drift", 1, far_around)
    expect reply.json_at("skips") == `["float"]` and reply.json_at("bypassed") == `["float"]`
    expect anonymous().get("/levels/drift").json_at("requires") == "[]"

    expect dee.delete("/levels/drift/trial").status() == 204
    expect dee.delete("/levels/drift/trial").status() == 404
    expect rows(tess.get("/levels/drift/solutions"), "moves trial revision")
      == "{far_around} 1 null"
    expect refusal(dee.put("/levels/drift", floating(rocky_beach))) == "409 shortcut"
    staged = stage(dee, "drift", floating(sealed_beach))
    expect staged.status() == 201 and staged.int_at("trial") == 2
  })
}

test "no limit refuses a tester's win on a trial" {
  with_drift_solved((dee, tess, _) => {
    _ = stage(dee, "drift", floating(rocky_beach))
    for waits in 3..=303 {
      expect try_trial(tess, "drift", 1, "w".repeat(waits)).status() == 201
    }
  })
}

test "a preview says whose records would stand, and counts each solution as it comes" {
  with_drift_solved((dee, tess, _) => {
    expect dee.get("/levels/drift/trial/check").status() == 404
    expect dee.get("/levels/drift/trial/records").status() == 404
    _ = stage(dee, "drift", floating(rocky_beach))
    expect dee.get("/levels/drift/trial/check").body
      == `{"trial":1,"records":{"stands":1,"longer":0,"broken":1,"restored":0,"still_broken":0},`
        + `"shortcuts":[],"problems":[]}`

    fields = "player standing before after"
    expect rows(dee.get("/levels/drift/trial/records"), fields)
      == "ann broken 8 null, bob stands 3 3"
    next = dee.get("/levels/drift/trial/records?limit=1").text_at("next")
    expect rows(dee.get("/levels/drift/trial/records?from={next}"), fields) == "bob stands 3 3"

    _ = try_trial(tess, "drift", 1, far_around)
    expect dee.get("/levels/drift/trial/check").json_at("shortcuts")
      == `[{"trick":"float","by":"tess","moves":"drddllurrdru"}]`
  })
}

test "a preview gives each trick's shortest shortcut, and of equals the earliest" {
  with_server(() => {
    (dee, ann, bo, cy) = (log_in("dee"), sign_up("ann"), sign_up("bo"), sign_up("cy"))
    release_drift(dee)

    // Bo's is neither the first nor the last by member, and it has the most moves, though it wins
    // in 8.
    padded = "{around}wwwwwwww"
    for (player, moves) in [(ann, far_around), (bo, padded), (ann, around), (cy, around)] {
      expect submit(player, "drift", moves).status() == 201
    }

    _ = stage(dee, "drift", draft(leaky_beach, "rdu", "float climb"))
    expect rows(dee.get("/levels/drift/trial/check"), "trick by moves", "shortcuts")
      == "float bo {padded}, climb dee www"
  })
}

test "a preview lists the problems that the pack would gain" {
  with_server(() => {
    dee = log_in("dee")
    release_drift(dee)
    _ = stage(dee, "drift", draft(leaky_beach, "www"))
    expect dee.get("/levels/drift/trial/check").json_at("problems")
      == `[{"flaw":"skippable","trick":"float","position":0}]`

    expect stage(dee, "drift", draft(leaky_beach, around)).status() == 200
    check = dee.get("/levels/drift/trial/check")
    expect check.json_at("shortcuts") == "[]"
      and check.json_at("problems")
        == `[{"flaw":"unplanned","trick":"push","position":0},{"flaw":"never_used","trick":"float"}]`
    expect refusal(publish(dee, "drift", 2)) == "409 out_of_order"

    // That solution has made the live lesson skippable, so it's no longer a new problem.
    _ = stage(dee, "drift", draft(sealed_beach, "www"))
    expect dee.get("/levels/drift/trial/check").json_at("problems") == "[]"
    expect publish(dee, "drift", 3).status() == 200
  })
}

test "a leaky trial isn't published, and its replacement is, with the previewed standings" {
  with_drift_solved((dee, tess, _) => {
    expect publish(dee, "drift", 1).status() == 404
    _ = stage(dee, "drift", floating(rocky_beach))
    _ = try_trial(tess, "drift", 1, far_around)
    expect refusal(publish(dee, "drift", 1)) == "409 shortcut"
    expect tess.get("/levels/drift/trial").int_at("trial") == 1

    for _ in 0..2 {
      staged = stage(dee, "drift", floating(sealed_beach))
      expect staged.status() == 200 and staged.int_at("trial") == 2
    }

    expect refusal(try_trial(tess, "drift", 1, "www")) == "409 stale_trial"
    expect refusal(publish(dee, "drift", 1)) == "409 stale_trial"
    expect submit(sign_up("cat"), "drift", around).status() == 201
    check = dee.get("/levels/drift/trial/check")
    expect check.json_at("shortcuts") == "[]"
    expect check.int_at("records.stands") == 1 and check.int_at("records.broken") == 2
    previewed = dee.get("/levels/drift/trial/records")

    kill()
    start([])
    published = publish(dee, "drift", 2)
    expect published.status() == 200 and published.body == dee.get("/levels/drift/design").body
    expect published.int_at("level.revision") == 2
    expect published.json_at("level.requires") == `["float"]`
    expect dee.get("/levels/drift/revisions").json_at("items.0.records") == check.json_at("records")
    expect dee.get("/levels/drift/revisions/2/records").body == previewed.body
    expect rows(previewed, "player standing") == "ann broken, bob stands, cat broken"
    expect dee.get("/levels/drift/trial").status() == 404
    expect dee.get("/trials").int_at("items.size") == 0
  })
}

test "a save leaves the trial in place, and a trial of the live design makes no revision" {
  with_server(() => {
    dee = log_in("dee")
    release_drift(dee)
    _ = stage(dee, "drift", floating(sealed_beach))
    renamed = draft(leaky_beach, "www", "float", title: "Another")
    expect dee.put("/levels/drift", renamed).int_at("level.revision") == 2
    expect dee.get("/levels/drift/trial").int_at("trial") == 1
    published = publish(dee, "drift", 1)
    expect published.int_at("level.revision") == 3 and published.text_at("level.title") == "A beach"

    expect stage(dee, "drift", floating(sealed_beach)).int_at("trial") == 2
    again = publish(dee, "drift", 2)
    expect again.status() == 200 and again.int_at("level.revision") == 3
    expect dee.get("/levels/drift/trial").status() == 404
  })
}

test "a win on a trial isn't ranked when it's published, until it's submitted again" {
  with_drift_solved((dee, tess, _) => {
    _ = submit(tess, "drift", "rdwuww")
    _ = stage(dee, "drift", floating(sealed_beach))
    _ = try_trial(tess, "drift", 1, "rlw")
    _ = publish(dee, "drift", 1)
    expect ranking("drift") == "1 bob 3, 2 tess 6"
    expect submit(tess, "drift", "rlw").status() == 201
    expect ranking("drift") == "1 bob 3, 1 tess 3"
  })
}

test "publishing again under the same idempotency key gets the first reply" {
  with_drift_solved((dee, _, _) => {
    _ = stage(dee, "drift", floating(sealed_beach))
    keyed = dee.with_header("idempotency-key", "once")
    first = publish(keyed, "drift", 1)
    if each(true, false) { _ = stage(dee, "drift", floating(rocky_beach)) }
    retry = publish(keyed, "drift", 1)
    expect retry.status() == 200 and retry.body == first.body
  })
}

test "a trial that's staged while another is being published is never published in its place" {
  with_drift_solved((dee, _, _) => {
    _ = stage(dee, "drift", floating(sealed_beach))
    replies = simulate(only: [], () => tasks.map_index(2, i => {
      if i == 0 { publish(dee, "drift", 1) } else { stage(dee, "drift", floating(rocky_beach)) }
    }))

    is_published = replies[0].status() == 200
    if not is_published { expect refusal(replies[0]) == "409 stale_trial" }
    expect rows(dee.get("/levels"), "puzzle.rows")
      == "[{(if is_published { sealed_beach } else { leaky_beach }).replace(" ", ",")}]"
    expect dee.get("/levels/drift/trial").int_at("trial") == 2
  })
}

test "a shortcut that races with publishing either stops it, or is told that the trial is gone" {
  with_drift_solved((dee, tess, _) => {
    _ = stage(dee, "drift", floating(rocky_beach))
    replies = simulate(only: [], () => tasks.map_index(2, i => {
      if i == 0 { publish(dee, "drift", 1) } else { try_trial(tess, "drift", 1, far_around) }
    }))

    expect replies.map(reply => reply.status()) is [200, 404] | [409, 201]
  })
}

test "whatever fails, a trial is either published and ended, or still there" {
  with_drift_solved((dee, _, _) => {
    _ = stage(dee, "drift", floating(sealed_beach))
    published = simulate(() => publish(dee, "drift", 1))
    is_revised = dee.get("/levels/drift").int_at("revision") == 2
    if published.end is :status(200) { expect is_revised }
    expect dee.get("/levels/drift/trial").status() == if is_revised { 404 } else { 200 }
  })
}
