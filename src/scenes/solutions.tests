// Taking in solutions, and what a shortcut does to a level's claims.
import tasks
import server/scenarios { stored_rows }
import /src/helpers {
  around, draft, floating, leaky_beach, log_in, new_tester, refusal, release_bay, release_drift,
  release_steps, rows, sealed_beach, sign_up, submit, waits_then_push,
}
import /src/main { with_server }

with scenarios

test "a solution is kept once, if it wins, and only its author and the designer see it" {
  with_server(() => {
    dee = log_in("dee")
    (tess, tom) = (new_tester(dee, "tess"), new_tester(dee, "tom"))
    _ = dee.put("/levels/a", draft(leaky_beach, "www"))
    expect submit(sign_up("ann"), "a", "www").status() == 404
    expect refusal(submit(tess, "a", "ww")) == "422 not_a_win"
    expect submit(tess, "a", "rdu").status() == 201 and submit(tess, "a", "rdu").status() == 200

    own = tess.get("/levels/a/solutions")
    expect own.int_at("items.size") == 1
    expect own.json_at("items.0.win") == `{"length":3,"tricks":["climb","float"]}`
    expect tom.get("/levels/a/solutions").int_at("items.size") == 0
    expect dee.get("/levels/a/solutions").int_at("items.size") == 2
  })
}

test "a solution has up to 1,000 lower-case moves, and a search names a real trick" {
  with_server(() => {
    release_steps(log_in("dee"))
    ann = sign_up("ann")
    for moves in [waits_then_push(1_001), "r" + "w".repeat(1_000), "R"] {
      expect submit(ann, "a", moves).status() == 400
    }

    expect ann.get("/me/records").int_at("items.size") == 0
    longest = submit(ann, "a", waits_then_push(1_000))
    expect longest.status() == 201 and longest.int_at("win.length") == 1_000
    expect ann.get("/levels/a/solutions?without=swim").status() == 400
  })
}

test "a shortcut withdraws a level's claim, until a revision closes it" {
  with_server(() => {
    dee = log_in("dee")
    tess = new_tester(dee, "tess")
    _ = dee.put("/levels/a", floating(leaky_beach))
    expect submit(tess, "a", "rdu").json_at("bypassed") == "[]"
    expect submit(tess, "a", around).json_at("bypassed") == `["float"]`
    expect tess.get("/levels/a").json_at("requires") == "[]"
    expect dee.get("/levels/a/design").json_at("bypassed") == `["float"]`

    shortcuts = dee.get("/levels/a/solutions?without=float")
    expect shortcuts.int_at("items.size") == 1 and shortcuts.text_at("items.0.by") == "tess"
    expect refusal(dee.put("/levels/a", floating(leaky_beach))) == "409 shortcut"

    for _ in 0..2 {
      expect dee.put("/levels/a", floating(sealed_beach)).int_at("level.revision") == 2
    }

    expect tess.get("/levels/a").json_at("requires") == `["float"]`
    expect tess.get("/levels/a/solutions").json_at("items.1.win_now") == "null"

    // The shortcut is remembered, though it doesn't work on the current revision.
    expect refusal(dee.put("/levels/a", floating(leaky_beach))) == "409 shortcut"
  })
}

test "a late shortcut that no longer works drops no claim, but stops the old design's return" {
  with_server(() => {
    (dee, ann) = (log_in("dee"), sign_up("ann"))
    release_drift(dee)
    expect dee.put("/levels/drift", floating(sealed_beach)).status() == 200
    late = ann.post("/levels/drift/solutions", `{"moves":"dldrrdru","revision":1}`)
    expect late.status() == 201 and late.json_at("win_now") == "null"
    expect late.json_at("bypassed") == "[]" and late.json_at("is_record") == "false"

    expect ann.get("/levels/drift").json_at("requires") == `["float"]`
    expect rows(ann.get("/me/records"), "completed.revision rank") == "1 null"
    expect refusal(dee.put("/levels/drift", floating(leaky_beach))) == "409 shortcut"
  })
}

test "the designer's own earlier solution can be a shortcut" {
  with_server(() => {
    dee = log_in("dee")
    _ = dee.put("/levels/a", draft(leaky_beach, around))
    expect refusal(dee.put("/levels/a", floating(leaky_beach))) == "409 shortcut"
  })
}

test "a repeat or a refusal stores nothing, even under a new idempotency key" {
  with_server(() => {
    release_bay(log_in("dee"))
    ann = sign_up("ann")
    first = ann.with_header("idempotency-key", "first")
    expect submit(first, "shove", "r").status() == 201

    stored = stored_rows().size
    expect submit(ann.with_header("idempotency-key", "second"), "shove", "r").status() == 200
    expect submit(ann.with_header("idempotency-key", "third"), "shove", "l").status() == 422
    expect submit(first, "shove", "r").status() == 201
    expect stored_rows().size == stored
  })
}

test "a shortcut that races with a new claim always defeats it" {
  with_server(() => {
    dee = log_in("dee")
    tess = new_tester(dee, "tess")
    _ = dee.put("/levels/a", draft(leaky_beach, "www"))
    _ = simulate(only: [], () => tasks.map_index(2, i => {
      if i == 0 { dee.put("/levels/a", floating(leaky_beach)) } else { submit(tess, "a", around) }
    }))

    expect tess.get("/levels/a").json_at("requires") == "[]"
  })
}
