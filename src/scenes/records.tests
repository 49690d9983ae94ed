// Credit and rankings, and what a revision does to them.
import tasks
import server/scenarios { anonymous, wait }
import /src/helpers {
  draft, draft_bay, log_in, new_tester, ranking, refusal, release, release_bay, rows, sign_up,
  submit,
}
import /src/main { with_server }

with scenarios

test "a ranking has each player's shortest solution, and equals share a rank, earliest first" {
  with_server(() => {
    release_bay(log_in("dee"))
    (ann, bo, cy) = (sign_up("ann"), sign_up("bo"), sign_up("cy"))
    _ = submit(ann, "shove", "wwr")
    _ = submit(bo, "shove", "wwwr")
    _ = submit(cy, "shove", "wr")
    expect submit(bo, "shove", "wr").json_at("is_record") == "true"
    expect submit(cy, "shove", each("wrw", "wwr")).json_at("is_record") == "false"
    _ = submit(ann, "drift", "www")
    expect ranking("shove") == "1 cy 2, 1 bo 2, 3 ann 3"
    expect rows(ann.get("/me/records"), "level rank length") == "drift 1 3, shove 3 3"

    next = ann.get("/levels/shove/ranking?limit=2").text_at("next")
    expect rows(ann.get("/levels/shove/ranking?from={next}"), "rank player") == "3 ann"
  })
}

test "a solution from before the release earns nothing until it's submitted again" {
  with_server(() => {
    dee = log_in("dee")
    tess = new_tester(dee, "tess")
    draft_bay(dee)
    _ = submit(tess, "shove", "r")
    release(dee, "bay")
    _ = submit(tess, "shove", "wr")
    _ = dee.put("/levels/shove", draft("@$.-", "r", "push"))
    expect ranking("shove") == "1 tess 2"
    expect submit(tess, "shove", "r").status() == 201
    expect ranking("shove") == "1 tess 1"
  })
}

test "a revision keeps everyone's credit, but ranks only the solutions that still work" {
  with_server(() => {
    (dee, ann, bo) = (log_in("dee"), sign_up("ann"), sign_up("bo"))
    release_bay(dee)
    _ = submit(ann, "shove", "r")
    _ = submit(bo, "shove", "r")
    _ = submit(bo, "shove", "wrr")
    credit = ann.get("/me/records").json_at("items.0.completed")

    expect dee.put("/levels/shove", draft("@$-.", "rr", "push")).status() == 200
    expect ranking("shove") == "1 bo 3"
    expect rows(ann.get("/me/records"), "level rank length") == "shove null null"

    // Undoing the revision brings the records back.
    expect dee.put("/levels/shove", draft("@$.", "r", "push")).status() == 200
    expect ranking("shove") == "1 ann 1, 1 bo 1"
    expect ann.get("/me/records").json_at("items.0.completed") == credit
  })
}

test "credit has the time of the first win, and a revision has the time that it was saved" {
  with_server(() => {
    (dee, ann) = (log_in("dee"), sign_up("ann"))
    release_bay(dee)
    for moves in ["wr", "r"] {
      wait(1h)
      _ = submit(ann, "shove", moves)
    }

    wait(1h)
    _ = dee.put("/levels/shove", draft("@$.-", "r", "push"))
    expect ann.get("/me/records").text_at("items.0.completed.at").starts_with("2027-03-01T10:00")
    revisions = ann.get("/levels/shove/revisions")
    expect revisions.text_at("items.0.at").starts_with("2027-03-01T12:00")
    expect revisions.text_at("items.1.at").starts_with("2027-03-01T09:00")
  })
}

test "each revision shows whose records still stand" {
  with_server(() => {
    (dee, guest) = (log_in("dee"), anonymous())
    release_bay(dee)
    (ann, bo, cy) = (sign_up("ann"), sign_up("bo"), sign_up("cy"))
    for (player, moves) in [(ann, "r"), (bo, "r"), (bo, "wrr"), (cy, "wwwr")] {
      _ = submit(player, "shove", moves)
    }

    _ = dee.put("/levels/shove", draft("@$-.", "rr", "push"))
    _ = dee.put("/levels/shove", draft("@$--.", "rrr", "push"))
    _ = dee.put("/levels/shove", draft("@$.", "r", "push"))
    _ = dee.put("/levels/shove", draft("@$.#", "r", "push"))

    for number, expected in [
      "",
      "ann broken 1 null, bo longer 1 3, cy broken 4 null",
      "ann still_broken null null, bo broken 3 null, cy still_broken null null",
      "ann restored null 1, bo restored null 1, cy restored null 4",
      "ann stands 1 1, bo stands 1 1, cy stands 4 4",
    ] {
      shown = rows(
        guest.get("/levels/shove/revisions/{number + 1}/records"),
        "player standing before after",
      )
      expect shown.split_text(", ").list().sorted().join(", ") == expected
    }

    tallies =
      "revision records.stands records.longer records.broken records.restored records.still_broken"
    expect rows(guest.get("/levels/shove/revisions"), tallies)
      == "5 3 0 0 0 0, 4 0 0 0 3 0, 3 0 0 1 0 2, 2 0 1 2 0 0, 1 0 0 0 0 0"
    expect guest.get("/levels/shove/revisions/6/records").status() == 404
  })
}

test "players don't see the revisions from before a level's release" {
  with_server(() => {
    (dee, guest) = (log_in("dee"), anonymous())
    draft_bay(dee)
    _ = dee.put("/levels/shove", draft("@$-.", "rr", "push"))
    expect guest.get("/levels/shove/revisions").status() == 404
    release(dee, "bay")
    expect rows(guest.get("/levels/shove/revisions"), "revision") == "2"
    expect guest.get("/levels/shove/revisions/1/records").status() == 404
    expect rows(dee.get("/levels/shove/revisions"), "revision") == "2, 1"

    // Nor can they get there with the designer's cursor.
    next = dee.get("/levels/shove/revisions?limit=1").text_at("next")
    expect rows(dee.get("/levels/shove/revisions?from={next}"), "revision") == "1"
    expect rows(guest.get("/levels/shove/revisions?from={next}"), "revision") == ""
  })
}

test "a late win on an older revision earns credit, and is ranked only if it still works" {
  with_server(() => {
    (dee, ann) = (log_in("dee"), sign_up("ann"))
    release_bay(dee)
    _ = dee.put("/levels/shove", draft("@$-.", "rr", "push"))
    expect refusal(submit(ann, "shove", "r")) == "422 not_a_win"
    expect ann.post("/levels/shove/solutions", `{"moves":"r","revision":3}`).status() == 404

    late = ann.post("/levels/shove/solutions", `{"moves":"r","revision":1}`)
    expect late.status() == 201 and late.json_at("win_now") == "null"
    expect rows(ann.get("/me/records"), "completed.revision rank") == "1 null"
    expect ranking("shove") == ""

    _ = ann.post("/levels/shove/solutions", `{"moves":"wrr","revision":1}`)
    expect ranking("shove") == "1 ann 3"
  })
}

test "a win on a draft earns nothing, even if it's sent after the release" {
  with_server(() => {
    dee = log_in("dee")
    draft_bay(dee)
    _ = dee.put("/levels/shove", draft("@$-.", "rr", "push"))
    release(dee, "bay")
    (ann, tess) = (sign_up("ann"), new_tester(dee, "tess"))
    on_draft = `{"moves":"r","revision":1}`
    expect ann.post("/levels/shove/solutions", on_draft).status() == 404
    expect tess.post("/levels/shove/solutions", on_draft).status() == 201
    expect tess.get("/me/records").int_at("items.size") == 0
  })
}

test "solutions that race with a revision are ranked by it, whichever comes first" {
  with_server(() => {
    dee = log_in("dee")
    release_bay(dee)
    (ann, bo) = (sign_up("ann"), sign_up("bo"))
    _ = simulate(only: [], () => tasks.map_index(3, i => match i {
      0 => dee.put("/levels/shove", draft("@$-.", "rr", "push"))
      1 => ann.post("/levels/shove/solutions", `{"moves":"r","revision":1}`)
      else => submit(bo, "shove", "rr")
    }))

    expect ranking("shove") == "1 bo 2"
    expect rows(ann.get("/me/records"), "level rank") == "shove null"
  })
}

test "whatever fails, a revision is saved whole or not at all, and a retry is harmless" {
  with_server(() => {
    (dee, ann, bo) = (log_in("dee"), sign_up("ann"), sign_up("bo"))
    release_bay(dee)
    _ = submit(ann, "shove", "r")
    longer = draft("@$-.", "rr", "push")
    (solved, revised) =
      simulate(() => (submit(bo, "shove", "rr"), dee.put("/levels/shove", longer)))

    is_revised = bo.get("/levels/shove").int_at("revision") == 2
    if revised.end is :status(200) { expect is_revised }
    if solved.end is :status(201) { expect ranking("shove").contains("bo") }
    expect ranking("shove").contains("ann") == not is_revised

    expect dee.put("/levels/shove", longer).int_at("level.revision") == 2
    _ = submit(bo, "shove", "rr")
    expect ranking("shove") == "1 bo 2"
      and bo.get("/levels/shove/solutions").int_at("items.size") == 1
    expect rows(ann.get("/me/records"), "level rank") == "shove null"
  })
}
