// Adding a level to a released pack.
import tasks
import server/scenarios { TestClient, anonymous, kill, start }
import /src/helpers {
  add_level, around, draft, draft_drift, draft_steps, floating, lineup, log_in, new_tester, pack,
  ranking, refusal, release_bay, release_pack, rows, sealed_beach, sign_up, stage, submit,
}
import /src/main { with_server }

with scenarios

// The released "coast" has "one" and "drift", whose lesson Ann's shortcut has made skippable. "two"
// and "three" are drafts. The scene is given the designer, a tester and Ann.
fn with_levels_to_add(scene: fn(TestClient, TestClient, TestClient)) {
  with_server(() => {
    (dee, ann) = (log_in("dee"), sign_up("ann"))
    draft_steps(dee, "one two three")
    draft_drift(dee)
    release_pack(dee, "coast", pack("one drift", "float", assumes: "push"))
    expect submit(ann, "drift", around).status() == 201
    scene(dee, new_tester(dee, "tess"), ann)
  })
}

test "an added level is released in its place, at its current revision, and changes no other" {
  with_levels_to_add((dee, _, ann) => {
    guest = anonymous()
    others = ["/levels/drift", "/levels/drift/ranking", "/levels/drift/revisions", "/me/records"]
    before = others.map(path => ann.get(path).body)
    _ = dee.put("/levels/two", draft("@$.", "r", title: "Another"))

    added = add_level(dee, "coast", "two", 1)
    expect added.status() == 201 and rows(added, "id", "levels") == "one, two, drift"
    expect guest.get("/packs/coast").body == added.body
    expect rows(guest.get("/packs"), "id level_count") == "coast 3"
    expect rows(guest.get("/levels"), "id") == "drift, one, two"
    expect rows(guest.get("/levels/two/revisions"), "revision") == "2"
    expect others.map(path => ann.get(path).body) == before
  })
}

test "an added level is ranked from then on, and can have a trial" {
  with_levels_to_add((dee, tess, ann) => {
    _ = dee.put("/levels/two", draft("@$.", "r", title: "Another"))
    expect submit(tess, "two", "r").status() == 201
    _ = add_level(dee, "coast", "two", 1)
    expect ranking("two") == ""

    record = submit(ann, "two", "wr")
    expect record.status() == 201 and record.json_at("is_record") == "true"
    expect submit(tess, "two", "r").status() == 201
    expect ranking("two") == "1 tess 1, 2 ann 2"
    expect stage(dee, "two", draft("@$.", "r")).status() == 201
  })
}

test "a level goes last by default, and stays where it is after a retry or a crash" {
  with_levels_to_add((dee, _, _) => {
    _ = add_level(dee, "coast", "two", 1)
    added = add_level(dee, "coast", "three")
    expect added.status() == 201
    for position in [0, 99] {
      again = add_level(dee, "coast", "two", position)
      expect again.status() == 200 and again.body == added.body
    }

    kill()
    start([])
    expect lineup("coast") == "one, two, drift, three"
    expect refusal(dee.put("/packs/coast", pack("one drift", "float", "push"))) == "409 released"
  })
}

test "only the designer adds a level, and only a real one, at a position in a real pack" {
  with_levels_to_add((dee, tess, ann) => {
    for (client, status) in [(tess, 403), (ann, 403), (anonymous(), 401)] {
      expect add_level(client, "coast", "two").status() == status
    }

    for level in ["two", "nothing"] { expect add_level(dee, "nowhere", level).status() == 404 }
    expect refusal(add_level(dee, "coast", "nothing", 3)) == "422 unknown_level"
    for position in [3, -1, Int.max_value(), Int.min_value()] {
      expect refusal(add_level(dee, "coast", "two", position)) == "422 bad_position"
    }

    expect add_level(dee, "coast", "Not an id").status() == 400
    expect anonymous().get("/levels/two").status() == 404

    expect add_level(dee, "coast", "two", 2).status() == 201
    expect dee.post("/packs/coast/levels", `{"level":"three","position":null}`).status() == 201
    expect lineup("coast") == "one, drift, two, three"
  })
}

test "a level is added only to a released pack, and a draft pack that lists it keeps it" {
  with_levels_to_add((dee, _, _) => {
    _ = dee.put("/packs/cove", pack("two", assumes: "push"))
    release_pack(dee, "reef", pack("three", assumes: "push"))
    for level in ["one", "two", "nothing"] {
      expect refusal(add_level(dee, "cove", level)) == "409 not_released"
    }

    expect refusal(add_level(dee, "coast", "three", each<Int?>(none, 99))) == "409 level_taken"
    expect add_level(dee, "coast", "two", 0).status() == 201
    expect lineup("coast") == "two, one, drift"
    expect rows(dee.get("/packs/cove"), "id", "levels") == "two"
    expect refusal(dee.post("/packs/cove/release", "")) == "409 level_taken"
  })
}

test "a level that's added at position 7 of ten is eighth, and anyone can fetch it" {
  with_levels_to_add((dee, _, _) => {
    ids = List.filled_by(10, i => "step-{i}")
    draft_steps(dee, ids.join(" "))
    release_pack(dee, "long", pack(ids.join(" "), assumes: "push"))
    expect add_level(dee, "long", "two", 7).status() == 201
    expect lineup("long") == "{ids[..7].join(", ")}, two, {ids[7..].join(", ")}"
    expect anonymous().get("/levels/two").status() == 200
  })
}

test "a level is really added at every position, whether it goes last or before another" {
  set_time_limit(5m)
  levels_after = each(0, 1)
  with_levels_to_add((dee, _, _) => {
    release_pack(dee, "long", pack("two", assumes: "push"))
    for size in 1..200 {
      (id, position) = ("step-{size}", size - levels_after)
      _ = dee.put("/levels/{id}", draft("@$.", "r"))
      added = add_level(dee, "long", id, position)
      expect added.status() == 201 and added.int_at("levels.size") == size + 1
      expect added.text_at("levels.{position}.id") == id
    }

    expect anonymous().get("/packs/long").int_at("levels.size") == 200
  })
}

test "a pack is full at 200 levels" {
  with_levels_to_add((dee, _, _) => {
    ids = List.filled_by(199, i => "step-{i}")
    draft_steps(dee, ids.join(" "))
    release_pack(dee, "long", pack(ids.join(" "), assumes: "push"))
    expect add_level(dee, "long", "two").status() == 201
    expect refusal(add_level(dee, "long", "three")) == "409 pack_full"
    expect refusal(add_level(dee, "long", "three", 999)) == "409 pack_full"
    expect anonymous().get("/levels/three").status() == 404
    expect add_level(dee, "long", "two").status() == 200
    expect refusal(add_level(dee, "long", "one")) == "409 level_taken"
  })
}

test "an added level can't use a trick that's unplanned, or use one too early" {
  with_server(() => {
    dee = log_in("dee")
    release_bay(dee)
    _ = dee.put("/levels/hop", draft("@=-$.", "rrr", "climb"))
    _ = dee.put("/levels/wait", floating(sealed_beach))
    expect refusal(add_level(dee, "bay", "hop", 3)) == "422 bad_position"
    expect refusal(add_level(dee, "bay", "hop")) == "409 out_of_order"
    expect refusal(add_level(dee, "bay", "wait", 0)) == "409 out_of_order"
    expect lineup("bay") == "shove, drift"
    expect rows(anonymous().get("/levels"), "id") == "drift, shove"

    expect add_level(dee, "bay", "wait", 1).status() == 201
    expect dee.get("/packs/bay/check").json_at("problems") == "[]"
  })
}

test "an added level has to require a trick that it introduces, even after a shortcut" {
  with_server(() => {
    dee = log_in("dee")
    release_bay(dee)
    if each(true, false) { _ = submit(sign_up("ann"), "drift", around) }
    _ = dee.put("/levels/loose", draft(sealed_beach, "www"))
    _ = dee.put("/levels/strict", floating(sealed_beach))
    expect refusal(add_level(dee, "bay", "loose", 1)) == "409 out_of_order"
    expect add_level(dee, "bay", "loose", 2).status() == 201
    expect add_level(dee, "bay", "strict", 1).status() == 201
    expect dee.get("/packs/bay/check").json_at("problems") == "[]"
  })
}

test "of packs that race for a level, just one gets it, and no other addition is lost" {
  with_levels_to_add((dee, _, _) => {
    draft_steps(dee, "four")
    release_pack(dee, "reef", pack("four", assumes: "push"))
    _ = dee.put("/packs/cove", pack("two", assumes: "push"))
    replies = simulate(only: [], () => tasks.map_index(4, i => match i {
      0 => add_level(dee, "coast", "two", 0)
      1 => add_level(dee, "reef", "two")
      2 => dee.post("/packs/cove/release", "")
      else => add_level(dee, "coast", "three")
    }))

    statuses = replies.map(reply => reply.status())
    expect statuses is [201, 409, 409, 201] | [409, 201, 409, 201] | [409, 409, 200, 201]
    expect lineup("coast") == (if statuses[0] == 201 { "two, " } else { "" }) + "one, drift, three"
    expect lineup("reef") == if statuses[1] == 201 { "four, two" } else { "four" }
  })
}

test "a revision that races with its level's addition never puts the pack out of order" {
  with_levels_to_add((dee, _, _) => {
    replies = simulate(only: [], () => tasks.map_index(2, i => {
      if i == 0 {
        add_level(dee, "coast", "two")
      } else {
        dee.put("/levels/two", draft("@=-$.", "rrr"))
      }
    }))

    expect replies.map(reply => reply.status()) is [201, 409] | [409, 200]
    expect rows(dee.get("/packs/coast/check"), "flaw trick", "problems") == "skippable float"
  })
}

test "whatever fails, a level is either added and released, or neither, and a retry is safe" {
  with_levels_to_add((dee, _, ann) => {
    added = simulate(() => add_level(dee, "coast", "two", 1))
    is_released = ann.get("/levels/two").status() == 200
    if added.end is :status(201) { expect is_released }
    expect lineup("coast") == if is_released { "one, two, drift" } else { "one, drift" }

    expect add_level(dee, "coast", "two", 1).status() == if is_released { 200 } else { 201 }
    expect lineup("coast") == "one, two, drift"
  })
}
