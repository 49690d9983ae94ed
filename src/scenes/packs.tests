// Drafting and releasing a pack, and keeping its tricks in order.
import server/scenarios { anonymous }
import /src/helpers {
  around, draft, draft_bay, draft_drift, floating, log_in, new_tester, pack, refusal, release_bay,
  release_pack, sealed_beach, sign_up, submit,
}
import /src/main { with_server }

with scenarios

test "anyone can fetch a pack once it's released, and it then can't be saved" {
  with_server(() => {
    (dee, guest) = (log_in("dee"), anonymous())
    draft_bay(dee)
    expect guest.get("/packs/bay").status() == 404 and guest.get("/levels/drift").status() == 404
    expect guest.get("/packs").int_at("items.size") == 0
    expect new_tester(dee, "tess").get("/packs/bay").status() == 200

    for _ in 0..2 { expect dee.post("/packs/bay/release", "").status() == 200 }
    fetched = guest.get("/packs/bay")
    expect fetched.text_at("levels.0.id") == "shove" and fetched.int_at("levels.1.par") == 3
    expect not fetched.contains("www")
    expect guest.get("/packs").int_at("items.0.level_count") == 2
    expect guest.get("/levels/drift").status() == 200
    expect refusal(dee.put("/packs/bay", pack("shove", "push"))) == "409 released"
  })
}

test "a pack lists real levels, once each, and a level is released in only one pack" {
  with_server(() => {
    dee = log_in("dee")
    release_bay(dee)
    expect refusal(dee.put("/packs/cove", pack("shove lost"))) == "422 unknown_level"
    expect dee.put("/packs/cove", pack(each("", "shove shove"))).status() == 400
    expect dee.put("/packs/cove", pack("shove", "push", assumes: "push")).status() == 400
    expect dee.put("/packs/cove", pack("shove", "push")).status() == 201
    expect refusal(dee.post("/packs/cove/release", "")) == "409 level_taken"
  })
}

test "a pack isn't released while its tricks are out of order, or a shortcut skips one" {
  with_server(() => {
    dee = log_in("dee")
    draft_bay(dee)
    swapped = dee.put("/packs/bay", pack("drift shove", "push float"))
    expect swapped.json_at("problems") == `[{"flaw":"too_early","trick":"float","position":0}]`
    expect refusal(dee.post("/packs/bay/release", "")) == "409 out_of_order"

    expect dee.put("/packs/bay", pack("shove drift", "push float")).json_at("problems") == "[]"
    _ = submit(new_tester(dee, "tess"), "drift", around)
    expect dee.get("/packs/bay/check").text_at("problems.0.flaw") == "skippable"
    expect refusal(dee.post("/packs/bay/release", "")) == "409 out_of_order"
    expect anonymous().get("/levels/shove").status() == 404
  })
}

test "a revision can't put a released pack out of order" {
  with_server(() => {
    dee = log_in("dee")
    release_bay(dee)
    expect refusal(dee.put("/levels/shove", draft("@$-=.", "rww", "push"))) == "409 out_of_order"
    expect refusal(dee.put("/levels/drift", draft(sealed_beach, "www"))) == "409 out_of_order"
    expect anonymous().get("/levels/shove").int_at("revision") == 1
  })
}

test "players' shortcuts leave a pack released, and its levels can be mended one at a time" {
  with_server(() => {
    (dee, ann) = (log_in("dee"), sign_up("ann"))
    draft_drift(dee)
    _ = dee.put("/levels/hop", draft("@=-$. -----", "rrr", "climb"))
    release_pack(dee, "dunes", pack("drift hop", "float climb", assumes: "push"))
    expect submit(ann, "hop", "drrur").status() == 201
    expect submit(ann, "drift", around).status() == 201
    expect dee.get("/packs/dunes/check").int_at("problems.size") == 2
    expect anonymous().get("/packs/dunes").json_at("levels.0.requires") == "[]"

    expect dee.put("/levels/drift", floating(sealed_beach)).status() == 200
    expect dee.get("/packs/dunes/check").int_at("problems.size") == 1
  })
}
