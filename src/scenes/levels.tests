// Saving and listing levels, and the ids that levels and packs may have.
import server/scenarios { Reply, anonymous, kill, start }
import /src/helpers { draft, draft_steps, log_in, new_tester, pack, refusal, rows, sign_up, stage }
import /src/main { with_server }

with scenarios

test "only the designer drafts a level, and it survives a crash" {
  with_server(() => {
    (dee, shove) = (log_in("dee"), draft("@$.", "r"))
    expect anonymous().put("/levels/shove", shove).status() == 401
    expect sign_up("ann").put("/levels/shove", shove).status() == 403
    expect dee.put("/levels/shove", draft("-$.", "r")).status() == 400
    expect dee.put("/levels/shove", shove).status() == 201

    kill()
    start([])
    expect dee.put("/levels/shove", shove).status() == 200
  })
}

test "a level is saved only with a solution that wins, and uses the tricks that it requires" {
  with_server(() => {
    dee = log_in("dee")
    expect refusal(dee.put("/levels/a", draft("@$-=.", "r"))) == "422 not_a_win"
    expect dee.put("/levels/a", draft("@$-=.", "rr")).text_at("message") == "Move 2 is blocked."
    expect refusal(dee.put("/levels/a", draft("@$-=.", "rww", "float climb")))
      == "422 trick_not_used"
    expect dee.put("/levels/a", draft("@$-=.", "rww", "float float")).status() == 400
    expect dee.put("/levels/a", draft("@$-=.", each("", "rwx"))).status() == 400
    expect dee.get("/levels/a").status() == 404

    expect dee.put("/levels/a", draft("@$-=.", "rwwl", "float")).status() == 201
    expect dee.get("/levels/a/design").json_at("uses") == `["push","float"]`
    level = dee.get("/levels/a")
    expect level.json_at("requires") == `["float"]` and level.int_at("par") == 3
    expect not level.contains("rww")
  })
}

test "the tide runs the way that the designer says, and players are told which" {
  with_server(() => {
    dee = log_in("dee")
    beaches = [
      ("up", "..- ==- $$@"),
      ("down", "$$@ ==- ..-"),
      ("left", ".=$@ .=$-"),
      ("right", "@$=. -$=."),
    ]

    for (needed, beach) in beaches {
      for (toward, _) in beaches {
        reply = dee.put("/levels/a", draft(beach, "www", "convoy", toward: toward))
        if toward != needed { expect refusal(reply) == "422 not_a_win" }
      }

      expect dee.get("/levels/a").text_at("puzzle.tide.toward") == needed
    }
  })
}

test "levels are listed a page at a time" {
  with_server(() => {
    dee = log_in("dee")
    draft_steps(dee, "c a b")
    tess = new_tester(dee, "tess")
    first = tess.get("/levels?limit=2")
    expect first.int_at("items.size") == 2 and first.text_at("items.1.id") == "b"
    second = tess.get("/levels?limit=2&from={first.text_at("next")}")
    expect second.text_at("items.0.id") == "c" and second.json_at("next") == "null"
  })
}

test "a page has 50 levels, unless its caller asks for 1 to 200" {
  with_server(() => {
    dee = log_in("dee")
    draft_steps(dee, List.filled_by(51, i => "s{i.zero_pad(2)}").join(" "))
    first = dee.get("/levels")
    expect first.int_at("items.size") == 50
    second = dee.get("/levels?from={first.text_at("next")}")
    expect rows(second, "id") == "s50" and second.json_at("next") == "null"

    expect dee.get("/levels?limit=200").int_at("items.size") == 51
    for limit in [0, 201] { expect dee.get("/levels?limit={limit}").status() == 400 }
  })
}

test "the title of a level or a pack has 1 to 80 characters, and isn't blank" {
  with_server(() => {
    dee = log_in("dee")
    expect dee.put("/levels/a", draft("@$.", "r", title: "é".repeat(80))).status() == 201
    for title in ["é".repeat(81), "", "   "] {
      expect dee.put("/levels/a", draft("@$.", "r", title: title)).status() == 400
      expect dee.put("/packs/cove", pack("a", title: title)).status() == 400
    }

    expect dee.get("/levels/a").int_at("revision") == 1
    expect dee.get("/packs").int_at("items.size") == 0
  })
}

test "changing only the order of the tricks that a level requires makes a revision" {
  with_server(() => {
    dee = log_in("dee")
    expect dee.put("/levels/a", draft("@$-=.", "rww", "push float")).status() == 201
    for _ in 0..2 {
      saved = dee.put("/levels/a", draft("@$-=.", "rww", "float push"))
      expect saved.status() == 200 and saved.int_at("level.revision") == 2
      expect saved.json_at("level.requires") == `["float","push"]`
    }
  })
}

fn gives_id_rule(reply: Reply) -> Bool {
  reply.status() == 400 and reply.contains("1 to 40 lower-case letters, digits and hyphens")
}

test "the designer is told the rule for ids if she saves a level or a pack under a bad one" {
  with_server(() => {
    (dee, step) = (log_in("dee"), draft("@$.", "r"))
    longest = "a".repeat(40)
    refused = dee.put("/levels/my_level", step)
    expect gives_id_rule(refused) and refused.text_at("field") == "id"
    expect refused.text_at("message")
      == "id: must have 1 to 40 lower-case letters, digits and hyphens"
    expect gives_id_rule(dee.put("/levels/{longest}a", step))
    expect dee.put("/levels/{longest}", step).status() == 201
    expect gives_id_rule(dee.put("/packs/Bay", pack(longest, "push")))

    expect sign_up("ann").put("/levels/my_level", step).status() == 403
    expect anonymous().put("/levels/my_level", step).status() == 401
    expect dee.get("/levels/my_level").status() == 404
  })
}

table IdPart  | typed: Str                                | is_allowed: Bool {
  letter      | "z"                                       | true
  digit       | "0"                                       | true
  hyphen      | "-"                                       | true
  thirty_nine | "abcdefghijklmnopqrstuvwxyz-0123456789-a" | true
  capital     | "B"                                       | false
  underscore  | "_"                                       | false
  dotted      | "a.b"                                     | false
  space       | " "                                       | false
  accented    | "é"                                       | false
}

type IdParts = List<IdPart> where 1 <= it.size <= 3

test "an id is either saved or refused with the rule, which no other route or caller gets" (
  parts: IdParts,
) {
  set_time_limit(5m)
  id = parts.map(part => part.typed).join("")
  is_good = id.size <= 40 and parts.all(part => part.is_allowed)
  (level_path, pack_path) = ("/levels/{id.percent_encode()}", "/packs/{id.percent_encode()}")
  with_server(() => {
    (dee, ann, step) = (log_in("dee"), sign_up("ann"), draft("@$.", "r"))
    _ = dee.put("/levels/step", step)
    for (path, body) in [(level_path, step), (pack_path, pack("step"))] {
      expect ann.put(path, body).status() == 403 and anonymous().put(path, body).status() == 401
      reply = dee.put(path, body)
      expect if is_good { reply.status() == 201 } else { gives_id_rule(reply) }
      expect gives_id_rule(dee.put(path, `{}`)) == not is_good
      expect dee.get(path).status() == if is_good { 200 } else { 404 }
    }

    if is_good { return }
    expect stage(dee, id.percent_encode(), step).status() == 404
    expect dee.post("{pack_path}/release", "").status() == 404
  })
}
