// Joining, logging out, and who is a tester.
import json
import server/scenarios { Reply, anonymous, as_user, kill, start }
import /src/helpers { draft, log_in, new_tester, refusal, rows, sign_up, try_password }
import /src/main { with_earlier_release, with_server }

with scenarios

fn try_joining(name: Str) -> Reply {
  anonymous()
    .post("/join", json.object().put("name", name).put("password", "a long password").finish())
}

test "nobody joins with a name that mixes Latin, Greek or Cyrillic letters" {
  with_server(() => {
    for name in ["d\u{435}e", "b\u{3bf}b"] {
      reply = try_joining(name)
      expect reply.status() == 400 and reply.contains("Latin, Greek and Cyrillic")
      expect try_password(name, "a long password").status() == 401
    }

    for name in ["Юля", "dée", "Νίκος7", "太郎taro", "b0b"] {
      expect try_joining(name).status() == 200
    }
  })
}

// The last two belong to the Latin and Cyrillic scripts, but aren't letters.
table Symbol     | typed: Str | alphabet: Str {
  latin          | "e"        | "Latin"
  latin_capital  | "É"        | "Latin"
  latin_wide     | "\u{ff44}" | "Latin"
  greek          | "\u{3bf}"  | "Greek"
  greek_capital  | "\u{1f08}" | "Greek"
  cyrillic       | "\u{435}"  | "Cyrillic"
  cyrillic_rare  | "\u{501}"  | "Cyrillic"
  han            | "太"       | ""
  digit          | "7"        | ""
  dash           | "-"        | ""
  roman_numeral  | "\u{2163}" | ""
  thousands_sign | "\u{482}"  | ""
}

type Symbols = List<Symbol> where 1 <= it.size <= 6

test "a name is refused just if its letters are from two of those alphabets" (symbols: Symbols) {
  set_time_limit(5m)
  alphabets = Set.of(symbols.map(it => "{it.alphabet}").filter(it => not it.is_empty()))
  with_server(() => {
    reply = try_joining(symbols.map(it => it.typed).join(""))
    expect reply.status() == if alphabets.size > 1 { 400 } else { 200 }
  })
}

test "a member whose name already mixes them still logs in" {
  with_earlier_release(keeps_hash: false, () => {
    login = json.object().put("name", "d\u{435}e").put("password", "a long password")
    expect anonymous().post("/earlier/join", login.finish()).status() == 200
    start(["UPGRADED=1"])
    expect try_password("d\u{435}e", "a long password").text_at("name") == "d\u{435}e"
    expect try_joining("d\u{435}e").status() == 400
  })
}

test "nobody joins with an email address, which couldn't be made a tester" {
  with_server(() => { expect try_joining("tess@example.com").status() == 400 })
}

test "whatever name a member joins with, the designer can let them test, and stop them" {
  with_server(() => {
    dee = log_in("dee")
    _ = dee.put("/levels/shove", draft("@$.", "r"))
    var joined = Set<Text>()
    for symbol in List.filled_by(95, i => "{Char(u8(32 + i))}") + ["é", "ß", "＠", "🌊"] {
      for name in ["{symbol}a", "a{symbol}b", "a{symbol}b@c.org"] {
        reply = try_joining(name)
        if reply.status() is 400 | 409 { continue }
        joined.add(name)
        (member, path) = (as_user(name).with_login(reply), "/testers/{name.percent_encode()}")
        expect dee.put(path, "").status() == 204 and member.get("/levels/shove").status() == 200
        expect dee.delete(path).status() == 204 and member.get("/levels/shove").status() == 404
      }
    }

    expect ["a b", "a.b", "a_b", "a%b", "@a", "éa"].all(name => joined.has(name))
  })
}

test "logging out ends just that session, even after a restart" {
  with_server(() => {
    (first, second) = (sign_up("ann"), log_in("ann"))
    expect first.post("/logout", "").status() == 204
    expect first.get("/me/records").status() == 401 and second.get("/me/records").status() == 200

    kill()
    start([])
    expect first.get("/me/records").status() == 401 and second.get("/me/records").status() == 200
  })
}

test "a member sees drafts only while they're a tester, and never their solutions" {
  with_server(() => {
    (dee, ann) = (log_in("dee"), sign_up("ann"))
    _ = dee.put("/levels/shove", draft("@$.", "r"))
    expect ann.get("/levels/shove").status() == 404
    expect ann.put("/testers/ann", "").status() == 403
    expect dee.put("/testers/nobody", "").status() == 404
    expect refusal(dee.delete("/testers/dee")) == "403 outranked"

    expect dee.put("/testers/ann", "").status() == 204
    expect ann.get("/levels/shove").text_at("puzzle.rows.0") == "@$."
    expect ann.get("/levels/shove/design").status() == 403
    expect ann.put("/levels/shove", draft("@$.", "r")).status() == 403

    expect dee.delete("/testers/ann").status() == 204
    expect ann.get("/levels/shove").status() == 404
    expect ann.get("/levels").int_at("items.size") == 0
  })
}

test "only the designer lists the testers" {
  with_server(() => {
    dee = log_in("dee")
    expect dee.get("/testers").body == `{"items":[],"next":null}`
    (tess, _) = (new_tester(dee, "tess"), new_tester(dee, "tom"))
    _ = dee.delete("/testers/tom")
    expect dee.get("/testers").body == `{"items":[{"name":"tess"}],"next":null}`
    expect tess.get("/testers").status() == 403 and anonymous().get("/testers").status() == 401
  })
}

test "testers are listed a page at a time, whichever players joined between them" {
  with_server(() => {
    dee = log_in("dee")
    for name in ["ann", "tess", "tom", "bo", "cy", "tia", "di", "ty", "ed"] {
      _ = if name.starts_with("t") { new_tester(dee, name) } else { sign_up(name) }
    }

    first = dee.get("/testers?limit=2")
    second = dee.get("/testers?limit=2&from={first.text_at("next")}")
    expect rows(first, "name") == "tess, tom" and rows(second, "name") == "tia, ty"
    expect second.json_at("next") == "null"

    // As in any list, a cursor that wasn't given out gets the first page.
    expect rows(dee.get("/testers?limit=2&from=zzz"), "name") == "tess, tom"
  })
}
