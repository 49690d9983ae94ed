fn puzzle_with(rows: [Str], period: Int = 3) -> Puzzle {
  json.decode<Puzzle>(
    `{"rows":` + json.encode(rows) + `,"tide":{"toward":"up","period":` + "{period}}}"
  )
}

fn complaint(rows: [Str], period: Int = 3) -> Text {
  _ = puzzle_with(rows, period) catch e { return "{e}" }
  "accepted"
}

test "a beach is a rectangle of known symbols, up to 32 by 32" {
  widest = "@$." + "-".repeat(29)
  expect complaint(["@$.", "#=*"]) == "accepted"
  expect complaint([widest]) == "accepted"
  expect complaint([widest + "-"]).contains("1 to 32 of the symbols")
  expect complaint(["@$.x"]).contains("1 to 32 of the symbols")
  expect complaint(["@$.", ""]).contains("1 to 32 of the symbols")
  expect complaint(["@$.", "--"]).contains("as long as the first")
  expect complaint([]).contains("1 to 32 rows")
  expect complaint(List.filled_by<Str>(32, y => if y == 0 { "@$." } else { "---" })) == "accepted"
  expect complaint(List.filled_by<Str>(33, y => if y == 0 { "@$." } else { "---" }))
    .contains("1 to 32 rows")
}

test "a beach has one player, and up to 16 crates with a goal each" {
  expect complaint(["+$"]) == "accepted"
  expect complaint(["-$."]).contains("one player")
  expect complaint(["@$+"]).contains("one player")
  expect complaint(["@$$."]).contains("as many goals as crates")
  expect complaint(["@$.."]).contains("as many goals as crates")
  expect complaint(["@$." + "*".repeat(15)]) == "accepted"
  expect complaint(["@$." + "*".repeat(16)]).contains("at most 16 crates")
}

test "a level doesn't start out won" {
  expect complaint([each("@*", "@-")]).contains("isn't on a goal")
}

test "the tide comes every 2 to 20 moves" {
  expect complaint(["@$."], each(2, 20)) == "accepted"
  expect complaint(["@$."], each(0, 1, 21)).contains("must be 2 to 20")
}
