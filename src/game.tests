import random
import ./puzzle { Row, Tide, TidePeriod }

// The rows are separated by spaces, and the tide runs to the right.
fn beach(rows: Str, period: TidePeriod = 3) -> Puzzle {
  Puzzle { rows: rows.words().map<Row>(row => row), tide: Tide { period, toward: :right } }
}

fn won(length: Int, tricks: [Trick]) -> Outcome { :won(Win { length, tricks }) }

test "the player pushes one crate at a time, and only onto sand" {
  expect replay(beach("@$-."), "rr") == won(2, [:push])
  expect replay(beach("@$-."), "r") == :unfinished
  expect replay(beach(each("@$#.", "@$=.", ".@$", "@$$..")), "r") == :blocked(1)
}

test "the player climbs low walls, but not rocks or the edge" {
  expect replay(beach("@=$."), "rr") == won(2, [:climb, :push])
  expect replay(beach("@-#$."), "rr") == :blocked(2)
  expect replay(beach("@$."), each("u", "d", "l")) == :blocked(1)
}

test "the tide floats a crate over a low wall after every few moves" {
  expect replay(beach("@$=."), "ww") == :unfinished
  expect replay(beach("@$=."), "www") == won(3, [:float])
  expect replay(beach("@$=-=.", 2), "wwww") == won(4, [:float])
  expect replay(beach("@$--=."), "wrr") == won(3, [:push, :float])
}

test "the tide leaves a crate that has no single low wall ahead, with sand beyond it" {
  expect replay(beach(each("@$-.", "@$#.", "@$==.", "@$=#.", "@.=$", "@.$=")), "wwwwww")
    == :unfinished
}

test "the player blocks a crate from the wall or from where it would land" {
  expect replay(beach("$=. -@-", 2), "uwdw") == won(4, [:climb, :block, :float])
  expect replay(beach("$=+ ---", 2), "wwdw") == won(4, [:block, :float])
}

test "crates float at the same time" {
  expect replay(beach("@$=. -$=."), "www") == won(3, [:float, :convoy])
  expect replay(beach("@$=*=.", 2), "wwww") == won(4, [:float, :block])
}

test "a tide that comes with the last push can undo the win" {
  expect replay(beach("@$.=-", 2), "r") == won(1, [:push])
  expect replay(beach("@$.=-", 2), "wr") == :unfinished
}

test "moves after the win are ignored" {
  expect replay(beach("@$. -=-"), "rdddd") == won(1, [:push])
}

// The rules as README.md gives them, played by redrawing a picture that has rock all around it.
fn model_replay(puzzle: Puzzle, moves: Str) -> Outcome {
  width = puzzle.rows[0].size + 4
  border = "#".repeat(2 * width)
  picture = border + puzzle.rows.map(row => "##{row}##").join("") + border
  offsets = Map.of_pairs<Text, Int>([("u", -width), ("d", width), ("l", -1), ("r", 1), ("w", 0)])
  flow = offsets.get(puzzle.tide.toward.name[..1]) else panic("each direction has a letter")
  var player = picture.find_in(ascii_set("@+")) else panic("there's a player")
  var has_crate = picture.bytes.map(symbol => symbol is '$' | '*'), tricks = List<Trick>()
  var until_tide: Int = puzzle.tide.period
  for turn in 1..=moves.size {
    offset = offsets.get(moves[turn - 1..turn]) else panic("each letter is a move")
    player += offset
    if picture[player] == '#' { return :blocked(turn) }
    if picture[player] == '=' and offset != 0 { tricks.push_unique(:climb) }
    if has_crate[player] {
      if picture[player + offset] is '#' | '=' or has_crate[player + offset] {
        return :blocked(turn)
      }

      has_crate.swap(player, player + offset)
      tricks.push_unique(:push)
    }

    until_tide -= 1
    if until_tide == 0 {
      until_tide = puzzle.tide.period
      ready = List.filled_by(picture.size, at => at).filter(at => {
        has_crate[at] and picture[at + flow] == '=' and not "#=".has(picture[at + 2 * flow])
      })

      free = ready.filter(
        at => not has_crate[at + 2 * flow] and not [at + flow, at + 2 * flow].has(player)
      )
      for at in free { has_crate.swap(at, at + 2 * flow) }
      if free.size > 0 { tricks.push_unique(:float) }
      if free.size < ready.size { tricks.push_unique(:block) }
      if free.size > 1 { tricks.push_unique(:convoy) }
    }

    if has_crate == picture.bytes.map(symbol => symbol is '.' | '*' | '+') {
      return won(turn, tricks)
    }
  }

  :unfinished
}

// A shuffled beach is seldom won, so this starts from an easy one, and swaps a few cells.
fn random_beach(edit rng: random.Rng) -> Puzzle {
  var symbols = copy "$=.@--".bytes
  symbols.extend(["$=.-#-", ".=$---", "*=--=-", "-$.=--"][rng.below(4)])
  for _ in 0..rng.below(8) { symbols.swap(rng.below(12), rng.below(12)) }

  Puzzle {
    rows: symbols.chunks([3, 4, 6][rng.below(3)]).map<Row>(row => row.utf8_lossy()),
    tide: Tide { period: 2 + rng.below(3), toward: Direction.all[rng.below(4)] },
  }
}

test "the game agrees with a plain model, in games that are won with every trick" {
  var rng = random.new(1), seen = Set<Trick>()
  for _ in 0..10_000 {
    puzzle = random_beach(edit rng)
    var moves = ""
    for _ in 0..20 {
      longer = "{moves}{Char("udlrw"[rng.below(5)])}"
      outcome = replay(puzzle, longer)
      expect outcome == model_replay(puzzle, longer)
      if outcome is :won(win) { seen.extend(win.tricks) }
      if outcome is not :blocked(_) { moves = longer }
    }
  }

  expect seen.size == Trick.all.size
}
