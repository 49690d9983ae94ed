// The rules of the game. Every stored solution was judged by them, so they mustn't change once
// there is real data.
import ./puzzle { Cell, Direction, Puzzle }

const move_letters = ascii_set("udlrw")

// Each letter is a move: up, down, left, right or wait.
pub type Moves = Text
  where 1 <= it.size <= 1_000 and it.bytes.all(letter => move_letters.has(letter)),
    "must have 1 to 1,000 of the letters u, d, l, r and w"

pub type Trick =
  | push    // The player pushes a crate.
  | climb   // The player steps onto a low wall.
  | float   // The tide floats a crate over a low wall.
  | block   // A crate would have floated, but the player or another crate is in its way.
  | convoy  // One tide floats two or more crates.

// `length` is the number of moves that it took, and `tricks` are in the order of their first use.
pub data Win { length: Int, tricks: List<Trick> }

// `blocked` has the number of the move that can't be made, counting from 1.
pub type Outcome = won(Win) | blocked(Int) | unfinished

pub fn does_without(win: Win?, trick: Trick) -> Bool {
  win is some(won) and not won.tricks.has(trick)
}

// The game ends as soon as it's won. Later moves are ignored, so a trick that's tacked on at the
// end can't hide a shortcut.
pub fn replay(puzzle: Puzzle, moves: Moves) -> Outcome {
  var position = Position { player: puzzle.player(), crates: puzzle.crates() }
  var tricks = List<Trick>()
  for index, letter in moves.bytes {
    // These bounds show that a replay always returns, which the claims about stored data rely on.
    invariant tricks.size <= 4 * index and position.crates.size <= 16
    invariant position.is_sound(puzzle)

    number = index + 1
    if direction_of(letter) is some(direction) {
      if not position.step(puzzle, direction, edit tricks) { return :blocked(number) }
    }

    if number % puzzle.tide.period == 0 { position.flood(puzzle, edit tricks) }
    if position.is_won(puzzle) { return :won(Win { length: number, tricks }) }
  }

  :unfinished
}

// Returns none if the moves don't win.
pub fn win_of(puzzle: Puzzle, moves: Moves) -> Win? {
  if replay(puzzle, moves) is :won(win) { win } else { none }
}

// Returns none for a wait.
table direction_of(letter: u8) -> Direction? {
  'u'  => :up
  'd'  => :down
  'l'  => :left
  'r'  => :right
  else => none
}

data Position { player: Cell, crates: List<Cell> }

// Each crate that was drawn is still there, on sand, and has its cell to itself. The player isn't
// in a rock.
spec fn Position.is_sound(self, puzzle: Puzzle) -> Bool {
  @crates.size == puzzle.crates().size
    and puzzle.ground_at(@player) is not :rock
    and every i in 0..@crates.size {
      puzzle.ground_at(@crates[i]) is :sand
        and @crates[i] != @player
        and every j in 0..i { @crates[j] != @crates[i] }
    }
}

// A replay asks this after every move, so it has to prove that each position on the way is sound.
fn Position.is_won(self, puzzle: Puzzle) -> Bool {
  proved require @is_sound(puzzle)

  @crates.all(crate => puzzle.is_goal(crate))
}

// Moves the player, and pushes any crate that's in the way. Returns false if that can't be done.
fn Position.step(
  edit self,
  puzzle: Puzzle,
  direction: Direction,
  edit tricks: List<Trick>,
) -> Bool {
  claim @crates.size == (old @crates).size
  claim if (old self).is_sound(puzzle) { @is_sound(puzzle) }

  ahead = @player.next(direction) else return false
  match puzzle.ground_at(ahead) {
    :rock => return false
    :low_wall => tricks.push_unique(:climb)
    :sand => if @crates.find(ahead) is some(pushed) {
      beyond = ahead.next(direction) else return false
      if puzzle.ground_at(beyond) is not :sand or @crates.has(beyond) { return false }
      @crates[pushed] = beyond
      tricks.push_unique(:push)
    }
  }

  @player = ahead
  true
}

type Drift = stays | is_blocked | floats_to(Cell)

// What the next tide does to the crate in this cell.
fn Position.drift(self, puzzle: Puzzle, crate: Cell) -> Drift {
  wall = crate.next(puzzle.tide.toward) else return :stays
  if puzzle.ground_at(wall) is not :low_wall { return :stays }
  landing = wall.next(puzzle.tide.toward) else return :stays
  if puzzle.ground_at(landing) is not :sand { return :stays }
  if @player == wall or @player == landing or @crates.has(landing) { return :is_blocked }
  :floats_to(landing)
}

// Brings the tide in. All of the crates move at once, so one that's leaving still blocks another.
fn Position.flood(edit self, puzzle: Puzzle, edit tricks: List<Trick>) {
  claim @crates.size == (old @crates).size
  claim if (old self).is_sound(puzzle) { @is_sound(puzzle) }

  drifts = @crates.map(crate => @drift(puzzle, crate))
  for i, drift in drifts {
    if drift is :floats_to(landing) { @crates[i] = landing }
  }

  floated = drifts.count(drift => drift is :floats_to(_))
  if floated >= 1 { tricks.push_unique(:float) }
  if drifts.has(:is_blocked) { tricks.push_unique(:block) }
  if floated >= 2 { tricks.push_unique(:convoy) }
}
