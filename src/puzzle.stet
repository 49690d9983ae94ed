// A level's beach and its tide, as the designer draws them.
import json { Json }

const max_side = 32
const max_crates = 16

pub type Coordinate = Int where 0 <= it < max_side
pub data Cell { x: Coordinate, y: Coordinate }

pub table Direction | dx: Int | dy: Int {
  up                | 0       | -1
  down              | 0       | 1
  left              | -1      | 0
  right             | 1       | 0
}

// Returns none past the edge of the largest beach.
pub fn Cell.next(self, direction: Direction) -> Cell? {
  Cell { x: try Coordinate.of(@x + direction.dx), y: try Coordinate.of(@y + direction.dy) }
}

// A goal is sand too.
pub type Ground = sand | low_wall | rock

pub type TidePeriod = Int where 2 <= it <= 20

// The tide comes in after each `period` moves, and runs up the beach in the direction `toward`.
pub data Tide { period: TidePeriod, toward: Direction }

// These are Sokoban's usual symbols, with = for a low wall.
const symbols = ascii_set("#=-.$*@+")
const crate_symbols = ascii_set("$*")
const goal_symbols = ascii_set(".*+")
const player_symbols = ascii_set("@+")

pub type Row = Text
  where 1 <= it.size <= max_side and it.bytes.all(symbol => symbols.has(symbol)),
    "must have 1 to 32 of the symbols # = - . $ * @ +"

pub type Rows = List<Row>
  where 1 <= it.size <= max_side, "must have 1 to 32 rows",
    it.all(row => row.size == it[0].size), "must all be as long as the first",
    cells_with(it, player_symbols).size == 1, "must have one player",
    cells_with(it, crate_symbols).size <= max_crates, "must have at most 16 crates",
    cells_with(it, crate_symbols).size == cells_with(it, goal_symbols).size,
    "must have as many goals as crates",
    it.any(row => row.has('$')), "must have a crate that isn't on a goal"

pub data Puzzle is Json { rows: Rows, tide: Tide }

fn Puzzle.symbol_at(self, cell: Cell) -> u8? { (try @rows.get(cell.y)).get(cell.x) }

// There's rock all around the beach.
pub fn Puzzle.ground_at(self, cell: Cell) -> Ground {
  match @symbol_at(cell) {
    none | some('#') => :rock
    some('=') => :low_wall
    some(_) => :sand
  }
}

pub fn Puzzle.is_goal(self, cell: Cell) -> Bool {
  @symbol_at(cell) is some(symbol) and goal_symbols.has(symbol)
}

pub fn Puzzle.player(self) -> Cell {
  claim @symbol_at(result) is some('@' | '+')

  cells_with(@rows, player_symbols)[0]
}

pub fn Puzzle.crates(self) -> List<Cell> {
  claim every cell: Cell { result.has(cell) == (@symbol_at(cell) is some('$' | '*')) }
  claim has_no_repeats(result)

  cells_with(@rows, crate_symbols)
}

pub spec fn has_no_repeats(cells: [Cell]) -> Bool {
  every i in 0..cells.size {
    every j in 0..i { cells[j] != cells[i] }
  }
}

spec fn is_drawn_with(rows: [Row], cell: Cell, wanted: AsciiSet) -> Bool {
  cell.y < rows.size and cell.x < rows[cell.y].size and wanted.has(rows[cell.y][cell.x])
}

fn cells_with(rows: [Row], wanted: AsciiSet) -> List<Cell> {
  require rows.size <= max_side
  claim every cell: Cell { result.has(cell) == is_drawn_with(rows, cell, wanted) }
  claim has_no_repeats(result)

  var cells = List<Cell>()
  for y, row in rows {
    for x, symbol in row.bytes {
      invariant every cell: Cell {
        cells.has(cell)
          == ((cell.y < y or (cell.y == y and cell.x < x)) and is_drawn_with(rows, cell, wanted))
      }

      if wanted.has(symbol) { cells.push(Cell { x, y }) }
    }
  }

  cells
}
