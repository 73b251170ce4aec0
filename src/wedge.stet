// The wedge that both players cut. It's a right triangle of cells, with a1 at its top, a8 at its
// right angle and h8 at its other tip.

pub const side = 8

pub type Line = Int where 0 <= it < side

pub data Cell { row: Line, column: Line } where column <= row

pub table Edge | title: Str {
  left         | "left edge"
  bottom       | "bottom edge"
  slope        | "slope"
}

const letters = "abcdefgh"

// Every cell, row by row from the top.
pub fn all_cells() -> List<Cell> {
  claim every cell: Cell { result.has(cell) }
  claim every j in 0..result.size {
    every i in 0..j { result[i] != result[j] }
  }

  var cells = List<Cell>()
  for row in 0..side {
    for column in 0..=row { cells.push(Cell { row, column }) }
  }

  cells
}

pub fn column_letter(column: Line) -> Char { Char(letters[column]) }

pub spec fn Cell.has_name(self, name: [u8]) -> Bool {
  name.size == 2 and name[0] - 'a' == @column and name[1] - '1' == @row
}

pub fn Cell.name(self) -> Text {
  claim @has_name(result)

  "{column_letter(@column)}{@row + 1}"
}

pub fn Cell.from_name(name: Str) -> Cell? {
  claim every cell: Cell { (result == cell) == cell.has_name(name) }

  all_cells().first_where(cell => cell.name() == name)
}

pub data Wedge { snipped: List<Cell> = [] }

pub fn Wedge.is_snipped(self, cell: Cell) -> Bool { @snipped.has(cell) }

pub fn Wedge.without(take self, cell: Cell) -> Wedge {
  // The rule for which snips are allowed is stated with this, so it needs a claim of its own.
  claim every other: Cell {
    result.snipped.has(other) == (other == cell or @snipped.has(other))
  }

  Wedge { snipped: @snipped + [cell] }
}

pub fn Wedge.patched(self, cell: Cell) -> Wedge {
  claim every other: Cell {
    result.snipped.has(other) == (other != cell and @snipped.has(other))
  }

  Wedge { snipped: @snipped.filter(other => other != cell) }
}

expect all_cells().size == 36
expect Cell.from_name("c5") == Cell { row: 4, column: 2 }

test "every cell is found by its name" (cell: Cell) { expect Cell.from_name(cell.name()) == cell }

test "a name outside the wedge finds nothing" {
  expect Cell.from_name(each("", "a", "a0", "a9", "b1", "h7", "i8", "a11", "1a")) is none
}
