// How each sheet is folded, and what it looks like when it's opened.
import ./wedge { Cell, Line, Wedge, side }

pub const width = 2 * side
pub const area = width * width

pub type Coordinate = Int where 0 <= it < width

// A square of an unfolded sheet. They're numbered row by row.
pub type Square = Int where 0 <= it < area

pub fn square_at(x: Coordinate, y: Coordinate) -> Square { y * width + x }

// Each sheet is folded in half, in half again and then along the diagonal, so the slope is a crease
// of both. They differ in which straight edge of the wedge is a crease. The other is the open rim.
// `offset` is how far right and down the wedge lies on the unfolded sheet.
pub table Fold | offset: Int {
  left         | side
  bottom       | 0
}

// A blank square is in the frame, but was never part of the sheet.
pub type Fill = paper | cut | blank

pub data Sheet { fills: [Fill; area] }

pub fn Sheet.at(self, x: Coordinate, y: Coordinate) -> Fill { @fills[square_at(x, y)] }

// What each square under this cell should be.
pub spec fn fill_under(wedge: Wedge, cell: Cell) -> Fill {
  if wedge.snipped.has(cell) { :cut } else { :paper }
}

// Counts the squares between this one and the crease down the middle of the sheet.
fn from_middle(at: Coordinate) -> Line {
  if at < side { side - 1 - at } else { at - side }
}

// Returns the cell that this square lies under while the sheet is folded.
pub fn cell_over(fold: Fold, x: Coordinate, y: Coordinate) -> Cell {
  near = min(from_middle(x), from_middle(y))
  far = max(from_middle(x), from_middle(y))
  match fold {
    :left => Cell { row: far, column: near }
    :bottom => Cell { row: side - 1 - near, column: side - 1 - far }
  }
}

pub fn unfold(wedge: Wedge, fold: Fold) -> Sheet {
  // One eighth of the sheet is the wedge itself.
  claim every cell: Cell {
    result.at(fold.offset + cell.column, fold.offset + cell.row) == fill_under(wedge, cell)
  }

  // Each crease is a mirror, which settles the other seven eighths.
  claim every x in 0..width {
    every y in 0..width {
      result.at(x, y) == result.at(width - 1 - x, y)
        and result.at(x, y) == result.at(x, width - 1 - y)
        and result.at(x, y) == result.at(y, x)
    }
  }

  // The same, a square at a time, which is the form that the sketch's proofs use.
  claim every square in 0..area {
    result.fills[square] == fill_under(wedge, cell_over(fold, square % width, square / width))
  }

  var fills = [Fill.blank; area]
  for square in 0..area {
    cell = cell_over(fold, square % width, square / width)
    fills[square] = if wedge.is_snipped(cell) { :cut } else { :paper }
  }

  Sheet { fills }
}
