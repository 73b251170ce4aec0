// How each sheet is folded, and what it looks like when it's opened.
import ./wedge { Cell, Edge, Line, Wedge, side }

pub const width = 2 * side
pub const area = width * width

pub type Coordinate = Int where 0 <= it < width

// A square of an unfolded sheet. They're numbered row by row.
pub type Square = Int where 0 <= it < area

pub fn square_at(x: Coordinate, y: Coordinate) -> Square { y * width + x }

// Each sheet is folded in half, and in half again. That makes a wedge of the diamond, and the two
// square sheets are then folded along the diagonal too. Two edges of the wedge are creases, and the
// third is the open rim.
pub table Fold | layers: Int | first_crease: Edge | second_crease: Edge | rim: Edge {
  left         | 8           | :left              | :slope              | :bottom
  bottom       | 8           | :bottom            | :slope              | :left
  diamond      | 4           | :left              | :bottom             | :slope
}

// The sketch's proofs show that the creases are the real ones, so this settles the rim.
claim every fold: Fold {
  every edge: Edge {
    (edge == fold.rim) == (edge != fold.first_crease and edge != fold.second_crease)
  }
}

// A blank square is in the frame, but was never part of the sheet.
pub type Fill = paper | cut | blank

pub data Sheet { fold: Fold, fills: [Fill; area] }

pub fn Sheet.at(self, x: Coordinate, y: Coordinate) -> Fill { @fills[square_at(x, y)] }

// What each square under this cell should be.
pub spec fn fill_under(wedge: Wedge, cell: Cell) -> Fill {
  if wedge.snipped.has(cell) { :cut } else { :paper }
}

// Counts the squares between this one and the crease down the middle of the sheet.
fn from_middle(at: Coordinate) -> Line {
  if at < side { side - 1 - at } else { at - side }
}

// Returns the cell that this square lies under while the sheet is folded, or none if it's in one of
// the diamond's blank corners.
pub fn cell_over(fold: Fold, x: Coordinate, y: Coordinate) -> Cell? {
  near = min(from_middle(x), from_middle(y))
  far = max(from_middle(x), from_middle(y))
  match fold {
    :left => Cell { row: far, column: near }
    :bottom => Cell { row: side - 1 - near, column: side - 1 - far }
    :diamond if near + far >= side => none
    :diamond => Cell { row: side - 1 - from_middle(y), column: from_middle(x) }
  }
}

pub fn unfold(wedge: Wedge, fold: Fold) -> Sheet {
  claim result.fold == fold

  // One eighth of a square sheet is the wedge itself, and so is one quarter of the diamond.
  claim every cell: Cell {
    fill_under(wedge, cell) == match fold {
      :left => result.at(side + cell.column, side + cell.row)
      :bottom => result.at(cell.column, cell.row)
      :diamond => result.at(side + cell.column, cell.row)
    }
  }

  // Beyond the diamond's slope, that quarter of the frame is blank.
  claim every column in 0..side {
    every row in 0..column {
      (result.at(side + column, row) is :blank) == (fold is :diamond)
    }
  }

  // Each crease is a mirror, which settles the rest of the frame.
  claim every x in 0..width {
    every y in 0..width {
      result.at(x, y) == result.at(width - 1 - x, y)
        and result.at(x, y) == result.at(x, width - 1 - y)
        and (fold is :diamond or result.at(x, y) == result.at(y, x))
    }
  }

  // The same, a square at a time, which is the form that the sketch's proofs use.
  claim every square in 0..area {
    result.fills[square] == match cell_over(fold, square % width, square / width) {
      some(cell) => fill_under(wedge, cell)
      none => Fill.blank
    }
  }

  var fills = [Fill.blank; area]
  for square in 0..area {
    fills[square] = match cell_over(fold, square % width, square / width) {
      some(cell) => if wedge.is_snipped(cell) { :cut } else { :paper }
      none => :blank
    }
  }

  Sheet { fold, fills }
}

// The order of the snips doesn't matter.
pub proof fn same_snips_unfold_alike(a: Wedge, b: Wedge, fold: Fold) {
  require every cell: Cell { a.snipped.has(cell) == b.snipped.has(cell) }
  claim unfold(a, fold) == unfold(b, fold)
}
