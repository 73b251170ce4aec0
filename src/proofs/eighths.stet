// Lemmas about how the wedge lies on each eighth of an unfolded sheet.
part of sketch

// The eighths are numbered around the sheet. The slope lies between 0 and 1, 2 and 3 and so on, and
// a straight crease lies between 1 and 2, 3 and 4 and so on.
type Eighth = Int where 0 <= it < 8

spec fn share_slope(a: Eighth, b: Eighth) -> Bool { a / 2 == b / 2 }

spec fn share_crease(a: Eighth, b: Eighth) -> Bool { (a + 1) / 2 % 4 == (b + 1) / 2 % 4 }

spec fn share_side(a: Square, b: Square) -> Bool {
  (a % width - b % width).abs() + (a / width - b / width).abs() == 1
}

// The cell that this square lies under, or -1 if the square is blank.
spec fn over(fold: Fold, square: Square) -> Int {
  opaque

  claim is_cell(result) or result == -1

  cell = cell_over(fold, square % width, square / width) else return -1
  cell.row * side + cell.column
}

// A square on the slope is in two eighths, and this gives the even one.
spec fn eighth_of(square: Square) -> Eighth {
  opaque

  (x, y) = (square % width, square / width)
  if y >= side {
    if x >= side {
      if x >= y { 0 } else { 1 }
    } else if x + y >= width - 1 {
      2
    } else {
      3
    }
  } else {
    if x < side {
      if x <= y { 4 } else { 5 }
    } else if x + y <= width - 1 {
      6
    } else {
      7
    }
  }
}

// The square that this cell opens into, in one eighth.
spec fn under(fold: Fold, cell: Int, eighth: Eighth) -> Square {
  opaque

  require is_cell(cell)

  (row, column) = (cell / side, cell % side)
  near = if fold is :left { column } else { side - 1 - row }
  far = if fold is :left { row } else { side - 1 - column }
  match eighth {
    0 => (side + near) * width + side + far
    1 => (side + far) * width + side + near
    2 => (side + far) * width + side - 1 - near
    3 => (side + near) * width + side - 1 - far
    4 => (side - 1 - near) * width + side - 1 - far
    5 => (side - 1 - far) * width + side - 1 - near
    6 => (side - 1 - far) * width + side + near
    else => (side - 1 - near) * width + side + far
  }
}

proof fn cell_folds_back(fold: Fold, cell: Int, eighth: Eighth) {
  require is_cell(cell)
  claim over(fold, under(fold, cell, eighth)) == cell
  claim eighth_of(under(fold, cell, eighth))
    == if is_on_slope(cell) { eighth - eighth % 2 } else { eighth }
}

proof fn square_opens_again(fold: Fold, square: Square) {
  claim under(fold, over(fold, square), eighth_of(square)) == square
}

proof fn neighbors_open_together(fold: Fold, a: Int, b: Int, eighth: Eighth) {
  require is_cell(a), is_cell(b), are_neighbors(a, b)
  claim share_side(under(fold, a, eighth), under(fold, b, eighth))
}

proof fn eighths_meet(fold: Fold, cell: Int, a: Eighth, b: Eighth) {
  require is_cell(cell)
  claim if is_on_slope(cell) and share_slope(a, b) { under(fold, cell, a) == under(fold, cell, b) }
  claim if is_on_crease(fold, cell) and share_crease(a, b) and a != b {
    share_side(under(fold, cell, a), under(fold, cell, b))
  }
}

// A step on the sheet is at most a step on the wedge, and only leaves its eighth at a crease.
proof fn step_folds(fold: Fold, a: Square, b: Square) {
  require share_side(a, b)

  spec at_slope = is_on_slope(over(fold, a)) or is_on_slope(over(fold, b))
  spec at_crease = is_on_crease(fold, over(fold, a))
  claim over(fold, a) == over(fold, b) or are_neighbors(over(fold, a), over(fold, b))
  claim eighth_of(a) == eighth_of(b)
    or (at_slope and share_slope(eighth_of(a), eighth_of(b)))
    or (at_crease and share_crease(eighth_of(a), eighth_of(b)))
    or (at_slope and at_crease)
}
