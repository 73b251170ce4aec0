// Lemmas about how the wedge lies on each sector of an unfolded sheet.
part of sketch

// A sector is an eighth of a square sheet, or a quarter of the diamond. They're numbered around the
// sheet. The fold's second crease lies between 0 and 1, 2 and 3 and so on, and its first crease
// lies between 1 and 2 and so on, around to 0.
type Sector = Int where 0 <= it < 8

// Numbers the pairs of sectors that meet at the first crease.
spec fn first_pair(fold: Fold, sector: Sector) -> Int {
  if sector == fold.layers - 1 { 0 } else { (sector + 1) / 2 }
}

spec fn share_first(fold: Fold, a: Sector, b: Sector) -> Bool {
  first_pair(fold, a) == first_pair(fold, b)
}

spec fn share_second(a: Sector, b: Sector) -> Bool { a / 2 == b / 2 }

spec fn share_side(a: Square, b: Square) -> Bool {
  (a % width - b % width).abs() + (a / width - b / width).abs() == 1
}

// The cell that this square lies under, or -1 if the square is blank.
spec fn over(fold: Fold, square: Square) -> Int {
  opaque

  claim is_cell(result) or result == -1

  cell = cell_over(fold, square % width, square / width) else return -1
  cell.row * side + cell.column
}

// A square on a diagonal crease is in two sectors, and this gives the even one.
spec fn sector_of(fold: Fold, square: Square) -> Sector {
  opaque

  claim result < fold.layers

  (x, y) = (square % width, square / width)
  if fold is :diamond {
    return match (x >= side, y >= side) {
      (true, false) => 0
      (true, true) => 1
      (false, true) => 2
      (false, false) => 3
    }
  }

  if y >= side {
    if x >= side {
      if x >= y { 0 } else { 1 }
    } else if x + y >= width - 1 {
      2
    } else {
      3
    }
  } else {
    if x < side {
      if x <= y { 4 } else { 5 }
    } else if x + y <= width - 1 {
      6
    } else {
      7
    }
  }
}

// The square that this cell opens into, in one sector.
spec fn under(fold: Fold, cell: Int, sector: Sector) -> Square {
  opaque

  require is_cell(cell)

  (row, column) = (cell / side, cell % side)
  if fold is :diamond {
    return match sector {
      0 => row * width + side + column
      1 => (width - 1 - row) * width + side + column
      2 => (width - 1 - row) * width + side - 1 - column
      else => row * width + side - 1 - column
    }
  }

  near = if fold is :left { column } else { side - 1 - row }
  far = if fold is :left { row } else { side - 1 - column }
  match sector {
    0 => (side + near) * width + side + far
    1 => (side + far) * width + side + near
    2 => (side + far) * width + side - 1 - near
    3 => (side + near) * width + side - 1 - far
    4 => (side - 1 - near) * width + side - 1 - far
    5 => (side - 1 - far) * width + side - 1 - near
    6 => (side - 1 - far) * width + side + near
    else => (side - 1 - near) * width + side + far
  }
}

proof fn cell_folds_back(fold: Fold, cell: Int, sector: Sector) {
  require is_cell(cell), sector < fold.layers
  claim over(fold, under(fold, cell, sector)) == cell
  claim sector_of(fold, under(fold, cell, sector))
    == if is_halved(fold, cell) { sector - sector % 2 } else { sector }
}

proof fn square_opens_again(fold: Fold, square: Square) {
  require is_cell(over(fold, square))
  claim under(fold, over(fold, square), sector_of(fold, square)) == square
}

proof fn neighbors_open_together(fold: Fold, a: Int, b: Int, sector: Sector) {
  require is_cell(a), is_cell(b), are_neighbors(a, b)
  claim share_side(under(fold, a, sector), under(fold, b, sector))
}

proof fn sectors_meet(fold: Fold, cell: Int, a: Sector, b: Sector) {
  require is_cell(cell), a < fold.layers, b < fold.layers
  claim if is_on(fold.second_crease, cell) and share_second(a, b) and a != b {
    if is_halved(fold, cell) {
      under(fold, cell, a) == under(fold, cell, b)
    } else {
      share_side(under(fold, cell, a), under(fold, cell, b))
    }
  }

  claim if is_on(fold.first_crease, cell) and share_first(fold, a, b) and a != b {
    share_side(under(fold, cell, a), under(fold, cell, b))
  }
}

// A step on the sheet is at most a step on the wedge, and only leaves its sector at a crease.
proof fn step_folds(fold: Fold, a: Square, b: Square) {
  require share_side(a, b), is_cell(over(fold, a)), is_cell(over(fold, b))

  spec at_second =
    is_on(fold.second_crease, over(fold, a)) or is_on(fold.second_crease, over(fold, b))
  spec at_first = is_on(fold.first_crease, over(fold, a))
  claim over(fold, a) == over(fold, b) or are_neighbors(over(fold, a), over(fold, b))
  claim sector_of(fold, a) == sector_of(fold, b)
    or (at_second and share_second(sector_of(fold, a), sector_of(fold, b)))
    or (at_first and share_first(fold, sector_of(fold, a), sector_of(fold, b)))
    or (at_second and at_first)
}
