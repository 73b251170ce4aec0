// Lemmas about sets of cells. Here a cell is the number of its bit.
part of sketch

spec fn is_cell(cell: Int) -> Bool { 0 <= cell < 64 and cell % side <= cell / side }

spec fn is_on(edge: Edge, cell: Int) -> Bool {
  match edge {
    :left => cell % side == 0
    :bottom => cell / side == side - 1
    :slope => cell % side == cell / side
  }
}

spec fn is_halved(fold: Fold, cell: Int) -> Bool { fold is not :diamond and is_on(:slope, cell) }

spec fn are_neighbors(a: Int, b: Int) -> Bool {
  (a % side - b % side).abs() + (a / side - b / side).abs() == 1
}

spec fn has(cells: Cells, cell: Int) -> Bool {
  opaque

  claim if result { 0 <= cell < 64 }

  has_bit(cells, cell)
}

spec fn is_subset(inner: Cells, outer: Cells) -> Bool { (inner & ~outer) == 0 }

// The first of these cells, if there are any.
spec fn lowest(cells: Cells) -> Int {
  opaque

  claim if cells != 0 { has(cells, result) }

  cells.trailing_zeros()
}

proof fn edges_have(edge: Edge, cell: Int) {
  claim has(whole_wedge, cell) == is_cell(cell)
  claim has(cells_on(edge), cell) == (is_cell(cell) and is_on(edge, cell))
}

proof fn sets_have(a: Cells, b: Cells, cell: Int) {
  claim has(a & b, cell) == (has(a, cell) and has(b, cell))
  claim has(a & ~b, cell) == (has(a, cell) and not has(b, cell))
  claim if has(a, cell) and has(b, cell) { (a & b) != 0 }
  claim if has(a, cell) and is_subset(a, b) { has(b, cell) }
  claim if has(a, cell) { a != 0 }
}

proof fn rest_has(region: Cells, cells: Cells) {
  require is_subset(region, cells)
  claim every cell in 0..64 {
    Int(has(cells, cell)) == Int(has(region, cell)) + Int(has(cells & ~region, cell))
  }
}

proof fn first_has(cells: Cells, cell: Int) {
  claim has(first_of(cells), cell) == (cells != 0 and cell == lowest(cells))
}

proof fn grown_has(region: Cells, cells: Cells, cell: Int) {
  require 0 <= cell < 64
  claim has(grow(region, cells), cell)
    == (has(cells, cell)
      and (has(region, cell)
        or (cell % side != 0 and has(region, cell - 1))
        or (cell % side != side - 1 and has(region, cell + 1))
        or has(region, cell - side)
        or has(region, cell + side)))
}

proof fn growing_adds(region: Cells, cells: Cells) {
  require is_subset(region, cells)
  claim region <= grow(region, cells) <= cells by bits
}

// The cell of the region that growing reached this one from.
spec fn grown_from(region: Cells, cells: Cells, cell: Int) -> Int {
  opaque

  require has(grow(region, cells), cell)
  claim has(region, result) and (result == cell or are_neighbors(result, cell))

  grown_has(region, cells, cell)
  if has(region, cell) { return cell }
  if cell % side != 0 and has(region, cell - 1) { return cell - 1 }
  if cell % side != side - 1 and has(region, cell + 1) { return cell + 1 }
  if has(region, cell - side) { cell - side } else { cell + side }
}

// The cells that are within this many steps of the first.
spec fn spread(cells: Cells, steps: Int) -> Cells {
  decreases steps
  claim is_subset(result, cells) and is_subset(first_of(cells), result)

  if steps <= 0 { first_of(cells) } else { grow(spread(cells, steps - 1), cells) }
}

spec fn is_first_region(region: Cells, cells: Cells) -> Bool {
  opaque

  claim if result { is_subset(region, cells) and (region == 0) == (cells == 0) }

  grow(region, cells) == region and any steps: Steps { region == spread(cells, steps.count) }
}

// The rest are for the search, whose proofs name a cell by its row and column.
pub spec fn has_cell(cells: Cells, cell: Cell) -> Bool { has(cells, cell.row * side + cell.column) }

pub spec fn is_in_wedge(cells: Cells) -> Bool { is_subset(cells, whole_wedge) }

pub spec fn first_cell(cells: Cells) -> Cell {
  opaque

  require cells != 0, is_in_wedge(cells)
  claim has_cell(cells, result) and bit(result) == first_of(cells)

  sets_have(cells, whole_wedge, lowest(cells))
  edges_have(:left, lowest(cells))
  first_is_lowest(cells)
  Cell { row: lowest(cells) / side, column: lowest(cells) % side }
}

proof fn first_is_lowest(cells: Cells) {
  require cells != 0
  claim first_of(cells) == u64(1) << lowest(cells)
}

pub proof fn snipping_has(cells: Cells, snipped: Cell) {
  require is_in_wedge(cells)
  claim is_in_wedge(cells & ~bit(snipped))
  claim every cell: Cell {
    has_cell(cells & ~bit(snipped), cell) == (has_cell(cells, cell) and cell != snipped)
  }
}
