// Why a region's copies share its squares equally.
part of sketch

spec fn layers(fold: Fold, cell: Int) -> Int {
  if is_halved(fold, cell) { fold.layers / 2 } else { fold.layers }
}

spec fn squares_under(cells: Cells, fold: Fold) -> Int {
  range_list(0, 64).sum(cell => if has(cells, cell) { layers(fold, cell) } else { 0 })
}

spec fn copy_count(region: Cells, fold: Fold) -> Int {
  match (reaches_first(region, fold), reaches_second(region, fold)) {
    (true, true) => 1
    (true, false) | (false, true) => fold.layers / 2
    (false, false) => fold.layers
  }
}

spec fn copy_size(region: Cells, fold: Fold) -> Int {
  squares_under(region, fold) / copy_count(region, fold)
}

proof fn one_fewer(cells: Cells) {
  require cells != 0
  claim (cells & ~first_of(cells)).count_ones() == cells.count_ones() - 1 by bits
}

proof fn others_have(cells: Cells) {
  require cells != 0
  claim (cells & ~first_of(cells)) < cells
  claim every cell in 0..64 {
    has(cells & ~first_of(cells), cell) == (has(cells, cell) and cell != lowest(cells))
  } by {
    first_has(cells, cell)
  }
}

proof fn ones_are_cells(cells: Cells) {
  claim cells.count_ones() == range_list(0, 64).count(cell => has(cells, cell))
  decreases cells

  if cells == 0 { return }

  others = cells & ~first_of(cells)
  one_fewer(cells)
  others_have(cells)
  ones_are_cells(others)
  count_differs_at(
    range_list(0, 64),
    lowest(cells),
    cell => has(cells, cell),
    cell => has(others, cell),
  )
}

proof fn layers_add_up(cells: Cells, halved: Cells, fold: Fold, end: Int) {
  require every cell in 0..end {
    has(halved, cell) == (has(cells, cell) and is_halved(fold, cell))
  }

  claim range_list(0, end).sum(cell => if has(cells, cell) { layers(fold, cell) } else { 0 })
    == fold.layers * range_list(0, end).count(cell => has(cells, cell))
      - fold.layers / 2 * range_list(0, end).count(cell => has(halved, cell))
  decreases end

  if end > 0 { layers_add_up(cells, halved, fold, end - 1) }
}

proof fn ones_give_squares(cells: Cells, fold: Fold) {
  require is_subset(cells, whole_wedge)
  claim squares_under(cells, fold)
    == fold.layers * cells.count_ones() - fold.layers / 2 * (cells & halved_by(fold)).count_ones()

  ones_are_cells(cells)
  ones_are_cells(cells & halved_by(fold))  // The halved cells are counted in the same way.

  layers_add_up(cells, cells & halved_by(fold), fold, 64)
}

// Counts the sectors before `end` in which this cell has a square of this copy.
spec fn sectors_in_copy(region: Cells, fold: Fold, number: Int, cell: Int, end: Int) -> Int {
  require end <= 8
  decreases end

  if end <= 0 { return 0 }
  has_square = not is_halved(fold, cell) or (end - 1) % 2 == 0
  sectors_in_copy(region, fold, number, cell, end - 1)
    + Int(has_square and copy_in(region, fold, end - 1) == number)
}

spec fn is_counted(
  region: Cells,
  fold: Fold,
  number: Int,
  cell: Int,
  end: Int,
  at: Square,
) -> Bool {
  over(fold, at) == cell and copy_at(region, fold, at) == number and sector_of(fold, at) < end
}

proof fn one_square_a_sector(region: Cells, fold: Fold, number: Int, cell: Int, end: Int) {
  require is_cell(cell), 0 <= end <= fold.layers
  claim range_list(0, area).count(at => is_counted(region, fold, number, cell, end, at))
    == sectors_in_copy(region, fold, number, cell, end)
  decreases end

  if end == 0 { return }
  one_square_a_sector(region, fold, number, cell, end - 1)
  cell_folds_back(fold, cell, end - 1)

  count_differs_at(
    range_list(0, area),
    under(fold, cell, end - 1),
    at => is_counted(region, fold, number, cell, end, at),
    at => is_counted(region, fold, number, cell, end - 1, at),
  )
}

proof fn cell_is_shared_equally(region: Cells, fold: Fold, number: Int, cell: Int) {
  require is_cell(cell), has(region, cell), 0 <= number < copy_count(region, fold)
  claim copy_count(region, fold) * sectors_in_copy(region, fold, number, cell, fold.layers)
    == layers(fold, cell)
}

// Counts the squares of one copy that lie under these cells.
spec fn share_of(cells: Cells, region: Cells, fold: Fold, number: Int) -> Int {
  range_list(0, area)
    .count(at => has(cells, over(fold, at)) and copy_at(region, fold, at) == number)
}

proof fn cells_are_shared_equally(cells: Cells, region: Cells, fold: Fold, number: Int) {
  require is_subset(cells, region), is_subset(region, whole_wedge)
  require 0 <= number < copy_count(region, fold)
  claim copy_count(region, fold) * share_of(cells, region, fold, number)
    == squares_under(cells, fold)
  decreases cells

  if cells == 0 { return }

  (first, others) = (lowest(cells), cells & ~first_of(cells))
  others_have(cells)
  prove squares_under(cells, fold) == squares_under(others, fold) + layers(fold, first) by {
    sum_differs_at(
      range_list(0, 64),
      first,
      cell => if has(cells, cell) { layers(fold, cell) } else { 0 },
      cell => if has(others, cell) { layers(fold, cell) } else { 0 },
    )
  }

  prove share_of(cells, region, fold, number)
    == share_of(others, region, fold, number)
      + range_list(0, area).count(at => is_counted(region, fold, number, first, fold.layers, at))
  one_square_a_sector(region, fold, number, first, fold.layers)
  cell_is_shared_equally(region, fold, number, first)
  cells_are_shared_equally(others, region, fold, number)
}

proof fn copy_has_its_size(region: Cells, fold: Fold, number: Int) {
  require region != 0, is_subset(region, whole_wedge), 0 <= number < copy_count(region, fold)
  claim range_list(0, area).count(at => is_in_copy(region, fold, number, at))
    == copy_size(region, fold)
  claim copy_count(region, fold) * copy_size(region, fold) == squares_under(region, fold)
  claim 1 <= copy_size(region, fold) <= area

  prove squares_under(region, fold) > 0 by {
    sum_without(range_list(0, 64), lowest(region), cell => if has(region, cell) {
      layers(fold, cell)
    } else {
      0
    })
  }

  cells_are_shared_equally(region, region, fold, number)
  prove share_of(region, region, fold, number) == copy_size(region, fold)
}

// The points for all of a region's copies.
spec fn worth(region: Cells, fold: Fold) -> Int {
  size = copy_size(region, fold)
  if 1 <= size <= area { copy_count(region, fold) * kind_of(size).points(fold) } else { 0 }
}
