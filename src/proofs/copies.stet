// Why a region of the wedge opens into 1, 2, 4 or 8 regions of a sheet, which are its copies.
part of sketch

spec fn reaches_first(region: Cells, fold: Fold) -> Bool {
  (region & cells_on(fold.first_crease)) != 0
}

spec fn reaches_second(region: Cells, fold: Fold) -> Bool {
  (region & cells_on(fold.second_crease)) != 0
}

// Numbers the copy that's in this sector. Sectors share one if the region reaches across to both.
spec fn copy_in(region: Cells, fold: Fold, sector: Sector) -> Int {
  match (reaches_first(region, fold), reaches_second(region, fold)) {
    (true, true) => 0
    (true, false) => first_pair(fold, sector)
    (false, true) => sector / 2
    (false, false) => sector
  }
}

spec fn copy_at(region: Cells, fold: Fold, square: Square) -> Int {
  copy_in(region, fold, sector_of(fold, square))
}

spec fn is_in_copy(region: Cells, fold: Fold, number: Int, square: Square) -> Bool {
  has(region, over(fold, square)) and copy_at(region, fold, square) == number
}

// These cells are all paper or all cut out, and include each region that they have any of.
spec fn are_regions(cells: Cells, sheet: Sheet, fold: Fold, fill: Fill) -> Bool {
  is_subset(cells, whole_wedge) and every a in 0..area {
    if has(cells, over(fold, a)) {
      sheet.fills[a] == fill and every b in 0..area {
        if are_joined(sheet, a, b) { has(cells, over(fold, b)) }
      }
    }
  }
}

// Each copy of this region is exactly one region of the sheet.
spec fn opens_into_copies(region: Cells, sheet: Sheet, fold: Fold) -> Bool {
  every a in 0..area {
    every b in 0..area {
      if has(region, over(fold, a)) {
        are_connected(sheet, a, b) == is_in_copy(region, fold, copy_at(region, fold, a), b)
      }
    }
  }
}

proof fn step_stays_in_region(region: Cells, cells: Cells, fold: Fold, a: Square, b: Square) {
  require grow(region, cells) == region, share_side(a, b)
  require has(region, over(fold, a)), has(cells, over(fold, b))
  claim has(region, over(fold, b))

  step_folds(fold, a, b)
  grown_has(region, cells, over(fold, b))
}

proof fn step_stays_in_copy(region: Cells, fold: Fold, a: Square, b: Square) {
  require share_side(a, b), has(region, over(fold, a)), has(region, over(fold, b))
  claim copy_at(region, fold, a) == copy_at(region, fold, b)

  step_folds(fold, a, b)
  cell_reaches(region, fold, over(fold, a))
  cell_reaches(region, fold, over(fold, b))
}

proof fn cell_reaches(region: Cells, fold: Fold, cell: Int) {
  require is_cell(cell), has(region, cell)
  claim if is_on(fold.second_crease, cell) { reaches_second(region, fold) }
  claim if is_on(fold.first_crease, cell) { reaches_first(region, fold) }
}

proof fn walk_stays_in_copy(
  region: Cells,
  sheet: Sheet,
  fold: Fold,
  fill: Fill,
  from: Square,
  to: Square,
  steps: Int,
) {
  require are_regions(region, sheet, fold, fill), has(region, over(fold, from))
  require is_within(sheet, from, to, steps)
  claim is_in_copy(region, fold, copy_at(region, fold, from), to)
  decreases steps

  if from != to {
    prove every last in 0..area {
      if are_joined(sheet, last, to) and is_within(sheet, from, last, steps - 1) {
        is_in_copy(region, fold, copy_at(region, fold, from), to)
      }
    } by {
      walk_stays_in_copy(region, sheet, fold, fill, from, last, steps - 1)
      step_stays_in_copy(region, fold, last, to)
    }
  }
}

// Within one sector, the sheet has the same walks as the wedge.
proof fn spread_opens(
  cells: Cells,
  sheet: Sheet,
  fold: Fold,
  fill: Fill,
  sector: Sector,
  cell: Int,
  steps: Int,
) {
  require are_regions(cells, sheet, fold, fill), has(spread(cells, steps), cell)
  require is_cell(lowest(cells)), is_cell(cell), sector < fold.layers
  claim are_connected(sheet, under(fold, lowest(cells), sector), under(fold, cell, sector))
  decreases steps

  start = under(fold, lowest(cells), sector)
  if steps <= 0 {
    first_has(cells, cell)
    return
  }

  earlier = spread(cells, steps - 1)
  last = grown_from(earlier, cells, cell)
  sets_have(earlier, cells, last)
  sets_have(cells, whole_wedge, last)
  edges_have(fold.rim, last)
  spread_opens(cells, sheet, fold, fill, sector, last, steps - 1)
  if last != cell {
    sets_have(spread(cells, steps), cells, cell)
    cell_folds_back(fold, last, sector)
    cell_folds_back(fold, cell, sector)
    neighbors_open_together(fold, last, cell, sector)
    regions.extend_walk(sheet, start, under(fold, last, sector), under(fold, cell, sector))
  }
}

// The region is connected within each sector.
spec fn is_rooted(region: Cells, sheet: Sheet, fold: Fold, root: Int) -> Bool {
  is_cell(root) and every cell in 0..64 {
    every sector in 0..fold.layers {
      if is_cell(cell) and has(region, cell) {
        are_connected(sheet, under(fold, root, sector), under(fold, cell, sector))
      }
    }
  }
}

proof fn walk_crosses_crease(
  region: Cells,
  sheet: Sheet,
  fold: Fold,
  fill: Fill,
  root: Int,
  a: Sector,
  b: Sector,
) {
  require are_regions(region, sheet, fold, fill), is_rooted(region, sheet, fold, root)
  require a < fold.layers, b < fold.layers

  spec by_second = reaches_second(region, fold) and share_second(a, b)

  require by_second or (reaches_first(region, fold) and share_first(fold, a, b))

  claim are_connected(sheet, under(fold, root, a), under(fold, root, b))

  edge = if by_second { fold.second_crease } else { fold.first_crease }
  bridge = lowest(region & cells_on(edge))
  sets_have(region, cells_on(edge), bridge)
  edges_have(edge, bridge)
  sectors_meet(fold, bridge, a, b)
  if under(fold, bridge, a) != under(fold, bridge, b) {
    cell_folds_back(fold, bridge, a)
    cell_folds_back(fold, bridge, b)
    regions.extend_walk(sheet, under(fold, root, a), under(fold, bridge, a), under(fold, bridge, b))
  }

  regions.walk_reverses(sheet, under(fold, root, b), under(fold, bridge, b))

  // The walk goes out to the crease in one sector, and comes back in the other.
  regions.walks_join(sheet, under(fold, root, a), under(fold, bridge, b), under(fold, root, b))
}

// A region that reaches both kinds of crease goes all the way around the sheet.
proof fn walk_goes_around(
  region: Cells,
  sheet: Sheet,
  fold: Fold,
  fill: Fill,
  root: Int,
  to: Sector,
) {
  require are_regions(region, sheet, fold, fill), is_rooted(region, sheet, fold, root)
  require reaches_second(region, fold), reaches_first(region, fold), to < fold.layers
  claim are_connected(sheet, under(fold, root, 0), under(fold, root, to))
  decreases to

  walk_crosses_crease(region, sheet, fold, fill, root, max(to - 1, 0), to)
  if to > 0 { walk_goes_around(region, sheet, fold, fill, root, to - 1) }
}

proof fn copy_is_connected(
  region: Cells,
  sheet: Sheet,
  fold: Fold,
  fill: Fill,
  root: Int,
  a: Square,
  b: Square,
) {
  require are_regions(region, sheet, fold, fill), is_rooted(region, sheet, fold, root)
  require has(region, over(fold, a)), is_in_copy(region, fold, copy_at(region, fold, a), b)
  claim are_connected(sheet, a, b)

  (root_a, root_b) = (under(fold, root, sector_of(fold, a)), under(fold, root, sector_of(fold, b)))
  if reaches_second(region, fold) and reaches_first(region, fold) {
    walk_goes_around(region, sheet, fold, fill, root, sector_of(fold, a))
    walk_goes_around(region, sheet, fold, fill, root, sector_of(fold, b))
    regions.connected_through(sheet, under(fold, root, 0), root_a, root_b)
  } else if sector_of(fold, a) != sector_of(fold, b) {
    walk_crosses_crease(region, sheet, fold, fill, root, sector_of(fold, a), sector_of(fold, b))
  }

  square_opens_again(fold, a)
  regions.walks_join(sheet, root_a, root_b, b)

  // So both squares can be reached from the root in a's sector.
  regions.connected_through(sheet, root_a, a, b)
}

// This is the lemma that both of the sketch's answers rest on.
proof fn first_region_opens(region: Cells, cells: Cells, sheet: Sheet, fold: Fold, fill: Fill) {
  require cells != 0, is_first_region(region, cells), are_regions(cells, sheet, fold, fill)
  claim are_regions(region, sheet, fold, fill)
  claim opens_into_copies(region, sheet, fold)

  prove is_subset(region, whole_wedge)
  prove every cell in 0..64 {
    if has(region, cell) { has(cells, cell) }
  }

  prove every a in 0..area {
    every b in 0..area {
      if has(region, over(fold, a)) and are_joined(sheet, a, b) { has(region, over(fold, b)) }
    }
  } by {
    step_stays_in_region(region, cells, fold, a, b)
  }

  root = lowest(cells)
  sets_have(cells, whole_wedge, root)
  edges_have(fold.rim, root)
  prove every steps: Steps {
    if region == spread(cells, steps.count) { is_rooted(region, sheet, fold, root) }
  } by {
    prove every cell in 0..64 {
      every sector in 0..fold.layers {
        if is_cell(cell) and has(region, cell) {
          are_connected(sheet, under(fold, root, sector), under(fold, cell, sector))
        }
      }
    } by {
      spread_opens(cells, sheet, fold, fill, sector, cell, steps.count)
    }
  }

  prove every a in 0..area {
    every b in 0..area {
      if has(region, over(fold, a)) {
        are_connected(sheet, a, b) == is_in_copy(region, fold, copy_at(region, fold, a), b)
      }
    }
  } by {
    if is_in_copy(region, fold, copy_at(region, fold, a), b) {
      copy_is_connected(region, sheet, fold, fill, root, a, b)
    }

    prove every steps: Steps {
      if is_within(sheet, a, b, steps.count) {
        is_in_copy(region, fold, copy_at(region, fold, a), b)
      }
    } by {
      walk_stays_in_copy(region, sheet, fold, fill, a, b, steps.count)
    }
  }
}

// This sheet has paper under just these cells, and is cut out under the rest.
spec fn is_paper_of(paper: Cells, sheet: Sheet, fold: Fold) -> Bool {
  sheet.fold == fold and is_subset(paper, whole_wedge) and every square in 0..area {
    (sheet.fills[square] is :paper) == has(paper, over(fold, square))
      and (sheet.fills[square] is :blank) == not is_cell(over(fold, square))
  }
}

proof fn sketch_is_paper(sketch: Sketch, wedge: Wedge, fold: Fold) {
  require sketch.is_of(wedge)
  claim is_paper_of(sketch.paper, unfold(wedge, fold), fold)
}

proof fn one_copy_is_one_piece(region: Cells, paper: Cells, sheet: Sheet, fold: Fold) {
  require is_paper_of(paper, sheet, fold), is_first_region(region, paper)
  claim all_paper_is_connected(sheet)
    == (region == paper and reaches_first(paper, fold) and reaches_second(paper, fold))

  if paper == 0 { return }

  first_region_opens(region, paper, sheet, fold, :paper)
  cell = lowest(region)
  sets_have(region, paper, cell)
  cell_folds_back(fold, cell, 0)
  here = under(fold, cell, 0)
  if region != paper {
    other = lowest(paper & ~region)
    sets_have(paper, region, other)
    sets_have(paper, whole_wedge, other)
    edges_have(fold.rim, other)
    cell_folds_back(fold, other, 0)

    // Another region's paper is a separate piece.
    prove not are_connected(sheet, here, under(fold, other, 0))
  } else if not (reaches_first(paper, fold) and reaches_second(paper, fold)) {
    // So is another copy, on the far side of the sheet.
    cell_folds_back(fold, cell, fold.layers / 2)
    prove sheet.fills[under(fold, cell, fold.layers / 2)] is :paper
      and not are_connected(sheet, here, under(fold, cell, fold.layers / 2))
  }
}
