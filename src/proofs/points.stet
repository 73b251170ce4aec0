// Why scoring the wedge a region at a time gives a sheet's score.
part of sketch

spec fn total_worth(cells: Cells, fold: Fold) -> Int {
  decreases cells

  if cells == 0 { return 0 }
  worth(first_region(cells), fold) + total_worth(cells & ~first_region(cells), fold)
}

// How much more these cells earn with this fold than with the other.
spec fn margin(cells: Cells, fold: Fold, other: Fold) -> Int {
  claim if is_subset(cells, whole_wedge) { -3 * area <= result <= 3 * area } by {
    worth_is_limited(cells, fold)
    worth_is_limited(cells, other)
    squares_fit(cells, fold)
    squares_fit(cells, other)
  }

  total_worth(cells, fold) - total_worth(cells, other)
}

// This is what `find_holes` claims of its result.
spec fn are_holes(holes: [Hole], sheet: Sheet) -> Bool {
  (every square in 0..area {
    if sheet.fills[square] is :cut {
      any hole in holes { are_connected(sheet, hole.first, square) }
    }
  })
    and (every j in 0..holes.size {
      every i in 0..j { not are_connected(sheet, holes[i].first, holes[j].first) }
    })
    and every hole in holes {
      sheet.fills[hole.first] is :cut
        and hole.size
          == range_list(0, area).count(square => are_connected(sheet, hole.first, square))
    }
}

spec fn points_under(cells: Cells, holes: [Hole], fold: Fold) -> Int {
  holes.sum(hole => if has(cells, over(fold, hole.first)) {
    kind_of(hole.size).points(fold)
  } else {
    0
  })
}

spec fn is_before_copy(region: Cells, fold: Fold, end: Int, hole: Hole) -> Bool {
  has(region, over(fold, hole.first)) and copy_at(region, fold, hole.first) < end
}

proof fn copy_has_a_hole(region: Cells, sheet: Sheet, fold: Fold, holes: [Hole], number: Int) {
  require region != 0,
    are_regions(region, sheet, fold, :cut),
    opens_into_copies(region, sheet, fold)
  require are_holes(holes, sheet), 0 <= number < copy_count(region, fold)
  claim any hole in holes { is_in_copy(region, fold, number, hole.first) }

  copy_has_its_size(region, fold, number)
  count_range(range_list(0, area), at => is_in_copy(region, fold, number, at))
  if range_list(0, area).find_where(at => is_in_copy(region, fold, number, at)) is some(square) {
    prove every hole in holes {
      if are_connected(sheet, hole.first, square) { is_in_copy(region, fold, number, hole.first) }
    } by {
      regions.walk_reverses(sheet, hole.first, square)
    }
  }
}

proof fn one_hole_a_copy(region: Cells, sheet: Sheet, fold: Fold, holes: [Hole], end: Int) {
  require region != 0,
    are_regions(region, sheet, fold, :cut),
    opens_into_copies(region, sheet, fold)
  require are_holes(holes, sheet), 0 <= end <= copy_count(region, fold)
  claim holes.count(hole => is_before_copy(region, fold, end, hole)) == end
  decreases end

  if end == 0 { return }
  one_hole_a_copy(region, sheet, fold, holes, end - 1)
  copy_has_a_hole(region, sheet, fold, holes, end - 1)
  if holes.find_where(hole => is_in_copy(region, fold, end - 1, hole.first)) is some(at) {
    prove every i, hole in holes { i == at or not is_in_copy(region, fold, end - 1, hole.first) }
    count_differs_at(
      holes,
      at,
      hole => is_before_copy(region, fold, end, hole),
      hole => is_before_copy(region, fold, end - 1, hole),
    )
  }
}

proof fn region_earns_its_worth(region: Cells, sheet: Sheet, fold: Fold, holes: [Hole]) {
  require region != 0,
    are_regions(region, sheet, fold, :cut),
    opens_into_copies(region, sheet, fold)
  require are_holes(holes, sheet)
  claim points_under(region, holes, fold) == worth(region, fold)

  (copies, size) = (copy_count(region, fold), copy_size(region, fold))
  copy_has_its_size(region, fold, 0)
  prove every hole in holes {
    if has(region, over(fold, hole.first)) { hole.size == size }
  } by {
    number = copy_at(region, fold, hole.first)
    copy_has_its_size(region, fold, number)
  }

  one_hole_a_copy(region, sheet, fold, holes, copies)
  like_holes_add_up(region, fold, holes, size)
}

proof fn like_holes_add_up(region: Cells, fold: Fold, holes: [Hole], size: HoleSize) {
  require every hole in holes {
    if has(region, over(fold, hole.first)) { hole.size == size }
  }

  claim points_under(region, holes, fold)
    == kind_of(size).points(fold)
      * holes.count(hole => is_before_copy(region, fold, copy_count(region, fold), hole))

  if holes.size > 0 {
    like_holes_add_up(region, fold, holes[..holes.size - 1], size)
  }
}

proof fn other_regions_remain(region: Cells, cells: Cells, sheet: Sheet, fold: Fold) {
  require are_regions(region, sheet, fold, :cut), are_regions(cells, sheet, fold, :cut)
  require is_subset(region, cells)
  claim are_regions(cells & ~region, sheet, fold, :cut)

  rest_has(region, cells)
  prove every a in 0..area {
    every b in 0..area {
      if are_joined(sheet, a, b) and has(region, over(fold, b)) { has(region, over(fold, a)) }
    }
  }
}

proof fn regions_earn_their_worth(cells: Cells, sheet: Sheet, fold: Fold, holes: [Hole]) {
  require are_regions(cells, sheet, fold, :cut), are_holes(holes, sheet)
  claim points_under(cells, holes, fold) == total_worth(cells, fold)
  decreases cells

  if cells == 0 { return }

  region = first_region(cells)
  rest = cells & ~region
  prove points_under(cells, holes, fold)
      == points_under(region, holes, fold) + points_under(rest, holes, fold) by {
    rest_has(region, cells)
  }

  first_region_opens(region, cells, sheet, fold, :cut)
  region_earns_its_worth(region, sheet, fold, holes)
  other_regions_remain(region, cells, sheet, fold)
  regions_earn_their_worth(rest, sheet, fold, holes)
}

proof fn worth_is_score(paper: Cells, sheet: Sheet, fold: Fold) {
  require is_paper_of(paper, sheet, fold)
  claim score(sheet) == total_worth(whole_wedge & ~paper, fold)

  snipped = whole_wedge & ~paper
  prove every square in 0..area {
    has(snipped, over(fold, square)) == (sheet.fills[square] is :cut)
  }

  holes = find_holes(sheet)
  prove score(sheet) == points_under(snipped, holes, fold)
  regions_earn_their_worth(snipped, sheet, fold, holes)
}

// No hole earns more points a square than this.
spec fn top_rate(fold: Fold) -> Int {
  if fold is :diamond { 4 } else { 3 }
}

proof fn worth_is_limited(cells: Cells, fold: Fold) {
  require is_subset(cells, whole_wedge)
  claim 0 <= total_worth(cells, fold) <= top_rate(fold) * squares_under(cells, fold)
  decreases cells

  if cells == 0 { return }
  region = first_region(cells)
  squares_split(region, cells, fold)
  prove 0 <= worth(region, fold) <= top_rate(fold) * squares_under(region, fold)

  worth_is_limited(cells & ~region, fold)
}

proof fn squares_split(region: Cells, cells: Cells, fold: Fold) {
  require is_subset(region, cells)
  claim squares_under(cells, fold)
    == squares_under(region, fold) + squares_under(cells & ~region, fold)
}

proof fn squares_fit(cells: Cells, fold: Fold) {
  require is_subset(cells, whole_wedge)
  claim squares_under(cells, fold) <= if fold is :diamond { 144 } else { area }
}
