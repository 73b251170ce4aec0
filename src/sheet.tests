import ./helpers { snipped }

// Lists the (x, y) of each square that's cut out.
fn cut_squares(names: Str, fold: Fold) -> List<(Int, Int)> {
  sheet = unfold(snipped(names), fold)
  var found = List<(Int, Int)>()
  for y in 0..width {
    for x in 0..width {
      if sheet.at(x, y) is :cut { found.push((x, y)) }
    }
  }

  found
}

test "a tip of the wedge is the middle of one sheet and the corners of the other" {
  middle: List<(Int, Int)> = [(7, 7), (8, 7), (7, 8), (8, 8)]
  corners: List<(Int, Int)> = [(0, 0), (15, 0), (0, 15), (15, 15)]
  expect cut_squares("a1", :left) == middle
  expect cut_squares("a1", :bottom) == corners
  expect cut_squares("h8", :left) == corners
  expect cut_squares("h8", :bottom) == middle
}

test "the left edge is a crease of one sheet and the rim of the other" {
  expect cut_squares("a3", :left)
    == [(7, 5), (8, 5), (5, 7), (10, 7), (5, 8), (10, 8), (7, 10), (8, 10)]
  expect cut_squares("a3", :bottom)
    == [(2, 0), (13, 0), (0, 2), (15, 2), (0, 13), (15, 13), (2, 15), (13, 15)]
}

test "a cell opens into eight squares, or four on the slope" (cell: Cell, fold: Fold) {
  expect cut_squares(cell.name(), fold).size == if cell.row == cell.column { 4 } else { 8 }
}
