import ./helpers { snipped }

// Lists the (x, y) of each square that's cut out.
fn cut_squares(names: Str, fold: Fold) -> List<(Int, Int)> {
  sheet = unfold(snipped(names), fold)
  var found = List<(Int, Int)>()
  for y in 0..width {
    for x in 0..width {
      if sheet.at(x, y) is :cut { found.push((x, y)) }
    }
  }

  found
}

test "a tip of the wedge is the middle of one sheet and the corners of the other" {
  middle: List<(Int, Int)> = [(7, 7), (8, 7), (7, 8), (8, 8)]
  corners: List<(Int, Int)> = [(0, 0), (15, 0), (0, 15), (15, 15)]
  expect cut_squares("a1", :left) == middle
  expect cut_squares("a1", :bottom) == corners
  expect cut_squares("h8", :left) == corners
  expect cut_squares("h8", :bottom) == middle
}

test "the left edge is a crease of one sheet and the rim of the other" {
  expect cut_squares("a3", :left)
    == [(7, 5), (8, 5), (5, 7), (10, 7), (5, 8), (10, 8), (7, 10), (8, 10)]
  expect cut_squares("a3", :bottom)
    == [(2, 0), (13, 0), (0, 2), (15, 2), (0, 13), (15, 13), (2, 15), (13, 15)]
}

test "a cell opens into eight squares, or four on the slope or the diamond" (
  cell: Cell,
  fold: Fold,
) {
  expect cut_squares(cell.name(), fold).size
    == if cell.row == cell.column or fold is :diamond { 4 } else { 8 }
}

test "the diamond has a8 at its center, and the wedge's tips at its own" {
  expect cut_squares("a8", :diamond) == [(7, 7), (8, 7), (7, 8), (8, 8)]
  expect cut_squares("a1", :diamond) == [(7, 0), (8, 0), (7, 15), (8, 15)]
  expect cut_squares("h8", :diamond) == [(0, 7), (15, 7), (0, 8), (15, 8)]
}

test "the diamond's paper lies in centered rows, and the rest is blank" {
  sheet = unfold(Wedge {}, :diamond)
  for y, size in [2, 4, 6, 8, 10, 12, 14, 16, 16, 14, 12, 10, 8, 6, 4, 2] {
    corner = List.filled((width - size) / 2, Fill.blank)
    expect List.filled_by(width, x => sheet.at(x, y))
      == corner + List.filled(size, Fill.paper) + corner
  }
}
