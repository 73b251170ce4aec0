import ./helpers { edge_cells, snipped }
import ./sheet { Fill, Fold, unfold }

fn holds(names: Str, fold: Fold) -> Bool { is_one_piece(unfold(snipped(names), fold)) }

test "a sheet with a few holes is in one piece" {
  expect holds(each("", "a1", "a3 c5 h8", "b4 b5 b6 c6 d6"), each(Fold.all))
}

test "paper that touches only at a corner falls off" {
  expect not holds(each("a2", "a7 b8", "b5 c4 d5 c6", "c4 d5 a8 e6"), each(Fold.all))
}

test "a sheet falls apart when one of its own creases is cut away" {
  (left_edge, bottom_edge, slope) = (edge_cells(:left), edge_cells(:bottom), edge_cells(:slope))
  expect not holds(left_edge, :left) and holds(left_edge, :bottom)
  expect holds(bottom_edge, :left) and not holds(bottom_edge, :bottom)
  expect not holds(slope, each(Fold.left, Fold.bottom))
  expect not holds(left_edge, :diamond) and not holds(bottom_edge, :diamond)
  expect holds(slope, :diamond)
}

test "no paper at all isn't a piece" {
  expect not is_one_piece(Sheet { fold: :diamond, fills: [each(Fill.cut, Fill.blank); area] })
}

fn hole_sizes(names: Str, fold: Fold) -> List<Int> {
  find_holes(unfold(snipped(names), fold)).map(hole => Int(hole.size))
}

test "a notch opens into four holes on one sheet and eight on the other" {
  expect hole_sizes("a4", :left) == List.filled(4, 2)
  expect hole_sizes("a4", :bottom) == List.filled(8, 1)
}

test "holes that meet across a crease count as one" {
  expect hole_sizes("a1 a2", :left) == [12]
  expect hole_sizes("a1 a2", :bottom) == List.filled(4, 3)
  expect hole_sizes("d4 d5", each(Fold.left, Fold.bottom)) == List.filled(4, 3)
}

test "holes that touch at a corner are two" {
  expect hole_sizes("b5 c6", each(Fold.left, Fold.bottom)) == List.filled(16, 1)
  expect hole_sizes("b5 c6", :diamond) == List.filled(8, 1)
}

expect hole_sizes("", :left).is_empty()

test "blank squares aren't holes or paper, and don't join either" {
  var fills = [Fill.blank; area]
  fills[0] = :cut
  fills[2] = :cut
  fills[4] = :paper
  expect find_holes(Sheet { fold: :diamond, fills })
    == [Hole { first: 0, size: 1 }, Hole { first: 2, size: 1 }]
  expect is_one_piece(Sheet { fold: :diamond, fills })

  fills[6] = :paper
  expect not is_one_piece(Sheet { fold: :diamond, fills })
}

test "the diamond's corners don't join the notches in its rim, or add to their size" {
  expect hole_sizes("", :diamond).is_empty()
  expect hole_sizes("d4 e5", :diamond) == List.filled(8, 1)
}
