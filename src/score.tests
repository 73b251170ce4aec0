import ./helpers { snipped }
import ./sheet { Fold, unfold }
import ./wedge { Cell, Wedge }

fn scores(names: Str) -> (Int, Int) {
  (score(unfold(snipped(names), :left)), score(unfold(snipped(names), :bottom)))
}

test "a notch changes sides as it grows" {
  expect scores("a5") == (4 * 2, 8 * 2)
  expect scores("a5 b5") == (4 * 5, 8 * 2)
  expect scores("a5 b5 c5") == (4 * 13, 8 * 5)
  expect scores("a5 b5 c5 c6 a4") == (4 * 3, 8 * 5)
}

test "the mirror image of a wedge swaps the scores of left and bottom" (cells: List<Cell>) {
  mirrored = cells.map(cell => Cell { row: 7 - cell.column, column: 7 - cell.row })
  expect score(unfold(Wedge { snipped: cells }, :left))
    == score(unfold(Wedge { snipped: mirrored }, :bottom))
}
