import random
import ./helpers { snipped }
import ./regions { is_one_piece }
import ./score { score }
import ./sheet { unfold }

fn expect_same_as_unfolding(wedge: Wedge) {
  left = unfold(wedge, :left)
  bottom = unfold(wedge, :bottom)
  sketch = Sketch.of(wedge)
  expect sketch.holds_together() == (is_one_piece(left) and is_one_piece(bottom))
  expect sketch.lead(:left) == score(left) - score(bottom)
  expect sketch.lead(:bottom) == score(bottom) - score(left)
}

test "a sketch agrees with unfolding, as any wedge is cut away to nothing" (seed: u32) {
  var rng = random.new(seed), cells = all_cells()
  rng.shuffle(edit cells)
  for count in 0..=cells.size { expect_same_as_unfolding(Wedge { snipped: cells[..count] }) }
}

test "a sketch agrees with unfolding, as a wedge is cut away without breaking" (seed: u32) {
  var rng = random.new(seed), cells = all_cells(), wedge = Wedge {}
  rng.shuffle(edit cells)
  for cell in cells {
    next = wedge.without(cell)
    expect_same_as_unfolding(next)
    if Sketch.of(next).holds_together() { wedge = next }
  }
}

test "a sketch agrees with unfolding when a whole crease is gone" {
  expect_same_as_unfolding(
    snipped(each("a1 a2 a3 a4 a5 a6 a7 a8", "a8 b8 c8 d8 e8 f8 g8 h8", "a1 b2 c3 d4 e5 f6 g7 h8"))
  )
}
