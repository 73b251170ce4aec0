import random
import ./game { all_pairings }
import ./helpers { edge_cells, snipped }
import ./regions { is_one_piece }
import ./score { score }
import ./sheet { unfold }

fn expect_same_as_unfolding(wedge: Wedge) {
  holds = Fold.all.map(fold => is_one_piece(unfold(wedge, fold)))
  scores = Fold.all.map(fold => score(unfold(wedge, fold)))
  sketch = Sketch.of(wedge)
  for pairing in all_pairings() {
    (yours, theirs) = (Int(pairing.human), Int(pairing.computer))
    expect sketch.holds_together() == (holds[yours] and holds[theirs])
    expect sketch.lead(pairing, :human) == scores[yours] - scores[theirs]
    expect sketch.lead(pairing, :computer) == scores[theirs] - scores[yours]
  }
}

test "a sketch agrees with unfolding, as any wedge is cut away to nothing" (seed: u32) {
  var rng = random.new(seed), cells = all_cells()
  rng.shuffle(edit cells)
  for count in 0..=cells.size { expect_same_as_unfolding(Wedge { snipped: cells[..count] }) }
}

test "a sketch agrees with unfolding, as a wedge is cut away without breaking" (seed: u32) {
  var rng = random.new(seed), cells = all_cells(), wedge = Wedge {}
  rng.shuffle(edit cells)
  for cell in cells {
    next = wedge.without(cell)
    expect_same_as_unfolding(next)
    if Sketch.of(next).holds_together() { wedge = next }
  }
}

test "a sketch agrees with unfolding when a whole crease is gone" {
  expect_same_as_unfolding(snipped(edge_cells(each(Edge.all))))
}
