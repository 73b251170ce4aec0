// The look-ahead's rule again, on sketches, and why that's the same as on unfolded sheets.
part of computer

spec fn allows(sketch: Sketch, cell: Cell) -> Bool {
  has_cell(sketch.paper, cell) and sketch.without(bit(cell)).holds_together()
}

spec fn sketch_can_secure(
  pairing: Pairing,
  sketch: Sketch,
  player: Player,
  depth: Int,
  lead: Int,
) -> Bool {
  decreases depth

  if depth <= 0 or every cell: Cell { not allows(sketch, cell) } {
    return sketch.lead(pairing, player) >= lead
  }

  any cell: Cell {
    allows(sketch, cell)
      and not sketch_can_secure(
        pairing,
        sketch.without(bit(cell)),
        player.rival(),
        depth - 1,
        1 - lead,
      )
  }
}

spec fn sketch_secures(
  pairing: Pairing,
  sketch: Sketch,
  player: Player,
  depth: Int,
  lead: Int,
  cell: Cell,
) -> Bool {
  allows(sketch, cell)
    and not sketch_can_secure(
      pairing,
      sketch.without(bit(cell)),
      player.rival(),
      depth - 1,
      1 - lead,
    )
}

// `best` is the best lead of the snips that have been tried, as far as `low` to `high` can tell.
spec fn is_best_so_far(
  best: Int?,
  untried: Cells,
  pairing: Pairing,
  sketch: Sketch,
  player: Player,
  depth: Int,
  low: Int,
  high: Int,
) -> Bool {
  found = best else return every cell: Cell { has_cell(untried, cell) or not allows(sketch, cell) }
  found.abs() < unreachable_lead
    and (any cell: Cell { allows(sketch, cell) })
    and (every lead in low + 1..=high {
      if found >= lead { sketch_can_secure(pairing, sketch, player, depth, lead) }
    })
    and every lead in low + 1..=high {
      every cell: Cell {
        if found < lead and not has_cell(untried, cell) {
          not sketch_secures(pairing, sketch, player, depth, lead, cell)
        }
      }
    }
}

proof fn leads_are_limited(
  pairing: Pairing,
  sketch: Sketch,
  player: Player,
  depth: Int,
  lead: Int,
) {
  claim if lead <= 1 - unreachable_lead { sketch_can_secure(pairing, sketch, player, depth, lead) }
  claim if lead >= unreachable_lead { not sketch_can_secure(pairing, sketch, player, depth, lead) }
  decreases depth

  if depth <= 0 { return }
  prove every cell: Cell {
    if lead <= 1 - unreachable_lead or lead >= unreachable_lead {
      sketch_can_secure(pairing, sketch.without(bit(cell)), player.rival(), depth - 1, 1 - lead)
        == (lead > 0)
    }
  } by {
    leads_are_limited(pairing, sketch.without(bit(cell)), player.rival(), depth - 1, 1 - lead)
  }
}

proof fn same_snips(pairing: Pairing, sketch: Sketch, wedge: Wedge, cell: Cell) {
  require sketch.is_of(wedge), wedge.snipped.size < max_snips
  claim sketch.without(bit(cell)).is_of(wedge.without(cell))
  claim allows(sketch, cell) == can_snip(pairing, wedge, cell)
}

proof fn same_leads(
  pairing: Pairing,
  sketch: Sketch,
  wedge: Wedge,
  player: Player,
  depth: Int,
  lead: Int,
) {
  require sketch.is_of(wedge), wedge.snipped.size + depth <= max_snips
  claim sketch_can_secure(pairing, sketch, player, depth, lead)
    == can_secure(pairing, wedge, player, depth, lead)
  decreases depth

  prove sketch.lead(pairing, player)
    == player.score(pairing, wedge) - player.rival().score(pairing, wedge)

  if depth <= 0 { return }
  prove every cell: Cell { allows(sketch, cell) == can_snip(pairing, wedge, cell) } by {
    same_snips(pairing, sketch, wedge, cell)
  }

  prove every cell: Cell {
    sketch_can_secure(pairing, sketch.without(bit(cell)), player.rival(), depth - 1, 1 - lead)
      == can_secure(pairing, wedge.without(cell), player.rival(), depth - 1, 1 - lead)
  } by {
    same_snips(pairing, sketch, wedge, cell)
    same_leads(
      pairing,
      sketch.without(bit(cell)),
      wedge.without(cell),
      player.rival(),
      depth - 1,
      1 - lead,
    )
  }
}
