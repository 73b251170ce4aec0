// Chooses snips, for the computer and for hints.
import random
import ./game { Game, Pairing, Player, can_snip, max_snips }
import ./sketch { Cells, Sketch, bit, first_cell, first_of, has_cell, is_in_wedge, snipping_has }
import ./wedge { Cell, Wedge }

part proofs/computer

// `depth` is how many snips it looks at, counting its own.
pub table Level | depth: Int {
  easy          | 1
  normal        | 2
  hard          | 4
}

claim Level.easy.depth == 1 and Level.normal.depth == 2 and Level.hard.depth == 4

// The player to move can be this far ahead after `depth` snips, whatever the rival does. It's
// judged on the unfolded sheets, by the game's own rules.
spec fn can_secure(pairing: Pairing, wedge: Wedge, player: Player, depth: Int, lead: Int) -> Bool {
  require wedge.snipped.size + depth <= max_snips
  decreases depth

  if depth <= 0 or every cell: Cell { not can_snip(pairing, wedge, cell) } {
    return player.score(pairing, wedge) - player.rival().score(pairing, wedge) >= lead
  }

  any cell: Cell {
    can_snip(pairing, wedge, cell)
      and not can_secure(pairing, wedge.without(cell), player.rival(), depth - 1, 1 - lead)
  }
}

// Any lead that this snip leaves the rival, every other allowed snip would leave it too.
pub spec fn is_best_snip(
  cell: Cell,
  pairing: Pairing,
  wedge: Wedge,
  player: Player,
  depth: Int,
) -> Bool {
  depth > 0 and wedge.snipped.size + depth <= max_snips and every other: Cell {
    every lead: Int {
      if can_snip(pairing, wedge, other)
          and can_secure(pairing, wedge.without(cell), player.rival(), depth - 1, lead) {
        can_secure(pairing, wedge.without(other), player.rival(), depth - 1, lead)
      }
    }
  }
}

// This is beyond any lead, as no sheet earns more than 3 points for each of its frame's 256
// squares.
const unreachable_lead = 1000

// Returns the lead that the player to move can be sure of after `depth` more snips. The search is
// alpha-beta, so a lead outside `low` to `high` comes back as just some number on that side.
fn forecast(
  pairing: Pairing,
  sketch: Sketch,
  player: Player,
  depth: Int,
  low: Int,
  high: Int,
) -> Int {
  proved require is_in_wedge(sketch.paper) and depth >= 0
  proved require -unreachable_lead <= low < high <= unreachable_lead
  decreases depth
  claim result.abs() < unreachable_lead
  claim terminates
  claim never panics except ["deep recursion"]
  claim every lead in low + 1..=high {
    (result >= lead) == sketch_can_secure(pairing, sketch, player, depth, lead)
  }

  if depth == 0 { return sketch.lead(pairing, player) }
  var untried = sketch.paper, best: Int? = none, floor = low
  while untried != 0 and floor < high {
    // Only cells that are still paper are tried.
    invariant is_in_wedge(untried) and every cell: Cell {
      if has_cell(untried, cell) { has_cell(sketch.paper, cell) }
    }

    invariant floor == max(low, best else low)
    invariant is_best_so_far(best, untried, pairing, sketch, player, depth, low, high)
    decreases untried

    spec tried = first_cell(untried)
    proof snipping_has(untried, tried)
    cell = first_of(untried)
    untried &= ~cell
    after = sketch.without(cell)
    if not after.holds_together() { continue }
    lead = -forecast(pairing, after, player.rival(), depth - 1, -high, -floor)
    prove allows(sketch, tried)  // The cell is paper, and both sheets hold without it.

    // Within the window that was searched, `lead` is exactly what this snip secures.
    prove every goal in floor + 1..=high {
      (lead >= goal) == sketch_secures(pairing, sketch, player, depth, goal, tried)
    }

    best = max(best else lead, lead)
    floor = max(floor, lead)
  }

  best else sketch.lead(pairing, player)  // With nothing left to snip, the game ends here.
}

// A snip is rated by the lead that it makes sure of, as far as the level looks, and then by the
// lead right after it. Ratings compare in the order of these fields.
data Rating { secured_lead: Int, immediate_lead: Int }

Rating is Ordered

fn rating(game: Game, cell: Cell, level: Level) -> Rating {
  proved require game.turns_left > 0
  claim every lead: Int {
    can_secure(
      game.pairing,
      game.wedge.without(cell),
      game.to_move.rival(),
      min(level.depth, game.turns_left) - 1,
      lead,
    ) == (lead <= -result.secured_lead)
  }

  after = Sketch.of(game.wedge).without(bit(cell))
  replies = min(level.depth, game.turns_left) - 1
  rival_lead = forecast(
    game.pairing,
    after,
    game.to_move.rival(),
    replies,
    -unreachable_lead,
    unreachable_lead,
  )
  prove every lead: Int {
    can_secure(game.pairing, game.wedge.without(cell), game.to_move.rival(), replies, lead)
      == (lead <= rival_lead)
  } by {
    same_snips(game.pairing, Sketch.of(game.wedge), game.wedge, cell)
    same_leads(game.pairing, after, game.wedge.without(cell), game.to_move.rival(), replies, lead)
    leads_are_limited(game.pairing, after, game.to_move.rival(), replies, lead)
  }

  Rating { secured_lead: -rival_lead, immediate_lead: after.lead(game.pairing, game.to_move) }
}

// Returns the best snip for the player to move, or none if the game is over. Chance settles ties.
pub fn choose(game: Game, level: Level, edit rng: random.Rng) -> Cell? {
  claim if result is some(cell) {
    game.turns_left > 0 and can_snip(game.pairing, game.wedge, cell)
  }

  claim if result is none {
    game.turns_left == 0 or every cell: Cell { not can_snip(game.pairing, game.wedge, cell) }
  }

  claim if result is some(cell) {
    is_best_snip(cell, game.pairing, game.wedge, game.to_move, min(level.depth, game.turns_left))
  }

  var allowed = game.allowed_snips()
  rng.shuffle(edit allowed)
  best = try allowed.max_by(cell => rating(game, cell, level))
  prove every cell in allowed {
    rating(game, cell, level).secured_lead <= rating(game, best, level).secured_lead
  }

  prove every cell: Cell {
    if can_snip(game.pairing, game.wedge, cell) {
      rating(game, cell, level).secured_lead <= rating(game, best, level).secured_lead
    }
  }

  best
}
