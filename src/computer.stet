// Chooses snips, for the computer and for hints.
import random
import ./game { Game, Player, can_snip }
import ./sketch { Sketch, bit, first_of }
import ./wedge { Cell }

// `depth` is how many snips it looks at, counting its own.
pub table Level | depth: Int {
  easy          | 1
  normal        | 2
  hard          | 4
}

// This is beyond any lead, as a sheet has 256 squares and no hole earns 3 points a square.
const unreachable_lead = 1000

// Returns the lead that the player to move can be sure of after `depth` more snips. The search is
// alpha-beta, so a lead outside `low` to `high` comes back as just some number on that side.
fn forecast(sketch: Sketch, player: Player, depth: Int, low: Int, high: Int) -> Int {
  if depth == 0 { return sketch.lead(player.fold) }
  var untried = sketch.paper, best: Int? = none, floor = low
  while untried != 0 and floor < high {
    cell = first_of(untried)
    untried &= ~cell
    after = sketch.without(cell)
    if not after.holds_together() { continue }
    lead = -forecast(after, player.rival(), depth - 1, -high, -floor)
    best = max(best else lead, lead)
    floor = max(floor, lead)
  }

  best else sketch.lead(player.fold)  // With nothing left to snip, the game ends here.
}

// Rates a snip by where it leads, and then by what it earns at once.
fn rating(game: Game, cell: Cell, level: Level) -> (Int, Int) {
  after = Sketch.of(game.wedge).without(bit(cell))
  replies = min(level.depth, game.turns_left) - 1
  rival_lead = forecast(after, game.to_move.rival(), replies, -unreachable_lead, unreachable_lead)
  (-rival_lead, after.lead(game.to_move.fold))
}

// Returns the best snip for the player to move, or none if the game is over. Chance settles ties.
pub fn choose(game: Game, level: Level, edit rng: random.Rng) -> Cell? {
  claim if result is some(cell) { game.turns_left > 0 and can_snip(game.wedge, cell) }
  claim if result is none {
    game.turns_left == 0 or every cell: Cell { not can_snip(game.wedge, cell) }
  }

  var choices = game.choices()
  rng.shuffle(edit choices)
  choices.max_by(cell => rating(game, cell, level))
}
