import random
import ./game { Game, Pairing, Player }
import ./wedge { Cell, Edge, Wedge, all_cells }

pub const usual = Pairing { human: :left, computer: :bottom }
pub const with_diamond = Pairing { human: :diamond, computer: :bottom }

pub fn are_beside(a: Cell, b: Cell) -> Bool {
  (a.row - b.row).abs() + (a.column - b.column).abs() == 1
}

pub fn cell(name: Str) -> Cell {
  Cell.from_name(name) else panic("the test names a real cell")
}

// Names an edge's cells, in an order to snip them in. h8 comes before g8, or it would fall off.
pub table edge_cells(edge: Edge) -> Str {
  :left   => "a1 a2 a3 a4 a5 a6 a7 a8"
  :bottom => "a8 b8 c8 d8 e8 f8 h8 g8"
  :slope  => "a1 b2 c3 d4 e5 f6 g7 h8"
}

// Returns the wedge that has these snips, as in "a3 b4".
pub fn snipped(names: Str) -> Wedge { Wedge { snipped: names.words().map(name => cell(name)) } }

// Returns the wedge that has only these cells left.
pub fn snipped_except(names: Str) -> Wedge {
  kept = names.words().map(name => cell(name))
  Wedge { snipped: all_cells().filter(other => not kept.has(other)) }
}

// Returns the game after these snips, from a blank wedge.
pub fn game_after(names: Str, pairing: Pairing = usual, first: Player = :human) -> Game {
  var game = Game.start(pairing, Wedge {}, first) else panic("a blank wedge is whole and level")
  for name in names.words() { game.snip(cell(name)) }
  game
}

// Snips at random for both players, until this many turns are left.
pub fn play_at_random(edit game: Game, edit rng: random.Rng, turns_left: Int) {
  while game.turns_left > turns_left {
    game.snip(rng.choice(game.allowed_snips()) else panic("a dealt game always allows a snip"))
  }
}

pub fn expect_within_80_columns(text: Str) {
  for line in text.lines() { expect line.char_count() <= 80 }
}
