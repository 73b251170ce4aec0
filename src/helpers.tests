import ./game { Game, Pairing, Player }
import ./wedge { Cell, Wedge }

pub const usual = Pairing { human: :left, computer: :bottom }
pub const with_diamond = Pairing { human: :diamond, computer: :bottom }

pub fn are_beside(a: Cell, b: Cell) -> Bool {
  (a.row - b.row).abs() + (a.column - b.column).abs() == 1
}

pub fn cell(name: Str) -> Cell {
  Cell.from_name(name) else panic("the test names a real cell")
}

// Returns the wedge that has these snips, as in "a3 b4".
pub fn snipped(names: Str) -> Wedge { Wedge { snipped: names.words().map(name => cell(name)) } }

// Returns the game after these snips, from a blank wedge.
pub fn game_after(names: Str, pairing: Pairing = usual, first: Player = :human) -> Game {
  var game = Game.start(pairing, Wedge {}, first) else panic("a blank wedge is whole and level")
  for name in names.words() { game.snip(cell(name)) }
  game
}
