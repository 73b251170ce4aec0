// The duel: whose turn it is, which snips and patches are allowed, and who wins.
import random
import ./regions { all_paper_is_connected, is_one_piece }
import ./score { score }
import ./sheet { Fold, Sheet, fill_under, same_snips_unfold_alike, unfold }
import ./wedge { Cell, Wedge, all_cells }

pub const snips_each = 7
pub const opening_snips = 3

// No game comes near this. It tells the proofs that there's always room to list another snip.
pub const max_snips = 1000

pub type Turns = Int where 0 <= it <= 2 * snips_each

pub type Player = human | computer

pub fn Player.rival(self) -> Player {
  claim result != self

  if self is :human { :computer } else { :human }
}

// Who holds which fold.
pub data Pairing { human: Fold, computer: Fold } where human != computer

pub fn all_pairings() -> List<Pairing> {
  claim every pairing: Pairing { result.has(pairing) }

  var pairings = List<Pairing>()
  for human in Fold.all {
    for computer in Fold.all {
      if human != computer { pairings.push(Pairing { human, computer }) }
    }
  }

  pairings
}

pub fn Player.fold(self, pairing: Pairing) -> Fold {
  match self {
    :human => pairing.human
    :computer => pairing.computer
  }
}

// Returns this player's own snowflake.
pub fn Player.sheet(self, pairing: Pairing, wedge: Wedge) -> Sheet {
  claim result.fold == if self is :human { pairing.human } else { pairing.computer }

  // It opens along the straight edges that its owner's fold should. This spells the squares out, so
  // that it doesn't take a fold's name on trust.
  claim every cell: Cell {
    (x, y, fill) = (cell.column, cell.row, fill_under(wedge, cell))
    match result.fold {
      :left => result.at(8 + x, 8 + y) == fill and result.at(7 - x, 8 + y) == fill
      :bottom => result.at(x, y) == fill and result.at(x, 15 - y) == fill
      :diamond => result.at(8 + x, y) == fill
        and result.at(7 - x, y) == fill
        and result.at(8 + x, 15 - y) == fill
    }
  }

  unfold(wedge, @fold(pairing))
}

pub fn Player.score(self, pairing: Pairing, wedge: Wedge) -> Int {
  // Nobody scores for a sheet's shape alone, as they would if the diamond's corners were holes.
  claim if wedge.snipped.is_empty() { result == 0 }

  score(@sheet(pairing, wedge))
}

pub spec fn both_are_whole(pairing: Pairing, wedge: Wedge) -> Bool {
  all_paper_is_connected(unfold(wedge, pairing.human))
    and all_paper_is_connected(unfold(wedge, pairing.computer))
}

fn both_hold(pairing: Pairing, wedge: Wedge) -> Bool {
  claim result == both_are_whole(pairing, wedge)

  is_one_piece(unfold(wedge, pairing.human)) and is_one_piece(unfold(wedge, pairing.computer))
}

pub type Game {
  pub readonly pairing: Pairing,
  pub readonly wedge: Wedge,
  pub readonly to_move: Player,
  pub readonly turns_left: Turns,
  pub readonly is_patch_used: Bool = false,  // Only the human has a patch.
}
  // Neither snowflake is ever broken apart.
  claim both_are_whole(@pairing, @wedge)
  claim @wedge.snipped.size + @turns_left <= max_snips
  claim every method { @pairing == old @pairing }
  // Nothing gives the patch back.
  claim every method {
    if old @is_patch_used { @is_patch_used }
  }
  // Paper never comes back unless the computer has a turn to come, in which to answer.
  claim every method {
    every cell in old @wedge.snipped { @wedge.snipped.has(cell) }
      or (@to_move == :computer and @turns_left >= 1)
      or (@to_move == :human and @turns_left >= 2)
  }

// Starts from this wedge, unless it's broken or gives somebody a lead.
pub fn Game.start(pairing: Pairing, take wedge: Wedge, first: Player) -> Game? {
  proved require wedge.snipped.size + 2 * snips_each <= max_snips
  claim (result is not none)
    == (both_are_whole(pairing, wedge)
      and Player.human.score(pairing, wedge) == Player.computer.score(pairing, wedge))
  claim if result is some(game) {
    game.pairing == pairing
      and game.wedge == wedge
      and game.to_move == first
      and game.turns_left == 14
      and not game.is_patch_used
  }

  if not both_hold(pairing, wedge) { return none }
  if Player.human.score(pairing, wedge) != Player.computer.score(pairing, wedge) { return none }
  Game { pairing, wedge, to_move: first, turns_left: 2 * snips_each }
}

// Three different cells are gone, the scores are level, and every turn and the patch are to come.
pub spec fn Game.is_freshly_dealt(self) -> Bool {
  @wedge.snipped is [a, b, c]
    and a != b
    and a != c
    and b != c
    and Player.human.score(@pairing, @wedge) == Player.computer.score(@pairing, @wedge)
    and @turns_left == 14
    and not @is_patch_used
}

// Starts with a few random snips. They vary the games, and on a blank wedge the second player could
// just mirror the first.
pub fn Game.deal(edit rng: random.Rng, pairing: Pairing, first: Player) -> Game {
  claim result.is_freshly_dealt() and result.pairing == pairing and result.to_move == first

  loop {
    wedge = Wedge { snipped: rng.sample(all_cells(), opening_snips) }
    prove wedge.snipped is [a, b, c] and a != b and a != c and b != c
    if Game.start(pairing, wedge, first) is some(game) { return game }
  }
}

// Turns alternate, so an odd one goes to the player to move.
pub fn Game.snips_left(self, player: Player) -> Int {
  claim if @is_freshly_dealt() { result == 7 }

  if player == @to_move { @turns_left.ceil_div(2) } else { @turns_left / 2 }
}

// Lists the cells that the player to move may snip.
pub fn Game.allowed_snips(self) -> List<Cell> {
  claim every cell: Cell {
    result.has(cell) == (@turns_left > 0 and can_snip(@pairing, @wedge, cell))
  }

  if @turns_left == 0 { return [] }
  all_cells().filter(cell => snip_refusal(@pairing, @wedge, cell) is none)
}

// A game also ends early if no snip is allowed, but no real game can. That takes 19 gone cells, and
// at most 16 are gone before a snip. The 19 was found by listing positions, and isn't proved.
pub fn Game.is_over(self) -> Bool {
  claim result == (@turns_left == 0 or every cell: Cell { not can_snip(@pairing, @wedge, cell) })

  @allowed_snips().is_empty()
}

// Returns the player with the higher score, or none if they're level.
pub fn Game.leader(self) -> Player? {
  spec yours = score(Player.human.sheet(@pairing, @wedge))
  spec theirs = score(Player.computer.sheet(@pairing, @wedge))
  claim (result is some(:human)) == (yours > theirs)
  claim (result is some(:computer)) == (theirs > yours)

  lead = Player.human.score(@pairing, @wedge) - Player.computer.score(@pairing, @wedge)
  if lead > 0 { :human } else if lead < 0 { :computer } else { none }
}

// --- The snip ---

pub type SnipRefusal = already_gone | breaks(Player) | breaks_both | game_over

// This takes a wedge and not a game, so that the claims about looking ahead can use it too.
pub spec fn can_snip(pairing: Pairing, wedge: Wedge, cell: Cell) -> Bool {
  not wedge.snipped.has(cell) and both_are_whole(pairing, wedge.without(cell))
}

spec fn would_break(pairing: Pairing, wedge: Wedge, cell: Cell, player: Player) -> Bool {
  not all_paper_is_connected(player.sheet(pairing, wedge.without(cell)))
}

fn snip_refusal(pairing: Pairing, wedge: Wedge, cell: Cell) -> SnipRefusal? {
  claim (result is none) == can_snip(pairing, wedge, cell)

  // The reason is true, and names the right player's snowflake.
  claim (result is some(:already_gone)) == wedge.snipped.has(cell)
  claim if not wedge.snipped.has(cell) {
    every player: Player {
      would_break(pairing, wedge, cell, player)
        == (result == :breaks(player) or result == :breaks_both)
    }
  }

  if wedge.is_snipped(cell) { return :already_gone }
  after = wedge.without(cell)
  human_holds = is_one_piece(Player.human.sheet(pairing, after))
  computer_holds = is_one_piece(Player.computer.sheet(pairing, after))
  match (human_holds, computer_holds) {
    (true, true) => none
    (false, true) => :breaks(:human)
    (true, false) => :breaks(:computer)
    (false, false) => :breaks_both
  }
}

// Makes the snip for the player to move.
pub fn Game.snip(edit self, cell: Cell) {
  claim succeeds == (old @turns_left > 0 and can_snip(@pairing, old @wedge, cell))
  claim if fails { self == old self }

  // The caller gets the reason that was found, and no other.
  claim if fails SnipRefusal(reason) {
    if @turns_left == 0 {
      reason == :game_over
    } else {
      snip_refusal(@pairing, @wedge, cell) == reason
    }
  }

  claim if succeeds {
    @wedge.snipped == old @wedge.snipped + [cell]
      and @to_move != old @to_move
      and @turns_left == old @turns_left - 1
      and @is_patch_used == old @is_patch_used
  }

  // It uses one of that player's snips, and none of the rival's.
  claim if succeeds {
    every player: Player {
      @snips_left(player)
        == (old self).snips_left(player) - if player == old @to_move { 1 } else { 0 }
    }
  }

  if @turns_left == 0 { fail SnipRefusal.game_over }
  if snip_refusal(@pairing, @wedge, cell) is some(reason) { fail reason }
  @wedge = @wedge.without(cell)
  @to_move = @to_move.rival()
  @turns_left -= 1
}

// --- The patch ---

pub type PatchRefusal = already_used | game_over | too_late | still_there | loose

pub spec fn Game.can_patch(self, cell: Cell) -> Bool {
  not @is_patch_used
    and not @is_over()
    and @snips_left(:computer) >= 1
    and @wedge.snipped.has(cell)
    and both_are_whole(@pairing, @wedge.patched(cell))
}

fn Game.patch_refusal(self, cell: Cell) -> PatchRefusal? {
  claim (result is none) == @can_patch(cell)

  if @is_patch_used { return :already_used }
  if @is_over() { return :game_over }
  if @snips_left(:computer) == 0 { return :too_late }
  if not @wedge.is_snipped(cell) { return :still_there }

  // A cell with no paper beside it would come back as a separate piece.
  if not both_hold(@pairing, @wedge.patched(cell)) { return :loose }
  none
}

// Puts a gone cell back, without using a turn.
pub fn Game.patch(edit self, cell: Cell) {
  claim succeeds == (old self).can_patch(cell)
  claim if fails { self == old self }

  // The reason is true, and once the patch is used, no other is given.
  claim if fails PatchRefusal(reason) {
    match reason {
      :already_used => @is_patch_used
      :game_over => not @is_patch_used and @is_over()
      :too_late => not @is_patch_used and @snips_left(:computer) == 0
      :still_there => not @is_patch_used and not @wedge.snipped.has(cell)
      :loose => not @is_patch_used and not both_are_whole(@pairing, @wedge.patched(cell))
    }
  }

  // Once it's too late, the cell that's named makes no difference.
  claim if not old @is_patch_used and not (old self).is_over() and @snips_left(:computer) == 0 {
    fails PatchRefusal(reason) and reason == :too_late
  }

  claim if succeeds {
    @wedge == (old @wedge).patched(cell)
      and @is_patch_used
      and @to_move == old @to_move
      and @turns_left == old @turns_left
  }

  // A patch never leaves the player stuck, as its cell can be snipped again.
  claim if succeeds { @turns_left > 0 and can_snip(@pairing, @wedge, cell) }

  if @patch_refusal(cell) is some(reason) { fail reason }
  after = @wedge.patched(cell)
  proof same_snips_unfold_alike(after.without(cell), @wedge, @pairing.human)
  proof same_snips_unfold_alike(after.without(cell), @wedge, @pairing.computer)
  @wedge = after
  @is_patch_used = true
}
