import ./helpers {
  are_beside, cell, edge_cells, game_after, play_at_random, snipped, snipped_except, usual,
}

test "a snip is refused with its reason" {
  expect game_after("c5 c5") fails :already_gone
  expect game_after("a2") fails :breaks_both
  expect game_after(edge_cells(:left)) fails :breaks(:human)
  expect game_after(edge_cells(:bottom)) fails :breaks(:computer)
}

test "the game ends after seven snips each" {
  var game = game_after("a1 a2 b2 a3 b3 c3 a4 b4 c4 d4 a5 b5 c5")
  expect not game.is_over() and game.to_move == :computer
  game.snip(cell("d5"))
  expect game.is_over()
  expect game.snip(cell("e5")) fails :game_over
  expect game.patch(cell("d5")) fails :game_over
}

test "the game ends early if every cell that's left holds a sheet together" {
  wedge = snipped_except("a8 a7 b7 b6 c6 c5 d5 d4")
  var game = Game { pairing: usual, wedge, to_move: :human, turns_left: 2 }
  expect game.is_over()
  expect game.patch(cell("b8")) fails :game_over
}

test "a game can't start broken or with a lead" {
  expect Game.start(usual, snipped(each("a2", "a4")), :human) is none
}

test "the higher score leads" {
  expect game_after("c5").leader() is none
  expect game_after("c8").leader() == :human
  expect game_after("a5").leader() == :computer
}

test "the lead and the refusals change sides with the folds" {
  swapped = Pairing { human: :bottom, computer: :left }
  expect game_after("c8", swapped).leader() == :computer
  expect game_after(edge_cells(:left), swapped) fails :breaks(:computer)
}

test "the last cell of the slope holds any sheet but the diamond" {
  slope = edge_cells(:slope)
  expect game_after(slope, Pairing { human: :diamond, computer: :left }) fails :breaks(:computer)
  expect game_after(slope, Pairing { human: :bottom, computer: :diamond }) fails :breaks(:human)
  expect game_after(slope, Pairing { human: :bottom, computer: :left }) fails :breaks_both
}

test "a deal has to be level for the sheets in play" (pairing: Pairing, player: Player) {
  wedge = snipped("e8 a3 d6")
  expect player.score(pairing, wedge) == if player.fold(pairing) is :diamond { 32 } else { 40 }
  expect (Game.start(pairing, wedge, player) is none)
    == (pairing.human is :diamond or pairing.computer is :diamond)
}

test "a dealt game can be played to its last turn" (seed: u32, pairing: Pairing, first: Player) {
  var rng = random.new(seed), game = Game.deal(edit rng, pairing, first)
  expect game.wedge.snipped.size == 3
  while rng.choice(game.allowed_snips()) is some(cell) { game.snip(cell) }
  expect game.turns_left == 0 and game.to_move == first and Set.of(game.wedge.snipped).size == 17
}

test "a patch puts one cell back, once a game, and either player may snip it again" {
  var game = game_after("c5 e8", each(all_pairings()))
  game.patch(cell("c5"))
  expect game.wedge == snipped("e8") and game.to_move == :human and game.turns_left == 12
  for name in each("c5", "a4 c5").words() { game.snip(cell(name)) }
  expect game.patch(cell(each("c5", "e8", "h8"))) fails :already_used
}

test "a patch with no paper beside it is refused, even if a corner touches" {
  (gone, name) = each(("a1 a2", "a1"), ("c6 b6 d6 c5 c7 h8", "c6"))
  var game = game_after(gone, each(all_pairings()))
  expect game.patch(cell(name)) fails :loose
  expect game == game_after(gone, game.pairing)
}

test "just the gone cells with paper beside them can be patched" (seed: u32, pairing: Pairing) {
  var rng = random.new(seed), game = Game.deal(edit rng, pairing, :human)
  play_at_random(edit game, edit rng, turns_left: 2)

  paper = all_cells().filter(cell => not game.wedge.is_snipped(cell))
  for cell in all_cells() {
    var trial = copy game
    if paper.has(cell) {
      expect trial.patch(cell) fails :still_there
    } else if paper.any(other => are_beside(other, cell)) {
      trial.patch(cell)
      expect trial.allowed_snips().has(cell)
    } else {
      expect trial.patch(cell) fails :loose
    }
  }
}
