import ./game { all_pairings }
import ./helpers { cell, game_after, play_at_random, usual }

// Plays out every line on the real game, and returns the lead of the player to move.
fn plain_forecast(game: Game, depth: Int) -> Int {
  lead = game.to_move.score(game.pairing, game.wedge)
    - game.to_move.rival().score(game.pairing, game.wedge)
  if depth == 0 { return lead }
  var leads = List<Int>()
  for cell in game.allowed_snips() {
    var next = copy game
    next.snip(cell)
    leads.push(-plain_forecast(next, depth - 1))
  }

  leads.max() else lead
}

test "the computer's snip is the best that a plain search finds" {
  (level, turns_left) = each((Level.easy, 9), (Level.normal, 9), (Level.normal, 1), (Level.hard, 3))
  var rng = random.new(each(0..3))
  var game = Game.deal(edit rng, each(all_pairings()), each(Player.all))
  play_at_random(edit game, edit rng, turns_left)

  depth = min(level.depth, turns_left)
  best = plain_forecast(game, depth)
  game.snip(choose(game, level, edit rng) else panic("the game isn't over"))
  expect -plain_forecast(game, depth - 1) == best
}

// In this position, each depth has a different best snip. It's d8 at 3 snips, and a1 at 5.
test "the levels look 1, 2 and 4 snips ahead" {
  (level, best) = each((Level.easy, "e8"), (Level.normal, "c8"), (Level.hard, "c6"))
  var rng = random.new(each(0..3))
  expect choose(game_after("a7 b5 c7 f8 b3 c3 b4"), level, edit rng) == cell(best)
}

// Lists the different snips that the computer chooses in this position, over many tries.
fn chosen_snips(names: Str, level: Level) -> List<Text> {
  var rng = random.new(0), found = Set<Text>()
  game = game_after(names)
  for _ in 0..30 {
    found.add(choose(game, level, edit rng)?.name() else panic("the game is on"))
  }

  found.keys().sorted()
}

// Here six snips leave it 8 behind after the best reply. Until then e8 leads by 4, and the rest
// by 0.
test "of snips that end up equally good, the computer takes the one that gains most at once" {
  expect chosen_snips("d5 b4 a8 e7 d4 b2 b5 b7 c7", :normal).join(" ") == "e8"
}

test "chance settles the ties that remain" {
  expect chosen_snips("", :easy).join(" ") == "b8 c8 d8 e8 f8"
}

test "the computer has no snip once the game is over" {
  var rng = random.new(0)
  expect choose(game_after("a1 a2 b2 a3 b3 c3 a4 b4 c4 d4 a5 b5 c5 d5"), :hard, edit rng) is none
}

test "each level beats the one below it more often than it loses" {
  (weaker, stronger, games) = each((Level.easy, Level.normal, 60), (Level.normal, Level.hard, 20))
  var wins = 0, losses = 0
  for seed in 0..games {
    var rng = random.new(seed)
    var game = Game.deal(edit rng, usual, if seed % 2 == 0 { :human } else { :computer })
    while choose(game, if game.to_move is :computer { stronger } else { weaker }, edit rng)
        is some(cell) {
      game.snip(cell)
    }

    if game.leader() == :computer { wins += 1 }
    if game.leader() == :human { losses += 1 }
  }

  expect wins > losses
}
