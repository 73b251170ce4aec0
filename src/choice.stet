// Settles who holds which fold, from what the options asked for.
import random
import ./game { Pairing, all_pairings }
import ./sheet { Fold }

pub table Wish | fold: Fold? {
  left         | :left
  bottom       | :bottom
  diamond      | :diamond
  any          | none
}

fn Wish.allows(self, fold: Fold) -> Bool {
  claim result == (self is :any or @name == fold.name)

  @fold is none or @fold == fold
}

// Returns none if both sheets were given the same fold.
pub fn choose_pairing(human: Wish?, computer: Wish?, seed: u32) -> Pairing? {
  claim (result is none) == (human is not none and human != :any and human == computer)
  claim if result is some(pairing) {
    match human {
      some(wish) => wish.allows(pairing.human)
      none => pairing.human == if computer == :left { Fold.bottom } else { Fold.left }
    }
  }

  claim if result is some(pairing) {
    match computer {
      some(wish) => wish.allows(pairing.computer)
      none => pairing.computer == if human == :bottom { Fold.left } else { Fold.bottom }
    }
  }

  yours: Wish = human else if computer == :left { :bottom } else { :left }
  theirs: Wish = computer else if human == :bottom { :left } else { :bottom }
  allowed = all_pairings()
    .filter(pairing => yours.allows(pairing.human) and theirs.allows(pairing.computer))

  // The pick has a generator of its own, so that naming the picked folds gives the same game.
  var rng = random.stream(seed, 1)
  rng.choice(allowed)
}
