// Settles who holds which fold, from what the options asked for.
import ./game { Pairing }
import ./sheet { Fold }

// Returns none if both sheets were given the same fold.
pub fn choose_pairing(human: Fold?, computer: Fold?) -> Pairing? {
  claim (result is none) == (human is not none and human == computer)
  claim if result is some(pairing) {
    (human is none or human == pairing.human) and (computer is none or computer == pairing.computer)
  }

  yours: Fold = human else if computer == :left { :bottom } else { :left }
  theirs: Fold = computer else if human == :bottom { :left } else { :bottom }
  if yours == theirs { return none }
  Pairing { human: yours, computer: theirs }
}
