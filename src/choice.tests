// Counts how often each pairing is picked, by the first seeds.
fn pairing_counts(human: Wish?, computer: Wish?, seeds: u32) -> Map<Text, Int> {
  var counts = Map<Text, Int>()
  for seed in 0..seeds {
    pairing = choose_pairing(human, computer, u32(seed)) else panic("any has a fold to pick")
    counts.increment("{pairing.human.name}/{pairing.computer.name}")
  }

  counts
}

test "any picks evenly among the folds that the other sheet doesn't have, after the defaults" {
  (yours, theirs, expected) = each(
    ("any", "", "diamond/bottom left/bottom"),
    ("", "any", "left/bottom left/diamond"),
    ("any", "left", "bottom/left diamond/left"),
    ("any", "diamond", "bottom/diamond left/diamond"),
    ("bottom", "any", "bottom/diamond bottom/left"),
    ("diamond", "any", "diamond/bottom diamond/left"),
    (
      "any",
      "any",
      "bottom/diamond bottom/left diamond/bottom diamond/left left/bottom left/diamond",
    ),
  )
  (human, computer) = (Wish.from_name(yours), Wish.from_name(theirs))
  expect pairing_counts(human, computer, 100).keys().sorted().join(" ") == expected

  counts = pairing_counts(human, computer, 6000)
  for _, count in counts { expect (count - 6000 / counts.size).abs() < 120 }
}
