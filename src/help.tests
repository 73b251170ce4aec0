import ./game { all_pairings }
import ./helpers { usual }
import ./score { Kind, kind_of }
import ./sheet { area }

test "the help gives each size of hole the kind and points that it really gets" {
  pairing = each(all_pairings())
  rows = text(pairing).lines().filter(line => line.starts_with("  ") and line.contains(" size "))
  expect rows.size == Kind.all.size
  var next = 1
  for row in rows {
    [name, _, sizes, yours, _, theirs, _] = row.words().list() else panic("a row has seven words")
    (from, to) = sizes.trim_suffix("+").cut('-')
    expect from.to_int() == next
    last = to?.to_int() else area
    for size in next..=last {
      expect kind_of(size).name == name
      expect yours.to_int() == kind_of(size).points(pairing.human)
      expect theirs.to_int() == kind_of(size).points(pairing.computer)
    }

    next = last + 1
  }

  expect next == area + 1
}

test "the help describes the sheets in play" {
  folds = """
                              Yours                     Computer's
      fold                    diamond                   left
      creases                 left edge, bottom edge    left edge, slope
      rim                     slope                     bottom edge
      pinhole  size 1-2       4 points                  2 points
      petal    size 3-5       8 points                  5 points
      window   size 6-9       16 points                 13 points
      gash     size 10+       3 points                  3 points
    """
  expect text(Pairing { human: :diamond, computer: :left }).contains(folds)
}

test "the help explains the patch" {
  expect text(usual)
    .contains(each("Once a game, you may patch", "\n  patch c5 ", "\n  try patch c5 "))
}

test "the help warns of the patch's limit" {
  warning = """
    You may patch only while the computer has a snip left. So if it goes first,
    your last turn is too late for a patch.
    """
  expect text(usual).contains(warning)
}
