// Finds what's joined to what on an unfolded sheet: its pieces of paper, and its holes.
import ./sheet { Sheet, Square, area, width }

part proofs/regions

// Two squares share a side, and are both paper, both cut out or both blank.
pub spec fn are_joined(sheet: Sheet, a: Square, b: Square) -> Bool {
  sheet.fills[a] == sheet.fills[b]
    and (a % width - b % width).abs() + (a / width - b / width).abs() == 1
}

pub spec fn is_within(sheet: Sheet, from: Square, to: Square, steps: Int) -> Bool {
  decreases steps

  from == to
    or (steps > 0 and any last in 0..area {
      are_joined(sheet, last, to) and is_within(sheet, from, last, steps - 1)
    })
}

pub spec data Steps { count: Int }

// There's a walk from one square to the other, through squares that are joined.
pub spec fn are_connected(sheet: Sheet, from: Square, to: Square) -> Bool {
  any steps: Steps { is_within(sheet, from, to, steps.count) }
}

pub spec fn all_paper_is_connected(sheet: Sheet) -> Bool {
  (any square in 0..area { sheet.fills[square] is :paper }) and every a in 0..area {
    every b in 0..area {
      if sheet.fills[a] is :paper and sheet.fills[b] is :paper { are_connected(sheet, a, b) }
    }
  }
}

type Labels = [Square; area]

spec fn are_sound(sheet: Sheet, labels: Labels) -> Bool {
  every square in 0..area {
    labels[square] <= square and are_connected(sheet, labels[square], square)
  }
}

// Gives both squares the lower of their labels if they're joined, and says whether that changed
// one.
fn share_label(sheet: Sheet, edit labels: Labels, a: Square, b: Square) -> Bool {
  proved require (b == a + 1 and b % width != 0) or b == a + width
  proved require are_sound(sheet, labels)
  claim are_sound(sheet, labels)
  claim if not result {
    labels == old labels and if are_joined(sheet, a, b) { labels[a] == labels[b] }
  }

  claim if result { labels.sum() < (old labels).sum() }

  if sheet.fills[a] != sheet.fills[b] or labels[a] == labels[b] { return false }
  proof extend_walk(sheet, labels[a], a, b)
  lower = min(labels[a], labels[b])
  labels[a] = lower
  labels[b] = lower
  true
}

spec fn is_settled_at(sheet: Sheet, labels: Labels, a: Square) -> Bool {
  every b in a..area {
    if are_joined(sheet, a, b) { labels[a] == labels[b] }
  }
}

// Labels each square with the first square of its region. A region is a piece of paper, a hole, or
// one of the diamond's blank corners.
fn label_regions(sheet: Sheet) -> Labels {
  claim are_sound(sheet, result)
  claim every a in 0..area {
    every b in 0..area { (result[a] == result[b]) == are_connected(sheet, a, b) }
  }

  claim terminates
  claim never panics

  var labels: Labels = [0; area]
  for square in 0..area { labels[square] = square }

  loop {
    // A label only spreads between joined squares, so it never leaves its region.
    invariant are_sound(sheet, labels)
    decreases labels.sum()

    spec total = labels.sum()
    var has_changed = false
    for square in 0..area {
      invariant has_changed or every done in 0..square { is_settled_at(sheet, labels, done) }
      invariant labels.sum() + Int(has_changed) <= total

      right = square + 1
      below = square + width
      if right % width != 0 and share_label(sheet, edit labels, square, right) {
        has_changed = true
      }

      if below < area and share_label(sheet, edit labels, square, below) { has_changed = true }
    }

    if not has_changed {
      proof settled_labels_are_exact(sheet, labels)
      return labels
    }
  }
}

pub fn is_one_piece(sheet: Sheet) -> Bool {
  claim result == all_paper_is_connected(sheet)

  labels = label_regions(sheet)
  first = sheet.fills.find(:paper) else return false
  for square in 0..area {
    if sheet.fills[square] is :paper and labels[square] != labels[first] { return false }
  }

  true
}

// `first` is the hole's first square, which tells it from any other of the same size.
pub data Hole { first: Square, size: HoleSize }

pub type HoleSize = Int where 1 <= it <= area

// Finds the holes of the whole unfolded sheet, so those that meet across a crease are one.
pub fn find_holes(sheet: Sheet) -> List<Hole> {
  // Every square that's cut out is in a hole.
  claim every square in 0..area {
    if sheet.fills[square] is :cut {
      any hole in result { are_connected(sheet, hole.first, square) }
    }
  }

  // No hole is listed twice, or in parts.
  claim every j in 0..result.size {
    every i in 0..j { not are_connected(sheet, result[i].first, result[j].first) }
  }

  // Each is cut out, and has the size of all that it's connected to.
  claim every hole in result {
    sheet.fills[hole.first] is :cut
      and hole.size == range_list(0, area).count(square => are_connected(sheet, hole.first, square))
  }

  claim terminates
  claim never panics

  labels = label_regions(sheet)
  var holes = List<Hole>()
  for first in 0..area {
    invariant every hole in holes { hole.first < first and labels[hole.first] == hole.first }

    if sheet.fills[first] is :cut and labels[first] == first {
      holes.push(Hole { first, size: labels.count(label => label == first) })
    }
  }

  prove every square in 0..area { sheet.fills[labels[square]] == sheet.fills[square] } by {
    prove every steps: Steps {
      if is_within(sheet, labels[square], square, steps.count) {
        sheet.fills[labels[square]] == sheet.fills[square]
      }
    } by {
      walk_keeps_fill(sheet, labels[square], square, steps.count)
    }
  }

  holes
}
