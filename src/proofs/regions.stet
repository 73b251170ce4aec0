// Lemmas about walks across a sheet.
part of regions

proof fn walk_of(sheet: Sheet, from: Square, to: Square, steps: Steps) {
  require is_within(sheet, from, to, steps.count)
  claim are_connected(sheet, from, to)
}

pub proof fn extend_walk(sheet: Sheet, from: Square, last: Square, to: Square) {
  require are_connected(sheet, from, last), are_joined(sheet, last, to)
  claim are_connected(sheet, from, to)

  prove every steps: Steps {
    if is_within(sheet, from, last, steps.count) { are_connected(sheet, from, to) }
  } by {
    prove is_within(sheet, from, to, max(steps.count, 0) + 1)
    walk_of(sheet, from, to, Steps { count: max(steps.count, 0) + 1 })
  }
}

// A walk can be followed backward, and then on along another from the same start.
proof fn walk_back(sheet: Sheet, start: Square, from: Square, to: Square, steps: Int) {
  require is_within(sheet, start, from, steps), are_connected(sheet, to, from)
  claim are_connected(sheet, to, start)
  decreases steps

  if start != from {
    prove every last in 0..area {
      if are_joined(sheet, last, from) and is_within(sheet, start, last, steps - 1) {
        are_connected(sheet, to, start)
      }
    } by {
      extend_walk(sheet, to, from, last)
      walk_back(sheet, start, last, to, steps - 1)
    }
  }
}

proof fn walk_on(sheet: Sheet, from: Square, middle: Square, to: Square, steps: Int) {
  require are_connected(sheet, from, middle), is_within(sheet, middle, to, steps)
  claim are_connected(sheet, from, to)
  decreases steps

  if middle != to {
    prove every last in 0..area {
      if are_joined(sheet, last, to) and is_within(sheet, middle, last, steps - 1) {
        are_connected(sheet, from, to)
      }
    } by {
      walk_on(sheet, from, middle, last, steps - 1)
      extend_walk(sheet, from, last, to)
    }
  }
}

pub proof fn connected_through(sheet: Sheet, hub: Square, a: Square, b: Square) {
  require are_connected(sheet, hub, a), are_connected(sheet, hub, b)
  claim are_connected(sheet, a, b)

  prove every steps: Steps {
    if is_within(sheet, hub, a, steps.count) { are_connected(sheet, a, hub) }
  } by {
    walk_back(sheet, hub, a, a, steps.count)
  }

  prove every steps: Steps {
    if is_within(sheet, hub, b, steps.count) { are_connected(sheet, a, b) }
  } by {
    walk_on(sheet, a, hub, b, steps.count)
  }
}

pub proof fn walk_reverses(sheet: Sheet, from: Square, to: Square) {
  require are_connected(sheet, from, to)
  claim are_connected(sheet, to, from)

  connected_through(sheet, from, to, from)
}

pub proof fn walks_join(sheet: Sheet, from: Square, middle: Square, to: Square) {
  require are_connected(sheet, from, middle), are_connected(sheet, middle, to)
  claim are_connected(sheet, from, to)

  connected_through(sheet, middle, from, to)
}

proof fn walk_keeps_label(sheet: Sheet, labels: Labels, from: Square, to: Square, steps: Int) {
  require every square in 0..area { is_settled_at(sheet, labels, square) }
  require is_within(sheet, from, to, steps)
  claim labels[from] == labels[to]
  decreases steps

  if from != to {
    prove every last in 0..area {
      if are_joined(sheet, last, to) and is_within(sheet, from, last, steps - 1) {
        labels[from] == labels[to]
      }
    } by {
      walk_keeps_label(sheet, labels, from, last, steps - 1)
    }
  }
}

proof fn settled_labels_are_exact(sheet: Sheet, labels: Labels) {
  require are_sound(sheet, labels), every square in 0..area { is_settled_at(sheet, labels, square) }
  claim every a in 0..area {
    every b in 0..area { (labels[a] == labels[b]) == are_connected(sheet, a, b) }
  }

  prove every a in 0..area {
    every b in 0..area { (labels[a] == labels[b]) == are_connected(sheet, a, b) }
  } by {
    if labels[a] == labels[b] { connected_through(sheet, labels[a], a, b) }
    prove every steps: Steps {
      if is_within(sheet, a, b, steps.count) { labels[a] == labels[b] }
    } by {
      walk_keeps_label(sheet, labels, a, b, steps.count)
    }
  }
}

proof fn walk_keeps_fill(sheet: Sheet, from: Square, to: Square, steps: Int) {
  require is_within(sheet, from, to, steps)
  claim sheet.fills[from] == sheet.fills[to]
  decreases steps

  if from != to {
    prove every last in 0..area {
      if are_joined(sheet, last, to) and is_within(sheet, from, last, steps - 1) {
        sheet.fills[from] == sheet.fills[to]
      }
    } by {
      walk_keeps_fill(sheet, from, last, steps - 1)
    }
  }
}
