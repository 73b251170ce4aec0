// What holes are worth. Points rise faster than size up to a window, so a hole that a crease
// doubles can beat two separate ones. A gash is worth little, so any hole can be spoiled.
import ./regions { HoleSize, find_holes }
import ./sheet { Sheet }

pub table Kind | points: Int | sizes: Str | plural: Str {
  pinhole      | 2           | "1-2"      | "pinholes"
  petal        | 5           | "3-5"      | "petals"
  window       | 13          | "6-9"      | "windows"
  gash         | 3           | "10+"      | "gashes"
}

pub table kind_of(size: HoleSize) -> Kind {
  1..=2 => :pinhole
  3..=5 => :petal
  6..=9 => :window
  else  => :gash
}

pub fn score(sheet: Sheet) -> Int {
  claim result
    == 2 * find_holes(sheet).count(hole => hole.size <= 2)
      + 5 * find_holes(sheet).count(hole => 3 <= hole.size <= 5)
      + 13 * find_holes(sheet).count(hole => 6 <= hole.size <= 9)
      + 3 * find_holes(sheet).count(hole => hole.size >= 10)
  claim terminates
  claim never panics

  find_holes(sheet).sum(hole => kind_of(hole.size).points)
}
