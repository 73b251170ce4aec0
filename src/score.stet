// What holes are worth. Points rise faster than size up to a window, so a hole that a crease
// doubles can beat two separate ones. A gash is worth little, so any hole can be spoiled.
import ./regions { HoleSize, find_holes }
import ./sheet { Fold, Sheet }

// The diamond opens into fewer holes than a square sheet, so it has its own points.
pub table Kind | on_square: Int | on_diamond: Int | sizes: Str | plural: Str {
  pinhole      | 2              | 4               | "1-2"      | "pinholes"
  petal        | 5              | 8               | "3-5"      | "petals"
  window       | 13             | 16              | "6-9"      | "windows"
  gash         | 3              | 3               | "10+"      | "gashes"
}

pub fn Kind.points(self, fold: Fold) -> Int {
  match fold {
    :left | :bottom => @on_square
    :diamond => @on_diamond
  }
}

pub table kind_of(size: HoleSize) -> Kind {
  1..=2 => :pinhole
  3..=5 => :petal
  6..=9 => :window
  else  => :gash
}

pub fn score(sheet: Sheet) -> Int {
  spec pinhole = if sheet.fold is :diamond { 4 } else { 2 }
  spec petal = if sheet.fold is :diamond { 8 } else { 5 }
  spec window = if sheet.fold is :diamond { 16 } else { 13 }
  claim result
    == pinhole * find_holes(sheet).count(hole => hole.size <= 2)
      + petal * find_holes(sheet).count(hole => 3 <= hole.size <= 5)
      + window * find_holes(sheet).count(hole => 6 <= hole.size <= 9)
      + 3 * find_holes(sheet).count(hole => hole.size >= 10)
  claim terminates
  claim never panics

  find_holes(sheet).sum(hole => kind_of(hole.size).points(sheet.fold))
}
