// A wedge in one word, for looking ahead. It works out what unfolding would show, without
// unfolding. Only the computer's search relies on it, and the game checks each snip for itself.
import ./regions { HoleSize }
import ./score { kind_of }
import ./sheet { Fold }
import ./wedge { Cell, Wedge, all_cells, side }

// A set of cells, with a bit for each, row by row.
pub type Cells = u64

pub fn bit(cell: Cell) -> Cells { u64(1) << (cell.row * side + cell.column) }

fn cells_of(cells: [Cell]) -> Cells {
  var set: Cells = 0
  for cell in cells { set |= bit(cell) }
  set
}

const whole_wedge: Cells = cells_of(all_cells())
const left_edge: Cells = cells_of(all_cells().filter(cell => cell.column == 0))
const bottom_edge: Cells = cells_of(all_cells().filter(cell => cell.row == side - 1))
const slope: Cells = cells_of(all_cells().filter(cell => cell.row == cell.column))

pub fn first_of(cells: Cells) -> Cells { cells & (~cells +% 1) }

// Returns the first of these cells, with all of them that it's connected to.
fn first_region(cells: Cells) -> Cells {
  var region = first_of(cells)
  loop {
    sideways = ((region <<% 1) & ~left_edge) | ((region & ~left_edge) >> 1)
    grown = (region | sideways | (region <<% side) | (region >> side)) & cells
    if grown == region { return region }
    region = grown
  }
}

// Returns the points for all the holes that one region of the wedge opens into.
fn points(region: Cells, straight_crease: Cells) -> Int {
  copies = match ((region & straight_crease) != 0, (region & slope) != 0) {
    (true, true) => 1
    (true, false) | (false, true) => 4
    (false, false) => 8
  }

  squares = 8 * region.count_ones() - 4 * (region & slope).count_ones()
  size = HoleSize.of(squares / copies) else panic("a hole isn't empty, and fits on its sheet")
  copies * kind_of(size).points
}

pub data Sketch { paper: Cells }

pub fn Sketch.of(wedge: Wedge) -> Sketch {
  Sketch { paper: whole_wedge & ~cells_of(wedge.snipped) }
}

pub fn Sketch.without(self, cells: Cells) -> Sketch { Sketch { paper: @paper & ~cells } }

// Both sheets hold if the paper is connected and still reaches every crease.
pub fn Sketch.holds_together(self) -> Bool {
  (@paper & left_edge) != 0
    and (@paper & bottom_edge) != 0
    and (@paper & slope) != 0
    and first_region(@paper) == @paper
}

// Returns how far the sheet with this fold is ahead of the other.
pub fn Sketch.lead(self, fold: Fold) -> Int {
  var rest = whole_wedge & ~@paper, left_lead = 0
  while rest != 0 {
    region = first_region(rest)
    rest &= ~region
    left_lead += points(region, left_edge) - points(region, bottom_edge)
  }

  match fold {
    :left_crease => left_lead
    :bottom_crease => -left_lead
  }
}
