// A wedge in one word, for looking ahead. It works out what unfolding would show, without
// unfolding. Only the computer's search relies on it, and the game checks each snip for itself.
import ./game { Pairing, Player, both_are_whole }
import ./regions {
  Hole, HoleSize, Steps, all_paper_is_connected, are_connected, are_joined, find_holes, is_within,
}
import ./score { kind_of, score }
import ./sheet { Fill, Fold, Sheet, Square, area, cell_over, unfold, width }
import ./wedge { Cell, Edge, Wedge, all_cells, side }

part proofs/cells, proofs/sectors, proofs/copies, proofs/sizes, proofs/points

// A set of cells, with a bit for each, row by row.
pub type Cells = u64

pub fn bit(cell: Cell) -> Cells { u64(1) << (cell.row * side + cell.column) }

fn cells_of(cells: [Cell]) -> Cells {
  claim every cell: Cell { has_cell(result, cell) == cells.has(cell) }

  var set: Cells = 0
  for cell in cells { set |= bit(cell) }
  set
}

const whole_wedge: Cells = cells_of(all_cells())
const left_edge: Cells = cells_of(all_cells().filter(cell => cell.column == 0))
const bottom_edge: Cells = cells_of(all_cells().filter(cell => cell.row == side - 1))
const slope: Cells = cells_of(all_cells().filter(cell => cell.row == cell.column))

table cells_on(edge: Edge) -> Cells {
  :left   => left_edge
  :bottom => bottom_edge
  :slope  => slope
}

// A crease along the slope runs through its cells, so they have half as many layers.
fn halved_by(fold: Fold) -> Cells {
  if fold.rim is :slope { 0 } else { slope }
}

pub fn first_of(cells: Cells) -> Cells { cells & (~cells +% 1) }

// Adds to the region each of these cells that's beside it.
fn grow(region: Cells, cells: Cells) -> Cells {
  sideways = ((region <<% 1) & ~left_edge) | ((region & ~left_edge) >> 1)
  (region | sideways | (region <<% side) | (region >> side)) & cells
}

// Returns the first of these cells, with all of them that it's connected to.
fn first_region(cells: Cells) -> Cells {
  claim is_first_region(result, cells)
  claim terminates
  claim never panics

  var region = first_of(cells)
  spec var steps = 0
  loop {
    invariant steps >= 0 and region == spread(cells, steps)
    decreases cells - region

    grown = grow(region, cells)
    if grown == region { return region }

    proof growing_adds(region, cells)
    region = grown
    spec steps += 1
  }
}

// Returns the points for all the holes that one region of the wedge opens into.
fn points(region: Cells, fold: Fold) -> Int {
  proved require region != 0 and is_subset(region, whole_wedge)
  claim result == worth(region, fold)
  claim never panics

  proof ones_give_squares(region, fold)
  proof copy_has_its_size(region, fold, 0)
  reaches_first = (region & cells_on(fold.first_crease)) != 0
  reaches_second = (region & cells_on(fold.second_crease)) != 0
  copies = match (reaches_first, reaches_second) {
    (true, true) => 1
    (true, false) | (false, true) => fold.layers / 2
    (false, false) => fold.layers
  }

  halved = region & halved_by(fold)
  squares = fold.layers * region.count_ones() - fold.layers / 2 * halved.count_ones()
  size = HoleSize.of(squares / copies) else panic("a hole isn't empty, and fits on its sheet")
  copies * kind_of(size).points(fold)
}

pub data Sketch { paper: Cells }

pub spec fn Sketch.is_of(self, wedge: Wedge) -> Bool {
  is_subset(@paper, whole_wedge)
    and every cell: Cell { has_cell(@paper, cell) != wedge.snipped.has(cell) }
}

pub fn Sketch.of(wedge: Wedge) -> Sketch {
  claim result.is_of(wedge)

  Sketch { paper: whole_wedge & ~cells_of(wedge.snipped) }
}

pub fn Sketch.without(self, cells: Cells) -> Sketch { Sketch { paper: @paper & ~cells } }

// Both sheets hold if the paper is connected and still reaches every crease. Any two different
// folds have a crease on all three edges between them, so the answer is the same in every pairing.
pub fn Sketch.holds_together(self) -> Bool {
  claim every pairing: Pairing {
    every wedge: Wedge {
      if @is_of(wedge) { result == both_are_whole(pairing, wedge) }
    }
  } by {
    region = first_region(@paper)
    sketch_is_paper(self, wedge, pairing.human)
    one_copy_is_one_piece(region, @paper, unfold(wedge, pairing.human), pairing.human)

    // The same goes for the other sheet.
    sketch_is_paper(self, wedge, pairing.computer)
    one_copy_is_one_piece(region, @paper, unfold(wedge, pairing.computer), pairing.computer)
  }

  (@paper & left_edge) != 0
    and (@paper & bottom_edge) != 0
    and (@paper & slope) != 0
    and first_region(@paper) == @paper
}

// Returns how far this player's sheet is ahead of the other.
pub fn Sketch.lead(self, pairing: Pairing, player: Player) -> Int {
  claim every wedge: Wedge {
    if @is_of(wedge) {
      result == player.score(pairing, wedge) - player.rival().score(pairing, wedge)
    }
  } by {
    sketch_is_paper(self, wedge, pairing.human)

    // The loop adds up each region's worth.
    worth_is_score(@paper, unfold(wedge, pairing.human), pairing.human)

    // The same goes for the other sheet.
    sketch_is_paper(self, wedge, pairing.computer)
    worth_is_score(@paper, unfold(wedge, pairing.computer), pairing.computer)
  }

  claim -3 * area <= result <= 3 * area
  claim terminates
  claim never panics

  (fold, other) = (player.fold(pairing), player.rival().fold(pairing))
  var rest = whole_wedge & ~@paper, lead = 0
  while rest != 0 {
    invariant is_subset(rest, whole_wedge)
    invariant lead + margin(rest, fold, other) == margin(whole_wedge & ~@paper, fold, other)
    decreases rest

    region = first_region(rest)
    rest &= ~region
    lead += points(region, fold) - points(region, other)
  }

  lead
}
