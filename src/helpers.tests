import ./wedge { Cell, Wedge }

pub fn cell(name: Str) -> Cell {
  Cell.from_name(name) else panic("the test names a real cell")
}

// Returns the wedge that has these snips, as in "a3 b4".
pub fn snipped(names: Str) -> Wedge { Wedge { snipped: names.words().map(name => cell(name)) } }
