// What the player can ask for, and which line asks for it.
import ./wedge { Cell }

pub type Command =
  | snip(Cell)
  | preview_snip(Cell)
  | patch(Cell)
  | preview_patch(Cell)
  | hint
  | show
  | help
  | quit

pub fn parse(line: Str) -> Command? {
  // A line is a snip exactly when its only word is that cell's name, so `try c5` never is.
  claim every cell: Cell {
    (result == :snip(cell)) == (line.lower_ascii().word_list() is [word] and cell.has_name(word))
  }

  // A line is a patch exactly when its words are `patch` and that cell's name.
  claim every cell: Cell {
    (result == :patch(cell))
      == (line.lower_ascii().word_list() is [verb, word]
        and verb == "patch"
        and cell.has_name(word))
  }

  typed = line.lower_ascii()
  match typed.words().list() {
    [] | ["show"] => :show
    ["try", name] => :preview_snip(try Cell.from_name(name))
    ["patch", name] => :patch(try Cell.from_name(name))
    ["try", "patch", name] => :preview_patch(try Cell.from_name(name))
    ["hint"] => :hint
    ["help" | "?"] => :help
    ["quit" | "q"] => :quit
    [name] => :snip(try Cell.from_name(name))
    else => none
  }
}
