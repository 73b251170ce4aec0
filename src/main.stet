// Reads the names of cells to snip, one on each line, and then unfolds both sheets.
import io
import ./sheet { Fold, unfold }
import ./view
import ./wedge { Cell, Wedge }

fn main() {
  var wedge = Wedge {}
  io.each_stdin_line(line => {
    if Cell.from_name(line.utf8_lossy()) is some(cell) { wedge = wedge.without(cell) }
  })

  for fold in Fold.all {
    Console.print(view.large_picture(unfold(wedge, fold)).join("\n") + "\n")
  }
}
