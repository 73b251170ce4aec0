// Draws the game as lines of text.
import ./sheet { Sheet, width }

// A character is about twice as tall as it's wide, so each square takes two.
pub fn large_picture(sheet: Sheet) -> List<Text> {
  var lines = List<Text>()
  for y in 0..width {
    var line = ""
    for x in 0..width {
      line.add(if sheet.is_cut(x, y) { "  " } else { "██" })
    }

    lines.push(line)
  }

  lines
}
