import random
import ./helpers {
  are_beside, cell, expect_within_80_columns, game_after, snipped, usual, with_diamond,
}
import ./sheet { unfold }
import ./sketch { Sketch }
import ./wedge { all_cells }

test "the board shows the wedge, both snowflakes and how their scores add up" {
  expect board(game_after("a4 b8 h8")) == """
    The wedge                 Yours: 32                 Computer's: 29
    1  #                      ▄█████▄██▄█████▄          ███▄███▀▀███▄███
    2  + #                    ████████████████          ▀██████████████▀
    3  # + #                  ███████▄▄███████          ████████████████
    4  . # # #                ▄███▀██████▀███▄          █▀█████▀▀█████▀█
    5  # # # # #              ▀███▄██████▄███▀          █▄█████▄▄█████▄█
    6  # # # # # #            ███████▀▀███████          ████████████████
    7  + # # # # # #          ████████████████          ▄██████████████▄
    8  # . # # # # # .        ▀█████▀██▀█████▀          ███▀███▄▄███▀███
       a b c d e f g h        16 pinholes x 2 = 32      12 pinholes x 2 = 24
                                                        1 petal x 5 = 5
    """
}

test "a snip's effects name the holes that it makes and merges" {
  expect snip_effects(usual, snipped(""), snipped("a5")) == """
      Yours        +8  4 pinholes of size 2
      Computer's  +16  8 pinholes of size 1
    """
  expect snip_effects(usual, snipped("a3 a5 b5"), snipped("a3 a5 b5 a4")) == """
      Yours       +24  4 windows of size 8, from 4 pinholes and 4 petals
      Computer's   +8  8 petals of size 4, from 16 pinholes
    """
  expect snip_effects(usual, snipped("a1 a2"), snipped("a1 a2 b2")) == """
      Yours        +0  1 gash of size 16, from 1 gash
      Computer's   +0  4 petals of size 4, from 4 petals
    """
  expect snip_effects(usual, snipped("a1"), snipped("a1 a2"))
    .starts_with("  Yours        -2  1 gash of size 12")
}

// Lists the allowed snips that start a hole beside `last`, or widen one without joining another.
fn branches(wedge: Wedge, last: Cell) -> List<Cell> {
  after = wedge.without(last)
  all_cells().filter(cell => {
    not after.is_snipped(cell)
      and after.snipped.count(gone => are_beside(gone, cell)) == 1
      and Sketch.of(wedge.without(cell)).holds_together()
      and Sketch.of(after.without(cell)).holds_together()
  })
}

// Random play seldom joins several holes, so this grows them around the snip that will.
test "a snip's effects fit in 80 columns, whatever holes it joins" (seed: u32, pairing: Pairing) {
  var rng = random.new(seed)
  for last in all_cells() {
    var wedge = Wedge {}
    while rng.choice(branches(wedge, last)) is some(cell) {
      wedge = wedge.without(cell)
      expect_within_80_columns(snip_effects(pairing, wedge, wedge.without(last)))
    }
  }
}

test "the ending names the winner" {
  expect ending(game_after("c8")).ends_with("\nYou win, 16 to 8!")
  expect ending(game_after("a5")).ends_with("\nThe computer wins, 16 to 8.")
  expect ending(game_after("c5")).ends_with("\nIt's a draw, at 16 each.")
}

test "a refusal says whose snowflake would break" {
  expect snip_refusal(cell("a8"), :breaks(:human))
    == "Snipping a8 would break your snowflake apart."
  expect snip_refusal(cell("a8"), :breaks(:computer))
    == "Snipping a8 would break the computer's snowflake apart."
}

// Reads the squares back from a picture's lines, starting at this column.
fn read_large(lines: [Str], column: Int) -> [Fill; width * width] {
  var fills = [Fill.paper; width * width]
  for y in 0..width {
    chars = lines[y].pad_end(80).char_list()
    for x in 0..width {
      if chars[column + 2 * x] == ' ' { fills[y * width + x] = :cut }
    }
  }

  fills
}

test "the ending draws each player's own sheet" {
  game = game_after("a1 a4 c8 d6 e5 d8")
  text = ending(game)
  expect read_large(text.lines()[3..], 0) == unfold(game.wedge, :left).fills
  expect read_large(text.lines()[3..], 40) == unfold(game.wedge, :bottom).fills
}

fn diamond_snip_effects(gone: Str, name: Str) -> Text {
  snip_effects(with_diamond, snipped(gone), snipped("{gone} {name}"))
}

test "a notch in the slope is in the diamond's rim" {
  expect each(diamond_snip_effects("", "d4"), diamond_snip_effects("d4", "e5")) == """
      Yours       +16  4 pinholes of size 1
      Computer's   +8  4 pinholes of size 1
    """
  expect diamond_snip_effects("d4 e5", "d5") == """
      Yours        +0  4 petals of size 3, from 8 pinholes
      Computer's   +4  4 petals of size 4, from 8 pinholes
    """
}

test "a notch in one of the diamond's creases opens into two holes" {
  expect diamond_snip_effects("a3 a4", "a5") == """
      Yours       +16  2 windows of size 6, from 2 petals
      Computer's  +24  8 petals of size 3, from 8 pinholes
    """
}

test "a notch in both of the diamond's creases opens into one hole" {
  expect diamond_snip_effects("", "a8") == """
      Yours        +8  1 petal of size 4
      Computer's   +8  4 pinholes of size 2
    """
  expect diamond_snip_effects("a8", "b8") == """
      Yours        +8  1 window of size 8, from 1 petal
      Computer's  +12  4 petals of size 4, from 4 pinholes
    """
  expect diamond_snip_effects("a8 b8", "a7") == """
      Yours       -13  1 gash of size 12, from 1 window
      Computer's  +32  4 windows of size 6, from 4 petals
    """
}

test "the diamond is drawn with blank corners, and tallied by its own points" {
  lines = snowflake(game_after("d4 c8 b6", with_diamond), :human, small_picture)
  expect lines.map(line => line.trim_end()).join("\n") == """
    Yours: 40
          ▄██▄
         ██████
      ▄███▀██▀███▄
    ▄████▀████▀████▄
    ▀████▄████▄████▀
      ▀███▄██▄███▀
         ██████
          ▀██▀
    10 pinholes x 4 = 40
    """
}
