// The rules as a game explains them. The text of --help is in main.stet, beside the options.
import ./game { Pairing, snips_each }
import ./view

pub fn text(pairing: Pairing) -> Text {
  """
    Two folded sheets are stacked, and every snip goes through both. You and the
    computer get {snips_each} snips each, and the snowflake with the higher score wins.

    Two of the wedge's edges are creases of a sheet, and the third is its rim. Holes
    that meet across a crease are one, and a notch in the rim is a hole too. Every
    hole scores by its size in squares, and by its sheet's fold:

    {view.folds(pairing)}

    A window scores most, until someone widens it into a gash.

    Once a game, you may patch a cell that's gone, if there's paper beside it. That
    puts it back in both sheets, where either of you may snip it again. A patch
    doesn't use your turn or a snip, and the computer has none.

    You may patch only while the computer has a snip left. So if it goes first,
    your last turn is too late for a patch.

    To choose the folds, start a game with --fold NAME for yours, and
    --computer-fold NAME for the computer's. NAME is left, bottom or diamond, or
    any to let the seed pick.

    In the wedge, # can be snipped, . is gone, and + holds a snowflake together.
      c5            snip that cell
      try c5        see what that snip would do, without making it
      patch c5      put that cell back
      try patch c5  see what that patch would do, without using it
      hint          ask for a good snip
      show          draw the board again
      help          print this again
      quit          leave the game
    """
}
