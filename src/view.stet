// Draws the game as lines of text, and words what it says to the player.
import ./game { Game, Pairing, PatchRefusal, Player, SnipRefusal }
import ./regions { Hole, find_holes }
import ./score { Kind, kind_of }
import ./sheet { Fill, Sheet, width }
import ./wedge { Cell, Wedge, column_letter, side }

// --- Pictures and tables ---

// How many characters wide a column is, in each layout.
const folds_column_width = 26
const board_column_width = 26
const ending_column_width = 40

// A character is about twice as tall as it's wide, so each square takes two.
pub fn large_picture(sheet: Sheet) -> List<Text> {
  var lines = List<Text>()
  for y in 0..width {
    var line = ""
    for x in 0..width {
      line.add(if sheet.at(x, y) is :paper { "██" } else { "  " })
    }

    lines.push(line)
  }

  lines
}

table half_blocks(top: Fill, bottom: Fill) -> Str {
  :paper | :paper => "█"
  :paper | _      => "▀"
  _      | :paper => "▄"
  _      | _      => " "
}

// Each character shows two squares, one above the other.
fn small_picture(sheet: Sheet) -> List<Text> {
  var lines = List<Text>()
  for y in 0..width by 2 {
    var line = ""
    for x in 0..width { line.add(half_blocks(sheet.at(x, y), sheet.at(x, y + 1))) }

    lines.push(line)
  }

  lines
}

fn wedge_picture(game: Game) -> List<Text> {
  allowed = game.allowed_snips()
  var lines = List<Text>(), letters = "  "
  for row in 0..side {
    var line = "{row + 1} "
    for column in 0..=row {
      cell = Cell { row, column }
      line.add(
        if game.wedge.is_snipped(cell) { " ." } else if allowed.has(cell) { " #" } else { " +" }
      )
    }

    lines.push(line)
    letters.add(" {column_letter(row)}")
  }

  lines + [letters]
}

fn count_kind(holes: [Hole], kind: Kind) -> Int { holes.count(hole => kind_of(hole.size) == kind) }

fn counted(count: Int, kind: Kind) -> Text { count.with_noun(kind.name, kind.plural) }

// Shows how a sheet's score adds up, with a line for each kind of hole that it has.
fn tally(sheet: Sheet) -> List<Text> {
  holes = find_holes(sheet)
  var lines = List<Text>()
  for kind in Kind.all {
    count = count_kind(holes, kind)
    if count > 0 {
      points = kind.points(sheet.fold)
      lines.push("{counted(count, kind)} x {points} = {count * points}")
    }
  }

  lines
}

table owner(player: Player) -> Str {
  :human    => "Yours"
  :computer => "Computer's"
}

fn snowflake(game: Game, player: Player, picture: fn(Sheet) -> List<Text>) -> List<Text> {
  sheet = player.sheet(game.pairing, game.wedge)
  heading: List<Text> = ["{owner(player)}: {player.score(game.pairing, game.wedge)}"]
  heading + picture(sheet) + tally(sheet)
}

// Puts `right` beside `left`, starting at this column.
fn beside(left: [Text], right: [Text], column: Int) -> List<Text> {
  List.filled_by(max(left.size, right.size), i => {
    line = (left.get(i) else "").pad_end(column) + (right.get(i) else "")
    copy line.trim_end()
  })
}

fn both_snowflakes(game: Game, picture: fn(Sheet) -> List<Text>, column_width: Int) -> List<Text> {
  beside(snowflake(game, :human, picture), snowflake(game, :computer, picture), column_width)
}

fn fold_facts(pairing: Pairing, player: Player) -> List<Text> {
  fold = player.fold(pairing)
  facts: List<Text> = [
    owner(player),
    fold.name,
    "{fold.first_crease.title}, {fold.second_crease.title}",
    fold.rim.title,
  ]
  facts + Kind.all.map(kind => "{kind.points(fold)} points")
}

// Lists each sheet's creases, rim and points, for the help.
pub fn folds(pairing: Pairing) -> Text {
  labels: List<Text> = ["", "  fold", "  creases", "  rim"]
  kinds = Kind.all.map(kind => "  {kind.name.pad_end(8)} size {kind.sizes}")
  sheets = beside(fold_facts(pairing, :human), fold_facts(pairing, :computer), folds_column_width)
  beside(labels + kinds, sheets, folds_column_width).join("\n")
}

// Shows the wedge beside both snowflakes as they would open now.
pub fn board(game: Game) -> Text {
  heading: List<Text> = ["The wedge"]
  snowflakes = both_snowflakes(game, small_picture, board_column_width)
  beside(heading + wedge_picture(game), snowflakes, board_column_width).join("\n")
}

// Shows both snowflakes at full size, and says who won.
pub fn ending(game: Game) -> Text {
  snowflakes = both_snowflakes(game, large_picture, ending_column_width)
  yours = Player.human.score(game.pairing, game.wedge)
  theirs = Player.computer.score(game.pairing, game.wedge)
  verdict = match game.leader() {
    some(:human) => "You win, {yours} to {theirs}!"
    some(:computer) => "The computer wins, {theirs} to {yours}."
    none => "It's a draw, at {yours} each."
  }

  "The scissors are down, and the sheets unfold.\n\n{snowflakes.join("\n")}\n\n{verdict}"
}

// --- Short messages ---

pub const not_understood =
  "That isn't a cell of the wedge or a command. Type a cell, like c5, or help."

pub const game_over = "The game is over."
pub const farewell = "You put the scissors down. The game is left unfinished."

pub fn deal(wedge: Wedge) -> Text {
  names = wedge.snipped.map(cell => cell.name())
  "The paper comes with {names.join(", ")} already snipped."
}

pub fn prompt(game: Game) -> Text { "Your snip? ({game.snips_left(:human)} left)" }

pub fn hint(cell: Cell) -> Text { "{cell.name()} looks good." }

// --- Snips and patches ---

// Counts the holes by kind, as in "8 pinholes, 8 petals and 4 windows".
fn listed(holes: [Hole]) -> Text {
  kinds = Kind.all.filter(kind => count_kind(holes, kind) > 0)
  var counts = kinds.map(kind => counted(count_kind(holes, kind), kind))
  last = counts.pop() else panic("there's a hole to list")
  if counts.is_empty() { last } else { "{counts.join(", ")} and {last}" }
}

fn score_change(player: Player, pairing: Pairing, before: Wedge, after: Wedge) -> Text {
  gain = player.score(pairing, after) - player.score(pairing, before)
  signed = if gain >= 0 { "+{gain}" } else { "{gain}" }
  "  {owner(player).pad_end(10)} {signed.pad_start(4)}"
}

fn hole_change(player: Player, pairing: Pairing, before: Wedge, after: Wedge) -> Text {
  had = find_holes(player.sheet(pairing, before))
  has = find_holes(player.sheet(pairing, after))
  lost = had.filter(hole => not has.has(hole))
  made = has.filter(hole => not had.has(hole))

  // The holes that one snip makes are mirror images, so they're all the same size.
  size = made.first()?.size else panic("a snip opens or widens a hole")
  origin = if lost.is_empty() { "" } else { ", from {listed(lost)}" }
  "{listed(made)} of size {size}{origin}"
}

// Says what a snip did to each player's score and holes.
pub fn snip_effects(pairing: Pairing, before: Wedge, after: Wedge) -> Text {
  lines = Player.all.map(player => {
    "{score_change(player, pairing, before, after)}  {hole_change(player, pairing, before, after)}"
  })

  lines.join("\n")
}

// Says what a patch did to each player's score.
pub fn patch_effects(pairing: Pairing, before: Wedge, after: Wedge) -> Text {
  lines = Player.all.map(player => score_change(player, pairing, before, after))
  lines.join("\n")
}

pub fn snip_report(cell: Cell, before: Game, after: Game) -> Text {
  who_snips = if before.to_move is :human { "You snip" } else { "The computer snips" }
  "{who_snips} {cell.name()}.\n{snip_effects(before.pairing, before.wedge, after.wedge)}"
}

pub fn patch_report(cell: Cell, before: Game, after: Game) -> Text {
  "You patch {cell.name()}.\n{patch_effects(before.pairing, before.wedge, after.wedge)}"
}

pub fn snip_preview(cell: Cell, before: Game, after: Game) -> Text {
  "If you snip {cell.name()}:\n{snip_effects(before.pairing, before.wedge, after.wedge)}"
}

pub fn patch_preview(cell: Cell, before: Game, after: Game) -> Text {
  "If you patch {cell.name()}:\n{patch_effects(before.pairing, before.wedge, after.wedge)}"
}

pub fn snip_refusal(cell: Cell, reason: SnipRefusal) -> Text {
  match reason {
    :already_gone => "{cell.name()} is already gone."
    :breaks(:human) => "Snipping {cell.name()} would break your snowflake apart."
    :breaks(:computer) => "Snipping {cell.name()} would break the computer's snowflake apart."
    :breaks_both => "Snipping {cell.name()} would break both snowflakes apart."
    :game_over => game_over
  }
}

pub fn patch_refusal(cell: Cell, reason: PatchRefusal) -> Text {
  match reason {
    :already_used => "You've already used your patch."
    :game_over => game_over
    :too_late => "It's too late to patch, as the computer has no snips left."
    :still_there => "{cell.name()} is still there."
    :loose => "Patching {cell.name()} would leave a loose piece, as there's no paper beside it."
  }
}
