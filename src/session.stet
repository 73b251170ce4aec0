// A game as a conversation: it takes the lines that the player types, and returns what to print.
// It decides what happens on each line, and leaves the wording to view.stet and help.stet.
import random
import ./command { parse }
import ./computer { Level, is_best_snip }
import ./game { Game, Pairing, Player, can_snip }
import ./help
import ./view
import ./wedge { Cell, Wedge }

pub type Session { game: Game, level: Level, rng: random.Rng, has_quit: Bool = false }
  claim every method { @level == old @level and @game.pairing == old @game.pairing }
  claim every method {
    if old @game.is_patch_used { @game.is_patch_used }
  }

pub fn Session.new(seed: u32, level: Level, pairing: Pairing, first: Player) -> Session {
  claim result.level == level and result.game.to_move == first and not result.has_quit
  claim result.game.is_freshly_dealt() and result.game.pairing == pairing

  var rng = random.new(seed)
  game = Game.deal(edit rng, pairing, first)
  Session { game, level, rng }
}

pub fn Session.is_finished(self) -> Bool { @has_quit or @game.is_over() }

// Explains the game, and goes as far as the player's first turn.
pub fn Session.open(edit self) -> Text {
  claim has_played_on(old self, self)
  claim @has_quit == old @has_quit and @game.is_patch_used == old @game.is_patch_used

  "{help.text(@game.pairing)}\n\n{view.deal(@game.wedge)}\n{@play_on()}"
}

pub fn Session.respond(edit self, line: Str) -> Text {
  // The player never gets to snip in the computer's turn.
  claim if old @game.to_move == :human { @game.to_move == :human or @game.is_over() }

  // Quitting only quits. Any other line that isn't a snip or a patch changes nothing, not even the
  // chance that settles the computer's ties.
  claim match parse(line) {
    some(:snip(cell)) => if old @game.to_move == :human { snip_is_answered(old self, cell, self) }
    some(:patch(cell)) => patch_is_answered(old self, cell, self)
    some(:quit) => identical(self, Session { ..old self, has_quit: true })
    else => identical(self, old self)
  }

  command = parse(line) else return @ask(view.not_understood)

  match command {
    :snip(cell) => @snip(cell)
    :preview_snip(cell) => @ask(@preview_snip(cell))
    :patch(cell) => @patch(cell)
    :preview_patch(cell) => @ask(@preview_patch(cell))
    :hint => @ask(@hint())
    :show => @ask(view.board(@game))
    :help => @ask(help.text(@game.pairing))
    :quit => @quit()
  }
}

pub fn Session.quit(edit self) -> Text {
  @has_quit = true
  view.farewell
}

fn Session.ask(self, message: Str) -> Text { "{message}\n\n{view.prompt(@game)}" }

fn Session.snip(edit self, cell: Cell) -> Text {
  claim if old @game.to_move == :human { @game.to_move == :human or @game.is_over() }
  claim if old @game.to_move == :human { snip_is_answered(old self, cell, self) }

  before = @game
  @game.snip(cell) catch reason { return @ask(view.snip_refusal(cell, reason)) }
  "{view.snip_report(cell, before, @game)}\n{@play_on()}"
}

fn Session.preview_snip(self, cell: Cell) -> Text {
  var trial = copy @game
  trial.snip(cell) catch reason { return view.snip_refusal(cell, reason) }
  view.snip_preview(cell, @game, trial)
}

fn Session.patch(edit self, cell: Cell) -> Text {
  claim patch_is_answered(old self, cell, self)

  before = @game
  @game.patch(cell) catch reason { return @ask(view.patch_refusal(cell, reason)) }
  @ask("{view.patch_report(cell, before, @game)}\n\n{view.board(@game)}")
}

fn Session.preview_patch(self, cell: Cell) -> Text {
  var trial = copy @game
  trial.patch(cell) catch reason { return view.patch_refusal(cell, reason) }
  view.patch_preview(cell, @game, trial)
}

fn Session.suggestion(self) -> Cell? {
  claim match result {
    some(cell) => can_snip(@game.pairing, @game.wedge, cell)
      and is_best_snip(cell, @game.pairing, @game.wedge, @game.to_move, min(4, @game.turns_left))
    none => @game.is_over()
  }

  var rng = copy @rng  // Asking for a hint mustn't change how the computer plays.
  computer.choose(@game, :hard, edit rng)
}

fn Session.hint(self) -> Text {
  cell = @suggestion() else return view.game_over
  "{view.hint(cell)} {@preview_snip(cell)}"
}

// Lets the computer snip if it's its turn, and then asks for the next snip or ends the game.
fn Session.play_on(edit self) -> Text {
  claim has_played_on(old self, self)

  var report = ""
  if @game.to_move is :computer and computer.choose(@game, @level, edit @rng) is some(cell) {
    before = @game
    @game.snip(cell) catch _ { panic("the computer only chooses snips that are allowed") }
    report = "{view.snip_report(cell, before, @game)}\n"
  }

  "{report}\n{if @game.is_over() { view.ending(@game) } else { @ask(view.board(@game)) }}"
}

// --- The terms that the claims above use ---

// The computer's turn came on this wedge, and `after` is the game once it's done. It makes exactly
// one allowed snip, a best one for its level, or none if the game is over.
spec fn computer_has_played(wedge: Wedge, turns_left: Int, level: Level, after: Game) -> Bool {
  if turns_left == 0 or every cell: Cell { not can_snip(after.pairing, wedge, cell) } {
    return after.wedge == wedge and after.turns_left == turns_left
  }

  after.wedge.snipped.last() is some(cell)
    and after.wedge.snipped == wedge.snipped + [cell]
    and after.turns_left == turns_left - 1
    and can_snip(after.pairing, wedge, cell)
    and is_best_snip(cell, after.pairing, wedge, :computer, min(level.depth, turns_left))
}

// Play has gone on to the player's turn, or to the end of the game. If it was the player's turn
// already, nothing has changed.
spec fn has_played_on(before: Session, after: Session) -> Bool {
  game = before.game
  (after.game.to_move == :human or after.game.is_over()) and match game.to_move {
    :human => identical(after, before)
    :computer => computer_has_played(game.wedge, game.turns_left, after.level, after.game)
  }
}

// The player named this cell. An allowed snip takes just that cell, and then the computer has its
// turn. A refused one changes nothing.
spec fn snip_is_answered(before: Session, cell: Cell, after: Session) -> Bool {
  game = before.game
  if game.turns_left == 0 or not can_snip(game.pairing, game.wedge, cell) {
    return identical(after, before)
  }

  after.has_quit == before.has_quit
    and after.game.is_patch_used == game.is_patch_used
    and computer_has_played(game.wedge.without(cell), game.turns_left - 1, before.level, after.game)
}

// The player asked to patch this cell. An allowed patch puts back just that cell, and the computer
// gets no turn. A refused one changes nothing.
spec fn patch_is_answered(before: Session, cell: Cell, after: Session) -> Bool {
  if not before.game.can_patch(cell) { return identical(after, before) }

  identical(after, Session { ..before, game: after.game })
    and after.game.wedge == before.game.wedge.patched(cell)
    and after.game.is_patch_used
    and after.game.to_move == before.game.to_move
    and after.game.turns_left == before.game.turns_left
}
