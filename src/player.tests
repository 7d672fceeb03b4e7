// The helpers that the view's tests share. A Player presses keys and reads the screen, through a
// Session, which runs the view with no terminal.
import extra/term_ui as ui
import extra/tui { Frame }
import ./app { App }
import ./river
import ./view

pub data Player { app: App, session: ui.Session }

pub fn Player.at_start(size: (Int, Int) = (80, 24), take app: App = App.new(1)) -> Player {
  var player = Player { app, session: ui.Session.new(size) }
  _ = player.screen()
  player
}

// Returns a player who has closed the help.
pub fn Player.new(take app: App = App.new(1)) -> Player {
  var player = Player.at_start(app: app)
  player.press("\r")
  player
}

pub fn Player.press(edit self, keys: Str) {
  @session.send_keys(keys)
  _ = @screen()
}

pub fn Player.wait(edit self, ticks: Int) {
  for _ in 0..ticks {
    @session.advance(river.tick)
    _ = @screen()
  }
}

// Presses each key and waits for that many ticks.
pub fn Player.play(edit self, moves: [(Str, Int)]) {
  for (key, ticks) in moves {
    @press(key)
    @wait(ticks)
  }
}

// Plays the moves, presses Up, and waits for the result.
pub fn Player.cross(edit self, moves: [(Str, Int)]) {
  @play(moves)
  @press("w")
  while not @app.crossing.is_over() { @wait(1) }
}

pub fn Player.frame(edit self) -> Frame {
  @session.render((edit provider) => with ui.View = edit provider { view.show(edit @app) })
}

pub fn Player.screen(edit self) -> Text { @frame().text() }

// Whether these words are on the screen in this order, whatever spaces and borders part them.
pub fn Player.shows(edit self, words: Str) -> Bool {
  " {@screen().replace("│", " ").words().list().join(" ")} ".contains(" {words} ")
}

// The words under the river.
pub fn Player.advice(edit self) -> Text { @screen().lines()[22] }

// With these, herd 7 loses an adult, Bahati and Lulu at the Sand River.
pub const sand_moves = [("a", 55), (" ", 100), ("w", 15), (" ", 70)]
pub const grumeti_moves = [("a", 74), (" ", 100), ("w", 15), (" ", 30)]
pub const mara_moves = [("a", 57), (" ", 100), ("w", 15), (" ", 30)]

pub fn Player.at_grumetis_card() -> Player {
  var player = Player.new(App.new(7))
  player.cross(sand_moves)
  player.press("n")
  player
}

pub fn Player.at_grumeti() -> Player {
  var player = Player.at_grumetis_card()
  player.press("\r")
  player
}

// Plays the last two rivers, as far as the last card.
pub fn Player.finish_from_grumeti(edit self) {
  @cross(grumeti_moves)
  @press("n\r")
  @cross(mara_moves)
  expect @shows("or n to end the migration.")
  @press("n")
}
