// Plays the game for the tests of the screen. A Session runs the view with no terminal.
import extra/term_ui as ui
import extra/tui { Frame }
import ./app { App }
import ./view { show }

pub const up = "\x1b[A"
pub const down = "\x1b[B"
pub const right = "\x1b[C"
pub const left = "\x1b[D"

pub data Player { app: App, session: ui.Session }

// Starts on Monday, past the opening page.
pub fn Player.new(size: (Int, Int) = (80, 24)) -> Player {
  var player = Player { app: App.new(), session: ui.Session.new(size) }
  _ = player.press("\r")
  player
}

pub fn Player.look(edit self) -> Frame {
  edit app = @app
  @session.render((edit provider) => with ui.View = edit provider { show(edit app) })
}

// Returns the text on the screen once these keys are typed.
pub fn Player.press(edit self, keys: Str) -> Text {
  @session.send_keys(keys, uses_alt: false)
  @look().text()
}

pub fn screen_after(keys: Str) -> Text {
  var player = Player.new()
  player.press(keys)
}

// The two rows above the keys, as one line.
pub fn message(screen: Str) -> Text {
  screen.lines()[21..23].map(row => row.trim()).join(" ").trim()
}

// Sieve < 5 cm, Crusher ≥ 5 cm, Picker of aluminium, Sieve < 3 cm and Magnet ≥ 5%, over the bins
// tip, tip, aluminium, glass, steel and plastic.
pub const sunday_solution = "p4-{right}3-{right}6+{right}5---{right}1{down}1{left}3{left}2"
