// Plays the game for the tests of the screen. A Session runs the view with no terminal.
import colors { ColorSupport }
import random
import extra/term_ui as ui
import extra/tui { Color, Frame, Pane, Run }
import ../app { App }
import ../belt { Place }
import ../days { week }
import ../line { Line }
import ../rubbish { Piece }
import ../view { show }

pub data Player { app: App, session: ui.Session, window: (Int, Int), is_saved: Bool = true }

// Starts on Monday, past the opening page.
pub fn Player.new(size: (Int, Int) = (80, 24)) -> Player {
  var player = Player { app: App.new(), session: ui.Session.new(size), window: size }
  _ = player.press("\r")
  player
}

pub fn Player.resize(edit self, size: (Int, Int)) {
  @window = size
  @session.resize(size)
}

// A running belt takes a step at each beat.
pub fn Player.wait_beats(edit self, beats: Int) { @session.advance(250ms * beats) }

pub fn Player.look(edit self) -> Frame {
  (window, is_saved) = (@window, @is_saved)
  edit app = @app
  @session.render((edit provider) => with ui.View = edit provider {
    show(edit app, window, is_saved)
  })
}

// Returns the text on the screen once these keys are typed.
pub fn Player.press(edit self, keys: Str) -> Text {
  @session.send_keys(keys, uses_alt: false)
  @look().text()
}

pub fn screen_after(keys: Str) -> Text {
  var player = Player.new()
  player.press(keys)
}

pub fn Player.line(self) -> read Line { @app.morning().line }

pub fn bests(app: App) -> List<Int> { List.filled_by(week.size, day => app.best(day)) }

// The first row that has this text, with one space between its words.
pub fn row_with(screen: Str, text: Str) -> Text {
  row = screen.lines().first_where(line => line.contains(text)) else panic("no {text} in {screen}")
  row.words().list().join(" ")
}

// The two rows above the keys, as one line.
pub fn message(screen: Str) -> Text {
  screen.lines()[21..23].map(row => row.trim()).join(" ").trim()
}

// Takes the cursor along the floor, and up from there to a pad.
pub fn Player.go_to(edit self, place: Place) {
  column = match place {
    :pad(pad) => @app.morning().line.belt.pads[pad].column
    :bin(bin) => bin
  }

  for _ in 0..2 { @app.move_cursor(:down) }
  while @app.cursor is :bin(at) and at != column {
    @app.move_cursor(if at < column { :right } else { :left })
  }

  while @app.cursor != place { @app.move_cursor(:up) }
}

// A player who has set out a day's machines, dials and bins at random. Each day is tried.
pub fn Player.with_any_line(seed: u64) -> Player {
  day = each(0..week.size)
  var player = Player.new()
  player.app.change_day(day)
  player.jumble_line(seed)
  player
}

pub fn Player.jumble_line(edit self, seed: u64) {
  var rng = random.new(seed)
  line = week[@app.day].line
  for pad in 0..line.belt.pads.size {
    @go_to(:pad(pad))
    @app.put(rng.below(line.machines.size))
    for _ in 0..rng.below(6) { @app.turn_dial(:up) }
    if rng.below(8) == 0 { @app.clear() }
  }

  for bin in 0..line.belt.bin_count() {
    @go_to(:bin(bin))
    if rng.below(2) == 0 { @app.put(rng.below(line.buyers.size)) }
  }
}

// What she sees, with a Run for each cell.
pub data Screen { cells: List<List<Run>> }

pub fn Player.screen(edit self) -> Screen { Screen.of(@look()) }

// The same, on a terminal that shows each colour as the nearest that it has.
pub fn Player.screen_in(edit self, palette: ColorSupport) -> Screen {
  output = @look().runs().map(row => tui.format_runs(row, palette)).join("\r\n")
  Screen.of(terminal_frame(output))
}

// What a terminal shows once it's been sent this.
pub fn terminal_frame(output: [u8]) -> Frame {
  var pane = Pane.new(80, 24, 0)
  _ = pane.push(output)
  pane.frame(0)
}

// What the game sends as it gives the terminal back.
pub const leave_screen = "\x1b[?1049l"

fn Screen.of(frame: Frame) -> Screen {
  cells = frame.runs().map(runs => {
    var row = runs.flat_map(run => run.text.char_list().map(char => Run { ..run, text: "{char}" }))
    row.grow_to(80, Run { text: " " })
    row
  })

  Screen { cells }
}

// The words in these columns, with one space between them.
pub fn Screen.words(self, row: Int, from: Int = 0, to: Int = 80) -> Text {
  @cells[row][from..to].map(cell => cell.text).join("").words().list().join(" ")
}

pub fn Screen.heading(self, row: Int) -> Text { @words(row).replace("─", "").trim() }

// Colour 9 is bright red.
pub fn is_red(color: Color) -> Bool { color is :red | :numbered(1) | :numbered(9) }

// How a list or a trail should describe a piece, worked out from its parts.
pub fn description(piece: Piece) -> Text {
  grams = piece.parts.sum(part => part.grams)
  length = piece.parts.map(part => part.length).max() else panic("a piece has a part")
  symbols = piece.parts.map(part => part.material.symbol).join("+")
  shares = piece.parts[1..].map(part => " {part.grams * 100 / grams}%{part.material.symbol}")
  "{symbols} {piece.title()}{shares.join("")} {length} cm {grams} g"
}

// What the pads are called, in the order that rubbish could meet them.
pub const letters = ["A", "B", "C", "D", "E"]
