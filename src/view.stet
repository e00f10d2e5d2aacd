// Lays out the screen, and says what each key does.
import extra/term_ui as ui
import extra/tui { Frame, Run, Style }
import ./app { App }
import ./board
import ./days { week }
import ./help
import ./morning { Morning }
import ./paint { bad, chosen, faint, good, page_height, page_width, plain, run, strong }
import ./panel
import ./trail

const beat = 250ms

// Every page leaves the end of this row blank.
const warning_row = 2
const warning = "Not saved"

const line_hints = [
  ("←↑↓→", "move"),
  ("+-", "dial"),
  ("Space", "step"),
  ("b", "back"),
  ("Enter", "run"),
  ("f", "follow"),
  ("?", "help"),
  ("q", "quit"),
]

const inquiry_hints = [
  ("←", "rewind"),
  ("→", "forward"),
  ("↑↓", "other strays"),
  ("Enter", "mend the line here"),
  ("q", "quit"),
]

// This runs again after every key or timer, so the state only changes inside a handler.
pub fn show(edit app: App, window: (Int, Int), is_saved: Bool) {
  // Nothing in the game changes while the window is too small to show it.
  claim if window.0 < 80 or window.1 < 24 { identical(app, old app) }

  if ui.is_pressed(:char('q')) { ui.quit() }

  (spare_columns, spare_rows) = (window.0 - page_width, window.1 - page_height)
  if spare_columns < 0 or spare_rows < 0 { return ask_for_room(is_saved) }

  if app.is_showing_help {
    help_keys(edit app)
  } else if app.inquiry is none {
    line_keys(edit app)
    belt_keys(edit app)
  } else {
    inquiry_keys(edit app)
  }

  if ui.is_pressed(:char('?')) { app.is_showing_help = not app.is_showing_help }

  ui.canvas((edit frame) => frame.put_frame(spare_columns / 2, spare_rows / 2, page(app, is_saved)))
}

// The game waits behind this. It gets no keys, and a running belt gets no beats.
fn ask_for_room(is_saved: Bool) {
  // Without this, the library would still act on some keys, such as Ctrl-Z.
  ui.intercept_keys(event => event is not (:key(:char('q'), :plain) | :key(:char('c'), :ctrl)))
  ui.canvas((edit frame) => {
    frame.put(0, 0, "Please enlarge the window", plain)
    frame.put(0, 1, "to {page_width} by {page_height}, or press q.", plain)
    if not is_saved { frame.put(0, warning_row, warning, bad) }
  })
}

fn help_keys(edit app: App) {
  if ui.is_pressed(:enter) or ui.is_pressed(:char(' ')) or ui.is_pressed(:escape) {
    app.is_showing_help = false
  }
}

fn line_keys(edit app: App) {
  if ui.is_pressed(:left) { app.move_cursor(:left) }
  if ui.is_pressed(:right) { app.move_cursor(:right) }
  if ui.is_pressed(:up) { app.move_cursor(:up) }
  if ui.is_pressed(:down) { app.move_cursor(:down) }
  for choice, digit in "123456789".char_list() {
    if ui.is_pressed(:char(digit)) { app.put(choice) }
  }

  if ui.is_pressed(:char('x')) or ui.is_pressed(:delete) { app.clear() }
  if ui.is_pressed(:char('+')) or ui.is_pressed(:char('=')) { app.turn_dial(:up) }
  if ui.is_pressed(:char('-')) { app.turn_dial(:down) }
  if ui.is_pressed(:char('t')) { app.bring_back_best_line() }
  if ui.is_pressed(:char('s')) { app.bring_back_starting_line() }
  if ui.is_pressed(:char('y')) { app.copy_yesterdays_line() }
  if ui.is_pressed(:char('u')) { app.undo() }
  if ui.is_pressed(:char('m')) { app.turn_page() }
}

// Some terminals send Backspace as Ctrl-H.
fn is_back_pressed() -> Bool {
  ui.is_pressed(:char('b')) or ui.is_pressed(:backspace) or ui.is_pressed(:char('h'), mods: :ctrl)
}

fn belt_keys(edit app: App) {
  if ui.is_pressed(:char(' ')) { app.step() }
  if is_back_pressed() { app.step_back() }
  if ui.is_pressed(:enter) { app.run_or_pause() }
  if ui.is_pressed(:char('e')) { app.skip_to_end() }
  if ui.is_pressed(:char('r')) { app.rewind_to(0) }
  if ui.is_pressed(:char('n')) { app.change_day(1) }
  if ui.is_pressed(:char('p')) { app.change_day(-1) }
  if ui.is_pressed(:char('f')) { app.open_inquiry() }
  if app.is_running and ui.every("belt", beat) { app.advance() }
}

fn inquiry_keys(edit app: App) {
  if edit app.inquiry is some(following) {
    if ui.is_pressed(:left) or is_back_pressed() { following.rewind() }
    if ui.is_pressed(:right) or ui.is_pressed(:char(' ')) { following.advance() }
    if ui.is_pressed(:up) { following.change_stray(-1) }
    if ui.is_pressed(:down) or ui.is_pressed(:char('f')) { following.change_stray(1) }
  }

  if ui.is_pressed(:escape) or ui.is_pressed(:enter) { app.close_inquiry() }
}

fn page(app: App, is_saved: Bool) -> Frame {
  var frame = Frame.new((page_width, page_height))
  if app.is_showing_help {
    help.draw(edit frame)
  } else if app.inquiry is some(following) {
    (scene, followed) = (following.scene(), following.followed())
    draw_header(edit frame, app, scene)
    board.draw(edit frame, scene, followed.now.place, followed)
    trail.draw(edit frame, following)
    draw_keys(edit frame, inquiry_hints)
  } else {
    draw_header(edit frame, app, app.morning())
    board.draw(edit frame, app.morning(), app.cursor, followed: none)
    panel.draw(edit frame, app.today(), app.morning(), app.best(app.day), app.cursor, app.page)
    draw_keys(edit frame, line_hints)
  }

  if not is_saved {
    paint.right_aligned(edit frame, page_width - 1, warning_row, [run(warning, bad)])
  }

  frame
}

fn draw_header(edit frame: Frame, app: App, morning: Morning) {
  today = app.today()
  frame.put_row(1, 0, [run(today.name, strong), run(": {today.title}")])

  earned = morning.earnings()
  var runs: List<Run> = [
    run("step {morning.steps}  ", faint),
    run("{earned}¢", if earned >= today.goal { good } else { strong }),
    run(" goal {today.goal}¢ "),
    run("record {today.record}¢ ", faint),
  ]
  for index, day in week {
    best = app.best(index)
    (mark, style) = if best >= day.record {
      ("★", chosen)
    } else if best >= day.goal {
      ("✓", good)
    } else {
      (day.name[..1], faint)
    }

    runs.push(run(mark, Style { ..style, reverse: index == app.day }))
  }

  paint.right_aligned(edit frame, page_width - 1, 0, runs)
}

fn draw_keys(edit frame: Frame, keys: [(Str, Str)]) {
  runs = keys.flat_map(((key, action)) => [run(key, strong), run(" {action}  ", faint)])
  frame.put_row(1, page_height - 1, runs)
}
