// sorting-belt
//
// Runs the game on the terminal until the player quits.
import cli
import io
import screen_io { ScreenIo }
import settings
import system
import terminal
import extra/term_ui as ui
import ./app { App }
import ./save_file { OpenSave }
import ./view

// Down the Sorting Belt: a puzzle about ordering the machines of a recycling station.
data Options {
  save: cli.File?,  // keep the game in FILE, and not in the usual place
}

Options is cli.Cli { save as "--save FILE" }

// How long the program has to finish after a signal such as SIGTERM.
const time_to_stop = 5s

// Takes over the terminal, runs the view until it ends, and then puts the terminal back.
fn run_on_screen(edit app: App) -> ui.Ending {
  // The game has no Alt keys, so Esc and a quick second key are two keys. It has no use for the
  // mouse, and asking for that would stop the player from selecting text.
  options = ui.Options { uses_alt: false, uses_mouse: false }
  (ending, received) = terminal.full_screen(time_to_stop, screen => with ScreenIo = screen.io() {
    ui.run(edit app, options, (edit draft, edit provider) => with ui.View = edit provider {
      // `ui.with_size` hears of a resize a pass late, which would let a beat of the belt slip by.
      view.show(edit draft, ScreenIo.size(), is_saved: OpenSave.failure() is none)

      // The view runs again before the screen is painted, so a failure shows at once.
      save_file.save_if_changed(draft.progress())
    })
  })

  // If a signal stopped the program, it exits by that signal once main has returned.
  if received is some(signal) { Signals.exit_with_signal(signal) }
  ending
}

// Returns the folder that the game is saved in, and the file.
fn save_place(options: Options) -> (Path, Path) {
  if options.save is some(file) { return ("{file.setting().parent_folder()}", file.path()) }

  folder = settings.path("XDG_STATE_HOME/sorting-belt")
    else settings.path("HOME/.local/state/sorting-belt")
    else fail settings.invalid("HOME", "it isn't set")
  (folder, "{folder}/save")
}

fn complain(message: Str) -> u8 {
  io.report(1, "sorting-belt: {system.unquoted_line(message)}")
}

pub fn main() -> u8 {
  options = cli.read<Options>("sorting-belt") catch e { return cli.report(e) }
  (folder, path) = save_place(options) catch e {
    return complain(
      "can't find ~/.local/state/sorting-belt/save: {e}. Name a file with --save FILE."
    )
  }

  (file, app) = save_file.open(folder, path) catch refusal {
    return complain("{path.display()}: {refusal.message()}. To use another file, pass --save FILE.")
  }

  with OpenSave = take file { play(app, path) }
}

// Plays a game that's been opened from `path`, and returns the exit status.
fn play(take app: App, path: Path) -> u8 {
  ending = run_on_screen(edit app) catch e {
    return io.report(1, "sorting-belt: can't use the terminal: {e}")
  }

  save_file.save_if_behind(app.progress())
  if OpenSave.failure() is some(e) {
    reason = save_file.explain(e)
    status = complain("{path.display()}: couldn't save your latest changes: {reason}")
    if ending is :quit { return status }
  }

  match ending {
    :quit => 0
    :interrupted => 130  // as a shell reports Ctrl-C
  }
}
