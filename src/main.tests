// These tests run the real main on a fake terminal. Time is simulated, so waiting takes no time.
import sockets { FakeSignals }
import system { FakeDisk, FakeEnv, FakeLog, FakeStdin, FakeStdout }
import unix { FakeTerminal }
import extra/tui { Frame, Pane }
import ./helpers/keys { ctrl_c, escape, game_keys, sunday_solution }
import ./helpers/playing { Player, is_red, leave_screen, screen_after, terminal_frame }

fn env_with_home() -> FakeEnv {
  var env = FakeEnv.new()
  env.vars["HOME"] = "/home/ann"
  env
}

with Env = env_with_home(),
  Fs, Disk, FileInfo, FileControl = FakeDisk.new(),
  Log = FakeLog.new(),
  Signals = FakeSignals.new(),
  Stdin = FakeStdin { input: [], stays_open: true },
  Stdout, Console = FakeStdout.new(),
  Terminal = FakeTerminal.new()

test "q quits, and the terminal is put back" {
  // If the q were lost, the program would rightly keep running.
  run_as_written()
  Stdin.after(1s, "\r")
  Stdin.after(2s, "q")
  expect main() == 0 and Terminal.mode is :normal
  expect Stdout.out.contains("Monday")
}

test "Ctrl-C isn't a success" {
  run_as_written()
  Stdin.after(1s, ctrl_c)
  expect main() == 130
}

fn resize_after(time: Duration, columns: Int, rows: Int) {
  Terminal.after(time, columns, rows)
  Signals.after(time, :winch)
}

test "in a small window, q and Ctrl-C still end the game" {
  run_as_written()
  ending: (Text, u8) = each(("q", 0), (ctrl_c, 130))
  resize_after(1s, 79, 24)
  Stdin.after(2s, ending.0)
  expect main() == ending.1 and Terminal.mode is :normal
  expect last_frame().text().contains("Please enlarge the window")
}

test "the terminal is put back after SIGTERM" {
  run_as_written()  // If the signal were lost, the program would rightly keep running.
  Signals.after(1s, :term)
  _ = main()
  expect Terminal.mode is :normal and Signals.exit_signal == :term
}

test "it says so if there's no terminal" {
  Terminal.attached = false
  expect main() == 1 and Log.lines.any(line => line.contains("can't use the terminal"))
}

// Types these keys all at once, and returns what the terminal then shows.
fn terminal_after(keys: Str) -> Frame {
  run_as_written()  // If a key were lost, the screen would rightly differ.
  Stdin.after(1s, keys)
  Stdin.after(1100ms, "q")  // This comes before a running belt's first beat.
  expect main() == 0
  last_frame()
}

// What the terminal showed just before the game ended.
fn last_frame() -> Frame { terminal_frame(Stdout.out.cut_bytes(leave_screen).0) }

test "with 16 colours, the cans in Sunday's plastic bin are red, and the plastic isn't" {
  Env.vars["TERM"] = "xterm"
  heaps = terminal_after("\r{sunday_solution}e").runs()[7..11].flat_map(row => row)
  red = heaps.filter(run => is_red(run.style.color)).map(run => run.text).join("")
  expect red.count("▲") == 3 and red.count("●") == 0
}

test "Esc leaves an inquiry, and a key that comes right behind it still counts" {
  expect terminal_after("\ref\x1bn").text().contains("Tuesday")
}

test "a belt that ran two steps before the window shrank runs on from there five seconds later" {
  run_as_written()  // If a resize came late, the belt would rightly have run further.
  Stdin.after(1s, "\r\r")
  resize_after(1600ms, 80, 23)
  Stdin.after(2s, "xen?\x1a")
  resize_after(6600ms, 80, 24)
  beats = each(0, 1)
  Stdin.after(6700ms + 250ms * beats, "q")
  expect main() == 0 and last_frame().text() == screen_after(" ".repeat(2 + beats))
}

test "the game never asks the terminal to report the mouse, even after a resize or Ctrl-Z" {
  resize_after(1020ms, 79, 24)
  resize_after(1040ms, 80, 24)
  _ = terminal_after("\r\x1a\x0cef\r?")
  for mode in [9, 1000, 1001, 1002, 1003, 1005, 1006, 1015, 1016] {
    expect not Stdout.out.contains("\x1b[?{mode}h")
  }
}

const letter_keys: List<Text> = game_keys.filter(key => key.size == 1 and key != escape)
const long_keys: List<Text> = game_keys.filter(key => key.size > 1)

// A terminal's reader has to tell these three kinds apart, so each is drawn as often as the others.
type Press = escape | letter(u8) | long(u8)
type Presses = List<Press> where it.size <= 20

test "keys that arrive together do just what they'd do one at a time" (presses: Presses) {
  var player = Player.new(), typed: Text = each("", "?", "ef")  // the line, the help or an inquiry
  _ = player.press(typed)
  for press in presses {
    key: Text = match press {
      :escape => escape
      :letter(at) => letter_keys[at % letter_keys.size]
      :long(at) => long_keys[at % long_keys.size]
    }

    _ = player.press(key)
    typed.add(key)
  }

  expect terminal_after("\r{typed}").text() == player.look().text()
}

test "with no home, the game asks for a file" {
  _ = Env.vars.swap_remove("HOME")
  expect main() == 1 and Log.lines.any(line => line.contains("HOME") and line.contains("--save"))
}
