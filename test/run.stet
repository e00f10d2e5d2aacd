// Types into the built program, PROGRAM, on a terminal of its own, and checks what it draws.
// It plays Monday: a run, a look at a stray, and then the win. Then it wins Sunday, kills
// the game, and finds both wins in the next, where it tries Saturday's line on Sunday.
import exec
import net
import settings
import tasks
import extra/tui

// Plays the program's output on `screen`, which is a terminal emulator, until that shows `text`.
fn wait_for(terminal: net.Conn, edit screen: tui.Pane, text: Str) {
  while not screen.frame(0).text().contains(text) {
    output = tasks.limit_waits(10s, () => terminal.next()) catch _ { none }
    _ = screen.push(output else panic("it didn't show {text}, but {screen.frame(0).text()}"))
  }
}

fn start() -> exec.Child {
  program = settings.program("PROGRAM") else panic("PROGRAM isn't set")
  options = exec.Start {
    input: :terminal,
    output: :terminal,
    rows: 24,
    columns: 80,
    settings: [exec.EnvVar { name: "XDG_STATE_HOME", value: "state" }],  // not the real player's
    input_permit: exec.any_input(),
  }

  :started(child) = exec.start(program, options) else panic("it didn't start")
  child
}

fn exit_of(game: exec.Child) -> Int? {
  terminal = Exec.stream(game, :input) else panic("it has no terminal")

  // Read to the end, since it can't end while the terminal's buffer is full.
  while tasks.limit_waits(10s, () => terminal.next()) is not none {}
  if exec.wait_for_end(game) is :exited(code) { code } else { none }
}

fn main() {
  first = start()
  terminal = Exec.stream(first, :input) else panic("it has no terminal")
  var screen = tui.Pane.new(80, 24, 0)
  wait_for(terminal, edit screen, "Press Enter to play")
  terminal.add("\r".bytes)
  wait_for(terminal, edit screen, "step 0")
  terminal.add("\r".bytes)
  wait_for(terminal, edit screen, "24¢ goal")
  terminal.add("f".bytes)
  wait_for(terminal, edit screen, "under 5 cm: dropped")

  // Mend the line, by swapping the machines and their bins.
  terminal.add("\x1b[D\r2\x1b[B1e".bytes)
  wait_for(terminal, edit screen, "Nobody in the village has done better")

  // Sunday is the largest day.
  terminal.add("p4-\x1b[C3-\x1b[C6+\x1b[C5---\x1b[C1\x1b[B1\x1b[D3\x1b[D2e".bytes)
  wait_for(terminal, edit screen, "131¢ goal 120¢ record 131¢ ★TWTFS★")
  terminal.add("f".bytes)
  wait_for(terminal, edit screen, "By the end of the morning this bin is pure enough: 90% plastic")
  wait_for(terminal, edit screen, "asks for 90%.")

  if exit_of(start()) != 1 { panic("a second game wasn't refused") }
  if Exec.signal(first, :kill, false) is not :done { panic("it couldn't be killed") }
  _ = exit_of(first)

  next = start()
  next_terminal = Exec.stream(next, :input) else panic("it has no terminal")
  screen = tui.Pane.new(80, 24, 0)
  wait_for(next_terminal, edit screen, "step 0  0¢ goal 120¢ record 131¢ ★TWTFS★")
  next_terminal.add("ste".bytes)
  wait_for(next_terminal, edit screen, "131¢ goal")
  next_terminal.add("y".bytes)
  wait_for(next_terminal, edit screen, "A Blower drops what is under 100 g")
  next_terminal.add("ue".bytes)
  wait_for(next_terminal, edit screen, "131¢ goal")
  next_terminal.add("q".bytes)
  if exit_of(next) != 0 { panic("it didn't end cleanly") }
}
