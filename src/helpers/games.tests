// Runs whole games as processes, on a simulated machine whose disk outlasts them.
import file_details
import io
import server/scenarios { HostProcess, main_host, read_file, start_command, wait, write_file }
import ../main
import ../progress
import ./keys { ctrl_c, monday_solution }
import ./playing { Player, leave_screen, terminal_frame }

// Where a game is saved if it isn't given --save.
pub const usual_file = "/home/ann/.local/state/sorting-belt/save"

pub fn on_a_machine(scene: fn()) {
  scenarios.run(main.main, autostart: false, settings: ["HOME=/home/ann"], scene)
}

// A game's file is d/save, unless its test names another.
pub data Game { process: HostProcess, file: Text }

// Returns while the game is still starting.
pub fn Game.launch(file: Str = "d/save") -> Game {
  arguments: Text = if file == usual_file { "" } else { "--save {file}" }
  Game { process: start_command(arguments, has_terminal: true), file }
}

// Returns once the game has shown its first screen, or has been refused.
pub fn Game.start(file: Str = "d/save") -> Game {
  game = Game.launch(file)
  wait(1s)
  game
}

// Starts a game, leaves the help if it shows, and types the keys.
pub fn Game.after(keys: Str, file: Str = "d/save") -> Game {
  game = Game.start(file)
  if game.screen().contains("Press Enter to play") { _ = game.press("\r") }
  expect not game.press(keys).contains("Not saved")
  game
}

// Types the keys, and returns what the terminal shows a second later.
pub fn Game.press(self, keys: Str) -> Text {
  @process.type_text(keys)
  wait(1s)
  terminal_frame(@process.terminal_output()).text()
}

pub fn Game.screen(self) -> Text { @press("") }

// Each way that a game can end, with its status when it's saved and when it isn't.
pub table Ending | status: Int? | unsaved_status: Int? {
  q              | 0            | 1
  ctrl_c         | 130          | 130
  terminate      | 143          | 143
  hang_up        | 129          | 129
  kill           | none         | none
  power_loss     | none         | none
}

// An ending that lets the game try a last save and give the terminal back.
pub type OrderlyEnding = Ending where it.status is not none

pub const orderly_endings: List<Ending> = Ending.all.filter(ending => ending.status is not none)

// `reason` is why the game has to say that it couldn't save, or none if it has to say nothing.
pub fn Game.end(self, ending: Ending, reason: Text? = none) {
  match ending {
    :q => @process.type_text("q")
    :ctrl_c => @process.type_text(ctrl_c)
    :terminate => @process.signal(:term)
    :hang_up => @process.signal(:hup)
    :kill => return @process.signal(:kill)
    :power_loss => return scenarios.power_loss()
  }

  status = @process.wait_for_exit(1s)
  if reason is some(why) {
    expect status == ending.unsaved_status
    expect @parting_words() == "{@file}: couldn't save your latest changes: {why}"
  } else {
    expect status == ending.status and @parting_words() == ""
  }
}

// What the game printed once the terminal was back.
pub fn Game.parting_words(self) -> Text {
  afterward = @process.terminal_output().cut_text(leave_screen).1 else panic("it kept the screen")
  afterward.cut_text("sorting-belt: ").1?.trim() else ""
}

pub fn Game.restart(self) -> Game {
  @end(:q)
  Game.start(@file)
}

pub fn expect_a_star_on_restart() { expect Game.start().screen().contains("★TWTFSS") }

// What a game saves after these keys.
pub fn save_after(keys: Str) -> Text {
  var player = Player.new()
  _ = player.press(keys)
  progress.encode(player.app.progress())
}

// A save with Monday's ★.
pub fn starred_save() -> Text { save_after("{monday_solution}e") }

// The rest of this file meddles with a game's files, as another program might.

pub const changed_by_another = "something else changed it"

pub fn remove(path: Path) { main_host().run_function(() => io.remove_tree(path)) }

pub fn point(link: Path, target: Path) {
  main_host().run_function(() => {
    io.remove(link)
    file_details.make_symlink(target, link)
  })
}

pub fn restore_d_from_a_copy() {
  save = read_file("d/save")
  remove("d")
  write_file("d/save.lock", "")
  if save is some(text) { write_file("d/save", text) }
}
