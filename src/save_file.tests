// These tests run whole games as processes, on a simulated machine whose disk outlasts them.
import sim
import server/scenarios {
  HostProcess, becomes_true, main_host, read_file, read_file_bytes, set_disk_fault, start_command,
  wait, write_file,
}
import ./helpers/keys { ctrl_c, monday_solution, right, sunday_solution }
import ./helpers/playing { Player, leave_screen, screen_after, terminal_frame }
import ./main

const usual_file = "/home/ann/.local/state/sorting-belt/save"

fn on_a_machine(scene: fn()) {
  scenarios.run(main.main, autostart: false, settings: ["HOME=/home/ann"], scene)
}

fn start_game(arguments: Str = "") -> HostProcess {
  game = start_command(arguments, has_terminal: true)
  wait(1s)
  game
}

// Types the keys, and returns what the terminal shows a second later.
fn play(game: HostProcess, keys: Str) -> Text {
  game.type_text(keys)
  wait(1s)
  terminal_frame(game.terminal_output()).text()
}

fn quit(game: HostProcess) {
  game.type_text("q")
  expect game.wait_for_exit(1s) == 0
}

// Starts with no saved file, and leaves the help.
fn new_game() -> HostProcess {
  game = start_game()
  _ = play(game, "\r")
  game
}

fn restart(game: HostProcess) -> HostProcess {
  quit(game)
  start_game()
}

fn save_after(keys: Str) -> Text {
  var player = Player.new()
  _ = player.press(keys)
  progress.encode(player.app.progress())
}

// A save with Monday's ★.
fn starred_save() -> Text { save_after("{monday_solution}e") }

// The message is all that reaches the terminal, so the game never took the screen.
fn expect_refusal(arguments: Str, file: Str, reason: Str) {
  game = start_game(arguments)
  expect game.exit_code() == 1
  expect game.terminal_output().trim()
    == "sorting-belt: {file}: {reason}. To use another file, pass --save FILE."
}

test "a saved game is found by --save, then under XDG_STATE_HOME, and then at home" with scenarios {
  (variable, arguments, day): (Text, Text, Text) = each(
    ("XDG_STATE_HOME=/state", "--save mine", "Thursday"),
    ("XDG_STATE_HOME=/state", "", "Wednesday"),
    ("XDG_STATE_HOME=", "", "Tuesday"),
    ("OTHER=1", "", "Tuesday"),
  )

  scenarios.run(main.main, autostart: false, settings: ["HOME=/home/ann", variable], () => {
    write_file(usual_file, save_after("n"))
    write_file("/state/sorting-belt/save", save_after("nn"))
    write_file("mine", save_after("nnn"))
    expect play(start_game(arguments), "").starts_with(" {day}: ")
  })
}

test "a game in which nothing was changed leaves no save, so the next is new too" with scenarios {
  on_a_machine(() => {
    for _ in 0..2 {
      game = start_game()
      expect play(game, "").contains("Press Enter to play")
      _ = play(game, "\r  {right}")
      quit(game)
      expect read_file(usual_file) is none
    }
  })
}

test "--help and a wrong command line make no save, lock or folder" with scenarios {
  (arguments, status, words): (Text, Int, Text) = each(
    ("--help", 0, "--save FILE"),
    ("--bogus", 2, "unknown option --bogus"),
    ("--save", 2, "--save"),
    ("extra", 2, "it doesn't take any operands"),
  )

  on_a_machine(() => {
    before = names_on_disk()
    game = start_game(arguments)
    expect game.exit_code() == status and game.terminal_output().contains(words)
    expect names_on_disk() == before
  })
}

fn names_on_disk() -> List<Text> {
  main_host().edit_disk(disk => disk.files.keys() + disk.folders.keys())
}

test "a save keeps its mode" with scenarios {
  on_a_machine(() => {
    quit(game_in_d("++"))
    main_host().run_function(() => file_details.chmod("d/save", 0o640))
    quit(game_in_d("+"))
    expect main_host().run_function(() => file_details.metadata("d/save", true)?.mode) == 0o640
    expect play(start_game(in_d), "").contains("< 25 cm")
  })
}

test "a save with an editor's byte-order mark and newline opens, and stays until a change"
    with scenarios {
  on_a_machine(() => {
    quit(game_in_d("+++"))
    edited = "\u{feff}{read_file("d/save") else panic("it didn't save")}\n"
    write_file("d/save", edited)

    game = start_game(in_d)
    expect play(game, "").contains("< 25 cm")
    quit(game)
    expect read_file_bytes("d/save") == edited.bytes

    screen = play(start_game(in_d), "+")
    expect screen.contains("< 3 cm") and not screen.contains("Not saved")
  })
}

test "a bad file is refused, and left as it was" with scenarios {
  real = save_after("")
  impossible = "it has a line that no player could have set out"
  (contents, reason): (Text, Text) = each(
    ("", "it's empty"),
    ("hello", "it isn't a saved game"),
    (real[..real.size / 2], "it's cut short or damaged"),
    (real.replace(`"pads":[0,1],`, `"pads":[0,0],`), impossible),
    (real.replace(`[{"sieve":5},`, `[{"sieve":7},`), impossible),
    (real.replace(`"day":0`, `"day":7`), "its days aren't the game's"),
    (real + " ".repeat(1 << 20), "it isn't a saved game"),
  )

  on_a_machine(() => {
    write_file(usual_file, contents)
    expect_refusal("", usual_file, reason)
    expect read_file(usual_file) == contents
  })
}

test "a folder, a device and a file that can't be read are refused" with scenarios {
  on_a_machine(() => {
    write_file("games/mine", save_after(""))
    expect_refusal("--save games", "games", "it isn't a saved game")
    expect_refusal("--save /dev/null", "/dev/null", "it isn't a saved game")
    main_host().run_function(() => file_details.chmod("games/mine", 0o200))
    expect_refusal("--save games/mine", "games/mine", "can't read it: access is denied")
  })
}

test "the game refuses to start where it can't save" with scenarios {
  contents: Text? = each(none, save_after("+"))
  on_a_machine(() => {
    if contents is some(text) { write_file("mine", text) }
    main_host().edit_disk(disk => disk.free_bytes = 0)
    expect_refusal("--save mine", "mine", "can't save there: mine: the disk is full")
    expect read_file("mine") == contents
  })
}

test "a file that's in use is refused by any name, until that game has ended" with scenarios {
  is_killed = each(true, false)
  on_a_machine(() => {
    main_host().run_function(() => file_details.make_symlink("games/mine", "link"))
    first = start_game("--save games/mine")
    expect_refusal("--save games/mine", "games/mine", "another game is using it")
    expect_refusal("--save link", "link", "another game is using it")
    quit(start_game("--save games/yours"))
    expect play(first, "\r+") == screen_after("+") and read_file("games/mine") == save_after("+")

    if is_killed { first.signal(:kill) } else { quit(first) }
    expect play(start_game("--save link"), "+") == screen_after("++")
    expect read_file("games/mine") == save_after("++")
  })
}

test "of several games that start at once, just one gets the file" with scenarios {
  on_a_machine(() => {
    games = List.filled_by(3, _ => start_command("", has_terminal: true))
    wait(1s)
    expect games.count(game => game.exit_code() is none) == 1
    expect games.count(game => game.terminal_output().contains("another game is using it")) == 2
  })
}

test "a line is kept, but not its step, and a morning that didn't end wins nothing" with scenarios {
  on_a_machine(() => {
    first = new_game()
    expect play(first, "{monday_solution}{" ".repeat(11)}").contains("step 11 ")
    game = restart(first)
    expect play(game, "") == screen_after("{monday_solution}np")
    expect play(game, "s") == screen_after("") and play(game, "t") == screen_after("")
    expect play(game, "ue").contains("★TWTFSS")
  })
}

test "the day, the lines and the wins outlast the game, however it ends" with scenarios {
  ending = each(0..5)
  on_a_machine(() => {
    first = new_game()
    expect play(first, "{sunday_solution}e").contains("131¢ goal")
    last_screen = play(first, "snn+")
    match ending {
      0 => quit(first)
      1 => first.type_text(ctrl_c)
      2 => first.signal(:kill)
      3 => first.signal(:hup)
      else => scenarios.power_loss()
    }

    wait(1s)
    game = start_game()
    expect play(game, "") == last_screen and play(game, "u") == last_screen
    for text in ["Tuesday", "< 10 g", "MTWTFS★"] { expect last_screen.contains(text) }
    expect play(game, "pp").contains("A Magnet") and play(game, "te").contains("131¢ goal")
  })
}

test "the line that y sets out is saved" with scenarios {
  on_a_machine(() => {
    first = new_game()
    expect play(first, "y") == screen_after("y")
    game = restart(first)
    expect play(game, "") == screen_after("y") and play(game, "e").contains(" 12¢ goal")
  })
}

test "a win by a running belt is saved with no key" with scenarios {
  on_a_machine(() => {
    first = new_game()
    _ = play(first, "{monday_solution}\r")
    wait(5s)
    first.signal(:kill)
    expect play(start_game(), "").contains("★TWTFSS")
  })
}

test "the dial of a machine that's off the belt is kept" with scenarios {
  on_a_machine(() => {
    first = new_game()
    _ = play(first, "+x")
    game = restart(first)
    expect play(game, "").contains("Pad A is empty")
    expect play(game, "1").contains("A Sieve drops what is under 10 cm")
    expect play(game, "nxpu").contains("Pad A is empty")
      and play(game, "n").contains("Pad A is empty")
  })
}

// The sieve is saved at 10 cm, and is then turned to 15 cm on a full disk.
fn game_that_cannot_save() -> HostProcess {
  game = new_game()
  expect not play(game, "+").contains("Not saved")
  set_disk_fault(:full)
  screen = play(game, "+")
  expect screen.contains("< 15 cm") and screen.contains("Not saved")
  game
}

test "play goes on after a save fails, and the next that works clears the warning" with scenarios {
  (key, turns): (Text, Text) = each(("+", "+++"), ("u", "+"))
  on_a_machine(() => {
    game = game_that_cannot_save()
    expect play(game, " ").contains("Not saved")
    set_disk_fault(:ok)
    expect play(game, key) == screen_after(turns)
    expect play(restart(game), "") == screen_after(turns)
  })
}

test "q, Ctrl-C and a signal try once more to save" with scenarios {
  key: Text? = each("q", ctrl_c, none)
  on_a_machine(() => {
    game = game_that_cannot_save()
    set_disk_fault(:ok)
    if key is some(typed) { game.type_text(typed) } else { game.signal(:term) }
    expect game.wait_for_exit(1s) == if key == "q" { 0 } else if key is none { 143 } else { 130 }
    expect play(start_game(), "") == screen_after("++")
  })
}

test "if the last try fails too, the game says why once the terminal is back" with scenarios {
  (key, status): (Text, Int) = each(("q", 1), (ctrl_c, 130))
  on_a_machine(() => {
    game = game_that_cannot_save()
    game.type_text(key)
    expect game.wait_for_exit(1s) == status
    expect game.terminal_output().cut_text(leave_screen).1 is some(afterward)
      and afterward.contains("{usual_file}: couldn't save your latest changes: the disk is full")

    set_disk_fault(:ok)
    expect play(start_game(), "") == screen_after("+")
  })
}

test "whatever fails, at most the change under way is lost, and not in silence" with scenarios {
  on_a_machine(() => {
    game = new_game()
    _ = play(game, "+")
    var shown = ""
    simulate(() => shown = play(game, "+"))
    game.signal(:kill)
    scenarios.power_loss()

    again = play(start_game(), "")
    expect again == screen_after("++")
      or (again == screen_after("+") and shown != screen_after("++"))
  })
}

test "whatever fails as a game starts, its save is left as it was" with scenarios {
  saved = starred_save()
  on_a_machine(() => {
    quit(new_game())
    write_file(usual_file, saved)
    simulate(() => start_game().signal(:kill))
    expect read_file(usual_file) == saved
    expect play(start_game(), "").contains("★TWTFSS")
  })
}

// The games below keep their save in the folder d, where other things happen to it.
const in_d = "--save d/save"
const changed = "something else changed it"

// Leaves the help if it shows, and types the keys.
fn game_in_d(keys: Str) -> HostProcess {
  game = start_game(in_d)
  if play(game, "").contains("Press Enter to play") { _ = play(game, "\r") }
  expect not play(game, keys).contains("Not saved")
  game
}

fn expect_a_star_on_restart() { expect play(start_game(in_d), "").contains("★TWTFSS") }

// What the game printed once the terminal was back.
fn parting_words(game: HostProcess) -> Text {
  afterward = game.terminal_output().cut_text(leave_screen).1 else panic("it kept the screen")
  afterward.cut_text("sorting-belt: ").1?.trim() else ""
}

// Ctrl-C and the signals keep their own status, whether or not the game is saved.
table Exit  | status: Int | unsaved_status: Int {
  q         | 0           | 1
  ctrl_c    | 130         | 130
  terminate | 143         | 143
  hang_up   | 129         | 129
}

// `reason` is why the game has to say that it couldn't save, or none if it has to say nothing.
fn leave(game: HostProcess, exit: Exit, reason: Text?) {
  match exit {
    :q => game.type_text("q")
    :ctrl_c => game.type_text(ctrl_c)
    :terminate => game.signal(:term)
    :hang_up => game.signal(:hup)
  }

  expect game.wait_for_exit(1s) == if reason is none { exit.status } else { exit.unsaved_status }
  expect parting_words(game)
    == if reason is some(why) { "d/save: couldn't save your latest changes: {why}" } else { "" }
}

fn remove(path: Path) { main_host().run_function(() => io.remove_tree(path)) }

fn point(link: Path, target: Path) {
  main_host().run_function(() => {
    io.remove(link)
    file_details.make_symlink(target, link)
  })
}

fn restore_d_from_a_copy() {
  save = read_file("d/save")
  remove("d")
  write_file("d/save.lock", "")
  if save is some(text) { write_file("d/save", text) }
}

test "a game that has lost its lock doesn't wipe out a second game's win" with scenarios {
  loss = each(0..3)
  on_a_machine(() => {
    first = game_in_d("+")
    match loss {
      0 => {
        remove("d")
        expect play(first, "+").contains("Not saved")
      }
      1 => remove("d/save.lock")
      else => restore_d_from_a_copy()
    }

    quit(game_in_d("s{monday_solution}e"))
    expect play(first, "+").contains("Not saved")
    leave(first, :q, changed)
    expect_a_star_on_restart()
  })
}

test "a save that's copied in is left alone, until the game's own is put back" with scenarios {
  on_a_machine(() => {
    game = game_in_d("+")
    kept = read_file("d/save") else panic("it didn't save")
    write_file("d/save", starred_save())
    expect play(game, "+").contains("Not saved") and read_file("d/save") == starred_save()

    write_file("d/save", kept)
    expect play(game, "+") == screen_after("+++")
    quit(game)
    expect play(start_game(in_d), "").contains("< 25 cm")
  })
}

test "a save that's copied in is no obstacle if it's just what's being saved" with scenarios {
  on_a_machine(() => {
    game = start_game("--save a/b/save")
    _ = play(game, "\r+")
    expect read_file("a/b/save") == save_after("+")
    write_file("a/b/save", save_after("++"))
    expect not play(game, "+").contains("Not saved")
    quit(game)
    expect play(start_game("--save a/b/save"), "").contains("< 15 cm")
  })
}

test "once a save that was copied in is moved away, q saves the open game" with scenarios {
  on_a_machine(() => {
    game = game_in_d("+")
    write_file("d/save", starred_save())
    expect play(game, "+").contains("Not saved")
    main_host().run_function(() => io.rename("d/save", "d/other"))
    quit(game)
    expect play(start_game(in_d), "").contains("< 15 cm")
  })
}

test "a link that's pointed at another save doesn't lead the game to overwrite it" with scenarios {
  is_folder = each(true, false)
  on_a_machine(() => {
    main_host().run_function(() => io.make_folders(if is_folder { "one" } else { "d" }))
    write_file("two/save", starred_save())
    if is_folder { point("d", "one") } else { point("d/save", "../mine") }
    game = game_in_d("+")

    if is_folder { point("d", "two") } else { point("d/save", "../two/save") }
    expect play(game, "+").contains("Not saved")
    leave(game, :q, changed)
    expect read_file("two/save") == starred_save()
  })
}

test "a save that's copied in before a new game's first change is left alone" with scenarios {
  is_changed = each(true, false)
  on_a_machine(() => {
    game = game_in_d("")
    write_file("d/save", starred_save())
    if is_changed {
      expect play(game, "+").contains("Not saved")
      leave(game, :q, changed)
    } else {
      quit(game)
    }

    expect_a_star_on_restart()
  })
}

test "a save that was removed is written again as the game ends" with scenarios {
  (exit, is_resumed) = (each(Exit.all), each(false, true))
  on_a_machine(() => {
    if is_resumed { write_file("d/save", starred_save()) }
    game = game_in_d(if is_resumed { "" } else { "{monday_solution}e" })
    remove("d/save")
    leave(game, exit, none)
    expect_a_star_on_restart()
  })
}

test "a game that ends with its folder gone, or another save in place, says so" with scenarios {
  (exit, other): (Exit, Text?) = (each(Exit.all), each(none, save_after("n")))
  on_a_machine(() => {
    game = game_in_d("{monday_solution}e")
    if other is some(text) { write_file("d/save", text) } else { remove("d") }
    leave(game, exit, if other is none { "no such file or folder" } else { changed })
    expect read_file("d/save") == other
  })
}

test "a game that's already in its file ends without writing, even on a full disk" with scenarios {
  reformatted = starred_save().replace(",", ",\r\n")
  on_a_machine(() => {
    write_file("d/save", reformatted)
    game = game_in_d("")
    set_disk_fault(:full, optional: true)
    leave(game, :q, none)
    expect read_file("d/save") == reformatted
  })
}

// What may happen to d while games are open. `copy_in` picks one of the things that the save has
// held so far, or a stranger's save, or junk.
type Meddling =
  | remove_save
  | remove_lock
  | remove_folder
  | restore_folder
  | swap_folder
  | make_save_a_link
  | copy_in(u8)

fn meddle(meddling: Meddling, copies: [Text]) {
  match meddling {
    :remove_save => remove("d/save")
    :remove_lock => remove("d/save.lock")
    :remove_folder => remove("d")
    :restore_folder => restore_d_from_a_copy()
    :swap_folder => main_host().run_function(() => {
      for folder in ["d", "other"] { io.make_folders("./{folder}") }
      _ = io.swap("d", "other")
    })
    :make_save_a_link => if has_folder() { point("d/save", "../elsewhere") }
    :copy_in(choice) => if has_folder() {
      main_host().run_function(() => io.save("d/save", copies[choice % copies.size]))
    }
  }
}

// Unlike `read_file`, this follows a link.
fn read_save() -> Text? {
  main_host()
    .run_function(() => io.read_text("d/save") catch io.Error { reason: :missing, .. } { none })
}

fn has_folder() -> Bool { main_host().run_function(() => io.exists("d")) }

// An open game, beside the same game with no disk. `own` is what it last read or wrote.
type Watched { game: HostProcess, player: Player, own: Text?, is_changed: Bool = false }

// Returns none if the game is refused.
fn Watched.start() -> Watched? {
  found = read_save()
  game = start_game(in_d)
  expect read_save() == found
  if game.exit_code() is not none { return none }

  var player = Player.new()
  if found is some(text) {
    player.app = App.resume(progress.decode(text))
  } else {
    _ = play(game, "\r")
  }

  Watched { game, player, own: found }
}

fn Watched.latest(self) -> Text { progress.encode(@player.app.progress()) }

// Nothing of anyone else's would be lost.
fn Watched.may_save_over(self, found: Text?) -> Bool {
  has_folder() and (found is none or found == @own or found == @latest())
}

fn Watched.change(edit self, key: Str) {
  found = read_save()
  _ = @player.press(key)
  @is_changed = true
  @player.is_saved = @may_save_over(found)
  if @player.is_saved { @own = @latest() }

  expect play(@game, key) == @player.look().text()
  expect read_save() == if @player.is_saved { @own } else { found }
}

// The next start finds all that this game had, unless it says otherwise or had nothing.
fn Watched.leave(self, exit: Exit) {
  found = read_save()
  has_progress = @is_changed or @own is not none
  is_saved = has_progress and @may_save_over(found)
  reason: Text = if has_folder() { changed } else { "no such file or folder" }
  leave(@game, exit, if has_progress and not is_saved { reason } else { none })
  expect read_save() == if is_saved { @latest() } else { found }
}

type Seat = Size where it < 2

type Step =
  | open(Seat)
  | turn_dial(Seat)
  | turn_day(Seat)
  | leave(Seat, Exit)
  | kill(Seat)
  | meddle(Meddling)

type Steps = List<Step> where it.size <= 12

// Takes the steps with a game open, and then quits any that still are.
fn watch(steps: [Step]) {
  on_a_machine(() => {
    var seats: List<Watched?> = [Watched.start(), none]
    var copies: List<Text> = [starred_save(), "", "junk"]
    for step in steps + [Step.leave(0, :q), Step.leave(1, :q)] {
      match step {
        :open(seat) => if seats[seat] is none { seats[seat] = Watched.start() }
        :turn_dial(seat) => if edit seats[seat] is some(watched) { watched.change("+") }
        :turn_day(seat) => if edit seats[seat] is some(watched) { watched.change("n") }
        :leave(seat, exit) => if seats[seat].take() is some(watched) { watched.leave(exit) }
        :kill(seat) => if seats[seat].take() is some(watched) { watched.game.signal(:kill) }
        :meddle(meddling) => meddle(meddling, copies)
      }

      if read_save() is some(text) { copies.push_unique(text) }
    }
  })
}

test "whatever happens to the save, two games write over only their own" (steps: Steps)
    with scenarios {
  watch(steps + [Step.turn_dial(0), Step.turn_dial(1)])
}

test "whatever has happened to the save, a game that ends is in it or says so" (steps: Steps)
    with scenarios {
  watch([Step.turn_dial(0)] + steps)
}

test "whatever fails as a game writes its save again, it exits with 0 only if that lasts"
    with scenarios {
  on_a_machine(() => {
    game = game_in_d("{monday_solution}e")
    remove("d/save")
    status = simulate(() => {
      game.type_text("q")
      game.wait_for_exit(1m)
    })

    scenarios.power_loss()
    if status == 0 { expect_a_star_on_restart() }
  })
}

test "of two games that save at once, one is saved and the other says that it isn't"
    with scenarios {
  operation = each(1..=60)
  on_a_machine(() => {
    first = game_in_d("+")
    remove("d/save.lock")
    second = game_in_d("")
    (_, interruption) =
      sim.pause_at_file_operation(operation, 1m, () => play(first, "+"), _ => { play(second, "n") })

    if operation == 60 { expect interruption is none }  // So no operation was left out.
    if interruption is none { _ = play(second, "n") }

    wait(5s)
    is_first_saved = not play(first, "").contains("Not saved")
    expect play(second, "").contains("Not saved") == is_first_saved
    expect read_file("d/save") == save_after(if is_first_saved { "++" } else { "+n" })
  })
}

test "a save that's copied in while a game waits for a slow disk is left alone" with scenarios {
  saved: Text? = each(none, save_after("+"))
  is_starting = each(true, false)
  on_a_machine(() => {
    if saved is some(text) { write_file("d/save", text) }
    open_game: HostProcess? = if is_starting { none } else { game_in_d("") }
    set_disk_fault(:slow(2s))
    if open_game is some(game) {
      game.type_text("+")
    } else {
      _ = start_command(in_d, has_terminal: true)
    }

    // The game has written what it means to put in place, and is waiting for that to be synced.
    expect becomes_true(1m, has_a_draft)
    main_host().edit_disk(disk => disk.write_file("d/save", starred_save()))
    wait(1m)
    expect read_file("d/save") == starred_save()
  })
}

fn has_a_draft() -> Bool {
  main_host().edit_disk(disk => disk.files.any((name, bytes) => {
    name.contains("d/.save") and not bytes.is_empty()
  }))
}

test "a folder, a pipe or a huge file in the save's place is left alone" with scenarios {
  (kind, is_changed) = (each(0..3), each(true, false))
  on_a_machine(() => {
    game = game_in_d("+")
    remove("d/save")
    match kind {
      0 => write_file("d/save/inside", "")
      1 => main_host().run_function(() => file_details.make_pipe("d/save", 0o600))
      else => write_file("d/save", " ".repeat(2 << 20))
    }

    before = main_host().run_function(() => io.stat("d/save"))
    if is_changed { expect play(game, "+").contains("Not saved") }
    leave(game, :q, changed)
    expect main_host().run_function(() => io.stat("d/save")) == before
  })
}

test "whatever fails in a save, the game doesn't take what it wrote for another's" with scenarios {
  keys: Text = each("", "+")
  on_a_machine(() => {
    game = game_in_d(keys)
    simulate(except: [:crash, :power_loss], () => _ = play(game, "+"))
    wait(1m)

    // A panic takes back its key, so the dial may or may not have turned.
    expect play(game, "sn") == screen_after("n") and read_file("d/save") == save_after("n")
  })
}

test "a signal at any point of a save loses nothing, and nothing is said" with scenarios {
  operation = each(1..=60)
  on_a_machine(() => {
    game = game_in_d("+")
    (_, interruption) = sim.pause_at_file_operation(
      operation,
      1m,
      () => play(game, "+"),
      _ => {
        game.signal(:term)
        wait(1ms)
      },
    )

    if operation == 60 { expect interruption is none }  // So no operation was left out.
    if interruption is none { game.signal(:term) }
    expect game.wait_for_exit(1s) == 143 and parting_words(game) == ""
    expect read_file("d/save") == save_after("++")
  })
}

fn expect_a_new_game() {
  expect read_file("d/save") is none
  expect play(start_game(in_d), "").contains("Press Enter to play")
}

test "a new game that's killed as it starts leaves no save, so the next opens on the help"
    with scenarios {
  delay = 500ms * each(1..=20)
  on_a_machine(() => {
    set_disk_fault(:slow(1s))  // This draws out a start that would take a few milliseconds.
    game = start_command(in_d, has_terminal: true)
    wait(delay)
    game.signal(:kill)
    set_disk_fault(:ok)
    wait(5s)
    expect_a_new_game()
  })
}

// Starts a new game, looks around in it without changing anything, and quits.
fn visit() {
  game = start_game(in_d)
  game.type_text("\r  b{right}ut?q")
  _ = game.wait_for_exit(1m)
}

test "at no moment before the first change is there a save" with scenarios {
  operation = each(1..=80)
  on_a_machine(() => {
    (_, has_save) =
      sim.pause_at_file_operation(operation, 1m, visit, _ => read_file("d/save") is not none)
    if operation == 80 { expect has_save is none }  // So no operation was left out.
    expect has_save != true and read_file("d/save") is none
  })
}

test "whatever fails before the first change, the next game is a new one" with scenarios {
  on_a_machine(() => {
    simulate(visit)
    scenarios.power_loss()
    expect_a_new_game()
  })
}
