// These tests run whole games as processes, on a simulated machine whose disk outlasts them.
import sim
import server/scenarios {
  becomes_true, main_host, read_file, read_file_bytes, set_disk_fault, start_command, wait,
  write_file,
}
import ./helpers/games {
  Ending, Game, OrderlyEnding, changed_by_another, expect_a_star_on_restart, on_a_machine,
  orderly_endings, point, remove, restore_d_from_a_copy, save_after, starred_save, usual_file,
}
import ./helpers/keys { monday_solution, right, sunday_solution }
import ./helpers/playing { Player, screen_after }
import ./main

// The message is all that reaches the terminal, so the game never took the screen.
fn expect_refusal(file: Str, reason: Str) {
  game = Game.start(file)
  expect game.process.exit_code() == 1
  expect game.process.terminal_output().trim()
    == "sorting-belt: {file}: {reason}. To use another file, pass --save FILE."
}

test "a saved game is found by --save, then under XDG_STATE_HOME, and then at home" with scenarios {
  (variable, file, day): (Text, Text, Text) = each(
    ("XDG_STATE_HOME=/state", "mine", "Thursday"),
    ("XDG_STATE_HOME=/state", usual_file, "Wednesday"),
    ("XDG_STATE_HOME=", usual_file, "Tuesday"),
    ("OTHER=1", usual_file, "Tuesday"),
  )

  scenarios.run(main.main, autostart: false, settings: ["HOME=/home/ann", variable], () => {
    write_file(usual_file, save_after("n"))
    write_file("/state/sorting-belt/save", save_after("nn"))
    write_file("mine", save_after("nnn"))
    expect Game.start(file).screen().starts_with(" {day}: ")
  })
}

test "a game in which nothing was changed leaves no save, so the next is new too" with scenarios {
  on_a_machine(() => {
    for _ in 0..2 {
      game = Game.start(usual_file)
      expect game.screen().contains("Press Enter to play")
      _ = game.press("\r  {right}")
      game.end(:q)
      expect read_file(usual_file) is none
    }
  })
}

test "--help and a wrong command line make no save, lock or folder" with scenarios {
  (arguments, status, words): (Text, Int, Text) = each(
    ("--help", 0, "--save FILE"),
    ("--bogus", 2, "unknown option --bogus"),
    ("--save", 2, "--save needs a value"),
    ("extra", 2, "it doesn't take any operands"),
  )

  on_a_machine(() => {
    before = names_on_disk()
    command = start_command(arguments, has_terminal: true)
    expect command.wait_for_exit(1s) == status and command.terminal_output().contains(words)
    expect names_on_disk() == before
  })
}

fn names_on_disk() -> List<Text> {
  main_host().edit_disk(disk => disk.files.keys() + disk.folders.keys())
}

test "a save keeps its mode" with scenarios {
  on_a_machine(() => {
    Game.after("++").end(:q)
    main_host().run_function(() => file_details.chmod("d/save", 0o640))
    Game.after("+").end(:q)
    expect main_host().run_function(() => file_details.metadata("d/save", true)?.mode) == 0o640
    expect Game.start().screen().contains("< 25 cm")
  })
}

test "a save with an editor's byte-order mark and newline opens, and stays until a change"
    with scenarios {
  on_a_machine(() => {
    Game.after("+++").end(:q)
    edited = "\u{feff}{read_file("d/save") else panic("it didn't save")}\n"
    write_file("d/save", edited)

    game = Game.start()
    expect game.screen().contains("< 25 cm")
    game.end(:q)
    expect read_file_bytes("d/save") == edited.bytes

    screen = Game.start().press("+")
    expect screen.contains("< 3 cm") and not screen.contains("Not saved")
  })
}

test "a bad file is refused, and left as it was" with scenarios {
  real = save_after("")
  impossible = "it has a line that no player could have set out"
  (contents, reason): (Text, Text) = each(
    ("", "it's empty"),
    ("hello", "it isn't a saved game"),
    (real[..real.size / 2], "it's cut short or damaged"),
    (real.replace(`"pads":[0,1],`, `"pads":[0,0],`), impossible),
    (real.replace(`[{"sieve":5},`, `[{"sieve":7},`), impossible),
    (real.replace(`"day":0`, `"day":7`), "its days aren't the game's"),
    (real + " ".repeat(1 << 20), "it isn't a saved game"),
  )

  on_a_machine(() => {
    write_file(usual_file, contents)
    expect_refusal(usual_file, reason)
    expect read_file(usual_file) == contents
  })
}

test "a folder, a device and a file that can't be read are refused" with scenarios {
  on_a_machine(() => {
    write_file("games/mine", save_after(""))
    expect_refusal("games", "it isn't a saved game")
    expect_refusal("/dev/null", "it isn't a saved game")
    main_host().run_function(() => file_details.chmod("games/mine", 0o200))
    expect_refusal("games/mine", "can't read it: access is denied")
  })
}

test "the game refuses to start where it can't save" with scenarios {
  contents: Text? = each(none, save_after("+"))
  on_a_machine(() => {
    if contents is some(text) { write_file("mine", text) }
    main_host().edit_disk(disk => disk.free_bytes = 0)
    expect_refusal("mine", "can't save there: mine: the disk is full")
    expect read_file("mine") == contents
  })
}

test "a file that's in use is refused by any name, until that game has ended" with scenarios {
  ending: Ending = each(:kill, :q)
  on_a_machine(() => {
    main_host().run_function(() => file_details.make_symlink("games/mine", "link"))
    first = Game.start("games/mine")
    expect_refusal("games/mine", "another game is using it")
    expect_refusal("link", "another game is using it")
    Game.start("games/yours").end(:q)
    expect first.press("\r+") == screen_after("+") and read_file("games/mine") == save_after("+")

    first.end(ending)
    expect Game.start("link").press("+") == screen_after("++")
    expect read_file("games/mine") == save_after("++")
  })
}

test "of several games that start at once, just one gets the file" with scenarios {
  on_a_machine(() => {
    games = List.filled_by(3, _ => Game.launch(usual_file))
    wait(1s)
    expect games.count(game => game.process.exit_code() is none) == 1
    expect games.count(game => game.process.terminal_output().contains("another game is using it"))
      == 2
  })
}

test "a line is kept, but not its step, and a morning that didn't end wins nothing" with scenarios {
  on_a_machine(() => {
    first = Game.after("")
    expect first.press("{monday_solution}{" ".repeat(11)}").contains("step 11 ")
    game = first.restart()
    expect game.screen() == screen_after("{monday_solution}np")
    expect game.press("s") == screen_after("") and game.press("t") == screen_after("")
    expect game.press("ue").contains("★TWTFSS")
  })
}

test "the day, the lines and the wins outlast the game, however it ends" with scenarios {
  ending = each(Ending.all)
  on_a_machine(() => {
    first = Game.after("", usual_file)
    expect first.press("{sunday_solution}e").contains("131¢ goal")
    last_screen = first.press("snn+")
    first.end(ending)

    wait(1s)
    game = Game.start(usual_file)
    expect game.screen() == last_screen and game.press("u") == last_screen
    for text in ["Tuesday", "< 10 g", "MTWTFS★"] { expect last_screen.contains(text) }
    expect game.press("pp").contains("A Magnet") and game.press("te").contains("131¢ goal")
  })
}

test "the line that y sets out is saved" with scenarios {
  on_a_machine(() => {
    first = Game.after("")
    expect first.press("y") == screen_after("y")
    game = first.restart()
    expect game.screen() == screen_after("y") and game.press("e").contains(" 12¢ goal")
  })
}

test "a win by a running belt is saved with no key" with scenarios {
  on_a_machine(() => {
    first = Game.after("")
    _ = first.press("{monday_solution}\r")
    wait(5s)
    first.end(:kill)
    expect Game.start().screen().contains("★TWTFSS")
  })
}

test "the dial of a machine that's off the belt is kept" with scenarios {
  on_a_machine(() => {
    first = Game.after("")
    _ = first.press("+x")
    game = first.restart()
    expect game.screen().contains("Pad A is empty")
    expect game.press("1").contains("A Sieve drops what is under 10 cm")
    expect game.press("nxpu").contains("Pad A is empty")
      and game.press("n").contains("Pad A is empty")
  })
}

// The sieve is saved at 10 cm, and is then turned to 15 cm on a full disk.
fn game_that_cannot_save(file: Str = "d/save") -> Game {
  game = Game.after("+", file)
  set_disk_fault(:full)
  screen = game.press("+")
  expect screen.contains("< 15 cm") and screen.contains("Not saved")
  game
}

test "play goes on after a save fails, and the next that works clears the warning" with scenarios {
  (key, turns): (Text, Text) = each(("+", "+++"), ("u", "+"))
  on_a_machine(() => {
    game = game_that_cannot_save()
    expect game.press(" ").contains("Not saved")
    set_disk_fault(:ok)
    expect game.press(key) == screen_after(turns)
    expect game.restart().screen() == screen_after(turns)
  })
}

test "q, Ctrl-C and a signal try once more to save" with scenarios {
  ending = each(orderly_endings)
  on_a_machine(() => {
    game = game_that_cannot_save()
    set_disk_fault(:ok)
    game.end(ending)
    expect Game.start().screen() == screen_after("++")
  })
}

test "if the last try fails too, the game says why once the terminal is back" with scenarios {
  (ending, file): (Ending, Text) = (each(orderly_endings), each("d/save", usual_file))
  on_a_machine(() => {
    game_that_cannot_save(file).end(ending, "the disk is full")
    set_disk_fault(:ok)
    expect Game.start(file).screen() == screen_after("+")
  })
}

test "whatever fails, at most the change under way is lost, and not in silence" with scenarios {
  on_a_machine(() => {
    game = Game.after("+", usual_file)
    var shown = ""
    simulate(() => shown = game.press("+"))
    game.end(:kill)
    game.end(:power_loss)

    again = Game.start(usual_file).screen()
    expect again == screen_after("++")
      or (again == screen_after("+") and shown != screen_after("++"))
  })
}

test "whatever fails as a game starts, its save is left as it was" with scenarios {
  saved = starred_save()
  on_a_machine(() => {
    Game.after("", usual_file).end(:q)
    write_file(usual_file, saved)
    simulate(() => Game.start(usual_file).end(:kill))
    expect read_file(usual_file) == saved
    expect Game.start(usual_file).screen().contains("★TWTFSS")
  })
}

type LockLoss = folder_removed | lock_removed | folder_restored

test "a game that has lost its lock doesn't wipe out a second game's win" with scenarios {
  loss = each(LockLoss.all)
  on_a_machine(() => {
    first = Game.after("+")
    match loss {
      :folder_removed => {
        remove("d")
        expect first.press("+").contains("Not saved")
      }
      :lock_removed => remove("d/save.lock")
      :folder_restored => restore_d_from_a_copy()
    }

    Game.after("s{monday_solution}e").end(:q)
    expect first.press("+").contains("Not saved")
    first.end(:q, changed_by_another)
    expect_a_star_on_restart()
  })
}

test "a save that's copied in is left alone, until the game's own is put back" with scenarios {
  on_a_machine(() => {
    game = Game.after("+")
    kept = read_file("d/save") else panic("it didn't save")
    write_file("d/save", starred_save())
    expect game.press("+").contains("Not saved") and read_file("d/save") == starred_save()

    write_file("d/save", kept)
    expect game.press("+") == screen_after("+++")
    game.end(:q)
    expect Game.start().screen().contains("< 25 cm")
  })
}

test "a save that's copied in is no obstacle if it's just what's being saved" with scenarios {
  on_a_machine(() => {
    game = Game.start("a/b/save")
    _ = game.press("\r+")
    expect read_file("a/b/save") == save_after("+")
    write_file("a/b/save", save_after("++"))
    expect not game.press("+").contains("Not saved")
    game.end(:q)
    expect Game.start("a/b/save").screen().contains("< 15 cm")
  })
}

test "once a save that was copied in is moved away, q saves the open game" with scenarios {
  on_a_machine(() => {
    game = Game.after("+")
    write_file("d/save", starred_save())
    expect game.press("+").contains("Not saved")
    main_host().run_function(() => io.rename("d/save", "d/other"))
    game.end(:q)
    expect Game.start().screen().contains("< 15 cm")
  })
}

test "a link that's pointed at another save doesn't lead the game to overwrite it" with scenarios {
  is_folder = each(true, false)
  on_a_machine(() => {
    main_host().run_function(() => io.make_folders(if is_folder { "one" } else { "d" }))
    write_file("two/save", starred_save())
    if is_folder { point("d", "one") } else { point("d/save", "../mine") }
    game = Game.after("+")

    if is_folder { point("d", "two") } else { point("d/save", "../two/save") }
    expect game.press("+").contains("Not saved")
    game.end(:q, changed_by_another)
    expect read_file("two/save") == starred_save()
  })
}

test "a save that's copied in before a new game's first change is left alone" with scenarios {
  is_changed = each(true, false)
  on_a_machine(() => {
    game = Game.after("")
    write_file("d/save", starred_save())
    if is_changed {
      expect game.press("+").contains("Not saved")
      game.end(:q, changed_by_another)
    } else {
      game.end(:q)
    }

    expect_a_star_on_restart()
  })
}

test "a save that was removed is written again as the game ends" with scenarios {
  (ending, is_resumed) = (each(orderly_endings), each(false, true))
  on_a_machine(() => {
    if is_resumed { write_file("d/save", starred_save()) }
    game = Game.after(if is_resumed { "" } else { "{monday_solution}e" })
    remove("d/save")
    game.end(ending)
    expect_a_star_on_restart()
  })
}

test "a game that ends with its folder gone, or another save in place, says so" with scenarios {
  (ending, other): (Ending, Text?) = (each(orderly_endings), each(none, save_after("n")))
  on_a_machine(() => {
    game = Game.after("{monday_solution}e")
    if other is some(text) { write_file("d/save", text) } else { remove("d") }
    game.end(ending, if other is none { "no such file or folder" } else { changed_by_another })
    expect read_file("d/save") == other
  })
}

test "a game that's already in its file ends without writing, even on a full disk" with scenarios {
  reformatted = starred_save().replace(",", ",\r\n")
  on_a_machine(() => {
    write_file("d/save", reformatted)
    game = Game.after("")
    set_disk_fault(:full, optional: true)
    game.end(:q)
    expect read_file("d/save") == reformatted
  })
}

// What may happen to d while games are open. `copy_in` picks one of the things that the save has
// held so far, or a stranger's save, or junk.
type Meddling =
  | remove_save
  | remove_lock
  | remove_folder
  | restore_folder
  | swap_folder
  | make_save_a_link
  | copy_in(u8)

fn meddle(meddling: Meddling, copies: [Text]) {
  match meddling {
    :remove_save => remove("d/save")
    :remove_lock => remove("d/save.lock")
    :remove_folder => remove("d")
    :restore_folder => restore_d_from_a_copy()
    :swap_folder => main_host().run_function(() => {
      for folder in ["d", "other"] { io.make_folders("./{folder}") }
      _ = io.swap("d", "other")
    })
    :make_save_a_link => if has_folder() { point("d/save", "../elsewhere") }
    :copy_in(choice) => if has_folder() {
      main_host().run_function(() => io.save("d/save", copies[choice % copies.size]))
    }
  }
}

// Unlike `read_file`, this follows a link.
fn read_save() -> Text? {
  main_host()
    .run_function(() => io.read_text("d/save") catch io.Error { reason: :missing, .. } { none })
}

fn has_folder() -> Bool { main_host().run_function(() => io.exists("d")) }

// An open game, beside the same game with no disk. `own` is what it last read or wrote.
type Watched { game: Game, player: Player, own: Text?, is_changed: Bool = false }

// Returns none if the game is refused.
fn Watched.start() -> Watched? {
  found = read_save()
  game = Game.start()
  expect read_save() == found
  if game.process.exit_code() is not none { return none }

  var player = Player.new()
  if found is some(text) {
    player.app = App.resume(progress.decode(text))
  } else {
    _ = game.press("\r")
  }

  Watched { game, player, own: found }
}

fn Watched.latest(self) -> Text { progress.encode(@player.app.progress()) }

// Nothing of anyone else's would be lost.
fn Watched.may_save_over(self, found: Text?) -> Bool {
  has_folder() and (found is none or found == @own or found == @latest())
}

fn Watched.change(edit self, key: Str) {
  found = read_save()
  _ = @player.press(key)
  @is_changed = true
  @player.is_saved = @may_save_over(found)
  if @player.is_saved { @own = @latest() }

  expect @game.press(key) == @player.look().text()
  expect read_save() == if @player.is_saved { @own } else { found }
}

// The next start finds all that this game had, unless it says otherwise or had nothing.
fn Watched.end(self, ending: OrderlyEnding) {
  found = read_save()
  has_progress = @is_changed or @own is not none
  is_saved = has_progress and @may_save_over(found)
  reason: Text = if has_folder() { changed_by_another } else { "no such file or folder" }
  @game.end(ending, if has_progress and not is_saved { reason } else { none })
  expect read_save() == if is_saved { @latest() } else { found }
}

type Seat = Size where it < 2

type Step =
  | open(Seat)
  | turn_dial(Seat)
  | turn_day(Seat)
  | end(Seat, OrderlyEnding)
  | kill(Seat)
  | meddle(Meddling)

type Steps = List<Step> where it.size <= 12

// Takes the steps with a game open, and then quits any that still are.
fn watch(steps: [Step]) {
  on_a_machine(() => {
    var seats: List<Watched?> = [Watched.start(), none]
    var copies: List<Text> = [starred_save(), "", "junk"]
    for step in steps + [Step.end(0, :q), Step.end(1, :q)] {
      match step {
        :open(seat) => if seats[seat] is none { seats[seat] = Watched.start() }
        :turn_dial(seat) => if edit seats[seat] is some(watched) { watched.change("+") }
        :turn_day(seat) => if edit seats[seat] is some(watched) { watched.change("n") }
        :end(seat, ending) => if seats[seat].take() is some(watched) { watched.end(ending) }
        :kill(seat) => if seats[seat].take() is some(watched) { watched.game.end(:kill) }
        :meddle(meddling) => meddle(meddling, copies)
      }

      if read_save() is some(text) { copies.push_unique(text) }
    }
  })
}

test "whatever happens to the save, two games write over only their own" (steps: Steps)
    with scenarios {
  watch(steps + [Step.turn_dial(0), Step.turn_dial(1)])
}

test "whatever has happened to the save, a game that ends is in it or says so" (steps: Steps)
    with scenarios {
  watch([Step.turn_dial(0)] + steps)
}

test "whatever fails as a game writes its save again, it exits with 0 only if that lasts"
    with scenarios {
  on_a_machine(() => {
    game = Game.after("{monday_solution}e")
    remove("d/save")
    status = simulate(() => {
      game.process.type_text("q")
      game.process.wait_for_exit(1m)
    })

    game.end(:power_loss)
    if status == 0 { expect_a_star_on_restart() }
  })
}

test "of two games that save at once, one is saved and the other says that it isn't"
    with scenarios {
  operation = each(1..=60)
  on_a_machine(() => {
    first = Game.after("+")
    remove("d/save.lock")
    second = Game.after("")
    (_, interruption) =
      sim.pause_at_file_operation(operation, 1m, () => first.press("+"), _ => { second.press("n") })

    if operation == 60 { expect interruption is none }  // So no operation was left out.
    if interruption is none { _ = second.press("n") }

    wait(5s)
    is_first_saved = not first.screen().contains("Not saved")
    expect second.screen().contains("Not saved") == is_first_saved
    expect read_file("d/save") == save_after(if is_first_saved { "++" } else { "+n" })
  })
}

test "a save that's copied in while a game waits for a slow disk is left alone" with scenarios {
  saved: Text? = each(none, save_after("+"))
  is_starting = each(true, false)
  on_a_machine(() => {
    if saved is some(text) { write_file("d/save", text) }
    open_game: Game? = if is_starting { none } else { Game.after("") }
    set_disk_fault(:slow(2s))
    if open_game is some(game) { game.process.type_text("+") } else { _ = Game.launch() }

    // The game has written what it means to put in place, and is waiting for that to be synced.
    expect becomes_true(1m, has_a_draft)
    main_host().edit_disk(disk => disk.write_file("d/save", starred_save()))
    wait(1m)
    expect read_file("d/save") == starred_save()
  })
}

fn has_a_draft() -> Bool {
  main_host().edit_disk(disk => disk.files.any((name, bytes) => {
    name.contains("d/.save") and not bytes.is_empty()
  }))
}

type Obstacle = folder | pipe | huge_file

test "a folder, a pipe or a huge file in the save's place is left alone" with scenarios {
  (obstacle, is_changed) = (each(Obstacle.all), each(true, false))
  on_a_machine(() => {
    game = Game.after("+")
    remove("d/save")
    match obstacle {
      :folder => write_file("d/save/inside", "")
      :pipe => main_host().run_function(() => file_details.make_pipe("d/save", 0o600))
      :huge_file => write_file("d/save", " ".repeat(2 << 20))
    }

    before = main_host().run_function(() => io.stat("d/save"))
    if is_changed { expect game.press("+").contains("Not saved") }
    game.end(:q, changed_by_another)
    expect main_host().run_function(() => io.stat("d/save")) == before
  })
}

test "whatever fails in a save, the game doesn't take what it wrote for another's" with scenarios {
  keys: Text = each("", "+")
  on_a_machine(() => {
    game = Game.after(keys)
    simulate(except: [:crash, :power_loss], () => _ = game.press("+"))
    wait(1m)

    // A panic takes back its key, so the dial may or may not have turned.
    expect game.press("sn") == screen_after("n") and read_file("d/save") == save_after("n")
  })
}

test "a signal at any point of a save loses nothing, and nothing is said" with scenarios {
  operation = each(1..=60)
  on_a_machine(() => {
    game = Game.after("+")
    (_, interruption) = sim.pause_at_file_operation(
      operation,
      1m,
      () => game.press("+"),
      _ => {
        game.process.signal(:term)
        wait(1ms)
      },
    )

    if operation == 60 { expect interruption is none }  // So no operation was left out.
    if interruption is none { game.process.signal(:term) }
    expect game.process.wait_for_exit(1s) == 143 and game.parting_words() == ""
    expect read_file("d/save") == save_after("++")
  })
}

fn expect_a_new_game() {
  expect read_file("d/save") is none
  expect Game.start().screen().contains("Press Enter to play")
}

test "a new game that's killed as it starts leaves no save, so the next opens on the help"
    with scenarios {
  delay = 500ms * each(1..=20)
  on_a_machine(() => {
    set_disk_fault(:slow(1s))  // This draws out a start that would take a few milliseconds.
    game = Game.launch()
    wait(delay)
    game.end(:kill)
    set_disk_fault(:ok)
    wait(5s)
    expect_a_new_game()
  })
}

// Starts a new game, looks around in it without changing anything, and quits.
fn visit() {
  game = Game.start()
  game.process.type_text("\r  b{right}ut?q")
  _ = game.process.wait_for_exit(1m)
}

test "at no moment before the first change is there a save" with scenarios {
  operation = each(1..=80)
  on_a_machine(() => {
    (_, has_save) =
      sim.pause_at_file_operation(operation, 1m, visit, _ => read_file("d/save") is not none)
    if operation == 80 { expect has_save is none }  // So no operation was left out.
    expect has_save != true and read_file("d/save") is none
  })
}

test "whatever fails before the first change, the next game is a new one" with scenarios {
  on_a_machine(() => {
    simulate(visit)
    scenarios.power_loss()
    expect_a_new_game()
  })
}
