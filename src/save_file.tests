// These tests run whole games as processes, on a simulated machine whose disk outlasts them.
import extra/tui { Pane }
import server/scenarios { HostProcess, main_host, read_file, start_command, wait, write_file }
import ./main
import ./playing { Player, right }

const usual_file = "/home/ann/.local/state/sorting-belt/save"

fn on_a_machine(scene: fn()) {
  scenarios.run(main.main, autostart: false, settings: ["HOME=/home/ann"], scene)
}

fn start_game(arguments: Str = "") -> HostProcess {
  game = start_command(arguments, has_terminal: true)
  wait(1s)
  game
}

// Types the keys, and returns what the terminal shows a second later.
fn play(game: HostProcess, keys: Str) -> Text {
  game.type_text(keys)
  wait(1s)
  var pane = Pane.new(80, 24, 0)
  _ = pane.push(game.terminal_output().bytes)
  pane.frame(0).text()
}

fn quit(game: HostProcess) {
  game.type_text("q")
  expect game.wait_for_exit(1s) == 0
}

fn save_after(keys: Str) -> Text {
  var player = Player.new()
  _ = player.press(keys)
  progress.encode(player.app.progress())
}

// The message is all that reaches the terminal, so the game never took the screen.
fn expect_refusal(arguments: Str, file: Str, reason: Str) {
  game = start_game(arguments)
  expect game.exit_code() == 1
  expect game.terminal_output().trim()
    == "sorting-belt: {file}: {reason}. To use another file, pass --save FILE."
}

test "a saved game is found by --save, then under XDG_STATE_HOME, and then at home" with scenarios {
  (variable, arguments, day): (Text, Text, Text) = each(
    ("XDG_STATE_HOME=/state", "--save mine", "Thursday"),
    ("XDG_STATE_HOME=/state", "", "Wednesday"),
    ("XDG_STATE_HOME=", "", "Tuesday"),
    ("OTHER=1", "", "Tuesday"),
  )

  scenarios.run(main.main, autostart: false, settings: ["HOME=/home/ann", variable], () => {
    write_file(usual_file, save_after("n"))
    write_file("/state/sorting-belt/save", save_after("nn"))
    write_file("mine", save_after("nnn"))
    expect play(start_game(arguments), "").starts_with(" {day}: ")
  })
}

test "a game in which nothing was changed leaves no save, so the next is new too" with scenarios {
  on_a_machine(() => {
    for _ in 0..2 {
      game = start_game()
      expect play(game, "").contains("Press Enter to play")
      _ = play(game, "\r  {right}")
      quit(game)
      expect read_file(usual_file) is none
    }
  })
}

test "a bad file is refused, and left as it was" with scenarios {
  real = save_after("")
  impossible = "it has a line that no player could have set out"
  (contents, reason): (Text, Text) = each(
    ("", "it's empty"),
    ("hello", "it isn't a saved game"),
    (real[..real.size / 2], "it's cut short or damaged"),
    (real.replace(`"pads":[0,1],`, `"pads":[0,0],`), impossible),
    (real.replace(`[{"sieve":5},`, `[{"sieve":7},`), impossible),
    (real.replace(`"day":0`, `"day":7`), "its days aren't the game's"),
    (real + " ".repeat(1 << 20), "it isn't a saved game"),
  )

  on_a_machine(() => {
    write_file(usual_file, contents)
    expect_refusal("", usual_file, reason)
    expect read_file(usual_file) == contents
  })
}

test "a folder, a device and a file that can't be read are refused" with scenarios {
  on_a_machine(() => {
    write_file("games/mine", save_after(""))
    expect_refusal("--save games", "games", "it isn't a saved game")
    expect_refusal("--save /dev/null", "/dev/null", "it isn't a saved game")
    main_host().run_function(() => file_details.chmod("games/mine", 0o200))
    expect_refusal("--save games/mine", "games/mine", "can't read it: access is denied")
  })
}

test "the game refuses to start where it can't save" with scenarios {
  contents: Text? = each(none, save_after("+"))
  on_a_machine(() => {
    if contents is some(text) { write_file("mine", text) }
    main_host().edit_disk(disk => disk.free_bytes = 0)
    expect_refusal("--save mine", "mine", "can't save there: mine: the disk is full")
    expect read_file("mine") == contents
  })
}

test "a file that's in use is refused by any name, until that game has ended" with scenarios {
  is_killed = each(true, false)
  on_a_machine(() => {
    main_host().run_function(() => file_details.make_symlink("games/mine", "link"))
    first = start_game("--save games/mine")
    expect_refusal("--save games/mine", "games/mine", "another game is using it")
    expect_refusal("--save link", "link", "another game is using it")
    quit(start_game("--save games/yours"))

    if is_killed { first.signal(:kill) } else { quit(first) }
    quit(start_game("--save link"))
  })
}

test "of several games that start at once, just one gets the file" with scenarios {
  on_a_machine(() => {
    games = List.filled_by(3, _ => start_command("", has_terminal: true))
    wait(1s)
    expect games.count(game => game.exit_code() is none) == 1
    expect games.count(game => game.terminal_output().contains("another game is using it")) == 2
  })
}
