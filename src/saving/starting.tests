// Where a game looks for its save, and what stops it from starting.
import file_details
import server/scenarios { main_host, read_file, start_command, wait, write_file }
import ../helpers/games { Ending, Game, on_a_machine, save_after, starred_save, usual_file }
import ../helpers/playing { screen_after }
import ../main

// The message is all that reaches the terminal, so the game never took the screen.
fn expect_refusal(file: Str, reason: Str) {
  game = Game.start(file)
  expect game.process.exit_code() == 1
  expect game.process.terminal_output().trim()
    == "sorting-belt: {file}: {reason}. To use another file, pass --save FILE."
}

fn names_on_disk() -> List<Text> {
  main_host().edit_disk(disk => disk.files.keys() + disk.folders.keys())
}

test "a saved game is found by --save, then under XDG_STATE_HOME, and then at home" with scenarios {
  (variable, file, day): (Text, Text, Text) = each(
    ("XDG_STATE_HOME=/state", "mine", "Thursday"),
    ("XDG_STATE_HOME=/state", usual_file, "Wednesday"),
    ("XDG_STATE_HOME=", usual_file, "Tuesday"),
    ("OTHER=1", usual_file, "Tuesday"),
  )

  scenarios.run(main.main, autostart: false, settings: ["HOME=/home/ann", variable], () => {
    write_file(usual_file, save_after("n"))
    write_file("/state/sorting-belt/save", save_after("nn"))
    write_file("mine", save_after("nnn"))
    expect Game.start(file).screen().starts_with(" {day}: ")
  })
}

test "--help and a wrong command line make no save, lock or folder" with scenarios {
  (arguments, status, words): (Text, Int, Text) = each(
    ("--help", 0, "--save FILE"),
    ("--bogus", 2, "unknown option --bogus"),
    ("--save", 2, "--save needs a value"),
    ("extra", 2, "it doesn't take any operands"),
  )

  on_a_machine(() => {
    before = names_on_disk()
    command = start_command(arguments, has_terminal: true)
    expect command.wait_for_exit(1s) == status and command.terminal_output().contains(words)
    expect names_on_disk() == before
  })
}

test "a bad file is refused, and left as it was" with scenarios {
  real = save_after("")
  impossible = "it has a line that no player could have set out"
  (contents, reason): (Text, Text) = each(
    ("", "it's empty"),
    ("hello", "it isn't a saved game"),
    (real[..real.size / 2], "it's cut short or damaged"),
    (real.replace(`"pads":[0,1],`, `"pads":[0,0],`), impossible),
    (real.replace(`[{"sieve":5},`, `[{"sieve":7},`), impossible),
    (real.replace(`"day":0`, `"day":7`), "its days aren't the game's"),
    (real + " ".repeat(1 << 20), "it isn't a saved game"),
  )

  on_a_machine(() => {
    write_file(usual_file, contents)
    expect_refusal(usual_file, reason)
    expect read_file(usual_file) == contents
  })
}

test "a folder, a device and a file that can't be read are refused" with scenarios {
  on_a_machine(() => {
    write_file("games/mine", save_after(""))
    expect_refusal("games", "it isn't a saved game")
    expect_refusal("/dev/null", "it isn't a saved game")
    main_host().run_function(() => file_details.chmod("games/mine", 0o200))
    expect_refusal("games/mine", "can't read it: access is denied")
  })
}

test "the game refuses to start where it can't save" with scenarios {
  contents: Text? = each(none, save_after("+"))
  on_a_machine(() => {
    if contents is some(text) { write_file("mine", text) }
    main_host().edit_disk(disk => disk.free_bytes = 0)
    expect_refusal("mine", "can't save there: mine: the disk is full")
    expect read_file("mine") == contents
  })
}

test "a file that's in use is refused by any name, until that game has ended" with scenarios {
  ending: Ending = each(:kill, :q)
  on_a_machine(() => {
    main_host().run_function(() => file_details.make_symlink("games/mine", "link"))
    first = Game.start("games/mine")
    expect_refusal("games/mine", "another game is using it")
    expect_refusal("link", "another game is using it")
    Game.start("games/yours").end(:q)
    expect first.press("\r+") == screen_after("+") and read_file("games/mine") == save_after("+")

    first.end(ending)
    expect Game.start("link").press("+") == screen_after("++")
    expect read_file("games/mine") == save_after("++")
  })
}

test "of several games that start at once, just one gets the file" with scenarios {
  on_a_machine(() => {
    games = List.filled_by(3, _ => Game.launch(usual_file))
    wait(1s)
    expect games.count(game => game.process.exit_code() is none) == 1
    expect games.count(game => game.process.terminal_output().contains("another game is using it"))
      == 2
  })
}

test "whatever fails as a game starts, its save is left as it was" with scenarios {
  saved = starred_save()
  on_a_machine(() => {
    Game.after("", usual_file).end(:q)
    write_file(usual_file, saved)
    simulate(() => Game.start(usual_file).end(:kill))
    expect read_file(usual_file) == saved
    expect Game.start(usual_file).screen().contains("★TWTFSS")
  })
}
