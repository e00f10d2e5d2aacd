// What's kept from one sitting to the next.
import file_details
import sim
import server/scenarios { main_host, read_file, read_file_bytes, wait, write_file }
import ../helpers/games { Ending, Game, on_a_machine, save_after, usual_file }
import ../helpers/keys { monday_solution, sunday_solution }
import ../helpers/playing { screen_after }

test "the day, the lines and the wins outlast the game, however it ends" with scenarios {
  ending = each(Ending.all)
  on_a_machine(() => {
    first = Game.after("", usual_file)
    expect first.press("{sunday_solution}e").contains("131¢ goal")
    last_screen = first.press("snn+")
    first.end(ending)

    wait(1s)
    game = Game.start(usual_file)
    expect game.screen() == last_screen and game.press("u") == last_screen
    for text in ["Tuesday", "< 10 g", "MTWTFS★"] { expect last_screen.contains(text) }
    expect game.press("pp").contains("A Magnet") and game.press("te").contains("131¢ goal")
  })
}

test "a line is kept, but not its step, and a morning that didn't end wins nothing" with scenarios {
  on_a_machine(() => {
    first = Game.after("")
    expect first.press("{monday_solution}{" ".repeat(11)}").contains("step 11 ")
    game = first.restart()
    expect game.screen() == screen_after("{monday_solution}np")
    expect game.press("s") == screen_after("") and game.press("t") == screen_after("")
    expect game.press("ue").contains("★TWTFSS")
  })
}

test "the line that y sets out is saved" with scenarios {
  on_a_machine(() => {
    first = Game.after("")
    expect first.press("y") == screen_after("y")
    game = first.restart()
    expect game.screen() == screen_after("y") and game.press("e").contains(" 12¢ goal")
  })
}

test "a win by a running belt is saved with no key" with scenarios {
  on_a_machine(() => {
    first = Game.after("")
    _ = first.press("{monday_solution}\r")
    wait(5s)
    first.end(:kill)
    expect Game.start().screen().contains("★TWTFSS")
  })
}

test "the dial of a machine that's off the belt is kept" with scenarios {
  on_a_machine(() => {
    first = Game.after("")
    _ = first.press("+x")
    game = first.restart()
    expect game.screen().contains("Pad A is empty")
    expect game.press("1").contains("A Sieve drops what is under 10 cm")
    expect game.press("nxpu").contains("Pad A is empty")
      and game.press("n").contains("Pad A is empty")
  })
}

test "a signal at any point of a save loses nothing, and nothing is said" with scenarios {
  operation = each(1..=60)
  on_a_machine(() => {
    game = Game.after("+")
    (_, interruption) = sim.pause_at_file_operation(
      operation,
      1m,
      () => game.press("+"),
      _ => {
        game.process.signal(:term)
        wait(1ms)
      },
    )

    if operation == 60 { expect interruption is none }  // So no operation was left out.
    if interruption is none { game.process.signal(:term) }
    expect game.process.wait_for_exit(1s) == 143 and game.parting_words() == ""
    expect read_file("d/save") == save_after("++")
  })
}

test "a save keeps its mode" with scenarios {
  on_a_machine(() => {
    Game.after("++").end(:q)
    main_host().run_function(() => file_details.chmod("d/save", 0o640))
    Game.after("+").end(:q)
    expect main_host().run_function(() => file_details.metadata("d/save", true)?.mode) == 0o640
    expect Game.start().screen().contains("< 25 cm")
  })
}

test "a save with an editor's byte-order mark and newline opens, and stays until a change"
    with scenarios {
  on_a_machine(() => {
    Game.after("+++").end(:q)
    edited = "\u{feff}{read_file("d/save") else panic("it didn't save")}\n"
    write_file("d/save", edited)

    game = Game.start()
    expect game.screen().contains("< 25 cm")
    game.end(:q)
    expect read_file_bytes("d/save") == edited.bytes

    screen = Game.start().press("+")
    expect screen.contains("< 3 cm") and not screen.contains("Not saved")
  })
}
