// Playing and ending a game on a disk that's full or failing.
import server/scenarios { read_file, set_disk_fault, wait, write_file }
import ../helpers/games {
  Ending, Game, expect_a_star_on_restart, on_a_machine, orderly_endings, remove, save_after,
  starred_save, usual_file,
}
import ../helpers/keys { monday_solution }
import ../helpers/playing { screen_after }

// The sieve is saved at 10 cm, and is then turned to 15 cm on a full disk.
fn game_that_cannot_save(file: Str = "d/save") -> Game {
  game = Game.after("+", file)
  set_disk_fault(:full)
  screen = game.press("+")
  expect screen.contains("< 15 cm") and screen.contains("Not saved")
  game
}

test "play goes on after a save fails, and the next that works clears the warning" with scenarios {
  (key, turns): (Text, Text) = each(("+", "+++"), ("u", "+"))
  on_a_machine(() => {
    game = game_that_cannot_save()
    expect game.press(" ").contains("Not saved")
    set_disk_fault(:ok)
    expect game.press(key) == screen_after(turns)
    expect game.restart().screen() == screen_after(turns)
  })
}

test "q, Ctrl-C and a signal try once more to save" with scenarios {
  ending = each(orderly_endings)
  on_a_machine(() => {
    game = game_that_cannot_save()
    set_disk_fault(:ok)
    game.end(ending)
    expect Game.start().screen() == screen_after("++")
  })
}

test "if the last try fails too, the game says why once the terminal is back" with scenarios {
  (ending, file): (Ending, Text) = (each(orderly_endings), each("d/save", usual_file))
  on_a_machine(() => {
    game_that_cannot_save(file).end(ending, "the disk is full")
    set_disk_fault(:ok)
    expect Game.start(file).screen() == screen_after("+")
  })
}

test "a game that's already in its file ends without writing, even on a full disk" with scenarios {
  reformatted = starred_save().replace(",", ",\r\n")
  on_a_machine(() => {
    write_file("d/save", reformatted)
    game = Game.after("")
    set_disk_fault(:full, optional: true)
    game.end(:q)
    expect read_file("d/save") == reformatted
  })
}

test "whatever fails, at most the change under way is lost, and not in silence" with scenarios {
  on_a_machine(() => {
    game = Game.after("+", usual_file)
    var shown = ""
    simulate(() => shown = game.press("+"))
    game.end(:kill)
    game.end(:power_loss)

    again = Game.start(usual_file).screen()
    expect again == screen_after("++")
      or (again == screen_after("+") and shown != screen_after("++"))
  })
}

test "whatever fails in a save, the game doesn't take what it wrote for another's" with scenarios {
  keys: Text = each("", "+")
  on_a_machine(() => {
    game = Game.after(keys)
    simulate(except: [:crash, :power_loss], () => _ = game.press("+"))
    wait(1m)

    // A panic takes back its key, so the dial may or may not have turned.
    expect game.press("sn") == screen_after("n") and read_file("d/save") == save_after("n")
  })
}

test "whatever fails as a game writes its save again, it exits with 0 only if that lasts"
    with scenarios {
  on_a_machine(() => {
    game = Game.after("{monday_solution}e")
    remove("d/save")
    status = simulate(() => {
      game.process.type_text("q")
      game.process.wait_for_exit(1m)
    })

    game.end(:power_loss)
    if status == 0 { expect_a_star_on_restart() }
  })
}
