// Something else changes the save, its lock or its folder while a game is open. These are the plain
// cases, and model.tests mixes them at random.
import file_details
import io
import sim
import server/scenarios { becomes_true, main_host, read_file, set_disk_fault, wait, write_file }
import ../helpers/games {
  Ending, Game, changed_by_another, expect_a_star_on_restart, on_a_machine, orderly_endings, point,
  remove, restore_d_from_a_copy, save_after, starred_save,
}
import ../helpers/keys { monday_solution }
import ../helpers/playing { screen_after }

fn has_a_draft() -> Bool {
  main_host().edit_disk(disk => disk.files.any((name, bytes) => {
    name.contains("d/.save") and not bytes.is_empty()
  }))
}

test "a save that's copied in is left alone, until the game's own is put back" with scenarios {
  on_a_machine(() => {
    game = Game.after("+")
    kept = read_file("d/save") else panic("it didn't save")
    write_file("d/save", starred_save())
    expect game.press("+").contains("Not saved") and read_file("d/save") == starred_save()

    write_file("d/save", kept)
    expect game.press("+") == screen_after("+++")
    game.end(:q)
    expect Game.start().screen().contains("< 25 cm")
  })
}

test "a save that's copied in is no obstacle if it's just what's being saved" with scenarios {
  on_a_machine(() => {
    game = Game.start("a/b/save")
    _ = game.press("\r+")
    expect read_file("a/b/save") == save_after("+")
    write_file("a/b/save", save_after("++"))
    expect not game.press("+").contains("Not saved")
    game.end(:q)
    expect Game.start("a/b/save").screen().contains("< 15 cm")
  })
}

test "once a save that was copied in is moved away, q saves the open game" with scenarios {
  on_a_machine(() => {
    game = Game.after("+")
    write_file("d/save", starred_save())
    expect game.press("+").contains("Not saved")
    main_host().run_function(() => io.rename("d/save", "d/other"))
    game.end(:q)
    expect Game.start().screen().contains("< 15 cm")
  })
}

test "a save that's copied in before a new game's first change is left alone" with scenarios {
  is_changed = each(true, false)
  on_a_machine(() => {
    game = Game.after("")
    write_file("d/save", starred_save())
    if is_changed {
      expect game.press("+").contains("Not saved")
      game.end(:q, changed_by_another)
    } else {
      game.end(:q)
    }

    expect_a_star_on_restart()
  })
}

test "a save that's copied in while a game waits for a slow disk is left alone" with scenarios {
  saved: Text? = each(none, save_after("+"))
  is_starting = each(true, false)
  on_a_machine(() => {
    if saved is some(text) { write_file("d/save", text) }
    open_game: Game? = if is_starting { none } else { Game.after("") }
    set_disk_fault(:slow(2s))
    if open_game is some(game) { game.process.type_text("+") } else { _ = Game.launch() }

    // The game has written what it means to put in place, and is waiting for that to be synced.
    expect becomes_true(1m, has_a_draft)
    main_host().edit_disk(disk => disk.write_file("d/save", starred_save()))
    wait(1m)
    expect read_file("d/save") == starred_save()
  })
}

test "a link that's pointed at another save doesn't lead the game to overwrite it" with scenarios {
  is_folder = each(true, false)
  on_a_machine(() => {
    main_host().run_function(() => io.make_folders(if is_folder { "one" } else { "d" }))
    write_file("two/save", starred_save())
    if is_folder { point("d", "one") } else { point("d/save", "../mine") }
    game = Game.after("+")

    if is_folder { point("d", "two") } else { point("d/save", "../two/save") }
    expect game.press("+").contains("Not saved")
    game.end(:q, changed_by_another)
    expect read_file("two/save") == starred_save()
  })
}

type Obstacle = folder | pipe | huge_file

test "a folder, a pipe or a huge file in the save's place is left alone" with scenarios {
  (obstacle, is_changed) = (each(Obstacle.all), each(true, false))
  on_a_machine(() => {
    game = Game.after("+")
    remove("d/save")
    match obstacle {
      :folder => write_file("d/save/inside", "")
      :pipe => main_host().run_function(() => file_details.make_pipe("d/save", 0o600))
      :huge_file => write_file("d/save", " ".repeat(2 << 20))
    }

    before = main_host().run_function(() => io.stat("d/save"))
    if is_changed { expect game.press("+").contains("Not saved") }
    game.end(:q, changed_by_another)
    expect main_host().run_function(() => io.stat("d/save")) == before
  })
}

test "a save that was removed is written again as the game ends" with scenarios {
  (ending, is_resumed) = (each(orderly_endings), each(false, true))
  on_a_machine(() => {
    if is_resumed { write_file("d/save", starred_save()) }
    game = Game.after(if is_resumed { "" } else { "{monday_solution}e" })
    remove("d/save")
    game.end(ending)
    expect_a_star_on_restart()
  })
}

test "a game that ends with its folder gone, or another save in place, says so" with scenarios {
  (ending, other): (Ending, Text?) = (each(orderly_endings), each(none, save_after("n")))
  on_a_machine(() => {
    game = Game.after("{monday_solution}e")
    if other is some(text) { write_file("d/save", text) } else { remove("d") }
    game.end(ending, if other is none { "no such file or folder" } else { changed_by_another })
    expect read_file("d/save") == other
  })
}

type LockLoss = folder_removed | lock_removed | folder_restored

test "a game that has lost its lock doesn't wipe out a second game's win" with scenarios {
  loss = each(LockLoss.all)
  on_a_machine(() => {
    first = Game.after("+")
    match loss {
      :folder_removed => {
        remove("d")
        expect first.press("+").contains("Not saved")
      }
      :lock_removed => remove("d/save.lock")
      :folder_restored => restore_d_from_a_copy()
    }

    Game.after("s{monday_solution}e").end(:q)
    expect first.press("+").contains("Not saved")
    first.end(:q, changed_by_another)
    expect_a_star_on_restart()
  })
}

test "of two games that save at once, one is saved and the other says that it isn't"
    with scenarios {
  operation = each(1..=60)
  on_a_machine(() => {
    first = Game.after("+")
    remove("d/save.lock")
    second = Game.after("")
    (_, interruption) =
      sim.pause_at_file_operation(operation, 1m, () => first.press("+"), _ => { second.press("n") })

    if operation == 60 { expect interruption is none }  // So no operation was left out.
    if interruption is none { _ = second.press("n") }

    wait(5s)
    is_first_saved = not first.screen().contains("Not saved")
    expect second.screen().contains("Not saved") == is_first_saved
    expect read_file("d/save") == save_after(if is_first_saved { "++" } else { "+n" })
  })
}
