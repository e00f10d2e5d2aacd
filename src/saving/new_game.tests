// There's no save until the player's first change.
import sim
import server/scenarios { read_file, set_disk_fault, wait }
import ../helpers/games { Game, on_a_machine, usual_file }
import ../helpers/keys { right }

fn expect_a_new_game() {
  expect read_file("d/save") is none
  expect Game.start().screen().contains("Press Enter to play")
}

// Starts a new game, looks around in it without changing anything, and quits.
fn visit() {
  game = Game.start()
  game.process.type_text("\r  b{right}ut?q")
  _ = game.process.wait_for_exit(1m)
}

test "a game in which nothing was changed leaves no save, so the next is new too" with scenarios {
  on_a_machine(() => {
    for _ in 0..2 {
      game = Game.start(usual_file)
      expect game.screen().contains("Press Enter to play")
      _ = game.press("\r  {right}")
      game.end(:q)
      expect read_file(usual_file) is none
    }
  })
}

test "a new game that's killed as it starts leaves no save, so the next opens on the help"
    with scenarios {
  delay = 500ms * each(1..=20)
  on_a_machine(() => {
    set_disk_fault(:slow(1s))  // This draws out a start that would take a few milliseconds.
    game = Game.launch()
    wait(delay)
    game.end(:kill)
    set_disk_fault(:ok)
    wait(5s)
    expect_a_new_game()
  })
}

test "at no moment before the first change is there a save" with scenarios {
  operation = each(1..=80)
  on_a_machine(() => {
    (_, has_save) =
      sim.pause_at_file_operation(operation, 1m, visit, _ => read_file("d/save") is not none)
    if operation == 80 { expect has_save is none }  // So no operation was left out.
    expect has_save != true and read_file("d/save") is none
  })
}

test "whatever fails before the first change, the next game is a new one" with scenarios {
  on_a_machine(() => {
    simulate(visit)
    scenarios.power_loss()
    expect_a_new_game()
  })
}
