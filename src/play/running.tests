import ../helpers/playing { Player, screen_after }

// Running the belt, and going from day to day.

test "stepping back undoes stepping forward" {
  expect screen_after("    b\x7f") == screen_after("  ")
  expect screen_after("bb") == screen_after("") and screen_after("er") == screen_after("")
}

test "Enter runs the belt, pauses it, and starts a finished morning again" {
  var player = Player.new()
  _ = player.press("\r")
  for _ in 0..3 {
    player.wait_beats(1)
    _ = player.look()
  }

  expect player.press("\r").contains("step 3 ")
  player.wait_beats(4)
  expect player.press("").contains("step 3 ")
  expect player.press("e\r").contains("step 0 ") and player.app.is_running
}

test "a running belt stops when the player steps, changes something or follows a stray" {
  keys: Text = each(" ", "b", "e", "r", "2", "x", "+", "n", "f\r")
  var player = Player.new()
  _ = player.press("ebb\r")
  expect player.app.is_running
  screen = player.press(keys)
  player.wait_beats(2)
  expect player.press("") == screen and not player.app.is_running
}

test "the week goes round, and a day stays as it was left" {
  expect screen_after("p").contains("Sunday")
  expect screen_after("  np") == screen_after("  ")
}

test "wherever the cursor was, another day starts with it on the first pad" {
  var player = Player.with_any_line(0)
  belt = copy player.app.morning().line.belt
  for place in belt.pads.flat_map(pad => [pad.chute, pad.onward]) {
    for (away, back) in [("n", "p"), ("p", "n")] {
      player.go_to(place)
      _ = player.press(away)
      expect player.app.cursor == :pad(0)
      _ = player.press(back)
    }
  }
}
