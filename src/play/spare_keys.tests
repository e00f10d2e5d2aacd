// The keys that the help doesn't list, which each do what another does.
import ../helpers/keys { delete, down, game_keys, left, right }
import ../helpers/playing { Player, screen_after }

test "the spare keys do what the listed ones do" {
  keys: (Text, Text) = each(
    ("=", "+"),
    (delete, "x"),
    ("? ", "?\r"),
    ("?\x1b", "?\r"),
    ("nef\x1b", "nef\r"),
    ("nefb", "nef{left}"),
    ("nef\x7f", "nef{left}"),
    ("nefb ", "nefb{right}"),
    ("neff", "nef{down}"),
  )

  expect screen_after(keys.0) == screen_after(keys.1)
}

test "Backspace steps back and rewinds a stray when the terminal sends it as Ctrl-H" {
  var player = Player.new()
  expect player.press("   \x08").contains("step 2 ") and player.press("\x7f").contains("step 1 ")
  expect screen_after("ef\x08") == screen_after("efb") and screen_after("efb") != screen_after("ef")
}

test "wherever the player is, each byte for Backspace does just what b does" (choices: List<u8>) {
  var player = Player.new()
  _ = player.press(each("", "  ", "ef"))
  for choice in choices.first_items(12) {
    _ = player.press(game_keys[choice % game_keys.size])
    after = ["b", "\x7f", "\x08"].map(key => {
      var twin = Player { ..Player.new(), app: player.app }
      _ = twin.press(key)
      twin.app
    })

    expect after.all(app => app == after[0])
  }
}
