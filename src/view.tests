// The page as a whole, and the window that it's in. What the keys do is tested in play/.
import ./helpers/keys { ctrl_c, delete, down, left, right, up }
import ./helpers/playing { Player, screen_after }

test "the header picks out today" {
  var player = Player.new()
  _ = player.press("nn")
  expect player.screen().cells[0].filter(cell => cell.style.reverse).map(cell => cell.text) == ["W"]
}

test "the bottom row has the keys for following a stray, or else those for the line" {
  var player = Player.new()
  expect player.press("ef").lines()[23].trim()
    == "← rewind  → forward  ↑↓ other strays  Enter mend the line here  q quit"
  expect player.press("\r").lines()[23].trim()
    == "←↑↓→ move  +- dial  Space step  b back  Enter run  f follow  ? help  q quit"
}

test "the warning of a failed save shows on every page, and covers nothing" {
  var player = Player.new()
  _ = player.press("n".repeat(each(0..week.size)) + each("", "e", "ef", "?"))
  if each(true, false) { player.resize((79, 24)) }
  before = player.press("")
  player.is_saved = false
  after = player.press("")
  expect after.count("Not saved") == 1 and not before.contains("Not saved")
  expect after.replace("Not saved", "").words().list() == before.words().list()
}

test "a window of any size can be drawn" (columns: u8, rows: u8) {
  var player = Player.new((Int(columns), Int(rows)))
  expect player.press("pe").contains("Sunday") == (columns >= 80 and rows >= 24)
}

test "a larger window has the same page in its middle, and nothing around it" {
  var usual = Player.new(), large = Player.new((101, 31)), expected = Frame.new((101, 31))
  expected.put_frame(10, 3, usual.look())
  expect large.look().runs() == expected.runs()
}

test "a window that's too small only asks for room" {
  var player = Player.new((79, 24))
  expect player.press("").trim_end() == "Please enlarge the window\nto 80 by 24, or press q."
}

test "keys that are pressed in a small window are dropped" {
  var player = Player.new()
  screen = player.press("")
  player.resize((79, 24))
  expect player.press("xen?").contains("Please enlarge the window")
  player.resize((80, 24))
  expect player.press("") == screen
}

test "a key counts if it comes just as the window is restored" {
  var player = Player.new()
  player.resize((79, 24))
  _ = player.look()
  player.resize((80, 24))
  expect player.press("n") == screen_after("n")
}

test "a running belt waits while the window is too small, and then runs on" {
  var player = Player.new()
  _ = player.press("  \r")
  player.resize((80, 23))
  for _ in 0..20 {
    player.wait_beats(1)
    _ = player.look()
  }

  player.resize((80, 24))
  expect player.press("").contains("step 2 ")
  player.wait_beats(1)
  expect player.press("").contains("step 3 ")
}

test "no key or beat changes the game in a window that's too small, but q quits" {
  var player = Player.new()
  _ = player.press(each("", "  \r", "?", "ef", "p3-{right}m"))
  (before, screen) = (copy player.app, player.press(""))
  size: (Int, Int) = each((79, 24), (80, 23), (200, 1), (1, 200), (0, 0))
  player.resize(size)
  for key in List.filled_by(128, code => "{Char(u8(code))}") + [up, down, left, right, delete] {
    if key == "q" or key == ctrl_c { continue }
    player.wait_beats(1)
    _ = player.press(key)
    expect player.app == before and not player.session.has_quit()
  }

  player.resize((80, 24))
  expect player.press("") == screen and player.app == before
  player.resize(size)
  _ = player.press("q")
  expect player.session.has_quit()
}
