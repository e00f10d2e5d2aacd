import ./helpers/keys { change_keys, ctrl_c, delete, down, left, monday_solution, right, up }
import ./helpers/playing { Player, bests, message, screen_after }
import ./helpers/sorting { finished }
import ./line { Line }

test "a window of any size can be drawn" (columns: u8, rows: u8) {
  var player = Player.new((Int(columns), Int(rows)))
  expect player.press("pe").contains("Sunday") == (columns >= 80 and rows >= 24)
}

test "a larger window has the same page in its middle, and nothing around it" {
  var usual = Player.new(), large = Player.new((101, 31)), expected = Frame.new((101, 31))
  expected.put_frame(10, 3, usual.look())
  expect large.look().runs() == expected.runs()
}

test "a window that's too small only asks for room" {
  var player = Player.new((79, 24))
  expect player.press("").trim_end() == "Please enlarge the window\nto 80 by 24, or press q."
}

test "the bottom row has the keys for following a stray, or else those for the line" {
  var player = Player.new()
  expect player.press("ef").lines()[23].trim()
    == "← rewind  → forward  ↑↓ other strays  Enter mend the line here  q quit"
  expect player.press("\r").lines()[23].trim()
    == "←↑↓→ move  +- dial  Space step  b back  Enter run  f follow  ? help  q quit"
}

test "keys that are pressed in a small window are dropped" {
  var player = Player.new()
  screen = player.press("")
  player.resize((79, 24))
  expect player.press("xen?").contains("Please enlarge the window")
  player.resize((80, 24))
  expect player.press("") == screen
}

test "a key counts if it comes just as the window is restored" {
  var player = Player.new()
  player.resize((79, 24))
  _ = player.look()
  player.resize((80, 24))
  expect player.press("n") == screen_after("n")
}

test "a running belt waits while the window is too small, and then runs on" {
  var player = Player.new()
  _ = player.press("  \r")
  player.resize((80, 23))
  for _ in 0..20 {
    player.wait_beats(1)
    _ = player.look()
  }

  player.resize((80, 24))
  expect player.press("").contains("step 2 ")
  player.wait_beats(1)
  expect player.press("").contains("step 3 ")
}

test "no key or beat changes the game in a window that's too small, but q quits" {
  var player = Player.new()
  _ = player.press(each("", "  \r", "?", "ef", "p3-{right}m"))
  (before, screen) = (copy player.app, player.press(""))
  size: (Int, Int) = each((79, 24), (80, 23), (200, 1), (1, 200), (0, 0))
  player.resize(size)
  for key in List.filled_by(128, code => "{Char(u8(code))}") + [up, down, left, right, delete] {
    if key == "q" or key == ctrl_c { continue }
    player.wait_beats(1)
    _ = player.press(key)
    expect player.app == before and not player.session.has_quit()
  }

  player.resize((80, 24))
  expect player.press("") == screen and player.app == before
  player.resize(size)
  _ = player.press("q")
  expect player.session.has_quit()
}

test "a dial changes the label and the rule together" {
  screen = screen_after("+")
  expect screen.contains("< 10 cm") and screen.contains("A Sieve drops what is under 10 cm")
  expect screen_after("+-") == screen_after("")
}

test "a change puts the rubbish back in the cart" {
  keys: Text = each("2", "x", "+", "{down}1")
  expect screen_after("   {keys}").contains("step 0 ")
}

test "a key that changes nothing leaves the morning where it is" {
  keys: Text = each("1", "9", "{right}{left}", "{down}+", "{down}x")
  expect screen_after("   {keys}").contains("step 3 ")
}

test "the header picks out today" {
  var player = Player.new()
  _ = player.press("nn")
  expect player.screen().cells[0].filter(cell => cell.style.reverse).map(cell => cell.text) == ["W"]
}

test "s brings back the starting line, and keeps the best" {
  expect message(screen_after("{monday_solution}e{up}{right}+etse"))
    == "24¢ is 6¢ short of the goal. Press f to follow a stray piece backward. Your best is 30¢: press t for that line."
  expect screen_after("+x{right}+{down}x s") == screen_after("{right}{down}")
}

fn Player.line(self) -> read Line { @app.morning().line }

fn line_after(keys: Str) -> Line {
  var player = Player.new()
  _ = player.press(keys)
  player.line()
}

test "u goes back a change at a time, even through t, and the star stays" {
  var player = Player.new()
  _ = player.press("{monday_solution}e{up}xet")
  for keys in ["{monday_solution}{up}x", monday_solution, "2", "", ""] {
    screen = player.press("u")
    expect player.line() == line_after(keys)
    expect screen.contains("step 0 ") and screen.contains("★TWTFSS")
  }
}

test "each day has its own history" {
  var player = Player.new()
  expect player.press("+x1nxpu").contains("Pad A is empty")
  expect player.press("n").contains("Pad A is empty")
  expect player.press("uu") == screen_after("n")
  expect player.press("pu1").contains("under 10 cm")
}

test "with nothing to change, s, t and u don't even stop the belt" {
  expect screen_after("   1stu") == screen_after("   ")

  var player = Player.new()
  _ = player.press(each("   \r", "e\r", "xu \r"))
  before = copy player.app
  _ = player.press("stu")
  expect player.app == before and player.app.is_running
}

test "s, t and u stop the belt and fill the cart, but leave the cursor" {
  var player = Player.new()
  _ = player.press("{monday_solution}ex  \r")
  screen = player.press(each("s", "t", "u"))
  expect screen.contains("step 0 ") and not player.app.is_running and player.app.cursor == :bin(0)
}

test "s, t and u do nothing while following a stray, in the help or in a small window" {
  var player = Player.new()
  _ = player.press("{monday_solution}e{up}xe")
  match each(0..3) {
    0 => expect player.press("f").contains("Stray 1")
    1 => expect player.press("?").contains("Press Enter to play")
    else => player.resize((79, 24))
  }

  before = copy player.app
  _ = player.press(each("s", "t", "u"))
  expect player.app == before
}

type Move = tinker(u8) | finish | other_day | best | start | yesterday | undo
type Moves = List<Move> where it.size <= 40

// What a player with a perfect memory knows of one day. Her present line is the last of `lines`.
data Diary { lines: List<Line>, best: Int = 0, best_line: Line? = none }

test "s, t, y and u give the lines that a player with a perfect memory would" (moves: Moves) {
  var player = Player.new(), diaries = week.map(day => Diary { lines: [day.line] })
  _ = player.press("n".repeat(each(0..week.size)))
  for move in moves {
    _ = player.press(match move {
      :tinker(key) => change_keys[key % change_keys.size]
      :finish => "e"
      :other_day => if player.app.day % 2 == 0 { "n" } else { "p" }
      :best => "t"
      :start => "s"
      :yesterday => "y"
      :undo => "u"
    })

    day = player.app.day
    yesterday = diaries[(day + 6) % 7].lines.last() else panic("a day always has a line")
    edit diary = diaries[day]
    var line = copy diary.lines[diary.lines.size - 1]
    match move {
      :tinker(_) => line = player.line()
      :best => line = diary.best_line else line
      :start => line = week[day].line
      :yesterday => line = copied_by_hand(line, yesterday)
      :other_day => {}
      :undo => {
        diary.lines.truncate(max(diary.lines.size - 1, 1))
        line = diary.lines[diary.lines.size - 1]
      }
      :finish => {
        earned = finished(line, week[day].delivery).earnings()
        if earned > diary.best { (diary.best, diary.best_line) = (earned, line) }
      }
    }

    if diary.lines.last() != line { diary.lines.push(line) }
    expect player.line() == line and bests(player.app) == diaries.map(kept => kept.best)
  }
}

test "the warning of a failed save shows on every page, and covers nothing" {
  var player = Player.new()
  _ = player.press("n".repeat(each(0..week.size)) + each("", "e", "ef", "?"))
  if each(true, false) { player.resize((79, 24)) }
  before = player.press("")
  player.is_saved = false
  after = player.press("")
  expect after.count("Not saved") == 1 and not before.contains("Not saved")
  expect after.replace("Not saved", "").words().list() == before.words().list()
}

// The pads as they're labelled on the screen, and then the bins.
fn Player.station(self) -> Text {
  line = @line()
  pads = List.filled_by(line.belt.pads.size, pad => {
    line.machine_at(pad).map(machine => "{machine.title()} {machine.label()}") else "empty"
  })

  bins = List.filled_by(line.belt.bin_count(), bin => {
    line.buyer_at(bin).map(buyer => "{buyer.material.name}") else "tip"
  })

  "{pads.join(", ")}; {bins.join(", ")}"
}

test "y tries Monday's winning line on Tuesday, and leaves Monday as it was" {
  var player = Player.new()
  _ = player.press("{monday_solution}e")
  expect player.press("ny").contains("step 0 ")
  expect player.station() == "Magnet ■ ≥ 5%, Sieve < 5 cm, empty; steel, tip, tip, glass"
  expect player.press("e").contains(" 6¢ goal")
  expect player.press("{right}{right}1").contains("C Blower drops what is under 200 g")

  monday = player.press("p")
  expect monday == screen_after("{monday_solution}e{up}")
  expect monday.contains("step 12  30¢ goal 30¢ record 30¢ ★TWTFSS")
}

test "y copies a dial and an empty pad, and one u undoes all of it" {
  var player = Player.new()
  _ = player.press("+{right}xny")
  expect player.station() == "Sieve < 10 cm, empty, empty; tip, steel, tip, glass"
  for _ in 0..2 {
    expect player.press("u") == screen_after("n") and player.line() == week[1].line
  }
}

test "y goes by a pad's letter, even on a side belt, and leaves out a machine that today lacks" {
  var player = Player.new()
  _ = player.press("pppy")
  expect player.station()
    == "empty, Sieve < 5 cm, Picker ◆ ≥ 8 cm, Magnet ■ ≥ 5%; tip, tip, glass, steel, plastic"
  expect player.press("e").contains(" 42¢ goal")
}

test "y uses the lower of Saturday's magnets, and tips what nobody buys that day" {
  var player = Player.new()
  _ = player.press("ppy")
  expect player.station()
    == "Magnet ■ ≥ 5%, Picker ■ ≥ 8 cm, Blower < 50 g, Sieve < 5 cm, empty; steel, tip, tip, glass, tip, plastic"
  screen = player.press("e")
  expect screen.contains(" 6¢ goal") and player.press("2") == screen
}

test "Monday's yesterday is Sunday" {
  var player = Player.new()
  _ = player.press("y")
  expect player.station() == "Magnet ■ ≥ 5%, empty; steel, tip, tip"
}

test "y leaves the cursor, and a second y leaves the morning where it is" {
  var player = Player.new()
  _ = player.press("nn{right}y")
  expect player.station() == "empty, Magnet ■ ≥ 5%, Sieve < 5 cm; tip, steel, tip, glass"
  expect player.app.cursor == :pad(1)
  expect player.press("   y").contains("step 3 ") and player.press("e").contains(" 7¢ goal")
}

test "y does nothing while following a stray, in the help or in a small window" {
  var player = Player.new()
  screen = player.press("ne")
  match each(0..3) {
    0 => expect player.press("f").contains("Stray 1")
    1 => expect player.press("?").contains("Press Enter to play")
    else => player.resize((79, 24))
  }

  before = copy player.app
  _ = player.press("y")
  expect player.app == before

  player.resize((80, 24))
  expect player.press("\x1b{up}{left}{left}{left}") == screen
  expect screen.contains("A Blower") and screen.contains("9¢ is 26¢ short of the goal.")
}

test "y copies yesterday's present line, and not its best" {
  var player = Player.new()
  _ = player.press("{monday_solution}esny")
  expect player.station() == "Sieve < 5 cm, Magnet ■ ≥ 5%, empty; tip, steel, tip, glass"
}

test "y stops a running belt, unless there's nothing to change" {
  var player = Player.new()
  expect player.press("n  \ry").contains("step 0 ") and not player.app.is_running
  _ = player.press("  \r")
  before = copy player.app
  _ = player.press("y")
  expect player.app == before and player.app.is_running
}

test "of two pads that want today's only magnet or sieve, y gives it to the earlier" {
  var player = Player.new()
  _ = player.press("ppny")
  expect player.station()
    == "Blower < 100 g, Magnet ■ ≥ 50%, Sieve < 5 cm, Crusher ≥ 5 cm, empty; steel, tip, plastic, tip, tip, glass"
  _ = player.press("5{right}4ny")
  expect player.station() == "Sieve < 15 cm, empty; steel, tip, glass"
}

// What a player would set out from memory, pad by pad and bin by bin.
fn copied_by_hand(today: Line, yesterday: Line) -> Line {
  var line = today, used = List<Size>()
  for pad in 0..line.belt.pads.size {
    line.clear(:pad(pad))
    wanted = yesterday.machine_at(pad) else continue
    for number, machine in today.machines {
      if machine.title() != wanted.title() or used.has(number) { continue }
      used.push(number)
      line.put(:pad(pad), number)
      while line.machine_at(pad) != wanted { line.turn_dial(pad, :up) }
      break
    }
  }

  var matches = List.filled_by(yesterday.belt.bin_count(), bin => yesterday.buyer_at(bin))
  last = matches.remove(matches.size - 1)
  matches.grow_to(line.belt.bin_count(), none)
  matches.truncate(line.belt.bin_count() - 1)
  for bin, matched in matches + [last] {
    line.clear(:bin(bin))
    for number, buyer in today.buyers {
      if matched?.material == buyer.material { line.put(:bin(bin), number) }
    }
  }

  line
}

test "y sets out what a player would by hand, from any line onto any other" (seeds: [u64; 2]) {
  var player = Player.with_any_line(seeds[0])
  _ = player.press("e")
  yesterday = copy player.app.morning()
  _ = player.press("n")
  player.jumble_line(seeds[1])
  _ = player.press("e")
  before = copy player.app

  _ = player.press("y")
  expect player.line() == copied_by_hand(before.morning().line, yesterday.line)
  expect bests(player.app) == bests(before) and player.app.cursor == before.cursor
  expect App.resume(player.app.progress()).morning().line == player.line()

  if player.line() != before.morning().line { _ = player.press("yu") }
  expect player.app.progress() == before.progress()
  _ = player.press("p")
  expect player.app.morning() == yesterday
}
