// Changing a line, by hand or all at once with s, t or y, and undoing that.
import ../days { week }
import ../helpers/keys { change_keys, down, escape, left, monday_solution, right, up }
import ../helpers/playing { Player, bests, message, screen_after }
import ../helpers/sorting { finished }
import ../line { Line }
import ./yesterday { copied_by_hand }

fn line_after(keys: Str) -> Line {
  var player = Player.new()
  _ = player.press(keys)
  player.line()
}

test "a dial changes the label and the rule together" {
  screen = screen_after("+")
  expect screen.contains("< 10 cm") and screen.contains("A Sieve drops what is under 10 cm")
  expect screen_after("+-") == screen_after("")
}

test "a change puts the rubbish back in the cart" {
  keys: Text = each("2", "x", "+", "{down}1")
  expect screen_after("   {keys}").contains("step 0 ")
}

test "a key that changes nothing leaves the morning where it is" {
  keys: Text = each("1", "9", "{right}{left}", "{down}+", "{down}x")
  expect screen_after("   {keys}").contains("step 3 ")
}

test "s brings back the starting line, and keeps the best" {
  expect message(screen_after("{monday_solution}e{up}{right}+etse"))
    == "24¢ is 6¢ short of the goal. Press f to follow a stray piece backward. Your best is 30¢: press t for that line."
  expect screen_after("+x{right}+{down}x s") == screen_after("{right}{down}")
}

test "u goes back a change at a time, even through t, and the star stays" {
  var player = Player.new()
  _ = player.press("{monday_solution}e{up}xet")
  for keys in ["{monday_solution}{up}x", monday_solution, "2", "", ""] {
    screen = player.press("u")
    expect player.line() == line_after(keys)
    expect screen.contains("step 0 ") and screen.contains("★TWTFSS")
  }
}

test "each day has its own history" {
  var player = Player.new()
  expect player.press("+x1nxpu").contains("Pad A is empty")
  expect player.press("n").contains("Pad A is empty")
  expect player.press("uu") == screen_after("n")
  expect player.press("pu1").contains("under 10 cm")
}

test "s, t, y and u stop the belt and fill the cart, but leave the cursor" {
  var player = Player.new()
  _ = player.press("{monday_solution}ex  \r")
  screen = player.press(each("s", "t", "y", "u"))
  expect screen.contains("step 0 ") and not player.app.is_running and player.app.cursor == :bin(0)
}

test "with nothing to change, s, t, y and u don't even stop the belt" {
  expect screen_after("   1stu") == screen_after("   ")

  (earlier, keys): (Text, Text) =
    each(("   \r", "stu"), ("e\r", "stu"), ("xu \r", "stu"), ("n  \ry  \r", "y"))
  var player = Player.new()
  _ = player.press(earlier)
  before = copy player.app
  _ = player.press(keys)
  expect player.app == before and player.app.is_running
}

type Elsewhere = following_a_stray | in_the_help | in_a_small_window

test "s, t, y and u do nothing while following a stray, in the help or in a small window" {
  (keys, first_pad, outcome): (Text, Text, Text) = each(
    ("{monday_solution}e{up}xe", "A empty", "0¢ is 30¢ short of the goal."),
    ("ne", "A Blower", "9¢ is 26¢ short of the goal."),
  )

  var player = Player.new()
  screen = player.press(keys)
  expect screen.contains(first_pad) and screen.contains(outcome)
  match each(Elsewhere.all) {
    :following_a_stray => expect player.press("f").contains("Stray 1")
    :in_the_help => expect player.press("?").contains("Press Enter to play")
    :in_a_small_window => player.resize((79, 24))
  }

  before = copy player.app
  _ = player.press(each("s", "t", "y", "u"))
  expect player.app == before

  player.resize((80, 24))
  expect player.press("{escape}{up}{left}{left}{left}") == screen
}

// The rest of this file presses generated keys, beside a model of each day's lines.

type Move = tinker(u8) | finish | other_day | best | start | yesterday | undo
type Moves = List<Move> where it.size <= 40

// What a player with a perfect memory knows of one day. Her present line is the last of `lines`.
data Diary { lines: List<Line>, best: Int = 0, best_line: Line? = none }

test "s, t, y and u give the lines that a player with a perfect memory would" (moves: Moves) {
  var player = Player.new(), diaries = week.map(day => Diary { lines: [day.line] })
  _ = player.press("n".repeat(each(0..week.size)))
  for move in moves {
    _ = player.press(match move {
      :tinker(key) => change_keys[key % change_keys.size]
      :finish => "e"
      :other_day => if player.app.day % 2 == 0 { "n" } else { "p" }
      :best => "t"
      :start => "s"
      :yesterday => "y"
      :undo => "u"
    })

    day = player.app.day
    yesterday = diaries[(day + 6) % 7].lines.last() else panic("a day always has a line")
    edit diary = diaries[day]
    var line = copy diary.lines[diary.lines.size - 1]
    match move {
      :tinker(_) => line = player.line()
      :best => line = diary.best_line else line
      :start => line = week[day].line
      :yesterday => line = copied_by_hand(line, yesterday)
      :other_day => {}
      :undo => {
        diary.lines.truncate(max(diary.lines.size - 1, 1))
        line = diary.lines[diary.lines.size - 1]
      }
      :finish => {
        earned = finished(line, week[day].delivery).earnings()
        if earned > diary.best { (diary.best, diary.best_line) = (earned, line) }
      }
    }

    if diary.lines.last() != line { diary.lines.push(line) }
    expect player.line() == line and bests(player.app) == diaries.map(kept => kept.best)
  }
}
