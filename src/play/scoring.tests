// Winning a day, and which morning counts as its best.
import ../days { week }
import ../helpers/keys {
  change_keys, down, left, monday_solution, right, sunday_solution, thursday_tie, thursday_win, up,
}
import ../helpers/playing { Player, message, row_with, screen_after }
import ../morning { Morning }

fn green_in_header(edit player: Player) -> Text {
  player.screen().cells[0]
    .filter(cell => cell.style.color == :green)
    .map(cell => cell.text)
    .join("")
}

test "reordering Monday's line wins the day, once the morning has run to its end" {
  expect screen_after(monday_solution).contains("A Magnet")
  expect screen_after("{monday_solution}e").contains("30¢ goal 30¢ record 30¢ ★TWTFSS")
  expect screen_after("{monday_solution}{" ".repeat(10)}").contains("MTWTFSS")
}

test "the walk through Monday in README.md wins it" {
  var player = Player.new()
  expect player.press("e").contains("24¢ goal 30¢")
  expect row_with(player.press("f{left}"), "▸")
    == "▸A Sieve < 5 cm ■ bolt 2 cm 40 g under 5 cm: dropped"

  _ = player.press("\r{monday_solution}\r")
  for _ in 0..12 {
    player.wait_beats(1)
    _ = player.look()
  }

  expect player.press("").contains("30¢ goal 30¢ record 30¢ ★TWTFSS")
}

test "reaching the goal but not the record earns a tick" {
  screen = screen_after("nnn{thursday_win}e")
  expect screen.contains("64¢ wins the day.") and screen.contains("MTW✓FSS")
}

test "earning exactly the goal turns the figure green, and earns a tick" {
  var player = Player.new()
  _ = player.press("nnn{thursday_tie}")
  expect green_in_header(edit player) == ""
  expect player.press("e").contains("60¢ goal 60¢ record 66¢ MTW✓FSS")
  expect green_in_header(edit player) == "60¢✓"
}

test "passing the goal partway wins nothing, if a later piece spoils a bin" {
  line = "2+{right}+{right}4++{right}++{down}{right}1{left}3{left}2"
  var player = Player.new()
  expect player.press("nnn{line}{" ".repeat(14)}").contains("61¢ goal 60¢ record 66¢ MTWTFSS")
  expect player.press("e").contains("46¢ goal 60¢ record 66¢ MTWTFSS")
}

test "a worse line doesn't take a win away" {
  expect screen_after("{monday_solution}e{up}xe").contains("★TWTFSS")
}

test "a morning that earns less than the best says so, and t brings that line back" {
  var player = Player.new()
  expect message(player.press("{monday_solution}e{up}xe"))
    == "0¢ is 30¢ short of the goal. Press f to follow a stray piece backward. Your best is 30¢: press t for that line."
  expect not player.press("b").contains("Your best")
  expect player.press("t") == screen_after("{monday_solution}er{up}")
}

test "a win that's short of the best has room to say both" {
  expect message(screen_after("nnn{thursday_win}esnp{thursday_tie}e"))
    == "60¢ wins the day. Press n for another, or try for the record of 66¢. Your best is 64¢: press t for that line."
}

test "a tie keeps the earlier line, and t leaves the cursor where it is" {
  var player = Player.new()
  screen = player.press("{monday_solution}e{up}{right}+e")
  expect screen.contains("< 10 cm")
  expect message(screen) == "30¢! Nobody in the village has done better. Press n for another day."
  expect player.press("t").contains("B Sieve drops what is under 5 cm")
}

test "a line that earns nothing, or hasn't run to its end, isn't a best line" {
  keys: Text = each("x{right}xe1", "{monday_solution}{" ".repeat(11)}{up}x ")
  expect screen_after("{keys}t") == screen_after(keys)
}

// The rest of this file presses generated keys, beside a model of the week.

type Action = step | back | to_end | to_start | next_day | previous_day | follow | change(u8)
type Actions = List<Action> where it.size <= 40

fn action_keys(action: Action) -> Text {
  match action {
    :step => " "
    :back => "b"
    :to_end => "e"
    :to_start => "r"
    :next_day => "n"
    :previous_day => "p"
    :follow => "f"
    :change(key) => change_keys[key % change_keys.size]
  }
}

fn expected_result(day: Size, earned: Int) -> Text {
  (goal, record) = (week[day].goal, week[day].record)
  if earned < goal {
    "{earned}¢ is {goal - earned}¢ short of the goal. Press f to follow a stray piece backward."
  } else if earned < record {
    "{earned}¢ wins the day. Press n for another, or try for the record of {record}¢."
  } else {
    "{earned}¢! Nobody in the village has done better. Press n for another day."
  }
}

// Three days start with winning lines that haven't been run, since chance seldom finds one.
test "each day keeps its own line, step and best morning, whatever is pressed" (actions: Actions) {
  var player = Player.new(), day = each(0..week.size)
  _ = player.press("{sunday_solution}n{monday_solution}nnn{thursday_win}ppp" + "n".repeat(day))
  var mornings = List<Morning>(), best = List.filled(week.size, 0)
  for index, puzzle in week {
    var visitor = copy player.app
    visitor.change_day(index - day)
    mornings.push(Morning.new(visitor.morning().line, puzzle.delivery))
  }

  for action in actions {
    var screen = player.press(action_keys(action))
    if player.app.inquiry is not none { screen = player.press("{left}{down}\r") }
    line = player.app.morning().line
    match action {
      :step => mornings[day].step()
      :back => mornings[day] = mornings[day].at_step(max(mornings[day].steps - 1, 0))
      :to_end => mornings[day].finish()
      :to_start => mornings[day] = mornings[day].at_step(0)
      :next_day => day = (day + 1) % 7
      :previous_day => day = (day + 6) % 7
      :follow => {}
      :change(_) => if line != mornings[day].line {
        mornings[day] = Morning.new(line, week[day].delivery)
      }
    }

    expect player.app.morning() == mornings[day]
    if mornings[day].is_over() {
      best[day] = max(best[day], mornings[day].earnings())
      earned = mornings[day].earnings()
      reminder = if earned < best[day] {
        " Your best is {best[day]}¢: press t for that line."
      } else {
        ""
      }

      expect message(screen) == expected_result(day, earned) + reminder
    }

    marks = List.filled_by(week.size, at => {
      if best[at] < week[at].goal { return "{week[at].name[..1]}" }
      if best[at] < week[at].record { "✓" } else { "★" }
    })

    header = screen.lines()[0].trim()
    expect header.starts_with("{week[day].name}: {week[day].title} ")
    expect header.ends_with(" goal {week[day].goal}¢ record {week[day].record}¢ {marks.join("")}")
  }
}
