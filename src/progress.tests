import ./app { App }
import ./days { week }
import ./helpers/keys { monday_solution, right, sunday_solution, up }
import ./helpers/playing { Player, bests }

fn progress_after(keys: Str) -> Progress {
  var player = Player.new()
  _ = player.press(keys)
  player.app.progress()
}

fn resumed(contents: [u8]) -> App { App.resume(decode(contents)) }

// Monday has a best line and another on the belt, Sunday is won, and the player is on Tuesday.
const played = "{monday_solution}e{up}{right}+xp{sunday_solution[1..]}esnn+"

test "any line comes back from its text, with what it earned" (seed: u64) {
  var player = Player.with_any_line(seed)
  _ = player.press("e+x")
  var again = resumed(encode(player.app.progress()))
  expect again.day == player.app.day and bests(again) == bests(player.app)
  for _ in 0..2 {
    expect again.morning().line == player.app.morning().line
    again.bring_back_best_line()
    player.app.bring_back_best_line()
  }
}

test "a resumed game is past the help, at step 0 on pad A, with nothing to undo" {
  var app = resumed(encode(progress_after("{played}{right}  \r")))
  expect app.day == 1 and app.cursor == :pad(0) and bests(app) == [30, 0, 0, 0, 0, 0, 131]
  expect not app.is_showing_help and not app.is_running
  for _ in week {
    before = copy app
    app.undo()
    expect app == before and app.morning().steps == 0
    app.change_day(1)
  }
}

test "a save with any of its end missing is refused, as is one with more after it" {
  whole = encode(progress_after(played))
  expect resumed(whole + whole) fails Flaw.cut_short
  expect resumed("") fails Flaw.empty
  for size in 1..whole.size { expect resumed(whole[..size]) fails Flaw.cut_short }
}

test "other text isn't a save" {
  whole = encode(progress_after(""))
  text: Text = each("hello", "hello\n", "\n", "t", "\{}", "[]", "null")
  expect resumed(text) fails Flaw.not_a_save
  expect resumed(whole.replace(`"day":0`, `"day":0,"coins":131`)) fails Flaw.not_a_save
}

test "a day that the week doesn't have is refused" {
  real = progress_after("")
  altered = each(
    Progress { ..real, day: 7 },
    Progress { ..real, days: copy real.days[..6] },
    Progress { ..real, days: real.days + real.days[..1] },
  )

  expect resumed(encode(altered)) fails Flaw.impossible_day
}

test "another day's line is refused, as the present line or as the best" {
  var altered = progress_after(played)
  day = each(0..week.size)
  layout = week[(day + 1) % week.size].line.layout()
  if each(true, false) {
    altered.days[day].line = layout
  } else {
    altered.days[day].best_line = layout
  }

  expect resumed(encode(altered)) fails Flaw.impossible_line
}

test "a best line that's been altered is worth what it now earns, and is refused if that's nothing" {
  var altered = progress_after(played)
  altered.days[0].best_line = week[0].line.layout()
  expect resumed(encode(altered)).best(0) == 24

  altered.days[0].best_line = Layout { ..week[0].line.layout(), bins: [none, none, none] }
  expect resumed(encode(altered)) fails Flaw.worthless_best
}

test "a damaged save is refused, or else each best is what its line earns" (at: u16, byte: u8) {
  var contents = encode(progress_after(played)).into_bytes()
  digits = List.filled_by(contents.size, index => index).filter(index => contents[index].is_digit())

  // A changed digit is the damage that's likeliest to get past the reader.
  if each(true, false) {
    contents[digits[at % digits.size]] = '0' + byte % 10
  } else {
    contents[at % contents.size] = byte
  }

  var app = resumed(contents) catch _ { return }
  for _ in week {
    best = app.best(app.day)
    if best > 0 {
      app.bring_back_best_line()
      app.skip_to_end()
      expect app.morning().earnings() == best
    }

    app.change_day(1)
  }
}

// What the built game saved after the keys in `played`, before it had the key y.
const earlier_save: List<Text> = [
  `{"day":1,"days":[`,
  `{"line":{"machines":[{"sieve":10},{"magnet":5}],"pads":[1,null],"bins":[0,null,1]},`,
  `"best_line":{"machines":[{"sieve":5},{"magnet":5}],"pads":[1,0],"bins":[0,null,1]}},`,
  `{"line":{"machines":[{"blower":10},{"magnet":5},{"sieve":5}],`,
  `"pads":[0,1,2],"bins":[0,1,null,2]}},`,
  `{"line":{"machines":[{"crusher":5},{"magnet":5},{"sieve":5}],`,
  `"pads":[0,1,2],"bins":[null,0,null,1]}},`,
  `{"line":{"machines":[{"crusher":5},{"sieve":5},{"picker":"glass"},{"magnet":5}],`,
  `"pads":[0,1,2,3],"bins":[null,null,0,1,2]}},`,
  `{"line":{"machines":[{"magnet":5},{"picker":"steel"},{"blower":50},{"sieve":5}],`,
  `"pads":[0,1,2,3],"bins":[0,null,1,2,3]}},`,
  `{"line":{"machines":`,
  `[{"blower":100},{"magnet":50},{"sieve":5},{"crusher":5},{"magnet":5},{"picker":"glass"}],`,
  `"pads":[0,1,2,3,4],"bins":[0,null,1,null,2,3]}},`,
  `{"line":{"machines":`,
  `[{"magnet":5},{"blower":20},{"crusher":15},{"sieve":10},{"sieve":15},{"picker":"plastic"}],`,
  `"pads":[0,1,2,3,4],"bins":[0,1,null,2,null,3]},`,
  `"best_line":{"machines":`,
  `[{"magnet":5},{"blower":20},{"crusher":5},{"sieve":5},{"sieve":3},{"picker":"aluminium"}],`,
  `"pads":[3,2,5,4,0],"bins":[null,null,1,2,0,3]}}`,
  `]}`,
]

test "a game that an earlier version saved opens just as it was" {
  app = resumed(earlier_save.join(""))
  expect app.progress() == progress_after(played)
  expect app.day == 1 and bests(app) == [30, 0, 0, 0, 0, 0, 131]
}
