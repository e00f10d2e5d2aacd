import ./helpers/keys {
  change_keys, ctrl_c, delete, down, left, monday_solution, right, sunday_solution, thursday_tie,
  thursday_win, up,
}
import ./helpers/playing { Player, bests, message, row_with, screen_after }
import ./helpers/sorting { finished }
import ./line { Line }

test "a window of any size can be drawn" (columns: u8, rows: u8) {
  var player = Player.new((Int(columns), Int(rows)))
  expect player.press("pe").contains("Sunday") == (columns >= 80 and rows >= 24)
}

test "a larger window has the same page in its middle, and nothing around it" {
  var usual = Player.new(), large = Player.new((101, 31)), expected = Frame.new((101, 31))
  expected.put_frame(10, 3, usual.look())
  expect large.look().runs() == expected.runs()
}

test "a window that's too small only asks for room" {
  var player = Player.new((79, 24))
  expect player.press("").trim_end() == "Please enlarge the window\nto 80 by 24, or press q."
}

test "the bottom row has the keys for following a stray, or else those for the line" {
  var player = Player.new()
  expect player.press("ef").lines()[23].trim()
    == "← rewind  → forward  ↑↓ other strays  Enter mend the line here  q quit"
  expect player.press("\r").lines()[23].trim()
    == "←↑↓→ move  +- dial  Space step  b back  Enter run  f follow  ? help  q quit"
}

test "keys that are pressed in a small window are dropped" {
  var player = Player.new()
  screen = player.press("")
  player.resize((79, 24))
  expect player.press("xen?").contains("Please enlarge the window")
  player.resize((80, 24))
  expect player.press("") == screen
}

test "a key counts if it comes just as the window is restored" {
  var player = Player.new()
  player.resize((79, 24))
  _ = player.look()
  player.resize((80, 24))
  expect player.press("n") == screen_after("n")
}

test "a running belt waits while the window is too small, and then runs on" {
  var player = Player.new()
  _ = player.press("  \r")
  player.resize((80, 23))
  for _ in 0..20 {
    player.wait_beats(1)
    _ = player.look()
  }

  player.resize((80, 24))
  expect player.press("").contains("step 2 ")
  player.wait_beats(1)
  expect player.press("").contains("step 3 ")
}

test "no key or beat changes the game in a window that's too small, but q quits" {
  var player = Player.new()
  _ = player.press(each("", "  \r", "?", "ef", "p3-{right}m"))
  (before, screen) = (copy player.app, player.press(""))
  size: (Int, Int) = each((79, 24), (80, 23), (200, 1), (1, 200), (0, 0))
  player.resize(size)
  for key in List.filled_by(128, code => "{Char(u8(code))}") + [up, down, left, right, delete] {
    if key == "q" or key == ctrl_c { continue }
    player.wait_beats(1)
    _ = player.press(key)
    expect player.app == before and not player.session.has_quit()
  }

  player.resize((80, 24))
  expect player.press("") == screen and player.app == before
  player.resize(size)
  _ = player.press("q")
  expect player.session.has_quit()
}

test "reordering Monday's line wins the day, once the morning has run to its end" {
  expect screen_after(monday_solution).contains("A Magnet")
  expect screen_after("{monday_solution}e").contains("30¢ goal 30¢ record 30¢ ★TWTFSS")
  expect screen_after("{monday_solution}{" ".repeat(10)}").contains("MTWTFSS")
}

test "a worse line doesn't take a win away" {
  expect screen_after("{monday_solution}e{up}xe").contains("★TWTFSS")
}

test "a dial changes the label and the rule together" {
  screen = screen_after("+")
  expect screen.contains("< 10 cm") and screen.contains("A Sieve drops what is under 10 cm")
  expect screen_after("+-") == screen_after("")
}

test "a change puts the rubbish back in the cart" {
  keys: Text = each("2", "x", "+", "{down}1")
  expect screen_after("   {keys}").contains("step 0 ")
}

test "a key that changes nothing leaves the morning where it is" {
  keys: Text = each("1", "9", "{right}{left}", "{down}+", "{down}x")
  expect screen_after("   {keys}").contains("step 3 ")
}

test "following a shard shows each test that it met, and its condition at the time" {
  rows = screen_after("nnef").lines()[14..19].map(row => row.words().list().join(" "))
  expect rows[0].contains("Stray 1 of 2: 12× jar shard in the tip")
  expect rows[1..] == [
    "A Crusher ≥ 5 cm ◆+■ jam jar 9%■ 12 cm 220 g at least 5 cm: crushed",
    "B Magnet ■ ≥ 5% ◆ jar shard 2 cm 66 g 0% steel: rode on",
    "C Sieve < 5 cm ◆ jar shard 2 cm 66 g under 5 cm: dropped",
    "▸In tip ◆ jar shard 2 cm 66 g",
  ]
}

test "rewinding takes the whole station back, with the piece picked out" {
  var player = Player.new()
  screen = player.press("nnef{left}{left}{left}")
  expect screen.contains("▸A Crusher") and not screen.contains("Cart empty")
  expect ui.highlighted_text(player.look()).contains("◆+■")
  expect player.press(right).contains("▸B Magnet")
}

test "leaving an inquiry goes back to the present, with the cursor on the machine to mend" {
  expect screen_after("nnef{left}\r") == screen_after("nne{right}{right}")
}

test "an inquiry starts with the cursor's bin, and goes round the others" {
  expect screen_after("ne{down}f").contains("Stray 1 of 5: 2× food tin in the paper bin")
  expect screen_after("ne{down}f{up}").contains("Stray 5 of 5")
  expect row_with(screen_after("nnnne{down}{down}{right}{right}f"), "Stray")
    .contains("pop bottle in the aluminium bin")
}

test "f does nothing when nothing has strayed" {
  expect screen_after("{monday_solution}ef") == screen_after("{monday_solution}e")
}

test "reaching the goal but not the record earns a tick" {
  screen = screen_after("nnn{thursday_win}e")
  expect screen.contains("64¢ wins the day.") and screen.contains("MTW✓FSS")
}

fn green_in_header(edit player: Player) -> Text {
  player.screen().cells[0]
    .filter(cell => cell.style.color == :green)
    .map(cell => cell.text)
    .join("")
}

test "earning exactly the goal turns the figure green, and earns a tick" {
  var player = Player.new()
  _ = player.press("nnn{thursday_tie}")
  expect green_in_header(edit player) == ""
  expect player.press("e").contains("60¢ goal 60¢ record 66¢ MTW✓FSS")
  expect green_in_header(edit player) == "60¢✓"
}

test "passing the goal partway wins nothing, if a later piece spoils a bin" {
  line = "2+{right}+{right}4++{right}++{down}{right}1{left}3{left}2"
  var player = Player.new()
  expect player.press("nnn{line}{" ".repeat(14)}").contains("61¢ goal 60¢ record 66¢ MTWTFSS")
  expect player.press("e").contains("46¢ goal 60¢ record 66¢ MTWTFSS")
}

// The purity that's drawn on a bin, between its two walls.
fn drawn_purity(screen: Str, bin: Size) -> Text {
  screen.lines()[11].split_text("│").list()[2 * bin + 1].trim()
}

test "a bin that ends pure enough says so below the longest trail, wherever that's rewound to" {
  sentence =
    "By the end of the morning this bin is pure enough: 90% plastic, and the buyer asks for 90%."
  var player = Player.new()
  landed = player.press("{sunday_solution}ef")
  expect landed.contains("3× crushed drink can in the plastic bin")
  expect landed.contains("step 8 ") and drawn_purity(landed, 5) == "0% < 90%"
  for at, stop in ["A Sieve", "B Crusher", "C Picker", "D Sieve", "E Magnet", "▸In plastic bin"] {
    expect landed.lines()[15 + at].trim().starts_with(stop)
  }

  expect message(landed) == sentence

  rewound = player.press(left.repeat(5))
  expect rewound.contains("step 3 ") and drawn_purity(rewound, 5) == "needs 90%"
  expect message(rewound) == sentence
  expect player.press(right.repeat(5)) == landed
}

test "a bin isn't spoiled before the morning is over" {
  screen = screen_after("{sunday_solution}{" ".repeat(8)}f")
  expect message(screen)
    == "By step 8 this bin is not pure enough: 0% plastic, and the buyer asks for 90%."
  expect not screen.contains("spoiled")
}

test "a bin can be pure enough one step before the morning is over" {
  var player = Player.new()
  expect message(player.press("{sunday_solution}ebf"))
    == "By step 21 this bin is pure enough: 90% plastic, and the buyer asks for 90%."
  expect message(player.press("\r f")).starts_with("By the end of the morning this bin is pure")
}

test "a bin that ends short of its purity is spoiled" {
  expect message(screen_after("nef"))
    == "By the end of the morning this bin is spoiled: 45% paper, and the buyer asks for 95%."
}

test "a bin is judged at the step where the inquiry began, and drawn at the step that's shown" {
  screen = screen_after("n{" ".repeat(5)}f")
  expect screen.contains("step 4 ") and drawn_purity(screen, 0) == "48% < 95%"
  expect message(screen)
    == "By step 5 this bin is not pure enough: 65% paper, and the buyer asks for 95%."
}

test "a stray in the tip has no purity to report" {
  expect message(screen_after("ef")) == "A buyer wanted this, but nothing in the tip is paid for."
}

// A player starts from one of these lines, changes it a little, runs some or all of the morning,
// and follows a stray. Few lines leave a stray in a bin that's paid, but Sunday's solution does.
type Start = solved_sunday | day(u8)
type Changes = List<u8> where it.size <= 6
data Visit { start: Start, changes: Changes, stray: u8, rewinds: u8 }

// What she sees then. `began` is the morning as it stood when she pressed f.
data Sighting { screen: Text, began: Morning, bin: Size }

// Has one for each step at which there's a stray to follow, up to the end of the morning.
fn sightings(visit: Visit) -> List<Sighting> {
  var player = Player.new(), seen = List<Sighting>()
  _ = player.press(match visit.start {
    :solved_sunday => sunday_solution
    :day(day) => "n".repeat(day % week.size)
  })

  for change in visit.changes { _ = player.press(change_keys[change % change_keys.size]) }
  while not player.app.morning().is_over() {
    _ = player.press(" ")
    began = copy player.app.morning()
    _ = player.press("f")
    opened = player.app.inquiry else continue
    screen =
      player.press(down.repeat(visit.stray % opened.strays.size) + left.repeat(visit.rewinds % 6))
    following = player.app.inquiry else panic("the arrows don't end an inquiry")
    seen.push(Sighting { screen, began, bin: following.stray().bin })
    _ = player.press("\r")
  }

  seen
}

// Works from the parts, and not by the buyer's own weighing. The tip and an empty bin have none.
fn model_purity(morning: Morning, bin: Size) -> Int? {
  buyer = try morning.line.buyer_at(bin)
  parts = morning.pieces_at(:bin(bin)).flat_map(piece => piece.parts)
  if parts.is_empty() { return none }
  wanted = parts.filter(part => part.material == buyer.material)
  wanted.sum(part => part.grams) * 100 / parts.sum(part => part.grams)
}

// The morning at the moment that the text names.
fn moment_in(text: Str, morning: Morning) -> Morning {
  if text.contains("the end of the morning") { return finished(morning.line, morning.delivery) }
  rest = text.cut_text("step ").1 else panic("no moment is named in: {text}")
  morning.at_step(rest.cut(' ').0.to_int() else panic("can't read the step in: {text}"))
}

test "every purity in an inquiry is true of the step at the top, or of the moment that it names" (
  visit: Visit,
) {
  for Sighting { screen, began, bin } in sightings(visit) {
    shown = moment_in(screen.lines()[0], began)
    for drawn in 0..began.line.belt.bin_count() {
      figure = drawn_purity(screen, drawn).cut('%').0.to_int()
      expect figure == model_purity(shown, drawn)
    }

    buyer = began.line.buyer_at(bin) else {
      expect not message(screen).contains("%")
      continue
    }

    sentence = message(screen)
    named = moment_in(sentence, began)
    purity = model_purity(named, bin) else panic("the stray is in the bin")
    expect named.steps == began.steps
    expect sentence.starts_with("By the end of the morning") == began.is_over()
    expect sentence.contains("this bin is pure enough") == (purity >= buyer.purity)
    expect sentence.ends_with(
      ": {purity}% {buyer.material.name}, and the buyer asks for {buyer.purity}%."
    )
  }
}

test "a bin that's called spoiled earns nothing that morning" (visit: Visit) {
  for Sighting { screen, began, bin } in sightings(visit) {
    if not screen.contains("is spoiled") { continue }
    buyer = began.line.buyer_at(bin) else panic("the tip can't be spoiled")
    expect buyer.payment(finished(began.line, began.delivery).pieces_at(:bin(bin))) == 0
  }
}

type Action = step | back | to_end | to_start | next_day | previous_day | follow | change(u8)
type Actions = List<Action> where it.size <= 40

fn action_keys(action: Action) -> Text {
  match action {
    :step => " "
    :back => "b"
    :to_end => "e"
    :to_start => "r"
    :next_day => "n"
    :previous_day => "p"
    :follow => "f"
    :change(key) => change_keys[key % change_keys.size]
  }
}

fn expected_result(day: Size, earned: Int) -> Text {
  (goal, record) = (week[day].goal, week[day].record)
  if earned < goal {
    "{earned}¢ is {goal - earned}¢ short of the goal. Press f to follow a stray piece backward."
  } else if earned < record {
    "{earned}¢ wins the day. Press n for another, or try for the record of {record}¢."
  } else {
    "{earned}¢! Nobody in the village has done better. Press n for another day."
  }
}

// Three days start with winning lines that haven't been run, since chance seldom finds one.
test "each day keeps its own line, step and best morning, whatever is pressed" (actions: Actions) {
  var player = Player.new(), day = each(0..week.size)
  _ = player.press("{sunday_solution}n{monday_solution}nnn{thursday_win}ppp" + "n".repeat(day))
  var mornings = List<Morning>(), best = List.filled(week.size, 0)
  for index, puzzle in week {
    var visitor = copy player.app
    visitor.change_day(index - day)
    mornings.push(Morning.new(visitor.morning().line, puzzle.delivery))
  }

  for action in actions {
    var screen = player.press(action_keys(action))
    if player.app.inquiry is not none { screen = player.press("{left}{down}\r") }
    line = player.app.morning().line
    match action {
      :step => mornings[day].step()
      :back => mornings[day] = mornings[day].at_step(max(mornings[day].steps - 1, 0))
      :to_end => mornings[day].finish()
      :to_start => mornings[day] = mornings[day].at_step(0)
      :next_day => day = (day + 1) % 7
      :previous_day => day = (day + 6) % 7
      :follow => {}
      :change(_) => if line != mornings[day].line {
        mornings[day] = Morning.new(line, week[day].delivery)
      }
    }

    expect player.app.morning() == mornings[day]
    if mornings[day].is_over() {
      best[day] = max(best[day], mornings[day].earnings())
      earned = mornings[day].earnings()
      reminder = if earned < best[day] {
        " Your best is {best[day]}¢: press t for that line."
      } else {
        ""
      }

      expect message(screen) == expected_result(day, earned) + reminder
    }

    marks = List.filled_by(week.size, at => {
      if best[at] < week[at].goal { return "{week[at].name[..1]}" }
      if best[at] < week[at].record { "✓" } else { "★" }
    })

    header = screen.lines()[0].trim()
    expect header.starts_with("{week[day].name}: {week[day].title} ")
    expect header.ends_with(" goal {week[day].goal}¢ record {week[day].record}¢ {marks.join("")}")
  }
}

test "the header picks out today" {
  var player = Player.new()
  _ = player.press("nn")
  expect player.screen().cells[0].filter(cell => cell.style.reverse).map(cell => cell.text) == ["W"]
}

test "a morning that earns less than the best says so, and t brings that line back" {
  var player = Player.new()
  expect message(player.press("{monday_solution}e{up}xe"))
    == "0¢ is 30¢ short of the goal. Press f to follow a stray piece backward. Your best is 30¢: press t for that line."
  expect not player.press("b").contains("Your best")
  expect player.press("t") == screen_after("{monday_solution}er{up}")
}

test "a tie keeps the earlier line, and t leaves the cursor where it is" {
  var player = Player.new()
  screen = player.press("{monday_solution}e{up}{right}+e")
  expect screen.contains("< 10 cm")
  expect message(screen) == "30¢! Nobody in the village has done better. Press n for another day."
  expect player.press("t").contains("B Sieve drops what is under 5 cm")
}

test "a line that earns nothing, or hasn't run to its end, isn't a best line" {
  keys: Text = each("x{right}xe1", "{monday_solution}{" ".repeat(11)}{up}x ")
  expect screen_after("{keys}t") == screen_after(keys)
}

test "a win that's short of the best has room to say both" {
  expect message(screen_after("nnn{thursday_win}esnp{thursday_tie}e"))
    == "60¢ wins the day. Press n for another, or try for the record of 66¢. Your best is 64¢: press t for that line."
}

test "s brings back the starting line, and keeps the best" {
  expect message(screen_after("{monday_solution}e{up}{right}+etse"))
    == "24¢ is 6¢ short of the goal. Press f to follow a stray piece backward. Your best is 30¢: press t for that line."
  expect screen_after("+x{right}+{down}x s") == screen_after("{right}{down}")
}

fn Player.line(self) -> read Line { @app.morning().line }

fn line_after(keys: Str) -> Line {
  var player = Player.new()
  _ = player.press(keys)
  player.line()
}

test "u goes back a change at a time, even through t, and the star stays" {
  var player = Player.new()
  _ = player.press("{monday_solution}e{up}xet")
  for keys in ["{monday_solution}{up}x", monday_solution, "2", "", ""] {
    screen = player.press("u")
    expect player.line() == line_after(keys)
    expect screen.contains("step 0 ") and screen.contains("★TWTFSS")
  }
}

test "each day has its own history" {
  var player = Player.new()
  expect player.press("+x1nxpu").contains("Pad A is empty")
  expect player.press("n").contains("Pad A is empty")
  expect player.press("uu") == screen_after("n")
  expect player.press("pu1").contains("under 10 cm")
}

test "with nothing to change, s, t and u don't even stop the belt" {
  expect screen_after("   1stu") == screen_after("   ")

  var player = Player.new()
  _ = player.press(each("   \r", "e\r", "xu \r"))
  before = copy player.app
  _ = player.press("stu")
  expect player.app == before and player.app.is_running
}

test "s, t and u stop the belt and fill the cart, but leave the cursor" {
  var player = Player.new()
  _ = player.press("{monday_solution}ex  \r")
  screen = player.press(each("s", "t", "u"))
  expect screen.contains("step 0 ") and not player.app.is_running and player.app.cursor == :bin(0)
}

test "s, t and u do nothing while following a stray, in the help or in a small window" {
  var player = Player.new()
  _ = player.press("{monday_solution}e{up}xe")
  match each(0..3) {
    0 => expect player.press("f").contains("Stray 1")
    1 => expect player.press("?").contains("Press Enter to play")
    else => player.resize((79, 24))
  }

  before = copy player.app
  _ = player.press(each("s", "t", "u"))
  expect player.app == before
}

type Move = tinker(u8) | finish | other_day | best | start | yesterday | undo
type Moves = List<Move> where it.size <= 40

// What a player with a perfect memory knows of one day. Her present line is the last of `lines`.
data Diary { lines: List<Line>, best: Int = 0, best_line: Line? = none }

test "s, t, y and u give the lines that a player with a perfect memory would" (moves: Moves) {
  var player = Player.new(), diaries = week.map(day => Diary { lines: [day.line] })
  _ = player.press("n".repeat(each(0..week.size)))
  for move in moves {
    _ = player.press(match move {
      :tinker(key) => change_keys[key % change_keys.size]
      :finish => "e"
      :other_day => if player.app.day % 2 == 0 { "n" } else { "p" }
      :best => "t"
      :start => "s"
      :yesterday => "y"
      :undo => "u"
    })

    day = player.app.day
    yesterday = diaries[(day + 6) % 7].lines.last() else panic("a day always has a line")
    edit diary = diaries[day]
    var line = copy diary.lines[diary.lines.size - 1]
    match move {
      :tinker(_) => line = player.line()
      :best => line = diary.best_line else line
      :start => line = week[day].line
      :yesterday => line = copied_by_hand(line, yesterday)
      :other_day => {}
      :undo => {
        diary.lines.truncate(max(diary.lines.size - 1, 1))
        line = diary.lines[diary.lines.size - 1]
      }
      :finish => {
        earned = finished(line, week[day].delivery).earnings()
        if earned > diary.best { (diary.best, diary.best_line) = (earned, line) }
      }
    }

    if diary.lines.last() != line { diary.lines.push(line) }
    expect player.line() == line and bests(player.app) == diaries.map(kept => kept.best)
  }
}

test "the warning of a failed save shows on every page, and covers nothing" {
  var player = Player.new()
  _ = player.press("n".repeat(each(0..week.size)) + each("", "e", "ef", "?"))
  if each(true, false) { player.resize((79, 24)) }
  before = player.press("")
  player.is_saved = false
  after = player.press("")
  expect after.count("Not saved") == 1 and not before.contains("Not saved")
  expect after.replace("Not saved", "").words().list() == before.words().list()
}

// The pads as they're labelled on the screen, and then the bins.
fn Player.station(self) -> Text {
  line = @line()
  pads = List.filled_by(line.belt.pads.size, pad => {
    line.machine_at(pad).map(machine => "{machine.title()} {machine.label()}") else "empty"
  })

  bins = List.filled_by(line.belt.bin_count(), bin => {
    line.buyer_at(bin).map(buyer => "{buyer.material.name}") else "tip"
  })

  "{pads.join(", ")}; {bins.join(", ")}"
}

test "y tries Monday's winning line on Tuesday, and leaves Monday as it was" {
  var player = Player.new()
  _ = player.press("{monday_solution}e")
  expect player.press("ny").contains("step 0 ")
  expect player.station() == "Magnet ■ ≥ 5%, Sieve < 5 cm, empty; steel, tip, tip, glass"
  expect player.press("e").contains(" 6¢ goal")
  expect player.press("{right}{right}1").contains("C Blower drops what is under 200 g")

  monday = player.press("p")
  expect monday == screen_after("{monday_solution}e{up}")
  expect monday.contains("step 12  30¢ goal 30¢ record 30¢ ★TWTFSS")
}

test "y copies a dial and an empty pad, and one u undoes all of it" {
  var player = Player.new()
  _ = player.press("+{right}xny")
  expect player.station() == "Sieve < 10 cm, empty, empty; tip, steel, tip, glass"
  for _ in 0..2 {
    expect player.press("u") == screen_after("n") and player.line() == week[1].line
  }
}

test "y goes by a pad's letter, even on a side belt, and leaves out a machine that today lacks" {
  var player = Player.new()
  _ = player.press("pppy")
  expect player.station()
    == "empty, Sieve < 5 cm, Picker ◆ ≥ 8 cm, Magnet ■ ≥ 5%; tip, tip, glass, steel, plastic"
  expect player.press("e").contains(" 42¢ goal")
}

test "y uses the lower of Saturday's magnets, and tips what nobody buys that day" {
  var player = Player.new()
  _ = player.press("ppy")
  expect player.station()
    == "Magnet ■ ≥ 5%, Picker ■ ≥ 8 cm, Blower < 50 g, Sieve < 5 cm, empty; steel, tip, tip, glass, tip, plastic"
  screen = player.press("e")
  expect screen.contains(" 6¢ goal") and player.press("2") == screen
}

test "Monday's yesterday is Sunday" {
  var player = Player.new()
  _ = player.press("y")
  expect player.station() == "Magnet ■ ≥ 5%, empty; steel, tip, tip"
}

test "y leaves the cursor, and a second y leaves the morning where it is" {
  var player = Player.new()
  _ = player.press("nn{right}y")
  expect player.station() == "empty, Magnet ■ ≥ 5%, Sieve < 5 cm; tip, steel, tip, glass"
  expect player.app.cursor == :pad(1)
  expect player.press("   y").contains("step 3 ") and player.press("e").contains(" 7¢ goal")
}

test "y does nothing while following a stray, in the help or in a small window" {
  var player = Player.new()
  screen = player.press("ne")
  match each(0..3) {
    0 => expect player.press("f").contains("Stray 1")
    1 => expect player.press("?").contains("Press Enter to play")
    else => player.resize((79, 24))
  }

  before = copy player.app
  _ = player.press("y")
  expect player.app == before

  player.resize((80, 24))
  expect player.press("\x1b{up}{left}{left}{left}") == screen
  expect screen.contains("A Blower") and screen.contains("9¢ is 26¢ short of the goal.")
}

test "y copies yesterday's present line, and not its best" {
  var player = Player.new()
  _ = player.press("{monday_solution}esny")
  expect player.station() == "Sieve < 5 cm, Magnet ■ ≥ 5%, empty; tip, steel, tip, glass"
}

test "y stops a running belt, unless there's nothing to change" {
  var player = Player.new()
  expect player.press("n  \ry").contains("step 0 ") and not player.app.is_running
  _ = player.press("  \r")
  before = copy player.app
  _ = player.press("y")
  expect player.app == before and player.app.is_running
}

test "of two pads that want today's only magnet or sieve, y gives it to the earlier" {
  var player = Player.new()
  _ = player.press("ppny")
  expect player.station()
    == "Blower < 100 g, Magnet ■ ≥ 50%, Sieve < 5 cm, Crusher ≥ 5 cm, empty; steel, tip, plastic, tip, tip, glass"
  _ = player.press("5{right}4ny")
  expect player.station() == "Sieve < 15 cm, empty; steel, tip, glass"
}

// What a player would set out from memory, pad by pad and bin by bin.
fn copied_by_hand(today: Line, yesterday: Line) -> Line {
  var line = today, used = List<Size>()
  for pad in 0..line.belt.pads.size {
    line.clear(:pad(pad))
    wanted = yesterday.machine_at(pad) else continue
    for number, machine in today.machines {
      if machine.title() != wanted.title() or used.has(number) { continue }
      used.push(number)
      line.put(:pad(pad), number)
      while line.machine_at(pad) != wanted { line.turn_dial(pad, :up) }
      break
    }
  }

  var matches = List.filled_by(yesterday.belt.bin_count(), bin => yesterday.buyer_at(bin))
  last = matches.remove(matches.size - 1)
  matches.grow_to(line.belt.bin_count(), none)
  matches.truncate(line.belt.bin_count() - 1)
  for bin, matched in matches + [last] {
    line.clear(:bin(bin))
    for number, buyer in today.buyers {
      if matched?.material == buyer.material { line.put(:bin(bin), number) }
    }
  }

  line
}

test "y sets out what a player would by hand, from any line onto any other" (seeds: [u64; 2]) {
  var player = Player.with_any_line(seeds[0])
  _ = player.press("e")
  yesterday = copy player.app.morning()
  _ = player.press("n")
  player.jumble_line(seeds[1])
  _ = player.press("e")
  before = copy player.app

  _ = player.press("y")
  expect player.line() == copied_by_hand(before.morning().line, yesterday.line)
  expect bests(player.app) == bests(before) and player.app.cursor == before.cursor
  expect App.resume(player.app.progress()).morning().line == player.line()

  if player.line() != before.morning().line { _ = player.press("yu") }
  expect player.app.progress() == before.progress()
  _ = player.press("p")
  expect player.app.morning() == yesterday
}
