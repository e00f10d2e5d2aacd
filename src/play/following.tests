// Following a stray, and what the sentence below its trail says of its bin.
import extra/term_ui as ui
import ../days { week }
import ../helpers/keys { change_keys, down, left, monday_solution, right, sunday_solution, up }
import ../helpers/playing { Player, message, row_with, screen_after }
import ../helpers/sorting { finished }
import ../morning { Morning }

// The purity that's drawn on a bin, between its two walls.
fn drawn_purity(screen: Str, bin: Size) -> Text {
  screen.lines()[11].split_text("│").list()[2 * bin + 1].trim()
}

test "following a shard shows each test that it met, and its condition at the time" {
  rows = screen_after("nnef").lines()[14..19].map(row => row.words().list().join(" "))
  expect rows[0].contains("Stray 1 of 2: 12× jar shard in the tip")
  expect rows[1..] == [
    "A Crusher ≥ 5 cm ◆+■ jam jar 9%■ 12 cm 220 g at least 5 cm: crushed",
    "B Magnet ■ ≥ 5% ◆ jar shard 2 cm 66 g 0% steel: rode on",
    "C Sieve < 5 cm ◆ jar shard 2 cm 66 g under 5 cm: dropped",
    "▸In tip ◆ jar shard 2 cm 66 g",
  ]
}

test "rewinding takes the whole station back, with the piece picked out" {
  var player = Player.new()
  screen = player.press("nnef{left}{left}{left}")
  expect screen.contains("▸A Crusher") and not screen.contains("Cart empty")
  expect ui.highlighted_text(player.look()).contains("◆+■")
  expect player.press(right).contains("▸B Magnet")
}

test "leaving an inquiry goes back to the present, with the cursor on the machine to mend" {
  expect screen_after("nnef{left}\r") == screen_after("nne{right}{right}")
}

test "an inquiry starts with the cursor's bin, and goes round the others" {
  expect screen_after("ne{down}f").contains("Stray 1 of 5: 2× food tin in the paper bin")
  expect screen_after("ne{down}f{up}").contains("Stray 5 of 5")
  expect row_with(screen_after("nnnne{down}{down}{right}{right}f"), "Stray")
    .contains("pop bottle in the aluminium bin")
}

test "f does nothing when nothing has strayed" {
  expect screen_after("{monday_solution}ef") == screen_after("{monday_solution}e")
}

test "a bin that ends pure enough says so below the longest trail, wherever that's rewound to" {
  sentence =
    "By the end of the morning this bin is pure enough: 90% plastic, and the buyer asks for 90%."
  var player = Player.new()
  landed = player.press("{sunday_solution}ef")
  expect landed.contains("3× crushed drink can in the plastic bin")
  expect landed.contains("step 8 ") and drawn_purity(landed, 5) == "0% < 90%"
  for at, stop in ["A Sieve", "B Crusher", "C Picker", "D Sieve", "E Magnet", "▸In plastic bin"] {
    expect landed.lines()[15 + at].trim().starts_with(stop)
  }

  expect message(landed) == sentence

  rewound = player.press(left.repeat(5))
  expect rewound.contains("step 3 ") and drawn_purity(rewound, 5) == "needs 90%"
  expect message(rewound) == sentence
  expect player.press(right.repeat(5)) == landed
}

test "a bin isn't spoiled before the morning is over" {
  screen = screen_after("{sunday_solution}{" ".repeat(8)}f")
  expect message(screen)
    == "By step 8 this bin is not pure enough: 0% plastic, and the buyer asks for 90%."
  expect not screen.contains("spoiled")
}

test "a bin can be pure enough one step before the morning is over" {
  var player = Player.new()
  expect message(player.press("{sunday_solution}ebf"))
    == "By step 21 this bin is pure enough: 90% plastic, and the buyer asks for 90%."
  expect message(player.press("\r f")).starts_with("By the end of the morning this bin is pure")
}

test "a bin that ends short of its purity is spoiled" {
  expect message(screen_after("nef"))
    == "By the end of the morning this bin is spoiled: 45% paper, and the buyer asks for 95%."
}

test "a bin is judged at the step where the inquiry began, and drawn at the step that's shown" {
  screen = screen_after("n{" ".repeat(5)}f")
  expect screen.contains("step 4 ") and drawn_purity(screen, 0) == "48% < 95%"
  expect message(screen)
    == "By step 5 this bin is not pure enough: 65% paper, and the buyer asks for 95%."
}

test "a stray in the tip has no purity to report" {
  expect message(screen_after("ef")) == "A buyer wanted this, but nothing in the tip is paid for."
}

// The rest of this file follows strays on generated lines, and checks them against a model.

// A player starts from one of these lines, changes it a little, runs some or all of the morning,
// and follows a stray. Few lines leave a stray in a bin that's paid, but Sunday's solution does.
type Start = solved_sunday | day(u8)
type Changes = List<u8> where it.size <= 6
data Visit { start: Start, changes: Changes, stray: u8, rewinds: u8 }

// What she sees then. `began` is the morning as it stood when she pressed f.
data Sighting { screen: Text, began: Morning, bin: Size }

// Has one for each step at which there's a stray to follow, up to the end of the morning.
fn sightings(visit: Visit) -> List<Sighting> {
  var player = Player.new(), seen = List<Sighting>()
  _ = player.press(match visit.start {
    :solved_sunday => sunday_solution
    :day(day) => "n".repeat(day % week.size)
  })

  for change in visit.changes { _ = player.press(change_keys[change % change_keys.size]) }
  while not player.app.morning().is_over() {
    _ = player.press(" ")
    began = copy player.app.morning()
    _ = player.press("f")
    opened = player.app.inquiry else continue
    screen =
      player.press(down.repeat(visit.stray % opened.strays.size) + left.repeat(visit.rewinds % 6))
    following = player.app.inquiry else panic("the arrows don't end an inquiry")
    seen.push(Sighting { screen, began, bin: following.stray().bin })
    _ = player.press("\r")
  }

  seen
}

// Works from the parts, and not by the buyer's own weighing. The tip and an empty bin have none.
fn model_purity(morning: Morning, bin: Size) -> Int? {
  buyer = try morning.line.buyer_at(bin)
  parts = morning.pieces_at(:bin(bin)).flat_map(piece => piece.parts)
  if parts.is_empty() { return none }
  wanted = parts.filter(part => part.material == buyer.material)
  wanted.sum(part => part.grams) * 100 / parts.sum(part => part.grams)
}

// The morning at the moment that the text names.
fn moment_in(text: Str, morning: Morning) -> Morning {
  if text.contains("the end of the morning") { return finished(morning.line, morning.delivery) }
  rest = text.cut_text("step ").1 else panic("no moment is named in: {text}")
  morning.at_step(rest.cut(' ').0.to_int() else panic("can't read the step in: {text}"))
}

test "every purity in an inquiry is true of the step at the top, or of the moment that it names" (
  visit: Visit,
) {
  for Sighting { screen, began, bin } in sightings(visit) {
    shown = moment_in(screen.lines()[0], began)
    for drawn in 0..began.line.belt.bin_count() {
      figure = drawn_purity(screen, drawn).cut('%').0.to_int()
      expect figure == model_purity(shown, drawn)
    }

    buyer = began.line.buyer_at(bin) else {
      expect not message(screen).contains("%")
      continue
    }

    sentence = message(screen)
    named = moment_in(sentence, began)
    purity = model_purity(named, bin) else panic("the stray is in the bin")
    expect named.steps == began.steps
    expect sentence.starts_with("By the end of the morning") == began.is_over()
    expect sentence.contains("this bin is pure enough") == (purity >= buyer.purity)
    expect sentence.ends_with(
      ": {purity}% {buyer.material.name}, and the buyer asks for {buyer.purity}%."
    )
  }
}

test "a bin that's called spoiled earns nothing that morning" (visit: Visit) {
  for Sighting { screen, began, bin } in sightings(visit) {
    if not screen.contains("is spoiled") { continue }
    buyer = began.line.buyer_at(bin) else panic("the tip can't be spoiled")
    expect buyer.payment(finished(began.line, began.delivery).pieces_at(:bin(bin))) == 0
  }
}
