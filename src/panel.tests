// Reads what's below the station, and checks it against the line and the morning's pieces.
import ./helpers/keys { down, game_keys, left, monday_solution, right, up }
import ./helpers/playing { Player, Screen, description, letters, row_with, screen_after }
import ./helpers/sorting { fate, finished }
import ./inquiry
import ./rubbish { Piece }

// Everything in the list, down its left side and then its right.
fn listed(screen: Screen) -> List<Text> {
  var entries = List<Text>()
  for from in [0, 40] {
    for row in 16..21 { entries.push(screen.words(row, from, from + 40)) }
  }

  entries.filter(entry => not entry.is_empty())
}

// Reads a list of this many kinds through all its pages, and checks that they then go round.
fn read_pages(edit player: Player, kind_count: Size) -> List<Text> {
  first = player.screen()
  var entries = List<Text>()
  if kind_count > 10 {
    while entries.size + 9 < kind_count {
      page = listed(player.screen())
      entries.extend(page[..9])
      expect page[9] == "m: {kind_count - entries.size} more kinds"
      _ = player.press("m")
    }

    expect player.screen().words(20, 40) == "m: back to the top"
  }

  entries.append(listed(player.screen()))
  if kind_count > 10 { _ = entries.pop() }
  _ = player.press("m")
  expect player.screen() == first
  entries
}

fn kinds(entries: [Text]) -> List<Text> { Set.of(entries).keys().sorted() }

fn counted(piece: Piece, all: [Piece]) -> Text {
  "{all.count(other => other == piece)}× {description(piece)}"
}

fn numbered(names: [Text]) -> Text {
  List.filled_by(names.size, at => "{at + 1} {names[at]}").join(" ")
}

// What a pad should list, in order, going by the trails of the finished morning.
fn expected_at_pad(morning: Morning, pad: Size) -> List<Text> {
  var visits = List<(Piece, Text)>()
  for load in finished(morning.line, morning.delivery).loads {
    trail = load.past + [load.now]
    at = trail.find_where(stop => stop.place == :pad(pad)) else continue

    // Fragments share the trail of what they came from, so only the first of them counts it.
    if trail[at + 1..].any(stop => stop.fragment > 0) { continue }
    (here, next) = (trail[at], trail[at + 1])
    visits.push((here.piece, fate(morning.line.belt.pads[pad], here, next).arrow))
  }

  pieces = visits.map(visit => visit.0)
  visits.sort_by(((piece, _)) => (Int(piece.parts[0].material), piece.grams()))
  Set.of(visits.map(((piece, mark)) => "{mark} {counted(piece, pieces)}")).keys()
}

test "a pad's panel gives its machine's rule, what arrives, and what then happens to it" (
  seed: u64,
  steps: u8,
) {
  var player = Player.with_any_line(seed)
  for _ in 0..steps % 24 { player.app.step() }
  line = player.app.morning().line
  for pad in 0..line.belt.pads.size {
    player.go_to(:pad(pad))
    screen = player.screen()
    expect screen.words(14) == "{numbered(line.machines.map(one => "{one.title()}"))} x none"

    machine = line.machine_at(pad)
    expect screen.heading(15) == match machine {
      none => "Pad {letters[pad]} is empty, so everything rides on"
      some(:crusher(gap)) => {
        "{letters[pad]} Crusher crushes what is at least {gap} cm, and drops nothing"
      }
      some(other) => "{letters[pad]} {other.title()} {other.rule()}"
    }

    entries = expected_at_pad(player.app.morning(), pad)
    expect read_pages(edit player, entries.size)
      == if entries.is_empty() { ["Nothing reaches this pad."] } else { entries }
  }
}

fn list_after(keys: Str) -> List<Text> {
  var player = Player.new()
  _ = player.press(keys)
  listed(player.screen())
}

test "at the first pad, the cartload is listed with what that machine does to each item" {
  expect row_with(screen_after(""), "bolt") == "↓ 3× ■ bolt 2 cm 40 g"
  expect row_with(screen_after("x"), "bolt") == "→ 3× ■ bolt 2 cm 40 g"
  expect row_with(screen_after("nn"), "jam jar").starts_with("✕ 4× ◆+■ jam jar 9%■ 12 cm 220 g")
}

test "Monday's magnet lists no bolts or grit at any step, until the sieve is taken away" {
  later: Text = each("", " ", "e")
  (tins, bottles) = (
    "↓ 2× ■ food tin 11 cm 60 g",
    ["→ 2× ◆ beer bottle 22 cm 240 g", "→ 1× ◆ wine bottle 30 cm 450 g"],
  )

  expect list_after("{right}{later}") == [tins, bottles[0], bottles[1]]
  expect list_after("{right}{later}{left}x{right}")
    == ["↓ 3× ■ bolt 2 cm 40 g", tins, bottles[0], bottles[1], "→ 2× * grit 2 cm 120 g"]
}

test "Wednesday's sieve lists the shards that reach it, and not the jars" {
  expect list_after("nn{right}{right}") == [
    "↓ 8× ◆ jar shard 2 cm 66 g",
    "↓ 4× ◆ jar shard 2 cm 68 g",
    "↓ 3× ◆ beer bottle shard 2 cm 80 g",
    "↓ 2× * grit 2 cm 120 g",
    "↓ 1× * stone 4 cm 180 g",
  ]
}

test "a pad that nothing reaches says so" {
  expect list_after("nn{right}3++{right}") == ["Nothing reaches this pad."]
}

test "Friday's side belt lists what the magnet drops, and the main belt lists the rest" {
  steel: List<Text> = ["↓ 1× ■ food tin 11 cm 60 g", "↓ 1× ■ frying pan 28 cm 600 g"]
  expect list_after("nnnn{down}") == steel

  (cart, rest) = (list_after("nnnn"), list_after("nnnn{right}"))
  expect cart[..2] == steel and rest.size == 8
  expect rest.map(entry => entry.cut(' ').1) == cart[2..].map(entry => entry.cut(' ').1)
}

test "the first pad lists the whole cart, with ties in the order that they leave it" {
  day = each(0..days.week.size)
  cart = days.week[day].delivery.sorted_by(item => (Int(item.parts[0].material), item.grams()))
  expect list_after("n".repeat(day) + "x")
    == Set.of(cart.map(item => "→ {counted(item, cart)}")).keys()
}

test "at a bin, its contents are listed" {
  screen = screen_after("e{down}{right}")
  expect row_with(screen, "food tin") == "2× ■ food tin 11 cm 60 g" and not screen.contains("bolt")
  expect screen_after(down).contains("Nothing has landed here.")
}

test "a stray is marked in its bin's list" {
  expect row_with(screen_after("e{down}"), "bolt") == "! 3× ■ bolt 2 cm 40 g"
}

fn check_bin_panel(edit player: Player, bin: Size) {
  player.go_to(:bin(bin))
  screen = player.screen()
  line = player.app.morning().line
  prices = line.buyers.map(buyer => "{buyer.material.name} {buyer.coins_per_kg}¢/kg")
  expect screen.words(14).lower_ascii() == "{numbered(prices)} x tip"
  expect screen.heading(15) == match line.buyer_at(bin) {
    none => "This bin goes to the tip, and earns nothing"
    some(buyer) => {
      "This bin earns {buyer.coins_per_kg}¢ a kg of {buyer.material.name}, "
        + "if it's at least {buyer.purity}% pure by weight"
    }
  }

  pieces = player.app.morning().pieces_at(:bin(bin))
  entries = kinds(pieces.map(piece => {
    mark = if inquiry.is_stray(line, bin, piece) { "! " } else { "" }
    mark + counted(piece, pieces)
  }))

  shown = read_pages(edit player, entries.size)
  expect shown.map(entry => not entry.starts_with("!")).is_sorted()
  expect shown.sorted() == if entries.is_empty() { ["Nothing has landed here."] } else { entries }
}

test "a bin's panel gives its buyer's price and purity, and all that has landed" (seed: u64) {
  var player = Player.with_any_line(seed)
  player.app.skip_to_end()
  for bin in 0..player.app.morning().line.belt.bin_count() { check_bin_panel(edit player, bin) }
}

// On Sunday, the crusher at 5 cm is first, and the cursor is on the blower behind it.
const long_pad_list = "p3-{right}"

// The same with no other machine, once everything has landed in the plastic bin at the cursor.
const long_bin_list = "p3-" + "{right}x".repeat(4) + "e{down}{right}"

// The number of pieces in these entries, and their weight.
fn totals(entries: [Text]) -> (Int, Int) {
  figures = entries.map(entry => entry.replace("×", "").words().filter_map(word => word.to_int()))
  (figures.sum(row => row[0]), figures.sum(row => row[0] * row[row.size - 1]))
}

test "Sunday's blower lists 14 kinds, on pages of nine and five" {
  (first, second) = (list_after(long_pad_list), list_after("{long_pad_list}m"))
  expect first[9] == "m: 5 more kinds" and second[5..] == ["m: back to the top"]

  entries = first[..9] + second[..5]
  expect totals(entries) == (31, 2527)
  expect entries.filter(entry => not entry.starts_with("→")) == [
    "↓ 2× ● crushed yoghurt pot 4 cm 10 g",
    "↓ 3× ▲ crushed drink can 6 cm 15 g",
    "↓ 1× * tea bag 4 cm 12 g",
  ]

  expect list_after("{long_pad_list}mm") == first
  expect list_after("{long_pad_list}m{left}{right}") == first

  whole = list_after("{long_pad_list}m{left}")
  expect whole.size == 10 and totals(whole) == (17, 2527)
}

test "a bin's strays come first on its pages, and turning them leaves the morning alone" {
  (first, second) = (list_after(long_bin_list), list_after("{long_bin_list}m"))
  expect first[9] == "m: 5 more kinds" and second[5..] == ["m: back to the top"]

  entries = first[..9] + second[..5]
  expect totals(entries) == (31, 2527)
  expect entries.map(entry => not entry.starts_with("!")).is_sorted()

  var player = Player.new()
  expect player.press("{long_bin_list}m").contains("step 22 ")
  expect player.screen().words(12).contains("│2,527 g 0¢│")
}

fn is_on_first_page(keys: Str) -> Bool { not list_after(keys).has("m: back to the top") }

test "a list goes back to its first page when the cursor moves, or the day or the list changes" {
  for keys in [right, "{down}{up}", "np", "pn", "+", "+-", "x2", "ef\r"] {
    expect is_on_first_page("{long_pad_list}m{keys}")
  }

  for keys in ["b", "b ", "re", "\re", "{left}{right}", "f{left}\r"] {
    expect is_on_first_page("{long_bin_list}m{keys}")
  }
}

test "a list keeps its page while the cursor, the day and the list stay the same" {
  for keys in [" ", " b", "e", "er", "\r", up, "2", "??"] {
    expect list_after("{long_pad_list}m{keys}") == list_after("{long_pad_list}m")
  }

  for keys in [" ", "e", right, down, "+", "f\r"] {
    expect list_after("{long_bin_list}m{keys}") == list_after("{long_bin_list}m")
  }
}

test "a dial that changes no mark leaves the page as it was" {
  sieve_at_15 = "{long_pad_list}5"  // Everything is shorter than that, once it's crushed.
  expect not is_on_first_page("{sieve_at_15}m+") and is_on_first_page("{sieve_at_15}m++")
}

test "m does nothing on a short list, in the help or while following a stray" {
  keys: Text = each("", "p", "{long_pad_list}?", "{long_bin_list}f", "{long_bin_list}mf")
  var player = Player.new()
  screen = player.press(keys)
  before = copy player.app
  expect player.press("m") == screen and player.app == before
}

test "m doesn't pause a running belt, whose steps turn back a bin's page but not a pad's" {
  is_at_pad = each(true, false)
  var player = Player.new()
  _ = player.press(if is_at_pad { "{long_pad_list}ebb\r" } else { "{long_bin_list}bb\r" })
  steps = player.app.morning().steps
  expect player.press("m").contains("m: back to the top")
  player.wait_beats(1)
  screen = player.press("")
  expect screen.contains("step {steps + 1} ") and screen.contains("m: back to the top") == is_at_pad
}

// Each of these keys is followed by m, or isn't.
type Presses = List<(u8, Bool)> where it.size <= 12

test "whatever is pressed, the page only changes by m or with what's listed" (presses: Presses) {
  var player = Player.new()
  _ = player.press(each("{long_pad_list}m", "{long_bin_list}m"))
  other_keys = game_keys.filter(key => key != "m")
  for (key, turns_page) in presses {
    before = copy player.app
    _ = player.press(other_keys[key % other_keys.size])
    now = copy player.app
    is_same =
      now.day == before.day and now.cursor == before.cursor and now.listed() == before.listed()
    expect now.page == if is_same { before.page } else { 0 }
    if not turns_page { continue }

    _ = player.press("m")
    can_turn = now.listed().size > 10 and not now.is_showing_help and now.inquiry is none

    // No day has 19 kinds.
    expect player.app.page == if can_turn { 1 - now.page } else { now.page }
  }
}

test "the message gives the brief, then what's about to happen, and then the result" {
  expect screen_after("").contains("What meets a machine's test drops")
  expect row_with(screen_after("  "), "Next:") == "Next: A grit ↓ B food tin ↓"
  expect screen_after("e").contains("24¢ is 6¢ short of the goal.")
  expect screen_after("{monday_solution}e").contains("Nobody in the village has done better.")
}

test "every day's brief and cartload fit on the screen" {
  for index, day in days.week {
    screen = screen_after("n".repeat(index))
    expect playing.message(screen) == day.brief
    expect day.delivery.all(item => screen.contains(item.name))
  }
}

// What each pad did in the morning's latest step, going by the pieces' trails.
fn latest_moves(morning: Morning) -> Text {
  var told = "Next:"
  for index, pad in morning.line.belt.pads {
    var moves = List<Text>()
    for load in morning.loads {
      from = load.past.last() else continue
      if from.place != :pad(index) or load.item + 1 + load.past.size != morning.steps { continue }
      moves.push_unique("{from.piece.title()} {fate(pad, from, load.now).arrow}")
    }

    if not moves.is_empty() { told.add(" {letters[index]} {moves.join(" ")}") }
  }

  told
}

fn check_forecasts(edit player: Player) {
  keys = player.screen().words(23)
  player.app.step()
  while not player.app.morning().is_over() {
    screen = player.screen()
    player.app.step()
    expect "{screen.words(21)} {screen.words(22)}".trim() == latest_moves(player.app.morning())
    expect screen.words(23) == keys
  }
}

test "what's said to come next is what then happens" (seed: u64) {
  var player = Player.with_any_line(seed)
  check_forecasts(edit player)
}

test "the longest forecasts and lists, with everything crushed into one bin, are still true" {
  var player = Player.with_any_line(0)
  line = copy player.app.morning().line
  crusher = line.machines.find_where(machine => machine is :crusher(_)) else return
  for pad in reverse 0..line.belt.pads.size {
    player.go_to(:pad(pad))
    player.app.clear()
  }

  player.app.put(crusher)
  while player.app.morning().line.machine_at(0) != :crusher(5) { player.app.turn_dial(:up) }
  check_forecasts(edit player)
  check_bin_panel(edit player, line.belt.pads.size)
}

test "earning exactly the goal wins the day, and a coin less doesn't" {
  morning = finished(days.week[0].line, days.week[0].delivery)
  results = [(25, 26), (24, 25), (24, 24)].map(((goal, record)) => {
    message(Day { ..days.week[0], goal, record }, morning)[0].text
  })

  expect results == [
    "24¢ is 1¢ short of the goal.",
    "24¢ wins the day.",
    "24¢! Nobody in the village has done better.",
  ]
}

test "the choices pick out what's at the cursor, and underline what's in the shed" {
  var player = Player.new()
  _ = player.press("p")
  cells = player.screen().cells[14]
  expect cells.filter(cell => cell.style == chosen).map(cell => cell.text).join("") == "Magnet"
  expect cells.filter(cell => cell.style.underline).map(cell => cell.text).join("") == "Picker"
}
