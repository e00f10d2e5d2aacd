// Reads what's below the station, and checks it against the line and the morning's pieces.
import ./playing { Player, Screen, description, letters }

// Everything in the list, down its left side and then its right.
fn listed(screen: Screen) -> List<Text> {
  var entries = List<Text>()
  for from in [0, 40] {
    for row in 16..21 { entries.push(screen.words(row, from, from + 40)) }
  }

  entries.filter(entry => not entry.is_empty())
}

fn kinds(entries: [Text]) -> List<Text> { Set.of(entries).keys().sorted() }

fn counted(piece: Piece, all: [Piece]) -> Text {
  "{all.count(other => other == piece)}× {description(piece)}"
}

fn numbered(names: [Text]) -> Text {
  List.filled_by(names.size, at => "{at + 1} {names[at]}").join(" ")
}

test "a pad's panel gives its machine's rule, and what that does to each item" (seed: u64) {
  var player = Player.with_any_line(seed)
  (line, cart) = (player.app.morning().line, player.app.morning().delivery)
  for pad in 0..line.belt.pads.size {
    player.go_to(:pad(pad))
    screen = player.screen()
    expect screen.words(14) == "{numbered(line.machines.map(one => "{one.title()}"))} x none"

    machine = line.machine_at(pad)
    expect screen.heading(15) == match machine {
      none => "Pad {letters[pad]} is empty, so everything rides on"
      some(:crusher(gap)) => {
        "{letters[pad]} Crusher crushes what is at least {gap} cm, and drops nothing"
      }
      some(other) => "{letters[pad]} {other.title()} {other.rule()}"
    }

    taken = if machine is some(:crusher(_)) { "✕" } else { "↓" }
    expect listed(screen).sorted() == kinds(cart.map(item => {
      mark = if machine is some(present) and present.takes(item) { taken } else { "→" }
      "{mark} {counted(item, cart)}"
    }))
  }
}

fn check_bin_panel(edit player: Player, bin: Size) {
  player.go_to(:bin(bin))
  screen = player.screen()
  line = player.app.morning().line
  prices = line.buyers.map(buyer => "{buyer.material.name} {buyer.coins_per_kg}¢/kg")
  expect screen.words(14).lower_ascii() == "{numbered(prices)} x tip"
  expect screen.heading(15) == match line.buyer_at(bin) {
    none => "This bin goes to the tip, and earns nothing"
    some(buyer) => {
      "This bin earns {buyer.coins_per_kg}¢ a kg of {buyer.material.name}, "
        + "if it's at least {buyer.purity}% pure by weight"
    }
  }

  pieces = player.app.morning().pieces_at(:bin(bin))
  entries = kinds(pieces.map(piece => {
    mark = if inquiry.is_stray(line, bin, piece) { "! " } else { "" }
    mark + counted(piece, pieces)
  }))

  shown = listed(screen)
  expect shown.map(entry => not entry.starts_with("!")).is_sorted()
  if entries.is_empty() {
    expect shown == ["Nothing has landed here."]
  } else if entries.size <= 10 {
    expect shown.sorted() == entries
  } else {
    expect entries.count(entry => shown.has(entry)) == 9
    expect shown[9] == "and {entries.size - 9} more kinds"
  }
}

test "a bin's panel gives its buyer's price and purity, and all that has landed" (seed: u64) {
  var player = Player.with_any_line(seed)
  player.app.skip_to_end()
  for bin in 0..player.app.morning().line.belt.bin_count() { check_bin_panel(edit player, bin) }
}

// Tells what each pad did in the morning's latest step from where its pieces went, and not from
// its machine.
fn latest_moves(morning: Morning) -> Text {
  var told = "Next:"
  for index, pad in morning.line.belt.pads {
    var moves = List<Text>()
    for load in morning.loads {
      from = load.past.last() else continue
      if from.place != :pad(index) or load.item + 1 + load.past.size != morning.steps { continue }
      is_crushed = load.now.piece != from.piece
      mark = if load.now.place == pad.chute { "↓" } else if is_crushed { "✕" } else { "→" }
      moves.push_unique("{from.piece.title()} {mark}")
    }

    if not moves.is_empty() { told.add(" {letters[index]} {moves.join(" ")}") }
  }

  told
}

fn check_forecasts(edit player: Player) {
  keys = player.screen().words(23)
  player.app.step()
  while not player.app.morning().is_over() {
    screen = player.screen()
    player.app.step()
    expect "{screen.words(21)} {screen.words(22)}".trim() == latest_moves(player.app.morning())
    expect screen.words(23) == keys
  }
}

test "what's said to come next is what then happens" (seed: u64) {
  var player = Player.with_any_line(seed)
  check_forecasts(edit player)
}

test "the longest forecasts and lists, with everything crushed into one bin, are still true" {
  var player = Player.with_any_line(0)
  line = copy player.app.morning().line
  crusher = line.machines.find_where(machine => machine is :crusher(_)) else return
  for pad in reverse 0..line.belt.pads.size {
    player.go_to(:pad(pad))
    player.app.clear()
  }

  player.app.put(crusher)
  while player.app.morning().line.machine_at(0) != :crusher(5) { player.app.turn_dial(:up) }
  check_forecasts(edit player)
  check_bin_panel(edit player, line.belt.pads.size)
}

test "earning exactly the goal wins the day, and a coin less doesn't" {
  var morning = Morning.new(days.week[0].line, days.week[0].delivery)
  morning.finish()
  results = [(25, 26), (24, 25), (24, 24)].map(((goal, record)) => {
    message(Day { ..days.week[0], goal, record }, morning)[0].text
  })

  expect results == [
    "24¢ is 1¢ short of the goal.",
    "24¢ wins the day.",
    "24¢! Nobody in the village has done better.",
  ]
}

test "the choices pick out what's at the cursor, and underline what's in the shed" {
  var player = Player.new()
  _ = player.press("p")
  cells = player.screen().cells[14]
  expect cells.filter(cell => cell.style == chosen).map(cell => cell.text).join("") == "Magnet"
  expect cells.filter(cell => cell.style.underline).map(cell => cell.text).join("") == "Picker"
}
