// Reads the station off the screen, and checks it against the morning's pieces, part by part. It
// finds things by their outlines, and uses none of the drawing's or the buyers' arithmetic.
import colors { ColorSupport }
import extra/term_ui as ui
import ./helpers/keys { down, right, sunday_solution }
import ./helpers/playing { Player, Screen, is_red, letters, screen_after }
import ./rubbish { Part, Piece }

test "the machines show their tests, and the bins the purity that they need" {
  screen = screen_after("")
  for text in ["Monday", "A Sieve", "< 5 cm", "B Magnet", "■ ≥ 5%", "needs 90%", "needs 95%"] {
    expect screen.contains(text)
  }
}

test "at the end of the morning, everything is in the bins and the clean ones are paid" {
  screen = screen_after("e")
  expect screen.contains("delivered 1,410 g = belts 0 g + bins 1,410 g")
  expect screen.contains("100% ≥ 90%") and screen.contains("24¢ goal 30¢")
}

test "a spoiled bin says by how much" {
  // It has 310 g of paper in 674 g, which is just short of 46%.
  expect screen_after("ne").contains("45% < 95%")
}

test "a bin that holds too much to show says so" {
  screen = screen_after("pp4{right}x{right}x{down}{right}e")
  expect screen.contains("│…") and screen.contains("more kinds")
}

test "the cursor can be seen without colour" {
  var player = Player.new()
  _ = player.press(right)
  expect ui.highlighted_text(player.look()).contains("B Magnet")
  _ = player.press(down)
  expect ui.highlighted_text(player.look()).contains("■ Steel")
}

test "whatever is pressed, the weights on the screen add up" (day: u8, choices: List<u8>) {
  var player = Player.new()
  _ = player.press("n".repeat(day % 7))
  for choice in choices.first_items(60) {
    events = player.session.active_events().filter(event => event is not :key(:char('q'), _))
    player.session.send_event(events[choice % events.size])
    ledger = player.look().text().lines()[1].cut_text("delivered").1 else continue
    [delivered, belts, bins] = ledger.replace(",", "")
        .words()
        .filter_map(word => word.to_int()) else {
      panic("can't read {ledger}")
    }

    expect delivered == belts + bins
  }
}

// Returns the top left corner of the pad that has this one's letter.
fn find_pad(screen: Screen, pad: Size) -> (Int, Int) {
  for row, cells in screen.cells {
    for column in 0..cells.size - 1 {
      if cells[column].text == "╭" and cells[column + 1].text == letters[pad] {
        return (column, row)
      }
    }
  }

  panic("pad {letters[pad]} isn't drawn")
}

// Returns the column of each bin's left wall.
fn find_bins(screen: Screen) -> List<Int> {
  List.filled_by(80, column => Int(column)).filter(column => screen.cells[13][column].text == "╰")
}

fn find_mouth(screen: Screen, wall: Int) -> Int {
  if screen.cells[9][wall].text == "│" { 7 } else { 10 }
}

fn writing(screen: Screen, row: Int, from: Int, to: Int) -> Text {
  screen.words(row, from, to).replace("─", "")
}

fn lying_at(morning: Morning, place: Place) -> List<Piece> {
  morning.loads.filter_map(load => if load.now.place == place { load.now.piece } else { none })
}

fn parts_of(pieces: [Piece]) -> List<Part> { pieces.flat_map(piece => piece.parts) }

fn weight(parts: [Part]) -> Int { parts.sum(part => part.grams) }

// Returns the weight on the pad.
fn check_pad(screen: Screen, morning: Morning, pad: Size) -> Int {
  (left, top) = find_pad(screen, pad)
  machine = morning.line.machine_at(pad)
  expect writing(screen, top, left + 3, left + 10) == (machine?.title() else "empty")
  expect writing(screen, top + 2, left + 1, left + 10) == (machine?.label() else "")

  riding = lying_at(morning, :pad(pad))
  expect screen.words(top + 1, left + 1, left + 10)
    == riding.map(piece => piece.parts.map(part => part.material.symbol).join("+")).join(" ")
  weight(parts_of(riding))
}

// Returns the weight and the payment that the bin shows.
fn check_bin(screen: Screen, morning: Morning, bin: Size, wall: Int) -> (Int, Int) {
  [purity, scales, name] = [11, 12, 13].map(row => writing(screen, row, wall + 1, wall + 12))
    else panic("there are three rows")
  parts = parts_of(lying_at(morning, :bin(bin)))
  total = weight(parts)
  buyer = morning.line.buyer_at(bin) else {
    expect purity == "" and scales == "{total.with_commas()} g" and name == "Tip"
    return (total, 0)
  }

  wanted = weight(parts.filter(part => part.material == buyer.material))
  is_paid = wanted * 100 >= total * buyer.purity
  coins = if is_paid { wanted * buyer.coins_per_kg / 1000 } else { 0 }
  expect name.lower_ascii() == "{buyer.material.symbol} {buyer.material.name}"
  expect scales.replace(" ", "") == "{total.with_commas()}g{coins}¢"
  expect purity
    == if total == 0 {
      "needs {buyer.purity}%"
    } else {
      "{wanted * 100 / total}% {if is_paid { "≥" } else { "<" }} {buyer.purity}%"
    }

  expect (screen.cells[11][wall + 6].style.color == :red) == not is_paid
  (total, coins)
}

// A heap has a symbol for each piece, or else an ellipsis and then those that landed last.
fn check_heap(screen: Screen, morning: Morning, bin: Size, wall: Int) {
  var heap = List<Run>(), row = 10
  while screen.cells[row][wall].text == "│" {
    heap.append(screen.cells[row][wall + 1..wall + 12].filter(cell => cell.text != " "))
    row -= 1
  }

  pieces = lying_at(morning, :bin(bin))
  expect heap.size == min(pieces.size, 11 * (10 - row))
  if heap.size < pieces.size { expect heap.remove(0).text == "…" }
  for at, piece in pieces.last_items(heap.size) {
    Run { text, style, .. } = heap[at]
    expect text == piece.parts[0].material.symbol
    if style.reverse { continue }  // It's being followed.
    expect style.underline == (piece.parts.size > 1)
    expect is_red(style.color) == inquiry.is_stray(morning.line, bin, piece)
  }
}

fn check_station(screen: Screen, morning: Morning) {
  var on_belts = 0, in_bins = 0, earned = 0
  for pad in 0..morning.line.belt.pads.size { on_belts += check_pad(screen, morning, pad) }
  walls = find_bins(screen)
  expect walls.size == morning.line.belt.pads.size + 1
  for bin, wall in walls {
    check_heap(screen, morning, bin, wall)
    (grams, coins) = check_bin(screen, morning, bin, wall)
    in_bins += grams
    earned += coins
  }

  expect screen.words(0).contains(" step {morning.steps} {earned}¢ goal ")

  tipped = morning.delivery.first_items(morning.steps)
  waiting = morning.delivery[tipped.size..].map(item => item.parts[0].material.symbol).join("")
  delivered = weight(parts_of(tipped))
  expect delivered == on_belts + in_bins
  expect screen.words(1)
    == "Cart {if waiting.is_empty() { "empty" } else { waiting[..] }} "
      + "delivered {delivered.with_commas()} g = "
      + "belts {on_belts.with_commas()} g + bins {in_bins.with_commas()} g"
}

fn check_morning(take player: Player) {
  loop {
    screen = player.screen()
    check_station(screen, player.app.morning())
    if player.app.morning().is_over() { return }
    player.app.step()
  }
}

test "at every step, each pad and bin shows what's there, and the totals add up" (seed: u64) {
  check_morning(Player.with_any_line(seed))
}

test "the same holds of a line with four paid bins, one of them only just" {
  var player = Player.new()
  _ = player.press(sunday_solution)
  check_morning(player)
}

test "on any colour terminal, a heap's strays are red and the rest of it isn't" (seed: u64) {
  var player = Player.with_any_line(seed)
  player.app.skip_to_end()
  for palette in [ColorSupport.ansi16, :ansi256, :true_color] {
    screen = player.screen_in(palette)
    for bin, wall in find_bins(screen) { check_heap(screen, player.app.morning(), bin, wall) }
  }
}

// Follows a drawn belt from this cell, and returns the pad or the bin where it stops.
fn belt_end(screen: Screen, start: (Int, Int)) -> Place? {
  var column = start.0, row = start.1
  while screen.cells[row][column].text == "═" { column += 1 }
  if screen.cells[row][column].text == "╡" {
    return :pad(try letters.find(screen.cells[row - 1][column + 1].text))
  }

  while screen.cells[row][column].text is "╗" | "║" { row += 1 }
  if screen.cells[row][column - 5].text == "╭" {
    return :pad(try letters.find(screen.cells[row][column - 4].text))
  }

  if screen.cells[row][column - 6].text != "│" { return none }
  :bin(try find_bins(screen).find(column - 6))
}

test "the belts that are drawn lead where the rubbish goes" {
  var player = Player.with_any_line(0)
  screen = player.screen()
  expect belt_end(screen, (0, 3)) == :pad(0)
  for index, pad in player.app.morning().line.belt.pads {
    (left, top) = find_pad(screen, index)
    expect belt_end(screen, (left + 5, top + 3)) == pad.chute
    expect belt_end(screen, (left + 11, top + 1)) == pad.onward
  }
}

test "a bin's walls are six rows high, or three below a side belt" {
  var player = Player.with_any_line(0)
  screen = player.screen()
  height = if player.line().belt.pads.any(pad => pad.is_on_side_belt) { 3 } else { 6 }
  for wall in find_bins(screen) {
    expect screen.cells.count(row => row[wall].text == "│") == height
  }
}

// The symbols that are picked out, on this pad or in this bin.
fn picked_out(screen: Screen, place: Place) -> Text {
  (left, top, end) = match place {
    :pad(pad) => {
      (column, row) = find_pad(screen, pad)
      (column, row + 1, row + 2)
    }
    :bin(bin) => {
      wall = find_bins(screen)[bin]
      (wall + 1, find_mouth(screen, wall), 11)
    }
  }

  cells = screen.cells[top..end].flat_map(row => copy row[left..left + 11])
  cells.filter(cell => cell.style.reverse).map(cell => cell.text).join("")
}

// The places that a lit belt leads into.
fn lit_places(screen: Screen, belt: Belt) -> List<Place> {
  var lit = List<Place>()
  for pad in 0..belt.pads.size {
    (left, top) = find_pad(screen, pad)
    entrances = [screen.cells[top + 1][left - 1], screen.cells[top - 1][left + 5]]
    if entrances.any(cell => cell.style.color == :yellow) { lit.push(:pad(pad)) }
  }

  for bin, wall in find_bins(screen) {
    if screen.cells[find_mouth(screen, wall) - 1][wall + 6].style.color == :yellow {
      lit.push(:bin(bin))
    }
  }

  lit
}

// Follows each stray back to the cart.
fn check_rewinding(take player: Player) {
  var history: List<Morning> = [player.app.morning()]
  while not player.app.morning().is_over() {
    player.app.step()
    history.push(player.app.morning())
  }

  _ = player.press("f")
  stray_count = player.app.inquiry?.strays.size else 0
  for _ in 0..stray_count {
    load = copy (player.app.inquiry else panic("the arrows don't end an inquiry")).stray().load
    for at, now in reverse load.past + [load.now] {
      was = Load { item: load.item, past: copy load.past[..at], now }
      then = history.first_where(morning => morning.loads.has(was)) else panic("it was never there")
      screen = player.screen()
      check_station(screen, then)
      expect lit_places(screen, then.line.belt) == (was.past + [now]).map(stop => stop.place)

      symbols = now.piece.parts.map(part => part.material.symbol)
      expect picked_out(screen, now.place)
        == if now.place is :pad(_) { symbols.join("+") } else { "{symbols[0]}" }
      _ = player.press(keys.left)
    }

    _ = player.press(down)
  }
}

test "rewinding shows the station as it was when the stray got there, and picks it out" (
  seed: u64,
) {
  check_rewinding(Player.with_any_line(seed))
}
