// The line that y sets out. What it has in common with u, s and t is in changing.tests.
import ../app { App }
import ../days { week }
import ../helpers/keys { monday_solution, right, up }
import ../helpers/playing { Player, bests, screen_after }
import ../line { Line }

// The pads as they're labelled on the screen, and then the bins.
fn Player.station(self) -> Text {
  line = @line()
  pads = List.filled_by(line.belt.pads.size, pad => {
    line.machine_at(pad).map(machine => "{machine.title()} {machine.label()}") else "empty"
  })

  bins = List.filled_by(line.belt.bin_count(), bin => {
    line.buyer_at(bin).map(buyer => "{buyer.material.name}") else "tip"
  })

  "{pads.join(", ")}; {bins.join(", ")}"
}

test "y tries Monday's winning line on Tuesday, and leaves Monday as it was" {
  var player = Player.new()
  _ = player.press("{monday_solution}e")
  expect player.press("ny").contains("step 0 ")
  expect player.station() == "Magnet ■ ≥ 5%, Sieve < 5 cm, empty; steel, tip, tip, glass"
  expect player.press("e").contains(" 6¢ goal")
  expect player.press("{right}{right}1").contains("C Blower drops what is under 200 g")

  monday = player.press("p")
  expect monday == screen_after("{monday_solution}e{up}")
  expect monday.contains("step 12  30¢ goal 30¢ record 30¢ ★TWTFSS")
}

test "y copies yesterday's present line, and not its best" {
  var player = Player.new()
  _ = player.press("{monday_solution}esny")
  expect player.station() == "Sieve < 5 cm, Magnet ■ ≥ 5%, empty; tip, steel, tip, glass"
}

test "y copies a dial and an empty pad, and one u undoes all of it" {
  var player = Player.new()
  _ = player.press("+{right}xny")
  expect player.station() == "Sieve < 10 cm, empty, empty; tip, steel, tip, glass"
  for _ in 0..2 {
    expect player.press("u") == screen_after("n") and player.line() == week[1].line
  }
}

test "Monday's yesterday is Sunday" {
  var player = Player.new()
  _ = player.press("y")
  expect player.station() == "Magnet ■ ≥ 5%, empty; steel, tip, tip"
}

test "y goes by a pad's letter, even on a side belt, and leaves out a machine that today lacks" {
  var player = Player.new()
  _ = player.press("pppy")
  expect player.station()
    == "empty, Sieve < 5 cm, Picker ◆ ≥ 8 cm, Magnet ■ ≥ 5%; tip, tip, glass, steel, plastic"
  expect player.press("e").contains(" 42¢ goal")
}

test "y uses the lower of Saturday's magnets, and tips what nobody buys that day" {
  var player = Player.new()
  _ = player.press("ppy")
  expect player.station()
    == "Magnet ■ ≥ 5%, Picker ■ ≥ 8 cm, Blower < 50 g, Sieve < 5 cm, empty; steel, tip, tip, glass, tip, plastic"
  screen = player.press("e")
  expect screen.contains(" 6¢ goal") and player.press("2") == screen
}

test "of two pads that want today's only magnet or sieve, y gives it to the earlier" {
  var player = Player.new()
  _ = player.press("ppny")
  expect player.station()
    == "Blower < 100 g, Magnet ■ ≥ 50%, Sieve < 5 cm, Crusher ≥ 5 cm, empty; steel, tip, plastic, tip, tip, glass"
  _ = player.press("5{right}4ny")
  expect player.station() == "Sieve < 15 cm, empty; steel, tip, glass"
}

test "y leaves the cursor, and a second y leaves the morning where it is" {
  var player = Player.new()
  _ = player.press("nn{right}y")
  expect player.station() == "empty, Magnet ■ ≥ 5%, Sieve < 5 cm; tip, steel, tip, glass"
  expect player.app.cursor == :pad(1)
  expect player.press("   y").contains("step 3 ") and player.press("e").contains(" 7¢ goal")
}

// The rest of this file checks y against a model, on generated lines.

// What a player would set out from memory, pad by pad and bin by bin.
pub fn copied_by_hand(today: Line, yesterday: Line) -> Line {
  var line = today, used = List<Size>()
  for pad in 0..line.belt.pads.size {
    line.clear(:pad(pad))
    wanted = yesterday.machine_at(pad) else continue
    for number, machine in today.machines {
      if machine.title() != wanted.title() or used.has(number) { continue }
      used.push(number)
      line.put(:pad(pad), number)
      while line.machine_at(pad) != wanted { line.turn_dial(pad, :up) }
      break
    }
  }

  var matches = List.filled_by(yesterday.belt.bin_count(), bin => yesterday.buyer_at(bin))
  last = matches.remove(matches.size - 1)
  matches.grow_to(line.belt.bin_count(), none)
  matches.truncate(line.belt.bin_count() - 1)
  for bin, matched in matches + [last] {
    line.clear(:bin(bin))
    for number, buyer in today.buyers {
      if matched?.material == buyer.material { line.put(:bin(bin), number) }
    }
  }

  line
}

test "y sets out what a player would by hand, from any line onto any other" (seeds: [u64; 2]) {
  var player = Player.with_any_line(seeds[0])
  _ = player.press("e")
  yesterday = copy player.app.morning()
  _ = player.press("n")
  player.jumble_line(seeds[1])
  _ = player.press("e")
  before = copy player.app

  _ = player.press("y")
  expect player.line() == copied_by_hand(before.morning().line, yesterday.line)
  expect bests(player.app) == bests(before) and player.app.cursor == before.cursor
  expect App.resume(player.app.progress()).morning().line == player.line()

  if player.line() != before.morning().line { _ = player.press("yu") }
  expect player.app.progress() == before.progress()
  _ = player.press("p")
  expect player.app.morning() == yesterday
}
