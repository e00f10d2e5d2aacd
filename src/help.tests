import ./helpers/keys { escape }
import ./helpers/playing { Player, screen_after }
import ./machine { Machine }

test "the whole help fits 80 by 24, with every key and the meaning of the picker's label" {
  rows = screen_after("?").lines().map(row => row.words().list().join(" "))
  expect rows.filter(row => not row.is_empty()) == [
    "D O W N T H E S O R T I N G B E L T",
    "════ ■ steel ══ ◆ glass ══ ≡ paper ══ ● plastic ══ ▲ aluminium ══ * muck ═══════",
    "The village recycling station is paid only for clean bins. Put the machines in",
    "the right order, send the morning's rubbish down the belt, and earn the day's",
    "goal. When a piece lands in the wrong bin, rewind it to see why.",
    "←↑↓→ move among pads and bins Space one step",
    "1-6 put a machine or bin here b one step back",
    "x take it away Enter run or pause",
    "+ - turn a machine's dial e r go to the end or the start",
    "u undo a change to the line f follow a stray piece",
    "t bring back your best line n p next or previous day",
    "s bring back the starting line ? this page",
    "y start from yesterday's line q quit",
    "m turn a long list's page",
    "↓ drops down the chute → rides on ✕ is crushed",
    "◆+■ is joined, and moves as one until it's crushed. In a heap it's underlined.",
    `A picker's "◆ ≥ 8 cm" means over half glass by weight and at least 8 cm long.`,
    "Crushing breaks glass into three 2 cm shards, and halves other lengths.",
    "Strays are red. A day gets ✓ for reaching its goal, and ★ for the record.",
    "The game is saved as you go. Press Enter to play",
  ]

  expect Machine.picker(:glass).label() == "◆ ≥ 8 cm"
}

test "the help hides the game, ignores its keys and goes back to where it was" {
  expect screen_after("?").contains("S O R T I N G") and screen_after("").contains("q quit")
  expect screen_after("ef?2ne?") == screen_after("ef")
}

test "the help holds a running belt, which runs on when it's closed" {
  var player = Player.new()
  _ = player.press("\r?")
  player.wait_beats(4)
  _ = player.look()
  expect player.press(each("?", "\r", " ", escape)).contains("step 0 ")
  player.wait_beats(1)
  expect player.press("").contains("step 1 ")
}
