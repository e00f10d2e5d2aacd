// The page that opens the game, and that ? brings back.
import extra/tui { Frame }
import ./paint { chosen, faint, page_height, page_width, run, strong }
import ./rubbish { Material }

const story = "The village recycling station is paid only for clean bins. Put the machines in the right order, send the morning's rubbish down the belt, and earn the day's goal. When a piece lands in the wrong bin, rewind it to see why."

const keys = [
  ("←↑↓→", "move among pads and bins"),
  ("1-6", "put a machine or bin here"),
  ("x", "take it away"),
  ("+ -", "turn a machine's dial"),
  ("u", "undo a change to the line"),
  ("t", "bring back your best line"),
  ("s", "bring back the starting line"),
  ("y", "start from yesterday's line"),
  ("m", "turn a long list's page"),
  ("Space", "one step"),
  ("b", "one step back"),
  ("Enter", "run or pause"),
  ("e r", "go to the end or the start"),
  ("f", "follow a stray piece"),
  ("n p", "next or previous day"),
  ("?", "this page"),
  ("q", "quit"),
]

const legend = [
  "↓ drops down the chute    → rides on    ✕ is crushed",
  "◆+■ is joined, and moves as one until it's crushed. In a heap it's underlined.",
  `A picker's "◆ ≥ 8 cm" means over half glass by weight and at least 8 cm long.`,
  "Crushing breaks glass into three 2 cm shards, and halves other lengths.",
  "Strays are red. A day gets ✓ for reaching its goal, and ★ for the record.",
]

pub fn draw(edit frame: Frame) {
  middle = page_width / 2
  paint.centred(edit frame, middle, 1, [run("D O W N   T H E   S O R T I N G   B E L T", chosen)])

  belt = Material.all.flat_map(material => {
    [
      paint.symbol(material),
      run(" {material.name}", paint.material_style(material)),
      run(" ══ ", faint),
    ]
  })

  frame.put(0, 3, "═".repeat(page_width), faint)
  paint.centred(edit frame, middle, 3, [run(" ")] + belt)
  paint.paragraph(edit frame, 4, [run(story)])

  for at, (key, action) in keys {
    (left, row) = (1 + at / 9 * middle, 8 + at % 9)
    frame.put_row(left, row, [run(key.pad_end(7), strong), run(action)])
  }

  for at, line in legend { frame.put_row(1, 18 + at, [run(line)]) }
  invitation = [run("The game is saved as you go. "), run("Press Enter to play", strong)]
  paint.centred(edit frame, middle, page_height - 1, invitation)
}
