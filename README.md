# Down the Sorting Belt

A puzzle for the terminal. The village recycling station is paid only for clean bins. Put magnets,
sieves, blowers, hand pickers and a crusher in order along a branching belt, step the morning's
rubbish through them, and rewind any stray piece to see why it reached the wrong bin. There are seven
days to win.

```
              ╭A Crusher╮  ╭B Magnet─╮  ╭C Sieve──╮
══════════════╡    *    ╞══╡ ◆ ◆ ◆ ■ ╞══╡         ╞═══════╗
              ╰─≥ 5 cm──╯  ╰─■ ≥ 5%──╯  ╰─< 5 cm──╯       ║

── Stray 1 of 2: 12× jar shard in the tip ────────────────────────────────────
 A Crusher ≥ 5 cm   ◆+■ jam jar 9%■      12 cm 220 g  at least 5 cm: crushed
▸B Magnet ■ ≥ 5%    ◆ jar shard           2 cm  66 g  0% steel: rode on
 C Sieve < 5 cm     ◆ jar shard           2 cm  66 g  under 5 cm: dropped
 In tip             ◆ jar shard           2 cm  66 g
```

## Playing
It needs a UTF-8 terminal of at least 80 by 24. In a smaller window the game waits, and only `q` and
Ctrl-C work.

    stet build
    tmp/main

| Key | What it does |
|-|-|
| Arrows | Move among the pads and the bins |
| `1` to `6` | Put that machine on the pad, or give the bin to that buyer. One that's in use trades places |
| `x` | Empty the pad, or send the bin to the tip |
| `+` `-` | Turn the machine's dial |
| `u` | Undo the day's last change of line, as far back as the start of this sitting. Undo isn't saved |
| `t` `s` | Bring back the day's best line, or the line that it starts with |
| `y` | Set out today's line like yesterday's, as far as today's pads, machines and buyers allow. Monday's yesterday is Sunday |
| Space, `b` | One step forward, or back. Backspace does what `b` does |
| Enter | Run or pause |
| `e` `r` | Go to the end of the morning, or its start |
| `f` | Follow a stray. Then ← and → rewind and replay it, ↑ and ↓ choose another, and Enter leaves the cursor where you were looking |
| `m` | Turn the page of a list that has more than ten kinds. After the last page comes the first |
| `n` `p` | The next day, or the one before |
| `?` `q` | Help, and quit. The help holds a running belt, which runs on when it's closed |

`y` copies yesterday's present line, and one `u` undoes it. Each pad gets the kind of machine that's on
yesterday's pad of the same letter, with the same dial. If two pads want today's only machine of a
kind, the earlier letter gets it. The last bin is sold as yesterday's last is, and the others as
yesterday's others are, from the left. Where today has no such machine or buyer, the pad is left empty
or the bin goes to the tip.

Below the station, a pad lists all that reaches it in a whole morning, marked with what it does to
each piece. A bin lists what has landed so far.

For a first win, press Enter to leave the help, `e` to see last night's line fall short, and `f` then
← to see the sieve take the bolts. Press Enter to mend it, `2` to put the magnet first, ↓ and `1` to
bring the steel bin below it, and Enter to run it.

## Saving
The game saves the day that you're looking at, and each day's line and best line, whenever one of
them changes. The file is `sorting-belt/save` under `$XDG_STATE_HOME`, or else
`~/.local/state/sorting-belt/save`. `tmp/main --save FILE` uses another.

**To start afresh,** quit and delete that file, or pass `--save` a new name.

An open game holds a lock on an empty file beside its save, such as `save.lock`, which can be left
there. The game won't start on a file that's damaged or in use, or where it can't save, and it says
why. If a save fails during play, "Not saved" shows until a later one works. On quitting, the game
makes sure that the file holds its progress, and writes it again if it's gone. If it can't, it says
why, and `q` exits with 1.

**If something else changes the save** while a game is open, such as a copy that you put there, or a
second game that started once the lock was removed, the game leaves it alone, and shows "Not saved"
at your next change. To play the new save, quit and start again. To keep the open game, move the new
save away, and it's saved at your next change or when you quit.

There's one limit. The game looks at the file just before it replaces it, so what another program
writes in that instant can be lost. Two games take turns, so they can't do that to each other.

## What's proved
The proofs are about the game's state and its moves. Which key makes which move, what the screen
shows, and getting a save to the disk and back are only tested. So is the check of which kind a
machine is and which notches its dial has, which the rules on `y` and on lines rely on. No proof
rules out a crash.

- At every step, the pieces that have left the cart weigh exactly what was delivered, in total and
  for each material, whatever has been crushed. Each is on a pad or in a bin of that day's line, and
  those places, weighed one by one, add up to the same total. (src/morning.stet)
- Every morning ends, with the whole cartload in the bins. It takes at most one step for each item
  and one for each pad, and skipping to the end can't hang. (src/belt.stet, src/morning.stet,
  src/app.stet)
- Every piece's trail starts with an item from the cart, and each move in it is the one that the
  machine on that pad gives for the piece as it was then. A machine treats two pieces alike if they
  have the same length, total weight and weight of each material. (src/morning.stet, src/machine.stet)
- Crushing leaves nothing joined. A glass part of 3 g or more becomes three shards of at most 2 cm,
  and a part of anything else is squashed to half its length, rounded up. (src/rubbish.stet)
- A buyer pays the stated price, rounded down, for the wanted material in a bin that meets the stated
  purity, and nothing for one that doesn't. The day's earnings are the sum of what each bin's own
  contents earn in that way, and the tip earns nothing. (src/buyer.stet, src/morning.stet)
- Nothing that the player does lowers a day's best earnings, or raises them except to what that day's
  finished morning has earned. A morning counts whether it's run, stepped or skipped to its end.
  (src/app.stet)
- A day's best is just what its best line earns in any finished morning, and is 0¢ if it has none.
  That holds of a game that's resumed too, whatever the file held. The best line only changes when the
  best rises, to the line that raised it. (src/app.stet, src/morning.stet)
- Undoing (`u`) gives back exactly the line that stood before the day's last change. `s` gives the
  starting line, and `t` the best line. (src/app.stet)
- After `y`, each pad is empty or has the machine and dial of yesterday's pad of that letter. Each bin
  goes to the tip, or to today's buyer of what yesterday's matching bin is sold as. A pad whose match
  has a machine gets the lowest-numbered one of that kind that no earlier pad has, if there is one.
  Bins get buyers in the same way. A machine that ends up off the belt keeps its dial.
  (src/line.stet, src/app.stet)
- `u`, `s`, `t` and `y` stop the belt at step 0, and leave the cursor, every best and the other days
  alone. With nothing to change, they do nothing at all. One undo takes back all of an `s`, a `t` or
  a `y`. (src/app.stet)
- The text that's saved for any game is accepted when it's read back, and gives the same day, lines,
  best lines and bests. (src/progress.stet, src/app.stet)
- Every line in a game, even a resumed one, has its own day's belt and buyers. Its machines pass the
  check that they're that day's, with each dial on a notch. (src/app.stet, src/line.stet)
- Changing the day leaves every day's line and step alone, and puts the cursor on a place that the new
  day has. (src/app.stet)
- None of a day's machines is on two pads, and none of its buyers has two bins. Moving one, or taking
  it off, leaves the day with the same machines, settings and buyers. (src/slots.stet, src/line.stet)
- There's a stray to follow just when some piece has strayed. Each that's listed is a real stray in
  the bin that's named, their counts add up to the number that strayed, and rewinding or replaying one
  moves a stop at a time along its own trail. (src/inquiry.stet)
- A bin is judged spoiled only if the morning is over and the bin earns nothing. It's judged pure
  enough just when it meets its buyer's purity. (src/inquiry.stet)
- A pad lists only pieces that the machines really bring there from the cart, in that condition. Each
  kind is listed once, marked with what that pad's machine does to it. That no piece is missed or
  counted twice is only tested. (src/morning.stet, src/listing.stet)
- A list's pages, one after another, are the whole list. One of ten kinds or fewer is a single page,
  and a longer one has at most nine to a page. Turning the page goes to the next, or from the last to
  the first, and changes nothing else. The list is on its first page after the cursor has moved, the
  day has changed or what's listed has changed. (src/listing.stet, src/app.stet)
- While the window is under 80 by 24, no key changes the game, and a running belt waits. Reading the
  window's size is only tested. (src/view.stet)

## What's only tested
- That a machine's test is the one that its label and its rule display, and that the reason it gives
  in a trail is true. Every notch of every dial is tried, with pieces on both sides of its limit.
- That a dial turns the machine at the cursor.
- That the check of a machine's kind and notches accepts just the settings that its dial goes
  through. It's what refuses a save with another day's machine, or a dial that's off its notches.
  (src/machine.tests)
- That the belts lead to the right places, against a plain model.
- That every piece that reaches a pad is found, and found once, against that model and against the
  morning's trails. The order of a list, and a bin's entries, are only tested too.
- That a list keeps its page when nothing in it changes, and that `m` does nothing in the help or
  while following a stray.
- That the game reads the window's real size, that keys pressed in a small window aren't kept for
  later, and that the belt then runs on. (src/view.tests, src/main.tests)
- That `s`, `t`, `y` and `u` make those moves, and do nothing in the help or while following a stray.
  The reminder of a day's best, and the state that a saved game opens in, are only tested too.
- That a save from an earlier version opens as it was. One real file is kept for that.
  (src/progress.tests)
- Where the file is, that each change is saved, each refusal and its message, the lock, "Not saved"
  and the last try on quitting. Whole games run on a simulated machine, where they're killed, lose
  power and meet a failing disk as they start and as they save. (src/save_file.tests)
- That a game never writes over a save that something else has changed, and that one that ends is in
  the file or says that it isn't. Two games play and quit at random while the save, its lock and its
  folder are removed, replaced and linked elsewhere, and one saves at each point of the other's save.
  (src/save_file.tests)
- That there's no save before the first change, wherever the game is stopped. (src/save_file.tests)
- That the help fits 80 by 24 and holds a running belt, and that the game never asks for the mouse.
- That each day's record can be reached and can't be beaten, and that its starting line misses the
  goal. A search covers every way to set out the day's machines, dials and bins, and skips only those
  that have too little left to sell. It uses the game's machines and buyers, but moves whole piles at
  once, and is checked against real mornings on generated lines. (src/days.tests)
- How the strays are grouped and ordered, and showing the right moment for each stop on a trail.
- That each purity shown while following a stray is true of the step at the top of the screen, or of
  the moment that its sentence names, and that the sentence words its judgement rightly.
- That the screen tells the truth. On random lines for every day, the tests read off the pads, belts,
  heaps, weights, purities, payments, headings, each page of a list, forecasts and trails, and
  compare them with the line and its pieces. (src/board.tests, src/panel.tests, src/trail.tests)
- That only the strays in a heap are red, with 16 colours, 256 or more. (src/board.tests)
- The keys, however quickly they arrive, and the marks for days that are won, even at a tie with the
  goal. test/run.stet also plays two days on the built program, kills it and resumes.

## What's checked as it runs
- That a dial is on one of its notches when it's turned, that a list has the page that's drawn, and
  any index or sum that the compiler hasn't shown to be in range.
