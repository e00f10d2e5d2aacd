# Down the Sorting Belt

A puzzle for the terminal. The village recycling station is paid only for clean bins. Put magnets,
sieves, blowers, hand pickers and a crusher in order along a branching belt, step the morning's
rubbish through them, and rewind any stray piece to see why it reached the wrong bin. There are seven
days to win.

```
              ╭A Crusher╮  ╭B Magnet─╮  ╭C Sieve──╮
══════════════╡    *    ╞══╡ ◆ ◆ ◆ ■ ╞══╡         ╞═══════╗
              ╰─≥ 5 cm──╯  ╰─■ ≥ 5%──╯  ╰─< 5 cm──╯       ║

── Stray 1 of 2: 12× jar shard in the tip ────────────────────────────────────
 A Crusher ≥ 5 cm   ◆+■ jam jar 9%■      12 cm 220 g  at least 5 cm: crushed
▸B Magnet ■ ≥ 5%    ◆ jar shard           2 cm  66 g  0% steel: rode on
 C Sieve < 5 cm     ◆ jar shard           2 cm  66 g  under 5 cm: dropped
 In tip             ◆ jar shard           2 cm  66 g
```

## Playing
It needs a UTF-8 terminal of at least 80 by 24.

    stet build
    tmp/main

| Key | What it does |
|-|-|
| Arrows | Move among the pads and the bins |
| `1` to `6` | Put that machine on the pad, or give the bin to that buyer. One that's in use trades places |
| `x` | Empty the pad, or send the bin to the tip |
| `+` `-` | Turn the machine's dial |
| Space, `b` | One step forward, or back |
| Enter | Run or pause |
| `e` `r` | Go to the end of the morning, or its start |
| `f` | Follow a stray. Then ← and → rewind and replay it, ↑ and ↓ choose another, and Enter leaves the cursor where you were looking |
| `n` `p` | The next day, or the one before |
| `?` `q` | Help, and quit |

For a first win, press Enter to leave the help, `e` to see last night's line fall short, and `f` then
← to see the sieve take the bolts. Press Enter to mend it, `2` to put the magnet first, ↓ and `1` to
bring the steel bin below it, and Enter to run it.

## What's proved
- At every step, the pieces that have left the cart weigh exactly what was delivered, in total and
  for each material, whatever has been crushed. (src/morning.stet)
- Every piece's trail starts with an item from the cart, and each move in it is the one that the
  machine on that pad gives for the piece as it was then. A machine treats two pieces alike if they
  have the same length, total weight and weight of each material. (src/morning.stet, src/machine.stet)
- A buyer pays the stated price, rounded down, for the wanted material in a bin that meets the stated
  purity, and nothing for one that doesn't. (src/buyer.stet)
- None of a day's machines is on two pads, and none of its buyers has two bins. (src/slots.stet)

## What's only tested
- That a machine's test is the one that its label and its rule display.
- That the belts lead to the right places and every morning ends, against a plain model.
- Gathering each bin's contents for its buyer, and adding up the day's earnings.
- Finding the strays, and showing the right moment for each stop on a trail.
- That each purity shown while following a stray is true of the step at the top of the screen, or of
  the moment that its sentence names, and that a bin that's called spoiled earns nothing that morning.
- That each day's record can be reached, and that its starting line misses the goal.
- The screen and the keys. test/run.stet also plays two days on the built program.
