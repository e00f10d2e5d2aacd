# Down the Sorting Belt

This is a puzzle for the terminal. You run a village recycling station, which is paid only for clean
bins. You put magnets, sieves, blowers, hand pickers and a crusher in order along a branching belt,
and send the morning's rubbish through them. When a piece strays into the wrong bin, you can rewind
it to see why. There are seven days to win, in any order.

## Winning Monday
You need the Stet toolchain, and a UTF-8 terminal of at least 80 by 24. In this folder, run:

    stet build
    tmp/main

A new game opens on its help. Press Enter to leave that, and `e` to go to the end of Monday morning.
The top of the screen then looks like this:

```
 Monday: Tins and bottles              step 12  24¢ goal 30¢ record 30¢ MTWTFSS
 Cart empty                        delivered 1,410 g = belts 0 g + bins 1,410 g
                     ╭A Sieve──╮  ╭B Magnet─╮
═════════════════════╡         ╞══╡         ╞═══════╗
                     ╰─< 5 cm──╯  ╰─■ ≥ 5%──╯       ║
                          ║            ║            ║
                          ║            ║            ║
                    │           ││           ││           │
                    │           ││           ││           │
                    │           ││           ││           │
                    │* ■ ■ * ■  ││■ ■        ││◆ ◆ ◆      │
                    │           ││100% ≥ 90% ││100% ≥ 95% │
                    │360 g      ││120 g    6¢││930 g   18¢│
                    ╰────Tip────╯╰──■ Steel──╯╰──◆ Glass──╯
```

Rubbish comes in from the left. A and B are *pads*, and the machine on each drops whatever meets the
test that's written below it. So the sieve drops what's under 5 cm, the magnet drops what's at least
5% steel (■), and the glass (◆) rides on to the end. Each buyer's bin shows how pure it is, how pure
it has to be, its weight and what it earns. The tip earns nothing, and three steel bolts have strayed
there among the muck (\*). That leaves you with 24¢, and the goal is 30¢.

The machines, their dials and the bins' buyers make up the day's *line*. To mend this one:

1. Press `f` to follow a bolt, and ← to rewind it. The sieve dropped it before it met the magnet.
2. Press Enter to go back to the line, with the cursor on the sieve.
3. Press `2` to put the magnet there. The two machines trade places.
4. Press ↓ and `1` to give the bin below the magnet to the steel buyer.
5. Press Enter to run the belt. The morning earns 30¢, and the M at the top right becomes a ★.

A day gets ✓ for reaching its goal, and ★ for its record, which is the most that it can earn. Press
`n` for Tuesday.

## The keys
| Key | What it does |
|-|-|
| Arrows | Move among the pads and the bins |
| `1` to `6` | Put that machine on the pad, or give the bin to that buyer. One that's in use trades places |
| `x` | Empty the pad, or send the bin to the tip |
| `+` `-` | Turn the machine's dial |
| `u` | Undo the day's last change of line, as far back as the start of this sitting |
| `t` `s` | Bring back the day's best line, or the line that it starts with |
| `y` | Set out today's line like yesterday's. Monday's yesterday is Sunday |
| Space, `b` | Go one step forward, or back. Backspace does what `b` does |
| Enter | Run or pause |
| `e` `r` | Go to the end of the morning, or its start |
| `f` | Follow a stray. Then ← and → rewind and replay it, ↑ and ↓ choose another, and Enter leaves the cursor where you were looking |
| `m` | Turn the page of a list that has more than ten kinds. After the last page comes the first |
| `n` `p` | Go to the next day, or the one before |
| `?` | Show the help. It holds a running belt, which runs on when it's closed |
| `q` | Quit |

Below the station, a pad lists all that reaches it in a whole morning, marked with what it does to
each piece. A bin lists what has landed so far. In a window that's too small, the game waits, and
only `q` and Ctrl-C work.

`y` copies yesterday's present line, and not its best. Each pad gets the kind of machine that's on
yesterday's pad of the same letter, with the same dial. If two pads want today's only machine of a
kind, the earlier letter gets it. The last bin is sold as yesterday's last is, and the others as
yesterday's others are, from the left. Where there's nothing to copy, or today has no such machine or
buyer, the pad is left empty or the bin goes to the tip.

## Saving
The game saves the day that you're looking at, and each day's line and best line, whenever one of
them changes. The file is `sorting-belt/save` under `$XDG_STATE_HOME`, or else
`~/.local/state/sorting-belt/save`. `tmp/main --save FILE` uses another. To start afresh, quit and
delete that file, or pass `--save` a new name.

An open game holds a lock on an empty file beside its save, such as `save.lock`, which can be left
there. The game won't start on a file that's damaged or in use, or where it can't save, and it says
why. If a save fails during play, "Not saved" shows until a later one works. On quitting, the game
makes sure that the file holds its progress, and saves once more if the last save failed or the file
is gone. If it can't, it says why, and `q` exits with 1.

If something else changes the save while a game is open, the game leaves it alone, and shows "Not
saved" at your next change. To play the new save, quit and start again. To keep the open game, move
the new save away, and yours is saved at your next change or when you quit. The game looks at the
file just before it replaces it, so what another program writes in that instant can be lost. Two
games take turns, so they can't do that to each other.

## What's proved, and what's only tested
The proofs are about the game's state and its moves. Which key makes which move, all that the screen
shows and all that's done with the disk are only tested. No proof rules out a crash: an index, a sum
or a dial's notch that the compiler isn't sure of is checked as the game runs.

**Can rubbish get lost?** It's proved that what's on the pads and in the bins always weighs what was
delivered, material by material, and that every morning ends with the whole cartload in the bins.
That the belts lead to the right places is only tested.

**Do the machines play fair?** It's proved that each move of a piece is the one that its pad's machine
gives for the piece as it then is, and that a machine's test goes only by length, weight and
materials. It's also proved that crushing leaves nothing joined, breaks glass of 3 g or more into
three shards of at most 2 cm, and halves the length of other materials. That a machine's test is the
one on its label is only tested, at every notch of every dial.

**Am I paid rightly?** It's proved that a bin earns the stated price for its wanted material, rounded
down, if it meets the stated purity, and otherwise nothing. It's also proved that the day earns the
sum of its bins, and that no machine is on two pads and no buyer has two bins.

**Can every day be won?** This is only tested. Each day has a line that earns its record, a search
finds none that earns more, and no starting line reaches the goal.

**Can I trust a trail or a list?** It's proved that the strays are real and are all counted, that
rewinding one follows its own trail, and that a bin that's judged spoiled earns nothing. It's also
proved that a pad lists only pieces that reach it, with the right marks, and that a list's pages make
up the whole list. That a pad's list misses nothing and counts rightly is only tested. So are a bin's
list, the order of lists and strays, and the reason and the moment that are shown for each stop.

**Can trying something cost me a win or a line?** It's proved that a day's best never falls, and is
just what its best line earns. It's also proved that undoing gives back the line before, that the
moves behind `s`, `t` and `y` set out the lines described above, and that none of the four touches a
best or another day. That nothing changes while the window is too small is proved too, but reading the
window's size is only tested. So is the check of a machine's kind and notches that `y` relies on.

**Will my game come back?** It's proved that the text that's saved for any game reads back with the
same day, lines and bests, and that no file can give a day a best that its line doesn't earn. Getting
that text to the disk and back is only tested. Whole games run on a simulated machine, where they're
killed, lose power, meet a failing disk and have their saves changed under them. Refusing a damaged
file and opening an earlier version's save are only tested too.

To run the proofs and the tests:

    stet prove --thorough
    stet test --thorough --scripts
