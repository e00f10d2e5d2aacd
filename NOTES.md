# Notes

## Rules that must always hold
1. No rubbish appears or vanishes. What's on the belts and in the bins weighs exactly what the cart
   has delivered, material by material, even after crushing.
2. A machine does what its label says. It looks at a piece as it is now, and not at its name, its
   past or what came before it.
3. A bin is paid when it's as pure as its buyer asks, and never otherwise.
4. Rewinding tells the truth. A piece's trail is the way that it really went, with the tests that
   really decided it.
5. No machine or bin is in two places at once, so nothing is sold twice.
6. Every day can be won, and none is won by the line that it starts with.
7. A purity that's shown while following a stray is true of the step at the top of the screen, or
   else of the moment that its sentence names.
8. A bin that's called spoiled earns nothing that morning.
9. Every morning ends, with the whole cartload in the bins.
10. The day's earnings are the sum of what each bin's own contents earn.
11. Some line earns each day's record, and no line earns more.
12. Each weight, purity, price, payment and pad's letter on the screen is the real one.
13. In a heap, only strays are red, however few colours the terminal has.
14. A pad's list is just what arrives there over the morning, and each mark is what then happens to
    that piece.
15. A list's pages together show each of its kinds exactly once.
16. Nothing in the game changes while the window is too small to show it.
17. A day's best, and so its ✓ or ★, is just what its best line earns, whatever the saved file holds.
18. Quitting and starting again gives back every line and every best exactly, unless the game said
    that it couldn't save.
19. Undoing a change gives back exactly the line that stood before it.
20. Killing the game loses at most the change under way, and never leaves half a file.
21. A file that's refused is left as it was, and a game never writes over a save that something
    else has changed.
22. `y` never changes another day, or any day's best.
23. A game that an earlier version saved still opens just as it was.
24. There's no save until the player's first change, however the game ends.

## Other rules that a player would notice
- Every day is open from the start.
- Changing a machine, a dial or a bin puts all the rubbish back in the cart.
- The coins at the top are what the bins would earn at that step, so they can pass the goal and fall.
- A day is won only when its morning has run to the end. A later, worse run doesn't take that away.
- Each day keeps its line and its step while the player looks at another. The cursor goes back to
  the first pad.
- A joined piece is as long as its longest part. In a bin, its wanted part counts toward the purity
  and the rest counts against it.
- Purity is by weight, and is shown rounded down. A bin that's exactly at the limit is paid.
- A crusher drops nothing, and lets anything shorter than its setting through whole, even if it's
  joined. Halved lengths round up.
- A stray is a piece in a buyer's bin with anything in it that the buyer doesn't want, or a piece in
  the tip with anything in it that one of the day's buyers does.
- The sentence below a stray's trail judges its bin as it stood when the player began following, and
  says when that was. A bin that falls short is "spoiled" if the morning was over, and otherwise
  "not pure enough".
- A dial goes round from its last notch to its first, and keeps its setting when the machine moves.
- Esc leaves the help or an inquiry. Backspace, Delete and `=` do what `b`, `x` and `+` do.
  Backspace may be sent as the byte 127 or as Ctrl-H.
- Every key counts, however soon it follows another. So Alt with a key acts as Esc and then that key.
- A pad lists every piece that reaches it in a whole morning on the present line, in the condition in
  which it arrives. The list is the same at every step, and follows a change to the line at once. An
  empty pad marks everything →. If nothing arrives, it says "Nothing reaches this pad."
- Pieces that are alike are counted together. A pad's are ordered by the material of their first
  part, then by weight, and then as they arrive. A bin's strays come first.
- A list of ten kinds or fewer is shown whole. A longer one shows nine to a page, and `m` turns the
  page, going round from the last to the first. The tenth place says how many kinds are on later
  pages, as in "m: 5 more kinds", or on the last page "m: back to the top".
- A list returns to its first page when the cursor moves, the day changes or what's listed changes,
  if only in a count or a mark. Otherwise it keeps its page, even through a step or a turn of a dial.
- `m` changes nothing else, and doesn't pause a running belt. It does nothing on a short list, in the
  help or while following a stray.
- While "Please enlarge the window" shows, only `q` and Ctrl-C work. Other keys, even Ctrl-Z, are
  dropped and aren't kept for later. A running belt waits, and then runs on from the same step.
- The help holds a running belt, which runs on from the same step when the help is closed.
- The help fits 80 by 24. It says that a picker's "◆ ≥ 8 cm" means over half glass by weight and at
  least 8 cm long.
- The game never asks the terminal to report the mouse, so text can be selected as usual. The wheel
  may act as the arrows.
- A line is the machine on each pad, the buyer of each bin, and every dial, even of a machine that's
  off the belt. A key that leaves the line as it was isn't a change.
- A day's best line is the first whose finished morning earned the day's best. A tie keeps the earlier
  line, and 0¢ doesn't count. A finished morning that earns less adds to its message, as in "Your
  best is 30¢: press t for that line."
- `t` brings back the day's best line, and `s` the line that it starts with in a new game. `u` undoes
  the day's last change, even one by `s`, `t` or `y`, and goes back as far as the start of this
  sitting. Each day has its own history, which isn't saved, and an undo can't be undone.
- `y` sets out today's line like yesterday's present line, and not its best, as one change. Yesterday
  is the day that `p` goes to, so Monday's is Sunday.
  - Each pad gets the kind of machine on yesterday's pad of the same letter, with its dial set the
    same. Of two of that kind, the one with the lower number is used.
  - When two pads want today's only machine of a kind, the earlier pad gets it.
  - A pad is left empty if yesterday's is empty or missing, or if today has no machine of that kind
    that isn't on an earlier pad. A machine that ends up off the belt keeps its dial.
  - The last bin is matched with yesterday's last, and the others with yesterday's others, from the
    left. Each goes to today's buyer of the material that its match is sold as. It goes to the tip
    if its match does, if it has no match, or if nobody buys that material today.
- Those four stop the belt, put the rubbish back in the cart and leave the cursor and every best
  alone. They do nothing at all if there's nothing to change, in the help or while following a stray.
- The day being looked at, and each day's line and best line, are saved whenever one of them changes.
  Until the first of those changes, the next start is still a new game.
- A saved game opens on its day, without the help, with the cursor on pad A, every morning at step 0
  and nothing to undo.
- The game refuses to start if the file can't be read, is empty or cut short, isn't a save, or holds
  a day or a line that the player couldn't have reached. A best line that earns nothing is one of
  those. It also refuses if it can't save there, or if another game holds the file's lock, even
  through a symbolic link. It exits with 1 before taking the screen, and its message names the file,
  says what's wrong and mentions `--save`.
- An empty XDG_STATE_HOME counts as unset. With no HOME either, the game asks for `--save`.
- Missing folders are made at the start. If the folder is removed during play, saves fail.
- A save fails, and leaves the file as it is, if that holds anything but what the game last read or
  wrote. The reason given is "something else changed it". Nothing is merged or loaded during play.
  - Files are compared byte for byte, so a copy is no obstacle. Nor is a missing file, or one that
    already holds just what's being saved.
  - A save that met a failing disk may have been written, so it counts as the game's own too, until
    a later one works.
  - Each save goes to wherever the file's name then leads, even if a link has been changed.
  - A save waits a second for another game's that's under way, and then fails.
- After a save fails, play goes on, and "Not saved" shows on every page until a later one works. Each
  change tries again.
- `q` saves once more if the last save failed, or if the file no longer holds the game's progress,
  even with nothing changed since. So a missing file is written again. If that fails, the game
  restores the terminal, says why and exits with 1. Ctrl-C and signals do the same, but keep their
  own status. A new game with no change writes nothing and says nothing, whatever is there by then.
