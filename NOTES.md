# Notes

## Rules that must always hold
1. No rubbish appears or vanishes. What's on the belts and in the bins weighs exactly what the cart
   has delivered, material by material, even after crushing.
2. Every morning ends, with the whole cartload in the bins.
3. A machine does what its label says. It looks at a piece as it is now, and not at its name, its
   past or what came before it.
4. No machine or bin is in two places at once, so nothing is sold twice.
5. A bin is paid for its own contents when they're as pure as its buyer asks, and never otherwise.
   The day earns the sum of those payments.
6. Some line earns each day's record, which wins the day, and no line earns more. No day is won by
   the line that it starts with.
7. A day's best, and so its ✓ or ★, is just what its best line earns, whatever the saved file holds.
8. The screen tells the truth. Each weight, purity, price, payment and pad's letter is the real one
   at the step that's shown, or else at the moment that its sentence names, and a bin that's called
   spoiled earns nothing that morning.
9. A piece's trail is the way that it really went, with the tests that really decided it.
10. In a heap, only strays are red, however few colours the terminal has.
11. A list's pages together show each of its kinds exactly once. A pad's list is just what arrives
    there over the morning, and each mark is what then happens to that piece.
12. Nothing in the game changes while the window is too small to show it.
13. Undoing a change gives back exactly the line that stood before it.
14. No change to a line, even by `y`, touches another day or any day's best.
15. Starting again gives back every line and every best exactly, even from an earlier version's save,
    unless the game said that it couldn't save. Killing the game loses at most the change under way,
    and never leaves half a file.
16. The game never writes over a file that it refuses, or a save that something else has changed. It
    makes no save until the player's first change, however it ends.

## Other rules that a player would notice
These are the ones that neither SPEC.md nor README.md gives.

### Sorting and scoring
- A joined piece is as long as its longest part. In a bin, its wanted part counts toward the purity
  and the rest counts against it.
- Purity is by weight, and is shown rounded down. A bin that's exactly at the limit is paid.
- A picker's "◆ ≥ 8 cm" means over half glass by weight and at least 8 cm long, as the help says.
- A crusher drops nothing, and lets anything shorter than its setting through whole, even if it's
  joined. Halved lengths round up.
- The coins at the top are what the bins would earn at that step, so they can pass the goal and fall.
  Only a morning that has run to its end wins the day.
- A day's best line is the first whose finished morning earned the day's best, and 0¢ doesn't count.
  A finished morning that earns less adds, for example, "Your best is 30¢: press t for that line."

### Changing a line
- A line includes the dial of a machine that's off the belt. A dial goes round from its last notch to
  its first, and keeps its setting when the machine is moved or taken off, even by `y`.
- A change or an undo stops the belt, puts all the rubbish back in the cart and leaves the cursor
  alone. A key that leaves the line as it was isn't a change, and does nothing at all.
- An `s`, a `t` or a `y` is one change. An undo can't be undone.
- Of two machines of a kind, `y` uses the one with the lower number first.
- Each day keeps its line, its step and what there is to undo while the player looks at another. The
  cursor goes back to the first pad.

### Strays and lists
- A stray is a piece in a buyer's bin with anything in it that the buyer doesn't want, or a piece in
  the tip with anything in it that one of the day's buyers does.
- The sentence below a stray's trail judges its bin as it stood when the player began following, and
  says when that was. A bin that falls short is "spoiled" if the morning was over, and otherwise
  "not pure enough".
- A pad lists each piece in the condition in which it arrives. The list is the same at every step,
  and follows a change to the line at once. An empty pad marks everything →. If nothing arrives, it
  says "Nothing reaches this pad."
- Pieces that are alike are counted together. A pad's are ordered by the material of their first
  part, then by weight, and then as they arrive. A bin's strays come first.
- A list of more than ten kinds shows nine to a page. The tenth place says how many are on later
  pages, as in "m: 5 more kinds", or on the last page "m: back to the top". `m` changes nothing but
  the page, so it doesn't pause a running belt.
- A list returns to its first page when the cursor moves, the day changes or what's listed changes,
  if only in a count or a mark. Otherwise it keeps its page, even through a step or a turn of a dial.

### Keys
- Esc leaves the help or a stray's trail. Delete and `=` do what `x` and `+` do. Backspace may be
  sent as the byte 127 or as Ctrl-H.
- `m` and the keys that change a line do nothing in the help or while following a stray.
- Every key counts, however soon it follows another. So Alt with a key acts as Esc and then that key.
- Keys that don't work while "Please enlarge the window" shows, even Ctrl-Z, aren't kept for later.
- The game never asks the terminal to report the mouse, so text can be selected as usual. The wheel
  may act as the arrows.

### Saving
- A saved game opens on its day, without the help, with the cursor on pad A and every morning at
  step 0.
- A file is refused if it can't be read, is empty or cut short, isn't a save, or holds a day or a
  line that the player couldn't have reached, such as a best line that earns nothing. One that's in
  use is refused even through a symbolic link.
- A game that won't start exits with 1 before taking the screen. Its message names the file and
  mentions `--save`.
- An empty XDG_STATE_HOME counts as unset. With no HOME either, the game asks for `--save`.
- Missing folders are made at the start. If the folder is removed during play, saves fail.
- Each save goes to wherever the file's name then leads, even if a link has been changed. It waits a
  second for another game's that's under way, and then fails.
- A save goes ahead only if the file is missing, or holds byte for byte what the game last read or
  wrote, or what it's saving. Otherwise the reason given is "something else changed it". A save that
  met a failing disk may have been written, so it counts as written until a later one works.
- Play goes on after a save fails, with "Not saved" on every page.
- Ctrl-C and signals make sure of the save as `q` does, but keep their own status. Any message comes
  once the terminal is restored. A new game with no change says nothing, whatever is there by then.
