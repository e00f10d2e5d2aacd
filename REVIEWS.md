# Reviews

## 2027-01-08, of 1f2c140
One bug, in saving. None was found in the puzzle, the screen or `y`.

### Bug: two games can share one save, and one silently wipes out the other's wins
It happens when the save's folder is removed or replaced while a game is open. Start with no save,
and use two terminals.

1. In the first, run `tmp/main --save d/save`, and press Enter and `+`.
2. Run `rm -r d`, and press `+` again in the first game. It shows "Not saved", as it should.
3. In the second, run the same command, and press Enter, `s` `2` ↓ `1` `e` `q`. That earns Monday's
   ★ and exits with 0. A restart at this point shows the ★.
4. Press `q` in the first game, and start the game again.

**Right answer:** either the second game is refused, or its ★ is still there and the first game says
that it couldn't save. NOTES.md says that no two games use one file at once (rule 21), that every
best comes back unless the game said that it couldn't save (rule 18), and that saves fail if the
folder is removed during play.

**What it did:** the second game started. The first then wrote over its save, printed nothing and
exited with 0. The ★ and its line were gone.

The ★ is also lost, with no "Not saved" at any point, if step 2 is `mv d d.old; cp -r d.old d`, as
in restoring a backup, or just `rm d/save.lock`, and the first game makes a change before it quits.
The first of those, and the steps above, were also seen with the save under `$XDG_STATE_HOME`.

### For the owner to decide
- **A save that's copied in while the game is open is lost.** Copy a save with Monday's ★ over the
  open game's file, and press `+`. The game writes over it without a word. Should it notice?
- **A save that's removed while the game is open isn't written again on quitting.** Win Monday,
  remove the save's folder and press `q`. The game exits with 0, and the next is a new game. That
  suits starting afresh, but rule 18 promises the win or a warning.
- NOTES.md's open question still stands. Sunday's `y` from Saturday's starting line puts the magnet
  on B at 50% and leaves E empty, as README.md says. One `u` undoes it, so it does no harm.

### What was tried
All of it was on the built program, in a pseudo-terminal.
- About 34,000 random keys over the seven days, against a separate model of the rules, comparing
  the bins, purities, payments, totals, marks and lists after each. They took in 1,400 `y`s, 560
  strays' trails, 139 lists of several pages and 124 restarts. Nothing differed.
- A separate search of every line, which gave the same seven records.
- Saves that were empty, cut short, doubled, deeply nested, or had a bad day, dial or field. Each
  was refused and left as it was.
- `--save` with odd names, missing folders, pipes, devices, and chained, dangling and looping links,
  and odd values of HOME and XDG_STATE_HOME. A link into a missing folder is refused as "access is
  denied", which misleads a little.
- A second game by the same name or a symbolic link, which is refused. One by a hard link starts.
- Forty kills during a burst of changes, signals, a closed terminal, and a write that fails partway.
  No earlier win was lost, and the failed write was reported.
- Thousands of keys at once, a paste, Esc with a quick second key, windows from 0 by 0 to 500 by 200
  while the belt ran, and the materials' colours on terminals with 16, 256 and none.

## 2027-01-08, a second review, of d555a55
This looked where the first didn't. It found two slight bugs, and neither loses any work. The code
hasn't changed, so the bug above is still open, and is still the worst.

### Bug: Backspace does nothing on a terminal that sends it as Ctrl-H
Use such a terminal (tried with `TERM=vt100` and `stty erase ^H`). In a new game press Enter, Space
three times, and Backspace, which is then the byte 8.

**Right answer:** step 2. NOTES.md says that Backspace does what `b` does.

**What it did:** it stayed at step 3. The more usual byte 127 works.

### Bug: a first start that's interrupted can leave a save, so the help is skipped
Start with no save, and send SIGINT, SIGTERM or SIGKILL within the first 10 ms. Then start again.

**Right answer:** a new game, which opens on the help. NOTES.md says that until the first change
there's no file.

**What it did:** 40 of 1,500 tries left a save, and a game that's started on one opens on Monday
without the help. A player would seldom hit so short a moment.

### For the owner to decide
- **One wrong key and a quit lose a line that isn't a day's best.** On Monday press `2` ↓ `1`, which
  sets out the winning line, and then `y` or `s`, and `q`. After a restart neither `u` nor `t` brings
  it back. README.md does say that undo stops at the start of the sitting. Should a save keep the
  line before?
- **An open game follows a folder's link to someone else's save.** Run with `--save current/save`,
  where `current` is a symbolic link. Point it at a folder whose save has Monday's ★, and press `+`.
  That ★ is overwritten without a word. This is kin to the first review's bug and its copied-in
  save, so try it when those are mended.
- **The help holds a running belt,** which runs on by itself once the help is closed. That's harmless,
  but neither README.md nor NOTES.md says so.

### What was tried
All of it was on the built program, in a pseudo-terminal or tmux, and nothing else went wrong.
- Twelve random games saved by the version before `y` (e2c221f), and opened in both versions. Every
  day's screen was the same, at the start, at the end and on its best line.
- Twelve games of random keys in real time, among the beats of a running belt. Each came back the
  same after a restart.
- One sitting of 30,000 changes and as many undos. It averaged at most 3 ms a key, and used 25 MB.
- Ctrl-Z with the belt running, and then a second game, a resize, `fg`, `bg` and `kill`.
- 972 stops on strays' trails with `NO_COLOR`, on side belts and in overflowing heaps. A piece was
  picked out at every one.
- Esc with each of the game's keys right behind it, on all three pages. The arrows' and Enter's other
  codes, function keys, a terminal's replies, and `TERM` as dumb, vt100, linux or unset.
- The game piped into itself, and with each standard stream closed or redirected. The save was
  unharmed. Piped input is refused as "the path or the operation is invalid", which says little.
- Saves that were reformatted, with CRLF or a byte-order mark, which open. Those with a repeated key,
  a fraction or a huge number are refused. A save keeps its mode.
- A lock file that's a pipe, a folder or a link, a link at each level of the usual path, and the
  working folder renamed during play.

Not tried: a file or folder that the player may not write, since this review ran as root.
