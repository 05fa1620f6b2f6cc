# Reviews

## 2027-01-06, at 98a5457

### Bugs, worst first
Both were seen in the built program, at 80 by 24.

**1. Once the folder has been moved and put back, the game can't save, and the sitting is lost.**
- Input: run `tmp/main g --seed 206`, and press `t`, Enter. From another shell, `mv g away`. Press
  `d`, and wait for "Not saved: no such file or folder". Then `mv away g`. Press `d` five times,
  `e`, `y`, and after a few seconds `q`. Reopen `g`.
- Right answer: the warning clears, `q` exits with 0, and the dig reopens in season 2. NOTES.md says
  "If the folder is moved or its file is replaced during play, saves fail until that's undone", and
  SPEC.md that a dig reopens as it was left.
- What it did: the warning became "Not saved: it has changed since it was read", and stayed, though
  the file was byte for byte that window's own last save. `q` exited with 1. The dig reopened in
  season 1 with 145 crowns, without anything done since the move. If no key is pressed while the
  folder is away, all is well.

**2. If a moved folder's name is used again, one dig can be open in two windows.**
- Input: start as above, and press `t`, Enter. Then `mv g away; mkdir g; cp away/dig g/`, as when
  restoring a copy. Press `d`. Run `tmp/main g` in a second window and press `d` there. Press `d`
  and `q` in the first. It goes the same way without the `cp`.
- Right answer: either the first window's saves fail from the move on, by the line quoted above, or
  the second window is refused, since NOTES.md says "A dig can be open in only one window".
- What it did: the first window saved into the new folder with no warning, and the second opened
  that same dig. Once the second had saved, the first warned, lost its last move and exited with 1.
  Neither saved over the other's work.

### For the owner to decide
"The ticket's dig" is town 206, dug and sampled as in src/year_order.tests, with the season ended.
- **Should the years mark an entry on rubble?** This is the open question in NOTES.md. In the
  ticket's dig, name B7 (rubble, 301 to 399) a house and then A9 (144 to 197) a flood. Nothing is
  marked and `w` leaves them, though the ticket makes no exception, and the order is wrong: the
  house is from 237 and the flood from 163. But that house is older than its rubble's years, so
  going by them would mark some true timelines.
- **Should a new date on rubble or kiln ash start within that layer's years?** It's scored against
  the building's year. B7's starts at 310 ±50, which misses 237. In 100 digs with no matches, 57% of
  such starting dates missed (110 of 192), against 34% of the others.
- **Should "Must follow" have more than one line?** At 80 columns it's cut off, as in "Must follow D6
  (years), D9 (years), D18 (years), F12 (years), H4 (years), …", and no key shows the rest. With
  each event listed once, as it was dug, that was 119 of 1,032 notes, in 62 of those 100 digs.

### Tried, with no bug found
- 3,000 towns, dug for four seasons, with samples and right matches. All 393,396 layers were laid
  within their years, no true timeline was marked, and each earned the full points for order.
- 200 games of random keys at five window sizes, with wrong matches and loops, up to and past
  submitting. Nothing panicked, and each save read back the same.
- 326 entries in the built program: `w` took well under a second, and the timeline was scored.
- Reopening after `q`, four signals, a closed terminal, and a kill while keys were repeating.
- A save that's cut short, empty, deleted during play, or replaced and then put back. A second window
  through a link to the folder, a save that's a link, and one dig's folder inside another's.
- Odd folder names, and negative, largest and out-of-range seeds.

## 2027-01-06, a second review, at ef2bfdc

This one looked at the simulation, the wall, the tray, the replay, older saves and the terminal. The
code hasn't changed since the review above, and its two bugs weren't tried again.

### Bugs, worst first
Both are small, and were seen in the built program, at 80 by 24.

**1. Moves made just before Ctrl-Z stay unsaved while the game is suspended.**
- Input: run `tmp/main g --seed 206`, press `t`, Enter, and wait a second. Send `ddd` in one burst,
  and Ctrl-Z a tenth of a second later. Wait two seconds, run `kill -9 %1`, and reopen `g`.
- Right answer: three spits dug and 142 crowns, since NOTES.md says "A change is saved within a
  quarter of a second", and the kill came two seconds after them.
- What it did: it reopened with nothing dug and 145 crowns. Nothing is lost if Ctrl-Z comes half a
  second after the keys, or if it's followed by `fg`, a plain `kill`, `exit` or closing the terminal.

**2. In a long trench, a layer's number can hide a burrow.**
- Input: in town 0, press `hk` nine times, `j`, `t`, `l` seven times, Enter, and `D` down to the
  gravel. Look at the easternmost square, at the 2m mark.
- Right answer: the wall shows that the burrow reaches that spit of A13. The handbook says "() is a
  badger's burrow", and that but for a burrow, a layer can't be older than its newest find.
- What it did: it drew `┴13▾`, so the burrow seems to stop a spit higher, and the find (392-450) seems
  to date A13. The notes say "Laid between 96 and 600", and tell of the burrow with the cursor on that
  spit. A number of one digit hides half of the sign, as in `5)` in the same square.

### For the owner to decide
The counts are from towns 0 to 299, each with four trenches of 8 squares, dug by `D`.
- **Should the message after digging or ending a season have more than one line?** Of 14,675 that
  listed finds, 6,475 (44%) were too long for 80 columns. The lab's report is cut off after four
  dates. The tray and the notes still have them all.
- **Should the handbook warn that the finds that tell a layer's kind can have been moved?** Its Layers
  page gives them as sure signs, and each of these costs 15, with one square dug:
  - Town 49, fifth square of the second row, 10 spits: A5 has two chippings and two bones, and is a
    pit, not a robbing. Nothing warns of that. 15 of 466 pits seen in a trench had chippings.
  - Town 58, `kkt`, Enter, 6 spits: A6 is ash with a waster, and is a fire (2 of 2,080). Town 55,
    `hht`, Enter, 4 spits: A4 is ash with none, and is a pottery's (9 of 289). Both show a burrow.
- **Should README.md's "about one town in 55" be one in 42?** In 472 of 20,000 towns, an event counts
  though none of its layers holds its telling find: 296 houses, 128 shrines, 31 potteries and 21 pits.
  That includes shrines that still have carvings, which the handbook says may be in any building.

### Tried, with no bug found
- Towns 0 to 19,999 all simulate, with 15 to 35 events that count. No event that's said to have left
  no layer has one in the ground.
- In those 300 digs, at 80 by 24: all 12,950 steps of the replay and all 290 stories of finds that
  were buried three times or more are told in full, and the wall shows the cursor on every layer.
- Digs saved by the programs built at 34574e8 and efe45e4, each left in ten places, from staking a
  trench to the replay. All reopened where they were left. Only what tickets have changed differed,
  and an open tray from before finds were sorted keeps its row, and so selects another find.
- Saves that fail on a limit to file size. They resume once it's lifted, and leave no stray file.
- Pasted text, function and control keys, non-ASCII text, keys after `q`, and reopening after Ctrl-C.
- Resizing from 1 by 1 to 500 by 200, `NO_COLOR` and `TERM=dumb`. With its input or output
  redirected, or piped into itself, it exits with 1.
