# Reviews

## 2027-01-06, at 98a5457

### Bugs, worst first
Both were seen in the built program, at 80 by 24.

**1. Once the folder has been moved and put back, the game can't save, and the sitting is lost.**
- Input: run `tmp/main g --seed 206`, and press `t`, Enter. From another shell, `mv g away`. Press
  `d`, and wait for "Not saved: no such file or folder". Then `mv away g`. Press `d` five times,
  `e`, `y`, and after a few seconds `q`. Reopen `g`.
- Right answer: the warning clears, `q` exits with 0, and the dig reopens in season 2. NOTES.md says
  "If the folder is moved or its file is replaced during play, saves fail until that's undone", and
  SPEC.md that a dig reopens as it was left.
- What it did: the warning became "Not saved: it has changed since it was read", and stayed, though
  the file was byte for byte that window's own last save. `q` exited with 1. The dig reopened in
  season 1 with 145 crowns, without anything done since the move. If no key is pressed while the
  folder is away, all is well.

**2. If a moved folder's name is used again, one dig can be open in two windows.**
- Input: start as above, and press `t`, Enter. Then `mv g away; mkdir g; cp away/dig g/`, as when
  restoring a copy. Press `d`. Run `tmp/main g` in a second window and press `d` there. Press `d`
  and `q` in the first. It goes the same way without the `cp`.
- Right answer: either the first window's saves fail from the move on, by the line quoted above, or
  the second window is refused, since NOTES.md says "A dig can be open in only one window".
- What it did: the first window saved into the new folder with no warning, and the second opened
  that same dig. Once the second had saved, the first warned, lost its last move and exited with 1.
  Neither saved over the other's work.

### For the owner to decide
"The ticket's dig" is town 206, dug and sampled as in src/year_order.tests, with the season ended.
- **Should the years mark an entry on rubble?** This is the open question in NOTES.md. In the
  ticket's dig, name B7 (rubble, 301 to 399) a house and then A9 (144 to 197) a flood. Nothing is
  marked and `w` leaves them, though the ticket makes no exception, and the order is wrong: the
  house is from 237 and the flood from 163. But that house is older than its rubble's years, so
  going by them would mark some true timelines.
- **Should a new date on rubble or kiln ash start within that layer's years?** It's scored against
  the building's year. B7's starts at 310 ±50, which misses 237. In 100 digs with no matches, 57% of
  such starting dates missed (110 of 192), against 34% of the others.
- **Should "Must follow" have more than one line?** At 80 columns it's cut off, as in "Must follow D6
  (years), D9 (years), D18 (years), F12 (years), H4 (years), …", and no key shows the rest. With
  each event listed once, as it was dug, that was 119 of 1,032 notes, in 62 of those 100 digs.

### Tried, with no bug found
- 3,000 towns, dug for four seasons, with samples and right matches. All 393,396 layers were laid
  within their years, no true timeline was marked, and each earned the full points for order.
- 200 games of random keys at five window sizes, with wrong matches and loops, up to and past
  submitting. Nothing panicked, and each save read back the same.
- 326 entries in the built program: `w` took well under a second, and the timeline was scored.
- Reopening after `q`, four signals, a closed terminal, and a kill while keys were repeating.
- A save that's cut short, empty, deleted during play, or replaced and then put back. A second window
  through a link to the folder, a save that's a link, and one dig's folder inside another's.
- Odd folder names, and negative, largest and out-of-range seeds.
