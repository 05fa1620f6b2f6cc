# Notes

## Open questions about the spec
None.

## Rules that must always hold
1. Everything in the ground was put there by something that happened, and the replay ends with the
   very ground that I dug. A find that's out of its time has a story that says why.
2. I'm judged only on events that left evidence.
3. Two or more events in the right order earn the full 10 each, however loose my dates are.
4. Wild guessing costs me points. Adding a real event that I hadn't listed, rightly named, never
   costs as much as a made-up one, wherever I put it and however I date it.
5. A saved dig reopens exactly as I left it. A window never saves over a dig that isn't its own, or
   into a folder that another window has open. Short of that, whenever my dig's folder is in place,
   can be written, and holds my own last save, my play gets saved.
6. I can't spend money that I don't have, and I'm never charged for something that's refused.
7. Until I submit, the screen shows only what I've dug up, or could see from the surface: each
   square's height and crop mark, how each dug spit looks and whether it can be sampled, each find's
   form and style, and the lab's results once they're back. The order in which finds or layers are
   listed tells me nothing more. I'm not told whether layers in two trenches are the same one, so a
   wrong match is treated just like a right one, except for what follows from things I've seen.
8. If my matches are right, every layer was laid within its years, and rightly named events in their
   true order are never marked.
9. An entry that the walls and my matches mark is marked, whatever the layers' years say. The dates
   that I give my entries have no say in the marks, or in what `w` does.
10. `w` leaves no mark, loses or alters no entry, and leaves an unmarked timeline as it is.
11. The wall never hides a burrow that I've dug.

## Other rules
The handbook in the game gives the prices, the points, and the rules for matches, order and years.

### The ground and the dig
- A building's walls, floor and rubble, and a pottery's kiln ash, are all evidence of its being
  built. Its fall isn't an event to list. Nor are yard soil, burrows, topsoil or gravel. An event
  with no layer left doesn't count, such as a hoard whose hole was dug away.
- In a new town, gravel never holds a burrow or a find. A saved dig keeps the town that it began
  with, even if that has one there.
- If the money won't cover all of a `D`, it digs as many squares as it can, and says how many.
- A layer can be sampled once in each trench, and reopening a save doesn't change the result.
  Samples from the last season come back when it's ended.

### The timeline
- Every entry cites a layer that I've dug. A layer has at most one entry in each trench, and a group
  of matched layers has one between them, even while my matches make a loop. It goes on citing the
  layer where I made it, and stays with that layer if I unmatch it.
- A match that would give a group both two layers from one trench and two entries is refused for
  the trench. The warning of a loop names the first matched layer that's under itself, by trench and
  then number.
- The marks and a new date go by the years that a layer's notes give at that moment. Gravel, topsoil
  and a layer whose dates contradict my matches have none, so only the walls and the matches place
  them, and a new date on them isn't moved. Any other new date moves into its layer's years. That
  includes rubble and kiln ash, though an entry on rubble, or a pottery named from ash, needn't
  follow any other. Other entries must still follow it. Dates that I've set never move by themselves.
- A marked entry's note names the entries that it must follow and is listed before, in the
  timeline's order, with "(years)" after any that's there only because of the years. It takes up to
  three lines from the list, and breaks only between entries. If three aren't enough, it names as
  many as fit, and ends like "E2, E3 and 8 more."
- The timeline and the matches can be changed after the last season, until I submit.

### The score
- Entries are scored one by one, even two that name one layer in two trenches. If an event is listed
  twice, the earlier entry counts.
- A misplaced event can cost more in order than it earns, and the total can be negative.
- A submitted dig is scored afresh each time it's shown, so it always goes by the current rules.
- The game doesn't try to stop cheating, such as by copying the folder, submitting while saves are
  failing, or starting the same town elsewhere.

### The screens
- Finds are listed in one order, before and after I submit: in a layer's tray, in each spit's signs
  from the right, and in the message after digging, which takes all the squares of a `D` together.
  Those that look alike go by their spits: square by square from the north-west, and from the top
  down. A layer's "newest" find is the first dated one.
  1. Loom weights, then figurines, then chippings.
  2. Dated finds, with the style that began last first. On a tie, the style that ended sooner comes
     first, then the form that's earlier in the handbook's key, then the style's name alphabetically.
  3. Bone.
- Every dug, burrowed spit in view shows its whole `()`, even under the cursor. A layer's number
  that's in the way moves, whole, to the nearest room in its layer, and may push a `()` one column to
  the right. It covers a find only if there's no other room. If its only room is under the cursor,
  it isn't shown until the cursor moves.
- The messages after digging and ending a season keep to one line. The tray and the notes have the rest.
- The replay waits while the handbook is open.
- In a window under 80 by 24, the keys do nothing but quit.

### Saving
- A change is saved within a quarter of a second, so a kill or a power cut can lose that much.
  Ctrl-Z saves first, but a stop signal from another program doesn't wait for a save.
- While saves fail, play goes on, and Ctrl-Z still suspends, with the warning there once the game
  is resumed. However many have failed, and for whatever reason, saving resumes once the cause is
  undone, with no key pressed. If the last save fails, the program exits with 1.
- A save goes into whichever folder has my folder's name, if no other window has that open, and it
  holds no dig, or this window's last save. An older copy doesn't count. So saves fail while the
  folder is moved away or its file is replaced, but a deleted file is written again. A window keeps
  other windows out of just one folder: the one that it opened, until it has saved into another.
- `--seed` is refused if the folder holds another town.
- A dig that was saved before there were matches opens with none.
