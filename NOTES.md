# Notes

## Open questions about the spec
None.

## Rules that must always hold
1. Everything in the ground was put there by something that happened, and the replay ends with the
   very ground that I dug. A find that's out of its time has a story that says why.
2. I'm judged only on events that left evidence.
3. Two or more events in the right order earn the full 10 each, however loose my dates are.
4. Wild guessing costs me points. Adding a real event that I hadn't listed, rightly named, never
   costs as much as a made-up one, wherever I put it and however I date it.
5. A saved dig reopens exactly as I left it. A window never saves over a dig that isn't its own, or
   into a folder that another window has open.
6. I can't spend money that I don't have, and I'm never charged for something that's refused.
7. Until I submit, the screen shows only what I've dug up, or could see from the surface. The
   order in which finds or layers are listed tells me nothing that I haven't seen, and a wrong match
   is treated just like a right one, except for what follows from things I've seen.
8. If my matches are right, every layer was laid within its years, and rightly named events in their
   true order are never marked.
9. `w` leaves no mark, loses or alters no entry, and leaves an unmarked timeline as it is.
10. The years only add marks: an entry that the walls and my matches mark is marked, whatever they say.
11. The dates that I give my entries have no say in the marks, or in what `w` does.
12. Whenever my dig's folder is in place, can be written, and holds my own last save, my play gets
    saved, unless another window has that folder.
13. The wall never hides a burrow that I've dug.

## Other rules
The handbook in the game gives the prices, the points, and the rules for matches, order and years.
- Evidence anywhere on the site counts, and not just in my trenches, so choosing where to dig is
  part of the game.
- A surviving layer is both needed and enough for an event to count. So one counts though the finds
  that tell its kind are gone, and a hoard doesn't if its hole was dug away.
- Every entry in the timeline cites a layer that I've dug.
- Naming one layer in two ways, in two trenches, is scored entry by entry.
- A building's walls, floor and rubble, and a pottery's kiln ash, are all evidence of its being
  built. Its fall isn't an event to list. Nor are yard soil, burrows, topsoil or gravel.
- In a new town, gravel never holds a burrow or a find. A saved dig keeps the town that it began
  with, even if that has one there.
- A layer has at most one entry in each trench, and a group of matched layers has one between them.
  It goes on citing the layer where I made it, and stays with that layer if I unmatch it. If an event
  is listed twice, the earlier entry counts.
- Each rightly named event has its own share of the points for order: 10 × (its pairs with the other
  such events that are the right way round − those the wrong way round) ÷ the number of those others,
  or nothing if that's negative. The shares are added exactly, and the sum is rounded down once. One
  event alone earns nothing. A misplaced one can still cost more in order than it earns.
- The total can be negative.
- What I may know before I submit is each square's height and crop mark, how each dug spit looks and
  whether it can be sampled, each find's form and style, and the lab's results once they're back.
  I'm not told whether layers in two trenches are the same one.
- A match that would give a group both two layers from one trench and two entries is refused for
  the trench. Matches can be changed after the last season, until I submit. A dig that was saved
  before there were matches opens with none.
- A marked entry's notes name only the entries that it must follow and is listed before, in the
  timeline's order. One that's there only because of the years has "(years)" after it.
- That note takes up to three lines, which break only between entries, and the list gives up the rows
  for them. If three aren't enough, it names as many as fit, and ends like "E2, E3 and 8 more."
- The order goes by the years that the layers' notes give at that moment. Gravel, topsoil and a layer
  whose dates contradict my matches have none, so only the walls and the matches place them.
- An entry on rubble, or a pottery named from ash, needn't follow any other, whatever the years say.
  Other entries must still follow it.
- While my matches put a layer under itself, groups still share their entries. The warning names the
  first matched layer that's under itself, by trench and then number.
- A new date moves into the years of the layer that its entry cites, even for rubble or kiln ash. It
  doesn't move for gravel or topsoil, or if the dates contradict my matches. Dates that I've already
  set never move by themselves.
- Finds are listed in one order, before and after I submit: in a layer's tray, in each spit's marks
  from the right, and in the message after digging, which takes all the squares of a `D` together.
  1. Loom weights, then figurines, then chippings.
  2. Dated finds, with the style that began last first. On a tie, the style that ended sooner comes
     first, then the form that's earlier in the handbook's key, then the style's name alphabetically.
  3. Bone.
- Finds that look alike go by their spits: square by square from the north-west, and from the top
  down. A layer's "newest" find is the first dated one in its tray.
- Every dug, burrowed spit in view shows its whole `()`, even under the cursor. A layer's number
  that's in the way moves, whole, to the nearest room in its layer, and may push a `()` one column to
  the right. It covers a find's mark only if there's no other room. If its only room is under the
  cursor, it isn't shown until the cursor moves.
- The messages after digging and ending a season keep to one line. The tray and the notes have the rest.
- The handbook's guide to the layers gives the usual finds for each, so a moved find can make it mislead.
- If the money won't cover all of a `D`, it digs as many squares as it can, and says how many.
- A layer can be sampled once in each trench, and reopening a save doesn't change the result.
- Samples from the last season come back when it's ended. The timeline can be edited after that.
- A timeline can be submitted in any season. That gives up the rest, and can't be undone.
- The game doesn't try to stop cheating, such as by copying the folder, submitting while saves are
  failing, or starting the same town elsewhere.
- A submitted dig is scored afresh each time it's shown, so it always goes by the current rules.
- A change is saved within a quarter of a second, so a kill or a power cut can lose that much. If a
  save fails, play goes on with a warning in the title bar. If the last one fails, the program
  exits with 1.
- Ctrl-Z saves any changes before it suspends the game. If that save fails, it still suspends, and
  warns once it's resumed. A stop signal from another program doesn't wait for a save.
- If the folder is moved and no other takes its name, or its file is replaced, saves fail until that's
  undone. If just the file is deleted, the next save writes it again.
- However many saves have failed, and for whatever reason, saving resumes once the cause is undone,
  with no key pressed.
- A window saves into a folder that has taken its folder's name only if no other window has that
  open, and it holds no dig, or this window's last save. An older copy doesn't count. From that save
  on, the window has the new folder and lets go of the old one. Until then, it's the other way round.
- A dig can be open in only one window, and `--seed` is refused if the folder holds another town.
- The replay waits while the handbook is open.
- In a window under 80 by 24, the keys do nothing but quit.
