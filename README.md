# Digging Up a Lost Town

This is a game of archaeology that fills your terminal. It simulates five centuries of a river town,
with its building, floods, fires, pits and stone robbing, and then buries it. Your job is to work
out what happened there, and in what order. You have four seasons' funding to cut trenches, read
the layers, examine finds and send samples to the lab. Then you submit a timeline, and get a score
and a replay of what really happened.

## Running it
    stet build                    # writes tmp/main
    tmp/main                      # starts or reopens the dig in ./lost-town
    tmp/main second --seed 12     # digs town 12, and keeps it in ./second

The game needs a window of at least 80 by 24. It saves itself as you play, so you can quit with `q`
and carry on later. If a save fails, the title bar says why, and the save is tried again until it
works. A dig can be open in only one window. To dig a new town, name a new folder.

## A short game
Start town 206 in a new folder, and type the keys in each row.

    tmp/main first --seed 206

| Keys | What you do | What the screen says |
|-|-|-|
| `t`, Enter | You open a trench of one square. | Trench A is laid out. |
| `d`, 13 times | You dig down to the gravel. | New: A11, natural gravel. |
| `kk` | You go up the wall to some silt, which a flood left. | A9 dark silt |
| `s` | You send a sample of it to the lab. | A sample is off to the lab. |
| `ey` | You end the season, and the lab reports. | From the lab: A9 c. 167. |
| `a4` | You add that flood to your timeline. | 1 Flood |
| `l-` | You date it, and narrow the date's margin. | 165 ±25 |
| `vkkkkk` | You go back to the wall, and up to more silt. | A6 pale silt |
| `a4` | You add a second flood, after the first. | 2 Flood |
| `Sy` | You submit the timeline. | 47 POINTS OUT OF 660 |

That's 20 points for two events, 20 for their order and 7 for the date. The other 20 events were
there to be found too. Press `r` to watch what really happened, or `q` to quit.

## How to play
1. Move over the plan with the arrows, or with `h`, `j`, `k` and `l`. The grass hints at buried stone
   and filled holes. Press `t`, stretch a line, and press Enter to open a trench.
2. Press `d` to dig one spit, which is a spade's depth of one square, or `D` to dig along the whole
   trench. Tab switches between the plan and the trench's wall.
3. On a layer, `x` examines its finds and `s` sends a sample. The lab reports when you end the
   season with `e`.
4. Press `m` to match a layer with those like it in other trenches. Its notes say between which
   years it was laid, going by the walls, the finds, the lab and your matches.
5. Press `a` to add the event that left a layer to your timeline, and `v` to open the timeline, where
   you order and date the entries. A `!` marks one that the layers or their years put later, and `w`
   mends that.
6. In the timeline, `S` submits. You can do that in any season, but it gives up the rest, and can't
   be undone.
7. On the score, `r` plays the replay. Back on the site, `x` now tells the true story of any find,
   and `m` says which matches were right.

Press `?` for the handbook, which has the other keys, the prices and a guide to the layers.

## The score
You're judged on every event that still has a layer anywhere on the site, and not just in your
trenches, so choosing where to dig is part of the game.
- An event that you name rightly earns 10 points. A wrong entry costs 15, and a repeat costs 5.
- A date earns 10, 7, 4 or 2 if it's within your margin of 10, 25, 50 or 100 years. If it misses, it
  costs 3.
- Each rightly named event also has a share of the points for order. Pair it with each of the other
  such events. Its share is 10 × (the pairs that are the right way round − those that are the wrong
  way round) ÷ the number of those others, or nothing if that's negative. The shares are added
  exactly, and the sum is rounded down once. One event alone earns nothing for order.

## Limits
- In about one town in 42 (472 of the 20,000 that were tried), the finds that tell an event's kind
  are gone, like a house's loom weights. The event still counts.
- A moved find can make the handbook's guide to a layer mislead, since the guide gives the usual
  finds for each.
- A date on rubble or kiln ash is scored against the year of the building, which is older than that
  layer.

## What's proved, and what's only tested
Each rule below is listed under its standing. A rule that's **proved** holds for every input. One
that's **checked as it runs** is tested each time by the game itself. One that's **only tested** held
in the cases that the tests try.

No proof rules out a crash. A number that grew too large would cause one, and never a wrong total.
The proofs are about the rules behind the screens, unless a line speaks of keys or screens.

### The town
**Proved, for every seed**
- Replaying its events gives the very ground that's dug, and nothing that you do alters that town.
  Each find and each layer in the ground was put where it lies by an event.
- A layer's carbon is from the year that it was laid. A fire's charcoal is instead from the year
  that an earlier building went up.
- A layer is evidence of the event that laid it, which is of a kind that leaves such layers. Rubble
  is instead evidence of some building, kiln ash of some pottery, and soil and gravel of nothing.
- When a thing is made, its style is one that's current in that year.

**Checked as it runs**
- A layer is never laid over a later one.

**Only tested**
- A fire's charcoal is from the building where the fire began.
- The simulation finishes, each square has gravel under it, each find lies in one place, and each one
  that's out of its time has a cause. Floods and fires harm only what they reach. These are tried on
  dozens of towns.
- The gravel holds no burrow and no find. This is tried on 1,000 towns.

### The dig
**Proved**
- A trench is accepted just when it's a line of up to 8 squares that crosses no other. A spit is
  accepted just when it's in a trench that hasn't struck gravel there, and a sample just when its
  layer has been dug, has carbon, and hasn't been sent from that trench. Each also needs the money,
  and a season that's under way.
- Each of those costs exactly its price, and changes nothing if it's refused.
- You get the trench that you asked for, or the next spit down and no other.
- A sample has no date in the season that it's sent, and in the next has one within 30 years of its
  layer's carbon.

**Checked as it runs**
- Your funds never go below zero.

**Only tested**
- `D`, which buys its spits one at a time, is never called refused once it has bought one.
- The grants pay for enough digging to see most of what happened.

### Matches, order and years
**Proved**
- Matching joins just the two layers' groups, and unmatching takes out just the one layer. No layer
  is in two groups, and no group has two layers from one trench.
- Right matches never put a layer under itself, or under one that was laid before it.
- An entry is marked just when it's listed before one that it must follow. It must follow an entry
  whose layer the game has found to be under its own, or whose layer's years end before its own
  begin. But an entry on rubble, or a pottery named from ash, needn't follow any. Gravel and topsoil
  have no years, and years that contradict your matches don't count.
- The years never take away a mark that the walls give, and the dates that you give your entries have
  no say in the marks.
- If `w` finds an order, it leaves no mark, loses or alters no entry, and leaves an unmarked timeline
  as it is.

**Proved, but resting on the first three tested rules below**
- If your matches are right, each layer was laid within its years, and rightly named events in their
  true order, each listed once, are never marked.

**Only tested**
- The simulation records its layers oldest first.
- All layers but gravel and topsoil were laid between the years 0 and 600.
- Finds and lab dates are as reliable as the handbook says.
- The game finds every layer that's under another and every loop, and narrows the years as far as
  the handbook says. A note has "(years)" after just the right entries. These are compared with a
  slow model, on random digs with right and wrong matches.
- `w` always finds an order, which is the one that the handbook gives, and it ignores your dates.
- A group has one entry at most, and a new date starts within its layer's years.

### The score
**Proved**
- The events that you can miss, and that add to the possible points, are just those that still have
  a layer in the ground. If every entry cites such a layer, no other event earns anything, and the
  total is at most what's possible.
- An entry is right just when it names the event that its layer is evidence of, and no earlier entry
  has named that same event. It earns 10, and any date earns the margin's points or loses 3. A repeat
  costs exactly 5 and any other entry 15, whatever its date. The total is those and the points for
  order.
- The points for order are the sum of the shares that are given above. They're never less than
  nothing, and changing the dates never changes them.
- Two or more events in the right order earn the full 10 points each for order, so long as no two of
  them were in one year.
- Adding a real event that you hadn't listed, rightly named, never costs as much as the 15 for a
  made-up one, wherever you put it and however you date it.

**Only tested**
- Entries cite only layers that you've dug.
- No town has two events in one year that a timeline could list.
- Matches don't affect the score.
- Naming every layer at random scores below an empty timeline.

### The keys and the screens
**Proved**
- No key leads to the score or the replay until you confirm a submission, and no screen works out a
  find's story or calls the check on a match before then.
- After you submit, no key changes the timeline, the dig or the matches.

**Only tested**
- Each key uses the right rule, and the screen shows its answer.
- The hidden history doesn't show before you submit. On every screen, keys are pressed in the real
  town and in a made-up one that agrees with it only on what you may know, and every cell and color
  has to match. There, each spit's finds were buried in the opposite order, layers were laid in
  another order wherever the walls allow it, and every match is wrong.
- The wall, the replay's wall, a layer's clues, the lab's date, a find's story and the score all tell
  the truth.
- Finds are in the same order in the tray, on the wall and in the message after digging.
- The wall shows every burrow whole, and the layers' numbers move out of the way. A long "Must
  follow" names all the entries that fit, and counts the rest. These are tried at several window
  sizes.

### The save
**Proved**
- A saved game's bytes read back as the very same game, and those are the bytes that are written.
- Nothing is saved until the game has taken a lock, to keep other windows out. Each save asks again
  for the lock on the folder that it writes in, and goes ahead only if it gets a lock or is found to
  have it already.
- Each save then looks at a file, and goes ahead only if that's missing or is a dig that this window
  opened or saved. Another program's write in the instant after that look can still be lost.
- A save that fails never makes the window forget its last good one.

**Checked as it runs**
- A save has to match its checksum. Its town isn't compared with its history again when it's opened.

**Only tested**
- The lock is that very folder's, and the window keeps it. Of several windows, only the right one
  may save into a folder that has taken the dig's name.
- The file that a save looks at is the one that it writes.
- A change does get saved, and reopens after a quit, a signal, a kill, a power cut or a full disk.
- A change is saved before Ctrl-Z suspends the game, on any screen, or else there's a warning.
- A save goes ahead when it should, and saving resumes by itself after any run of moved folders and
  failing disks.
- A save from before there were matches opens with none.

## Where things are
SPEC.md is the owner's brief, and NOTES.md has the rules that must always hold. To check a change,
run `stet prove --thorough` and then `stet test --thorough --scripts`.

| The game, in src/ | What it holds |
|-|-|
| site, ground, culture, town | The grid, the earth, the people's things, and the record of what happened |
| simulation/ | The making of a town from a seed |
| dig, timeline, score | The rules of play |
| matches, strata, years | Matched layers, what's under what, and the years that each was laid within |
| chronology, order | One dig's strata and years together, and the marks and the order that follow |
| score_spec, score_proofs, dig_proofs | Definitions and proofs that the game never runs |
| app, timeline_editor, match_editor, review | A game in progress, and what the player can do to it |
| controls, view | What each key does, and the link to the terminal |
| screens/screens, look, listing | The title and the bottom rows, the shared colors, and the frame of a list |
| screens/plan, wall, wall_numbers, notebook | The site: its plan, a trench's wall, and the notes on a layer |
| screens/finds, look_alikes, chronicle, must_follow | The tray, the list of matches, the timeline, and the note on a marked entry |
| screens/results, replay, handbook | The score, the replay and the handbook |
| save, dig_file, home, main | The saved bytes, their file, the lock on its folder, and the command |

A module's own tests are in it, or in the .tests file of the same name. These are the others.

| Tests, in src/ | What they cover |
|-|-|
| secrecy.tests, disguise.tests | What the screens mustn't give away, and the made-up town that shows it |
| honesty.tests, find_order.tests, wall.tests, look_alikes.tests | What the screens have to get right |
| folders.tests, suspend.tests | Saving while folders move or other windows are open, and at Ctrl-Z |
| keyboard.tests, screen_text.tests, machine.tests | Helpers that type keys, read screens, and run main on a simulated machine |
| sample_dig.tests, model.tests | Digs that tests share, and a slow model of order, years and the true timeline |
| ../test/run.stet | The built program on a real terminal, with the short game above and the largest dig |
