# Digging Up a Lost Town

A full-screen terminal game. It simulates five centuries of a river town, with its building, floods,
fires, pits and stone robbing, and buries it. You have four seasons' funding to cut trenches, read
the layers, examine finds and send samples to the lab. Then you submit a timeline, and get a score
and a replay of what really happened.

## Running it
    stet build                    # writes tmp/main
    tmp/main                      # starts or reopens the dig in ./lost-town
    tmp/main second --seed 12     # digs town 12, and keeps it in ./second

It needs a window of at least 80 by 24. The game saves itself as you play, and before Ctrl-Z suspends
it. If a save fails, the title bar says why, and it's tried again until it works. For a new town, name
a new folder.

## Playing
1. Move over the plan with the arrows. Marks in the grass hint at buried stone and filled holes.
   Press `t`, stretch a line, and press Enter to open a trench.
2. `d` digs one square and `D` the whole trench. Tab switches between the plan and the wall.
3. On a layer, `x` examines its finds and `s` sends a sample. `e` ends the season, and the lab reports.
4. `m` matches a layer with those like it in other trenches. Its notes say between which years it
   was laid, going by the walls, the finds, the lab and your matches.
5. `a` adds the event that left a layer to your timeline. `v` opens the timeline, where you order
   and date the entries. `!` marks one that the layers or their years put later, `w` mends that,
   and `S` submits.
6. On the score, `r` plays the replay. Afterward, `x` tells the true story of any find, and `m` says
   which matches were right.

You're judged on every event that still has a layer anywhere on the site. Rarely, in about one town
in 55, the finds that tell such an event's kind are gone, like a house's loom weights. It still counts.

`?` opens the handbook, which has the other keys, a guide to the layers, and the scoring. `q` quits.

## What's proved
No proof rules out a crash. A number that grew too large would cause one, and never a wrong total.
The proofs are about the rules behind the screens. Unless a line below speaks of keys or screens,
it's only tested that each key uses the right rule, and that the screen shows its answer.

**The town, for every seed**
- Replaying its events gives the very ground that's dug, and nothing that you do alters that town.
  Each find and each layer in the ground was put where it lies by an event.
- A layer's carbon is from the year that it was laid. A fire's charcoal is instead from the year
  that an earlier building went up. That it's the building where the fire began is only tested.
- A layer is evidence of the event that laid it, which is of a kind that leaves such layers. Rubble
  is instead evidence of some building, kiln ash of some pottery, and soil and gravel of nothing.
- When a thing is made, its style is one that's current in that year.

**The dig**
- A trench is accepted just when it's a line of up to 8 squares that crosses no other. A spit is
  accepted just when it's in a trench that hasn't struck gravel there, and a sample just when its
  layer has been dug, has carbon, and hasn't been sent from that trench. Each also needs the money,
  and a season that's under way.
- Each costs exactly its price, and changes nothing if it's refused. `D` buys its spits one at a
  time, and that it's never called refused once it has bought one is only tested.
- You get the trench that you asked for, or the next spit down and no other. A sample has no date in
  the season that it's sent, and in the next has one within 30 years of its layer's carbon.

**Matches, order and years**
- Matching joins just the two layers' groups, and unmatching takes out just the one layer. No layer
  is in two groups, and no group has two layers from one trench.
- Right matches never put a layer under itself, or under one that was laid before it.
- If your matches are right, each layer was laid within its years, and rightly named events in their
  true order, each listed once, are never marked. This rests on three things that are only tested:
  the simulation records its layers oldest first, all but gravel and topsoil were laid between the
  years 0 and 600, and finds and lab dates are as reliable as the handbook says.
- An entry is marked just when it's listed before one that it must follow. It must follow an entry
  whose layer is under its own, or whose layer's years end before its own begin. But an entry on
  rubble, or a pottery named from ash, needn't follow any. Gravel and topsoil have no years, and
  years that contradict your matches don't count.
- The marks go by what the game has worked out about the layers. That it finds every layer that's
  under another, and narrows the years as far as the handbook says, is only tested.
- The years never take away a mark that the walls give, and the dates that you give your entries have
  no say in the marks. That `w` ignores your dates too is only tested.
- `w` leaves no mark, loses or alters no entry, and leaves an unmarked timeline as it is. That it
  always finds an order, and that it's the one that the handbook gives, is only tested.

**The score**
- The events that you can miss, and that add to the possible points, are just those that still have
  a layer in the ground. If every entry cites such a layer, no other event earns anything, and the
  total is at most what's possible. That entries cite only layers that you've dug is only tested.
- An entry is right just when it names the event that its layer is evidence of, and no earlier entry
  has named that same event. It earns 10, and any date earns the margin's points or loses 3. A repeat
  costs exactly 5 and any other entry 15, whatever its date. The total is those and the points for
  order.
- The points for order are the sum of each rightly named event's share, as the handbook gives it.
  Adding a real event that you hadn't listed, rightly named, never costs as much as the 15 for a
  made-up one, wherever you put it and however you date it.
- Changing the dates never changes the points for order. Two or more events in the right order earn
  the full 10 points each, and order never earns less than nothing. The proof takes the right order
  to have no two events in one year, and that no town has such a pair is only tested.
- No key leads to the score or the replay until you confirm a submission, and no screen works out a
  find's story or calls the check on a match before then. After it, no key changes the timeline, the
  dig or the matches.

**The save**
- A saved game's bytes read back as the very same game, and those are the bytes that are written.
- Nothing is saved until the game has taken a lock, to keep other windows out. Each save asks again
  for the lock on the folder that it writes in, and goes ahead only if it gets a lock or is found to
  have it already. That this is that very folder's lock, and that it's kept, is only tested.
- Each save then looks at the file, and goes ahead only if that's missing or is a dig that this
  window opened or saved. That it looks at the same file that it writes is only tested. Another
  program's write in the instant after that look can still be lost.
- A save that fails never makes the window forget its last good one. That a save goes ahead when it
  should is only tested.

## What's checked as it runs
A layer is never laid over a later one, funds never go below zero, and a save has to match its
checksum. A saved town isn't compared with its history again when it's opened.

## What's only tested
- That the hidden history doesn't show before you submit. On every screen, keys are pressed in the
  real town and in a made-up one that agrees with it only on what you may know, and every cell and
  color has to match. There, each spit's finds were buried in the opposite order, and layers were
  laid in another order wherever the walls allow it. Every match is wrong there.
- That what's under what, loops, marks, `w` and years are just as the handbook says, against a slow
  model on random digs with right and wrong matches. So is which entries get "(years)" in the notes.
- That a group has one entry at most, that matches don't affect the score, where a new date starts,
  and that a save from before there were matches opens with none.
- The order of finds in the tray, the wall's marks and the message after digging.
- That the wall shows every burrow whole, and where the layers' numbers move to, on random walls at
  several window sizes. So are the lines of a long "Must follow".
- That the screens tell the truth: the wall, the replay's wall, a layer's clues, the lab's date, a
  find's story and the score. The same goes for which action each key asks for.
- The rest of the simulation, on dozens of towns: it finishes, each square has gravel under it, each
  find lies in one place, and each one that's out of its time has a cause. Floods and fires harm
  only what they reach. On 1,000 towns, the gravel holds no burrow and no find.
- That naming every layer at random scores below an empty timeline, and that the grants pay for
  enough digging.
- That a change does get saved, and reopens after a quit, a signal, a kill, a power cut or a full
  disk. That it's saved before Ctrl-Z suspends the game, on any screen, or else there's a warning.
- That saving resumes by itself after any run of moved folders and failing disks, and which of
  several windows may save into a folder that has taken the dig's name.

## Where things are
| In src/ | |
|-|-|
| site, ground, culture, town | The grid, the earth, the people's things, and the record of what happened |
| simulation/ | Makes a town from a seed |
| dig, timeline, score | The rules of play |
| matches, strata, order, years | Matched layers, what's under what, and the order and years that follow |
| app, editor, matching, review | A game in progress, and what the player can do to it |
| controls, screens/, view | Keys and drawing |
| save, dig_file, home, main | The saved bytes, their file, the lock on its folder, and the command |
| folders.tests, suspend.tests | Saving while folders move, disks fail and the game is suspended |
| secrecy.tests, disguise.tests | What the screens mustn't give away |
| honesty.tests, find_order.tests, wall.tests, must_follow.tests | What they have to get right |
| model.tests, sample_dig.tests | A slow model of order and years, and a small dig that tests share |
