# Digging Up a Lost Town

A full-screen terminal game. It simulates five centuries of a river town, with its building, floods,
fires, pits and stone robbing, and buries it. You have four seasons' funding to cut trenches, read
the layers, examine finds and send samples to the lab. Then you submit a timeline, and get a score
and a replay of what really happened.

## Running it
    stet build                    # writes tmp/main
    tmp/main                      # starts or reopens the dig in ./lost-town
    tmp/main second --seed 12     # digs town 12, and keeps it in ./second

It needs a window of at least 80 by 24. The game saves itself as you play. For a new town, name a
new folder.

## Playing
1. Move over the plan with the arrows. Marks in the grass hint at buried stone and filled holes.
   Press `t`, stretch a line, and press Enter to open a trench.
2. `d` digs one square and `D` the whole trench. Tab switches between the plan and the wall.
3. On a layer, `x` examines its finds and `s` sends a sample. `e` ends the season, and the lab reports.
4. `a` adds the event that left a layer to your timeline. `v` opens the timeline, where you order
   and date the entries, and `S` submits it.
5. On the score, `r` plays the replay. Afterward, `x` tells the true story of any find.

`?` opens the handbook, which has the other keys, a guide to the layers, and the scoring. `q` quits.

## What's proved
- A saved game's bytes read back as the very same game.
- Adding a wrong entry to a tally takes exactly 15 points off it, and a repeat 5, whatever its date.
- An entry's date has no say in the list that order is judged from. Two or more events in the right
  order earn the full 10 points each, and order never earns less than nothing.
- Opening a trench, digging and sampling each cost exactly their price, and change nothing if
  they're refused. Digging never alters the buried town.
- A lab reading is drawn within 30 years of the year that it's given.
- A thing's style was current in the year that it was made.

## What's checked as it runs
A layer is never laid over a later one, funds never go below zero, and a save has to match its
checksum.

## What's only tested
- The simulation, on dozens of towns: replaying the events gives the ground that's dug, each find
  was put where it lies by an event, and each one that's out of its time has a cause.
- Matching entries to real events, the points for dates and for a partly right order, that events
  with no evidence don't count, and that random timelines score below an empty one.
- When an action is allowed, and that the lab is given the right year.
- Writing and reopening the save, after a quit, a signal, a kill, a power cut or a full disk.
- The keys and screens, including that undug ground doesn't show.

## Where things are
| In src/ | |
|-|-|
| site, ground, culture, town | The grid, the earth, the people's things, and the record of what happened |
| simulation/ | Makes a town from a seed |
| dig, timeline, score | The rules of play |
| app, editor, review | A game in progress, and what the player can do to it |
| controls, screens/, view | Keys and drawing |
| save, main | The saved file, and the command |
