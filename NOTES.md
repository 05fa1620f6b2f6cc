# Notes

## Open questions about the spec
- **Does "left evidence" mean anywhere on the site, or only in my trenches?** Taken as anywhere: an
  event counts if one of its layers survives somewhere in the ground, so choosing where to dig is
  part of the game. An event whose layers were never laid, or were all dug away, doesn't count.
- **May I claim an event that I haven't seen?** Taken as no: each entry in the timeline cites a layer
  that the player has uncovered. Guessing is then naming the wrong event, or the wrong years.

## Rules that must always hold
1. Everything in the ground was put there by something that happened, and the replay ends with the
   very ground that I dug. A find that's out of its time has a story that says why.
2. I'm judged only on events that left evidence.
3. The right order earns its credit however loose my dates are.
4. Wild guessing costs me points.
5. A saved dig reopens exactly as I left it, and a file that can't be read is never overwritten.
6. I can't spend money that I don't have, and I'm never charged for something that's refused.
7. Until I submit, the screen shows only what I've dug up, or could see from the surface.
