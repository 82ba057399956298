# Notes
There are no open questions. README.md explains the words that are used here.

## Rules that must always hold
1. A pass clears only the stretch and direction that the plow traveled with its blade down.
2. Reports that are too far apart, by however little, are never joined into an assumed pass.
3. A stretch's depth is exactly the snowfall since its last clearing, in whole millimeters.
4. Every stretch and second that was deeper than allowed is outlined, in exactly one patch or one
   spot. Nothing else is outlined, or is in either.
5. If there are only spots, nothing says that every road stayed within its limit.
6. Among the patches, and among the spots, nothing ranks below something smaller on a road that
   matters no more.
7. Each sentence of an explanation is true of the plows' reports, and each depth in it is one that
   the named stretch really reached.
8. No truck is blamed if it crossed only bare road, or road that had just been cleared in the
   storm's hours. A clearing before the storm's first hour excuses no truck.
9. The chart never shows "Blade up" on a leg where either report says down.
10. Giving any row twice in a row, or the whole log twice, changes no clearing, depth, patch, spot
    or explanation.
11. Passes from other days change no stretch, clearing, depth or rank.
12. No report is skipped without its route being named on standard error.

## Other rules
These are the ones that neither SPEC.md nor README.md gives.

### The files
- A file has to be UTF-8 and valid CSV, even in the columns that are ignored.
- Names are matched exactly, apart from spaces around them, so plows `4` and `04` are two trucks.
- An unknown district is refused, and so are overlapping sections and a repeated hour. So is a
  missing hour, since a dead gauge would otherwise look like a clear road.
- The refusal of a blank or unknown route suggests `--skip-other-routes`.
- Times with UTC offsets are all shown at the offset of the first row of snowfall.

### Snow
- The storm's hours include the instants when they begin and end, and no fraction of a second more.
- Every road is bare when the first hour begins, and snow doesn't melt or drift.
- An hour's snow is split to the nearest millimeter, and a half stays on the road.
- A millimeter that lands in the very second of a clearing is never part of a depth. So the
  `snow_after_mm` that includes it is 1 mm more than the stretch's depth ever was.

### The order of reports, and repeats
- One plow's reports with the same time are taken a lane at a time. After the lane that it was
  already in, the others are in the file's order. Each skipped route is one lane, and so is a blank.
- A report from before the storm's hours doesn't say which lane a plow was already in, if it's more
  than `--max-gap-minutes` older than the next (rule 11).
- A repeat has the same time (to the fraction of a second), route, direction, milepost and blade as
  the plow's report just before it, once they're in order. It isn't counted in the title or the note
  about the hours. A later report from the same place is a stop.
- Up, down, up from one time and place is three reports, so up and down from one time and place are
  four in a log given twice.

### Passes and gaps
- Standing still, backing up, turning around or changing routes ends a pass.
- The road between a report that says down and one that says up isn't cleared, since nobody knows
  where the blade moved. The chart may show snow that was plowed, rather than the reverse.
- A pass may run beyond its route's ends or the storm's hours, and only its charted part counts.
- The silence between another day's last report and the storm's first is a gap like any other, so
  it may be drawn or named.

### Skipped reports
- The reports on either side of a skipped one aren't joined into a raised or moved blade, or a gap.
- If all the reports are skipped, the roads are unplowed.
- The note about skipped routes is one line, however long, and comes before the note about the
  hours. A line break or other control character in a name is escaped there.

### Patches
- A depth equal to the allowed depth isn't over it.
- A patch is in one lane, and is split where the priority changes.
- Patches that tie on score, priority and size rank in the chart's order.

### Spots
- Another stretch's clearing is *inside* a wait if it came more than 15 minutes after the wait began
  and more than 15 minutes before it ended. So a wait of 30 minutes or less is never a spot's.
- A wait's *shared road* is its stretch and the adjoining road in that lane. Each way, it stops
  before the first stretch with a clearing inside the wait, or at the route's end or a gap between
  sections. It crosses changes of district, priority and allowed depth.
- A wait is a spot's if its shared road is shorter than `--spot-miles`, and a clearing stops it on at
  least one side. A clearing across a gap between sections doesn't. All of that wait's time over the
  limit goes to a spot.
- Spots are joined, split, measured, scored, ranked and explained by the rules for patches. A spot
  never joins a patch, or links two. Joined up, a spot may be longer than `--spot-miles`.
- `--spot-miles` is read as `--max-gap-miles` is, so zeros after its third decimal are ignored.

### Explanations
- A wait is told only within the storm's hours, even if the reports show passes outside them.
- If the greatest depth of that wait isn't the patch's, two sentences follow the first: "That
  stretch reached 30 mm. The 240 mm was at mile 0.999-1."
- An explanation names the longest raised blade, and the longest gap, in the reports that *fed* the
  patch. Two reports in a row feed it only if the truck left one of its stretches during a wait
  that's part of it, with at least 1 mm on that stretch, and more than 15 minutes after any clearing
  that began that wait (rule 8). The second in which a wait ends isn't part of it.
- If the second of those reports is inside the stretch, the truck is taken to leave it then. Either
  way, the time is rounded up to the second.
- A raised blade is named only over reports in a row that all say up, which may be just one. A stop
  breaks such a run. Up, down, up from one time and place doesn't, since no road lies between them.
- An explanation says how often all of its stretch was cleared in the other direction during the
  wait, if that was twice or more.
- A spot's explanation ends with the earliest clearing inside the wait that it names, of the one or
  two stretches that stopped the shared road. Ties go to the first in the table of clearings.
- An explanation's times drop their seconds. One outside the storm's hours has its date and year.

### The chart
- A panel draws "Blade up" between two reports that both say up, and "Blade moved" where one says up
  and the other down. Reports that are too far apart get only dots, whatever their blades. Two that
  are both before the storm's hours, or both after them, get neither.
- A patch's number is centered on the middle of the patch, or just before or after that, on road
  that's in no other patch or spot. It's left off its panel if none of those places is free, or if
  it would cover a worse patch's. The patch is still outlined and listed.
- Spots aren't numbered on the panels. They're listed as S1, S2 and so on, and the list is left out
  if it's empty. A full bar there stands for the top spot's score.
- With `--spot-miles`, the legend has "Short spot" and the footnote gives the length, even if there
  are no spots. The title counts both kinds, unless there are none of either.
- Long names of routes and districts are cut short.
