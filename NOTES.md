# Notes

## Open questions
None.

## Rules that must always hold
1. A pass clears only the stretch and direction that the plow traveled with its blade down.
2. Reports that are too far apart are never joined into an assumed pass.
3. A stretch's depth is exactly the snowfall since its last clearing, in whole millimeters.
4. A road is outlined wherever and whenever it was deeper than allowed, and nowhere else.
5. A patch never ranks below one that's smaller and on a road that matters no more.
6. Each sentence of an explanation is true of the plows' reports.
7. Giving any row twice in a row, or the whole log twice, changes no clearing, depth, patch or
   explanation.
8. Each depth in an explanation is one that the named stretch really reached.
9. The chart never shows "Blade up" on a leg where either report says down.

## Other rules
- Every road is bare when the first hour begins. A pass leaves 0 mm, and snow doesn't melt or drift.
- An hour's snow is taken to fall evenly, and is split to the nearest millimeter. A half stays on
  the road.
- A millimeter that lands in the very second of a clearing is never part of a depth. It is part of
  the `snow_after_mm` of the clearing before, so that no snow is lost between rows. That figure is
  then 1 mm more than the stretch's depth ever was.
- Every route has two directions, of one lane each.
- Stretches end at each tenth of a mile, at the ends of sections, and wherever a pass began or ended.
- A stretch is cleared when the plow leaves it, at a steady speed between reports, rounded up to
  the second.
- Reports are too far apart at more than 10 minutes, more than 5 miles, or farther than a plow could
  drive at 80 mph in the time between. Each is an option.
- The road between a report that says down and one that says up isn't cleared, since nobody knows
  where the blade moved. The chart may show snow that was plowed, rather than the reverse.
- Standing still, backing up, turning around or changing routes ends a pass.
- One plow's reports with the same time, to the fraction of a second, are taken a lane at a time,
  in the direction of travel. The lane that it was already in comes first. The file's order decides
  the rest, such as between two reports from one place.
- Once a plow's reports are in order, one with the same time (to the fraction of a second), route,
  direction, milepost and blade as the one just before it doesn't count, even in the title or the
  note about the hours. A later report from the same place is a stop. Up, down, up from one time and
  place is three reports, so up and down from one time and place are four in a log given twice.
- A depth equal to the allowed depth isn't over it.
- A patch is connected road and time, in one direction. It's split where the priority changes.
- A sliver that's never plowed joins the waits beside it into one patch, and can give it its depth.
- A patch's score is its mile-hours divided by its road's priority number.
- Patches with equal scores rank by priority, then size, and then in the chart's order.
- A patch's depth is that of the stretch that was furthest over its limit, then over it for longest
  in that wait, and then at the lowest milepost.
- An explanation gives the wait at a typical stretch, and the longest raised blade and gap in the
  reports that fed the patch. If the greatest depth of that wait isn't the patch's, two sentences
  follow the first: "That stretch reached 30 mm. The 240 mm was at mile 0.999-1."
- A wait is told only within the storm's hours, even if the reports show passes outside them.
- An explanation names a raised blade only over reports in a row that all say up, which may be just
  one. Up, down, up from one time and place doesn't break such a run, since no road lies between
  them.
- An explanation says how often all of that stretch was cleared in the other direction during the
  wait, if that was twice or more.
- An explanation's times drop their seconds. One outside the storm's hours has its date and year.
- A panel draws "Blade up" between two reports that both say up, and "Blade moved" where one says up
  and the other down. Reports that are too far apart get only dots, whatever their blades.
- A patch's number is left off its panel if it would cover a worse patch's. It's still outlined
  and listed.
- Names are matched exactly. An unknown route or district is refused, and so are overlapping
  sections and a repeated hour.
- A missing hour of snowfall is refused, since a dead gauge would otherwise look like a clear road.
- A report may be beyond its route's ends or outside the storm's hours, and only the charted part
  of its pass counts. Reports outside the hours are counted in a note on standard error.
- Times with UTC offsets are all shown at the offset of the first row of snowfall.
- `--out` may not be one of the inputs.
