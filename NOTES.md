# Notes

## Rules that must always hold
1. A pass clears only the stretch and direction that the plow traveled with its blade down.
2. Reports that are too far apart, by however little, are never joined into an assumed pass.
3. A stretch's depth is exactly the snowfall since its last clearing, in whole millimeters.
4. A road is outlined wherever and whenever it was deeper than allowed, and nowhere else.
5. Among the patches, and among the spots, nothing ranks below something smaller on a road that
   matters no more.
6. Each sentence of an explanation is true of the plows' reports.
7. Giving any row twice in a row, or the whole log twice, changes no clearing, depth, patch, spot
   or explanation.
8. Each depth in an explanation is one that the named stretch really reached.
9. The chart never shows "Blade up" on a leg where either report says down.
10. Every stretch and second that was deeper than allowed is in exactly one patch or one spot, and
    nothing else is in either.
11. Without `--spot-miles` there are no spots, and no table or chart has any trace of them.
12. If there are only spots, nothing says that every road stayed within its limit.
13. No report is skipped without its route being named on standard error.
14. A file with nothing to skip gives the same tables, chart and notes with `--skip-other-routes` as
    without it.
15. No truck is blamed if it crossed only bare road, or road that had just been cleared in the
    storm's hours. A clearing before the storm's first hour excuses no truck.
16. Passes from other days change no stretch, clearing, depth or rank.

## Other rules
- Every road is bare when the first hour begins. A pass leaves 0 mm, and snow doesn't melt or drift.
- An hour's snow is taken to fall evenly, and is split to the nearest millimeter. A half stays on
  the road.
- A millimeter that lands in the very second of a clearing is never part of a depth. It is part of
  the `snow_after_mm` of the clearing before, so that no snow is lost between rows. That figure is
  then 1 mm more than the stretch's depth ever was.
- Every route has two directions, of one lane each.
- Stretches end at each tenth of a mile, at the ends of sections, and wherever a pass began or ended,
  unless its reports are all before the storm's hours or all after them.
- A stretch is cleared when the plow leaves it, at a steady speed between the reports' exact times.
  That's then rounded up to the second.
- Reports are too far apart at more than 10 minutes, more than 5 miles, or farther than a plow could
  drive at 80 mph in the exact time between. Each is an option.
- The road between a report that says down and one that says up isn't cleared, since nobody knows
  where the blade moved. The chart may show snow that was plowed, rather than the reverse.
- Standing still, backing up, turning around or changing routes ends a pass.
- One plow's reports with the same time, to the fraction of a second, are taken a lane at a time,
  in the direction of travel. The lane that it was already in comes first. The file's order decides
  the rest, such as between two reports from one place.
- A report from before the storm's hours doesn't say which lane a plow was already in, if it's more
  than `--max-gap-minutes` older than the next (rule 16).
- Once a plow's reports are in order, one with the same time (to the fraction of a second), route,
  direction, milepost and blade as the one just before it doesn't count, even in the title or the
  note about the hours. A later report from the same place is a stop. Up, down, up from one time and
  place is three reports, so up and down from one time and place are four in a log given twice.
- A depth equal to the allowed depth isn't over it.
- A patch is connected road and time, in one direction. It's split where the priority changes.
- A sliver that's never plowed joins the waits beside it into one patch, and can give it its depth,
  unless `--spot-miles` makes it a spot.
- A patch's score is its mile-hours divided by its road's priority number.
- Patches with equal scores rank by priority, then size, and then in the chart's order.
- A patch's depth is that of the stretch that was furthest over its limit, then over it for longest
  in that wait, and then at the lowest milepost.
- An explanation gives the wait at a typical stretch, and the longest raised blade and gap in the
  reports that fed the patch. If the greatest depth of that wait isn't the patch's, two sentences
  follow the first: "That stretch reached 30 mm. The 240 mm was at mile 0.999-1."
- Two reports in a row feed a patch or a spot only if the truck left one of its stretches during a
  wait that's part of it, with at least 1 mm on that stretch, and more than 15 minutes after any
  clearing that began that wait. A clearing before the storm's hours begins no wait, and the second
  in which a wait ends isn't part of it.
- For that, the truck keeps a steady speed, even between reports that are too far apart. If the
  second report is inside the stretch, its time is used. Both are rounded up to the second.
- A wait is told only within the storm's hours, even if the reports show passes outside them.
- An explanation names a raised blade only over reports in a row that all say up, which may be just
  one. Up, down, up from one time and place doesn't break such a run, since no road lies between
  them.
- An explanation says how often all of that stretch was cleared in the other direction during the
  wait, if that was twice or more.
- An explanation's times drop their seconds. One outside the storm's hours has its date and year.
- A panel draws "Blade up" between two reports that both say up, and "Blade moved" where one says up
  and the other down. Reports that are too far apart get only dots, whatever their blades. Two that
  are both before the storm's hours, or both after them, get neither.
- The silence between another day's last report and the storm's first is a gap like any other, so
  it may be drawn or named.
- A patch's number is centered on the middle of the patch, or just before or after that, on road
  that's in no other patch or spot. It's left off its panel if none of those places is free, or if
  it would cover a worse patch's. The patch is still outlined and listed.
- A stretch's wait runs from a clearing, or the storm's start, to its next clearing, or the storm's
  end. Another stretch's clearing is inside it if it came more than 15 minutes after the wait began
  and more than 15 minutes before it ended. So a wait of 30 minutes or less is never a spot's.
- A wait's shared road is its stretch and the adjoining road in that direction. Each way, it stops
  before the first stretch with a clearing inside the wait, or at the route's end or a gap between
  sections. It crosses changes of district, priority and allowed depth.
- A wait is a spot's if its shared road is shorter than `--spot-miles`, and a clearing stops it on at
  least one side. A clearing across a gap doesn't. All of that wait's time over the limit goes to a
  spot.
- Spots are joined, split, measured, scored, ranked and explained by the rules for patches. A spot
  never joins a patch, or links two. Joined up, a spot may be longer than `--spot-miles`.
- A spot's explanation ends with the earliest clearing inside the wait that it names, of the one or
  two stretches that stopped the shared road. Ties go to the first in the table of clearings.
- With `--spot-miles`, the legend has "Short spot" and the footnote gives the length, even if there
  are no spots. The title counts both kinds, unless there are none of either.
- Spots are outlined but not numbered on the panels. They're listed last, as S1, S2 and so on, and
  the list is left out if it's empty. A full bar there stands for the top spot's score.
- `--spot-miles` is read as `--max-gap-miles` is, so zeros after its third decimal are ignored.
- Names are matched exactly, apart from spaces around them. An unknown district is refused, and so
  are overlapping sections and a repeated hour.
- A report whose route is blank or unknown is refused, with a message that suggests
  `--skip-other-routes`. With that option it's skipped, and only its time and plow are checked.
- A skipped report is a change of routes for its plow, even if its route is blank. The reports on
  either side of it aren't joined into a pass, a raised or moved blade, or a gap.
- Among one plow's reports with the same time, each skipped route is one lane, and so is a blank.
- Skipped reports aren't drawn, or counted in the title or the note about the hours. If all are
  skipped, the roads are unplowed.
- The note about skipped routes is one line, however long, and comes before the note about the
  hours. A line break or other control character in a name is escaped there.
- A missing hour of snowfall is refused, since a dead gauge would otherwise look like a clear road.
- A report may be beyond its route's ends or outside the storm's hours, and only the charted part
  of its pass counts. Reports outside the hours are counted in a note on standard error.
- The storm's hours include the instants when they begin and end, and no fraction of a second more.
- Times with UTC offsets are all shown at the offset of the first row of snowfall.
- `--out` may not be one of the inputs.
