# Snow left on the roads

`snowroads` combines hourly snowfall with plow reports, and draws an SVG chart of the snow on each
direction of every route, by milepost and time. It outlines the patches that were deeper than the
road allows, ranks them by size and priority, and says what the reports show about each: a long
wait, a raised blade, a gap in the reports, or plowing in the other direction only. If the
stretch that it names didn't have the patch's depth, it says which did.

    stet build
    tmp/main example/roads.csv example/snowfall.csv example/plows.csv --out tmp/storm.svg
    tmp/main example/roads.csv example/snowfall.csv example/plows.csv --show patches

| Option | What it does |
|-|-|
| `--show chart` | Makes the SVG. This is the default. |
| `--show patches` | Makes a CSV of the ranked patches. |
| `--show spots` | Makes a CSV of the ranked short spots, with the same columns. It needs `--spot-miles`. |
| `--show depths` | Makes a CSV of each stretch's depth at the end of each hour. |
| `--show clearings` | Makes a CSV of each clearing, with the snow that fell until the next. |
| `--out FILE` | Saves the result instead of printing it. |
| `--spot-miles N` | Ranks missed spots shorter than N miles apart from the patches. N is more than 0 and at most 2, with up to three decimals. |
| `--skip-other-routes` | Skips plow reports whose route is blank or isn't in the roads file, instead of refusing the file. |
| `--max-gap-minutes 10`, `--max-gap-miles 5`, `--max-mph 80` | Reports beyond any of these are never joined. |

It exits with 1 for a mistake in the data, 2 for a wrong option or an unreadable file, and 3 if it
can't write the result.

## Short spots
Plows turn between reports, so a road's last few yards are never known to be cleared. That sliver
joins separate waits into one patch, and gives it the whole storm's snow. With `--spot-miles N`, a
wait goes to a *spot* instead if less than N miles of road shared it, and a plow cleared the road
beside it meanwhile. NOTES.md has the exact rule. The chart outlines spots in green dashes and lists
them last, and the patches are worked out from what's left.

For N, try the distance that a plow drives between reports: 0.5 for a report each minute at 30 mph.

**A spot may be truly buried,** like a bridge that a plow skipped. No pass is assumed there, and its
depth is the same as ever, so read the list of spots too.

## Input
Each file is a CSV with a header. Rows and columns may be in any order, and other columns are ignored.

**Roads** has a row for each section of a route. `heading` is the direction in which its mileposts
rise, and priority 1 is the most important. Mileposts are from 0 to 10,000, with up to three decimals.

    route,heading,from_mile,to_mile,district,priority,allowed_mm
    Highway 12,east,0,9,Lakeshore,1,40

**Snowfall** has a row for every district and every hour of the storm. `hour` is when the hour
began, and `snow_mm` is a whole number from 0 to 1,000.

    hour,district,snow_mm
    2027-01-07 19:00,Lakeshore,5

**Plows** has a row for each report. `plow` names the truck, and `blade` is `up` or `down`.

    time,plow,route,milepost,direction,blade
    2027-01-07 19:30,4,Highway 12,0,east,down

Give seconds if plows report more than once a minute, since two reports in the same second are never
joined. A plow's reports with the same time are put in order by their lanes and mileposts. Where
those can't tell, as when it reports its blade down and up from one place, the earlier row is taken
to be the earlier report. A report that says the same as the one just before it doesn't count, so
exports may overlap.

If the files use different clocks, or the clocks changed during the storm, give every time a UTC
offset, as in `2027-01-07 19:30-06:00`.

### Reports from other roads
A fleet's export may have reports from the yard, or from roads that you don't chart. A report whose
route is blank or isn't in the roads file refuses the whole file, unless you give
`--skip-other-routes`. It's then skipped: its time and plow must be valid, but its milepost,
direction and blade may be anything. It isn't drawn or counted. A note on standard error names each
skipped route, so **read it for misspellings** such as `CR1` for `CR 1`.

    snowroads: note: skipped reports on other routes: Yard, (blank), US 10

A skipped report still shows that its plow left the road, so the reports before and after it aren't
joined into a pass. Deleting those rows by hand would lose that.

## What's proved
The proofs begin with the storm as it was read, and end at the numbers. Apart from the first point
below, they don't cover the files, or the text and pictures that are made from those numbers.

**Skipped reports**
- The list of skipped routes is empty without the option, and never has a route from the roads
  file. Each report that was read is on a route from that file or from that list. The step that
  prints the note comes before any result, and prints it just when the list it's given isn't empty.
  That each row gets the right route, and that the note has the whole list, are only tested.

**Passes**
- Each plow's reports are put in order of time, and those that share a time and a lane in the
  direction of travel. Those from one time and place keep the file's order. A report is left out
  just when it says the same as the one before it.
- Two reports in a row are joined exactly when they show one plow moving forward in one direction
  of one route, with its blade down at both, within all three limits.
- A leg counts as driven with the blade up only if both of its reports say up, and as one where the
  blade moved only if they differ. Drawing those legs is only tested.
- A pass is made of the plow's own reports, and leaves out none that came between them, even one
  from a skipped route.
- Each direction of each route gets all of its own passes, once each, and no others. None is cut
  short at a report that the plow plowed through, however often its row is given. This last step
  of the proof leaves out two reports if one of them shares its time with a report from another
  lane, or with a different report from the same place.

**Clearings**
- The stretches cover each section with no gap or overlap, and no pass begins or ends inside one.
- A stretch has one clearing for each pass that drove all of it in that direction, and no others.
  It names that plow, and the first second by which it had left the stretch at a steady speed.

**Depths**
- A stretch gets the allowed depth of the section that it's in, and that district's snow.
- A stretch's depth, at any second, is the snowfall since its last clearing. It's never negative or
  more than has fallen, and until a plow comes it's all that has fallen.
- The snow after a clearing is the depth in the second before the next one, plus any one millimeter
  that lands as that plow comes. If no plow came again, it's the depth when the storm ended.
- The periods found for a stretch's shades are exactly the seconds when it was over that depth.

**Patches and spots**
- Between them, the patches and spots hold every stretch and second that was deeper than allowed,
  and no others.
- A piece is in a spot just when its wait's shared road is shorter than N and a clearing stops it,
  and otherwise in a patch. Without an N there are no spots.
- Each piece of a spot has a nearby clearing: the earliest inside its wait, on the stretches that
  stopped its shared road. Ties go to the lower stretch, and then to its first. That stretch is
  always less than N miles away. Which piece an explanation names is only tested.
- Given the pieces of a patch or a spot, its size is their sum, its miles and times just enclose
  them, and its depth is where it was furthest over its limit. Ties go to the piece that was over for
  longest, and then to the lowest. Which pieces make one, and that none is counted twice, is only
  tested.
- A score is the size divided by the priority. Ranking loses nothing and puts higher scores first,
  with ties by priority and then size. In each list, nothing is below something smaller on a road
  that matters no more.

## What's only tested
Most of this is compared with a second-by-second model (src/replay.tests), on drawn counties of up
to three routes, sections to a route, districts, priorities, plows and hours. Longer routes and
storms have only a few fixed cases.

- Reading the files and the options, and passing them to the proved code.
- That `--skip-other-routes` changes nothing if there's nothing to skip.
- Cutting stretches at each tenth of a mile, and the order of a plow's lanes when it reports from
  several at one time.
- That repeating rows, or the whole log, changes no table or panel.
- The counts of reports, in the title and in the note about the snowfall's hours.
- Joining pieces into patches and spots, that no second is in two of them, and the order of those
  that tie on everything.
- Every figure in the four CSV tables.
- The chart. Its SVG is read back, and each panel's shades and outlines are compared with the
  model's to a tenth of a pixel. So are its tracks and its lists of patches and spots. The title,
  legend, labels and patch numbers are checked too, but no test looks at it in a browser.
- The explanations. Each sentence has to be true of the reports, each depth has to be one that its
  stretch reached, and no cause may be left out.
- Speed. test/large.sh runs a county of 800 miles and 105,000 reports, and again with as many
  skipped routes. test/messy.sh times logs with repeated rows, stops, raised blades and jumps.
  test/spots.sh charts the spots of 50 routes over 48 hours.

## What's checked at run time
Overflow and indexes that aren't proved safe are checked as the program runs, and so are a few
conditions on the data, such as that a route's sections are in order and that each district has
every hour. The proofs are about runs that finish, and don't rule out a panic.
