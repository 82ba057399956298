# Snow left on the roads

After a storm, a county's dispatchers have to explain why some roads stayed buried. `snowroads`
reads the hourly snowfall and the plows' reports, and works out how deep the snow was on every road
at every second. It draws that as an SVG chart, outlines where and when a road was deeper than it
allows, ranks those places, and says what the reports show about each.

## Charting a storm
The folder example/ has the three files for one storm. Run these from the top of the project, and
then open tmp/storm.svg in a browser.

    stet build
    tmp/main example/roads.csv example/snowfall.csv example/plows.csv --out tmp/storm.svg

The chart has a panel for each direction of each route. Time runs to the right, mileposts rise
upward, and darker blue is deeper snow. A thin slanting line is a plow driving with its blade down.
A red outline is a *patch*, which is connected road and time that was deeper than allowed. Its
number is its rank in the lists above and below the panels.

This prints the same list as CSV, worst first.

    tmp/main example/roads.csv example/snowfall.csv example/plows.csv --show patches

Here are its header and the third of its twelve rows.

    rank,route,direction,from_mile,to_mile,start,end,depth_mm,allowed_mm,mile_hours,priority,score,why
    3,Quarry Lane,southbound,0,4,2027-01-08 02:10:01,2027-01-08 08:20:00,113,60,23.62,2,11.81,No known pass at mile 3.4-3.5 from Thu 23:27 to Fri 08:07. The other direction was plowed 3 times meanwhile.

That patch was on southbound Quarry Lane, between miles 0 and 4 and between 02:10 and 08:20. At its
worst it had 113 mm of snow, where 60 mm is allowed. Its size is 23.62 mile-hours, and one mile-hour
is a mile of road that's too deep for an hour. Its score is that size divided by the road's
priority, and the highest score ranks first. The last column explains it: at a typical place, no
plow is known to have come for over eight hours, though the other direction was plowed three times.

## How the depths are worked out
The output and the rest of this page use these words.

- A *report* says where one plow was at one time, which way it was going, and whether its blade was
  up or down.
- A *lane* is one direction of one route. Every route has two.
- A *pass* is a run of one plow's reports that show it moving forward along a lane with its blade
  down. Reports that are too far apart are never joined into one, and are called a *gap*.
- A *stretch* is a short piece of a lane. Lanes are cut at each tenth of a mile, wherever the roads
  file begins or ends a row, and wherever a pass began or ended.
- A *clearing* is the second when a pass left a stretch bare. A stretch's depth is all the snow that
  has fallen since its last clearing, or since the storm began.
- A *wait* is a stretch's time from a clearing, or the storm's start, to its next clearing, or the
  storm's end.

## What an explanation says
An explanation begins with the wait at a typical stretch of the patch. If that stretch didn't have
the patch's depth, it says which did. It may go on to name a raised blade, a gap in the reports, or
plowing in the other direction only.

A raised blade or a gap is named only if the truck left one of the patch's stretches with snow on
it, and more than 15 minutes after it was last cleared in the storm. The truck is taken to keep a
steady speed between reports, so **across a gap that's a guess.** It only chooses what's named, and
clears nothing.

## Options
| Option | What it does |
|-|-|
| `--show chart` | Makes the SVG. This is the default. |
| `--show patches` | Makes a CSV of the ranked patches. |
| `--show spots` | Makes a CSV of the ranked short spots, with the same columns. It needs `--spot-miles`. |
| `--show depths` | Makes a CSV of each stretch's depth at the end of each hour. |
| `--show clearings` | Makes a CSV of each clearing, with the snow that fell until the next. |
| `--out FILE` | Saves the result instead of printing it. FILE may not be one of the inputs. |
| `--spot-miles N` | Ranks missed spots shorter than N miles apart from the patches. N is more than 0 and at most 2, with up to three decimals. |
| `--skip-other-routes` | Skips plow reports whose route is blank or isn't in the roads file, instead of refusing the file. |
| `--max-gap-minutes 10`, `--max-gap-miles 5`, `--max-mph 80` | Never joins reports that are beyond any of these. The values shown are the defaults. |

The command exits with 1 for a mistake in the data, 2 for a wrong option or an unreadable file, and
3 if it can't write the result.

## Short spots
Plows turn between reports, so a road's last few yards are never known to be cleared. That sliver
joins separate waits into one patch, and gives it the whole storm's snow. With `--spot-miles N`, a
wait goes to a *spot* instead if less than N miles of road shared it, and a plow cleared the road
beside it meanwhile. NOTES.md has the exact rule. The chart outlines spots in green dashes and lists
them last, and the patches are worked out from what's left.

For N, try the distance that a plow drives between reports: 0.5 for a report each minute at 30 mph.

**A spot may be truly buried,** like a bridge that a plow skipped. No pass is assumed there, and its
depth is the same as ever, so read the list of spots too.

## Input
Each file is a CSV with a header. Rows and columns may be in any order. A needed column has to be
there just once, and other columns are ignored, even if they share a name.

**Roads** has a row for each section of a route. `heading` is the direction in which its mileposts
rise, and priority 1 is the most important. Mileposts are from 0 to 10,000, with up to three
decimals.

    route,heading,from_mile,to_mile,district,priority,allowed_mm
    Highway 12,east,0,9,Lakeshore,1,40

Check the headings and mileposts against the plows' reports. If a heading is the wrong way round,
its plows seem to be backing up. If the reports' mileposts are beyond a route's ends, they clear
none of it. Either way **the road looks unplowed, and no note says why.**

**Snowfall** has a row for every district and every hour of the storm. `hour` is when the hour
began, and `snow_mm` is a whole number from 0 to 1,000. **The program is meant for a few days of
snowfall, not a month,** which can take minutes and gigabytes.

    hour,district,snow_mm
    2027-01-07 19:00,Lakeshore,5

**Plows** has a row for each report. `plow` names the truck, and `blade` is `up` or `down`.

    time,plow,route,milepost,direction,blade
    2027-01-07 19:30,4,Highway 12,0,east,down

A report that says the same as the one just before it doesn't count, so exports may overlap.

If the files use different clocks, or the clocks changed during the storm, give every time a UTC
offset, as in `2027-01-07 19:30-06:00`.

The log may have other days in it. A pass whose reports are all before the storm's hours, or all
after them, is checked and counted, but cuts and clears no stretch. A note on standard error says
how many reports are outside the hours.

### Reports with the same time
Give seconds if plows report more than once a minute, since two reports with exactly the same time
are never joined. Fractions of a second count, to nine places.

If a plow reports from two lanes at one time, the program has to guess which came first. It takes
the lane that the plow was already in. **A wrong guess can drop a pass, or join one across a
detour.** Here routes A and B both head north. Plow 4 leaves A for B, and is back within the same
minute.

    2027-01-08 01:00,4,A,0,north,down
    2027-01-08 01:05,4,B,0,north,down
    2027-01-08 01:05,4,A,3,north,down
    2027-01-08 01:06,4,A,3.5,north,down

The third row is taken to come before the second, so mile 0-3 of A is cleared and mile 3-3.5 is left
buried. If the second row's time is `01:04:59`, only mile 3-3.5 is cleared. A skipped report from
the yard in place of B does the same.

Within one lane, reports with the same time are put in the order of travel. Where that can't tell,
as when a plow reports its blade down and up from one place, the earlier row is taken to be the
earlier report. So **a file with its newest rows first can clear the wrong mile.** These rows clear
mile 0-1, but in the reverse order they clear mile 1-2.

    2027-01-08 01:00,4,A,0,north,down
    2027-01-08 01:02,4,A,1,north,down
    2027-01-08 01:02,4,A,1,north,up
    2027-01-08 01:04,4,A,2,north,down

### Reports from other roads
A fleet's export may have reports from the yard, or from roads that you don't chart. A report whose
route is blank or isn't in the roads file refuses the whole file, unless you give
`--skip-other-routes`. It's then skipped: its time and plow must be valid, but its milepost,
direction and blade may be anything. It isn't drawn or counted. A note on standard error names each
skipped route, so **read it for misspellings** such as `CR1` for `CR 1`.

    snowroads: note: skipped reports on other routes: Yard, (blank), US 10

A skipped report still shows that its plow left the road, so the reports before and after it aren't
joined into a pass. Deleting those rows by hand would lose that.

A blank route ends a pass too. So if your export leaves the route blank when a truck misses a GPS
fix, **road that was plowed is shown as buried** around each of those reports.

## What's proved
The compiler proves these rules for every storm. The proofs begin with the storm as it was read, and
end at the numbers. Apart from the points on skipped reports, they don't cover the files, or the
text and pictures that are made from those numbers.

**Skipped reports**
- Without `--skip-other-routes`, no route is skipped. A route in the roads file is never listed as
  skipped, and every report that's kept is on a charted route or a listed one.
- If any route is listed, a note is printed before the result. That every row is kept with its own
  route, and that the note names the whole list, are only tested.

**Passes**
- Each plow's reports are put in order of time. Those with the same time, route and direction are
  in the order of travel, and those from the same place too are in the file's order. A report is
  left out only if it says the same as the one before it, and is always left out then.
- Two reports in a row are joined exactly when they show one plow moving forward in one direction
  of one route, with its blade down at both, within all three limits by their exact times.
- A pass is made of one plow's reports, and jumps over none that it sent in between, even one from
  a skipped route.
- Each direction of each route gets all of its own passes that are even partly in the storm's hours,
  once each, and no others. So a pass from another day clears nothing. A repeated row never cuts a
  pass short.
- Two reports count as "Blade up" only if both say up, and as "Blade moved" only if they differ.
  Finding and drawing all such pairs is only tested.

Nothing proves that the guesses under "Reports with the same time" are right.

**Clearings**

These count only the passes that are at least partly in the storm's hours.
- The stretches cover each section with no gap or overlap, and no pass begins or ends inside one.
- A stretch has one clearing for each pass that drove all of it in that direction, and no others.
  It names that plow, and the first second by which it had left the stretch at a steady speed.

**Depths**
- A stretch gets the allowed depth of the section that it's in, and that district's snow.
- A stretch's depth, at any second, is the snowfall since its last clearing, with each hour's snow
  falling evenly in whole millimeters. It's never negative or more than has fallen, and until a plow
  comes it's all that has fallen.
- The snow after a clearing is the depth in the second before the next one, plus any one millimeter
  that lands as that plow comes. If no plow came again, it's the depth when the storm ended.
- A stretch counts as needing a plow exactly when it has at least 1 mm, and it's more than 15
  minutes since any clearing in the storm. Finding when a truck left it, and so whom to name, is
  only tested.
- The times found for each shade are exactly the seconds when the stretch was at least that deep.

**Patches and spots**

A *piece* is the part of a wait that was deeper than allowed. Patches and spots are made of pieces.
- Between them, the patches and spots hold every stretch and second that was deeper than allowed,
  and no others.
- A piece is in a spot exactly when less than `--spot-miles` of road shared its wait, and the road
  beside that was cleared meanwhile, more than 15 minutes from either end of the wait. Otherwise
  it's in a patch. Without the option there are no spots.
- The nearby clearing found for a spot's piece is the earliest of those, and is less than
  `--spot-miles` away. Which piece an explanation names is only tested.
- The size of a patch or a spot is the sum of its pieces, and its miles and times just enclose them.
  Its depth is that of the piece that was furthest over its limit, then over it for longest, and
  then at the lowest milepost. Which pieces belong together, and that none is counted twice, are
  only tested.
- A score is the size divided by the priority. Ranking loses nothing and puts higher scores first,
  with ties by priority and then size. In each list, nothing is below something smaller on a road
  that matters no more.

## What's only tested
Most of this is compared with a second-by-second model (src/replay.tests), on drawn counties of up
to three routes, sections to a route, districts, priorities, plows and hours. Longer routes and
storms have only a few fixed cases. `stet prove` checks the proofs, and `stet test --scripts` runs
the tests, which cover the following.

- Reading the files and the options, and passing them to the proved code.
- That `--skip-other-routes` changes nothing if there's nothing to skip, and that without
  `--spot-miles` no table or chart has any trace of spots.
- Cutting stretches at each tenth of a mile and nowhere needlessly, and the order of a plow's lanes
  when it reports from several at one time.
- That adding other days' reports changes no stretch, clearing, depth or rank.
- That repeating rows, or the whole log, changes no table or panel.
- The counts of reports, in the title and in the note about the snowfall's hours.
- Joining pieces into patches and spots, that no second is in two of them, and the order of those
  that tie on everything.
- Every figure in the four CSV tables.
- The chart. Its SVG is read back, and each panel's shades and outlines are compared with the
  model's to a tenth of a pixel. So are its tracks and its lists of patches and spots. The title,
  legend, labels and patch numbers are checked too, but no test looks at it in a browser.
- The explanations. Each sentence has to be true of the reports, each depth has to be one that its
  stretch reached, no cause may be left out, and a truck that's blamed has to have met snow that
  wasn't just cleared.
- The speed. test/large.sh runs a county of 800 miles and 105,000 reports, and again with as many
  skipped routes. test/messy.sh times logs with repeated rows, stops, raised blades and jumps.
  test/spots.sh charts the spots of 50 routes over 48 hours. test/month.sh charts one day from four
  weeks' log, of 1.6 million reports.

## What's checked at run time
Overflow and indexes that aren't proved safe are checked as the program runs, and so are a few
conditions on the data, such as that a route's sections are in order and that each district has
every hour. The proofs are about runs that finish, and don't rule out a panic.
