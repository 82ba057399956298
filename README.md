# Snow left on the roads

`snowroads` combines hourly snowfall with plow reports, and draws an SVG chart of the snow on each
direction of every route, by milepost and time. It outlines the patches that were deeper than the
road allows, ranks them by size and priority, and says what the reports show about each: a long
wait, a raised blade, a gap in the reports, or plowing in the other direction only.

    stet build
    tmp/main example/roads.csv example/snowfall.csv example/plows.csv --out tmp/storm.svg
    tmp/main example/roads.csv example/snowfall.csv example/plows.csv --show patches

| Option | What it does |
|-|-|
| `--show chart` | Makes the SVG. This is the default. |
| `--show patches` | Makes a CSV of the ranked patches. |
| `--show depths` | Makes a CSV of each stretch's depth at the end of each hour. |
| `--show clearings` | Makes a CSV of each clearing, with the snow that fell until the next. |
| `--out FILE` | Saves the result instead of printing it. |
| `--max-gap-minutes 10`, `--max-gap-miles 5`, `--max-mph 80` | Reports beyond any of these are never joined. |

It exits with 1 for a mistake in the data, 2 for a wrong option or an unreadable file, and 3 if it
can't write the result.

## Input
Each file is a CSV with a header. Rows and columns may be in any order, and other columns are ignored.

**Roads** has a row for each section of a route. `heading` is the direction in which its mileposts
rise, and priority 1 is the most important. Mileposts are from 0 to 10,000, with up to three decimals.

    route,heading,from_mile,to_mile,district,priority,allowed_mm
    Highway 12,east,0,9,Lakeshore,1,40

**Snowfall** has a row for every district and every hour of the storm. `hour` is when the hour
began, and `snow_mm` is a whole number from 0 to 1,000.

    hour,district,snow_mm
    2027-01-07 19:00,Lakeshore,5

**Plows** has a row for each report. `plow` names the truck, and `blade` is `up` or `down`.

    time,plow,route,milepost,direction,blade
    2027-01-07 19:30,4,Highway 12,0,east,down

Give seconds if plows report more than once a minute. If the files use different clocks, or the
clocks changed during the storm, give every time a UTC offset, as in `2027-01-07 19:30-06:00`.

## What's proved
- Two reports in a row are joined exactly when they show one plow moving forward in one direction
  of one route, with its blade down at both, within all three limits. A pass skips no report.
- A pass clears a stretch exactly when it drove all of it in that direction, at a time between its
  reports on either side of the stretch's far end.
- A section is cut into stretches with no gap or overlap, and at every end of a pass that it's given.
- A stretch's depth, at any second, is the snowfall since its last clearing. It's never negative or
  more than has fallen, and until a plow comes it's all that has fallen.
- The periods found for a stretch's outlines and shades are exactly the seconds when it was over
  that depth.
- Ranking loses no patch and puts higher scores first. No patch is below a smaller one on a road
  that matters no more.

## What's only tested
- Putting each plow's reports in order, giving each stretch its passes and allowed depth, the exact
  second of a clearing, and joining and measuring patches. A second-by-second model checks these on
  generated storms.
- Reading the files, giving each stretch its district's snow, the score's formula, the
  explanations, the CSV tables and the drawing.
- test/large.sh runs a county of 800 miles and 105,000 reports.

Overflow and indexes that aren't proved safe are checked at run time.
