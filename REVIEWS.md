# Reviews
The four bugs below have been fixed. So have the first review's cases 5 and 6, and the cost of other
days' reports in its case 7. The owner has settled that the other cases stay as they are.

## 2027-01-09, at 742f56c
Two small bugs were found. Neither touches a log whose times are whole seconds and whose columns
have different names.

### What was tried
- 600 random storms against a separate model written from NOTES.md, with shuffled and repeated rows,
  skipped routes, gaps between sections, reports at each limit, and spots. Every clearing and depth
  agreed, and so did the figures of 3,123 patches and 1,501 spots. It had no ties in time, and
  didn't check ranks or explanations.
- Ties, fractions of a second, a change of clocks, years 0 and 9999, and the largest numbers allowed.
- Some 50 ways to write a time or a milepost, odd CSV, and markup and control characters in names.
  The SVG stayed well formed. The example looks right in Chromium, even with reports from 1970.
- `--out` through links to an input, input from a pipe, and a full disk.
- Up to 1.6 million reports, 3,000 routes, and 10,000 sections to a route. Nothing panicked.

The cases below use these roads and snowfall, and the usual header for the plows.

    route,heading,from_mile,to_mile,district,priority,allowed_mm
    A,north,0,5,Hill,1,15

    hour,district,snow_mm
    2027-01-08 01:00,Hill,10
    2027-01-08 02:00,Hill,10

### Bugs
**1. With fractions of a second, the wrong reports are too far apart.**

    2027-01-08 01:00:00.01,4,A,0,north,down
    2027-01-08 01:00:01.99,4,A,0.025,north,down

That's 45 mph, and NOTES.md's limit is 80 mph "in the time between", so mile 0-0.025 should be
cleared. `--show clearings` has no rows, and `--show patches` says "Plow 4's reports are too far
apart", which is false (rule 6). A plow that drives all 5 miles from 01:45 like that, reporting every
2 s give or take 0.01, leaves 100 northbound patches. With the times rounded, it leaves none.

It also joins reports that rule 2 says it never may. Each of these pairs should clear nothing, and
clears the road between:
- Mile 0 at `01:00:00.9` and mile 0.044 at `01:00:02.0`, which is 144 mph.
- Mile 0 at `01:00:00.0` and mile 4 at `01:10:00.9`, which is more than 10 minutes.

**2. A file is refused if two of its unused columns share a name.**

    time,plow,route,milepost,direction,blade,Status,Status
    2027-01-08 01:00,4,A,0,north,down,ok,ok

README.md says that other columns are ignored, so this should be charted. It exits with 1 and "line
1: two columns have the same name", without saying which. So does `ID,id`.

### For the owner to decide
Each of these follows README.md or NOTES.md, but could hurt a user.

1. **A tie in time can join a pass across a detour.** With `--skip-other-routes`, these rows clear
   mile 0-3 and leave 3-3.5 buried, because the lane that the plow was already in comes first.

       2027-01-08 01:00,4,A,0,north,down
       2027-01-08 01:05,4,Yard,,,
       2027-01-08 01:05,4,A,3,north,down
       2027-01-08 01:06,4,A,3.5,north,down

   In the file's order the plow was at the yard in between, and only 3-3.5 was plowed. That's the
   answer if the yard's time is `01:04:59`. A charted route in place of the yard does the same. Should
   such a tie follow the file, or join neither side?
2. **A newest-first file can clear the wrong mile.** Take mile 0 down at 01:00, mile 1 down and then
   up at 01:02, and mile 2 down at 01:04. That clears 0-1. With the rows reversed it clears 1-2, which
   the plow began with its blade up, and nothing warns of it.
3. **A blank route hides why a road looks buried.** One between two reports a mile apart leaves that
   mile unplowed (NOTES.md's open question). The explanation says only "No known pass", though it
   would name a gap in the reports. The note on standard error is the only sign.
4. **Reports beyond a route's ends get no note.** If a fleet's mileposts are 100 higher than the
   roads file's, the title counts its reports, and the route is shown as never plowed. The same
   happens if `heading` is the wrong way round. Reports outside the hours do get a note.
5. **Two reports in one second are never joined, even with fractions.** `01:00:01.01` and
   `01:00:01.99` leave the road between unplowed, so a feed that reports about once a second has holes.
6. **Passes from other days change a storm's figures a little,** since they cut its stretches too.
   Adding 359 short passes from December to the example moved patch 11 from mile 6.7-7.2 to 6.72-7.25.
7. **Long logs with stops cost far more than their size.** Ten routes of 10 miles, each plowed
   nonstop with a report a minute and a stop in one of twenty, charted in 0.8 s for 2 days of snow and
   14 s for 10. For 30 days (432,000 reports) it took 115 s and 3.3 GB. A one-day storm on 40 such
   routes took 39 MB with that day's log, and 3.7 GB with four weeks'. Is a month or a season meant
   to work?

## 2027-01-09, a second review, at ae543bf
Two more bugs were found, one in the explanations and one in the chart's numbers. Neither changes a
clearing, a depth or a rank. The code hasn't changed, so the two above are still open.

### What was tried
- What the first review's model left out: ties in time, ranks and explanations. On 1,500 random
  storms, every cell of 10,882 patches and 2,463 spots agreed with a new model, and giving the log
  twice changed none. That model took the program's own view of which reports fed a patch.
- Whether an explanation names the right plow, with trucks in convoy, dry hours and stops.
- Charts in Chromium, with long names, a 200-mile route, a tiny spot, narrow patches and 1,809 patches.
- Encodings, line endings, stray quotes, short rows, unseen characters in names, odd values of the
  options, and `--out` to a folder, to standard output, and to the file on standard input.
- Logs of up to 1.4 million reports, as often as every 2 s, with GPS jitter. Nothing panicked.

The cases below use the first review's roads and snowfall, unless they say otherwise.

### Bugs
**1. An explanation blames a plow that had no part in the patch, and leaves out the one that did.**

    2027-01-08 01:50,7,A,0,north,up
    2027-01-08 01:58,7,A,4,north,up
    2027-01-08 02:40,4,A,0,north,down
    2027-01-08 02:50,4,A,5,north,down
    2027-01-08 02:49,9,A,0,north,up
    2027-01-08 02:59,9,A,5,north,up

Plow 7 drives over the snow with its blade up, plow 4 clears it, and plow 9 follows 9 minutes behind
on the cleared road. NOTES.md says that an explanation gives the longest raised blade "in the reports
that fed the patch", so the northbound patch should name plow 7, as it does without plow 9's rows. It
says only "Plow 9 had its blade up between mile 0 (Fri 02:49) and mile 5 (Fri 02:59)". The patch was
gone by 02:50, and plow 9 would have needed over 250 mph to reach any of it. A dispatcher would
question the wrong driver.

- A truck 30 s behind the plow is blamed too, with both reporting every minute, as a salt truck might.
- A gap is blamed in the same way. With plow 9's last report at 03:00, the explanation says "Plow 9's
  reports are too far apart".
- So is a truck that came before any snow fell. Move plow 9's reports to 00:10 and 00:20, and add the
  dry hour `2027-01-08 00:00,Hill,0`. Plow 9 is named in place of plow 7, though the road was bare.
  Without that row of 0 mm, plow 7 is named.

**2. A patch's number can be drawn inside a different patch.** Use 48 hours of snowfall from
`2027-01-08 00:00`, with 30 mm in each of the first 13 and then 0.

    2027-01-08 12:00,4,A,0,north,down
    2027-01-08 12:10,4,A,5,north,down
    2027-01-08 13:00,4,A,0,north,down
    2027-01-08 13:10,4,A,5,north,down

Northbound, patch 2 lasts from 00:31 to 12:10 and reaches 365 mm. Patch 3 lasts from 12:31 to 13:10
and reaches 30 mm. Its number should be on it or on open road beside it, or else be left off. The "3"
is centered at about 11:20, inside patch 2's outline and on its darkest shade. So patch 2 has two
numbers, and patch 3 seems to be the one over 300 mm.

### For the owner to decide
1. **A stop cuts a raised blade in two, so another driver may be named.** Plow 4 drives mile 0-5
   with its blade up, and waits a minute at mile 2.5. Plow 9 then drives 0-3 with its blade up. Only
   plow 9 is named, and without the stop only plow 4 is. Should a stop with the blade up break a run?
2. **Names that look the same can differ.** With `--skip-other-routes`, `A` with a no-break or
   zero-width space after it is skipped, and the note seems to name the charted route `A`. Reports
   from plows `4` and `04` aren't joined, with no note, and a spreadsheet can turn one into the other.
3. **A column that's ignored can still refuse the file, or hide rows.** A driver's name in Windows-1252
   exits with 2 and "it isn't UTF-8 text", with no line number. A note of `6" drift` exits with 1. A
   note that begins with `"` swallows the rows up to one that ends with `"`, with no warning. That's
   valid CSV, but those passes are lost.
4. **Long names are cut on the chart.** `MARTIN LUTHER KING JR MEMORIAL HIGHWAY NORTH` and `… SOUTH`
   read the same in its lists, where spots have no number on a panel to tell them apart. The district
   `WESTMORELAND TOWNSHIP NORTHWEST` runs off the page.
5. **A large `--spot-miles` is slow on a very dense log.** Eight plows on one 20-mile route, reporting
   every 2 s for 72 hours with stops and jitter, and 2 mm allowed: `--show patches` took 6 s without
   the option or with 0.02, and 50 s with 0.5. With 2 it was stopped after 200 s. That's far above the
   N that README.md suggests for such a log, so it isn't counted as a bug.
