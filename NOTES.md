# Notes

## Open questions
The spec is silent on these. Each says what the program does today.

- **How far apart is too far?** More than 10 minutes, more than 5 miles, or farther than a plow
  could drive at 80 mph in the time between. Each is an option.
- **Where did the blade move, between a report that says down and one that says up?** Nobody knows,
  so that road isn't cleared. The chart may show snow that was plowed, rather than the reverse.
- **How much of an hour's snow fell after a pass in that hour?** The snow is taken to fall evenly,
  and is split to the nearest millimeter. A half stays on the road.
- **How do size and priority combine?** A patch's score is its mile-hours divided by its road's
  priority number, where 1 is the most important.
- **Is a missing hour of snowfall a dry hour?** No. It's refused, since a dead gauge would otherwise
  look like a clear road.

## Rules that must always hold
1. A pass clears only the stretch and direction that the plow traveled with its blade down.
2. Reports that are too far apart are never joined into an assumed pass.
3. A stretch's depth is exactly the snowfall since its last clearing, in whole millimeters.
4. A road is outlined wherever and whenever it was deeper than allowed, and nowhere else.
5. A patch never ranks below one that's smaller and on a road that matters no more.
