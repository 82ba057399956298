// The mark that shows a patch's rank, and where it goes on a panel. All sizes are in whole pixels.
import markup
import ../history { LaneHistory }
import ../patches { Patch, middle_by_area }
import ../storm { Storm }
import ../units { Milepost, Second }
import ./frame { Frame, Pixel, panel_width }

const badge_height = 20

// The room that's left beside a badge, so that it doesn't touch its patch's outline or the panel's
// side.
const side_gap = 3

// The room that's left above and below it, so that it doesn't touch the panel's border.
const edge_gap = 2

// The lists and the panels use the same mark.
pub data Badge { rank: Text, center: Pixel }

// A character is about 6 wide, so a single digit gets a circle.
fn width_for(rank: Str) -> Int { 14 + 6 * rank.size }

pub fn Badge.html(self) -> Html {
  (width, radius) = (width_for(@rank), badge_height / 2)
  (x, y) = (@center.x, @center.y)
  baseline = y + 4
  """
    <rect class='badge' x='{x - width / 2}' y='{y - radius}' width='{width}' height='{badge_height}' rx='{radius}'/>
    <text class='rank middle' x='{x}' y='{baseline}'>{@rank}</text>
    """
}

// An earlier badge has a lower number, so it's never the wider of the two.
fn Badge.would_cover(self, earlier: Badge) -> Bool {
  (earlier.center.x - @center.x).abs() < width_for(@rank)
    and (earlier.center.y - @center.y).abs() < badge_height
}

// Numbers this lane's patches, worst first. A badge that has no place, or would cover an earlier
// one, is left out.
pub fn place_badges(
  storm: Storm,
  history: LaneHistory,
  ranked: [Patch],
  frame: Frame,
) -> List<Badge> {
  var placed = List<Badge>()
  for index, patch in ranked {
    if patch.lane != history.lane { continue }
    rank = "{index + 1}"
    centers = centers_to_try(patch, frame, width_for(rank))
    center =
      centers.first_where(each => is_free_at(each, patch, storm, history, frame)) else continue
    badge = Badge { rank, center }
    if not placed.any(earlier => badge.would_cover(earlier)) { placed.push(badge) }
  }

  placed
}

// On the middle of the patch, and just before and after it, each moved to be inside the panel. The
// middle is last if the badge would hide it.
fn centers_to_try(patch: Patch, frame: Frame, width: Int) -> List<Pixel> {
  // How far the center stays from whatever the badge is beside.
  (reach_x, reach_y) = (width / 2 + side_gap, badge_height / 2 + edge_gap)

  block = middle_by_area(patch.overruns).block
  (start, end) = (frame.pixel_x(block.period.start), frame.pixel_x(block.period.end))
  (before, middle, after) = (start - reach_x, (start + end) / 2, end + reach_x)
  xs = if end - start >= 2 * reach_x { [middle, before, after] } else { [before, after, middle] }
  y = frame.middle_pixel_y(block.span).clamp(reach_y, frame.height() - reach_y)
  xs.map(x => Pixel { x: x.clamp(reach_x, panel_width - reach_x), y })
}

// Looks on every side of the center, or one on another patch's very edge could count as free.
fn is_free_at(
  center: Pixel,
  patch: Patch,
  storm: Storm,
  history: LaneHistory,
  frame: Frame,
) -> Bool {
  times = frame.times_beside(center)
  frame.mileposts_beside(center)
    .all(milepost => times.all(time => is_own_or_open(milepost, time, patch, storm, history)))
}

// Whether this is in the patch, or on road that isn't too deep and so is in no other patch or spot.
fn is_own_or_open(
  milepost: Milepost,
  time: Second,
  patch: Patch,
  storm: Storm,
  history: LaneHistory,
) -> Bool {
  at = history.stretches.partition_point(stretch => stretch.span.high <= milepost)
  stretch = history.stretches[at]
  is_between_sections = milepost < stretch.span.low
  if is_between_sections { return false }

  stretch.depth_at(storm.snowfall_on(stretch), time) <= storm.section_of(stretch).allowed_mm
    or patch.overruns.any(overrun => overrun.stretch == at and overrun.block.period.has(time))
}
