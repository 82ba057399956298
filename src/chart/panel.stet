// Draws one direction of one route: its depths, its plows' tracks, its patches and its spots.
import markup
import ../history { LaneHistory }
import ../patches { Patch, Ranking, middle_by_area }
import ../reports { Report }
import ../storm { Storm }
import ../units { Block }
import ./axes { grid_times }
import ./frame { Frame, panel_width }
import ./outline { Corner, outline }
import ./ranking { badge, badge_width }

// The scale is the same for every storm, so that two charts can be compared.
pub table Shade | from_mm: Int | color: Str {
  bare          | 0            | "#ffffff"
  dusting       | 1            | "#eaf2fa"
  thin          | 10           | "#d0e2f3"
  light         | 25           | "#aacbe8"
  moderate      | 50           | "#7cadd9"
  heavy         | 75           | "#538bc6"
  deep          | 100          | "#3768ad"
  buried        | 150          | "#2a478a"
  blocked       | 200          | "#212b62"
  extreme       | 300          | "#14153a"
}

pub fn panel(
  storm: Storm,
  history: LaneHistory,
  ranking: Ranking,
  frame: Frame,
  left: Int,
  top: Int,
) -> Html {
  height = frame.height()
  outlines =
    patch_outlines(history, ranking.patches, frame) + spot_outlines(history, ranking.spots, frame)
  grid = grid_times(storm).map(time => "M{frame.x(time)} 0v{height * 10}").join("")

  // The inner svg clips the tracks that run past the storm's hours or the route's ends.
  """
    <svg x='{left}' y='{top}' width='{panel_width}' height='{height}'><g transform='scale(.1)'>
    <rect class='uncharted' width='{panel_width * 10}' height='{height * 10}'/>
    {shading(storm, history, frame)}<path class='grid' d='{grid}'/>
    {outlines}{tracks(history, frame)}</g>
    {badges(storm, history, ranking.patches, frame)}</svg>
    <rect class='border' x='{left}' y='{top}' width='{panel_width}' height='{height}'/>

    """
}

fn region(blocks: [Block], frame: Frame) -> Text {
  outline(blocks).map(corners => "{frame.path(corners)}z").join("")
}

// Each shade covers all that's at least that deep, over the lighter ones, so there are no seams.
fn shading(storm: Storm, history: LaneHistory, frame: Frame) -> List<Html> {
  var layers = List<Html>()
  for shade in Shade.all {
    var blocks = List<Block>()
    for stretch in history.stretches {
      for period in stretch.deeper_than(storm.snowfall_on(stretch), shade.from_mm - 1) {
        blocks.push(Block { span: stretch.span, period })
      }
    }

    if blocks.is_empty() { break }
    layers.push("<path fill='{shade.color}' d='{region(blocks, frame)}'/>\n")
  }

  layers
}

fn position(report: Report) -> Corner {
  Corner { time: report.time.second, milepost: report.milepost }
}

// Reports that are too far apart get a dot each. A line between them would look like a pass.
// A moved blade is pale beads with dark rims, which show on every shade.
fn tracks(history: LaneHistory, frame: Frame) -> Html {
  plowed = history.passes.map(pass => frame.path(pass.reports.map(position))).join("")
  var raised = "", moved = "", dots = List<Html>()
  for miss in history.misses.all {
    ends = [position(miss.first), position(miss.last)]
    if miss.link == :blade_up {
      raised.add(frame.path(ends))
    } else if miss.link == :blade_moved {
      moved.add(frame.path(ends))
    } else {
      for end in ends {
        dots.push(
          "<circle class='gap' cx='{frame.x(end.time)}' cy='{frame.y(end.milepost)}' r='40'/>"
        )
      }
    }
  }

  """
    <path class='pass' d='{plowed}'/><path class='raised' d='{raised}'/>
    <path class='rim' d='{moved}'/><path class='moved' d='{moved}'/>{dots}
    """
}

fn patch_outlines(history: LaneHistory, ranked: [Patch], frame: Frame) -> List<Html> {
  var outlines = List<Html>()
  for index, patch in ranked {
    if patch.lane != history.lane { continue }
    blocks = patch.overruns.map(overrun => overrun.block)
    path = region(blocks, frame)
    outlines.push("<path class='patch' d='{path}'><title>Patch {index + 1}</title></path>\n")
  }

  outlines
}

fn spot_outlines(history: LaneHistory, spots: [Patch], frame: Frame) -> List<Html> {
  var outlines = List<Html>()
  for spot in spots {
    if spot.lane != history.lane { continue }
    outlines.push(spot_outline(region(spot.overruns.map(overrun => overrun.block), frame)))
  }

  outlines
}

// Pale dashes in a dark casing show on every shade, and a patch's line shows between them.
pub fn spot_outline(path: Str) -> Html {
  "<path class='casing' d='{path}'/><path class='spot' d='{path}'/>\n"
}

// Numbers the patches, worst first. A badge that has no place, or would cover an earlier one, is
// left out.
fn badges(storm: Storm, history: LaneHistory, ranked: [Patch], frame: Frame) -> List<Html> {
  var marks = List<Html>(), taken = List<(Int, Int)>()
  for index, patch in ranked {
    if patch.lane != history.lane { continue }
    rank = "{index + 1}"
    width = badge_width(rank)
    (x, y) = badge_centers(patch, frame, width)
        .first_where(center => is_free_for(patch, center, storm, history, frame))
      else continue
    if taken.any(other => (other.0 - x).abs() < width and (other.1 - y).abs() < 20) { continue }
    taken.push((x, y))
    marks.push(badge(rank, x, y))
  }

  marks
}

// The places to try, in whole pixels. The middle of the patch is last if the badge would hide it.
fn badge_centers(patch: Patch, frame: Frame, width: Int) -> List<(Int, Int)> {
  block = middle_by_area(patch.overruns).block
  (start, end) = (frame.x(block.period.start) / 10, frame.x(block.period.end) / 10)
  reach = width / 2 + 3
  (before, middle, after) = (start - reach, (start + end) / 2, end + reach)
  xs = if end - start >= 2 * reach { [middle, before, after] } else { [before, after, middle] }
  y = (frame.y(block.span.low) + frame.y(block.span.high)) / 20
  xs.map(x => (x.clamp(reach, panel_width - reach), y.clamp(12, frame.height() - 12)))
}

// Whether all that's drawn around this point is the patch, or road that isn't too deep and so is in
// no other patch or spot.
fn is_free_for(
  patch: Patch,
  center: (Int, Int),
  storm: Storm,
  history: LaneHistory,
  frame: Frame,
) -> Bool {
  times = [-1, 0].map(step => frame.time_at(center.0 * 10 + step))
  mileposts = [-1, 0].map(step => frame.milepost_at(center.1 * 10 + step))
  mileposts.all(milepost => {
    at = history.stretches.partition_point(stretch => stretch.span.high <= milepost)
    stretch = history.stretches[at]
    stretch.span.low <= milepost
      and times.all(
        time => stretch.depth_at(storm.snowfall_on(stretch), time)
            <= storm.section_of(stretch).allowed_mm
          or patch.overruns.any(overrun => overrun.stretch == at and overrun.block.period.has(time))
      )
  })
}
