// Draws one direction of one route: its depths, its plows' tracks, its patches and its spots.
import markup
import ../history { LaneHistory }
import ../patches { Patch, Ranking }
import ../reports { Report }
import ../storm { Storm }
import ../units { Block }
import ./axes { grid_times }
import ./badge { place_badges }
import ./frame { Frame, panel_width, tenths_per_pixel }
import ./outline { Corner, outline }

// The scale is the same for every storm, so that two charts can be compared.
pub table Shade | from_mm: Int | color: Str {
  bare          | 0            | "#ffffff"
  dusting       | 1            | "#eaf2fa"
  thin          | 10           | "#d0e2f3"
  light         | 25           | "#aacbe8"
  moderate      | 50           | "#7cadd9"
  heavy         | 75           | "#538bc6"
  deep          | 100          | "#3768ad"
  buried        | 150          | "#2a478a"
  blocked       | 200          | "#212b62"
  extreme       | 300          | "#14153a"
}

pub fn panel(
  storm: Storm,
  history: LaneHistory,
  ranking: Ranking,
  frame: Frame,
  left: Int,
  top: Int,
) -> Html {
  height = frame.height()
  (inner_width, inner_height) = (panel_width * tenths_per_pixel, height * tenths_per_pixel)
  outlines =
    patch_outlines(history, ranking.patches, frame) + spot_outlines(history, ranking.spots, frame)
  grid = grid_times(storm).map(time => "M{frame.x(time)} 0v{inner_height}").join("")
  badges = place_badges(storm, history, ranking.patches, frame).map(badge => badge.html())

  // The inner svg clips the tracks that run past the storm's hours or the route's ends.
  """
    <svg x='{left}' y='{top}' width='{panel_width}' height='{height}'><g transform='scale(.1)'>
    <rect class='uncharted' width='{inner_width}' height='{inner_height}'/>
    {shading(storm, history, frame)}<path class='grid' d='{grid}'/>
    {outlines}{tracks(history, frame)}</g>
    {badges}</svg>
    <rect class='border' x='{left}' y='{top}' width='{panel_width}' height='{height}'/>

    """
}

fn region(blocks: [Block], frame: Frame) -> Text {
  outline(blocks).map(corners => "{frame.path(corners)}z").join("")
}

// Each shade covers all that's at least that deep, over the lighter ones, so there are no seams.
fn shading(storm: Storm, history: LaneHistory, frame: Frame) -> List<Html> {
  var layers = List<Html>()
  for shade in Shade.all {
    var blocks = List<Block>()
    for stretch in history.stretches {
      for period in stretch.deeper_than(storm.snowfall_on(stretch), shade.from_mm - 1) {
        blocks.push(Block { span: stretch.span, period })
      }
    }

    if blocks.is_empty() { break }
    layers.push("<path fill='{shade.color}' d='{region(blocks, frame)}'/>\n")
  }

  layers
}

fn position(report: Report) -> Corner {
  Corner { time: report.time.second, milepost: report.milepost }
}

// Reports that are too far apart get a dot each. A line between them would look like a pass.
// A moved blade is pale beads with dark rims, which show on every shade.
fn tracks(history: LaneHistory, frame: Frame) -> Html {
  plowed = history.passes.map(pass => frame.path(pass.reports.map(position))).join("")
  var raised = "", moved = "", dots = List<Html>()
  for miss in history.misses.all {
    ends = [position(miss.first), position(miss.last)]
    if miss.link == :blade_up {
      raised.add(frame.path(ends))
    } else if miss.link == :blade_moved {
      moved.add(frame.path(ends))
    } else {
      for end in ends {
        dots.push(
          "<circle class='gap' cx='{frame.x(end.time)}' cy='{frame.y(end.milepost)}' r='40'/>"
        )
      }
    }
  }

  """
    <path class='pass' d='{plowed}'/><path class='raised' d='{raised}'/>
    <path class='rim' d='{moved}'/><path class='moved' d='{moved}'/>{dots}
    """
}

fn patch_outlines(history: LaneHistory, ranked: [Patch], frame: Frame) -> List<Html> {
  var outlines = List<Html>()
  for index, patch in ranked {
    if patch.lane != history.lane { continue }
    blocks = patch.overruns.map(overrun => overrun.block)
    path = region(blocks, frame)
    outlines.push("<path class='patch' d='{path}'><title>Patch {index + 1}</title></path>\n")
  }

  outlines
}

fn spot_outlines(history: LaneHistory, spots: [Patch], frame: Frame) -> List<Html> {
  var outlines = List<Html>()
  for spot in spots {
    if spot.lane != history.lane { continue }
    outlines.push(spot_outline(region(spot.overruns.map(overrun => overrun.block), frame)))
  }

  outlines
}

// Pale dashes in a dark casing show on every shade, and a patch's line shows between them.
pub fn spot_outline(path: Str) -> Html {
  "<path class='casing' d='{path}'/><path class='spot' d='{path}'/>\n"
}
