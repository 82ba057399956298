// Lays the chart out from top to bottom, as an SVG file.
import markup
import unicode
import ../history { LaneHistory, Reconstruction, history_of }
import ../patches { Ranking }
import ../reports { GapLimits }
import ../spots { SpotLength }
import ../storm { Storm }
import ../tally { Tally }
import ../units { Direction, Lane, miles_text }
import ./axes { mile_axis, section_labels, time_axis }
import ./frame { Band, Frame, margin, page_width, panel_lefts }
import ./panel { Shade, panel, spot_outline }
import ./ranking { list_band }
import ./snow_bars { snowfall_band }

const style: Html = embed "style.html"

// This is kept apart so that a chart with no `spot_length` has no trace of spots.
const spot_style: Html = embed "spot_style.html"

pub fn draw_chart(
  storm: Storm,
  limits: GapLimits,
  reconstruction: Reconstruction,
  ranking: Ranking,
) -> Text {
  lanes = reconstruction.lanes
  has_spot_length = ranking.spot_length is not none
  var bands: List<Band> = [title(storm, reconstruction.tally, ranking)]
  if list_band(storm, lanes, ranking, :worst_patches) is some(band) { bands.push(band) }
  bands.extend([snowfall_band(storm), legend(has_spot_length)])
  for route in 0..storm.routes.size { bands.push(route_band(storm, route, lanes, ranking)) }
  if list_band(storm, lanes, ranking, :other_patches) is some(band) { bands.push(band) }
  if list_band(storm, lanes, ranking, :spots) is some(band) { bands.push(band) }
  bands.push(footnote(limits, ranking.spot_length))
  stack(bands, if has_spot_length { "{style}{spot_style}" } else { style })
}

fn stack(bands: [Band], styles: Html) -> Text {
  var groups = List<Html>(), height = 0
  for band in bands {
    groups.push("<g transform='translate(0 {height})'>\n{band.content}</g>\n")
    height += band.height
  }

  svg: Html = """
    <svg xmlns='http://www.w3.org/2000/svg' width='{page_width}' height='{height}'
      viewBox='0 0 {page_width} {height}'>
    <title>Snow left on the roads</title>
    {styles}<rect width='100%' height='100%' fill='#fbfaf7'/>
    {groups}</svg>

    """
  svg.xml()
}

fn title(storm: Storm, tally: Tally, ranking: Ranking) -> Band {
  pattern = "%a %-d %b %Y, %H:%M"
  var hours =
    "{storm.start.format_after(0, pattern)} to {storm.start.format_after(storm.end(), pattern)}"
  if storm.start.offset_text() != "" { hours.add(" (UTC{storm.start.offset_text()})") }
  patches = ranking.patches.size.with_noun("patch", "patches")
  verdict = if ranking.patches.is_empty() and ranking.spots.is_empty() {
    "no road was deeper than allowed"
  } else if ranking.spot_length is none {
    "{patches} deeper than allowed"
  } else {
    "{patches} and {ranking.spots.size.with_noun("short spot")} deeper than allowed"
  }

  summary = "{hours} · {tally.reports.with_noun("plow report")} · {verdict}"
  content: Html = """
    <text class='title' x='{margin}' y='54'>Snow left on the roads</text>
    <text class='quiet' x='{margin}' y='78'>{summary}</text>
    """
  Band { height: 92, content }
}

fn legend(has_spot_length: Bool) -> Band {
  var swatches = List<Html>()
  for index, shade in Shade.all {
    x = 170 + index * 45
    swatches.push("""
      <rect x='{x}' y='22' width='45' height='14' fill='{shade.color}' stroke='#9aa7b5'/>
      <text class='tick middle' x='{x}' y='51'>{shade.from_mm}</text>
      """)
  }

  content: Html = """
    <text x='80' y='34'>Depth in mm</text>{swatches}
    <g transform='scale(.1)'>
    <path class='pass' d='M6500 290h260'/>
    <path class='rim' d='M7750 290h260'/><path class='moved' d='M7750 290h260'/>
    <path class='raised' d='M9080 290h260'/>
    <circle class='gap' cx='10190' cy='290' r='40'/><circle class='gap' cx='10390' cy='290' r='40'/>
    <path class='patch' d='M11950 220h260v140h-260z'/>
    </g>
    <text x='684' y='34'>Blade down</text>
    <text x='809' y='34'>Blade moved</text>
    <text x='942' y='34'>Blade up</text>
    <text x='1051' y='34'>Reports too far apart</text>
    <text x='1229' y='34'>Deeper than allowed</text>
    """
  if not has_spot_length { return Band { height: 56, content } }

  // The first row is full.
  second_row: Html = """
    <g transform='scale(.1)'>{spot_outline("M11950 460h260v140h-260z")}</g>
    <text x='1229' y='58'>Short spot</text>
    """
  Band { height: 66, content: "{content}{second_row}" }
}

// A route's two directions, side by side.
fn route_band(storm: Storm, index: Size, lanes: [LaneHistory], ranking: Ranking) -> Band {
  route = storm.routes[index]
  frame = Frame { road: route.span(), storm_end: storm.end() }
  top = 58
  var parts: List<Html> = [
    "<text class='heading' x='{margin}' y='26'>{unicode.truncate(route.name, 110)}</text>",
  ]
  for column, direction in Direction.all {
    lane = Lane { route: index, direction }
    left = panel_lefts[column]
    parts.push("<text x='{left}' y='{top - 10}'>{storm.direction_name(lane)}</text>")
    parts.push(panel(storm, history_of(lanes, lane), ranking, frame, left, top))
  }

  bottom = top + frame.height()
  parts.extend([
    mile_axis(frame, top),
    time_axis(storm, bottom),
    section_labels(storm, route, frame, top),
  ])
  Band { height: bottom + 40, content: "{parts}" }
}

fn footnote(limits: GapLimits, spot_length: SpotLength?) -> Band {
  content: Html = """
    <text class='tick' x='{margin}' y='26'>Depth is the snowfall since the last pass, with each hour's
    snow spread evenly over the hour. Reports are joined only if the blade was down at both, within
    {limits.seconds / 60} min, {miles_text(limits.distance)} mi and {limits.mph} mph.</text>
    """
  length = spot_length else return Band { height: 52, content }
  second_line: Html = """
    <text class='tick' x='{margin}' y='42'>A short spot is where less than {miles_text(length)} mi of
    road waited for a plow while the road beside it was cleared. It may be truly buried.</text>
    """
  Band { height: 68, content: "{content}{second_line}" }
}
