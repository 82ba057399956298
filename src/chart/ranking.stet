// The tables of patches and of spots.
import markup
import unicode
import unicode/wrapping
import ../causes { explain }
import ../history { LaneHistory }
import ../patches { Patch }
import ../storm { Storm }
import ../units { mile_hours_text, miles_text }
import ./frame { Band, margin, page_width }

const text_left = 80
const line_height = 17
const characters_per_line = 205.0
const bar_left = 1222

// A patch's rank, centered on a point. The table and the panels use the same mark.
pub fn badge(rank: Str, x: Int, y: Int) -> Html {
  width = badge_width(rank)
  """
    <rect class='badge' x='{x - width / 2}' y='{y - 10}' width='{width}' height='20' rx='10'/>
    <text class='rank middle' x='{x}' y='{y + 4}'>{rank}</text>
    """
}

pub fn badge_width(rank: Str) -> Int { 14 + 6 * rank.size }

// Lists `patches`, of which the first has `first_rank`. A full bar stands for `top_score`.
pub fn ranking_band(
  storm: Storm,
  lanes: [LaneHistory],
  patches: [Patch],
  first_rank: Int,
  top_score: Int,
) -> Band {
  heading = if first_rank == 1 { "The worst patches" } else { "The other patches" }
  list_band(storm, lanes, heading, "", patches, first_rank, top_score)
}

// The spots' bars have a scale of their own, so they also have a color of their own.
pub fn spots_band(storm: Storm, lanes: [LaneHistory], spots: [Patch]) -> Band {
  require not spots.is_empty()

  band = list_band(storm, lanes, "Short spots", "S", spots, 1, spots[0].score())
  Band { ..band, content: "<g class='spots'>{band.content}</g>" }
}

fn list_band(
  storm: Storm,
  lanes: [LaneHistory],
  heading: Str,
  rank_prefix: Str,
  patches: [Patch],
  first_rank: Int,
  top_score: Int,
) -> Band {
  header: Html = """
    <text class='heading' x='{margin}' y='26'>{heading}</text>
    <text class='tick' x='{text_left}' y='48'>Where, and why</text>
    <text class='tick' x='560' y='48'>When</text>
    <text class='tick end' x='880' y='48'>Worst / allowed</text>
    <text class='tick end' x='1020' y='48'>Size in mile-hours</text>
    <text class='tick end' x='1110' y='48'>÷ priority</text>
    <text class='tick end' x='1202' y='48'>= score</text>
    """
  var parts: List<Html> = [header], top = 56
  for index, patch in patches {
    parts.push("<path class='rule' d='M{margin} {top}H{page_width - margin}'/>")
    parts.push(badge("{rank_prefix}{first_rank + index}", margin + 16, top + 16))
    parts.push(figures(storm, patch, top_score, top + 20))
    top += 29

    why = explain(storm, lanes, patch).join(" ")
    lines = wrapping.at_spaces(why, characters_per_line, text => F64(unicode.display_width(text)))
    for line in lines {
      parts.push("<text class='quiet' x='{text_left}' y='{top + 8}'>{line}</text>\n")
      top += line_height
    }
  }

  Band { height: top + 12, content: "{parts}" }
}

fn figures(storm: Storm, patch: Patch, top_score: Int, y: Int) -> Html {
  (span, period) = (patch.bounds.span, patch.bounds.period)
  route = unicode.truncate(storm.routes[patch.lane.route].name, 32)
  miles = "mile {miles_text(span.low)}-{miles_text(span.high)}"
  place = "{route} {storm.direction_name(patch.lane)}, {miles}"
  end = if period.end == storm.end() { "the chart's end" } else { storm.clock(period.end) }
  depth = "{patch.worst.peak_mm} / {patch.worst.section.allowed_mm} mm"
  bar = bar_width(patch.score(), top_score)
  """
    <text class='bold' x='{text_left}' y='{y}'>{place}</text>
    <text x='560' y='{y}'>{storm.clock(period.start)} to {end}</text>
    <text class='end' x='880' y='{y}'>{depth}</text>
    <text class='end' x='1020' y='{y}'>{mile_hours_text(patch.area)}</text>
    <text class='end' x='1110' y='{y}'>{patch.priority}</text>
    <text class='end bold' x='1202' y='{y}'>{mile_hours_text(patch.score())}</text>
    <rect class='score' x='{bar_left}' y='{y - 10}' width='{bar}' height='11'/>
    """
}

fn bar_width(score: Int, top_score: Int) -> Int {
  if score == 0 { return 0 }
  score.mul_div(page_width - margin - bar_left, top_score, :up)
    else panic("no score is above the top")
}
