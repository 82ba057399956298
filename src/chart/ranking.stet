// The tables of patches and of spots.
import markup
import unicode
import unicode/wrapping
import ../causes { explain }
import ../history { LaneHistory }
import ../patches { Patch, Ranking }
import ../storm { Storm }
import ../units { mile_hours_text, miles_text }
import ./badge { Badge }
import ./frame { Band, Pixel, margin, page_width }

const text_left = 80
const line_height = 17
const characters_per_line = 205.0
const bar_left = 1222

// Any more are listed last, so that they don't push the routes out of sight.
const patches_on_top = 5

// The chart's three lists.
pub table Listing | heading: Str        | rank_prefix: Str {
  worst_patches   | "The worst patches" | ""
  other_patches   | "The other patches" | ""
  spots           | "Short spots"       | "S"
}

// Returns none if the list would be empty.
pub fn list_band(storm: Storm, lanes: [LaneHistory], ranking: Ranking, listing: Listing) -> Band? {
  (ranked, first, end) = match listing {
    :worst_patches => (ranking.patches[..], 0, min(patches_on_top, ranking.patches.size))
    :other_patches => (ranking.patches[..], patches_on_top, ranking.patches.size)
    :spots => (ranking.spots[..], 0, ranking.spots.size)
  }

  if first >= end { return none }

  // A full bar stands for this, so the two lists of patches share a scale.
  top_score = ranked[0].score()
  var parts: List<Html> = [header(listing)], top = 56
  for index in first..end {
    patch = ranked[index]
    parts.push("<path class='rule' d='M{margin} {top}H{page_width - margin}'/>")
    rank = "{listing.rank_prefix}{index + 1}"
    parts.push(Badge { rank, center: Pixel { x: margin + 16, y: top + 16 } }.html())
    parts.push(figures(storm, patch, top_score, top + 20))
    top += 29

    why = explain(storm, lanes, patch).join(" ")
    lines = wrapping.at_spaces(why, characters_per_line, text => F64(unicode.display_width(text)))
    for line in lines {
      parts.push("<text class='quiet' x='{text_left}' y='{top + 8}'>{line}</text>\n")
      top += line_height
    }
  }

  // The spots' bars have a scale of their own, so they also have a color of their own.
  content: Html = if listing == :spots { "<g class='spots'>{parts}</g>" } else { "{parts}" }
  Band { height: top + 12, content }
}

fn header(listing: Listing) -> Html {
  """
    <text class='heading' x='{margin}' y='26'>{listing.heading}</text>
    <text class='tick' x='{text_left}' y='48'>Where, and why</text>
    <text class='tick' x='560' y='48'>When</text>
    <text class='tick end' x='880' y='48'>Worst / allowed</text>
    <text class='tick end' x='1020' y='48'>Size in mile-hours</text>
    <text class='tick end' x='1110' y='48'>÷ priority</text>
    <text class='tick end' x='1202' y='48'>= score</text>
    """
}

fn figures(storm: Storm, patch: Patch, top_score: Int, y: Int) -> Html {
  (span, period) = (patch.bounds.span, patch.bounds.period)
  route = unicode.truncate(storm.routes[patch.lane.route].name, 32)
  miles = "mile {miles_text(span.low)}-{miles_text(span.high)}"
  place = "{route} {storm.direction_name(patch.lane)}, {miles}"
  end = if period.end == storm.end() { "the chart's end" } else { storm.clock(period.end) }
  depth = "{patch.worst.peak_mm} / {patch.worst.section.allowed_mm} mm"
  bar = bar_width(patch.score(), top_score)
  """
    <text class='bold' x='{text_left}' y='{y}'>{place}</text>
    <text x='560' y='{y}'>{storm.clock(period.start)} to {end}</text>
    <text class='end' x='880' y='{y}'>{depth}</text>
    <text class='end' x='1020' y='{y}'>{mile_hours_text(patch.area)}</text>
    <text class='end' x='1110' y='{y}'>{patch.priority}</text>
    <text class='end bold' x='1202' y='{y}'>{mile_hours_text(patch.score())}</text>
    <rect class='score' x='{bar_left}' y='{y - 10}' width='{bar}' height='11'/>
    """
}

fn bar_width(score: Int, top_score: Int) -> Int {
  if score == 0 { return 0 }
  score.mul_div(page_width - margin - bar_left, top_score, :up)
    else panic("no score is above the top")
}
