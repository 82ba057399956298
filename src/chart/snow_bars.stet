// Draws each district's hourly snowfall, lined up with the panels below it.
import markup
import unicode
import ../snowfall { HourlyMm }
import ../storm { Storm }
import ./axes { time_axis }
import ./frame { Band, margin, notes_left, panel_lefts, panel_width }

const row_height = 46
const tallest_bar = 28

pub fn snowfall_band(storm: Storm) -> Band {
  var heaviest = 0
  for district in storm.districts {
    for mm in district.snowfall.hourly { heaviest = max(heaviest, mm) }
  }

  var parts: List<Html> = [
    "<text class='heading' x='{margin}' y='26'>Snowfall each hour, in mm</text>",
  ]
  var base = 34
  for district in storm.districts {
    base += row_height
    hourly = district.snowfall.hourly
    peak = hourly.max() else panic("a storm has an hour")
    totals = "{hourly.sum()} mm in all, peak {peak}"
    row = bars(hourly, heaviest)
    for left in panel_lefts {
      parts.push("<g transform='translate({left} {base})'>{row}</g>\n")
    }

    parts.push("""
      <text x='{notes_left + 10}' y='{base - 16}'>{unicode.truncate(district.name, 24)}</text>
      <text class='tick' x='{notes_left + 10}' y='{base - 1}'>{totals}</text>
      """)
  }

  parts.push(time_axis(storm, base))
  Band { height: base + 40, content: "{parts}" }
}

// The bars stand on y = 0.
fn bars(hourly: [HourlyMm], heaviest: Int) -> Html {
  var parts: List<Html> = ["<path class='border' d='M0 0h{panel_width}'/>"]
  slot = F64(panel_width) / F64(hourly.size)
  for hour, mm in hourly {
    if mm == 0 { continue }
    height = (mm * tallest_bar).ceil_div(heaviest)
    left = (slot * (F64(hour) + 0.05)).to_fixed(2)
    width = (slot * 0.9).to_fixed(2)
    parts.push("<rect class='snow' x='{left}' y='{-height}' width='{width}' height='{height}'/>")

    has_room_for_number = slot >= 14.0
    if has_room_for_number {
      middle = (slot * (F64(hour) + 0.5)).to_fixed(1)
      parts.push("<text class='tick middle' x='{middle}' y='{-height - 3}'>{mm}</text>")
    }
  }

  "{parts}"
}
