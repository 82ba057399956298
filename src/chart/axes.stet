// The labels around the panels.
import markup
import unicode
import ../storm { Route, Storm }
import ../units { Second, miles_text, per_hour }
import ./frame { Frame, notes_left, panel_lefts, panel_width, tick_step }

// The times that get a label. They include each midnight, where there's room.
fn time_ticks(storm: Storm) -> List<Second> {
  step = if storm.hours <= 120 {
    tick_step(storm.hours, 10, [1, 2, 3, 6, 12])
  } else {
    tick_step(storm.hours, 10, [24, 48, 120])
  }

  var ticks = List<Second>()
  for hour in 0..=storm.hours {
    if (storm.start.hour_of_day() + hour) % step == 0 { ticks.push(hour * per_hour) }
  }

  ticks
}

// The times that get a line across a panel, which is every hour unless they'd run together.
pub fn grid_times(storm: Storm) -> List<Second> {
  if storm.hours > panel_width / 5 { return time_ticks(storm) }
  List.filled_by(storm.hours, hour => Second(hour * per_hour))
}

// Labels the hours below both panels, whose lower edge is at `bottom`.
pub fn time_axis(storm: Storm, bottom: Int) -> Html {
  var labels = List<Html>()
  for left in panel_lefts {
    var previous_day = ""
    for time in time_ticks(storm) {
      x = left + time * panel_width / storm.end()
      labels.push(
        "<text class='tick middle' x='{x}' y='{bottom + 15}'>{storm.start.format_after(time, "%H:%M")}</text>"
      )
      day = storm.start.format_after(time, "%a %-d")
      if day != previous_day {
        labels.push("<text class='tick middle bold' x='{x}' y='{bottom + 29}'>{day}</text>")
      }

      previous_day = day
    }
  }

  "{labels}\n"
}

pub fn mile_axis(frame: Frame, top: Int) -> Html {
  step = tick_step(frame.road.length(), frame.height() / 22, [1, 2, 5])
  var labels = List<Html>()
  for milepost in frame.road.low.round_up(step)..=frame.road.high by step {
    y = top + frame.pixel_y(milepost) + 4
    labels.push(
      "<text class='tick end' x='{panel_lefts[0] - 7}' y='{y}'>{miles_text(milepost)}</text>"
    )
  }

  "<text class='tick end' x='{panel_lefts[0] - 7}' y='{top - 10}'>mile</text>{labels}\n"
}

// Brackets each section beside the panels. One that's too short for a label still has a tooltip.
pub fn section_labels(storm: Storm, route: Route, frame: Frame, top: Int) -> Html {
  var labels = List<Html>()
  for section in route.sections {
    upper = top + frame.pixel_y(section.span.high)
    height = top + frame.pixel_y(section.span.low) - upper
    district = storm.districts[section.district].name
    rule = "priority {section.priority}, {section.allowed_mm} mm allowed"
    labels.push("""
      <rect class='bracket' x='{notes_left}' y='{upper + 1}' width='3' height='{max(height - 2, 1)}'>
      <title>{district}: {rule}</title></rect>
      """)

    (x, y) = (notes_left + 10, upper + height / 2)
    if height >= 30 {
      labels.push("<text x='{x}' y='{y - 3}'>{unicode.truncate(district, 24)}</text>")
      labels.push("<text class='tick' x='{x}' y='{y + 12}'>{rule}</text>")
    } else if height >= 11 {
      brief =
        "{unicode.truncate(district, 12)}, priority {section.priority}, {section.allowed_mm} mm"
      labels.push("<text class='tick' x='{x}' y='{y + 4}'>{brief}</text>")
    }
  }

  "{labels}\n"
}
