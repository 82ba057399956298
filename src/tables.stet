// The numbers behind the chart, as CSV.
import csv
import ./causes { explain }
import ./history { LaneHistory }
import ./patches { Patch }
import ./storm { Storm }
import ./units { Lane, Span, mile_hours_text, miles_text, per_hour }

const place_columns: List<Text> = ["route", "direction", "from_mile", "to_mile"]

fn place_cells(storm: Storm, lane: Lane, span: Span) -> List<Text> {
  [
    storm.routes[lane.route].name,
    storm.direction_name(lane),
    miles_text(span.low),
    miles_text(span.high),
  ]
}

fn new_table(columns: [Text]) -> csv.Writer {
  var writer = csv.Writer.for_people(',', line_ending: :lf)
  writer.write_row(columns)
  writer
}

// A row for each stretch, with its depth at the end of each hour.
pub fn depths(storm: Storm, lanes: [LaneHistory]) -> Text {
  times = List.filled_by(storm.hours, hour => (hour + 1) * per_hour)
  var writer = new_table(place_columns + times.map(time => storm.start.text_after(time)))
  for history in lanes {
    for stretch in history.stretches {
      snowfall = storm.snowfall_on(stretch)
      cells: List<Text> = times.map(time => "{stretch.depth_at(snowfall, time)}")
      writer.write_row(place_cells(storm, stretch.lane, stretch.span) + cells)
    }
  }

  writer.take_text()
}

// A row for each clearing during the storm, with the snow that fell from then until the next one.
pub fn clearings(storm: Storm, lanes: [LaneHistory]) -> Text {
  var writer = new_table(place_columns + ["cleared", "plow", "snow_after_mm"])
  for history in lanes {
    for stretch in history.stretches {
      snowfall = storm.snowfall_on(stretch)
      place = place_cells(storm, stretch.lane, stretch.span)
      for index, clearing in stretch.clearings {
        if not (0 <= clearing.time <= storm.end()) { continue }
        mm = stretch.snow_after(snowfall, index)
        writer.write_row(
          copy place + [storm.start.text_after(clearing.time), clearing.plow, "{mm}"]
        )
      }
    }
  }

  writer.take_text()
}

// A row for each patch or spot, worst first.
pub fn ranking(storm: Storm, lanes: [LaneHistory], ranked: [Patch]) -> Text {
  columns: List<Text> = [
    "start", "end", "depth_mm", "allowed_mm", "mile_hours", "priority", "score", "why",
  ]
  var writer = new_table(["rank"] + place_columns + columns)
  for index, patch in ranked {
    details: List<Text> = [
      storm.start.text_after(patch.bounds.period.start),
      storm.start.text_after(patch.bounds.period.end),
      "{patch.worst.peak_mm}",
      "{patch.worst.section.allowed_mm}",
      mile_hours_text(patch.area),
      "{patch.priority}",
      mile_hours_text(patch.score()),
      explain(storm, lanes, patch).join(" "),
    ]
    writer.write_row(["{index + 1}"] + place_cells(storm, patch.lane, patch.bounds.span) + details)
  }

  writer.take_text()
}
