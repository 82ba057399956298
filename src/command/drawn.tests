// Gives the command the files of drawn storms.
import server/scenarios { CommandResult }
import ../chart/page { draw_chart }
import ../counties { Seed, drawn_spot_length, drawn_storm, tight_limits }
import ../history { reconstruct }
import ../patches { ranking_of }
import ../replay { date_and_time, exact_time, heading_of, logs_of, mile }
import ../storm { Storm }
import ../tables
import ./harness {
  Inputs, hours_note, plows_csv, roads_csv, run_with, skipped_note, snow_csv, with_tool,
}

// A drawn storm's files, with each route's sections and each district's hours backward.
fn inputs_of(storm: Storm) -> Inputs {
  var road_rows = roads_csv([]), snow_rows = snow_csv([]), plow_rows = plows_csv([])
  for route in storm.routes {
    for _, section in reverse route.sections {
      road_rows.add(
        "{route.name},{route.heading.name},{mile(section.span.low)},{mile(section.span.high)},"
      )
      road_rows.add(
        "{storm.districts[section.district].name},{section.priority},{section.allowed_mm}\n"
      )
    }
  }

  for district in storm.districts {
    for hour, mm in reverse district.snowfall.hourly {
      snow_rows.add("{date_and_time(hour * 3600)},{district.name},{mm}\n")
    }
  }

  for index, report in storm.reports {
    time = report.time
    plow_rows.add("{date_and_time(time.second)}.{time.nanos.zero_pad(9)},{report.plow},")
    if storm.other_routes.get(report.lane.route - storm.routes.size) is some(name) {
      plow_rows.add("{name},{[",,", "0.1,north,down", "-1.2345,NE,float"][index % 3]}\n")
      continue
    }

    plow_rows.add("{storm.routes[report.lane.route].name},")
    plow_rows.add("{mile(report.milepost)},{heading_of(storm, report.lane)},{report.blade.name}\n")
  }

  Inputs { roads: road_rows, snow: snow_rows, plows: plow_rows }
}

// Other tests compare these same calls with the model.
test "a drawn storm's files give the storm's chart, tables and counts" (seed: Seed) with scenarios {
  set_time_limit(120s)
  storm = drawn_storm(seed)
  reconstruction = reconstruct(storm, tight_limits)
  lanes = reconstruction.lanes
  ranking = ranking_of(storm, lanes)
  with_spots = ranking_of(storm, lanes, drawn_spot_length(seed))
  option = "--spot-miles {mile(drawn_spot_length(seed))}"
  views: List<(Text, Text)> = [
    ("chart", draw_chart(storm, tight_limits, reconstruction, ranking)),
    ("patches", tables.ranking(storm, lanes, ranking.patches)),
    ("depths", tables.depths(storm, lanes)),
    ("clearings", tables.clearings(storm, lanes)),
    ("chart {option}", draw_chart(storm, tight_limits, reconstruction, with_spots)),
    ("patches {option}", tables.ranking(storm, lanes, with_spots.patches)),
    ("spots {option}", tables.ranking(storm, lanes, with_spots.spots)),
    ("depths {option}", tables.depths(storm, lanes)),
    ("clearings {option}", tables.clearings(storm, lanes)),
  ]
  counted = logs_of(storm).flat_map(log => log.filter(each => each.lane.route < storm.routes.size))
  strays =
    counted.count(report => not (0 <= exact_time(report) <= storm.hours * 3600 * 1_000_000_000))
  var stderr = ""
  if not storm.other_routes.is_empty() {
    names: List<Text> = storm.other_routes.map(name => if name == "" { "(blank)" } else { name })
    stderr.add("{skipped_note}{names.join(", ")}\n")
  }

  if strays > 0 { stderr.add("{hours_note}{strays} of {counted.size}\n") }

  expect views[0].1.contains(" · {counted.size} plow report")

  with_tool(inputs_of(storm), () => {
    for (view, output) in views {
      options = "--show {view} --max-gap-minutes 5 --max-gap-miles 0.2"
      expect run_with("{options} --skip-other-routes") == CommandResult { stdout: output, stderr }

      plain = run_with(options)
      if storm.other_routes.is_empty() {
        expect plain == CommandResult { stdout: output, stderr }
      } else {
        expect (plain.exit_code, plain.stdout) == (1, "")
        expect plain.stderr.contains("--skip-other-routes")
      }
    }
  })
}
