// Compares the depths, the patches, the spots and their tables with the model's, on drawn storms.
import ./counties { Seed, drawn_spot_length, drawn_storm, spot_lengths, tight_limits }
import ./history { reconstruct }
import ./patches { ranking_of }
import ./replay { date_and_time, heading_of, mile, mile_hours, replay }
import ./storm { Storm }
import ./tables
import ./units { Lane }

fn place(storm: Storm, lane: Lane, low: Int, high: Int) -> Text {
  "{storm.routes[lane.route].name},{heading_of(storm, lane)},{mile(low)},{mile(high)}"
}

fn rows_of(csv: Str) -> List<Text> { csv.lines()[1..].map(line => "{line}") }

test "every stretch has the model's depth at every second" (seed: Seed) {
  set_time_limit(120s)
  storm = drawn_storm(seed)
  strips = replay(storm).strips
  stretches = reconstruct(storm, tight_limits).lanes.flat_map(history => history.stretches)
  expect stretches.map(each => (each.lane, Int(each.span.low), Int(each.span.high)))
    == strips.map(strip => (strip.lane, strip.low, strip.high))

  for index, stretch in stretches {
    snowfall = storm.snowfall_on(stretch)
    expect List.filled_by(storm.end() + 1, time => stretch.depth_at(snowfall, time))
      == strips[index].depths
  }
}

test "the tables of depths and clearings are the model's" (seed: Seed) {
  set_time_limit(120s)
  storm = drawn_storm(seed)
  var depths = List<Text>(), clearings = List<Text>()
  for strip in replay(storm).strips {
    where_it_is = place(storm, strip.lane, strip.low, strip.high)
    hourly: List<Text> = List.filled_by(storm.hours, hour => "{strip.depths[(hour + 1) * 3600]}")
    depths.push("{where_it_is},{hourly.join(",")}")

    listed = strip.cleared.filter(clearing => 0 <= clearing.0 <= storm.end())
    for index, clearing in listed {
      (time, plow) = clearing
      mm = strip.fallen[listed.get(index + 1)?.0 else storm.end()] - strip.fallen[time]
      clearings.push("{where_it_is},{date_and_time(time)},{plow},{mm}")
    }
  }

  lanes = reconstruct(storm, tight_limits).lanes
  expect rows_of(tables.depths(storm, lanes)) == depths
  expect rows_of(tables.clearings(storm, lanes)) == clearings
}

test "each patch and spot has the model's rank, miles, times, depth, size and score" (seed: Seed) {
  set_time_limit(120s)
  storm = drawn_storm(seed)
  lanes = reconstruct(storm, tight_limits).lanes
  for spot_length in spot_lengths(seed) {
    model = replay(storm, spot_length)
    ranking = ranking_of(storm, lanes, spot_length)
    for (ranked, wanted) in [(ranking.patches, model.patches), (ranking.spots, model.spots)] {
      expect ranked.map(patch => Int(patch.area)) == wanted.map(patch => patch.area)

      rows = rows_of(tables.ranking(storm, lanes, ranked))
      expect rows.size == wanted.size
      for index, patch in wanted {
        (low, high, start, end) = model.bounds(patch)
        worst = model.worst(patch)
        expect rows[index].cut_last(',').0
          == "{index + 1},{place(storm, patch.lane, low, high)},"
            + "{date_and_time(start)},{date_and_time(end)},{worst.depth},{worst.allowed},"
            + "{mile_hours(patch.area)},{patch.priority},{mile_hours(patch.area, patch.priority)}"
      }
    }
  }
}

// This goes by the depths alone, and not by what makes a spot.
test "each second that's too deep is in just one patch or spot, and no other is" (seed: Seed) {
  set_time_limit(120s)
  storm = drawn_storm(seed)
  ranking = ranking_of(storm, reconstruct(storm, tight_limits).lanes, drawn_spot_length(seed))
  for strip in replay(storm).strips {
    var counts = List.filled(storm.end(), 0)
    for patch in ranking.patches + ranking.spots {
      for overrun in patch.overruns {
        (span, period) = (overrun.block.span, overrun.block.period)
        if patch.lane != strip.lane or span.high <= strip.low or strip.high <= span.low { continue }
        for time in period.start..period.end { counts[time] += 1 }
      }
    }

    expect counts == strip.depths[..storm.end()].map(depth => if depth > strip.section.allowed_mm {
      1
    } else {
      0
    })
  }
}

test "many drawn storms have spots, so that the tests of them aren't idle" {
  with_spots = List.filled_by(100, seed => {
    storm = drawn_storm(seed)
    ranking_of(storm, reconstruct(storm, tight_limits).lanes, drawn_spot_length(seed)).spots.size
  })

  expect with_spots.count(spots => spots > 0) >= 25
}

test "in many drawn storms, dropping the skipped reports would clear more road" {
  differs = List.filled_by(100, seed => {
    storm = drawn_storm(seed)
    listed = storm.reports.filter(report => report.lane.route < storm.routes.size)
    without_skipped = Storm { ..storm, reports: listed }
    tables.clearings(storm, reconstruct(storm, tight_limits).lanes)
      != tables.clearings(storm, reconstruct(without_skipped, tight_limits).lanes)
  })

  expect differs.count(each => each) >= 15
}
