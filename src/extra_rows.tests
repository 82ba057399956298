// Adds rows that shouldn't matter to a drawn storm. What's right is what it gives without them.
import random
import ./chart/page { draw_chart }
import ./counties { Seed, drawn_storm, spot_lengths, tight_limits }
import ./fixtures { shifted }
import ./history { reconstruct }
import ./patches { ranking_of }
import ./reports { Report }
import ./storm { Storm }
import ./tables

// The rankings and the charts are without spots, and then with them.
data Outputs { clearings: Text, depths: Text, rankings: List<Text> = [], charts: List<Text> = [] }

fn outputs(storm: Storm, seed: Seed) -> Outputs {
  reconstruction = reconstruct(storm, tight_limits)
  lanes = reconstruction.lanes
  var made = Outputs {
    clearings: tables.clearings(storm, lanes),
    depths: tables.depths(storm, lanes),
  }

  for spot_length in spot_lengths(seed) {
    ranking = ranking_of(storm, lanes, spot_length)
    made.rankings.push(tables.ranking(storm, lanes, ranking.patches))
    made.rankings.push(tables.ranking(storm, lanes, ranking.spots))
    made.charts.push(draw_chart(storm, tight_limits, reconstruction, ranking))
  }

  made
}

fn Outputs.without_count(self) -> Outputs {
  charts =
    @charts.map(chart => chart.lines().filter(line => not line.contains(" plow report")).join("\n"))
  Outputs { ..self, charts }
}

// Leaves out the charts, and the explanation that ends each ranked row.
fn Outputs.figures(self) -> Outputs {
  rankings = @rankings.map(csv => csv.lines().map(row => row.cut_last(',').0).join("\n"))
  Outputs { ..self, rankings, charts: [] }
}

test "giving any rows again at once changes nothing" (seed: Seed) {
  set_time_limit(120s)
  storm = drawn_storm(seed)
  var rng = random.new(seed)
  reports = storm.reports.flat_map(report => List.filled(rng.between(1, 3), report))
  expect outputs(Storm { ..storm, reports }, seed) == outputs(storm, seed)
}

// Up and down from one time and place, given twice, are four reports.
test "giving the whole log twice changes nothing but the count of reports" (seed: Seed) {
  set_time_limit(120s)
  storm = drawn_storm(seed)
  twice = Storm { ..storm, reports: storm.reports + storm.reports }
  expect outputs(twice, seed).without_count() == outputs(storm, seed).without_count()
}

// The silence between two days is a gap like any other, so it may be drawn or named.
test "passes from other days change no stretch, clearing, depth or rank" (seed: Seed) {
  set_time_limit(120s)
  storm = drawn_storm(seed)

  // The same plows drive the same roads, but stop and turn at other places.
  others = [-30, -1, 1].flat_map(day => storm.reports.map(report => Report {
    ..report,
    time: shifted(report.time, day * 86_400),
    milepost: report.milepost + 40 + day,
  }))

  with_others = Storm { ..storm, reports: others + storm.reports }
  expect outputs(with_others, seed).figures() == outputs(storm, seed).figures()
}
