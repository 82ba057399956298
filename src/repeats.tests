// Gives a drawn storm's rows more than once. What's right is what they say when they're given once.
import random
import ./chart/page { draw_chart }
import ./counties { Seed, drawn_storm, spot_lengths, tight_limits }
import ./history { reconstruct }
import ./patches { ranking_of }
import ./storm { Storm }
import ./tables

// The tables and the chart, without spots and with them.
fn outputs(storm: Storm, seed: Seed) -> List<Text> {
  lanes = reconstruct(storm, tight_limits)
  var texts: List<Text> = [tables.clearings(storm, lanes), tables.depths(storm, lanes)]
  for spot_length in spot_lengths(seed) {
    ranking = ranking_of(storm, lanes, spot_length)
    texts.extend([
      tables.ranking(storm, lanes, ranking.patches),
      tables.ranking(storm, lanes, ranking.spots),
      draw_chart(storm, tight_limits, lanes, ranking),
    ])
  }

  texts
}

test "giving any rows again at once changes nothing" (seed: Seed) {
  set_time_limit(120s)
  storm = drawn_storm(seed)
  var rng = random.new(seed)
  reports = storm.reports.flat_map(report => List.filled(rng.between(1, 3), report))
  expect outputs(Storm { ..storm, reports }, seed) == outputs(storm, seed)
}

// Up and down from one time and place, given twice, are four reports.
fn without_count(output: Str) -> Text {
  output.lines().filter(line => not line.contains(" plow report")).join("\n")
}

test "giving the whole log twice changes nothing but the count of reports" (seed: Seed) {
  set_time_limit(120s)
  storm = drawn_storm(seed)
  twice = Storm { ..storm, reports: storm.reports + storm.reports }
  expect outputs(twice, seed).map(text => without_count(text))
    == outputs(storm, seed).map(text => without_count(text))
}
