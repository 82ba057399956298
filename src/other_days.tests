// Adds other days' reports to a drawn storm. What's right is what it gives without them.
import ./counties { Seed, drawn_storm, spot_lengths, tight_limits }
import ./history { reconstruct }
import ./patches { ranking_of }
import ./reports { Report }
import ./storm { Storm }
import ./tables

// The stretches, the clearings, the depths and the ranked figures. It leaves out the explanations,
// since the silence between two days is a gap like any other.
fn figures(storm: Storm, seed: Seed) -> List<Text> {
  lanes = reconstruct(storm, tight_limits)
  var texts: List<Text> = [tables.clearings(storm, lanes), tables.depths(storm, lanes)]
  for spot_length in spot_lengths(seed) {
    ranking = ranking_of(storm, lanes, spot_length)
    for ranked in [ranking.patches, ranking.spots] {
      for row in tables.ranking(storm, lanes, ranked).lines() { texts.push(row.cut_last(',').0) }
    }
  }

  texts
}

test "passes from other days change no stretch, clearing, depth or rank" (seed: Seed) {
  set_time_limit(120s)
  storm = drawn_storm(seed)

  // The same plows drive the same roads, but stop and turn at other places.
  others = [-30, -1, 1].flat_map(day => storm.reports.map(report => Report {
    ..report,
    time: report.time + day * 86_400,
    milepost: report.milepost + 40 + day,
  }))

  expect figures(Storm { ..storm, reports: others + storm.reports }, seed) == figures(storm, seed)
}
