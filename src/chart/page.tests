import ../fixtures { report, section, storm_of, usual_limits }
import ../history { reconstruct }
import ../patches { ranked_patches }

fn chart_of(storm: Storm) -> Text {
  lanes = reconstruct(storm, usual_limits)
  draw_chart(storm, usual_limits, lanes, ranked_patches(storm, lanes))
}

test "a name can't add markup to the chart" {
  var storm = storm_of([60], [section(0, 100)], [])
  storm.routes[0].name = "<script>&\u{1}"
  svg = chart_of(storm)
  expect svg.contains("&lt;script&gt;&amp;")
  expect not svg.contains("<script") and not svg.contains("\u{1}")
}

test "a storm with no patches says so" {
  expect chart_of(storm_of([0], [section(0, 1)], [])).contains("no road was deeper than allowed")
}
