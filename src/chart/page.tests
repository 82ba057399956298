import ../fixtures { report, section, storm_of, usual_limits }
import ../history { reconstruct }
import ../patches { ranked_patches }

fn chart_of(storm: Storm) -> Text {
  lanes = reconstruct(storm, usual_limits)
  draw_chart(storm, usual_limits, lanes, ranked_patches(storm, lanes))
}

test "a name can't add markup to the chart" {
  var storm = storm_of([60], [section(0, 100)], [])
  storm.routes[0].name = "<script>&\u{1}"
  svg = chart_of(storm)
  expect svg.contains("&lt;script&gt;&amp;")
  expect not svg.contains("<script") and not svg.contains("\u{1}")
}

test "a storm with no patches says so" {
  expect chart_of(storm_of([0], [section(0, 1)], [])).contains("no road was deeper than allowed")
}

test "each hour with snow gets a bar above each direction" {
  svg = chart_of(storm_of([20, 0, 10], [section(0, 100)], []))
  expect svg.count("class='snow'") == 4
  expect svg.contains("<rect class='snow' x='369.00' y='-14' width='162.00' height='14'/>")
  expect svg.contains("30 mm in all")
}

test "the five worst patches are listed above the routes, and the rest below" {
  sections = List.filled_by(4, i => section(i * 1000, (i + 1) * 1000, priority: 4 - i))
  svg = chart_of(storm_of([60], sections, []))
  (above, some(below)) = svg.cut_text("Snowfall each hour") else panic("there's a snowfall heading")
  expect above.count("No known pass at") == 5 and below.count("No known pass at") == 3
  expect above.cut_text("No known pass at").0.contains("CR 1 northbound, mile 3-4")
  expect below.contains("CR 1 southbound, mile 0-1")

  // Each rank is in the table and on a panel.
  for rank in 1..=8 { expect svg.count("<title>Patch {rank}</title>") == 1 }
  expect svg.count("class='badge'") == 16
}
