import ../fixtures { chart_of, report, section, southbound, stamp_of, storm_of }
import ../reports { Blade, skipped_report }
import ../units { ExactTime }
import ./svg_reader { lines_of, tags_of }

test "a name can't add markup to the chart" {
  var storm = storm_of([60], [section(0, 100)], [])
  storm.routes[0].name = "<script>&\u{1}"
  svg = chart_of(storm)
  expect svg.contains("&lt;script&gt;&amp;")
  expect not svg.contains("<script") and not svg.contains("\u{1}")
}

test "a storm with no patches says so" {
  expect chart_of(storm_of([0], [section(0, 1)], [])).contains("no road was deeper than allowed")
}

test "the legend's labels are clear of the next mark, and within the margin" {
  tags = tags_of(legend(false).content.xml())
  marks = tags.filter(tag => tag.name == "path").map(tag => lines_of(tag.get("d"))[0].x1 / 10)
    + tags.filter(tag => tag.name == "circle").map(tag => (tag.number("cx") - tag.number("r")) / 10)
  labels = tags.filter(tag => tag.name == "text" and tag.number("x") > 620)
  expect labels.map(label => label.text)
    == ["Blade down", "Blade moved", "Blade up", "Reports too far apart", "Deeper than allowed"]

  // These words average at most 6.8 pixels to a letter.
  for label in labels {
    x = label.number("x")
    next = marks.filter(mark => mark > x).min() else page_width - margin
    expect x + 68 * label.text.size / 10 <= next
  }
}

test "the legend's spot is drawn as a panel's is, in a row of its own, and within the margin" {
  band = legend(true)
  first_row = tags_of(legend(false).content.xml())
  tags = tags_of(band.content.xml())
  expect tags[..first_row.size] == first_row

  added = tags[first_row.size..]
  [casing, mark] = added.filter(tag => tag.name == "path") else panic("a spot has two lines")
  [label] = added.filter(tag => tag.name == "text") else panic("there's one more label")
  expect (casing.get("class"), mark.get("class"), label.text) == ("casing", "spot", "Short spot")

  // The first row's marks reach down to 37 pixels, and its depths end at 620 across.
  for line in lines_of(mark.get("d")) {
    expect 620 < line.x1 / 10 < label.number("x") and 40 < line.y1 / 10 < band.height
  }

  expect label.number("x") + 68 * label.text.size / 10 <= page_width - margin
}

// Both directions are plowed at half past, but northbound only as far as `reach`.
fn plowed_to(reach: Int, mm: Int = 40) -> Storm {
  storm_of(
    [mm],
    [section(0, 200)],
    [
      report(29, 0),
      report(30, reach),
      report(29, 200, lane: southbound, plow: "8"),
      report(30, 0, lane: southbound, plow: "8"),
    ],
  )
}

test "the title counts patches and spots separately, and never overlooks a spot" {
  expect chart_of(plowed_to(100)).contains(" · 1 patch deeper than allowed<")
  expect chart_of(plowed_to(100), 100).contains(" · 1 patch and 0 short spots deeper than allowed<")
  expect chart_of(plowed_to(100, 60), 101)
    .contains(" · 4 patches and 1 short spot deeper than allowed<")
  expect chart_of(plowed_to(200), 101).contains(" · no road was deeper than allowed<")

  only_spots = chart_of(plowed_to(100), 101)
  expect only_spots.contains(" · 0 patches and 1 short spot deeper than allowed<")
  expect not only_spots.contains("no road")
}

test "the spots are the last list, which is left out if it's empty" {
  expect not chart_of(plowed_to(100), 100).contains("Short spots")

  // The spot is far larger than any patch, and there are more patches than fit on top.
  var storm = plowed_to(100, 51)
  storm.routes[0].sections.extend([section(300, 301), section(400, 401)])
  tags = tags_of(chart_of(storm, 101))
  expect tags.filter(tag => tag.has_class("heading")).map(tag => tag.text).last_items(2)
    == ["The other patches", "Short spots"]
  expect tags.last_where(tag => tag.has_class("score"))?.number("width") == 138
}

test "the footnote gives the length, and without one the chart has no trace of spots" {
  expect chart_of(plowed_to(200), 250).contains("A short spot is where less than 0.25 mi of")
  expect chart_of(plowed_to(200), 250).contains(".spot \{")
  expect not chart_of(plowed_to(100)).lower_ascii().contains("spot")
}

test "each hour with snow gets a bar above each direction" {
  svg = chart_of(storm_of([20, 0, 10], [section(0, 100)], []))
  expect svg.count("class='snow'") == 4
  expect svg.contains("<rect class='snow' x='369.00' y='-14' width='162.00' height='14'/>")
  expect svg.contains("30 mm in all")
}

test "the five worst patches are listed above the routes, and the rest below" {
  sections = List.filled_by(4, i => section(i * 1000, (i + 1) * 1000, priority: 4 - i))
  svg = chart_of(storm_of([60], sections, []))
  (above, some(below)) = svg.cut_text("Snowfall each hour") else panic("there's a snowfall heading")
  expect above.count("No known pass at") == 5 and below.count("No known pass at") == 3
  expect above.cut_text("No known pass at").0.contains("CR 1 northbound, mile 3-4")
  expect below.contains("CR 1 southbound, mile 0-1")

  // Each rank is in the table and on a panel.
  for rank in 1..=8 { expect svg.count("<title>Patch {rank}</title>") == 1 }
  expect svg.count("class='badge'") == 16
}

test "a storm of nine days is labeled and ruled at its midnights" {
  var storm = storm_of(List.filled(9 * 24, 0), [section(0, 100)], [])
  storm.start = stamp_of("2027-01-08 12:00")
  svg = chart_of(storm)

  // A day is 60 pixels wide, and the first panel begins at 80.
  for day, name in ["Sat 9", "Sun 10", "Mon 11"] {
    expect svg.contains("x='{110 + 60 * day}' y='207'>{name}</text>")
  }

  grid: List<Text> = List.filled_by(9, day => "M{300 + 600 * day} 0v1200")
  expect svg.count("<path class='grid' d='{grid.join("")}'/>") == 2
}

test "the title gives the UTC offset that the times are shown at" {
  var storm = storm_of([0], [section(0, 100)], [])
  storm.start = stamp_of("2027-01-08 23:00-06:00")
  expect chart_of(storm).contains("Fri 8 Jan 2027, 23:00 to Sat 9 Jan 2027, 00:00 (UTC-06:00)")
}

test "a skipped report isn't drawn or counted, and the reports around it aren't joined" {
  (minute, first, second) = (each(32, 50), each(Blade.all), each(Blade.all))
  skipped = skipped_report("7", ExactTime { second: 31 * 60 }, 1)
  reports = [report(30, 0, first), skipped, report(minute, 200, second)]
  storm = Storm { ..storm_of([60], [section(0, 200)], reports), other_routes: ["Yard"] }
  unplowed = chart_of(storm_of([60], [section(0, 200)], []))
  expect chart_of(storm) == unplowed.replace(" · 0 plow reports", " · 2 plow reports")
}
