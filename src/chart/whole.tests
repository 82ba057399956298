// Reads whole charts of drawn storms as a dispatcher would, and compares them with the model.
import ../causes { explain }
import ../counties { Seed, drawn_spot_length, drawn_storm, spot_lengths, tight_limits }
import ../fixtures { chart_of }
import ../history { reconstruct }
import ../patches { ranking_of }
import ../replay {
  Buried, Leg, Replay, date_and_time, heading_of, legs_shown, mile, mile_hours, replay,
  weekday_and_time,
}
import ../snowfall { Snowfall }
import ../spots { SpotLength }
import ../storm { District, Storm }
import ../units { Direction, Lane, Miles, Span }
import ./svg_reader { Line, Tag, bands_of, filled_at, lines_of }

fn read_chart(storm: Storm, spot_length: SpotLength? = none) -> List<List<Tag>> {
  svg = chart_of(storm, spot_length, tight_limits)
  expect svg.contains("path \{ fill-rule: evenodd }")
  bands_of(svg)
}

fn band_titled(bands: [List<Tag>], title: Str) -> List<Tag> {
  [band] = bands.filter(tags => tags[0].text == title) else panic("one band is titled {title}")
  band
}

// `left` and `top` are in pixels. What's inside is in tenths of one, as are `width` and `height`.
data Panel {
  lane: Lane,
  road: Span,
  seconds: Int,
  left: Int,
  top: Int,
  width: Int,
  height: Int,
  tags: List<Tag>,
}

fn Panel.x(self, time: Int) -> Int { time * @width / @seconds }
fn Panel.y(self, milepost: Int) -> Int { (@road.high - milepost) * @height / @road.length() }

// A column is about two seconds wide, and shows the last second that's in it.
fn Panel.time_at(self, x: Int) -> Int { ((x + 1) * @seconds).ceil_div(@width) - 1 }

// Finds each lane's panel by its route's name, and the direction that's written above it.
fn panels_of(storm: Storm, bands: [List<Tag>]) -> List<Panel> {
  var panels = List<Panel>()
  for index, route in storm.routes {
    band = band_titled(bands, route.name)
    road = Span {
      low: route.sections[0].span.low,
      high: route.sections[route.sections.size - 1].span.high,
    }

    for direction in Direction.all {
      lane = Lane { route: index, direction }
      label =
        band.first_where(tag => tag.text == heading_of(storm, lane)) else panic("it's labeled")
      at = band.find_where(tag => tag.name == "svg" and tag.get("x") == label.get("x"))
        else panic("a panel is below its label")
      size = band[at..].find_where(tag => tag.name == "/svg") else panic("a panel ends")
      expect band[at + 1].get("transform") == "scale(.1)"
      panels.push(Panel {
        lane,
        road,
        seconds: storm.hours * 3600,
        left: band[at].number("x"),
        top: band[at].number("y"),
        width: band[at].number("width") * 10,
        height: band[at].number("height") * 10,
        tags: band[at..at + size],
      })
    }
  }

  panels
}

// Each color in the legend from left to right, after the depth that's written at its left edge.
fn legend_of(bands: [List<Tag>]) -> List<(Int, Text)> {
  band = band_titled(bands, "Depth in mm")
  swatches = band.filter(tag => tag.name == "rect").sorted_by(tag => tag.number("x"))
  swatches.map(swatch => {
    label = band.first_where(tag => tag.name == "text" and tag.get("x") == swatch.get("x"))
    ((label?.text else "").to_int() else panic("a swatch has a depth"), swatch.get("fill"))
  })
}

// What the shapes leave in each column of row `y`, when each paints its number over the last.
fn Panel.paint(self, shapes: [(Int, Tag)], y: Int) -> List<Int?> {
  var row: List<Int?> = List.filled(@width, none)
  for (number, shape) in shapes {
    for (from, to) in filled_at(lines_of(shape.get("d")), y) {
      for x in from..to { row[x] = number }
    }
  }

  row
}

// Expects the shapes to show `wanted(strip, time)` all over the panel, and nothing between
// sections.
fn Panel.expect_picture(self, model: Replay, shapes: [(Int, Tag)], wanted: fn(Int, Int) -> Int?) {
  var edges = List<Int>()
  for index, strip in model.strips {
    if strip.lane != @lane { continue }
    edges.extend([@y(strip.low), @y(strip.high)])

    // A strip that's thinner than a tenth of a pixel may have no row of its own.
    if @y(strip.high) < @y(strip.low) {
      row = @paint(shapes, @y(strip.high))
      first_wrong = List.filled_by(@width, x => row[x] == wanted(index, @time_at(x))).find(false)
      expect first_wrong is none
    }

    if not model.strips.any(below => below.lane == @lane and below.high == strip.low) {
      expect @paint(shapes, @y(strip.low)).all(shown => shown is none)
    }
  }

  // The picture only changes at a strip's edge, so the rows above stand for all the others.
  for (_, shape) in shapes {
    for line in lines_of(shape.get("d")) {
      expect edges.has(line.y1) and (line.x1 == line.x2 or line.y1 == line.y2)
    }
  }
}

test "every point of every panel has the legend's color for its depth" (seed: Seed) {
  set_time_limit(120s)
  storm = drawn_storm(seed)
  (model, bands) = (replay(storm), read_chart(storm))
  legend = legend_of(bands)
  expect legend.map(swatch => swatch.0) == [0, 1, 10, 25, 50, 75, 100, 150, 200, 300]

  for panel in panels_of(storm, bands) {
    shapes = panel.tags.filter(tag => tag.name == "path" and tag.get("fill") != "").map(tag => {
      swatch =
        legend.first_where(each => each.1 == tag.get("fill")) else panic("it's in the legend")
      (swatch.0, tag)
    })

    panel.expect_picture(model, shapes, (strip, time) => {
      legend.last_where(swatch => swatch.0 <= model.strips[strip].depths[time])?.0
    })
  }
}

// Expects each of `ranked` to be outlined by the shape that has its rank, and nothing else to be.
fn Panel.expect_outlines(self, model: Replay, ranked: [Buried], shapes: [(Int, Tag)]) {
  var ranks: List<List<Int?>> = model.strips.map(strip => List.filled(strip.depths.size, none))
  for index, patch in ranked {
    for spell in patch.spells {
      for time in spell.start..spell.end { ranks[spell.strip][time] = index + 1 }
    }
  }

  expect shapes.size == ranked.count(patch => patch.lane == @lane)

  // An outline that strayed into another patch would be painted over in only one of these.
  @expect_picture(model, shapes, (strip, time) => ranks[strip][time])
  @expect_picture(model, shapes.reversed(), (strip, time) => ranks[strip][time])
}

// Each patch's rank and outline.
fn Panel.patch_shapes(self) -> List<(Int, Tag)> {
  var shapes = List<(Int, Tag)>()
  for at, tag in @tags {
    if not tag.has_class("patch") { continue }
    rank = @tags[at + 1].text.trim_prefix("Patch ").to_int() else panic("it has a title")
    shapes.push((rank, tag))
  }

  shapes
}

test "each patch is outlined under its rank, just where the road was too deep" (seed: Seed) {
  set_time_limit(120s)
  storm = drawn_storm(seed)
  for spot_length in spot_lengths(seed) {
    model = replay(storm, spot_length)
    for panel in panels_of(storm, read_chart(storm, spot_length)) {
      panel.expect_outlines(model, model.patches, panel.patch_shapes())
    }
  }
}

test "each spot is outlined in its own line, and no shade or track changes" (seed: Seed) {
  set_time_limit(120s)
  storm = drawn_storm(seed)
  model = replay(storm, drawn_spot_length(seed))
  without_spots = panels_of(storm, read_chart(storm))
  for index, panel in panels_of(storm, read_chart(storm, drawn_spot_length(seed))) {
    // They have no numbers, but are drawn worst first.
    var shapes = List<(Int, Tag)>()
    for tag in panel.tags {
      if tag.has_class("spot") { shapes.push((shapes.size + 1, tag)) }
    }

    panel.expect_outlines(model, model.spots.filter(spot => spot.lane == panel.lane), shapes)
    expect panel.track("casing") == panel.track("spot")
    expect panel.shades_and_tracks() == without_spots[index].shades_and_tracks()
  }
}

fn Panel.shades_and_tracks(self) -> List<Tag> {
  @tags.filter(
    tag => tag.name is "path" | "circle"
      and not ["patch", "spot", "casing"].any(class => tag.has_class(class))
  )
}

fn Panel.line_of(self, leg: Leg) -> Line {
  Line {
    x1: @x(leg.from.time.second),
    y1: @y(leg.from.milepost),
    x2: @x(leg.to.time.second),
    y2: @y(leg.to.milepost),
  }
}

fn Panel.track(self, class: Str) -> List<Line> {
  @tags.filter(tag => tag.has_class(class)).flat_map(tag => lines_of(tag.get("d")))
}

fn in_order(lines: [Line]) -> List<Line> {
  lines.sorted_by(line => (line.x1, line.y1, line.x2, line.y2))
}

// The class of the line that the legend has just before this label.
fn class_called(label: Str, bands: [List<Tag>]) -> Text? {
  band = band_titled(bands, "Depth in mm")
  x = (try band.first_where(tag => tag.text == label)).number("x") * 10
  band
    .last_where(tag => tag.name == "path" and x - 100 < lines_of(tag.get("d"))[0].x2 < x)
    ?.get("class")
}

test "each leg has the legend's line for what its reports say, and a gap only dots" (seed: Seed) {
  set_time_limit(120s)
  storm = drawn_storm(seed)
  (all_legs, bands) = (replay(storm).legs, read_chart(storm))
  for panel in panels_of(storm, bands) {
    legs = legs_shown(all_legs, panel.lane, storm)
    for (label, ends_up) in [("Blade down", 0), ("Blade up", 2), ("Blade moved", 1)] {
      wanted = legs.filter(
        leg => not leg.is_too_long()
          and [leg.from.blade, leg.to.blade].count(blade => blade == :up) == ends_up
      )
      class = class_called(label, bands) else panic("the legend has {label}")
      expect in_order(panel.track(class)) == in_order(wanted.map(leg => panel.line_of(leg)))
    }

    expect panel.track("rim") == panel.track("moved")

    gaps = legs.filter(leg => leg.is_too_long()).map(leg => panel.line_of(leg))
    dots = gaps.flat_map(line => [(line.x1, line.y1), (line.x2, line.y2)])
    circles = panel.tags.filter(tag => tag.has_class("gap"))
    expect circles.map(tag => (tag.number("cx"), tag.number("cy"))).sorted() == dots.sorted()
  }
}

// A label's baseline is 4 pixels below its middle.
fn middle_of(label: Tag) -> Int { label.number("y") - 4 }

test "each hour, milepost and section is labeled where the panels have it" (seed: Seed) {
  set_time_limit(120s)
  storm = drawn_storm(seed)
  bands = read_chart(storm)
  for panel in panels_of(storm, bands) {
    route = storm.routes[panel.lane.route]
    band = band_titled(bands, route.name)
    for hour in 0..=storm.hours {
      x = panel.left + panel.x(hour * 3600) / 10
      label = band.first_where(tag => tag.has_class("tick") and tag.get("x") == "{x}")
      expect label?.text == date_and_time(hour * 3600)[11..16]
    }

    miles = band.filter(tag => tag.has_class("end") and tag.text != "mile")
    expect miles.size >= 2
    for label in miles {
      milepost = (Miles.read(label.text) else panic("it's a milepost")).units
      expect panel.road.low <= milepost <= panel.road.high
      expect middle_of(label) == panel.top + panel.y(milepost) / 10
    }

    var brackets = List<(Int, Text)>()
    for at, tag in band {
      if tag.has_class("bracket") { brackets.push((tag.number("y") - 1, band[at + 1].text)) }
    }

    expect brackets == route.sections.map(
      section => (
        panel.top + panel.y(section.span.high) / 10,
        "{storm.districts[section.district].name}: priority {section.priority}, {section.allowed_mm} mm allowed",
      )
    )
  }
}

// Whether this pixel's corner is on shaded road, and not in or on any outline but this patch's.
fn Panel.is_free_for(self, rank: Int, x: Int, y: Int) -> Bool {
  road = @tags.filter(tag => tag.name == "path" and tag.get("fill") != "").map(tag => (0, tag))
  spots = @tags.filter(tag => tag.has_class("spot")).map(tag => (0, tag))
  others = @patch_shapes().filter(shape => shape.0 != rank) + spots
  [y * 10 - 1, y * 10].all(
    row => @paint(road, row)[x * 10] is not none
      and @paint(others, row)[x * 10 - 1..=x * 10].all(shown => shown is none)
  )
}

test "no number is centered on another patch, on a spot or off the road" (seed: Seed) {
  set_time_limit(120s)
  drawn = drawn_storm(seed)

  // Dry hours afterward make the patches narrow.
  dry_hours = [0, 6, 45][seed % 7 % 3]
  storm = Storm {
    ..drawn,
    hours: drawn.hours + dry_hours,
    districts: drawn.districts.map(district => District {
      ..district,
      snowfall: Snowfall(district.snowfall.hourly + List.filled(dry_hours, 0)),
    }),
  }

  for spot_length in spot_lengths(seed) {
    for panel in panels_of(storm, read_chart(storm, spot_length)) {
      for badge in panel.tags.filter(tag => tag.name == "text") {
        rank = badge.text.to_int() else panic("a badge has a rank")
        expect panel.is_free_for(rank, badge.number("x"), middle_of(badge))
      }
    }
  }
}

// In pixels, the middle of the spell that has half of the patch on each side, moved into the panel.
fn Panel.center_of(self, model: Replay, patch: Buried, reach: Int) -> (Int, Int) {
  var area = 0
  for spell in patch.spells.sorted_by(spell => (spell.strip, spell.start)) {
    strip = model.strips[spell.strip]
    area += (strip.high - strip.low) * (spell.end - spell.start)
    if 2 * area < patch.area { continue }
    (x, y) =
      ((@x(spell.start) / 10 + @x(spell.end) / 10) / 2, (@y(strip.low) + @y(strip.high)) / 20)
    return (x.clamp(reach, @width / 10 - reach), y.clamp(12, @height / 10 - 12))
  }

  panic("a patch has a spell")
}

fn expect_numbers_by_their_patches(seed: Seed) {
  storm = drawn_storm(seed)
  for spot_length in spot_lengths(seed) {
    model = replay(storm, spot_length)
    for panel in panels_of(storm, read_chart(storm, spot_length)) {
      badges = panel.tags.filter(tag => tag.name == "text")
      worst = model.patches.find_where(patch => patch.lane == panel.lane)

      // Nothing covers the worst patch's number, so it's only left off if it has no place.
      if worst is some(index) and badges.first()?.text.to_int() != index + 1 {
        (x, y) = panel.center_of(model, model.patches[index], if index < 9 { 13 } else { 16 })
        expect not panel.is_free_for(index + 1, x, y)
      }

      // In pixels, a badge moves by at most its size to stay off a small patch and in the panel.
      for badge in badges {
        expect badge.has_class("rank")
        patch = model.patches[(badge.text.to_int() else panic("a badge has a rank")) - 1]
        (x, y) = (badge.number("x"), middle_of(badge))
        expect patch.lane == panel.lane and patch.spells.any(spell => {
          strip = model.strips[spell.strip]
          panel.x(spell.start) / 10 - 16 <= x <= panel.x(spell.end) / 10 + 16
            and panel.y(strip.high) / 10 - 12 <= y <= panel.y(strip.low) / 10 + 12
        })
      }
    }
  }
}

test "a patch's number is on it, or just beside it, and nothing else is numbered" (seed: Seed) {
  set_time_limit(120s)
  expect_numbers_by_their_patches(seed)
}

// Few drawn storms have such a patch.
test "a panel's worst patch may have no place for its number" {
  expect_numbers_by_their_patches(573_805)
}

// The cells of each row, in the lists whose headings end with `words`.
fn rows_listed(bands: [List<Tag>], words: Str) -> List<List<Text>> {
  bands
    .filter(band => band.any(tag => tag.has_class("heading") and tag.text.ends_with(words)))
    .flat_map(band => band.split_where(tag => tag.has_class("rule"))[1..].map(row => copy row))
    .map(row => row.filter(tag => tag.name == "text").map(tag => tag.text))
}

// The cells between a row's rank and its explanation.
fn figures_of(storm: Storm, model: Replay, patch: Buried) -> List<Text> {
  (low, high, start, end) = model.bounds(patch)
  until = if end == storm.end() { "the chart's end" } else { weekday_and_time(end) }
  worst = model.worst(patch)
  [
    "{storm.routes[patch.lane.route].name} {heading_of(storm, patch.lane)}, mile {mile(low)}-{mile(high)}",
    "{weekday_and_time(start)} to {until}",
    "{worst.depth} / {worst.allowed} mm",
    mile_hours(patch.area),
    "{patch.priority}",
    mile_hours(patch.area, patch.priority),
  ]
}

test "each patch and spot is listed with the model's figures and its own explanation" (seed: Seed) {
  set_time_limit(120s)
  storm = drawn_storm(seed)
  lanes = reconstruct(storm, tight_limits).lanes
  for spot_length in spot_lengths(seed) {
    (model, bands) = (replay(storm, spot_length), read_chart(storm, spot_length))
    ranking = ranking_of(storm, lanes, spot_length)
    for (words, prefix, ranked, wanted) in [
      (" patches", "", ranking.patches, model.patches),
      ("Short spots", "S", ranking.spots, model.spots),
    ] {
      rows = rows_listed(bands, words)
      expect rows.size == wanted.size
      for index, cells in rows {
        expect cells[0] == "{prefix}{index + 1}"
        expect cells[1..7] == figures_of(storm, model, wanted[index])
        expect cells[7..].join(" ") == explain(storm, lanes, ranked[index]).join(" ")
      }
    }
  }
}

test "each district's name is beside its own snowfall" (seed: Seed) {
  set_time_limit(120s)
  storm = drawn_storm(seed)
  var wanted: List<Text> = ["Snowfall each hour, in mm"]
  for district in storm.districts {
    hourly = district.snowfall.hourly
    bars: List<Text> = hourly.filter(mm => mm > 0).map(mm => "{mm}")
    wanted += bars + bars + [district.name, "{hourly.sum()} mm in all, peak {hourly.max() else 0}"]
  }

  band = band_titled(read_chart(storm), wanted[0])
  expect band.filter(tag => tag.name == "text").map(tag => tag.text).first_items(wanted.size)
    == wanted
}
