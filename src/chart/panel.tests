import ../fixtures { report, section, storm_of, usual_limits }
import ../history { reconstruct }
import ../patches { ranking_of }
import ../snowfall { HourlyMm }
import ./svg_reader { tags_of }

fn northbound_panel(storm: Storm) -> Text {
  lanes = reconstruct(storm, usual_limits).lanes
  frame = Frame { road: storm.routes[0].span(), storm_end: storm.end() }
  panel(storm, lanes[0], ranking_of(storm, lanes), frame, 0, 0).xml()
}

// The storm lasts an hour, so x is 1.5 times the seconds. y is 1200 at mile 0, and 0 at `length`.
fn hour_panel(log: [Report], length: Int = 100) -> Text {
  northbound_panel(storm_of([60], [section(0, length)], log))
}

test "a shade begins when its depth is reached, and an outline when the limit is passed" {
  svg = hour_panel([report(39, 0), report(40, 100)])
  expect svg.contains("<path fill='{Shade.light.color}' d='M2206 1200h1394v-1200h-1394z'/>")
  expect not svg.contains(Shade.moderate.color)
  expect svg.contains("<path class='patch' d='M2296 1200h1304v-1200h-1304z'")
  expect svg.count("class='patch'") == 1
  expect svg.contains("<path class='pass' d='M3510 1200l90 -1200'/>")
}

test "no line joins reports that are too far apart" {
  svg = hour_panel([report(10, 0), report(40, 100)])
  expect svg.contains("<path class='pass' d=''/><path class='raised' d=''/>")
  expect svg.count("class='gap'") == 2
}

test "reports that are too far apart get only dots, even if the blade moved" {
  svg = hour_panel([report(10, 0), report(40, 100, :up)])
  expect svg.contains("<path class='raised' d=''/>") and svg.contains("<path class='moved' d=''/>")
  expect svg.count("class='gap'") == 2
}

test "travel with the blade up isn't drawn as a pass" {
  expect hour_panel([report(39, 0, :up), report(40, 100, :up)])
    .contains("<path class='pass' d=''/><path class='raised' d='M3510 1200l90 -1200'/>")
}

test "the blade is drawn as up only between two reports that say so" {
  log = [report(0, 0), report(3, 1000, :up), report(6, 2000, :up), report(9, 3000)]
  svg = hour_panel(log, 3000)
  expect svg.contains("<path class='raised' d='M270 800l270 -400'/>")
  expect svg.contains("<path class='moved' d='M0 1200l270 -400M540 400l270 -400'/>")
  expect svg.contains("<path class='pass' d=''/>")
}

test "a narrow patch's number isn't drawn inside the patch before it" {
  log = [720, 780].flat_map(minute => [report(minute, 0), report(minute + 10, 5000)])
  hourly: List<HourlyMm> = List.filled_by(48, hour => if hour < 13 { 30 } else { 0 })
  storm = storm_of(hourly, [section(0, 5000, allowed_mm: 15)], log)
  svg = northbound_panel(storm)
  [second, third] = tags_of(svg).filter(tag => tag.name == "text") else panic("there are two")
  expect (second.text, third.text) == ("2", "3")

  // An hour is 11.25 pixels. Patch 2 ends by 12:10, and patch 3 by 13:10.
  expect 5 < second.number("x") < 135
  expect 137 < third.number("x") <= 148 + 13
}

test "a number is left off if it could only be on another patch, or between sections" {
  // The first section is too near the panel's edge for a number, and the next is or isn't beside
  // it.
  storm = storm_of([60], [section(0, 1, priority: 2), section(each(1, 50), 400, allowed_mm: 0)], [])
  svg = northbound_panel(storm)
  expect svg.count("class='patch'") == 2
  expect tags_of(svg).filter(tag => tag.name == "text").map(tag => tag.text) == ["1"]
}
