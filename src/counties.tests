// Draws small counties and their storms, for the tests that compare the program with a model.
import random
import ./fixtures { shifted, stamp_of }
import ./reports { GapLimits, Report, skipped_report }
import ./snowfall { HourlyMm, Snowfall }
import ./spots { SpotLength }
import ./storm { Compass, District, Route, Section, Storm }
import ./units { ExactTime, Lane, Span }

pub type Seed = Int where 0 <= it <= 1_000_000

// Each of these is met exactly by some of the steps that the plows take.
pub const tight_limits = GapLimits { seconds: 300, distance: 200, mph: 80 }

// Plows stay below this milepost, which is past the end of most routes.
const farthest = 450

fn pick(edit rng: random.Rng, choices: [Int]) -> Int { choices[rng.below(choices.size)] }

// The storm begins at 23:00 on Thursday 7 January 2027, so most cross midnight.
pub fn drawn_storm(seed: Seed) -> Storm {
  var rng = random.new(seed)
  hours = pick(edit rng, [1, 2, 2, 3])
  var districts = List<District>(), routes = List<Route>(), reports = List<Report>()
  for index in 0..rng.between(1, 3) {
    hourly = List.filled_by(hours, _ => drawn_mm(edit rng))
    districts.push(District { name: "District {index}", snowfall: Snowfall(hourly) })
  }

  for index in 0..rng.between(1, 3) {
    heading = Compass.all[rng.below(4)]
    routes.push(Route {
      name: "CR {index}",
      heading,
      sections: drawn_sections(edit rng, districts.size),
    })
  }

  // One name begins another, and their order as text isn't their order as numbers.
  for plow in ["2", "10", "1"].first_items(pick(edit rng, [0, 1, 2, 2, 3, 3, 3, 3])) {
    reports.append(wander(edit rng, plow, routes.size, hours * 3600, has_fractions: seed % 3 == 1))
  }

  rng.shuffle(edit reports)
  var storm = Storm { start: stamp_of("2027-01-07 23:00"), hours, districts, routes, reports }
  if rng.below(2) == 0 { add_detours(edit rng, edit storm) }
  storm
}

// Adds reports from other routes, at about the time of a plow's others, and often at just that
// time.
fn add_detours(edit rng: random.Rng, edit storm: Storm) {
  var rows = List<Report>()
  for report in storm.reports {
    at = rows.size
    rows.push(report)
    while rng.below(8) == 0 {
      name = ["Yard", "", "cr 0"][rng.below(3)]
      storm.other_routes.push_unique(name)
      other = storm.other_routes.find(name) else panic("it was just added")
      time = shifted(report.time, pick(edit rng, [-20, -1, 0, 0, 0, 1, 20]))
      rows.push(skipped_report(report.plow, time, storm.routes.size + other))
    }

    rows.swap(at, rng.between(at, min(at + 1, rows.size - 1)))
  }

  storm.reports = rows
}

// A drawn storm whose plows were at work well before its one hour of snow, and well after it.
pub fn drawn_flurry(seed: Seed) -> Storm {
  storm = drawn_storm(seed)
  Storm {
    ..storm,
    hours: 1,
    districts: storm.districts.map(district => District {
      ..district,
      snowfall: Snowfall([district.snowfall.hourly[0]]),
    }),
    reports: storm.reports.map(report => Report {
      ..report,
      time: shifted(report.time, -(storm.hours - 1) * 1800),
    }),
  }
}

// Many of these are just the length of some shared roads, or just above it.
pub fn drawn_spot_length(seed: Seed) -> SpotLength {
  [2, 50, 51, 100, 101, 150, 200, 201, 300, 450, 2000][seed % 11]
}

// For trying a storm without spots, and then with them.
pub fn spot_lengths(seed: Seed) -> List<SpotLength?> { [none, drawn_spot_length(seed)] }

fn drawn_mm(edit rng: random.Rng) -> HourlyMm {
  rng.between(0, pick(edit rng, [0, 1, 40, 40, 40, 40, 150, 1000]))
}

// Most sections touch the one before, and many share its priority.
fn drawn_sections(edit rng: random.Rng, districts: Int) -> List<Section> {
  var sections = List<Section>(), low = pick(edit rng, [0, 0, 50, 113])
  for _ in 0..rng.between(1, 3) {
    high = low + pick(edit rng, [1, 50, 100, 137, 150, 200, 400])
    sections.push(Section {
      span: Span { low, high },
      district: rng.below(districts),
      priority: pick(edit rng, [1, 1, 1, 2, 3]),
      allowed_mm: rng.between(0, pick(edit rng, [0, 5, 15, 40])),
    })

    low = high + pick(edit rng, [0, 0, 0, 50])
  }

  sections
}

// A plow that mostly drives forward with its blade down, so that passes are common.
fn wander(
  edit rng: random.Rng,
  plow: Str,
  routes: Int,
  storm_end: Int,
  has_fractions: Bool,
) -> List<Report> {
  var log = List<Report>(), time = ExactTime { second: rng.below(1200) - 600 }
  var milepost = 50 * rng.below(9), is_up = false
  var lane = Lane { route: rng.below(routes), direction: :rising }
  while time.second < storm_end + 300 {
    time.second += pick(edit rng, [0, 1, 9, 45, 170, 300, 300, 301, 700])

    // These put many steps just past a limit, or just within it.
    if has_fractions and rng.below(2) == 0 {
      time.nanos = pick(edit rng, [0, 1, 700_000_000, 999_999_999])
    }

    is_rising = lane.direction == :rising
    if rng.below(8) == 0 or milepost == (if is_rising { farthest } else { 0 }) {
      lane = lane.reversed()
    } else {
      step = pick(edit rng, [-50, 0, 37, 50, 50, 100, 150, 200, 201, 250])
      milepost = (if is_rising { milepost + step } else { milepost - step }).clamp(0, farthest)
    }

    if rng.below(10) == 0 { lane.route = rng.below(routes) }
    is_up = rng.below(if is_up { 2 } else { 8 }) == 0
    report = Report { plow, time, lane, milepost, blade: if is_up { :up } else { :down } }
    log.push(report)

    // Some rows are there again, and a few of those disagree about the blade.
    while rng.below(6) == 0 {
      log.push(Report { ..report, blade: if rng.below(3) == 0 { :up } else { report.blade } })
    }
  }

  log
}
