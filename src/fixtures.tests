// Helpers that the tests share. Their mileposts are in thousandths of a mile.
import ./chart/page { draw_chart }
import ./history { reconstruct }
import ./patches { ranking_of }
import ./reports { Blade, GapLimits, Report }
import ./snowfall { HourlyMm, Snowfall }
import ./spots { SpotLength }
import ./stamp { Stamp }
import ./storm { District, Priority, Route, Section, Storm }
import ./units { ExactTime, Lane, Milepost, Nanos, Second, Span }

pub const northbound = Lane { route: 0, direction: :rising }
pub const southbound = Lane { route: 0, direction: :falling }
pub const usual_limits = GapLimits { seconds: 600, distance: 5000, mph: 80 }

pub fn report(
  minute: Int,
  milepost: Milepost,
  blade: Blade = :down,
  lane: Lane = northbound,
  plow: Str = "7",
) -> Report {
  report_at(minute * 60, milepost, blade, lane, plow)
}

// The same, for a report that isn't on a whole minute.
pub fn report_at(
  second: Second,
  milepost: Milepost,
  blade: Blade = :down,
  lane: Lane = northbound,
  plow: Str = "7",
  nanos: Nanos = 0,
) -> Report {
  Report { plow, time: ExactTime { second, nanos }, lane, milepost, blade }
}

pub fn shifted(time: ExactTime, seconds: Int) -> ExactTime {
  ExactTime { ..time, second: time.second + seconds }
}

// The two reports of a northbound pass that takes a minute, and ends at `second`.
pub fn pass_ending(second: Second, from: Milepost, to: Milepost, plow: Str = "7") -> List<Report> {
  [report_at(second - 60, from, plow: plow), report_at(second, to, plow: plow)]
}

pub fn section(
  low: Milepost,
  high: Milepost,
  priority: Priority = 1,
  allowed_mm: Int = 25,
) -> Section {
  Section { span: Span { low, high }, district: 0, priority, allowed_mm }
}

pub fn stamp_of(text: Str) -> Stamp { Stamp.parse(text) else panic("a test's time is valid") }

// A storm over one district, which has one route.
pub fn storm_of(hourly: [HourlyMm], sections: [Section], reports: [Report]) -> Storm {
  Storm {
    start: stamp_of("2027-01-08 00:00"),
    hours: hourly.size,
    districts: [District { name: "Valley", snowfall: Snowfall(hourly) }],
    routes: [Route { name: "CR 1", heading: :north, sections }],
    reports,
  }
}

pub fn chart_of(
  storm: Storm,
  spot_length: SpotLength? = none,
  limits: GapLimits = usual_limits,
) -> Text {
  reconstruction = reconstruct(storm, limits)
  draw_chart(storm, limits, reconstruction, ranking_of(storm, reconstruction.lanes, spot_length))
}
