// Helpers that the tests share. Their times are in minutes, and their mileposts in thousandths.
import ./reports { Blade, GapLimits, Report }
import ./snowfall { HourlyMm, Snowfall }
import ./stamp { Stamp }
import ./storm { District, Priority, Route, Section, Storm }
import ./units { Lane, Milepost, Span }

pub const northbound = Lane { route: 0, direction: :rising }
pub const southbound = Lane { route: 0, direction: :falling }
pub const usual_limits = GapLimits { seconds: 600, distance: 5000, mph: 80 }

pub fn report(
  minute: Int,
  milepost: Milepost,
  blade: Blade = :down,
  lane: Lane = northbound,
  plow: Str = "7",
) -> Report {
  Report { plow, time: minute * 60, lane, milepost, blade }
}

pub fn section(
  low: Milepost,
  high: Milepost,
  priority: Priority = 1,
  allowed_mm: Int = 25,
) -> Section {
  Section { span: Span { low, high }, district: 0, priority, allowed_mm }
}

pub fn stamp_of(text: Str) -> Stamp { Stamp.parse(text) else panic("a test's time is valid") }

// A storm over one district, which has one route.
pub fn storm_of(hourly: [HourlyMm], sections: [Section], reports: [Report]) -> Storm {
  Storm {
    start: stamp_of("2027-01-08 00:00"),
    hours: hourly.size,
    districts: [District { name: "Valley", snowfall: Snowfall(hourly) }],
    routes: [Route { name: "CR 1", heading: :north, sections }],
    reports,
  }
}
