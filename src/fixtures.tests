// Helpers that the tests share. Their times are in minutes, and their mileposts in thousandths.
import ./reports { Blade, GapLimits, Report }
import ./units { Lane, Milepost }

pub const northbound = Lane { route: 0, direction: :rising }
pub const southbound = Lane { route: 0, direction: :falling }
pub const usual_limits = GapLimits { seconds: 600, distance: 5000, mph: 80 }

pub fn report(
  minute: Int,
  milepost: Milepost,
  blade: Blade = :down,
  lane: Lane = northbound,
  plow: Str = "7",
) -> Report {
  Report { plow, time: minute * 60, lane, milepost, blade }
}
