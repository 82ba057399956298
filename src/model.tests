// Compares the program with a slow model, which plays a generated storm second by second.
import random
import ./fixtures { section, storm_of }
import ./history { reconstruct }
import ./patches { ranked_patches }
import ./reports { GapLimits, Report }
import ./units { Direction, Lane }

const storm_seconds = 7200
const road_end = 400

type Mm = Int where 0 <= it <= 40
type Seed = Int where 0 <= it <= 1_000_000

// Two plows that mostly drive forward with their blades down, so that passes are common.
fn wandering_plows(seed: Seed) -> List<Report> {
  var rng = random.new(u64(seed)), log = List<Report>()
  for plow in ["a", "b"] {
    var time = rng.below(1200) - 600, milepost = 50 * rng.below(9), is_rising = true
    while time < storm_seconds + 300 {
      time += [0, 1, 45, 170, 300, 300, 301, 700][rng.below(8)]
      if rng.below(8) == 0 or milepost == (if is_rising { road_end } else { 0 }) {
        is_rising = not is_rising
      } else {
        step = [-50, 0, 50, 50, 100, 150, 200, 250][rng.below(8)]
        milepost = (if is_rising { milepost + step } else { milepost - step }).clamp(0, road_end)
      }

      lane = Lane { route: 0, direction: if is_rising { :rising } else { :falling } }
      log.push(Report {
        plow,
        time,
        lane,
        milepost,
        blade: if rng.below(8) == 0 { :up } else { :down },
      })
    }
  }

  log
}

// Whether the road from report `i - 1` to report `i` was plowed in this direction.
fn was_plowed(log: [Report], i: Int, direction: Direction) -> Bool {
  a = log.get(i - 1) else return false
  b = log.get(i) else return false
  gain = if direction == :rising { b.milepost - a.milepost } else { a.milepost - b.milepost }
  a.plow == b.plow
    and [a, b].all(report => report.blade == :down and report.lane.direction == direction)
    and 0 < gain <= 200
    and b.time - a.time <= 300
    and gain * 36 <= (b.time - a.time) * 800
}

// The depth at each second, on the road from `low` to `high`.
fn model_depths(
  hourly: [Mm],
  log: [Report],
  direction: Direction,
  low: Int,
  high: Int,
) -> List<Int> {
  exit = if direction == :rising { high } else { low }
  var cleared = List<Int>()
  for i in 1..log.size {
    (a, b) = (log[i - 1], log[i])
    reaches_exit = a.milepost < exit <= b.milepost or b.milepost <= exit < a.milepost
    if was_plowed(log, i, direction) and reaches_exit {
      var seconds = 0
      while seconds * (b.milepost - a.milepost).abs()
          < (b.time - a.time) * (exit - a.milepost).abs() {
        seconds += 1
      }

      cleared.push(a.time + seconds)
    }
  }

  // `falling` is in 3,600ths of a millimeter, and lands once it's more than a half.
  var depths = List<Int>(), depth = 0, falling = 0
  for time in 0..storm_seconds {
    if falling > 1800 { (depth, falling) = (depth + 1, falling - 3600) }
    if cleared.has(time) { depth = 0 }
    depths.push(depth)
    falling += hourly[time / 3600]
  }

  depths
}

// Erases each patch of `buried` by a flood fill, and returns their areas.
fn model_areas(take buried: List<List<Bool>>, cuts: [Int]) -> List<Int> {
  var areas = List<Int>()
  for first_row in 0..buried.size {
    while buried[first_row].find(true) is some(first_time) {
      var area = 0, pending: List<(Int, Int)> = [(first_row, first_time)]
      while pending.pop() is some((row, time)) {
        if buried.get(row)?.get(time) != true { continue }
        buried[row][time] = false
        area += cuts[row + 1] - cuts[row]
        pending.extend([(row - 1, time), (row + 1, time), (row, time - 1), (row, time + 1)])
      }

      areas.push(area)
    }
  }

  areas
}

test "depths and patches match the model" (hourly: [Mm; 2], allowed_mm: Mm, seed: Seed) {
  set_time_limit(120s)
  log = wandering_plows(seed)
  storm = storm_of(
    [hourly[0], hourly[1]],
    [section(0, road_end, allowed_mm: allowed_mm)],
    log.sorted_by(report => report.time),
  )
  lanes = reconstruct(storm, GapLimits { seconds: 300, distance: 200, mph: 80 })

  var areas = List<Int>()
  for index, direction in Direction.all {
    var cuts: List<Int> = [0, 100, 200, 300, 400]
    for i, report in log {
      if was_plowed(log, i, direction) != was_plowed(log, i + 1, direction) {
        cuts.push_unique(report.milepost)
      }
    }

    cuts.sort()
    expect lanes[index].stretches.map(stretch => Int(stretch.span.high)) == cuts[1..]

    var buried = List<List<Bool>>()
    for row, stretch in lanes[index].stretches {
      depths = model_depths(hourly, log, direction, cuts[row], cuts[row + 1])
      snowfall = storm.snowfall_on(stretch)
      expect List.filled_by(storm_seconds, time => stretch.depth_at(snowfall, time)) == depths
      buried.push(depths.map(depth => depth > allowed_mm))
    }

    areas += model_areas(buried, cuts)
  }

  expect ranked_patches(storm, lanes).map(patch => Int(patch.area)) == areas.sorted().reversed()
}
