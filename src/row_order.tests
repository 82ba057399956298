// Draws a plow's trip, logs it, and shuffles the rows. The passes have to be those of the trip.
import random
import ./counties { Seed, tight_limits }
import ./fixtures { northbound, section, stamp_of }
import ./input/plows_file { read_plows }
import ./order { log_of }
import ./passes { find_passes }
import ./replay { Leg, date_and_time, mile }
import ./reports { Report }
import ./storm { Route }
import ./units { ExactTime }

// How finely a plow's log tells the time.
table Precision | tick_micros: Int | gaps_micros: [Int] {
  minutes       | 60_000_000       | [10_000_000, 25_000_000, 70_000_000]
  seconds       | 1_000_000        | [200_000, 600_000, 30_000_000]
  fraction      | 1                | [1, 200_000, 600_000, 30_000_000]
}

// A report as it should be read, and its row.
data Logged { report: Report, row: Text }

// Within one tick the plow only drives on, or changes lanes once. A log can't tell more apart.
fn drawn_trip(edit rng: random.Rng, precision: Precision) -> List<Logged> {
  var trip = List<Logged>(), lane = northbound, milepost = 5000
  var micros = 0, next_micros = 0, may_change_lanes = false
  for _ in 0..30 {
    is_new_tick = next_micros / precision.tick_micros > micros / precision.tick_micros
    micros = next_micros
    may_change_lanes = may_change_lanes or is_new_tick
    if may_change_lanes and rng.below(4) == 0 {
      if rng.below(2) == 0 { lane = lane.reversed() } else { lane.route = 1 - lane.route }
      may_change_lanes = false
    } else {
      step = if is_new_tick and rng.below(4) == 0 { rng.between(-5, 0) } else { rng.between(1, 20) }
      milepost += if lane.direction == :rising { step } else { -step }
    }

    shown = micros - micros % precision.tick_micros
    report = Report {
      plow: "7",
      time: ExactTime { second: shown / 1_000_000, nanos: shown % 1_000_000 * 1000 },
      lane,
      milepost,
      blade: if rng.below(4) == 0 { :up } else { :down },
    }

    time = "{date_and_time(report.time.second)}.{(shown % 1_000_000).zero_pad(6)}"
    compass = if lane.direction == :rising { "north" } else { "south" }
    row = "{time},7,{lane.route},{mile(milepost)},{compass},{report.blade.name}\n"
    trip.push(Logged { report, row })
    next_micros += precision.gaps_micros[rng.below(precision.gaps_micros.size)]
  }

  trip
}

// Where and when each leg of plowing began and ended.
fn plowing_in(log: [Report]) -> List<(Int, Int, Int, Int)> {
  var legs = List<(Int, Int, Int, Int)>()
  for i in 1..log.size {
    (from, to) = (log[i - 1], log[i])
    if Leg { from, to }.plows(from.lane) {
      legs.push((from.milepost, from.time.second, to.milepost, to.time.second))
    }
  }

  legs
}

test "rows in any order give the passes that the plow drove" (seed: Seed, precision: Precision) {
  var rng = random.new(seed)
  trip = drawn_trip(edit rng, precision)
  var rows = trip.map(logged => logged.row)
  rng.shuffle(edit rows)

  routes: List<Route> =
    ["0", "1"].map(name => Route { name, heading: :north, sections: [section(0, 10_000)] })
  text = "time,plow,route,milepost,direction,blade\n{rows.join("")}"
  reports = read_plows(text, stamp_of("2027-01-07 23:00"), routes, false).reports
  passes = find_passes(log_of(reports, tight_limits), tight_limits)
  expect passes.flat_map(pass => plowing_in(pass.reports))
    == plowing_in(trip.map(logged => logged.report))
}
