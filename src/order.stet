// Finds what each plow sent, and in what order, however the rows are ordered or repeated.
import ./reports { GapLimits, Report, instant }
import ./units { ExactTime, Lane }

// Whether one plow sent both reports, and they show that `first` came first: it has the earlier
// time, or the same time and a place further back in the same lane.
pub spec fn comes_before(first: Report, second: Report) -> Bool {
  first.plow == second.plow
    and if first.time == second.time {
      first.lane == second.lane and match first.lane.direction {
        :rising => first.milepost < second.milepost
        :falling => first.milepost > second.milepost
      }
    } else {
      instant(first) < instant(second)
    }
}

// Whether each plow's reports are together, and none is after one that it came before.
pub spec fn is_in_travel_order(log: [Report]) -> Bool {
  every i in 0..log.size {
    every j in i..log.size {
      log[i].plow <= log[j].plow and not comes_before(log[j], log[i])
    }
  }
}

pub spec fn has_no_repeats(log: [Report]) -> Bool {
  every i in 1..log.size { log[i - 1] != log[i] }
}

// The reports that count, in order. One that says the same as the one just before it doesn't.
pub fn log_of(reports: [Report], limits: GapLimits) -> List<Report> {
  claim is_in_travel_order(result) and has_no_repeats(result)
  claim every report in reports { result.has(report) }
  claim every report in result { reports.has(report) }
  claim result == in_travel_order(reports, limits).deduped()

  var log = in_travel_order(reports, limits)
  log.dedup()
  log
}

fn in_travel_order(reports: [Report], limits: GapLimits) -> List<Report> {
  claim is_permutation(result, reports)
  claim is_in_travel_order(result)

  // Only the file can say which of two reports from one time and place came first.
  claim keeps_ties(result, reports, (a, b) => time_and_place(a) < time_and_place(b))

  turns = find_turns(reports, limits)
  reports.sorted_by(report => (sent(report), turns.place_of(report), progress(report)))
}

spec fn time_and_place(report: Report) -> (Str, ExactTime, Int, Bool, Int) {
  lane = report.lane
  (report.plow[..], report.time, lane.route, lane.direction == :rising, report.milepost)
}

// Who sent a report, and when.
fn sent(report: Report) -> (Str, ExactTime) { (report.plow[..], report.time) }

// This grows as a plow drives along its lane.
fn progress(report: Report) -> Int {
  if report.lane.direction == :rising { report.milepost } else { -report.milepost }
}

// For each time at which a plow reported from several lanes, those lanes in the order it drove
// them.
type Turns { lanes: Map<(Text, ExactTime), List<Lane>> }

fn Turns.place_of(self, report: Report) -> Int {
  lanes = @lanes.get((report.plow, report.time)) else return 0
  lanes.find(report.lane) else panic("a turn has all of its reports' lanes")
}

// The lane that the plow was already in comes first, and the others are in the file's order.
fn find_turns(reports: [Report], limits: GapLimits) -> Turns {
  var turns = Turns { lanes: Map() }, latest: Report? = none
  log = reports.sorted_by(report => sent(report))
  for tied in log.chunks_by(report => sent(report)) {
    first = tied[0]
    var lanes = List<Lane>()
    for report in tied { lanes.push_unique(report.lane) }
    if lanes.size > 1 {
      if latest is some(last) and tells_lane(last, first, limits) {
        lanes.sort_by(lane => lane != last.lane)
      }

      turns.lanes[(first.plow, first.time)] = lanes
    }

    latest = Report { ..first, lane: lanes[lanes.size - 1] }
  }

  turns
}

// Whether `last` says which lane a plow was in when it sent `next`. One from before the storm
// doesn't once it's too old to be joined, or another day's passes could change the storm's.
fn tells_lane(last: Report, next: Report, limits: GapLimits) -> Bool {
  is_stale = last.time.is_before_storm() and limits.is_too_late(last, next)
  last.plow == next.plow and not is_stale
}
