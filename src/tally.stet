// Counts the reports, for the chart's title and the note about the snowfall's hours.
import ./reports { Report }
import ./storm { Storm }

// How many reports count, and how many of those are outside the storm's hours.
pub data Tally { reports: Int = 0, strays: Int = 0 }

// The log has no repeats. It still has the skipped reports, which don't count.
pub fn tally_of(storm: Storm, log: [Report]) -> Tally {
  var tally = Tally {}
  for report in log {
    if storm.is_skipped(report) { continue }
    tally.reports += 1
    if not storm.includes(report.time) { tally.strays += 1 }
  }

  tally
}
