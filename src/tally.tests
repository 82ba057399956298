import ./fixtures { report_at, section, storm_of }
import ./reports { skipped_report }
import ./units { ExactTime }

test "the storm's first and last instants are in its hours, and a skipped report isn't counted" {
  log = [
    report_at(-1, 0, nanos: 999_999_999),
    report_at(0, 0),
    report_at(3600, 0),
    report_at(3600, 0, nanos: 1),
    skipped_report("7", ExactTime { second: each(60, 7200) }, 1),
  ]
  storm = Storm { ..storm_of([10], [section(0, 100)], log), other_routes: ["Yard"] }
  expect tally_of(storm, log) == Tally { reports: 4, strays: 2 }
}
