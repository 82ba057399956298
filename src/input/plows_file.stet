// Reads the plows' reports.
import ../reports { Blade, Report, skipped_report }
import ../stamp { Stamp }
import ../storm { Route, opposite }
import ../units { Lane }
import ./rows { Invalid, Row, each_row }

// These become the storm's fields. The other routes are in the order of their first rows.
pub data Plows { reports: List<Report>, other_routes: List<Text> }

pub fn read_plows(text: Str, start: Stamp, routes: [Route], skip_other_routes: Bool) -> Plows {
  // No report is skipped unasked, or without its route on the list, which has no charted route.
  claim if succeeds {
    (skip_other_routes or result.other_routes.is_empty())
      and result.reports.all(report => report.lane.route < routes.size + result.other_routes.size)
      and routes.all(route => not result.other_routes.has(route.name))
  }

  var reports = List<Report>(), others = Map<Text, ()>()
  each_row(text, ["time", "plow", "route", "milepost", "direction", "blade"], row => {
    // The claim holds for the rows so far.
    invariant skip_other_routes or others.is_empty()
    invariant reports.all(report => report.lane.route < routes.size + others.size)
    invariant routes.all(route => not others.has(route.name))

    time = row.time_between(start, row.stamp("time"))
    plow = row.name("plow")
    name = row.cell("route")
    if routes.find_where(each => each.name == name) is some(route) {
      reports.push(Report {
        time,
        plow,
        lane: read_lane(row, routes, route),
        milepost: row.milepost("milepost"),
        blade: row.parse("blade", "up or down", cell => Blade.from_name(cell.lower_ascii())),
      })
    } else if skip_other_routes {
      route = routes.size + others.position_or_insert(name, ())
      reports.push(skipped_report(plow, time, route))
    } else {
      fail unknown_route(row, name)
    }
  })

  Plows { reports, other_routes: others.keys() }
}

fn unknown_route(row: Row, name: Str) -> Invalid {
  hint = "(use --skip-other-routes to skip such reports)"
  if name.is_empty() { return row.invalid("route must be a name, not \"\" {hint}") }
  row.invalid("the roads have no route named {name} {hint}")
}

fn read_lane(row: Row, routes: [Route], route: Size) -> Lane {
  (name, heading) = (routes[route].name[..], routes[route].heading)
  compass = row.compass("direction")
  if compass == heading { return Lane { route, direction: :rising } }
  if compass == opposite(heading) { return Lane { route, direction: :falling } }
  fail row.invalid("{name} runs {heading.name} and {opposite(heading).name}, not {compass.name}")
}
