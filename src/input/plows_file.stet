// Reads the plows' reports.
import ../reports { Blade, Report }
import ../stamp { Stamp }
import ../storm { Route, opposite }
import ../units { Lane }
import ./rows { Row, each_row }

pub fn read_plows(text: Str, start: Stamp, routes: [Route]) -> List<Report> {
  var reports = List<Report>()
  each_row(text, ["time", "plow", "route", "milepost", "direction", "blade"], row => {
    stamp = row.stamp("time")
    reports.push(Report {
      time: row.seconds_between(start, stamp),
      nanos: stamp.nanos,
      plow: row.name("plow"),
      lane: read_lane(row, routes),
      milepost: row.milepost("milepost"),
      blade: row.parse("blade", "up or down", cell => Blade.from_name(cell.lower_ascii())),
    })
  })

  reports
}

fn read_lane(row: Row, routes: [Route]) -> Lane {
  name = row.name("route")
  route = routes.find_where(each => each.name == name)
    else fail row.invalid("the roads have no route named {name}")
  heading = routes[route].heading
  compass = row.compass("direction")
  if compass == heading { return Lane { route, direction: :rising } }
  if compass == opposite(heading) { return Lane { route, direction: :falling } }
  fail row.invalid("{name} runs {heading.name} and {opposite(heading).name}, not {compass.name}")
}
