// Reads the county's routes, which have a row for each section.
import ../storm { Compass, District, Priority, Route, Section }
import ../units { Span }
import ./rows { Invalid, Row, each_row }

const columns = ["route", "heading", "from_mile", "to_mile", "district", "priority", "allowed_mm"]

// Routes are in the order of their first rows.
pub fn read_roads(text: Str, districts: [District]) -> List<Route> {
  var routes = Map<Text, Route>()
  each_row(text, columns, row => {
    name = row.name("route")
    heading = row.compass("heading")
    section = read_section(row, districts)
    var sections: List<Section> = [section]
    if routes.get(name) is some(known) {
      if known.heading != heading {
        fail row.invalid("{name} already heads {known.heading.name}")
      }

      if known.sections.any(other => other.span.overlaps(section.span)) {
        fail row.invalid("this overlaps another section of {name}")
      }

      sections.extend(known.sections)
    }

    routes[name] = Route { name, heading, sections: sections.sorted_by(each => each.span.low) }
  })

  if routes.is_empty() {
    fail Invalid { line: none, reason: "there are no roads in it" }
  }

  routes.values()
}

fn read_section(row: Row, districts: [District]) -> Section {
  low = row.milepost("from_mile")
  high = row.milepost("to_mile")
  if low >= high { fail row.invalid("from_mile must be less than to_mile") }

  name = row.name("district")
  district = districts.find_where(each => each.name == name)
    else fail row.invalid("the snowfall has no district named {name}")
  priority =
    row.parse("priority", "a whole number from 1 up", cell => Priority.of(try cell.to_int()))
  allowed_mm =
    row.parse("allowed_mm", "a whole number from 0 up", cell => Size.of(try cell.to_int()))
  Section { span: Span { low, high }, district, priority, allowed_mm }
}
