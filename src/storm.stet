// All that the input says about one storm.
import ./reports { Report }
import ./snowfall { Snowfall }
import ./stamp { Stamp }
import ./stretch { Stretch }
import ./units { ExactTime, Hours, Lane, Second, Span, per_hour }

pub type Compass = north | east | south | west

pub table opposite(compass: Compass) -> Compass {
  :north => :south
  :east  => :west
  :south => :north
  :west  => :east
}

// 1 is the most important.
pub type Priority = Int where it >= 1

// `district` is a position in the storm's list of districts.
pub data Section { span: Span, district: Size, priority: Priority, allowed_mm: Int }

// `heading` is the direction in which mileposts rise. Sections may have gaps between them.
pub data Route { name: Text, heading: Compass, sections: List<Section> }
  where sections.size > 0,
    every i in 1..sections.size { sections[i - 1].span.high <= sections[i].span.low }

pub fn Route.span(self) -> Span {
  Span { low: @sections[0].span.low, high: @sections[@sections.size - 1].span.high }
}

pub data District { name: Text, snowfall: Snowfall }

// `reports` has the file's rows, repeats and all. `order.log_of` gives each plow's log.
// `other_routes` names the routes that only skipped reports are on, and may have "" for a blank.
// Those reports stay in the log, or the ones around them would be joined into a pass.
pub data Storm {
  start: Stamp,
  hours: Hours,
  districts: List<District>,
  routes: List<Route>,
  other_routes: List<Text> = [],
  reports: List<Report>,
} where districts.all(district => district.snowfall.hourly.size == hours)

pub fn Storm.end(self) -> Second { @hours * per_hour }

// Whether the report is from one of the other routes.
pub fn Storm.is_skipped(self, report: Report) -> Bool { report.lane.route >= @routes.size }

fn Storm.ended_before(self, time: ExactTime) -> Bool { ExactTime { second: @end() } < time }

// The storm's hours include the instants when they begin and end.
pub fn Storm.includes(self, time: ExactTime) -> Bool {
  not time.is_before_storm() and not @ended_before(time)
}

// Whether any of the time from `first` to `last` is within the storm's hours.
pub fn Storm.overlaps(self, first: ExactTime, last: ExactTime) -> Bool {
  not last.is_before_storm() and not @ended_before(first)
}

// Such as "Fri 03:20", or "8 Jan 03:20" in a storm so long that a weekday could repeat. A report
// from outside the storm may be from any week or year, so it's given as "8 Jan 2026 03:20".
pub fn Storm.clock(self, time: Second) -> Text {
  if not (0 <= time <= @end()) { return @start.format_after(time, "%-d %b %Y %H:%M") }
  @start.format_after(time, if @hours <= 6 * 24 { "%a %H:%M" } else { "%-d %b %H:%M" })
}

// Such as "northbound".
pub fn Storm.direction_name(self, lane: Lane) -> Text {
  heading = @routes[lane.route].heading
  compass = if lane.direction == :rising { heading } else { opposite(heading) }
  "{compass.name}bound"
}

pub fn Storm.section_of(self, stretch: Stretch) -> Section {
  claim every section in @routes[stretch.lane.route].sections {
    if section.span.holds(stretch.span) { result == section }
  }

  sections = @routes[stretch.lane.route].sections
  sections[sections.partition_point(section => section.span.high <= stretch.span.low)]
}

pub fn Storm.snowfall_on(self, stretch: Stretch) -> read Snowfall {
  claim every section in @routes[stretch.lane.route].sections {
    if section.span.holds(stretch.span) { result == @districts[section.district].snowfall }
  }

  @districts[@section_of(stretch).district].snowfall
}
