// Where things go on the page. Time runs to the right, and mileposts rise upward.
import markup
import ../units { Milepost, Second, Span }
import ./outline { Corner }

pub const page_width = 1400
pub const margin = 40
pub const panel_width = 540

// The left edge of the panel for each direction.
pub const panel_lefts = [80, 662]

// The left edge of the labels beside the panels.
pub const notes_left = 1212

// A strip across the page, drawn as if its top were at 0.
pub data Band { height: Int, content: Html }

// The road and time that one panel shows.
pub data Frame { road: Span, storm_end: Second }

// Longer routes get more room, but a lane stays readable and a highway fits on a screen.
pub fn Frame.height(self) -> Int { (@road.length() / 80).clamp(120, 320) }

// Positions in a panel are in tenths of a pixel, from its top left.
pub fn Frame.x(self, time: Second) -> Int { time * panel_width * 10 / @storm_end }

pub fn Frame.y(self, milepost: Milepost) -> Int {
  (@road.high - milepost) * @height() * 10 / @road.length()
}

// The second that's drawn from `x` to the next position.
pub fn Frame.time_at(self, x: Int) -> Second {
  ((x + 1) * @storm_end).ceil_div(panel_width * 10) - 1
}

// The low end of the thousandth of a mile that's drawn from `y` to the next position.
pub fn Frame.milepost_at(self, y: Int) -> Milepost {
  @road.high - ((y + 1) * @road.length()).ceil_div(@height() * 10)
}

// Returns SVG path data for a line through these points. It leaves out steps too small to draw.
pub fn Frame.path(self, points: [Corner]) -> Text {
  var x = @x(points[0].time), y = @y(points[0].milepost)
  var path = "M{x} {y}"
  for point in points[1..] {
    (right, down) = (@x(point.time) - x, @y(point.milepost) - y)
    match (right, down) {
      (0, 0) => {}
      (_, 0) => path.add("h{right}")
      (0, _) => path.add("v{down}")
      else => path.add("l{right} {down}")
    }

    (x, y) = (x + right, y + down)
  }

  path
}

// The first of `steps`, or of 10, 100 or more times them, that cuts `length` into at most `parts`.
pub fn tick_step(length: Int, parts: Int, steps: [Int]) -> Int {
  var scale = 1
  loop {
    if steps.first_where(step => step * scale * parts >= length) is some(step) {
      return step * scale
    }

    scale *= 10
  }
}

expect tick_step(18_000, 8, [1, 2, 5]) == 5000
