// Where things go on the page. Time runs to the right, and mileposts rise upward.
import markup
import ../units { Milepost, Second, Span }
import ./outline { Corner }

pub const page_width = 1400
pub const margin = 40
pub const panel_width = 540

// The left edge of the panel for each direction.
pub const panel_lefts = [80, 662]

// The left edge of the labels beside the panels.
pub const notes_left = 1212

// A strip across the page, drawn as if its top were at 0.
pub data Band { height: Int, content: Html }

// A position in whole pixels, where text and badges go. Lines and shades are placed more finely.
pub data Pixel { x: Int, y: Int }

pub const tenths_per_pixel = 10

// The road and time that one panel shows.
pub data Frame { road: Span, storm_end: Second }

// Longer routes get more room, but a lane stays readable and a highway fits on a screen.
pub fn Frame.height(self) -> Int { (@road.length() / 80).clamp(120, 320) }

// Positions in a panel are in tenths of a pixel, from its top left.
pub fn Frame.x(self, time: Second) -> Int { time * panel_width * tenths_per_pixel / @storm_end }

pub fn Frame.y(self, milepost: Milepost) -> Int {
  (@road.high - milepost) * @height() * tenths_per_pixel / @road.length()
}

// The same, in whole pixels.
pub fn Frame.pixel_x(self, time: Second) -> Int { @x(time) / tenths_per_pixel }

pub fn Frame.pixel_y(self, milepost: Milepost) -> Int { @y(milepost) / tenths_per_pixel }

pub fn Frame.middle_pixel_y(self, span: Span) -> Int {
  (@y(span.low) + @y(span.high)) / 2 / tenths_per_pixel
}

// A position is a point between two of the tenths that are drawn. These are the seconds in the
// tenth just left of it, and the one just right.
pub fn Frame.times_beside(self, pixel: Pixel) -> [Second; 2] {
  x = pixel.x * tenths_per_pixel
  [@time_at(x - 1), @time_at(x)]
}

// Likewise, the mileposts just above it and just below.
pub fn Frame.mileposts_beside(self, pixel: Pixel) -> [Milepost; 2] {
  y = pixel.y * tenths_per_pixel
  [@milepost_at(y - 1), @milepost_at(y)]
}

// The second that's drawn from `x` to the next position.
fn Frame.time_at(self, x: Int) -> Second {
  ((x + 1) * @storm_end).ceil_div(panel_width * tenths_per_pixel) - 1
}

// The low end of the thousandth of a mile that's drawn from `y` to the next position.
fn Frame.milepost_at(self, y: Int) -> Milepost {
  @road.high - ((y + 1) * @road.length()).ceil_div(@height() * tenths_per_pixel)
}

// Returns SVG path data for a line through these points. It leaves out steps too small to draw.
pub fn Frame.path(self, points: [Corner]) -> Text {
  var x = @x(points[0].time), y = @y(points[0].milepost)
  var path = "M{x} {y}"
  for point in points[1..] {
    (right, down) = (@x(point.time) - x, @y(point.milepost) - y)
    match (right, down) {
      (0, 0) => {}
      (_, 0) => path.add("h{right}")
      (0, _) => path.add("v{down}")
      else => path.add("l{right} {down}")
    }

    (x, y) = (x + right, y + down)
  }

  path
}

// The first of `steps`, or of 10, 100 or more times them, that cuts `length` into at most `parts`.
pub fn tick_step(length: Int, parts: Int, steps: [Int]) -> Int {
  var scale = 1
  loop {
    if steps.first_where(step => step * scale * parts >= length) is some(step) {
      return step * scale
    }

    scale *= 10
  }
}

expect tick_step(18_000, 8, [1, 2, 5]) == 5000
