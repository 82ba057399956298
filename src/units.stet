// Places and times are whole numbers, so that no answer depends on a float's rounding.

pub const per_mile = 1000
pub const per_hour = 3600
pub const nanos_per_second = 1_000_000_000

// A place on a route, or a distance, in thousandths of a mile.
pub type Milepost = Int where 0 <= it <= 10_000 * per_mile

// A milepost as people write it.
pub type Miles = Decimal(3)

pub fn miles_text(milepost: Milepost) -> Text {
  Miles.units(milepost).text().without_trailing_zeros()
}

// Seconds since the storm's first hour began. The range holds any two four-digit years.
pub type Second = Int where -400_000_000_000 <= it <= 400_000_000_000

// A storm's length. The range holds any two four-digit years, and its end always fits a `Second`.
pub type Hours = Int where 0 <= it <= 100_000_000

// A fraction of a second.
pub type Nanos = Int where 0 <= it < nanos_per_second

// A time to the nanosecond, as a plow reports it.
pub data ExactTime { second: Second, nanos: Nanos = 0 }

ExactTime is Ordered

// Since the storm began. An Int would hold only 292 years of them.
pub fn ExactTime.in_nanos(self) -> i128 { i128(@second) * nanos_per_second + @nanos }

pub fn ExactTime.is_before_storm(self) -> Bool { @second < 0 }

// The road between two mileposts.
pub data Span { low: Milepost, high: Milepost } where low < high

pub fn Span.length(self) -> Int { @high - @low }
pub fn Span.overlaps(self, other: Span) -> Bool { @low < other.high and other.low < @high }
pub spec fn Span.holds(self, other: Span) -> Bool { @low <= other.low and other.high <= @high }

// Whether travel is toward higher mileposts or lower ones.
pub type Direction = rising | falling

// One direction of one route. `route` is a position in the storm's list of routes, and then of its
// other routes.
pub data Lane { route: Size, direction: Direction }

pub fn Lane.reversed(self) -> Lane {
  Lane { ..self, direction: if @direction == :rising { :falling } else { :rising } }
}

// The seconds from `start` up to, but not including, `end`.
pub data Period { start: Second, end: Second } where start < end

pub fn Period.has(self, time: Int) -> Bool { @start <= time < @end }
pub fn Period.seconds(self) -> Int { @end - @start }
pub fn Period.overlaps(self, other: Period) -> Bool { @start < other.end and other.start < @end }

// A rectangle of road and time.
pub data Block { span: Span, period: Period }

// In thousandths of a mile, times seconds.
pub fn Block.area(self) -> Int { @span.length() * @period.seconds() }

pub fn Block.overlaps(self, other: Block) -> Bool {
  @span.overlaps(other.span) and @period.overlaps(other.period)
}

// The smallest block that holds both.
pub fn Block.hull(self, other: Block) -> Block {
  Block {
    span: Span { low: min(@span.low, other.span.low), high: max(@span.high, other.span.high) },
    period: Period {
      start: min(@period.start, other.period.start),
      end: max(@period.end, other.period.end),
    },
  }
}

// An area as people read it, to the nearest hundredth.
pub fn mile_hours_text(area: Int) -> Text {
  hundredth = per_mile * per_hour / 100
  rounded = (area + hundredth / 2) / hundredth
  "{rounded / 100}.{(rounded % 100).zero_pad(2)}"
}
