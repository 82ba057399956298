// Places and times are whole numbers, so that no answer depends on a float's rounding.

pub const per_mile = 1000
pub const per_hour = 3600

// A place on a route, or a distance, in thousandths of a mile.
pub type Milepost = Int where 0 <= it <= 10_000 * per_mile

// Seconds since the storm's first hour began. The range holds any two four-digit years.
pub type Second = Int where -400_000_000_000 <= it <= 400_000_000_000
