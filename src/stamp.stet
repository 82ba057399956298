// Dates and times as the files write them.
import zone
import ./units { ExactTime, Nanos, Second, per_hour }

// `wall` is what the clock showed, in whole seconds since 1970, and `nanos` is the fraction after
// that. `offset` is the clock's seconds ahead of UTC.
pub type Stamp { wall: Int, nanos: Nanos, offset: Int? }

// Reads an ISO 8601 date and time.
pub fn Stamp.parse(text: Str) -> Stamp? {
  // The library would read a date alone as midnight.
  if text.size <= "2027-01-08".size { return none }
  parsed = try zone.parse_iso8601(text)
  if parsed.has_unknown_zone { return none }
  local = parsed.local_time()
  Stamp {
    wall: local.date.at(local.time).ms().floor_div(1000),
    nanos: local.time.ms * 1_000_000 + parsed.extra_nanos,
    offset: parsed.offset,
  }
}

pub fn Stamp.is_on_the_hour(self) -> Bool { @wall % per_hour == 0 }

pub fn Stamp.hour_of_day(self) -> Int { @wall.floor_div(per_hour).floor_mod(24) }

pub fn Stamp.plus(self, seconds: Second) -> Stamp { Stamp { ..self, wall: @wall + seconds } }

// Counts from the whole second of `start`. Returns none if only one of the two has an offset, since
// they may be on different clocks.
pub fn Stamp.since(self, start: Stamp) -> ExactTime? {
  second = match (@offset, start.offset) {
    (none, none) => @wall - start.wall
    (some(own), some(other)) => (@wall - own) - (start.wall - other)
    else => return none
  }

  ExactTime { second, nanos: @nanos }
}

// What this stamp's clock shows `seconds` later, by a strftime pattern.
pub fn Stamp.format_after(self, seconds: Second, pattern: Str) -> Text {
  zone.format(pattern, Moment.from_seconds(@wall + seconds))
}

// Such as "-06:00", or "" if there's no offset.
pub fn Stamp.offset_text(self) -> Text {
  offset = @offset else return ""
  sign = if offset < 0 { "-" } else { "+" }
  minutes = offset.abs() / 60
  "{sign}{(minutes / 60).zero_pad(2)}:{(minutes % 60).zero_pad(2)}"
}

// The time `seconds` later, in a form that `parse` reads.
pub fn Stamp.text_after(self, seconds: Second) -> Text {
  @format_after(seconds, "%Y-%m-%d %H:%M:%S") + @offset_text()
}
