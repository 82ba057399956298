// Reads the hourly snowfall, which also says when the storm began and ended.
import ../snowfall { HourlyMm, Snowfall }
import ../stamp { Stamp }
import ../storm { District }
import ../units { Hours, Second, per_hour }
import ./rows { Invalid, each_row }

// These become the storm's fields.
pub data Weather { start: Stamp, hours: Hours, districts: List<District> }

pub fn read_snowfall(text: Str) -> Weather {
  // Rows come in any order, so until the earliest is known, times count from the first row's.
  var first_row: Stamp? = none, earliest = 0, latest = 0
  var readings = Map<Text, Map<Int, HourlyMm>>()
  each_row(text, ["hour", "district", "snow_mm"], row => {
    stamp = row.stamp("hour")
    origin = first_row else stamp
    first_row = origin
    time = row.time_between(origin, stamp).second
    if not stamp.is_on_the_hour() or time % per_hour != 0 {
      fail row.invalid("hour must be on the hour")
    }

    district = row.name("district")
    mm = row.parse(
      "snow_mm",
      "a whole number from 0 to 1000",
      cell => HourlyMm.of(try cell.to_int()),
    )
    edit by_time = readings.get_or_insert(district, Map())
    if by_time.has(time) {
      fail row.invalid("{district} already has snowfall for this hour")
    }

    by_time[time] = mm
    (earliest, latest) = (min(earliest, time), max(latest, time))
  })

  origin = first_row else fail Invalid { line: none, reason: "there's no snowfall in it" }
  start = origin.plus(earliest)
  hours = (latest - earliest) / per_hour + 1
  var districts = List<District>()
  for name, by_time in readings {
    var hourly = List<HourlyMm>()
    for time in earliest..=latest by per_hour {
      hourly.push(by_time.get(time) else fail Invalid {
        line: none,
        reason: "{name} has no row for {origin.text_after(time)} (write 0 for a dry hour)",
      })
    }

    districts.push(District { name, snowfall: Snowfall(hourly) })
  }

  Weather { start, hours, districts }
}
