// Makes a storm from its three files.
import ../storm { Storm }
import ./plows_file { read_plows }
import ./roads_file { read_roads }
import ./rows { Invalid }
import ./snowfall_file { read_snowfall }

pub type Input = roads | snowfall | plows

pub data InvalidInput { input: Input, invalid: Invalid }

// Each file is checked against those before it. Its text is only asked for once they've been
// accepted, so it's always the first file with something wrong that's named.
pub fn read_storm<E>(skip_other_routes: Bool, text_of: fn(Input) -> Text fails E) -> Storm {
  weather = read_snowfall(text_of(:snowfall)) catch Invalid(invalid) {
    fail InvalidInput { input: :snowfall, invalid }
  }

  routes = read_roads(text_of(:roads), weather.districts) catch Invalid(invalid) {
    fail InvalidInput { input: :roads, invalid }
  }

  plows = read_plows(
    text_of(:plows),
    weather.start,
    routes,
    skip_other_routes,
  ) catch Invalid(invalid) {
    fail InvalidInput { input: :plows, invalid }
  }

  Storm {
    start: weather.start,
    hours: weather.hours,
    districts: weather.districts,
    routes,
    other_routes: plows.other_routes,
    reports: plows.reports,
  }
}
