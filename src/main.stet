// The command line. Only this module touches files, and the rest turn text into text.
import cli
import io
import system
import ./chart/page { draw_chart }
import ./history { reconstruct }
import ./input/storm_files { Input, InvalidInput, read_storm }
import ./patches { ranking_of }
import ./reports { GapLimits, Mph }
import ./spots { SpotLength }
import ./storm { Storm }
import ./tables
import ./tally { Tally }
import ./units { Miles }

type View = chart | patches | spots | depths | clearings
type GapMinutes = Int where 1 <= it <= 1_000_000
type GapMiles = Miles where 0 < it <= 10_000
type SpotMiles = Miles where 0 < it <= 2

// Charts the snow left on each road, from hourly snowfall and plow reports.
data Options {
  roads: cli.File,  // CSV of route, heading, from_mile, to_mile, district, priority, allowed_mm
  snowfall: cli.File,  // CSV of hour, district, snow_mm
  plows: cli.File,  // CSV of time, plow, route, milepost, direction, blade
  out: cli.File?,  // save to this file instead of printing
  show: View = :chart,  // what to make
  max_gap_minutes: GapMinutes = 10,  // never join reports more minutes apart than this
  max_gap_miles: GapMiles = 5,  // never join reports more miles apart than this
  max_mph: Mph = 80,  // never join reports that imply a higher speed than this
  spot_miles: SpotMiles?,  // rank missed spots shorter than this apart from the patches
  skip_other_routes: Bool,  // skip plow reports whose route is blank or isn't in ROADS
} where show != :spots or spot_miles is not none, "--show spots needs --spot-miles"

Options is cli.Cli {
  roads as "ROADS", snowfall as "SNOWFALL", plows as "PLOWS", out as "-o --out", show as "--show"
}

type Failure = bad_data(Text) | bad_file(Text) | lost_output(Text)

fn Options.file(self, input: Input) -> read cli.File {
  match input {
    :roads => @roads
    :snowfall => @snowfall
    :plows => @plows
  }
}

fn read_input(file: cli.File) -> Text {
  io.read_text(file.path()) catch e { fail Failure.bad_file("{e.unquoted()}") }
}

fn load_storm(options: Options) -> Storm {
  read_storm(
    options.skip_other_routes,
    input => read_input(options.file(input)),
  ) catch InvalidInput(e) {
    fail Failure.bad_data("{options.file(e.input).text()}: {e.invalid.message()}")
  }
}

fn refuse_to_overwrite_input(options: Options) {
  out = options.out else return
  for input in [options.roads, options.snowfall, options.plows] {
    is_same = io.is_same_file(input.path(), out.path()) catch e {
      fail Failure.bad_file("{e.unquoted()}")
    }

    if is_same { fail Failure.bad_file("--out is one of the inputs") }
  }
}

// A misspelled route would otherwise just look like one that nobody plowed.
fn warn_of_other_routes(storm: Storm) {
  claim io.print_error.calls.size == if storm.other_routes.is_empty() { 0 } else { 1 }

  if storm.other_routes.is_empty() { return }
  names = storm.other_routes.map(name => if name.is_empty() { "(blank)" } else { name[..] })
  io.print_error(
    "snowroads: note: skipped reports on other routes: {system.unquoted_line(names.join(", "))}"
  )
}

// Reports from the wrong day would otherwise just look like roads that nobody plowed.
fn warn_of_stray_reports(tally: Tally) {
  if tally.strays > 0 {
    io.print_error(
      "snowroads: note: plow reports outside the snowfall's hours: {tally.strays} of {tally.reports}"
    )
  }
}

fn run(options: Options) {
  claim before io.save_or_print(_, _) { warn_of_other_routes called }

  refuse_to_overwrite_input(options)
  storm = load_storm(options)
  warn_of_other_routes(storm)

  limits = GapLimits {
    seconds: options.max_gap_minutes * 60,
    distance: options.max_gap_miles.units,
    mph: options.max_mph,
  }

  reconstruction = reconstruct(storm, limits)
  warn_of_stray_reports(reconstruction.tally)

  lanes = reconstruction.lanes
  spot_length: SpotLength? = options.spot_miles?.units
  output = match options.show {
    :chart => draw_chart(storm, limits, reconstruction, ranking_of(storm, lanes, spot_length))
    :patches => tables.ranking(storm, lanes, ranking_of(storm, lanes, spot_length).patches)
    :spots => tables.ranking(storm, lanes, ranking_of(storm, lanes, spot_length).spots)
    :depths => tables.depths(storm, lanes)
    :clearings => tables.clearings(storm, lanes)
  }

  io.save_or_print(options.out?.path(), add => add(output)) catch e {
    fail Failure.lost_output("couldn't write {e.unquoted()}")
  }
}

fn main() -> u8 {
  options = cli.read<Options>("snowroads") catch e { return cli.report(e) }
  run(options) catch failure {
    return match failure {
      :bad_data(message) => report_error(1, message)
      :bad_file(message) => report_error(2, message)
      :lost_output(message) => report_error(3, message)
    }
  }

  0
}

fn report_error(exit_code: u8, message: Str) -> u8 {
  io.report(exit_code, "snowroads: {system.unquoted_line(message)}")
}
