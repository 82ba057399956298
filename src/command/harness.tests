// Runs the real main on a simulated machine, for main.tests and the tests in this folder.
import server/scenarios { CommandResult, run_command }
import ../main

// The text of the three files, which are named as these fields are.
pub data Inputs { roads: Text, snow: Text, plows: Text }

// Starts a machine that has these files.
pub fn with_tool(inputs: Inputs, scene: fn()) {
  scenarios.run(
    main.main,
    autostart: false,
    files: [("roads", inputs.roads), ("snow", inputs.snow), ("plows", inputs.plows)],
    scene,
  )
}

pub fn run_with(options: Str) -> CommandResult { run_command("roads snow plows {options}") }

// Each of the next three makes a file from its header on, so more rows can be added to it.

pub fn roads_csv(sections: [Text]) -> Text {
  "route,heading,from_mile,to_mile,district,priority,allowed_mm\n{as_lines(sections)}"
}

// The district Hill gets this much in each hour from the start of 8 January.
pub fn snow_csv(hourly: [Int]) -> Text {
  rows: List<Text> =
    List.filled_by(hourly.size, hour => "2027-01-08 {hour.zero_pad(2)}:00,Hill,{hourly[hour]}")
  "hour,district,snow_mm\n{as_lines(rows)}"
}

// Each report begins with a time of day on 8 January.
pub fn plows_csv(reports: [Text]) -> Text {
  rows: List<Text> = reports.map(report => "2027-01-08 {report}")
  "time,plow,route,milepost,direction,blade\n{as_lines(rows)}"
}

pub fn as_lines(rows: [Text]) -> Text { rows.map(row => "{row}\n").join("") }

// One route through two districts, with two hours of snow and one pass.
pub fn sample() -> Inputs {
  Inputs {
    roads: roads_csv(["A,north,0,0.1,Hill,1,25", "A,north,0.1,0.2,Dale,1,25"]),
    snow: snow_csv([20, 30]) + "2027-01-08 00:00,Dale,4\n2027-01-08 01:00,Dale,0\n",
    plows: plows_csv(["00:27,7,A,0,north,down", "00:33,7,A,0.2,north,down"]),
  }
}

// The rest are for writing what the command should print.

pub const clearings_header = "route,direction,from_mile,to_mile,cleared,plow,snow_after_mm\n"
pub const skipped_note = "snowroads: note: skipped reports on other routes: "
pub const hours_note = "snowroads: note: plow reports outside the snowfall's hours: "

// A table of patches or of spots.
pub fn ranked_rows(rows: [Text], stderr: Str = "") -> CommandResult {
  header = "rank,route,direction,from_mile,to_mile,start,end,"
    + "depth_mm,allowed_mm,mile_hours,priority,score,why\n"
  CommandResult { stdout: header + as_lines(rows), stderr }
}

pub fn refused(exit_code: u8, message: Str) -> CommandResult {
  CommandResult { exit_code, stderr: "snowroads: {message}\n" }
}
