// The command's tables, --out and exit codes. Its other subjects each have a file in command/.
import server/scenarios { CommandResult, read_file, run_command }
import ./command/harness {
  Inputs, clearings_header, ranked_rows, refused, run_with, sample, with_tool,
}
import ./fixtures { usual_limits }

test "each stretch gets its own district's snow, hour by hour" with scenarios {
  stdout = """
    route,direction,from_mile,to_mile,2027-01-08 01:00:00,2027-01-08 02:00:00
    A,northbound,0,0.1,10,40
    A,northbound,0.1,0.2,2,2
    A,southbound,0,0.1,20,50
    A,southbound,0.1,0.2,4,4

    """
  with_tool(sample(), () => { expect run_with("--show depths") == CommandResult { stdout } })
}

test "each clearing is listed with the snow that fell afterward" with scenarios {
  stdout = clearings_header
    + "A,northbound,0,0.1,2027-01-08 00:30:00,7,40\n"
    + "A,northbound,0.1,0.2,2027-01-08 00:33:00,7,2\n"
  with_tool(sample(), () => {
    expect run_with("--show clearings") == CommandResult { stdout }
  })
}

test "the patches are listed worst first, with reasons" with scenarios {
  with_tool(sample(), () => {
    expect run_with("--show patches") == ranked_rows([
      "1,A,southbound,0,0.1,2027-01-08 01:11:01,2027-01-08 02:00:00,50,25,0.08,1,0.08,"
        + "No known pass at mile 0-0.1 during the storm.",
      "2,A,northbound,0,0.1,2027-01-08 01:31:01,2027-01-08 02:00:00,40,25,0.05,1,0.05,"
        + "No known pass at mile 0-0.1 from Fri 00:30 to the storm's end.",
    ])
  })
}

test "--out saves what would be printed, but never over an input" with scenarios {
  with_tool(sample(), () => {
    expect run_with("--out saved") == CommandResult {}
    expect read_file("saved") == run_with("").stdout
    expect run_with("--out ./snow") == refused(2, "--out is one of the inputs")
    expect read_file("snow") == sample().snow
  })
}

test "each kind of failure has its own exit code" with scenarios {
  with_tool(sample(), () => {
    expect run_command("roads plows snow") == refused(1, "plows: there's no column named hour")
    expect run_command("roads snow x") == refused(2, "x: no such file or folder")
    expect run_with("--max-gap-minutes 0").exit_code == 2
    expect run_with("-o no/x") == refused(3, "couldn't write no/x: no such file or folder")
  })
}

// A cell that's valid somewhere, or at the edge of what's valid.
table OddCell | text: Str {
  blank       | ""
  zero        | "0"
  tiny        | "0.001"
  heaviest    | "1000"
  far         | "300"
  largest     | "9223372036854775807"
  first_year  | "0000-01-01 00:00"
  last_year   | "9999-12-31 23:00"
  zoned       | "2027-01-08 00:00+23:59"
  south       | "south"
  up          | "up"
  quote       | "\""
}

test "with any one cell replaced, the input is charted or refused" {
  Inputs { roads, snow, plows } = sample()
  for odd in OddCell.all {
    for file, text in [roads, snow, plows] {
      for line_index, line in text.lines() {
        for column in 0..=line.count(",") {
          var cells: List<Text> = line.split(',').map(cell => "{cell}")
          cells[column] = odd.text
          var lines: List<Text> = text.lines().map(each => "{each}")
          lines[line_index] = cells.join(",")
          var files: List<Text> = [roads, snow, plows]
          files[file] = lines.join("\n")
          for skip_other_routes in [false, true] {
            svg = chart_of(files, skip_other_routes) catch Invalid(_) { continue }
            expect svg.ends_with("</svg>\n")
          }
        }
      }
    }
  }
}

fn chart_of(files: [Text], skip_other_routes: Bool) -> Text {
  var storm = read_snowfall(files[1])
  storm.routes = read_roads(files[0], storm.districts)
  storm.reports = read_plows(files[2], storm.start, storm.routes, skip_other_routes).reports
  lanes = reconstruct(storm, usual_limits)
  draw_chart(storm, usual_limits, lanes, ranking_of(storm, lanes))
}
