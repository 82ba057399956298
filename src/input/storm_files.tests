import ../command/harness { sample }
import ../fixtures { chart_of }

// A cell that's valid somewhere, or at the edge of what's valid.
table OddCell | text: Str {
  blank       | ""
  zero        | "0"
  tiny        | "0.001"
  heaviest    | "1000"
  far         | "300"
  largest     | "9223372036854775807"
  first_year  | "0000-01-01 00:00"
  last_year   | "9999-12-31 23:00"
  zoned       | "2027-01-08 00:00+23:59"
  south       | "south"
  up          | "up"
  quote       | "\""
}

// Every way to put `odd` in place of one of a file's cells.
fn with_one_cell(text: Str, odd: Str) -> List<Text> {
  var texts = List<Text>()
  for line_index, line in text.lines() {
    for column in 0..=line.count(",") {
      var cells: List<Text> = line.split(',').map(cell => "{cell}")
      cells[column] = odd
      var lines: List<Text> = text.lines().map(each => "{each}")
      lines[line_index] = cells.join(",")
      texts.push(lines.join("\n"))
    }
  }

  texts
}

fn sample_text(input: Input) -> Text {
  match input {
    :roads => sample().roads
    :snowfall => sample().snow
    :plows => sample().plows
  }
}

// Reads the sample, with `text` in place of one of its files.
fn storm_with(changed: Input, text: Text, skip_other_routes: Bool) -> Storm {
  read_storm(skip_other_routes, input => if input == changed { text } else { sample_text(input) })
}

test "with any one cell replaced, the input is charted or refused" {
  (odd, changed, skip_other_routes) = (each(OddCell.all), each(Input.all), each(false, true))
  for text in with_one_cell(sample_text(changed), odd.text) {
    storm = storm_with(changed, text, skip_other_routes) catch InvalidInput(_) { continue }
    routes = storm.routes.size + storm.other_routes.size
    expect storm.reports.all(report => report.lane.route < routes)
    expect chart_of(storm).ends_with("</svg>\n")
  }
}
