// Reads the rows and cells of a CSV file, and words what's wrong with them.
import csv
import ../stamp { Stamp }
import ../storm { Compass }
import ../units { ExactTime, Milepost, Miles }

pub data Invalid { line: Int?, reason: Text }

pub fn Invalid.message(self) -> Text {
  if @line is some(line) { "line {line}: {@reason}" } else { @reason }
}

pub type Row { reader: read csv.Reader, names: [Text] }

// The header has to name each of these columns once, in any order and case. It may have others,
// even with the same name, which `csv.named_reader` would refuse.
pub fn each_row(text: Str, columns: [Str], visit: fn(Row) fails Invalid) fails Invalid {
  {
    var reader = csv.reader(text, ',')
    names: List<Text> = if reader.next() {
      reader.row.map(name => name.trim().lower_ascii())
    } else {
      []
    }

    for column in columns {
      match names.count(name => name == column) {
        0 => fail Invalid { line: none, reason: "there's no column named {column}" }
        1 => {}
        else => fail Invalid { line: reader.line, reason: "two columns are named {column}" }
      }
    }

    while reader.next() {
      if reader.row.size != names.size {
        fail csv.ParseError { line: reader.line, kind: :wrong_cell_count }
      }

      // Spreadsheets export rows of empty cells.
      if not reader.row.all(cell => cell.is_blank()) { visit(Row { reader, names }) }
    }
  } catch csv.ParseError(e) {
    fail Invalid { line: e.line, reason: "{e.kind.message()}" }
  }
}

pub fn Row.invalid(self, reason: Str) -> Invalid { Invalid { line: @reader.line, reason } }

// A cell's text, without the spaces around it.
pub fn Row.cell(self, column: Str) -> Str {
  at = @names.find_where(name => name == column) else panic("each_row checked the columns")
  @reader.row[at].trim()
}

// Reads a cell with `parse`. If that returns none, the failure says what was `expected`.
pub fn Row.parse<T: Owned>(self, column: Str, expected: Str, parse: fn(Str) -> T?) -> T {
  cell = @cell(column)
  parse(cell) else fail @invalid("{column} must be {expected}, not \"{cell}\"")
}

pub fn Row.name(self, column: Str) -> Text {
  @parse<Text>(column, "a name", cell => if cell.is_empty() { none } else { cell })
}

pub fn Row.milepost(self, column: Str) -> Milepost {
  @parse(column, "from 0 to 10000, with at most three decimals", cell => {
    Milepost.of((try Miles.read(cell)).units)
  })
}

pub fn Row.stamp(self, column: Str) -> Stamp {
  @parse(column, "a date and time such as 2027-01-08 03:00", cell => Stamp.parse(cell))
}

// How long after `start` one of this row's stamps is.
pub fn Row.time_between(self, start: Stamp, stamp: Stamp) -> ExactTime {
  stamp.since(start)
    else fail @invalid("either every snowfall and plow time has a UTC offset, or none may")
}

// Reads north, northbound, N or NB, in any case.
pub fn Row.compass(self, column: Str) -> Compass {
  @parse<Compass>(column, "north, south, east or west", cell => match cell.lower_ascii() {
    "north" | "northbound" | "n" | "nb" => :north
    "south" | "southbound" | "s" | "sb" => :south
    "east" | "eastbound" | "e" | "eb" => :east
    "west" | "westbound" | "w" | "wb" => :west
    else => none
  })
}
