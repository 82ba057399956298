import random

// The cells of the two needed columns, or else what's wrong.
fn read(text: Str) -> List<Text> {
  var cells = List<Text>()
  each_row(text, ["plow", "blade"], row => {
    cells.extend([row.cell("plow"), row.cell("blade")])
  }) catch e {
    return [e.message()]
  }

  cells
}

table Unused | title: Str {
  blank      | ""
  space      | " "
  lower      | "id"
  upper      | "ID"
  padded     | " Id "
  quoted     | "\"i,d\""
  longer     | "plow id"
}

// A header and one row, with the needed columns anywhere among the others.
fn file_with(needed: [(Str, Str)], unused: [Unused], seed: u16) -> Text {
  var columns: List<(Str, Str)> = unused.map(column => (column.title, "x"))
  columns.extend(needed)
  var rng = random.new(seed)
  rng.shuffle(edit columns)
  "{columns.map(column => column.0).join(",")}\n{columns.map(column => column.1).join(",")}\n"
}

test "other columns change nothing, whatever their names" (unused: List<Unused>, seed: u16) {
  expect read(file_with([("Plow", "7"), ("blade", "up")], unused, seed)) == ["7", "up"]
}

test "a needed column that's there twice is named" (unused: List<Unused>, seed: u16) {
  (again, name) = each(("plow", "plow"), (" BLADE ", "blade"))
  expect read(file_with([("Plow", "7"), ("blade", "up"), (again, "8")], unused, seed))
    == ["line 1: two columns are named {name}"]
}

test "a row needs a cell for each column, even an unused one" {
  row = each("7,up", "7,up,a,b", " ")
  expect read("plow,blade,id\n7,up,a\n\n{row}\n")
    == ["line 4: {csv.ErrorKind.wrong_cell_count.message()}"]
}

test "an empty file has no columns" {
  expect read(each("", "\n")) == ["there's no column named plow"]
}
