// Reads back as much of SVG as the chart uses.

// `text` is what follows the tag, up to the next one.
pub data Tag { name: Text, attributes: Map<Text, Text>, text: Text }

pub fn Tag.get(self, name: Str) -> Text { @attributes.get(name) else "" }
pub fn Tag.number(self, name: Str) -> Int { @get(name).to_int() else panic("{name} is a number") }
pub fn Tag.has_class(self, name: Str) -> Bool { @get("class").words().has(name) }

pub fn tags_of(svg: Str) -> List<Tag> {
  var tags = List<Tag>()
  for piece in svg.split('<') {
    (inside, some(text)) = piece.cut('>') else continue
    var (name, rest) = (inside.cut(' ').0, inside.cut(' ').1 else "")
    var attributes = Map<Text, Text>()
    while rest.cut_text("='") is (key, some(quoted)) {
      (value, some(after)) = quoted.cut('\'') else panic("a quote is closed")
      attributes[key.trim()] = value
      rest = after
    }

    tags.push(Tag { name, attributes, text: text.trim().replace("&#39;", "'") })
  }

  tags
}

// The tags of each band across the page, from the top.
pub fn bands_of(svg: Str) -> List<List<Tag>> {
  tags_of(svg)
    .split_where(tag => tag.get("transform").starts_with("translate(0 "))[1..]
    .map(band => copy band)
}

pub data Line { x1: Int, y1: Int, x2: Int, y2: Int }

// The straight pieces of a path.
pub fn lines_of(path: Str) -> List<Line> {
  var lines = List<Line>(), here = (0, 0), start = (0, 0), at = 0
  while at < path.size {
    end = path.skip(at + 1, number_bytes)
    numbers = path[at + 1..end].words().map(word => word.to_int() else panic("it's a number"))
    next = match (path[at], numbers[..]) {
      ('M', [x, y]) => (x, y)
      ('h', [right]) => (here.0 + right, here.1)
      ('v', [down]) => (here.0, here.1 + down)
      ('l', [right, down]) => (here.0 + right, here.1 + down)
      ('z', []) => start
      else => panic("the chart has no other commands")
    }

    if path[at] == 'M' {
      start = next
    } else {
      lines.push(Line { x1: here.0, y1: here.1, x2: next.0, y2: next.1 })
    }

    (here, at) = (next, end)
  }

  lines
}

const number_bytes = ascii_set("-0123456789 ")

// The ranges of x that a shape fills just below `y`, by the even-odd rule. Its sides are upright.
pub fn filled_at(lines: [Line], y: Int) -> List<(Int, Int)> {
  crossings = lines.filter(line => (line.y1 <= y) != (line.y2 <= y)).map(line => line.x1).sorted()
  crossings.chunks(2).map(pair => (pair[0], pair[1]))
}

test "a shape with a hole is read back" {
  lines = lines_of("M0 0h9v9h-9zM3 3l3 0v3h-3z")
  expect [2, 3, 9].map(y => filled_at(lines, y)) == [[(0, 9)], [(0, 3), (6, 9)], []]
}
