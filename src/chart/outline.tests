import ../units { Period, Span }

fn cell(index: Int) -> Block {
  (time, low) = (index % 4, index / 4)
  Block { span: Span { low, high: low + 1 }, period: Period { start: time, end: time + 1 } }
}

// Counts the edges that a ray crosses, going back in time from the middle of a cell.
fn is_inside(loops: [List<Corner>], block: Block) -> Bool {
  var crossings = 0
  for corners in loops {
    for i, a in corners {
      b = corners[(i + 1) % corners.size]
      straddles = (a.milepost <= block.span.low) != (b.milepost <= block.span.low)
      if straddles and a.time <= block.period.start { crossings += 1 }
    }
  }

  crossings % 2 == 1
}

test "blocks that touch have no edge between them, and a hole has its own loop" {
  expect outline([]) == []
  expect outline([0, 1, 4, 5].map(cell)).map(corners => corners.size) == [4]
  expect outline([0, 1, 2, 4, 6, 8, 9, 10].map(cell)).map(corners => corners.size) == [4, 4]
}

test "every shape on a grid of 4 by 3 is enclosed exactly" {
  grid = List.filled_by(12, index => cell(index))
  for shape in 0..1 << 12 {
    var blocks = List<Block>()
    for index, block in grid {
      if ((shape >> index) & 1) == 1 { blocks.push(block) }
    }

    loops = outline(blocks)
    expect grid.filter(block => is_inside(loops, block)) == blocks
  }
}
