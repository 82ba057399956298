// Traces the edge around a set of blocks, leaving out the edges that they share.
import ../units { Block, Milepost, Second }

pub data Corner { time: Second, milepost: Milepost }

// Returns closed loops, to be filled by the even-odd rule. The blocks may touch but not overlap.
//
// The edge turns just at the points that are a corner of an odd number of blocks. Along any line,
// those points pair off in order, and each pair is joined by a straight piece of the edge.
pub fn outline(blocks: [Block]) -> List<List<Corner>> {
  turns = odd_corners(blocks)
  var along_time = pair_off(turns.sorted_by(corner => (corner.milepost, corner.time)))
  along_road = pair_off(turns.sorted_by(corner => (corner.time, corner.milepost)))

  var loops = List<List<Corner>>()
  for start in turns {
    var corners = List<Corner>(), corner = start
    while along_time.swap_remove(corner) is some(next) {
      _ = along_time.swap_remove(next)
      corners.extend([corner, next])
      corner = along_road.get(next) else panic("every turn has a partner")
    }

    if not corners.is_empty() { loops.push(corners) }
  }

  loops
}

fn odd_corners(blocks: [Block]) -> List<Corner> {
  var odd = Set<Corner>()
  for block in blocks {
    for time in [block.period.start, block.period.end] {
      for milepost in [block.span.low, block.span.high] {
        corner = Corner { time, milepost }
        if odd.has(corner) { _ = odd.swap_remove(corner) } else { odd.add(corner) }
      }
    }
  }

  odd.keys()
}

fn pair_off(corners: [Corner]) -> Map<Corner, Corner> {
  var partners = Map<Corner, Corner>()
  for pair in corners.chunks(2) {
    partners[pair[0]] = pair[1]
    partners[pair[1]] = pair[0]
  }

  partners
}
