// Cuts a route into the spans of its stretches.
import ./storm { Route, Section }
import ./units { Milepost, Span, per_mile }

// A plow takes about 12 seconds over this, so one time of clearing is right for all of it.
const longest_stretch = per_mile / 10

// Whether `spans` cover each section once, in order, and none runs past a section's end.
pub spec fn tile(spans: [Span], sections: [Section]) -> Bool {
  opaque
  spans.all(span => sections.any(section => section.span.holds(span)))
    and sections.all(section => cover(spans, section.span))
    and every i in 1..spans.size { spans[i - 1].high <= spans[i].low }
}

spec fn cover(spans: [Span], road: Span) -> Bool {
  every milepost in road.low..road.high { spans.any(span => span.low <= milepost < span.high) }
}

pub fn cut_route(route: Route, pass_ends: [Milepost]) -> List<Span> {
  require pass_ends.is_sorted()
  claim tile(result, route.sections)
  claim every span in result {
    every end in pass_ends { not (span.low < end < span.high) }
  }

  var spans = List<Span>()
  for at, section in route.sections {
    invariant route.sections[..at].all(done => cover(spans, done.span))
    invariant every i in 1..spans.size { spans[i - 1].high <= spans[i].low }
    invariant (spans.size > 0) == (at > 0)
    invariant if at > 0 {
      spans[spans.size - 1].high == route.sections[at - 1].span.high
    }

    spans.append(cut(section.span, pass_ends))
  }

  spans
}

// Cuts the road at each tenth of a mile, and wherever a pass began or ended. So a pass covers
// all of a stretch or none of it, and is never rounded to more or less than it was.
fn cut(road: Span, pass_ends: [Milepost]) -> List<Span> {
  require pass_ends.is_sorted()
  claim result.size > 0 and result[0].low == road.low and result[result.size - 1].high == road.high
  claim every i in 1..result.size { result[i - 1].high == result[i].low }
  claim cover(result, road) and every span in result { road.holds(span) }
  claim every span in result {
    every end in pass_ends { not (span.low < end < span.high) }
  }

  var spans = List<Span>(), low = road.low
  while low < road.high {
    var high: Milepost = min((low + 1).round_up(longest_stretch), road.high)
    next = pass_ends.partition_point(end => end <= low)
    if pass_ends.get(next) is some(end) { high = min(high, end) }
    spans.push(Span { low, high })
    low = high
  }

  spans
}
