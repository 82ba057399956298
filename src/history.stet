// Reconstructs when every stretch of every lane was cleared.
import ./cuts { cut_route, tile }
import ./misses { Miss, Misses, find_misses }
import ./order { log_of }
import ./passes {
  Pass, find_passes, has_all_plowing, never_overlap, order_and_repeats_dont_matter, reach_storm,
}
import ./reports { GapLimits, Report }
import ./storm { Route, Storm }
import ./stretch { Stretch, stretches_of }
import ./tally { Tally, tally_of }
import ./units { Lane, Span }

// What the reports show. `lanes` has each route's two lanes in turn.
pub data Reconstruction { lanes: List<LaneHistory>, tally: Tally }

// The stretches are in order of milepost.
pub data LaneHistory { lane: Lane, passes: List<Pass>, misses: Misses, stretches: List<Stretch> }

// Whether the lane has all the passes that the reports show in it, even partly in the storm's
// hours, whole, once each, and no others.
pub spec fn LaneHistory.has_own_passes(
  self,
  reports: [Report],
  limits: GapLimits,
  storm_end: Int,
) -> Bool {
  opaque
  @passes.all(pass => pass.start().lane == @lane and pass.is_shown_by(reports, limits))
    and @passes.all(pass => pass.is_whole(reports, limits))
    and @passes.all(pass => reach_storm(pass.start(), pass.finish(), storm_end))
    and has_all_plowing(@passes, @lane, reports, limits, storm_end)
    and never_overlap(@passes)
}

// Whether each stretch was cleared by just the passes that drove it, and none drove only a part.
pub spec fn LaneHistory.follows_passes(self) -> Bool {
  opaque
  every stretch in @stretches {
    stretch.lane == @lane and stretch.is_cleared_by(@passes) and every pass in @passes {
      not (stretch.span.low < pass.start().milepost < stretch.span.high)
        and not (stretch.span.low < pass.finish().milepost < stretch.span.high)
    }
  }
}

pub spec fn LaneHistory.spans(self) -> [Span] { @stretches.map(stretch => stretch.span) }

pub fn reconstruct(storm: Storm, limits: GapLimits) -> Reconstruction {
  claim result.lanes.size == 2 * storm.routes.size
  claim every i, history in result.lanes {
    history.lane.route == i / 2 and (history.lane.direction == :rising) == (i % 2 == 0)
  }

  claim every history in result.lanes { history.has_own_passes(storm.reports, limits, storm.end()) }
  claim every history in result.lanes { history.follows_passes() }
  claim every history in result.lanes {
    tile(history.spans(), storm.routes[history.lane.route].sections)
  }

  log = log_of(storm.reports, limits)
  found = find_passes(log, limits)
  all_passes = found.filter(pass => storm.overlaps(pass.start().time, pass.finish().time))
  all_misses = find_misses(storm, log, limits)
  tally = tally_of(storm, log)
  proof order_and_repeats_dont_matter(found, log, storm.reports, limits, storm.end())
  proof keeps_plowing_in_storm(all_passes, found, storm.reports, limits, storm.end())

  var lanes = List<LaneHistory>()
  for index, route in storm.routes {
    lane = Lane { route: index, direction: :rising }
    rising = lane_history(route, lane, all_passes, all_misses)
    falling = lane_history(route, lane.reversed(), all_passes, all_misses)
    proof keeps_own_passes(rising, all_passes, storm.reports, limits, storm.end())
    proof keeps_own_passes(falling, all_passes, storm.reports, limits, storm.end())
    lanes.push(rising)
    lanes.push(falling)
  }

  Reconstruction { lanes, tally }
}

// A pass with two reports that reach the storm's hours reaches them too, so it isn't left out.
proof fn keeps_plowing_in_storm(
  kept: [Pass],
  found: [Pass],
  reports: [Report],
  limits: GapLimits,
  storm_end: Int,
) {
  require every pass in found {
    if reach_storm(pass.start(), pass.finish(), storm_end) { kept.has(pass) }
  }

  require every lane: Lane { has_all_plowing(found, lane, reports, limits, storm_end) }
  claim every lane: Lane { has_all_plowing(kept, lane, reports, limits, storm_end) }
}

proof fn keeps_own_passes(
  history: LaneHistory,
  all_passes: [Pass],
  reports: [Report],
  limits: GapLimits,
  storm_end: Int,
) {
  require history.passes == all_passes.filter(pass => pass.start().lane == history.lane)
  require every pass in all_passes {
    pass.is_shown_by(reports, limits)
      and pass.is_whole(reports, limits)
      and reach_storm(pass.start(), pass.finish(), storm_end)
  }

  require has_all_plowing(all_passes, history.lane, reports, limits, storm_end),
    never_overlap(all_passes)
  claim history.has_own_passes(reports, limits, storm_end)
}

fn lane_history(route: Route, lane: Lane, all_passes: [Pass], all_misses: [Miss]) -> LaneHistory {
  claim result.lane == lane
  claim result.passes == all_passes.filter(pass => pass.start().lane == lane)
  claim result.follows_passes()
  claim tile(result.spans(), route.sections)

  passes = all_passes.filter(pass => pass.start().lane == lane)
  misses = Misses(all_misses.filter(miss => miss.first.lane == lane))
  ends = passes.flat_map(pass => [pass.start().milepost, pass.finish().milepost]).sorted()
  prove every pass in passes {
    ends.has(pass.start().milepost) and ends.has(pass.finish().milepost)
  }

  spans = cut_route(route, ends)
  stretches = stretches_of(lane, spans, passes)
  prove stretches.map(stretch => stretch.span) == spans
  LaneHistory { lane, passes, misses, stretches }
}

pub fn history_of(lanes: [LaneHistory], lane: Lane) -> read LaneHistory {
  lanes.first_where(history => history.lane == lane) else panic("every lane has a history")
}
