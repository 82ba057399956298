// Finds when each stretch was deeper than its section allows.
import ./history { LaneHistory }
import ./snowfall { Snowfall }
import ./spots { Nearby, SpotLength, follows_spot_rule, nearby_clearing }
import ./storm { Section, Storm }
import ./stretch { Stretch }
import ./units { Block, Period, Span }

// One stretch, from when it got too deep until it was cleared or the storm ended. `stretch` is a
// position in its lane's history.
pub data Overrun { stretch: Size, section: Section, block: Block, peak_mm: Int, nearby: Nearby? }

// What an overrun goes to.
pub type Kind = patch | spot

pub fn Overrun.kind(self) -> Kind {
  if @nearby is none { :patch } else { :spot }
}

// The same rule, for claims. It shares no code with `kind`.
pub spec fn Overrun.belongs_in(self, kind: Kind) -> Bool {
  match kind {
    :patch => @nearby is none
    :spot => @nearby is not none
  }
}

// Whether the stretch was too deep all through this overrun, and at its deepest had `peak_mm`.
pub spec fn Overrun.is_true_of(
  self,
  stretch: Stretch,
  section: Section,
  snowfall: Snowfall,
) -> Bool {
  opaque
  period = @block.period
  @block.span == stretch.span
    and @section == section
    and 0 <= period.start
    and period.end <= snowfall.end()
    and @peak_mm == stretch.snow_since_clearing(snowfall, period.end - 1)
    and every time in period.start..period.end {
      section.allowed_mm < stretch.snow_since_clearing(snowfall, time) <= @peak_mm
    }
}

pub spec fn Overrun.is_true_in(self, storm: Storm, history: LaneHistory) -> Bool {
  history.stretches.get(@stretch) is some(stretch)
    and @is_true_of(stretch, storm.section_of(stretch), storm.snowfall_on(stretch))
}

// Whether it's marked as a spot's just if the wait that it's in is a spot's.
pub spec fn Overrun.is_marked_rightly(
  self,
  stretches: [Stretch],
  storm_end: Int,
  spot_length: SpotLength?,
) -> Bool {
  opaque
  length = spot_length else return @nearby is none
  stretches.get(@stretch) is some(stretch) and every wait: Period {
    if stretch.is_whole_wait(wait, storm_end) and wait.overlaps(@block.period) {
      follows_spot_rule(@nearby, stretches, @stretch, wait, length)
    }
  }
}

pub spec fn is_too_deep(storm: Storm, stretch: Stretch, time: Int) -> Bool {
  stretch.snow_since_clearing(storm.snowfall_on(stretch), time)
    > storm.section_of(stretch).allowed_mm
}

pub spec fn Overrun.has(self, span: Span, time: Int) -> Bool {
  @block.span == span and @block.period.has(time)
}

// In order of stretch, and then of time.
pub fn overruns_in(storm: Storm, history: LaneHistory, spot_length: SpotLength?) -> List<Overrun> {
  claim every overrun in result { overrun.is_true_in(storm, history) }
  claim every overrun in result {
    overrun.is_marked_rightly(history.stretches, storm.end(), spot_length)
  }

  claim every stretch in history.stretches {
    every time in 0..storm.end() {
      if is_too_deep(storm, stretch, time) {
        any overrun in result { overrun.has(stretch.span, time) }
      }
    }
  }

  var overruns = List<Overrun>()
  for index, stretch in history.stretches {
    // Each overrun so far was too deep.
    invariant every overrun in overruns { overrun.is_true_in(storm, history) }

    // Each is marked as the rule for spots says.
    invariant every overrun in overruns {
      overrun.is_marked_rightly(history.stretches, storm.end(), spot_length)
    }

    // None is missing from the stretches so far.
    invariant every done in history.stretches[..index] {
      every time in 0..storm.end() {
        if is_too_deep(storm, done, time) {
          any overrun in overruns { overrun.has(done.span, time) }
        }
      }
    }

    overruns.append(
      overruns_on(
        history.stretches,
        index,
        storm.section_of(stretch),
        storm.snowfall_on(stretch),
        spot_length,
      )
    )
  }

  overruns
}

fn overruns_on(
  stretches: [Stretch],
  index: Size,
  section: Section,
  snowfall: Snowfall,
  spot_length: SpotLength?,
) -> List<Overrun> {
  claim every overrun in result {
    overrun.stretch == index and overrun.is_true_of(stretches[index], section, snowfall)
  }

  claim every overrun in result {
    overrun.is_marked_rightly(stretches, snowfall.end(), spot_length)
  }

  claim every time in 0..snowfall.end() {
    if stretches[index].snow_since_clearing(snowfall, time) > section.allowed_mm {
      any overrun in result { overrun.has(stretches[index].span, time) }
    }
  }

  stretch = stretches[index]
  stretch.deeper_than(snowfall, section.allowed_mm).map(period => Overrun {
    stretch: index,
    section,
    block: Block { span: stretch.span, period },
    peak_mm: stretch.depth_at(snowfall, period.end - 1),
    nearby: if spot_length is some(length) {
      nearby_clearing(stretches, index, stretch.wait_behind(period), length)
    } else {
      none
    },
  })
}
