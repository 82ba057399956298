// Finds when each stretch was deeper than its section allows.
import ./history { LaneHistory }
import ./snowfall { Snowfall }
import ./spots { Nearby, SpotLength, nearby_clearing }
import ./storm { Section, Storm }
import ./stretch { Stretch }
import ./units { Block, Span }

// One stretch, from when it got too deep until it was cleared or the storm ended. `stretch` is a
// position in its lane's history. It goes to a spot if it has a `nearby` clearing, or else to a
// patch.
pub data Overrun { stretch: Size, section: Section, block: Block, peak_mm: Int, nearby: Nearby? }

// Whether the stretch was too deep all through this overrun, and at its deepest had `peak_mm`.
pub spec fn Overrun.is_true_of(
  self,
  stretch: Stretch,
  section: Section,
  snowfall: Snowfall,
) -> Bool {
  opaque
  period = @block.period
  @block.span == stretch.span
    and @section == section
    and 0 <= period.start
    and period.end <= snowfall.end()
    and @peak_mm == stretch.snow_since_clearing(snowfall, period.end - 1)
    and every time in period.start..period.end {
      section.allowed_mm < stretch.snow_since_clearing(snowfall, time) <= @peak_mm
    }
}

pub spec fn Overrun.is_true_in(self, storm: Storm, history: LaneHistory) -> Bool {
  history.stretches.get(@stretch) is some(stretch)
    and @is_true_of(stretch, storm.section_of(stretch), storm.snowfall_on(stretch))
}

pub spec fn is_too_deep(storm: Storm, stretch: Stretch, time: Int) -> Bool {
  stretch.snow_since_clearing(storm.snowfall_on(stretch), time)
    > storm.section_of(stretch).allowed_mm
}

pub spec fn Overrun.has(self, span: Span, time: Int) -> Bool {
  @block.span == span and @block.period.has(time)
}

// In order of stretch, and then of time.
pub fn overruns_in(storm: Storm, history: LaneHistory, spot_length: SpotLength?) -> List<Overrun> {
  claim every overrun in result { overrun.is_true_in(storm, history) }
  claim every stretch in history.stretches {
    every time in 0..storm.end() {
      if is_too_deep(storm, stretch, time) {
        any overrun in result { overrun.has(stretch.span, time) }
      }
    }
  }

  var overruns = List<Overrun>()
  for index, stretch in history.stretches {
    invariant every overrun in overruns { overrun.is_true_in(storm, history) }
    invariant every done in history.stretches[..index] {
      every time in 0..storm.end() {
        if is_too_deep(storm, done, time) {
          any overrun in overruns { overrun.has(done.span, time) }
        }
      }
    }

    overruns.append(
      overruns_on(
        history.stretches,
        index,
        storm.section_of(stretch),
        storm.snowfall_on(stretch),
        spot_length,
      )
    )
  }

  overruns
}

fn overruns_on(
  stretches: [Stretch],
  index: Size,
  section: Section,
  snowfall: Snowfall,
  spot_length: SpotLength?,
) -> List<Overrun> {
  claim every overrun in result {
    overrun.stretch == index and overrun.is_true_of(stretches[index], section, snowfall)
  }

  claim every time in 0..snowfall.end() {
    if stretches[index].snow_since_clearing(snowfall, time) > section.allowed_mm {
      any overrun in result { overrun.has(stretches[index].span, time) }
    }
  }

  stretch = stretches[index]
  stretch.deeper_than(snowfall, section.allowed_mm).map(period => Overrun {
    stretch: index,
    section,
    block: Block { span: stretch.span, period },
    peak_mm: stretch.depth_at(snowfall, period.end - 1),
    nearby: if spot_length is some(length) {
      nearby_clearing(stretches, index, stretch.wait_behind(period), length)
    } else {
      none
    },
  })
}
