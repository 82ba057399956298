// Finds when each stretch was deeper than its section allows.
import ./history { LaneHistory }
import ./snowfall { Snowfall }
import ./storm { Section, Storm }
import ./stretch { Stretch }
import ./units { Block, Span }

// One stretch, from when it got too deep until it was cleared or the storm ended. `stretch` is a
// position in its lane's history.
pub data Overrun { stretch: Size, section: Section, block: Block, peak_mm: Int }

// Whether the stretch was too deep all through this overrun, and at its deepest had `peak_mm`.
pub spec fn Overrun.is_true_of(
  self,
  stretch: Stretch,
  section: Section,
  snowfall: Snowfall,
) -> Bool {
  opaque
  period = @block.period
  @block.span == stretch.span
    and @section == section
    and 0 <= period.start
    and period.end <= snowfall.end()
    and @peak_mm == stretch.snow_since_clearing(snowfall, period.end - 1)
    and every time in period.start..period.end {
      section.allowed_mm < stretch.snow_since_clearing(snowfall, time) <= @peak_mm
    }
}

pub spec fn Overrun.is_true_in(self, storm: Storm, history: LaneHistory) -> Bool {
  history.stretches.get(@stretch) is some(stretch)
    and @is_true_of(stretch, storm.section_of(stretch), storm.snowfall_on(stretch))
}

pub spec fn is_too_deep(storm: Storm, stretch: Stretch, time: Int) -> Bool {
  stretch.snow_since_clearing(storm.snowfall_on(stretch), time)
    > storm.section_of(stretch).allowed_mm
}

pub spec fn Overrun.has(self, span: Span, time: Int) -> Bool {
  @block.span == span and @block.period.has(time)
}

// In order of stretch, and then of time.
pub fn overruns_in(storm: Storm, history: LaneHistory) -> List<Overrun> {
  claim every overrun in result { overrun.is_true_in(storm, history) }
  claim every stretch in history.stretches {
    every time in 0..storm.end() {
      if is_too_deep(storm, stretch, time) {
        any overrun in result { overrun.has(stretch.span, time) }
      }
    }
  }

  var overruns = List<Overrun>()
  for index, stretch in history.stretches {
    invariant every overrun in overruns { overrun.is_true_in(storm, history) }
    invariant every done in history.stretches[..index] {
      every time in 0..storm.end() {
        if is_too_deep(storm, done, time) {
          any overrun in overruns { overrun.has(done.span, time) }
        }
      }
    }

    overruns.append(
      overruns_on(stretch, index, storm.section_of(stretch), storm.snowfall_on(stretch))
    )
  }

  overruns
}

fn overruns_on(
  stretch: Stretch,
  index: Size,
  section: Section,
  snowfall: Snowfall,
) -> List<Overrun> {
  claim every overrun in result {
    overrun.stretch == index and overrun.is_true_of(stretch, section, snowfall)
  }

  claim every time in 0..snowfall.end() {
    if stretch.snow_since_clearing(snowfall, time) > section.allowed_mm {
      any overrun in result { overrun.has(stretch.span, time) }
    }
  }

  stretch.deeper_than(snowfall, section.allowed_mm).map(period => Overrun {
    stretch: index,
    section,
    block: Block { span: stretch.span, period },
    peak_mm: stretch.depth_at(snowfall, period.end - 1),
  })
}
