// Reads each explanation of a drawn storm, and checks every sentence against the plows' reports.
import ./causes { explain }
import ./counties { Seed, drawn_flurry, drawn_spot_length, drawn_storm, spot_lengths, tight_limits }
import ./history { LaneHistory, reconstruct }
import ./patches { Patch, ranking_of }
import ./replay {
  Buried, Leg, Replay, Spell, Strip, date_and_time, mile, replay, shared_road, weekday_and_time,
}
import ./reports { Report }
import ./storm { Storm }
import ./units { Lane }

// What a sentence about one patch or spot is checked against.
data Facts { model: Replay, patch: Buried, is_spot: Bool, storm_end: Int }

fn Facts.clock(self, time: Int) -> Text {
  if 0 <= time <= @storm_end { return weekday_and_time(time) }
  stamp = date_and_time(time)
  "{stamp[8..10].trim_prefix("0")} Jan 2027 {stamp[11..16]}"
}

fn Facts.place(self, report: Report) -> Text {
  "mile {mile(report.milepost)} ({@clock(report.time.second)})"
}

// When the snow of this spell began to pile up.
fn Facts.bare_at(self, spell: Spell) -> Int {
  earlier = @model.strips[spell.strip].cleared.filter(clearing => clearing.0 <= spell.start)
  max(earlier.last()?.0 else 0, 0)
}

// The one true sentence about the wait that led to this spell.
fn Facts.wait_sentence(self, spell: Spell) -> Text {
  strip = @model.strips[spell.strip]
  (start, end) = (@bare_at(spell), spell.end)
  expect not strip.cleared.any(clearing => start < clearing.0 < end)
  expect end == @storm_end or strip.cleared.any(clearing => clearing.0 == end)

  var when = "from {@clock(start)} to {@clock(end)}"
  if start == 0 { when = "from the storm's start to {@clock(end)}" }
  if end == @storm_end { when = "from {@clock(start)} to the storm's end" }
  if start == 0 and end == @storm_end { when = "during the storm" }
  "No known pass at mile {mile(strip.low)}-{mile(strip.high)} {when}."
}

// The sentences about depth, or none if this spell's wait reached just the patch's.
fn Facts.depth_sentences(self, spell: Spell) -> List<Text> {
  depths = @model.strips[spell.strip].depths
  reached = depths[@bare_at(spell)..=spell.end].max() else panic("a wait has a second")
  worst = @model.worst(@patch)
  if reached == worst.depth { return [] }
  [
    "That stretch reached {reached} mm.",
    "The {worst.depth} mm was at mile {mile(worst.low)}-{mile(worst.high)}.",
  ]
}

// Whether at most half of the patch was too deep for longer than this, and at most half for less.
fn Facts.is_typical(self, spell: Spell) -> Bool {
  var shorter = 0, longer = 0
  for other in @patch.spells {
    area =
      (@model.strips[other.strip].high - @model.strips[other.strip].low) * (other.end - other.start)
    if other.end - other.start < spell.end - spell.start { shorter += area }
    if other.end - other.start > spell.end - spell.start { longer += area }
  }

  2 * max(shorter, longer) <= @patch.area
}

// The sentence about the other direction, or none if it was plowed less than twice.
fn Facts.other_way_sentence(self, spell: Spell) -> Text? {
  strip = @model.strips[spell.strip]
  across = @model.strips.filter(
    other => other.lane.route == strip.lane.route
      and other.lane != strip.lane
      and other.low < strip.high
      and strip.low < other.high
  )
  count = try across
    .map(other => other.cleared.count(clearing => @bare_at(spell) <= clearing.0 < spell.end))
    .min()
  if count < 2 { none } else { "The other direction was plowed {count} times meanwhile." }
}

// The sentence that ends a spot's explanation.
fn Facts.nearby_sentence(self, spell: Spell) -> Text? {
  if not @is_spot { return none }
  var rows = List<(Int, Text)>()
  for row in shared_road(@model.strips, spell.strip, @bare_at(spell), spell.end).1 {
    strip = @model.strips[row]
    for (time, plow) in strip.inside(@bare_at(spell), spell.end) {
      rows.push(
        (
          time,
          "Plow {plow} cleared nearby mile {mile(strip.low)}-{mile(strip.high)} at {@clock(time)}.",
        )
      )
    }
  }

  rows.sorted_by(row => row.0)[0].1
}

// The legs that left one of the patch's stretches during its wait, with snow on it, and more than
// 15 minutes after any clearing that began the wait.
fn Facts.legs_over_patch(self) -> List<Leg> {
  @model.legs.filter(
    leg => leg.drives(@patch.lane) and @patch.spells.any(spell => {
      strip = @model.strips[spell.strip]
      exit = if strip.lane.direction == :rising { strip.high } else { strip.low }
      left = leg.time_after((exit - leg.from.milepost).abs())
      start = @bare_at(spell)
      min(leg.from.milepost, leg.to.milepost) < strip.high
        and strip.low < max(leg.from.milepost, leg.to.milepost)
        and start <= left < spell.end
        and strip.depths[left] >= 1
        and (left - start > 900 or strip.cleared.all(clearing => clearing.0 != start))
    })
  )
}

// Every way to join some of these legs end to end.
fn chains(legs: [Leg]) -> List<Leg> {
  var found = List<Leg>()
  for first, leg in legs {
    found.push(leg)
    for last in first + 1..legs.size {
      if legs[last].from != legs[last - 1].to { break }
      found.push(Leg { from: leg.from, to: legs[last].to })
    }
  }

  found
}

fn longest(runs: [Leg]) -> List<Leg> {
  runs.filter(run => runs.all(other => other.miles() <= run.miles()))
}

// The true sentences about the longest raised blade. There are several if some tie.
fn Facts.blade_sentences(self) -> List<Text> {
  legs = @legs_over_patch().filter(leg => not leg.is_too_long())
  runs = chains(legs.filter(leg => leg.from.blade == :up and leg.to.blade == :up))
  if runs.is_empty() {
    raised = legs.flat_map(leg => [leg.from, leg.to]).filter(report => report.blade == :up)
    return raised.map(report => "Plow {report.plow} had its blade up at {@place(report)}.")
  }

  longest(runs).map(
    run => "Plow {run.from.plow} had its blade up between {@place(run.from)} and {@place(run.to)}."
  )
}

fn Facts.gap_sentences(self) -> List<Text> {
  longest(chains(@legs_over_patch().filter(leg => leg.is_too_long()))).map(
    run => "Plow {run.from.plow}'s reports are too far apart between {@place(run.from)} and {@place(run.to)}."
  )
}

fn Facts.expect_true_and_complete(self, take said: List<Text>) {
  wait = said.remove(0)
  nearby = if @is_spot { said.pop() } else { none }
  var depths = List<Text>()
  while said.first() is some(next) and next.contains(" mm") { depths.push(said.remove(0)) }
  spells = @patch.spells.filter(
    spell => @wait_sentence(spell) == wait
      and @depth_sentences(spell) == depths
      and @nearby_sentence(spell) == nearby
      and @is_typical(spell)
  )
  expect not spells.is_empty()

  for true_ones in [@blade_sentences(), @gap_sentences()] {
    if true_ones.is_empty() { continue }
    expect said.first() is some(sentence) and true_ones.has(sentence)
    _ = said.remove(0)
  }

  expect said.size <= 1 and spells.any(spell => @other_way_sentence(spell) == said.first())
}

test "every sentence is true of the reports, and no cause is left out" (seed: Seed) {
  set_time_limit(120s)
  storm = drawn_storm(seed)
  lanes = reconstruct(storm, tight_limits).lanes
  for spot_length in spot_lengths(seed) {
    model = replay(storm, spot_length)
    ranking = ranking_of(storm, lanes, spot_length)
    for (ranked, wanted, is_spot) in [
      (ranking.patches, model.patches, false),
      (ranking.spots, model.spots, true),
    ] {
      for index, patch in ranked {
        facts = Facts { model, patch: wanted[index], is_spot, storm_end: storm.hours * 3600 }
        facts.expect_true_and_complete(explain(storm, lanes, patch))
      }
    }
  }
}

// The time that a sentence names, to the minute.
fn time_named(words: Str, storm_end: Int) -> Int {
  if words == "the storm's start" { return 0 }
  if words == "the storm's end" { return storm_end }
  List
      .filled_by(storm_end / 60 + 1, minute => minute * 60)
      .first_where(time => weekday_and_time(time) == words)
    else panic("a time is in the storm")
}

// Whether a reader would take these words to rule out a pass at `time`. A time with no seconds may
// be anywhere in its minute.
fn rules_out(words: Str, time: Int, storm_end: Int) -> Bool {
  if words == "during the storm" { return 0 < time < storm_end }
  (preposition, some(rest)) = words.cut(' ') else panic("a wait has a time")
  match (preposition, rest.cut_text(" to ")) {
    ("after", (start, none)) => time_named(start, storm_end) + 60 <= time
    ("until", (end, none)) => time < time_named(end, storm_end)
    ("from", (start, some(end))) =>
      time_named(start, storm_end) + 60 <= time < time_named(end, storm_end)
    else => panic("a reader knows these words")
  }
}

// The stretch that a sentence names, as in "mile 0-0.1".
fn strip_named(sentence: Str, lane: Lane, strips: [Strip]) -> read Strip {
  miles =
    (sentence.cut_text(" at mile ").1 else panic("it has a place")).trim_suffix(".").cut(' ').0
  strips.first_where(each => each.lane == lane and "{mile(each.low)}-{mile(each.high)}" == miles)
    else panic("a place is a stretch")
}

// The patches when there are no spots, and then the patches and spots when there may be.
fn of_every_kind(storm: Storm, lanes: [LaneHistory], seed: Seed) -> List<Patch> {
  spot_lengths(seed).flat_map(spot_length => {
    ranking = ranking_of(storm, lanes, spot_length)
    ranking.patches + ranking.spots
  })
}

// These four go by what the words mean, and not by how they were chosen.
test "no explanation denies a pass that the reports show, at any time" (seed: Seed) {
  set_time_limit(120s)
  storm = drawn_flurry(seed)
  strips = replay(storm).strips
  lanes = reconstruct(storm, tight_limits).lanes
  for patch in of_every_kind(storm, lanes, seed) {
    sentence = explain(storm, lanes, patch)[0]
    (_, some(words)) = sentence.trim_prefix("No known pass at mile ").trim_suffix(".").cut(' ')
      else panic("a wait has a place and a time")
    strip = strip_named(sentence, patch.lane, strips)
    expect strip.passed.filter(time => rules_out(words, time, storm.end())) == []
  }
}

test "each stretch that's named reached the depth that a reader would give it" (seed: Seed) {
  set_time_limit(120s)
  storm = drawn_storm(seed)
  strips = replay(storm).strips
  lanes = reconstruct(storm, tight_limits).lanes
  for patch in of_every_kind(storm, lanes, seed) {
    said = explain(storm, lanes, patch)

    // Unless told otherwise, a reader takes the patch's depth to be that of the stretch.
    var depths: List<(Text, Int)> = [(said[0], patch.worst.peak_mm)]
    for sentence in said {
      mm = sentence.cut_text(" mm").0.cut_last(' ').1?.to_int() else continue
      if sentence.starts_with("That stretch") {
        depths[0].1 = mm
      } else {
        depths.push((sentence, mm))
      }
    }

    for (sentence, mm) in depths {
      expect strip_named(sentence, patch.lane, strips).depths.has(mm)
    }
  }
}

test "the plow that a spot names did clear road that's nearby, while the spot waited" (seed: Seed) {
  set_time_limit(120s)
  storm = drawn_storm(seed)
  strips = replay(storm).strips
  lanes = reconstruct(storm, tight_limits).lanes
  for spot in ranking_of(storm, lanes, drawn_spot_length(seed)).spots {
    said = explain(storm, lanes, spot)
    ["Plow", plow, "cleared", "nearby", "mile", miles, "at", day, time] = said[said.size
          - 1].trim_suffix(".")
        .words()
        .list()
      else panic("a spot ends with a nearby clearing")
    waiting = strip_named(said[0], spot.lane, strips)
    cleared = strip_named("It was at mile {miles}.", spot.lane, strips)
    expect 0
      <= max(cleared.low - waiting.high, waiting.low - cleared.high)
      < drawn_spot_length(seed)

    words = said[0].trim_prefix("No known pass at mile ").trim_suffix(".").cut(' ').1
      else panic("a wait has a time")
    expect cleared.cleared.any(
      ((second, name)) => name == plow
        and weekday_and_time(second) == "{day} {time}"
        and rules_out(words, second, storm.end())
    )
  }
}

// Whether, in some second, the truck was on this strip while it had snow and no plow had just been.
fn met_snow(leg: Leg, strip: Strip) -> Bool {
  (near, far) = if strip.lane.direction == :rising {
    (strip.low - leg.from.milepost, strip.high - leg.from.milepost)
  } else {
    (leg.from.milepost - strip.high, leg.from.milepost - strip.low)
  }

  if not leg.drives(strip.lane) or far <= 0 or near >= leg.miles() { return false }
  for time in leg.time_after(max(near, 0))..=leg.time_after(far) {
    is_just_cleared = strip.cleared.any(clearing => max(time - 900, 0) <= clearing.0 <= time)
    if strip.depths.get(time) is some(mm) and mm > 0 and not is_just_cleared { return true }
  }

  false
}

test "no truck is blamed if it crossed only bare or just-cleared road" (seed: Seed) {
  set_time_limit(120s)
  storm = drawn_storm(seed)
  model = replay(storm)
  lanes = reconstruct(storm, tight_limits).lanes
  for patch in of_every_kind(storm, lanes, seed) {
    strips = model.strips.filter(
      strip => strip.lane == patch.lane
        and patch.overruns.any(each => each.block.span.low == strip.low)
    )
    for sentence in explain(storm, lanes, patch) {
      is_gap = sentence.contains(" too far apart ")
      if not is_gap and not sentence.contains(" blade up ") { continue }
      plow = sentence.trim_prefix("Plow ").cut(' ').0.trim_suffix("'s")
      legs = model.legs.filter(
        leg => leg.from.plow == plow and leg.is_too_long() == is_gap and not leg.plows(patch.lane)
      )
      expect legs.any(leg => strips.any(strip => met_snow(leg, strip)))
    }
  }
}
