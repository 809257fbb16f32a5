// What the driver sees as a source moves.
//
// The rules that compare two samples or two displays are stated and proved in proofs/display.stet.
part proofs/display

import ./amount { Distance, Source }
import ./ends { Ends }
import ./grid { Gap, Grid, Rounding, Shown, Target }

pub data Display { grid: Grid, rounding: Rounding, exact_zero: Bool = false, ends: Ends = Ends {} }
  where ends.are_on(grid) and ends.find_clash(rounding, exact_zero) is none

// Whether 0 has to be shown for this source, whatever the hysteresis.
pub spec fn Display.must_show_zero(self, source: Int) -> Bool { @exact_zero and source == 0 }

// Whether `shown` is on the grid, and on the permitted side of the source.
pub spec fn Display.may_round_to(self, shown: Int, source: Int) -> Bool {
  @grid.has(shown)
    and (@rounding is not :never_overstate or shown <= source)
    and (@rounding is not :never_understate or shown >= source)
}

// Whether `shown` keeps to the grid, the direction and the ends.
pub spec fn Display.may_show(self, shown: Int, source: Int) -> Bool {
  @may_round_to(shown, source) and not @ends.exclude(shown)
}

// Whether nothing that may be shown is closer to the source than `shown`.
pub spec fn Display.is_closest(self, shown: Int, source: Int) -> Bool {
  every other: Int {
    if @may_show(other, source) { (shown - source).abs() <= (other - source).abs() }
  }
}

// Rounds onto the grid, as if the gauge had no ends. It's inline because a replay spends most of
// its time here.
pub inline fn Display.round(self, target: Target) -> Shown {
  claim @may_round_to(result, target)
  claim every other: Int {
    if @may_round_to(other, target) { (result - target).abs() <= (other - target).abs() }
  }

  claim if @rounding is :nearest { result == @grid.round_to_nearest(target) }

  match @rounding {
    :never_overstate => @grid.round_down(target)
    :nearest => @grid.round_to_nearest(target)
    :never_understate => @grid.round_up(target)
  }
}

// Returns what a drive that starts at `source` shows first.
pub fn Display.first(self, source: Source) -> Shown {
  claim @may_show(result, source) and @is_closest(result, source)
  claim result == @ends.stop(@round(source))
  claim if @must_show_zero(source) { result == 0 }

  @ends.stop(@round(source))
}

// Returns the least target that rounds to the top of a gap.
pub fn Display.threshold(self, gap: Gap) -> Int {
  proved require @grid.has_gap(gap)

  claim every target: Target { (@round(target) <= gap.below) == (target < result) }

  width = gap.width()
  gap.below + match @rounding {
    :never_overstate => width
    :nearest => if gap.below < 0 { width / 2 + 1 } else { (width + 1) / 2 }
    :never_understate => 1
  }
}

// Returns the display that treats each source as this one treats its negative.
pub fn Display.mirrored(self) -> Display {
  rounding: Rounding = match @rounding {
    :never_overstate => :never_understate
    :nearest => :nearest
    :never_understate => :never_overstate
  }

  Display { ..self, rounding, ends: @ends.mirrored() }
}

// Returns what follows `shown` when the source moves to `source`.
//
// Two kinds of source set the digits whatever the hysteresis: an exact zero, and one that pins them
// to an end.
//
// For any other, the digits move only as far as the source has cleared by the hysteresis, and stop
// at the ends. If they jumped to the plainly rounded value, they could land just past a threshold,
// and the least noise would bring them back. They never lag on the side of the source where they
// may not be.
pub fn Display.next(self, shown: Shown, source: Source, hysteresis: Distance) -> Shown {
  claim if @grid.has(shown) { @may_show(result, source) }
  claim if @grid.has(shown) and hysteresis == 0 { @is_closest(result, source) }

  // Digits that could have stayed never move further from the source.
  claim if @may_show(shown, source) { (result - source).abs() <= (shown - source).abs() }

  // They never stick, but lag plain rounding by at most the hysteresis.
  claim if @must_show_zero(source) {
    result == 0
  } else if @grid.has(shown) {
    @ends.stop(@round(source - hysteresis)) <= result <= @ends.stop(@round(source + hysteresis))
  }

  if @exact_zero and source == 0 { return 0 }
  if @ends.pinned_end(@rounding, source) is some(end) { return end }

  if source > shown {
    delay = if @rounding is :never_understate { 0 } else { hysteresis }
    @ends.stop(max(shown, @round(source - delay)))
  } else {
    delay = if @rounding is :never_overstate { 0 } else { hysteresis }
    @ends.stop(min(shown, @round(source + delay)))
  }
}

// Whether the digits change at sample `first`, stand still, and then go the other way at `second`.
pub spec fn turns_back(timeline: [Shown], first: Int, second: Int) -> Bool {
  0 < first < second < timeline.size
    and (every i in first..second { timeline[i] == timeline[first] })
    and ((timeline[first - 1] < timeline[first] and timeline[second] < timeline[first])
      or (timeline[first - 1] > timeline[first] and timeline[second] > timeline[first]))
}

// Returns what's shown at each sample of one drive. The first sample is rounded plainly.
pub fn Display.replay(self, sources: [Source], hysteresis: Distance) -> List<Shown> {
  claim result.size == sources.size
  claim every i in 0..sources.size { @may_show(result[i], sources[i]) }
  claim every i in 0..sources.size {
    if @must_show_zero(sources[i]) { result[i] == 0 }
  }

  claim every i in 0..sources.size { @ends.shows_pinned_end(@rounding, result[i], sources[i]) }

  claim if sources.size > 0 { result[0] == @first(sources[0]) }
  claim every i in 1..sources.size { result[i] == @next(result[i - 1], sources[i], hysteresis) }

  // So if plain rounding breaks an error limit, every amount of hysteresis does.
  claim if hysteresis == 0 {
    every i in 0..sources.size { @is_closest(result[i], sources[i]) }
  }

  var timeline = List<Shown>()
  timeline.reserve(sources.size)
  for source in sources {
    shown = if timeline.last() is some(before) {
      @next(before, source, hysteresis)
    } else {
      @first(source)
    }

    timeline.push(shown)
  }

  timeline
}

// The limit goes by the size of the true value, and an error of exactly the limit is allowed.
pub spec fn Display.is_within_limit(self, shown: Int, source: Int) -> Bool {
  every i in 0..@grid.bands.size {
    if @grid.is_in_band(source, i) { (shown - source).abs() <= @grid.bands[i].max_error }
  }
}

pub fn Display.breaks_limit(self, shown: Shown, source: Source) -> Bool {
  claim result == not @is_within_limit(shown, source)

  (shown - source).abs() > @grid.band_of(source).max_error
}
