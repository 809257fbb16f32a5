// What the driver sees as a source moves.
//
// The rules that compare two samples or two displays are stated and proved in proofs/display.stet.
part proofs/display

import ./amount { Distance, Source }
import ./grid { Gap, Grid, Shown, Target }

pub table Rounding | description: Str {
  never_overstate  | "never overstates"
  nearest          | "rounds to nearest"
  never_understate | "never understates"
}

pub data Display {
  grid: Grid,
  rounding: Rounding,
  exact_zero: Bool = false,
  min_shown: Source? = none,
  max_shown: Source? = none,
}
  where is_end_of(grid, min_shown)
    and is_end_of(grid, max_shown)
    and are_in_order(min_shown, max_shown)
    and find_clash(rounding, exact_zero, min_shown, max_shown) is none

fn is_end_of(grid: Grid, end: Source?) -> Bool {
  if end is some(value) { grid.can_show(value) } else { true }
}

pub fn are_in_order(min_shown: Source?, max_shown: Source?) -> Bool {
  if min_shown is some(least) and max_shown is some(most) { least < most } else { true }
}

// The direction and `exact_zero` outrank an end, so some source would take the digits past it.
pub table Clash   | message: Str {
  min_overstates  | `"min_shown" can't be kept with "never_overstate"`
  max_understates | `"max_shown" can't be kept with "never_understate"`
  min_above_zero  | `a "min_shown" above 0 can't be kept with "exact_zero"`
  max_below_zero  | `a "max_shown" below 0 can't be kept with "exact_zero"`
}

pub fn find_clash(
  rounding: Rounding,
  exact_zero: Bool,
  min_shown: Source?,
  max_shown: Source?,
) -> Clash? {
  if min_shown is not none and rounding is :never_overstate { return :min_overstates }
  if max_shown is not none and rounding is :never_understate { return :max_understates }
  if exact_zero and min_shown is some(least) and least > 0 { return :min_above_zero }
  if exact_zero and max_shown is some(most) and most < 0 { return :max_below_zero }
  none
}

// Whether 0 has to be shown for this source, whatever the hysteresis.
pub spec fn Display.must_show_zero(self, source: Int) -> Bool { @exact_zero and source == 0 }

// Whether `shown` is the end that the source is at or past, if it's at one and rounds to nearest.
pub spec fn Display.shows_a_reached_end(self, shown: Int, source: Int) -> Bool {
  @rounding is not :nearest
    or ((if @min_shown is some(least) and source <= least { shown == least })
      and (if @max_shown is some(most) and source >= most { shown == most }))
}

// Whether `shown` is on the grid, and on the permitted side of the source.
pub spec fn Display.may_round_to(self, shown: Int, source: Int) -> Bool {
  @grid.has(shown)
    and (@rounding is not :never_overstate or shown <= source)
    and (@rounding is not :never_understate or shown >= source)
}

pub spec fn Display.is_past_an_end(self, shown: Int) -> Bool {
  (@min_shown is some(least) and shown < least) or (@max_shown is some(most) and shown > most)
}

// Whether `shown` keeps to the grid, the direction and the ends.
pub spec fn Display.may_show(self, shown: Int, source: Int) -> Bool {
  @may_round_to(shown, source) and not @is_past_an_end(shown)
}

// Whether nothing that may be shown is closer to the source than `shown`.
pub spec fn Display.is_closest(self, shown: Int, source: Int) -> Bool {
  every other: Int {
    if @may_show(other, source) { (shown - source).abs() <= (other - source).abs() }
  }
}

// Rounds onto the grid, as if the gauge had no ends.
pub fn Display.round(self, target: Target) -> Shown {
  claim @may_round_to(result, target)
  claim every other: Int {
    if @may_round_to(other, target) { (result - target).abs() <= (other - target).abs() }
  }

  claim if @rounding is :nearest { result == @grid.round_to_nearest(target) }

  match @rounding {
    :never_overstate => @grid.round_down(target)
    :nearest => @grid.round_to_nearest(target)
    :never_understate => @grid.round_up(target)
  }
}

pub fn Display.stop(self, shown: Shown) -> Shown {
  claim not @is_past_an_end(result)
  claim if @is_past_an_end(shown) {
    if result > shown { @min_shown == result } else { @max_shown == result }
  } else {
    result == shown
  }

  if @min_shown is some(least) and shown < least { return least }
  if @max_shown is some(most) and shown > most { return most }
  shown
}

// Returns the end that the digits go straight to for this source, whatever the hysteresis.
//
// The other roundings have none, since the least noise would take their digits off the end again.
pub fn Display.reached_end(self, source: Source) -> Source? {
  if @rounding is not :nearest { return none }
  if @min_shown is some(least) and source <= least { return least }
  if @max_shown is some(most) and source >= most { return most }
  none
}

// Returns what a drive that starts at `source` shows first.
pub fn Display.first(self, source: Source) -> Shown {
  claim @may_show(result, source) and @is_closest(result, source)
  claim result == @stop(@round(source))
  claim if @must_show_zero(source) { result == 0 }

  @stop(@round(source))
}

// Returns the least target that rounds to the top of a gap.
pub fn Display.threshold(self, gap: Gap) -> Int {
  proved require @grid.has_gap(gap)

  claim every target: Target { (@round(target) <= gap.below) == (target < result) }

  width = gap.width()
  gap.below + match @rounding {
    :never_overstate => width
    :nearest => if gap.below < 0 { width / 2 + 1 } else { (width + 1) / 2 }
    :never_understate => 1
  }
}

// Returns the display that treats each source as this one treats its negative.
pub fn Display.mirrored(self) -> Display {
  rounding: Rounding = match @rounding {
    :never_overstate => :never_understate
    :nearest => :nearest
    :never_understate => :never_overstate
  }

  Display {
    ..self,
    rounding,
    min_shown: @max_shown.map(most => Source(-most)),
    max_shown: @min_shown.map(least => Source(-least)),
  }
}

// Returns what follows `shown` when the source moves to `source`.
//
// The digits move only as far as the source has cleared by the hysteresis. If they jumped to the
// plainly rounded value, they could land just past a threshold, and the least noise would bring
// them back. No hysteresis holds the digits on the side of the source where they may not be.
pub fn Display.next(self, shown: Shown, source: Source, hysteresis: Distance) -> Shown {
  claim if @grid.has(shown) { @may_show(result, source) }
  claim if @grid.has(shown) and hysteresis == 0 { @is_closest(result, source) }

  // Digits that could have stayed never move further from the source.
  claim if @may_show(shown, source) { (result - source).abs() <= (shown - source).abs() }

  // They never stick, but lag plain rounding by at most the hysteresis.
  claim if @must_show_zero(source) {
    result == 0
  } else if @grid.has(shown) {
    @stop(@round(source - hysteresis)) <= result <= @stop(@round(source + hysteresis))
  }

  if @exact_zero and source == 0 { return 0 }
  if @reached_end(source) is some(end) { return end }

  if source > shown {
    delay = if @rounding is :never_understate { 0 } else { hysteresis }
    @stop(max(shown, @round(source - delay)))
  } else {
    delay = if @rounding is :never_overstate { 0 } else { hysteresis }
    @stop(min(shown, @round(source + delay)))
  }
}

// Whether the digits change at sample `first`, stand still, and then go the other way at `second`.
pub spec fn turns_back(timeline: [Shown], first: Int, second: Int) -> Bool {
  0 < first < second < timeline.size
    and (every i in first..second { timeline[i] == timeline[first] })
    and ((timeline[first - 1] < timeline[first] and timeline[second] < timeline[first])
      or (timeline[first - 1] > timeline[first] and timeline[second] > timeline[first]))
}

// Returns what's shown at each sample of one drive. The first sample is rounded plainly.
pub fn Display.replay(self, sources: [Source], hysteresis: Distance) -> List<Shown> {
  claim result.size == sources.size
  claim every i in 0..sources.size { @may_show(result[i], sources[i]) }
  claim every i in 0..sources.size {
    if @must_show_zero(sources[i]) { result[i] == 0 }
  }

  claim every i in 0..sources.size { @shows_a_reached_end(result[i], sources[i]) }

  claim if sources.size > 0 { result[0] == @first(sources[0]) }
  claim every i in 1..sources.size { result[i] == @next(result[i - 1], sources[i], hysteresis) }

  // So if plain rounding breaks an error limit, every amount of hysteresis does.
  claim if hysteresis == 0 {
    every i in 0..sources.size { @is_closest(result[i], sources[i]) }
  }

  var timeline = List<Shown>()
  timeline.reserve(sources.size)
  for source in sources {
    shown = if timeline.last() is some(before) {
      @next(before, source, hysteresis)
    } else {
      @first(source)
    }

    timeline.push(shown)
  }

  timeline
}

// The limit goes by the size of the true value, and an error of exactly the limit is allowed.
pub spec fn Display.is_within_limit(self, shown: Int, source: Int) -> Bool {
  every i in 0..@grid.bands.size {
    if @grid.is_in_band(source, i) { (shown - source).abs() <= @grid.bands[i].max_error }
  }
}

pub fn Display.breaks_limit(self, shown: Shown, source: Source) -> Bool {
  claim result == not @is_within_limit(shown, source)

  (shown - source).abs() > @grid.band_of(source).max_error
}
