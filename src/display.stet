// What the driver sees as a source moves.
import ./amount { Distance, Source }
import ./grid { Gap, Grid, Shown, Target }

pub table Rounding | description: Str {
  never_overstate  | "never overstates"
  nearest          | "rounds to nearest"
  never_understate | "never understates"
}

pub data Display {
  grid: Grid,
  rounding: Rounding,
  exact_zero: Bool = false,
  min_shown: Source? = none,
  max_shown: Source? = none,
}
  where is_end_of(grid, min_shown)
    and is_end_of(grid, max_shown)
    and are_in_order(min_shown, max_shown)
    and find_clash(rounding, exact_zero, min_shown, max_shown) is none

fn is_end_of(grid: Grid, end: Source?) -> Bool {
  if end is some(value) { grid.can_show(value) } else { true }
}

pub fn are_in_order(min_shown: Source?, max_shown: Source?) -> Bool {
  if min_shown is some(least) and max_shown is some(most) { least < most } else { true }
}

// The direction and `exact_zero` outrank an end, so some source would take the digits past it.
pub table Clash   | message: Str {
  min_overstates  | `"min_shown" can't be kept with "never_overstate"`
  max_understates | `"max_shown" can't be kept with "never_understate"`
  min_above_zero  | `a "min_shown" above 0 can't be kept with "exact_zero"`
  max_below_zero  | `a "max_shown" below 0 can't be kept with "exact_zero"`
}

pub fn find_clash(
  rounding: Rounding,
  exact_zero: Bool,
  min_shown: Source?,
  max_shown: Source?,
) -> Clash? {
  if min_shown is not none and rounding is :never_overstate { return :min_overstates }
  if max_shown is not none and rounding is :never_understate { return :max_understates }
  if exact_zero and min_shown is some(least) and least > 0 { return :min_above_zero }
  if exact_zero and max_shown is some(most) and most < 0 { return :max_below_zero }
  none
}

// Whether 0 has to be shown for this source, whatever the hysteresis.
pub spec fn Display.must_show_zero(self, source: Int) -> Bool { @exact_zero and source == 0 }

// Whether `shown` is the end that the source is at or past, if it's at one and rounds to nearest.
pub spec fn Display.shows_a_reached_end(self, shown: Int, source: Int) -> Bool {
  @rounding is not :nearest
    or ((if @min_shown is some(least) and source <= least { shown == least })
      and (if @max_shown is some(most) and source >= most { shown == most }))
}

// Whether `shown` is on the grid, and on the permitted side of the source.
pub spec fn Display.may_round_to(self, shown: Int, source: Int) -> Bool {
  @grid.has(shown)
    and (@rounding is not :never_overstate or shown <= source)
    and (@rounding is not :never_understate or shown >= source)
}

pub spec fn Display.is_past_an_end(self, shown: Int) -> Bool {
  (@min_shown is some(least) and shown < least) or (@max_shown is some(most) and shown > most)
}

// Whether `shown` keeps to the grid, the direction and the ends.
pub spec fn Display.may_show(self, shown: Int, source: Int) -> Bool {
  @may_round_to(shown, source) and not @is_past_an_end(shown)
}

// Whether nothing that may be shown is closer to the source than `shown`.
pub spec fn Display.is_closest(self, shown: Int, source: Int) -> Bool {
  every other: Int {
    if @may_show(other, source) { (shown - source).abs() <= (other - source).abs() }
  }
}

// Rounds onto the grid, as if the gauge had no ends.
pub fn Display.round(self, target: Target) -> Shown {
  claim @may_round_to(result, target)
  claim every other: Int {
    if @may_round_to(other, target) { (result - target).abs() <= (other - target).abs() }
  }

  claim if @rounding is :nearest { result == @grid.round_to_nearest(target) }

  match @rounding {
    :never_overstate => @grid.round_down(target)
    :nearest => @grid.round_to_nearest(target)
    :never_understate => @grid.round_up(target)
  }
}

pub fn Display.stop(self, shown: Shown) -> Shown {
  claim not @is_past_an_end(result)
  claim if @is_past_an_end(shown) {
    if result > shown { @min_shown == result } else { @max_shown == result }
  } else {
    result == shown
  }

  if @min_shown is some(least) and shown < least { return least }
  if @max_shown is some(most) and shown > most { return most }
  shown
}

// Returns the end that the digits go straight to for this source, whatever the hysteresis.
//
// The other roundings have none, since the least noise would take their digits off the end again.
pub fn Display.reached_end(self, source: Source) -> Source? {
  if @rounding is not :nearest { return none }
  if @min_shown is some(least) and source <= least { return least }
  if @max_shown is some(most) and source >= most { return most }
  none
}

// Returns what a drive that starts at `source` shows first.
pub fn Display.first(self, source: Source) -> Shown {
  claim @may_show(result, source) and @is_closest(result, source)
  claim result == @stop(@round(source))
  claim if @must_show_zero(source) { result == 0 }

  @stop(@round(source))
}

// Returns the least target that rounds to the top of a gap.
pub fn Display.threshold(self, gap: Gap) -> Int {
  proved require @grid.has_gap(gap)

  claim every target: Target { (@round(target) <= gap.below) == (target < result) }

  width = gap.width()
  gap.below + match @rounding {
    :never_overstate => width
    :nearest => if gap.below < 0 { width / 2 + 1 } else { (width + 1) / 2 }
    :never_understate => 1
  }
}

// Returns the display that treats each source as this one treats its negative.
pub fn Display.mirrored(self) -> Display {
  rounding: Rounding = match @rounding {
    :never_overstate => :never_understate
    :nearest => :nearest
    :never_understate => :never_overstate
  }

  Display {
    ..self,
    rounding,
    min_shown: @max_shown.map(most => Source(-most)),
    max_shown: @min_shown.map(least => Source(-least)),
  }
}

// Returns what follows `shown` when the source moves to `source`.
//
// The digits move only as far as the source has cleared by the hysteresis. If they jumped to the
// plainly rounded value, they could land just past a threshold, and the least noise would bring
// them back. No hysteresis holds the digits on the side of the source where they may not be.
pub fn Display.next(self, shown: Shown, source: Source, hysteresis: Distance) -> Shown {
  claim if @grid.has(shown) { @may_show(result, source) }
  claim if @grid.has(shown) and hysteresis == 0 { @is_closest(result, source) }

  // Digits that could have stayed never move further from the source.
  claim if @may_show(shown, source) { (result - source).abs() <= (shown - source).abs() }

  // They never stick, but lag plain rounding by at most the hysteresis.
  claim if @must_show_zero(source) {
    result == 0
  } else if @grid.has(shown) {
    @stop(@round(source - hysteresis)) <= result <= @stop(@round(source + hysteresis))
  }

  if @exact_zero and source == 0 { return 0 }
  if @reached_end(source) is some(end) { return end }

  if source > shown {
    delay = if @rounding is :never_understate { 0 } else { hysteresis }
    @stop(max(shown, @round(source - delay)))
  } else {
    delay = if @rounding is :never_overstate { 0 } else { hysteresis }
    @stop(min(shown, @round(source + delay)))
  }
}

// Whether the digits change at sample `first`, stand still, and then go the other way at `second`.
pub spec fn turns_back(timeline: [Shown], first: Int, second: Int) -> Bool {
  0 < first < second < timeline.size
    and (every i in first..second { timeline[i] == timeline[first] })
    and ((timeline[first - 1] < timeline[first] and timeline[second] < timeline[first])
      or (timeline[first - 1] > timeline[first] and timeline[second] > timeline[first]))
}

// Returns what's shown at each sample of one drive. The first sample is rounded plainly.
pub fn Display.replay(self, sources: [Source], hysteresis: Distance) -> List<Shown> {
  claim result.size == sources.size
  claim every i in 0..sources.size { @may_show(result[i], sources[i]) }
  claim every i in 0..sources.size {
    if @must_show_zero(sources[i]) { result[i] == 0 }
  }

  claim every i in 0..sources.size { @shows_a_reached_end(result[i], sources[i]) }

  claim if sources.size > 0 { result[0] == @first(sources[0]) }
  claim every i in 1..sources.size { result[i] == @next(result[i - 1], sources[i], hysteresis) }

  // So if plain rounding breaks an error limit, every amount of hysteresis does.
  claim if hysteresis == 0 {
    every i in 0..sources.size { @is_closest(result[i], sources[i]) }
  }

  var timeline = List<Shown>()
  timeline.reserve(sources.size)
  for source in sources {
    shown = if timeline.last() is some(before) {
      @next(before, source, hysteresis)
    } else {
      @first(source)
    }

    timeline.push(shown)
  }

  timeline
}

// The limit goes by the size of the true value, and an error of exactly the limit is allowed.
pub spec fn Display.is_within_limit(self, shown: Int, source: Int) -> Bool {
  every i in 0..@grid.bands.size {
    if @grid.is_in_band(source, i) { (shown - source).abs() <= @grid.bands[i].max_error }
  }
}

pub fn Display.breaks_limit(self, shown: Shown, source: Source) -> Bool {
  claim result == not @is_within_limit(shown, source)

  (shown - source).abs() > @grid.band_of(source).max_error
}

pub proof fn rounding_keeps_order(display: Display, low: Target, high: Target) {
  claim if low <= high { display.round(low) <= display.round(high) }
}

// Whether the digits go straight from one end to the other, with an amount as wide as the gauge.
spec fn Display.crosses_gauge(self, before: Int, after: Int, hysteresis: Int) -> Bool {
  @rounding is :nearest
    and @min_shown == min(before, after)
    and @max_shown == max(before, after)
    and hysteresis >= (after - before).abs()
}

// If one sample moves the digits and a later one moves them back, the source has come back by more
// than the hysteresis, unless one of them had to show 0, or the later one crosses the gauge.
pub proof fn noise_cannot_undo_a_change(
  display: Display,
  before: Shown,
  first: Source,
  second: Source,
  hysteresis: Distance,
) {
  require display.grid.has(before)
  require not display.must_show_zero(first) and not display.must_show_zero(second)

  spec changed = display.next(before, first, hysteresis)
  spec after = display.next(changed, second, hysteresis)
  claim if not display.crosses_gauge(changed, after, hysteresis) {
    (if before < changed and after < changed { second < first - hysteresis })
      and (if before > changed and after > changed { second > first + hysteresis })
  }

  // Each move rounds a target that trails the source, and the two delays add up to the hysteresis
  // or more.
  spec rise_delay = if display.rounding is :never_understate { 0 } else { hysteresis }
  spec fall_delay = if display.rounding is :never_overstate { 0 } else { hysteresis }

  // To fall after a rise, the second target has to be below the first.
  rounding_keeps_order(display, first - rise_delay, second + fall_delay)

  // To rise after a fall, it has to be above.
  rounding_keeps_order(display, second - rise_delay, first + fall_delay)

  // An end rounds to itself, so the digits only leave one, or stop short of it, for a target
  // inside.
  if display.min_shown is some(least) {
    prove display.round(least) == least
    rounding_keeps_order(display, first - rise_delay, least)
    rounding_keeps_order(display, second - rise_delay, least)
  }

  if display.max_shown is some(most) {
    prove display.round(most) == most
    rounding_keeps_order(display, most, first + fall_delay)
    rounding_keeps_order(display, most, second + fall_delay)
  }
}

// Wherever the digits turn back in a drive, the source has moved that way by more than the
// hysteresis since their last change. That gives way only if either change was to an exact zero, or
// the second crosses the gauge.
pub proof fn noise_cannot_turn_a_replay_back(
  display: Display,
  sources: [Source],
  hysteresis: Distance,
  first: Size,
  second: Size,
) {
  spec timeline = display.replay(sources, hysteresis)
  spec is_usual_turn = turns_back(timeline, first, second)
    and not display.must_show_zero(sources[first])
    and not display.must_show_zero(sources[second])
    and not display.crosses_gauge(timeline[first], timeline[second], hysteresis)
  claim if is_usual_turn {
    if timeline[second] < timeline[first] {
      sources[second] < sources[first] - hysteresis
    } else {
      sources[second] > sources[first] + hysteresis
    }
  }

  if is_usual_turn {
    noise_cannot_undo_a_change(
      display,
      timeline[first - 1],
      sources[first],
      sources[second],
      hysteresis,
    )
  }
}

// Whether the source is between the ends, or the rounding is one that doesn't go straight to them.
spec fn Display.goes_by_hysteresis(self, source: Int) -> Bool {
  @rounding is not :nearest
    or ((if @min_shown is some(least) { source > least })
      and (if @max_shown is some(most) { source < most }))
}

spec fn Display.without_ends(self) -> Display {
  Display { ..self, min_shown: none, max_shown: none }
}

// Between the ends, the digits go on by the usual rule. It makes no difference whether that's from
// where they stopped, or from where they would have been.
pub proof fn stopping_early_changes_nothing(
  display: Display,
  shown: Shown,
  usual: Shown,
  source: Source,
  hysteresis: Distance,
) {
  require display.grid.has(shown) and display.grid.has(usual)
  require display.stop(shown) == display.stop(usual) and not display.must_show_zero(source)
  require display.goes_by_hysteresis(source)

  claim display.next(shown, source, hysteresis)
    == display.stop(display.without_ends().next(usual, source, hysteresis))
}

// Digits that would be past an end show that end, and all others are as they'd be with no ends.
// With `nearest`, that holds until the source reaches an end.
pub proof fn ends_only_stop_the_digits(
  display: Display,
  sources: [Source],
  hysteresis: Distance,
  at: Size,
) {
  require at < sources.size and every i in 0..=at { display.goes_by_hysteresis(sources[i]) }
  decreases at

  spec timeline = display.replay(sources, hysteresis)
  spec usual = display.without_ends().replay(sources, hysteresis)
  claim if display.is_past_an_end(usual[at]) {
    if display.max_shown is some(most) and usual[at] > most {
      timeline[at] == most
    } else {
      display.min_shown == timeline[at]
    }
  } else {
    timeline[at] == usual[at]
  }

  if at > 0 and not display.must_show_zero(sources[at]) {
    ends_only_stop_the_digits(display, sources, hysteresis, at - 1)
    stopping_early_changes_nothing(
      display,
      timeline[at - 1],
      usual[at - 1],
      sources[at],
      hysteresis,
    )
  }
}
