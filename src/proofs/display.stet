// Why noise can't turn the digits back, and why the ends do no more than stop them.
part of display

pub proof fn rounding_keeps_order(display: Display, low: Target, high: Target) {
  claim if low <= high { display.round(low) <= display.round(high) }
}

// Whether the digits go straight from one end to the other, with an amount as wide as the gauge.
spec fn Display.crosses_gauge(self, before: Int, after: Int, hysteresis: Int) -> Bool {
  @rounding is :nearest
    and @ends.min_shown == min(before, after)
    and @ends.max_shown == max(before, after)
    and hysteresis >= (after - before).abs()
}

// If one sample moves the digits and a later one moves them back, the source has come back by more
// than the hysteresis, unless one of them had to show 0, or the later one crosses the gauge.
pub proof fn noise_cannot_undo_a_change(
  display: Display,
  before: Shown,
  first: Source,
  second: Source,
  hysteresis: Distance,
) {
  require display.grid.has(before)
  require not display.must_show_zero(first) and not display.must_show_zero(second)

  spec changed = display.next(before, first, hysteresis)
  spec after = display.next(changed, second, hysteresis)
  claim if not display.crosses_gauge(changed, after, hysteresis) {
    (if before < changed and after < changed { second < first - hysteresis })
      and (if before > changed and after > changed { second > first + hysteresis })
  }

  // Each move rounds a target that trails the source, and the two delays add up to the hysteresis
  // or more.
  spec rise_delay = if display.rounding is :never_understate { 0 } else { hysteresis }
  spec fall_delay = if display.rounding is :never_overstate { 0 } else { hysteresis }

  // To fall after a rise, the second target has to be below the first.
  rounding_keeps_order(display, first - rise_delay, second + fall_delay)

  // To rise after a fall, it has to be above.
  rounding_keeps_order(display, second - rise_delay, first + fall_delay)

  // An end rounds to itself, so the digits only leave one, or stop short of it, for a target
  // inside.
  if display.ends.min_shown is some(least) {
    prove display.round(least) == least
    rounding_keeps_order(display, first - rise_delay, least)
    rounding_keeps_order(display, second - rise_delay, least)
  }

  if display.ends.max_shown is some(most) {
    prove display.round(most) == most
    rounding_keeps_order(display, most, first + fall_delay)
    rounding_keeps_order(display, most, second + fall_delay)
  }
}

// Wherever the digits turn back in a drive, the source has moved that way by more than the
// hysteresis since their last change. That gives way only if either change was to an exact zero, or
// the second crosses the gauge.
pub proof fn noise_cannot_turn_a_replay_back(
  display: Display,
  sources: [Source],
  hysteresis: Distance,
  first: Size,
  second: Size,
) {
  spec timeline = display.replay(sources, hysteresis)
  spec is_usual_turn = turns_back(timeline, first, second)
    and not display.must_show_zero(sources[first])
    and not display.must_show_zero(sources[second])
    and not display.crosses_gauge(timeline[first], timeline[second], hysteresis)
  claim if is_usual_turn {
    if timeline[second] < timeline[first] {
      sources[second] < sources[first] - hysteresis
    } else {
      sources[second] > sources[first] + hysteresis
    }
  }

  if is_usual_turn {
    noise_cannot_undo_a_change(
      display,
      timeline[first - 1],
      sources[first],
      sources[second],
      hysteresis,
    )
  }
}

spec fn Display.without_ends(self) -> Display { Display { ..self, ends: Ends {} } }

// Unless they're pinned, the digits go on by the usual rule. It makes no difference whether that's
// from where they stopped, or from where they would have been.
pub proof fn stopping_early_changes_nothing(
  display: Display,
  shown: Shown,
  usual: Shown,
  source: Source,
  hysteresis: Distance,
) {
  require display.grid.has(shown) and display.grid.has(usual)
  require display.ends.stop(shown) == display.ends.stop(usual)
    and not display.must_show_zero(source)
  require display.ends.is_unpinned(display.rounding, source)

  claim display.next(shown, source, hysteresis)
    == display.ends.stop(display.without_ends().next(usual, source, hysteresis))
}

// Digits that would be past an end show that end, and all others are as they'd be with no ends.
// With `nearest`, that holds until the source reaches an end.
pub proof fn ends_only_stop_the_digits(
  display: Display,
  sources: [Source],
  hysteresis: Distance,
  at: Size,
) {
  require at < sources.size
    and every i in 0..=at { display.ends.is_unpinned(display.rounding, sources[i]) }
  decreases at

  spec timeline = display.replay(sources, hysteresis)
  spec usual = display.without_ends().replay(sources, hysteresis)
  claim if display.ends.exclude(usual[at]) {
    if display.ends.max_shown is some(most) and usual[at] > most {
      timeline[at] == most
    } else {
      display.ends.min_shown == timeline[at]
    }
  } else {
    timeline[at] == usual[at]
  }

  if at > 0 and not display.must_show_zero(sources[at]) {
    ends_only_stop_the_digits(display, sources, hysteresis, at - 1)
    stopping_early_changes_nothing(
      display,
      timeline[at - 1],
      usual[at - 1],
      sources[at],
      hysteresis,
    )
  }
}
