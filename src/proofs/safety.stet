// Why a few sources and two jumps stand for every drive.
part of safety

spec fn is_never_too_low(display: Display, span: Span, hysteresis: Distance, index: Int) -> Bool {
  every source: Source { not is_too_low(display, span, hysteresis, source, index) }
}

// Whether the digits can be at a value that's too low for the source, and not rise past it.
spec fn is_held_down(
  display: Display,
  span: Span,
  hysteresis: Distance,
  source: Source,
  limit: Distance,
) -> Bool {
  value = source - limit - 1
  display.rounding is not :never_understate
    and value >= display.ends.stop(display.round(span.min))
    and value >= -2 * largest
    and ((hysteresis > margin_at(display, value, limit)
        and display.ends.pinned_end(display.rounding, source) is none)
      or (display.ends.max_shown is some(top) and top <= value))
}

proof fn too_low_means_held_down(
  display: Display,
  span: Span,
  hysteresis: Distance,
  source: Source,
  limit: Distance,
) {
  claim (source - lowest(display, span, hysteresis, source) > limit)
    == is_held_down(display, span, hysteresis, source, limit)
}

proof fn first_or_widest_is_worst(
  display: Display,
  first: Target,
  last: Target,
  value: Target,
  limit: Distance,
) {
  require first <= value <= last < largest

  spec widest = display.grid.widest_gap(first, last)?.below else first
  claim min(margin_at(display, first, limit), margin_at(display, widest, limit))
    <= margin_at(display, value, limit)
}

proof fn rounding_mirrors(display: Display, target: Target) {
  claim display.mirrored().round(-target) == -display.round(target)
}

// The most that the digits can show for a source, apart from an exact zero.
spec fn highest(display: Display, span: Span, hysteresis: Distance, source: Source) -> Shown {
  delay = if display.rounding is :never_overstate { 0 } else { hysteresis }
  display.ends.pinned_end(display.rounding, source)
    else display.ends.stop(display.round(min(span.max, source + delay)))
}

// Whether a drive in the span could have put the digits there.
spec fn is_reachable(display: Display, span: Span, shown: Shown) -> Bool {
  display.grid.has(shown)
    and display.ends.stop(display.round(span.min))
      <= display.ends.stop(shown)
      <= display.ends.stop(display.round(span.max))
}

proof fn a_move_is_bounded(
  display: Display,
  span: Span,
  hysteresis: Distance,
  shown: Shown,
  source: Source,
) {
  require is_reachable(display, span, shown) and span.has(source)

  spec after = display.next(shown, source, hysteresis)
  spec low = lowest(display, span, hysteresis, source)
  spec high = highest(display, span, hysteresis, source)
  claim is_reachable(display, span, after)
  claim low <= display.ends.stop(display.round(source)) <= high
  claim if display.must_show_zero(source) {
    after == 0
  } else {
    low <= after <= high
      and (shown != display.first(span.min) or after == low)
      and (shown != display.first(span.max) or after == high)
  }

  spec rise = source - if display.rounding is :never_understate { 0 } else { hysteresis }
  spec fall = source + if display.rounding is :never_overstate { 0 } else { hysteresis }
  rounding_keeps_order(display, span.min, source)
  rounding_keeps_order(display, source, span.max)
  rounding_keeps_order(display, rise, source)
  rounding_keeps_order(display, source, fall)

  // A target can be on either side of the span's bottom.
  rounding_keeps_order(display, rise, span.min)
  rounding_keeps_order(display, span.min, rise)

  // The same goes for its top.
  rounding_keeps_order(display, span.max, fall)
  rounding_keeps_order(display, fall, span.max)

  prove if display.ends.pinned_end(display.rounding, source) is none {
    low == display.ends.stop(max(display.round(span.min), display.round(rise)))
  }

  prove if source > shown { display.round(source) >= shown } else { display.round(source) <= shown }
}

proof fn a_replay_is_bounded(
  display: Display,
  span: Span,
  hysteresis: Distance,
  drive: [Source],
  at: Size,
) {
  require span.has_all(drive) and at < drive.size
  decreases at

  spec timeline = display.replay(drive, hysteresis)
  claim is_reachable(display, span, timeline[at])
  claim if display.must_show_zero(drive[at]) {
    timeline[at] == 0
  } else {
    lowest(display, span, hysteresis, drive[at])
      <= timeline[at]
      <= highest(display, span, hysteresis, drive[at])
  }

  if at == 0 {
    a_move_is_bounded(display, span, hysteresis, timeline[0], drive[0])
  } else {
    a_replay_is_bounded(display, span, hysteresis, drive, at - 1)
    a_move_is_bounded(display, span, hysteresis, timeline[at - 1], drive[at])
  }
}

proof fn jumps_reach_the_bounds(
  display: Display,
  span: Span,
  hysteresis: Distance,
  source: Source,
  index: Int,
) {
  require span.has(source) and display.grid.is_in_band(source, index)

  spec limit = display.grid.bands[index].max_error
  claim can_break_at(display, span, hysteresis, source)
    == (not display.must_show_zero(source)
      and (source - lowest(display, span, hysteresis, source) > limit
        or highest(display, span, hysteresis, source) - source > limit))

  rounding_keeps_order(display, span.min, span.max)
  a_move_is_bounded(display, span, hysteresis, display.first(span.min), source)
  a_move_is_bounded(display, span, hysteresis, display.first(span.max), source)
  prove every shown: Shown {
    display.is_within_limit(shown, source) == ((shown - source).abs() <= limit)
  }
}

proof fn too_high_is_too_low_in_a_mirror(
  display: Display,
  span: Span,
  hysteresis: Distance,
  source: Source,
  index: Int,
) {
  claim (display.grid.is_in_band(source, index) and can_break_at(display, span, hysteresis, source))
    == (is_too_low(display, span, hysteresis, source, index)
      or is_too_low(display.mirrored(), span.mirrored(), hysteresis, -source, index))

  if span.has(source) and display.grid.is_in_band(source, index) {
    jumps_reach_the_bounds(display, span, hysteresis, source, index)
    spec delay = if display.rounding is :never_overstate { 0 } else { hysteresis }
    rounding_mirrors(display, min(span.max, source + delay))
  }
}

proof fn a_band_is_safe_if_both_sides_are(
  display: Display,
  span: Span,
  hysteresis: Distance,
  index: Int,
) {
  claim is_safe_in_band(display, span, hysteresis, index)
    == (is_never_too_low(display, span, hysteresis, index)
      and is_never_too_low(display.mirrored(), span.mirrored(), hysteresis, index))

  prove every source: Source {
    (display.grid.is_in_band(source, index) and can_break_at(display, span, hysteresis, source))
      == (is_too_low(display, span, hysteresis, source, index)
        or is_too_low(display.mirrored(), span.mirrored(), hysteresis, -source, index))
  } by {
    too_high_is_too_low_in_a_mirror(display, span, hysteresis, source, index)
  }
}
