// How much hysteresis a readout can have before some drive in its span breaks the error limit.
//
// The digits are never lower for a source than after a jump from the bottom of the span. So it's
// enough to ask which source suffers most from that jump, and the same for a jump from the top.
part proofs/safety

import ./amount { Distance, Source, largest, millionth }
import ./display { Display, rounding_keeps_order }
import ./grid { Shown, Target }

// The values that a source can take, ends included.
pub data Span { min: Source, max: Source } where min < max

pub fn Span.has(self, source: Source) -> Bool { @min <= source <= @max }

pub spec fn Span.has_all(self, drive: [Source]) -> Bool {
  every source in drive { @has(source) }
}

pub fn Span.text(self) -> Text { "{amount.text(@min)} to {amount.text(@max)}" }

fn Span.mirrored(self) -> Span { Span { min: -@max, max: -@min } }

// The largest safe amount, to the billionth. An amount is safe exactly if it's no more than this,
// so the margin of several sources is the least of theirs.
pub type Margin = Int where nothing_is_safe <= it <= anything_is_safe

const nothing_is_safe = -1        // This is less than every amount.
const anything_is_safe = largest  // No amount is more than this.

pub type UpTo = no_amount | amount(Distance) | any_amount

// Returns the largest safe amount with at most six places.
pub fn up_to(margin: Margin) -> UpTo {
  claim match result {
    :no_amount => margin < 0
    :amount(most) => most % millionth == 0 and most <= margin < most + millionth <= largest
    :any_amount => margin == largest
  }

  if margin == nothing_is_safe { return :no_amount }
  if margin == anything_is_safe { :any_amount } else { :amount(margin - margin % millionth) }
}

// The margin that's left by just the sources in one of the grid's bands.
pub data BandSafety { index: Size, margin: Margin }

pub data Safety { span: Span, bands: List<BandSafety>, margin: Margin }

// What's shown for `source` if the drive's only earlier sample is `start`.
spec fn after_jump(display: Display, start: Source, source: Source, hysteresis: Distance) -> Shown {
  display.next(display.first(start), source, hysteresis)
}

// Whether a jump from an end of the span to `source` breaks the limit. If neither does, no drive
// breaks it there: see `no_drive_is_worse_than_a_jump`.
pub spec fn can_break_at(
  display: Display,
  span: Span,
  hysteresis: Distance,
  source: Source,
) -> Bool {
  opaque

  span.has(source)
    and not (display.is_within_limit(after_jump(display, span.min, source, hysteresis), source)
      and display.is_within_limit(after_jump(display, span.max, source, hysteresis), source))
}

pub spec fn is_safe(display: Display, span: Span, hysteresis: Distance) -> Bool {
  every source: Source { not can_break_at(display, span, hysteresis, source) }
}

pub spec fn is_safe_in_band(
  display: Display,
  span: Span,
  hysteresis: Distance,
  index: Int,
) -> Bool {
  every source: Source {
    if display.grid.is_in_band(source, index) {
      not can_break_at(display, span, hysteresis, source)
    }
  }
}

// Whether each margin lets through the amounts that are safe, and no others.
pub spec fn Safety.is_of(self, display: Display) -> Bool {
  (every hysteresis: Distance {
    (hysteresis <= @margin) == is_safe(display, @span, hysteresis)
  })
    and every row in @bands {
      every hysteresis: Distance {
        (hysteresis <= row.margin) == is_safe_in_band(display, @span, hysteresis, row.index)
      }
    }
}

// The least that the digits can show for a source, apart from an exact zero.
spec fn lowest(display: Display, span: Span, hysteresis: Distance, source: Source) -> Shown {
  opaque

  delay = if display.rounding is :never_understate { 0 } else { hysteresis }
  display.ends.pinned_end(display.rounding, source)
    else display.ends.stop(display.round(max(span.min, source - delay)))
}

spec fn is_too_low(
  display: Display,
  span: Span,
  hysteresis: Distance,
  source: Source,
  index: Int,
) -> Bool {
  0 <= index < display.grid.bands.size
    and span.has(source)
    and display.grid.is_in_band(source, index)
    and not display.must_show_zero(source)
    and source - lowest(display, span, hysteresis, source) > display.grid.bands[index].max_error
}

// Returns the most hysteresis with which the digits rise past `value`, for the least source that
// it's too low for.
fn margin_at(display: Display, value: Target, limit: Distance) -> Int {
  require value < largest

  value + limit + 1 - display.threshold(display.grid.gap_at(value))
}

// An error of exactly the limit is allowed, so this is a billionth further from the source.
fn highest_too_low(source: Int, limit: Distance) -> Int { source - limit - 1 }

// Returns the highest source, up to `high`, that doesn't pin the digits to the top of the gauge.
fn highest_not_pinned_to_top(display: Display, high: Source) -> Int {
  top = display.ends.max_shown else return high
  if display.ends.pinned_end(display.rounding, high) == top { top - 1 } else { high }
}

// Returns the margin before the digits are too low for a source from `low` to `high`.
fn margin_below(
  display: Display,
  span: Span,
  low: Source,
  high: Source,
  limit: Distance,
) -> Margin {
  claim every hysteresis: Distance {
    (hysteresis <= result) == every source: Source {
      if low <= source <= high { source - lowest(display, span, hysteresis, source) <= limit }
    }
  }

  prove every hysteresis: Distance {
    every source: Source {
      (source - lowest(display, span, hysteresis, source) > limit)
        == is_held_down(display, span, hysteresis, source, limit)
    }
  } by {
    too_low_means_held_down(display, span, hysteresis, source, limit)
  }

  if display.rounding is :never_understate or low > high { return anything_is_safe }

  // No amount lets the digits rise past the top of the gauge.
  if display.ends.max_shown is some(top) and high - top > limit { return nothing_is_safe }

  // Each source has a highest value that's too low for it. These are the first and the last of
  // those that hysteresis can hold the digits down to. They're never lower than at the bottom of
  // the span, and aren't held down while they're pinned to the top.
  first = max(highest_too_low(low, limit), display.first(span.min))
  last = highest_too_low(highest_not_pinned_to_top(display, high), limit)
  if first > last { return anything_is_safe }

  // A larger source only helps the digits out of a gap, so each gap is worst for its least source.
  // After the first gap, that's the same distance above each, and so the widest is worst.
  widest = display.grid.widest_gap(first, last)?.below else first
  margin = min(margin_at(display, first, limit), margin_at(display, widest, limit))
  prove every value: Target {
    if first <= value <= last { margin <= margin_at(display, value, limit) }
  } by {
    first_or_widest_is_worst(display, first, last, value, limit)
  }

  margin.clamp(nothing_is_safe, anything_is_safe)
}

// The same for the sources in one band, on both sides of zero.
fn band_margin_below(display: Display, span: Span, index: Size) -> Margin {
  require index < display.grid.bands.size

  claim every hysteresis: Distance {
    (hysteresis <= result) == is_never_too_low(display, span, hysteresis, index)
  }

  band = display.grid.bands[index]
  least = if display.exact_zero { max(band.from, 1) } else { band.from }
  most = if display.grid.bands.get(index + 1) is some(next) { next.from - 1 } else { largest }
  min(
    margin_below(display, span, max(least, span.min), min(most, span.max), band.max_error),
    margin_below(display, span, max(-most, span.min), min(-least, span.max), band.max_error),
  )
}

fn band_margin(display: Display, span: Span, index: Size) -> Margin {
  require index < display.grid.bands.size

  claim every hysteresis: Distance {
    (hysteresis <= result) == is_safe_in_band(display, span, hysteresis, index)
  }

  prove every hysteresis: Distance {
    is_safe_in_band(display, span, hysteresis, index)
      == (is_never_too_low(display, span, hysteresis, index)
        and is_never_too_low(display.mirrored(), span.mirrored(), hysteresis, index))
  } by {
    a_band_is_safe_if_both_sides_are(display, span, hysteresis, index)
  }

  // Digits that are too high are too low in a mirror.
  min(
    band_margin_below(display, span, index),
    band_margin_below(display.mirrored(), span.mirrored(), index),
  )
}

// Whether some source in the span has a size that's in this band.
fn reaches(display: Display, span: Span, index: Size) -> Bool {
  require index < display.grid.bands.size

  claim result == any source: Source { span.has(source) and display.grid.is_in_band(source, index) }

  least = max(0, max(span.min, -span.max))
  most = max(span.max, -span.min)
  spec size = max(least, display.grid.bands[index].from)
  spec nearest = if size <= span.max and size >= span.min { size } else { -size }
  prove if size <= most { span.has(nearest) and nearest.abs() == size }
  display.grid.bands[index].from <= most
    and (index + 1 == display.grid.bands.size or least < display.grid.bands[index + 1].from)
}

pub fn Safety.new(display: Display, span: Span) -> Safety {
  claim result.span == span and result.is_of(display)

  // There's a row for each band that the span reaches, in order.
  claim result.bands.map(row => Int(row.index))
    == range_list(0, display.grid.bands.size).filter(index => reaches(display, span, index))

  var bands = List<BandSafety>(), overall: Margin = anything_is_safe
  for index in 0..display.grid.bands.size {
    invariant every hysteresis: Distance {
      (hysteresis <= overall)
        == every done in 0..index { is_safe_in_band(display, span, hysteresis, done) }
    }

    if not reaches(display, span, index) { continue }
    margin = band_margin(display, span, index)
    bands.push(BandSafety { index, margin })
    overall = min(overall, margin)
  }

  prove every hysteresis: Distance {
    is_safe(display, span, hysteresis) == every index in 0..display.grid.bands.size {
      is_safe_in_band(display, span, hysteresis, index)
    }
  }

  Safety { span, bands, margin: overall }
}

// A drive in the span only breaks the limit at a source where a jump from one of its ends does.
pub proof fn no_drive_is_worse_than_a_jump(
  display: Display,
  span: Span,
  hysteresis: Distance,
  drive: [Source],
) {
  require span.has_all(drive)

  claim every i, shown in display.replay(drive, hysteresis) {
    display.is_within_limit(shown, drive[i]) or can_break_at(display, span, hysteresis, drive[i])
  }

  spec timeline = display.replay(drive, hysteresis)
  prove every i in 0..drive.size {
    display.is_within_limit(timeline[i], drive[i])
      or can_break_at(display, span, hysteresis, drive[i])
  } by {
    a_replay_is_bounded(display, span, hysteresis, drive, i)
    jumps_reach_the_bounds(display, span, hysteresis, drive[i], display.grid.band_index(drive[i]))
  }
}

// And such a jump is itself a drive in the span, so nothing is called unsafe without cause.
pub proof fn a_jump_is_a_drive(display: Display, span: Span, hysteresis: Distance, source: Source) {
  require can_break_at(display, span, hysteresis, source)

  claim span.has_all([span.min, span.max, source])
  claim not display.is_within_limit(display.replay([span.min, source], hysteresis)[1], source)
    or not display.is_within_limit(display.replay([span.max, source], hysteresis)[1], source)
}

pub proof fn safe_up_to_is_exact(display: Display, safety: Safety) {
  require safety.is_of(display)

  spec span = safety.span
  claim match up_to(safety.margin) {
    :no_amount => not is_safe(display, span, 0)
    :amount(most) => is_safe(display, span, most) and not is_safe(display, span, most + millionth)
    :any_amount => is_safe(display, span, largest)
  }

  claim every row in safety.bands {
    match up_to(row.margin) {
      :no_amount => not is_safe_in_band(display, span, 0, row.index)
      :amount(most) => is_safe_in_band(display, span, most, row.index)
        and not is_safe_in_band(display, span, most + millionth, row.index)
      :any_amount => is_safe_in_band(display, span, largest, row.index)
    }
  }
}
