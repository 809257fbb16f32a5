// How much hysteresis a readout can have before some drive in its span breaks the error limit.
//
// The digits are never lower for a source than after a jump from the bottom of the span. So it's
// enough to ask which source suffers most from that jump, and the same for a jump from the top.
import ./amount { Distance, Source, largest, millionth }
import ./display { Display }
import ./grid { Gap, Shown }

// The values that a source can take, ends included.
pub data Span { min: Source, max: Source } where min < max

pub fn Span.has(self, source: Source) -> Bool { @min <= source <= @max }

pub spec fn Span.has_all(self, drive: [Source]) -> Bool {
  every source in drive { @has(source) }
}

pub fn Span.text(self) -> Text { "{amount.text(@min)} to {amount.text(@max)}" }

fn Span.mirrored(self) -> Span { Span { min: -@max, max: -@min } }

// The largest safe amount, to the billionth. It's -1 if 0 isn't safe, and stops at a billion.
pub type Margin = Int where -1 <= it <= largest

pub type UpTo = no_amount | amount(Distance) | any_amount

// Returns the largest safe amount with at most six places.
pub fn up_to(margin: Margin) -> UpTo {
  if margin < 0 { return :no_amount }
  if margin == largest { :any_amount } else { :amount(margin - margin % millionth) }
}

// The margin that's left by just the sources in one of the grid's bands.
pub data BandSafety { index: Size, margin: Margin }

pub data Safety { span: Span, bands: List<BandSafety>, margin: Margin }

// Returns the margin before the digits are too low for a source from `low` to `high`.
fn margin_below(
  display: Display,
  span: Span,
  low: Source,
  high: Source,
  limit: Distance,
) -> Margin {
  // Each source has a highest value that's too low for it. These are the first and the last of
  // those that the digits can get down to.
  first = max(low - limit - 1, display.round(span.min))
  last = high - limit - 1
  if display.rounding is :never_understate or low > high or first > last { return largest }

  // A larger source only helps the digits out of a gap, so each gap is worst for its least source.
  // After the first gap, that's the same distance above each, and so the widest is worst.
  var margin = first + limit + 1 - display.threshold(display.grid.gap_at(first))
  if display.grid.widest_gap(first, last) is some(gap) {
    margin = min(margin, gap.below + limit + 1 - display.threshold(gap))
  }

  margin.clamp(-1, largest)
}

// The same for the sources in one band, on both sides of zero.
fn band_margin_below(display: Display, span: Span, index: Size) -> Margin {
  band = display.grid.bands[index]
  least = if display.exact_zero { max(band.from, 1) } else { band.from }
  most = if display.grid.bands.get(index + 1) is some(next) { next.from - 1 } else { largest }
  min(
    margin_below(display, span, max(least, span.min), min(most, span.max), band.max_error),
    margin_below(display, span, max(-most, span.min), min(-least, span.max), band.max_error),
  )
}

// Whether some source in the span has a size that's in this band.
fn reaches(display: Display, span: Span, index: Size) -> Bool {
  least = max(0, max(span.min, -span.max))
  most = max(span.max, -span.min)
  display.grid.bands[index].from <= most
    and (index + 1 == display.grid.bands.size or least < display.grid.bands[index + 1].from)
}

pub fn Safety.new(display: Display, span: Span) -> Safety {
  // Digits that are too high are too low in a mirror.
  mirror = display.mirrored()
  var bands = List<BandSafety>(), overall: Margin = largest
  for index in 0..display.grid.bands.size {
    if not reaches(display, span, index) { continue }
    margin = min(
      band_margin_below(display, span, index),
      band_margin_below(mirror, span.mirrored(), index),
    )
    bands.push(BandSafety { index, margin })
    overall = min(overall, margin)
  }

  Safety { span, bands, margin: overall }
}
