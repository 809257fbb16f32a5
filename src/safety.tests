import ./amount { one }
import ./ends { Ends }
import ./grid { Band, Grid, Rounding }
import ./small { in_steps_of }

fn rows(safety: Safety) -> List<UpTo> { safety.bands.map(band => up_to(band.margin)) }

test "digits that lag on a coarser step are held to the source's own limit" {
  bands: List<Band> = [
    Band { from: 0, step: one, max_error: 2 * one },
    Band { from: 100 * one, step: 5 * one, max_error: 8 * one },
  ]
  display = Display { grid: Grid { bands }, rounding: :never_understate }
  expect rows(Safety(display, Span { min: 0, max: 300 * one })) == [:amount(0), :amount(3 * one)]
  expect rows(Safety(display, Span { min: 0, max: 100 * one })) == [:amount(one), :any_amount]
}

test "an amount that breaks the limit only by a tie isn't safe" {
  bands: List<Band> = [
    Band { from: 0, step: 3 * one, max_error: 6 * one },
    Band { from: 5 * one, step: 5 * one, max_error: 7 * one },
  ]
  display = Display { grid: Grid { bands }, rounding: :nearest }
  expect rows(Safety(display, Span { min: -5 * one, max: 2 * one }))
    == [:amount(4_500_000_000), :amount(6_499_999_000)]
}

test "a span may go past an end by as much as the limit, and no more" {
  gauge = Display {
    ..in_steps_of(one, :nearest, 2 * one),
    ends: Ends { min_shown: 0, max_shown: 100 * one },
  }

  expect rows(Safety(gauge, Span { min: -2 * one, max: 102 * one })) == [:amount(1_500_000_000)]
  expect rows(Safety(gauge, Span { min: -2 * one - 1, max: 102 * one })) == [:no_amount]
  expect rows(Safety(gauge, Span { min: -2 * one, max: 102 * one + 1 })) == [:no_amount]
}

test "a coarser step that's past an end doesn't limit what's safe" {
  bands: List<Band> = [
    Band { from: 0, step: one, max_error: 2 * one },
    Band { from: 100 * one, step: 5 * one, max_error: 8 * one },
  ]
  endless = Display { grid: Grid { bands }, rounding: :nearest }
  span = Span { min: 98 * one, max: 104 * one }

  // With more than 2.5 the digits stay at 105 for a source just under 100.
  expect rows(Safety(endless, span)) == [:amount(2_500_000_000), :any_amount]
  expect rows(Safety(Display { ..endless, ends: Ends { max_shown: 100 * one } }, span))
    == [:any_amount, :any_amount]
}

test "a source at an end doesn't limit what's safe, but one just short of it does" {
  // Only 98 can be too low, and only for a source that's over 99.5.
  gauge = Display { ..in_steps_of(one, :nearest, 3 * one / 2), ends: Ends { max_shown: 100 * one } }
  expect rows(Safety(gauge, Span { min: 98 * one, max: 101 * one })) == [:amount(one)]

  // With a limit of 2, only a source that's over 100 could be too far from it.
  loose = Display {
    ..in_steps_of(one, :nearest, 2 * one),
    ends: Ends { min_shown: 98 * one, max_shown: 100 * one },
  }

  expect rows(Safety(loose, Span { min: 96 * one, max: 102 * one })) == [:any_amount]
}

const widest = Span { min: -largest, max: largest }

test "the widest span is worked out at once, with the finest step or the coarsest" {
  rounding = each(Rounding.never_overstate, :never_understate)
  expect rows(Safety(in_steps_of(millionth, rounding, 3 * millionth), widest))
    == [:amount(2 * millionth)]
  expect rows(Safety(in_steps_of(millionth, rounding, largest), widest))
    == [:amount(largest - millionth)]
  expect rows(Safety(in_steps_of(largest, rounding, largest), widest)) == [:amount(0)]
  expect rows(Safety(in_steps_of(largest, rounding, 0), widest)) == [:no_amount]
}

type Extreme = least | small | half | nearly_all | all

fn Extreme.size(self) -> Distance {
  [millionth, 7 * millionth, largest / 2, largest - millionth, largest][Int(self)]
}

test "with extreme rules, a jump from an end of the span keeps to the limit" (
  step: Extreme,
  limit: Extreme,
  rounding: Rounding,
  source: Source,
) {
  display = in_steps_of(step.size(), rounding, limit.size())
  if Distance.of(Safety(display, widest).margin) is some(hysteresis) {
    shown = display.replay([each(-largest, largest), source], hysteresis)
    expect not display.breaks_limit(shown[1], source)
  }
}

test "each margin agrees with a search of every drive" (
  plan: small.DisplayPlan,
  bounds: (small.Value, small.Value),
) {
  display = plan.each_display(is_loose: each(false, true))
  bands = display.grid.bands
  span = Span { min: min(bounds.0, bounds.1), max: max(bounds.0, bounds.1) + 1 }
  sources = List.filled_by(span.max - span.min + 1, i => span.min + i)
  values = small.values_of(display.grid)
  safety = Safety(display, span)

  expect safety.bands.map(row => bands[row.index])
    == bands.filter(band => sources.any(source => small.band_for(display.grid, source) == band))
  expect safety.bands.map(row => row.margin).min() == safety.margin
  for row in safety.bands {
    for hysteresis in [0, row.margin, row.margin + 1] {
      if Distance.of(hysteresis) is none { continue }
      broken = small.model_broken_bands(display, values, sources, hysteresis)
      expect broken.has(bands[row.index].from) == (hysteresis > row.margin)
    }
  }
}
