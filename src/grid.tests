import ./small

fn coarsening() -> Grid {
  Grid {
    bands: [Band { from: 0, step: 3, max_error: 9 }, Band { from: 100, step: 10, max_error: 20 }],
  }
}

test "a band's start is on the grid, even if the band below would step over it" {
  expect coarsening().round_down(101) == 100
  expect coarsening().round_up(101) == 110
  expect Grid {
    bands: [Band { from: 0, step: 7, max_error: 9 }, Band { from: 100, step: 10, max_error: 9 }],
  }.round_up(99) == 100
}

test "below zero, down is still toward the lower value" {
  expect coarsening().round_down(-101) == -110
  expect coarsening().round_up(-101) == -100
  expect coarsening().round_up(-1) == 0
}

test "a tie goes away from zero" {
  expect coarsening().round_to_nearest(105) == 110
  expect coarsening().round_to_nearest(-105) == -110
  expect coarsening().round_to_nearest(104) == 100
}

test "rounding agrees with a search of the grid" (plan: small.GridPlan, target: small.Value) {
  grid = plan.grid()
  values = small.values_of(grid)
  expect values.last_where(value => value <= target) == grid.round_down(target)
  expect values.first_where(value => value >= target) == grid.round_up(target)
  expect values.min_by(value => ((value - target).abs(), -value.abs()))
    == grid.round_to_nearest(target)
  expect grid.band_of(target) == small.band_for(grid, target)
}

test "the largest targets round without overflow" {
  grid = Grid { bands: [Band { from: 0, step: largest - 1, max_error: 0 }] }
  expect grid.round_up(2 * largest) == 3 * (largest - 1)
  expect grid.round_down(-2 * largest) == -3 * (largest - 1)
}

test "a value is written in the step for its own size" {
  bands: List<Band> = [
    Band { from: 0, step: amount.one / 4, max_error: 0 },
    Band { from: amount.one, step: amount.one, max_error: 0 },
  ]
  expect Grid { bands }.text(-3 * amount.one / 4) == "-0.75"
  expect Grid { bands }.text(-amount.one) == "-1"
}

test "a gap is cut short where the next band starts, on both sides of zero" {
  expect coarsening().gap_at(99) == Gap { below: 99, above: 100 }
  expect coarsening().gap_at(-100) == Gap { below: -100, above: -99 }
  expect coarsening().widest_gap(-100, -99) == Gap { below: -99, above: -96 }
  expect coarsening().widest_gap(97, 99) == Gap { below: 99, above: 100 }
  expect coarsening().widest_gap(97, 98) is none
}

test "the widest gap agrees with a search of the grid" (plan: small.GridPlan, low: small.Value) {
  grid = plan.grid()
  values = small.values_of(grid)
  gaps = List.filled_by(values.size - 1, i => Gap { below: values[i], above: values[i + 1] })
  expect gaps.last_where(gap => gap.below <= low) == grid.gap_at(low)

  for high in low - 1..=40 {
    candidates = gaps.filter(gap => low <= gap.below <= high)
    widest = grid.widest_gap(low, high)
    expect widest.map(gap => gap.above - gap.below)
      == candidates.map(gap => gap.above - gap.below).max()
    if widest is some(gap) { expect candidates.has(gap) }
  }
}
