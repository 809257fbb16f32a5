// The values that a readout can show, and rounding onto them. A value's size is its distance from
// zero, so the grid below zero mirrors the one above.
import ./amount { Distance, largest }

pub type Step = Int where 1 <= it <= largest

// A source, moved by a hysteresis.
pub type Target = Int where -2 * largest <= it <= 2 * largest
type TargetSize = Int where 0 <= it <= 2 * largest

// A target, moved by a step.
pub type Shown = Int where -3 * largest <= it <= 3 * largest

pub table Rounding | description: Str {
  never_overstate  | "never overstates"
  nearest          | "rounds to nearest"
  never_understate | "never understates"
}

// The rules for sizes from `from` up to the next band's `from`.
pub data Band { from: Distance, step: Step, max_error: Distance } where from % step == 0

pub data Grid { bands: List<Band> } where bands.size > 0 and bands[0].from == 0 and rises(bands)

pub fn rises(bands: [Band]) -> Bool {
  every i in 0..bands.size {
    every j in 0..i { bands[j].from < bands[i].from }
  }
}

pub spec fn Grid.is_in_band(self, value: Int, index: Int) -> Bool {
  0 <= index < @bands.size
    and @bands[index].from <= value.abs()
    and (index + 1 == @bands.size or value.abs() < @bands[index + 1].from)
}

// Whether a value is a multiple of the step for its size.
pub spec fn Grid.has(self, value: Int) -> Bool {
  any i in 0..@bands.size { @is_in_band(value, i) and value.abs() % @bands[i].step == 0 }
}

pub fn Grid.band_index(self, value: Shown) -> Size {
  claim @is_in_band(value, result)
  claim every i in 0..@bands.size {
    if @is_in_band(value, i) { i == result }
  }

  var index = 0
  while index + 1 < @bands.size and @bands[index + 1].from <= value.abs() {
    invariant 0 <= index < @bands.size and @bands[index].from <= value.abs()

    index += 1
  }

  index
}

pub fn Grid.band_of(self, value: Shown) -> Band {
  claim every i in 0..@bands.size {
    if @is_in_band(value, i) { result == @bands[i] }
  }

  @bands[@band_index(value)]
}

pub fn Grid.can_show(self, value: Shown) -> Bool {
  claim result == @has(value)

  value.abs() % @band_of(value).step == 0
}

// Returns the grid values on each side of a size. Both are the size itself if it's on the grid.
fn Grid.around_size(self, size: TargetSize) -> (Shown, Shown) {
  claim 0 <= result.0 <= size <= result.1
  claim @has(result.0) and @has(result.1)
  claim every value: Int {
    if @has(value) { value <= result.0 or value >= result.1 }
  }

  index = @band_index(size)
  step = @bands[index].step
  below = size - size % step
  if below == size { return (size, size) }
  if @bands.get(index + 1) is some(next) and next.from <= below + step { return (below, next.from) }
  (below, below + step)
}

fn Grid.around(self, target: Target) -> (Shown, Shown) {
  claim result.0 <= target <= result.1
  claim @has(result.0) and @has(result.1)
  claim every value: Int {
    if @has(value) { value <= result.0 or value >= result.1 }
  }

  (smaller, larger) = @around_size(target.abs())
  if target >= 0 { (smaller, larger) } else { (-larger, -smaller) }
}

pub fn Grid.round_down(self, target: Target) -> Shown {
  claim @has(result) and result <= target
  claim every value: Int {
    if @has(value) and value <= target { value <= result }
  }

  @around(target).0
}

pub fn Grid.round_up(self, target: Target) -> Shown {
  claim @has(result) and result >= target
  claim every value: Int {
    if @has(value) and value >= target { value >= result }
  }

  @around(target).1
}

// A tie goes away from zero.
pub fn Grid.round_to_nearest(self, target: Target) -> Shown {
  claim @has(result)
  claim every value: Int {
    if @has(value) { (result - target).abs() <= (value - target).abs() }
  }

  claim every value: Int {
    if @has(value) and (value - target).abs() == (result - target).abs() {
      value.abs() <= result.abs()
    }
  }

  (below, above) = @around(target)
  is_tie = target - below == above - target
  if target - below < above - target or (is_tie and target < 0) { below } else { above }
}

// Two neighboring values of a grid. They're a step apart, or less where the next band cuts in.
pub data Gap { below: Shown, above: Shown }

pub fn Gap.width(self) -> Int { @above - @below }

fn Gap.mirrored(self) -> Gap { Gap { below: -@above, above: -@below } }

pub spec fn Grid.has_gap(self, gap: Gap) -> Bool {
  gap.below < gap.above and @has(gap.below) and @has(gap.above) and every value: Int {
    if @has(value) { value <= gap.below or value >= gap.above }
  }
}

// Returns the gap that starts at `target`, or that has it inside.
pub fn Grid.gap_at(self, target: Target) -> Gap {
  require target < 2 * largest

  claim @has_gap(result) and result.below <= target < result.above

  Gap { below: @round_down(target), above: @round_up(target + 1) }
}

// The same for a size, if it's in band `index`. This doesn't have to search the bands.
fn Grid.gap_in_band(self, index: Size, size: Int) -> Gap? {
  require index < @bands.size and @bands[index].from <= size <= 2 * largest

  claim (result is not none) == @is_in_band(size, index)
  claim if result is some(gap) { @has_gap(gap) and 0 <= gap.below <= size < gap.above }
  claim if result is some(gap) and size % @bands[index].step == 0 { gap.below == size }
  claim if result is some(gap) {
    gap.width() <= @bands[index].step
      and (gap.width() == @bands[index].step or not @is_in_band(gap.above, index))
  }

  step = @bands[index].step
  below = size - size % step
  next = @bands.get(index + 1) else return Gap { below, above: below + step }
  if size >= next.from { return none }
  Gap { below, above: min(below + step, next.from) }
}

// Of two gaps that are equally wide, one below zero counts as wider. A tie in it rounds down.
pub spec fn Gap.is_as_wide_as(self, other: Gap) -> Bool {
  @width() > other.width() or (@width() == other.width() and (@below < 0 or other.below >= 0))
}

// Only a band's outermost gap can be short. So of its gaps above zero that start at `low` or more,
// the first is as wide as any.
fn Grid.first_gap_above_zero(self, index: Size, low: Target) -> Gap? {
  require index < @bands.size and low <= largest

  claim if result is some(first) { @has_gap(first) }
  claim every gap: Gap {
    if @has_gap(gap) and max(low, 0) <= gap.below <= largest and @is_in_band(gap.below, index) {
      result is some(first) and low <= first.below <= gap.below and first.is_as_wide_as(gap)
    }
  }

  band = @bands[index]
  prove every gap: Gap {
    if @has_gap(gap) and 0 <= gap.below <= largest and @is_in_band(gap.below, index) {
      gap.width() <= band.step and gap.below % band.step == 0
    }
  } by {
    gap_is_within_a_step(self, index, gap)
  }

  @gap_in_band(index, max(low, band.from).round_up(band.step))
}

// And of its gaps below zero that start at `high` or less, the last is.
fn Grid.last_gap_below_zero(self, index: Size, high: Target) -> Gap? {
  require index < @bands.size

  claim if result is some(last) { @has_gap(last) }
  claim every gap: Gap {
    if @has_gap(gap)
        and -2 * largest <= gap.below <= min(high, -1)
        and @is_in_band(gap.above, index) {
      result is some(last) and gap.below <= last.below <= high and last.is_as_wide_as(gap)
    }
  }

  prove every gap: Gap {
    if @has_gap(gap) and -2 * largest <= gap.below < 0 and @is_in_band(gap.above, index) {
      gap.above <= 0
        and @has_gap(gap.mirrored())
        and gap.width() <= @bands[index].step
        and @is_in_band(gap.below + 1, index)
    }
  } by {
    gaps_mirror(self, gap)
    gap_is_within_a_step(self, index, gap.mirrored())
  }

  outward = try @gap_in_band(index, max(-high - 1, @bands[index].from))
  outward.mirrored()
}

fn wider(so_far: Gap?, candidate: Gap?, low: Int, high: Int) -> Gap? {
  gap = candidate else return so_far
  if not (low <= gap.below <= high) { return so_far }
  widest = so_far else return gap
  if (widest.width(), widest.below < 0) >= (gap.width(), gap.below < 0) { widest } else { gap }
}

// Returns the widest gap that starts from `low` to `high`, however many there are.
pub fn Grid.widest_gap(self, low: Target, high: Target) -> Gap? {
  require low <= largest and high < largest

  claim if result is some(widest) { @has_gap(widest) and low <= widest.below <= high }
  claim every gap: Gap {
    if @has_gap(gap) and low <= gap.below <= high {
      result is some(widest) and widest.is_as_wide_as(gap)
    }
  }

  innermost = @band_index(max(0, max(low, -high - 1)))
  outermost = @band_index(max(high, -low))
  prove every gap: Gap {
    if @has_gap(gap) and low <= gap.below <= high {
      innermost <= @band_index(gap.inner_end()) <= outermost
    }
  } by {
    if gap.below < 0 {
      gaps_mirror(self, gap)
      gap_is_within_a_step(self, @band_index(gap.above), gap.mirrored())
    }
  }

  var found: Gap? = none
  for index in innermost..outermost + 1 {
    invariant every gap: Gap {
      if @has_gap(gap) and low <= gap.below <= high and @band_index(gap.inner_end()) < index {
        found is some(widest) and widest.is_as_wide_as(gap)
      }
    }

    found = wider(found, @first_gap_above_zero(index, low), low, high)
    found = wider(found, @last_gap_below_zero(index, high), low, high)
  }

  found
}

spec fn Gap.inner_end(self) -> Shown {
  if @below < 0 { @above } else { @below }
}

proof fn gaps_mirror(grid: Grid, gap: Gap) {
  require grid.has_gap(gap)

  claim grid.has_gap(gap.mirrored())

  prove every value: Int {
    if grid.has(value) and -3 * largest <= value <= 3 * largest { grid.has(-value) }
  }
}

proof fn gap_is_within_a_step(grid: Grid, index: Size, gap: Gap) {
  require grid.has_gap(gap) and 0 <= gap.below <= 2 * largest and grid.is_in_band(gap.below, index)

  claim gap.width() <= grid.bands[index].step and gap.below % grid.bands[index].step == 0
  claim grid.is_in_band(gap.above - 1, index)

  prove grid.gap_in_band(index, gap.below) == gap
}

pub fn Grid.text(self, shown: Shown) -> Text {
  // Any other value would lose digits, and could then look as if it were on the grid.
  proved require @has(shown)

  claim amount.spells(result, shown)

  amount.text_in_steps(shown, @band_of(shown).step)
}
