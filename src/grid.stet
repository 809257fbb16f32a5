// The values that a readout can show, and rounding onto them. A value's size is its distance from
// zero, so the grid below zero mirrors the one above.
import ./amount { Distance, largest }

pub type Step = Int where 1 <= it <= largest

// A source, moved by a hysteresis.
pub type Target = Int where -2 * largest <= it <= 2 * largest
type TargetSize = Int where 0 <= it <= 2 * largest

// A target, moved by a step.
pub type Shown = Int where -3 * largest <= it <= 3 * largest

// The rules for sizes from `from` up to the next band's `from`.
pub data Band { from: Distance, step: Step, max_error: Distance } where from % step == 0

pub data Grid { bands: List<Band> } where bands.size > 0 and bands[0].from == 0 and rises(bands)

pub fn rises(bands: [Band]) -> Bool {
  every i in 0..bands.size {
    every j in 0..i { bands[j].from < bands[i].from }
  }
}

pub spec fn Grid.is_in_band(self, value: Int, index: Int) -> Bool {
  0 <= index < @bands.size
    and @bands[index].from <= value.abs()
    and (index + 1 == @bands.size or value.abs() < @bands[index + 1].from)
}

// Whether a value is a multiple of the step for its size.
pub spec fn Grid.has(self, value: Int) -> Bool {
  any i in 0..@bands.size { @is_in_band(value, i) and value.abs() % @bands[i].step == 0 }
}

pub fn Grid.band_index(self, value: Shown) -> Size {
  claim @is_in_band(value, result)
  claim every i in 0..@bands.size {
    if @is_in_band(value, i) { i == result }
  }

  var index = 0
  while index + 1 < @bands.size and @bands[index + 1].from <= value.abs() {
    invariant 0 <= index < @bands.size and @bands[index].from <= value.abs()

    index += 1
  }

  index
}

pub fn Grid.band_of(self, value: Shown) -> Band {
  claim every i in 0..@bands.size {
    if @is_in_band(value, i) { result == @bands[i] }
  }

  @bands[@band_index(value)]
}

// Returns the grid values on each side of a size. Both are the size itself if it's on the grid.
fn Grid.around_size(self, size: TargetSize) -> (Shown, Shown) {
  claim 0 <= result.0 <= size <= result.1
  claim @has(result.0) and @has(result.1)
  claim every value: Int {
    if @has(value) { value <= result.0 or value >= result.1 }
  }

  index = @band_index(size)
  step = @bands[index].step
  below = size - size % step
  if below == size { return (size, size) }
  if @bands.get(index + 1) is some(next) and next.from <= below + step { return (below, next.from) }
  (below, below + step)
}

fn Grid.around(self, target: Target) -> (Shown, Shown) {
  claim result.0 <= target <= result.1
  claim @has(result.0) and @has(result.1)
  claim every value: Int {
    if @has(value) { value <= result.0 or value >= result.1 }
  }

  (smaller, larger) = @around_size(target.abs())
  if target >= 0 { (smaller, larger) } else { (-larger, -smaller) }
}

pub fn Grid.round_down(self, target: Target) -> Shown {
  claim @has(result) and result <= target
  claim every value: Int {
    if @has(value) and value <= target { value <= result }
  }

  @around(target).0
}

pub fn Grid.round_up(self, target: Target) -> Shown {
  claim @has(result) and result >= target
  claim every value: Int {
    if @has(value) and value >= target { value >= result }
  }

  @around(target).1
}

// A tie goes away from zero.
pub fn Grid.round_to_nearest(self, target: Target) -> Shown {
  claim @has(result)
  claim every value: Int {
    if @has(value) { (result - target).abs() <= (value - target).abs() }
  }

  claim every value: Int {
    if @has(value) and (value - target).abs() == (result - target).abs() {
      value.abs() <= result.abs()
    }
  }

  (below, above) = @around(target)
  is_tie = target - below == above - target
  if target - below < above - target or (is_tie and target < 0) { below } else { above }
}

// Two neighboring values of a grid. They're a step apart, or less where the next band cuts in.
pub data Gap { below: Shown, above: Shown }

pub spec fn Grid.has_gap(self, gap: Gap) -> Bool {
  gap.below < gap.above and @has(gap.below) and @has(gap.above) and every value: Int {
    if @has(value) { value <= gap.below or value >= gap.above }
  }
}

// Returns the gap that starts at `target`, or that has it inside.
pub fn Grid.gap_at(self, target: Target) -> Gap {
  require target < 2 * largest

  claim @has_gap(result) and result.below <= target < result.above

  Gap { below: @round_down(target), above: @round_up(target + 1) }
}

// The same for a size, if it's in band `index`. This doesn't have to search the bands.
fn Grid.gap_in_band(self, index: Size, size: Int) -> Gap? {
  require index < @bands.size and @bands[index].from <= size <= 2 * largest

  claim (result is not none) == @is_in_band(size, index)
  claim if result is some(gap) { @has_gap(gap) and gap.below <= size < gap.above }

  step = @bands[index].step
  below = size - size % step
  next = @bands.get(index + 1) else return Gap { below, above: below + step }
  if size >= next.from { return none }
  Gap { below, above: min(below + step, next.from) }
}

// Of two gaps that are equally wide, one below zero counts as wider. A tie in it rounds down.
pub spec fn Gap.is_as_wide_as(self, other: Gap) -> Bool {
  @above - @below > other.above - other.below
    or (@above - @below == other.above - other.below and (@below < 0 or other.below >= 0))
}

// Returns the widest gap that starts from `low` to `high`, however many there are.
pub fn Grid.widest_gap(self, low: Target, high: Target) -> Gap? {
  require low <= largest and high < largest

  claim if result is some(widest) { @has_gap(widest) and low <= widest.below <= high }
  claim every gap: Gap {
    if @has_gap(gap) and low <= gap.below <= high {
      result is some(widest) and widest.is_as_wide_as(gap)
    }
  }

  // Only a band's outermost gap can be short. So on each side, the one nearest zero is enough.
  var gaps = List<Gap>()
  for index, band in @bands {
    if @gap_in_band(index, max(low, band.from).round_up(band.step)) is some(gap) { gaps.push(gap) }
    if @gap_in_band(index, max(-high - 1, band.from)) is some(mirror) {
      gaps.push(Gap { below: -mirror.above, above: -mirror.below })
    }
  }

  gaps.retain(gap => low <= gap.below <= high)
  gaps.max_by(gap => (gap.above - gap.below, gap.below < 0))
}

pub fn Grid.text(self, shown: Shown) -> Text {
  // Any other value would lose digits, and could then look as if it were on the grid.
  proved require @has(shown)

  claim amount.spells(result, shown)

  amount.text_in_steps(shown, @band_of(shown).step)
}
