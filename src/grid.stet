// The values that a readout can show, and rounding onto them. A value's size is its distance from
// zero, so the grid below zero mirrors the one above.
import ./amount { Distance, largest }

pub type Step = Int where 1 <= it <= largest

// A source, moved by a hysteresis.
pub type Target = Int where -2 * largest <= it <= 2 * largest
type TargetSize = Int where 0 <= it <= 2 * largest

// A target, moved by a step.
pub type Shown = Int where -3 * largest <= it <= 3 * largest

// The rules for sizes from `from` up to the next band's `from`.
pub data Band { from: Distance, step: Step, max_error: Distance } where from % step == 0

pub data Grid { bands: List<Band> } where bands.size > 0 and bands[0].from == 0 and rises(bands)

pub fn rises(bands: [Band]) -> Bool {
  every i in 0..bands.size {
    every j in 0..i { bands[j].from < bands[i].from }
  }
}

pub spec fn Grid.is_in_band(self, value: Int, index: Int) -> Bool {
  0 <= index < @bands.size
    and @bands[index].from <= value.abs()
    and (index + 1 == @bands.size or value.abs() < @bands[index + 1].from)
}

// Whether a value is a multiple of the step for its size.
pub spec fn Grid.has(self, value: Int) -> Bool {
  any i in 0..@bands.size { @is_in_band(value, i) and value.abs() % @bands[i].step == 0 }
}

fn Grid.band_index(self, value: Shown) -> Size {
  claim @is_in_band(value, result)
  claim every i in 0..@bands.size {
    if @is_in_band(value, i) { i == result }
  }

  var index = 0
  while index + 1 < @bands.size and @bands[index + 1].from <= value.abs() {
    invariant 0 <= index < @bands.size and @bands[index].from <= value.abs()

    index += 1
  }

  index
}

pub fn Grid.band_of(self, value: Shown) -> Band {
  claim every i in 0..@bands.size {
    if @is_in_band(value, i) { result == @bands[i] }
  }

  @bands[@band_index(value)]
}

// Returns the grid values on each side of a size. Both are the size itself if it's on the grid.
fn Grid.around_size(self, size: TargetSize) -> (Shown, Shown) {
  claim 0 <= result.0 <= size <= result.1
  claim @has(result.0) and @has(result.1)
  claim every value: Int {
    if @has(value) { value <= result.0 or value >= result.1 }
  }

  index = @band_index(size)
  step = @bands[index].step
  below = size - size % step
  if below == size { return (size, size) }
  if @bands.get(index + 1) is some(next) and next.from <= below + step { return (below, next.from) }
  (below, below + step)
}

fn Grid.around(self, target: Target) -> (Shown, Shown) {
  claim result.0 <= target <= result.1
  claim @has(result.0) and @has(result.1)
  claim every value: Int {
    if @has(value) { value <= result.0 or value >= result.1 }
  }

  (smaller, larger) = @around_size(target.abs())
  if target >= 0 { (smaller, larger) } else { (-larger, -smaller) }
}

pub fn Grid.round_down(self, target: Target) -> Shown {
  claim @has(result) and result <= target
  claim every value: Int {
    if @has(value) and value <= target { value <= result }
  }

  @around(target).0
}

pub fn Grid.round_up(self, target: Target) -> Shown {
  claim @has(result) and result >= target
  claim every value: Int {
    if @has(value) and value >= target { value >= result }
  }

  @around(target).1
}

// A tie goes away from zero.
pub fn Grid.round_to_nearest(self, target: Target) -> Shown {
  claim @has(result)
  claim every value: Int {
    if @has(value) { (result - target).abs() <= (value - target).abs() }
  }

  claim every value: Int {
    if @has(value) and (value - target).abs() == (result - target).abs() {
      value.abs() <= result.abs()
    }
  }

  (below, above) = @around(target)
  is_tie = target - below == above - target
  if target - below < above - target or (is_tie and target < 0) { below } else { above }
}

pub fn Grid.text(self, shown: Shown) -> Text {
  // Any other value would lose digits, and could then look as if it were on the grid.
  proved require @has(shown)

  claim amount.spells(result, shown)

  amount.text_in_steps(shown, @band_of(shown).step)
}
