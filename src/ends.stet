// The ends of a gauge. They act on the digits in two ways:
// - With any rounding, digits that would be past an end *stop* at it.
// - With `nearest`, a source at or past an end *pins* the digits to it, whatever the hysteresis.
//   The other roundings aren't pinned, since the least noise would take them off the end again.
import ./amount { Source }
import ./grid { Grid, Rounding, Shown }

pub data Ends { min_shown: Source? = none, max_shown: Source? = none }
  where are_in_order(min_shown, max_shown)

pub fn are_in_order(min_shown: Source?, max_shown: Source?) -> Bool {
  if min_shown is some(least) and max_shown is some(most) { least < most } else { true }
}

pub fn Ends.are_on(self, grid: Grid) -> Bool {
  is_end_of(grid, @min_shown) and is_end_of(grid, @max_shown)
}

fn is_end_of(grid: Grid, end: Source?) -> Bool {
  if end is some(value) { grid.can_show(value) } else { true }
}

// The direction and `exact_zero` outrank an end, so some source would take the digits past it.
pub table Clash   | message: Str {
  min_overstates  | `"min_shown" can't be kept with "never_overstate"`
  max_understates | `"max_shown" can't be kept with "never_understate"`
  min_above_zero  | `a "min_shown" above 0 can't be kept with "exact_zero"`
  max_below_zero  | `a "max_shown" below 0 can't be kept with "exact_zero"`
}

pub fn Ends.find_clash(self, rounding: Rounding, exact_zero: Bool) -> Clash? {
  if @min_shown is not none and rounding is :never_overstate { return :min_overstates }
  if @max_shown is not none and rounding is :never_understate { return :max_understates }
  if exact_zero and @min_shown is some(least) and least > 0 { return :min_above_zero }
  if exact_zero and @max_shown is some(most) and most < 0 { return :max_below_zero }
  none
}

pub fn Ends.mirrored(self) -> Ends {
  Ends {
    min_shown: @max_shown.map(most => Source(-most)),
    max_shown: @min_shown.map(least => Source(-least)),
  }
}

// Whether `shown` is past an end.
pub spec fn Ends.exclude(self, shown: Int) -> Bool {
  (@min_shown is some(least) and shown < least) or (@max_shown is some(most) and shown > most)
}

pub fn Ends.stop(self, shown: Shown) -> Shown {
  claim not @exclude(result)
  claim if @exclude(shown) {
    if result > shown { @min_shown == result } else { @max_shown == result }
  } else {
    result == shown
  }

  if @min_shown is some(least) and shown < least { return least }
  if @max_shown is some(most) and shown > most { return most }
  shown
}

// Returns the end that this source pins the digits to, if there is one.
//
// The next two functions say the same for claims: which sources pin the digits, and what's shown
// then. They don't call this one, so that a slip here can't change them too.
pub fn Ends.pinned_end(self, rounding: Rounding, source: Source) -> Source? {
  claim (result is none) == @is_unpinned(rounding, source)
  claim if result is some(end) { @shows_pinned_end(rounding, end, source) }

  if rounding is not :nearest { return none }
  if @min_shown is some(least) and source <= least { return least }
  if @max_shown is some(most) and source >= most { return most }
  none
}

// Whether this source pins the digits to neither end. An exact zero may still put them at 0.
pub spec fn Ends.is_unpinned(self, rounding: Rounding, source: Int) -> Bool {
  rounding is not :nearest
    or ((if @min_shown is some(least) { source > least })
      and (if @max_shown is some(most) { source < most }))
}

// Whether `shown` is the end that this source pins the digits to. It's true if there's no such end.
pub spec fn Ends.shows_pinned_end(self, rounding: Rounding, shown: Int, source: Int) -> Bool {
  rounding is not :nearest
    or ((if @min_shown is some(least) and source <= least { shown == least })
      and (if @max_shown is some(most) and source >= most { shown == most }))
}
