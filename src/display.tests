import ./small { in_steps_of }

test "hysteresis stops a flicker between two values" {
  display = in_steps_of(10, :never_overstate)
  expect display.replay([1001, 999, 1001, 998, 1002], 0) == [1000, 990, 1000, 990, 1000]
  expect display.replay([1001, 999, 1001, 998, 1002], 3) == [1000, 990, 990, 990, 990]
}

test "only the permitted side of the source is held" {
  expect in_steps_of(10, :never_overstate).replay([95, 102, 103, 99], 3) == [90, 90, 100, 90]
  expect in_steps_of(10, :never_understate).replay([95, 88, 87, 91], 3) == [100, 100, 90, 100]
  expect in_steps_of(10, :nearest).replay([90, 97, 98, 92, 91], 3) == [90, 90, 100, 100, 90]
}

test "a jump doesn't land where a little noise would undo it" {
  expect in_steps_of(10, :never_overstate).replay([50, 400, 399], 3) == [50, 390, 390]
}

test "only an exact 0 overrides the hysteresis" {
  display = Display { ..in_steps_of(10, :never_understate), exact_zero: true }
  expect display.replay([15, 1, 0, 1, -1, 0], 12) == [20, 20, 0, 10, 10, 0]
}

fn from_20_to_100() -> Display {
  Display { ..in_steps_of(10, :nearest), ends: Ends { min_shown: 20, max_shown: 100 } }
}

test "the digits stop at the ends, from the first sample on" {
  expect from_20_to_100().replay([117, 104, 106, 3, 16, 14], each(0, 3))
    == [100, 100, 100, 20, 20, 20]
  expect Display { ..in_steps_of(10, :never_overstate), ends: Ends { max_shown: 100 } }.replay(
    [117, 99, 112],
    3,
  ) == [100, 90, 100]
  expect Display { ..in_steps_of(10, :never_understate), ends: Ends { min_shown: 20 } }.replay(
    [3, 21, 8],
    3,
  ) == [20, 30, 20]
}

test "with nearest, the digits go straight to an end, and leave it by the usual rule" {
  expect from_20_to_100().replay([90, 99, 100, 87, 86], 8) == [90, 90, 100, 100, 90]
  expect from_20_to_100().replay([30, 21, 20, 32, 33], 8) == [30, 30, 20, 20, 30]
  expect from_20_to_100().replay([50, 99, 102, 21, 20, 100], 500) == [50, 50, 100, 100, 20, 100]
}

test "with the other roundings, a source that's past an end counts in full against the hysteresis" {
  display = Display { ..in_steps_of(10, :never_overstate), ends: Ends { max_shown: 100 } }
  expect display.replay([90, 100, 107, 108], 8) == [90, 90, 90, 100]
  expect display.mirrored().replay([-90, -100, -107, -108], 8) == [-90, -90, -90, -100]
}

test "a drive with no samples shows nothing" {
  expect in_steps_of(10, :nearest).replay([], 3).is_empty()
}

test "an error of exactly the limit is allowed" {
  display = in_steps_of(10, :nearest, max_error: 15)
  expect not display.breaks_limit(100, each(85, 115))
  expect display.breaks_limit(100, each(84, 116))
}

test "a replay agrees with the slow model" (
  plan: small.DisplayPlan,
  sources: List<small.Value>,
  hysteresis: small.Hysteresis,
) {
  display = plan.each_display()
  expect display.replay(sources.map(source => Source(source)), hysteresis).map(shown => Int(shown))
    == small.model_replay(display, sources, hysteresis)
}

test "the digits turn back only if the source has come back by more than the hysteresis" (
  plan: small.DisplayPlan,
  sources: List<small.Value>,
  hysteresis: small.Hysteresis,
) {
  display = plan.each_display()
  shown = display.replay(sources.map(source => Source(source)), hysteresis)
  var direction = 0, source_at_change = 0
  for i in 1..shown.size {
    move = (shown[i] - shown[i - 1]).sign()
    if move == 0 { continue }
    is_end_to_end = display.ends.min_shown == min(shown[i - 1], shown[i])
      and display.ends.max_shown == max(shown[i - 1], shown[i])
    gives_way = (display.exact_zero and (sources[i] == 0 or source_at_change == 0))
      or (is_end_to_end and hysteresis >= (shown[i] - shown[i - 1]).abs())
    if move == -direction and not gives_way {
      expect (sources[i] - source_at_change) * move > hysteresis
    }

    direction = move
    source_at_change = sources[i]
  }
}
