// Exact decimal amounts, counted in billionths of a readout's unit. Floats would put 0.3 off the
// grid of a 0.1 step, and could hide an overstatement.
import decimal

const places = 9
pub const one = 1_000_000_000
pub const millionth = 1000

// A billion units. It leaves room in an Int for a source, a hysteresis and a step to be added up.
pub const largest = 1_000_000_000 * one

pub type Source = Int where -largest <= it <= largest
pub type Distance = Int where 0 <= it <= largest

pub table Problem | message: Str {
  not_a_number    | "isn't a number"
  out_of_range    | "isn't between -1000000000 and 1000000000"
}

// Reads a recorded value, which may have any number of places, as 99.30000000000001 does.
//
// A value that lies between two billionths becomes the odd one of them. Rules are written in
// millionths, so every grid value, halfway point and error bound is an even number of billionths.
// The result is therefore on the same side of each as the value that was written.
pub fn read_source(text: Str) -> Source {
  written = decimal.split(text) else fail Problem.not_a_number
  (digits, scale) = written.significant()
  if digits.is_empty() { return 0 }

  // The last digit isn't a zero, so leaving any out leaves something out.
  dropped = max(-(scale + places), 0)
  kept = digits[..max(digits.size - dropped, 0)]
  truncated = decimal.read("0{kept}e{scale + dropped}", places) else fail Problem.out_of_range
  size = if dropped > 0 and truncated % 2 == 0 { truncated + 1 } else { truncated }
  Source.of(if written.is_negative { -size } else { size }) else fail Problem.out_of_range
}

// Whether `digits` is exactly `amount`, written in decimal with this many places.
spec fn spells_with_places(digits: [u8], amount: Int, count: Int) -> Bool {
  last_place = pow10(places - count)
  amount % last_place == 0 and digits == fixed_point_text(amount / last_place, count)
}

// Whether `digits` is exactly `amount`, with nothing rounded or cut off.
pub spec fn spells(digits: [u8], amount: Int) -> Bool {
  any count in 0..=places { spells_with_places(digits, amount, count) }
}

// Writes an amount with no more places than it needs.
pub fn text(amount: Int) -> Text {
  claim spells(result, amount)

  text_in_steps(amount, amount)
}

// Writes a multiple of `step` with as many places as the step has, so that 7 in steps of 0.5 is
// 7.0.
pub fn text_in_steps(amount: Int, step: Int) -> Text {
  claim if amount == step or (step > 0 and amount % step == 0) { spells(result, amount) }

  var count = places, last_place = 1
  while count > 0 and step % (last_place * 10) == 0 {
    invariant 0 <= count <= places and last_place == pow10(places - count)
    invariant step % last_place == 0

    count -= 1
    last_place *= 10
  }

  decimal.text(amount / last_place, count)
}
