// Exact decimal amounts, counted in billionths of a readout's unit. Floats would put 0.3 off the
// grid of a 0.1 step, and could hide an overstatement.
import decimal

const places = 9
pub const one = 1_000_000_000
pub const millionth = 1000

// A billion units. It leaves room in an Int for a source, a hysteresis and a step to be added up.
pub const largest = 1_000_000_000 * one

pub type Source = Int where -largest <= it <= largest
pub type Distance = Int where 0 <= it <= largest

pub table Problem | message: Str {
  not_a_number    | "isn't a number"
  out_of_range    | "isn't between -1000000000 and 1000000000"
}

// Reads a recorded value, which may have any number of places, as 99.30000000000001 does.
//
// A value that lies between two billionths becomes the odd one of them. Rules are written in
// millionths, so every grid value, halfway point and error bound is an even number of billionths.
// The result is therefore on the same side of each as the value that was written.
pub fn read_source(text: Str) -> Source {
  written = decimal.split(text) else fail Problem.not_a_number
  (digits, scale) = written.significant()
  if digits.is_empty() { return 0 }

  // The last digit isn't a zero, so leaving any out leaves something out.
  dropped = max(-(scale + places), 0)
  kept = digits[..max(digits.size - dropped, 0)]
  truncated = decimal.read("0{kept}e{scale + dropped}", places) else fail Problem.out_of_range
  size = if dropped > 0 and truncated % 2 == 0 { truncated + 1 } else { truncated }
  Source.of(if written.is_negative { -size } else { size }) else fail Problem.out_of_range
}

// Writes an amount with no more places than it needs.
pub fn text(amount: Int) -> Text { decimal.text(amount, places).without_trailing_zeros() }

// Writes a multiple of `step` with as many places as the step has, so that 7 in steps of 0.5 is
// 7.0.
pub fn text_in_steps(amount: Int, step: Int) -> Text {
  var full = decimal.text(amount, places), rest = step
  for _ in 0..places {
    if rest % 10 != 0 { break }
    rest /= 10
    _ = full.pop()
  }

  full.trim_suffix(".")
}
