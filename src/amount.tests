test "reads values exactly" {
  expect read_source("99.3") == 99_300_000_000
  expect read_source("-0.5") == -500_000_000
  expect read_source("+1.2e3") == 1200 * one
  expect read_source(each("0", "-0.000", "0e99")) == 0
  expect read_source("0.000000002000") == 2
  expect read_source("-1000000000") == -largest
}

test "extra places never carry a value onto or across a round number" {
  expect read_source("99.99999999999999") == 100 * one - 1
  expect read_source("100.00000000000001") == 100 * one + 1
  expect read_source("-100.00000000000001") == -100 * one - 1
  expect read_source("0.0000000001") == 1
  expect read_source("1e-300") == 1
  expect read_source("-1e-99999999999999999999") == -1
}

test "refuses what isn't a number in range" {
  expect read_source(each("", "NaN", "inf", "1,5", "12 km", "-")) fails Problem.not_a_number
  expect read_source(
    each("1000000000.0000000001", "-1e10", "1e99999999999999999999")
  ) fails Problem.out_of_range
}

test "a value compares with a rule's number as it was written" (trillionths: Int, offset: i8) {
  nearby = trillionths / 1_000_000 + offset % 2  // This is in millionths.
  source = read_source("{trillionths}e-12")
  expect (source < nearby * millionth) == (i128(trillionths) < i128(nearby) * 1_000_000)
  expect (source > nearby * millionth) == (i128(trillionths) > i128(nearby) * 1_000_000)
}

test "what is written reads back" (source: Source) { expect read_source(text(source)) == source }

test "writes as many places as the step has" {
  expect text(100 * one) == "100"
  expect text(0) == "0"
  expect text_in_steps(7 * one, one / 2) == "7.0"
  expect text_in_steps(-one / 2, one / 4) == "-0.50"
  expect text_in_steps(100 * one, 10 * one) == "100"
  expect text_in_steps(0, one) == "0"
}

test "the least and the largest amounts are written in full" {
  expect text(-1) == "-0.000000001"
  expect text(largest - 1) == "999999999.999999999"
  expect text_in_steps(-3 * largest, millionth) == "-3000000000.000000"
}

type Digit = Int where 1 <= it <= 9

test "a multiple of any step reads back, and has the step's places" (
  multiple: i16,
  leading: u8,
  last: Digit,
) {
  zeros = each(0..=10)
  step = (10 * Int(leading) + last) * 10.pow(zeros)
  digits = text_in_steps(multiple * step, step)
  expect decimal.read(digits, places) == multiple * step
  expect (digits.cut('.').1 else "").size == max(places - zeros, 0)
}
