import ./amount { largest, one }
import ./grid { Band }

fn sweep(step: Int, max_error: Int) -> List<Text> {
  amounts_for(Grid { bands: [Band { from: 0, step, max_error }] }).map(each => amount.text(each))
}

test "the amounts coarsen as they grow, and end at the limit" {
  amounts = sweep(one, 12 * one + one / 2)
  expect amounts[..3].join(" ") == "0 0.01 0.02"
  expect amounts[99..103].join(" ") == "0.99 1 1.1 1.2"
  expect amounts[189..].join(" ") == "9.9 10 11 12 12.5"
}

test "a limit of 0 leaves only plain rounding" { expect sweep(one, 0) == ["0"] }

test "the widest rules still make a short sweep" {
  expect sweep(millionth, largest).size == 101 + 13 * 90
  expect sweep(largest, largest).size == 101
}
