// The amounts of hysteresis to try: their order, and which they are if the rules don't list any.
import ./amount { Distance, millionth }
import ./grid { Grid }

// The summary takes the first amount for plain rounding, and the first that fails for the least.
pub spec fn rises_from_zero(amounts: [Distance]) -> Bool {
  amounts.size > 0 and amounts[0] == 0 and every i in 0..amounts.size {
    every j in 0..i { amounts[j] < amounts[i] }
  }
}

// Returns 0, and each amount of two significant digits from about a hundredth of the finest step up
// to the loosest error limit. That's as fine for small steps as for large, and is never more than
// 90 amounts for each power of ten.
pub fn amounts_for(grid: Grid) -> List<Distance> {
  claim rises_from_zero(result)

  finest = grid.bands.map(band => band.step).min() else panic("a grid has a band")
  loosest = grid.bands.map(band => band.max_error).max() else panic("a grid has a band")
  var increment = millionth
  while increment * 10 <= finest / 100 { increment *= 10 }

  var amounts = List<Distance>(), hysteresis = 0
  while hysteresis < loosest {
    invariant increment > 0

    // Whichever amount comes next is larger than all of those so far.
    invariant every tried in amounts { tried < hysteresis and tried < loosest }

    amounts.push(hysteresis)
    if hysteresis / 100 >= increment { increment *= 10 }
    hysteresis += increment
  }

  amounts.push(loosest)
  amounts
}

// Returns the amounts and one more, in order and with no repeats.
pub fn including(amounts: [Distance], extra: Distance) -> List<Distance> {
  claim if amounts.has(0) or extra == 0 { rises_from_zero(result) }
  claim every tried: Distance { result.has(tried) == (amounts.has(tried) or tried == extra) }

  var all = copy amounts
  all.push(extra)
  all.sort()
  all.dedup()
  all
}
