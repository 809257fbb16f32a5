// The amounts of hysteresis to try when the rules don't list any.
import ./amount { Distance, millionth }
import ./grid { Grid }

// Returns 0, and each amount of two significant digits from about a hundredth of the finest step up
// to the loosest error limit. That's as fine for small steps as for large, and is never more than
// 90 amounts for each power of ten.
pub fn amounts_for(grid: Grid) -> List<Distance> {
  finest = grid.bands.map(band => band.step).min() else panic("a grid has a band")
  loosest = grid.bands.map(band => band.max_error).max() else panic("a grid has a band")
  var increment = millionth
  while increment * 10 <= finest / 100 { increment *= 10 }

  var amounts = List<Distance>(), hysteresis = 0
  while hysteresis < loosest {
    amounts.push(hysteresis)
    if hysteresis / 100 >= increment { increment *= 10 }
    hysteresis += increment
  }

  amounts.push(loosest)
  amounts
}
