// Small grids for generated tests, on which a search of every value is quick.
import ./grid { Band, Grid }

pub type Value = Int where -40 <= it <= 40
pub type Hysteresis = Int where 0 <= it <= 12
type Step = Int where 1 <= it <= 7
type Length = Int where 1 <= it <= 4
type Limit = Int where 0 <= it <= 12

pub data BandPlan { step: Step, length: Length, max_error: Limit }
pub data GridPlan { first: BandPlan, rest: List<BandPlan> } where rest.size <= 3

pub fn GridPlan.grid(self) -> Grid {
  var bands = List<Band>(), end = 0
  for plan in [@first] + @rest {
    from = end.round_up(plan.step)
    bands.push(Band { from, step: plan.step, max_error: plan.max_error })
    end = from + plan.step * plan.length
  }

  Grid { bands }
}

pub fn band_for(grid: Grid, value: Int) -> Band {
  grid.bands.last_where(band => band.from <= value.abs()) else panic("the first band is from 0")
}

// Lists the grid's values in order, well past any Value and Hysteresis.
pub fn values_of(grid: Grid) -> List<Int> {
  List.filled_by(141, i => i - 70).filter(value => value % band_for(grid, value).step == 0)
}
