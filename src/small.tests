// Small grids for generated tests, on which a search of every value is quick, and a slow model.
import ./display { Display, Rounding }
import ./grid { Band, Grid }

pub type Value = Int where -40 <= it <= 40
pub type Hysteresis = Int where 0 <= it <= 12
type Step = Int where 1 <= it <= 7
type Length = Int where 1 <= it <= 4
type Limit = Int where 0 <= it <= 12

pub data BandPlan { step: Step, length: Length, max_error: Limit }
pub data GridPlan { first: BandPlan, rest: List<BandPlan> } where rest.size <= 3

pub fn GridPlan.grid(self) -> Grid {
  var bands = List<Band>(), end = 0
  for plan in [@first] + @rest {
    from = end.round_up(plan.step)
    bands.push(Band { from, step: plan.step, max_error: plan.max_error })
    end = from + plan.step * plan.length
  }

  Grid { bands }
}

pub fn band_for(grid: Grid, value: Int) -> Band {
  grid.bands.last_where(band => band.from <= value.abs()) else panic("the first band is from 0")
}

// Lists the grid's values in order, well past any Value and Hysteresis.
pub fn values_of(grid: Grid) -> List<Int> {
  List.filled_by(141, i => i - 70).filter(value => value % band_for(grid, value).step == 0)
}

// A slow model of a display, which walks along the grid one value at a time. The digits take a step
// if the source is past that step's threshold by the hysteresis.
pub fn model_replay(display: Display, sources: [Value], hysteresis: Int) -> List<Int> {
  values = values_of(display.grid)
  var timeline = List<Int>(), at = 0
  for index, source in sources {
    extra = if index == 0 { 0 } else { hysteresis }
    while prefers_higher(display.rounding, values[at], values[at + 1], source, extra) { at += 1 }
    while not prefers_higher(display.rounding, values[at - 1], values[at], source, -extra) {
      at -= 1
    }

    timeline.push(values[at])
  }

  timeline
}

// A positive `bias` favors the lower value, and a negative one the higher.
fn prefers_higher(rounding: Rounding, low: Int, high: Int, source: Int, bias: Int) -> Bool {
  match rounding {
    :never_overstate => source >= high + max(bias, 0)
    :never_understate => source > low + min(bias, 0)
    :nearest => {
      past_halfway = 2 * (source - bias) - (low + high)
      past_halfway > 0 or (past_halfway == 0 and high > 0)
    }
  }
}
