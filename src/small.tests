// Small displays for tests, on which a search of every value is quick, and a slow model.
import ./amount { Distance, Source, largest }
import ./display { Display }
import ./ends { Ends }
import ./grid { Band, Grid, Rounding }
import ./tuning { Breach, Choice, Outcome, Score, Trial }

pub fn in_steps_of(step: Distance, rounding: Rounding, max_error: Distance = largest) -> Display {
  Display { grid: Grid { bands: [Band { from: 0, step, max_error }] }, rounding }
}

const widest_step = 7

pub type Value = Int where -40 <= it <= 40
pub type Hysteresis = Int where 0 <= it <= 12
type Step = Int where 1 <= it <= widest_step
type Length = Int where 1 <= it <= 4
type Limit = Int where 0 <= it <= 12

pub data BandPlan { step: Step, length: Length, max_error: Limit }
pub data GridPlan { first: BandPlan, rest: List<BandPlan> } where rest.size <= 3

// Most drawn limits reject every amount, so `is_loose` adds room for a whole step to each.
pub fn GridPlan.grid(self, is_loose: Bool = false) -> Grid {
  slack = if is_loose { widest_step } else { 0 }
  var bands = List<Band>(), end = 0
  for plan in [@first] + @rest {
    from = end.round_up(plan.step)
    bands.push(Band { from, step: plan.step, max_error: plan.max_error + slack })
    end = from + plan.step * plan.length
  }

  Grid { bands }
}

pub data EndsPlan { low: Value? = none, high: Value? = none }

// Gives a display the values of its grid that are at or just outside the planned ends. The rules
// refuse an end that can't be kept, so that one is left out, or for an exact zero, moved to 0.
pub fn EndsPlan.fit(self, display: Display) -> Display {
  values = values_of(display.grid)
  var (low, high) = if @low is some(a) and @high is some(b) {
    (some(min(a, b)), some(max(a, b) + 1))
  } else {
    (@low, @high.map(end => Int(end)))
  }

  if display.rounding is :never_overstate { low = none }
  if display.rounding is :never_understate { high = none }
  if display.exact_zero {
    low = low.map(end => min(end, 0))
    high = high.map(end => max(end, 0))
  }

  Display {
    ..display,
    ends: Ends {
      min_shown: low.map(end => Source(values[values.partition_point(value => value <= end) - 1])),
      max_shown: high.map(end => Source(values[values.partition_point(value => value < end)])),
    },
  }
}

pub data DisplayPlan { grid: GridPlan, rounding: Rounding, exact_zero: Bool, ends: EndsPlan }

// A test that calls this runs twice: with no ends, and with the planned ones.
pub fn DisplayPlan.each_display(self, is_loose: Bool = false) -> Display {
  endless = Display { grid: @grid.grid(is_loose), rounding: @rounding, exact_zero: @exact_zero }
  each(EndsPlan {}, @ends).fit(endless)
}

pub fn band_for(grid: Grid, value: Int) -> Band {
  grid.bands.last_where(band => band.from <= value.abs()) else panic("the first band is from 0")
}

// Lists the grid's values in order, well past any Value and Hysteresis.
pub fn values_of(grid: Grid) -> List<Int> {
  List.filled_by(141, i => i - 70).filter(value => value % band_for(grid, value).step == 0)
}

// A slow model of a display, which walks along the grid one value at a time. The digits take a step
// if the source is past that step's threshold by the hysteresis. An exact zero puts them at 0, and
// with `nearest`, a source at or past an end puts them at that end.
pub fn model_replay(display: Display, sources: [Value], hysteresis: Int) -> List<Int> {
  values = values_of(display.grid)
  var timeline = List<Int>(), at = 0
  for index, source in sources {
    extra = if index == 0 { 0 } else { hysteresis }
    at = model_move(display, values, at, source, extra)
    timeline.push(model_stop(display, values[at]))
  }

  timeline
}

// Returns what's shown where the digits would be `value`. Unlike the program, the model goes on
// from `value`, and not from what's shown.
pub fn model_stop(display: Display, value: Int) -> Int {
  if display.ends.max_shown is some(end) and value > end { return end }
  if display.ends.min_shown is some(end) and value < end { return end }
  value
}

// Returns where in `values` the digits go from `start`.
fn model_move(display: Display, values: [Int], start: Int, source: Int, extra: Int) -> Int {
  if display.exact_zero and source == 0 { return values.find(0) else panic("0 is on every grid") }

  if display.rounding is :nearest {
    end = model_stop(display, source)
    if display.ends.min_shown == end or display.ends.max_shown == end {
      return values.find(end) else panic("an end is on the grid")
    }
  }

  var at = start
  while prefers_higher(display.rounding, values[at], values[at + 1], source, extra) { at += 1 }
  while not prefers_higher(display.rounding, values[at - 1], values[at], source, -extra) { at -= 1 }
  at
}

// Follows every drive that's made of `sources`, by trying each source from each value that the
// digits can reach. Returns the `from` of each band in which one of them breaks the limit.
pub fn model_broken_bands(
  display: Display,
  values: [Int],
  sources: [Int],
  hysteresis: Int,
) -> Set<Int> {
  var reached = List<Int>(), broken = Set<Int>(), done = -1
  while done < reached.size {
    (start, extra) = if done < 0 { (0, 0) } else { (reached[done], hysteresis) }
    for source in sources {
      at = model_move(display, values, start, source, extra)
      band = band_for(display.grid, source)
      shown = model_stop(display, values[at])
      if (shown - source).abs() > band.max_error { broken.add(band.from) }
      reached.push_unique(at)
    }

    done += 1
  }

  broken
}

// A positive `bias` favors the lower value, and a negative one the higher.
fn prefers_higher(rounding: Rounding, low: Int, high: Int, source: Int, bias: Int) -> Bool {
  match rounding {
    :never_overstate => source >= high + max(bias, 0)
    :never_understate => source > low + min(bias, 0)
    :nearest => {
      past_halfway = 2 * (source - bias) - (low + high)
      past_halfway > 0 or (past_halfway == 0 and high > 0)
    }
  }
}

fn model_outcome(display: Display, drives: [List<Value>], hysteresis: Int) -> Outcome {
  var score = Score {}
  for index, drive in drives {
    shown = model_replay(display, drive, hysteresis)
    for i, source in drive {
      error = (shown[i] - source).abs()
      if error > band_for(display.grid, source).max_error {
        return :rejected(Breach { drive: index, sample: i, shown: shown[i] })
      }

      score.worst_error = max(score.worst_error, error)
    }

    var stops = copy shown
    stops.dedup()
    for i in 1..stops.size {
      score.changes += 1
      if i >= 2 and (stops[i] > stops[i - 1]) != (stops[i - 1] > stops[i - 2]) {
        score.reversals += 1
      }
    }
  }

  :passed(score)
}

pub fn model_trials(display: Display, drives: [List<Value>], amounts: [Distance]) -> List<Trial> {
  amounts.map(hysteresis => Trial {
    hysteresis,
    outcome: model_outcome(display, drives, hysteresis),
  })
}

pub fn model_choice(trials: [Trial]) -> Choice? {
  passing = trials.filter_map(trial => {
    :passed(score) = trial.outcome else return none
    Choice { hysteresis: trial.hysteresis, score }
  })

  passing.min_by(choice => (choice.score.reversals, choice.hysteresis))
}
