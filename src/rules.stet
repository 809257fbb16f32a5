// Reads the rules file, and refuses rules that don't make a grid.
import json { Json }
import ./amount { Distance, Source, millionth }
import ./display { Display }
import ./ends { Ends, are_in_order }
import ./grid { Band, Grid, Rounding }
import ./safety { Safety, Span, up_to }
import ./sweep
import ./trace { time_column }

pub type Readout {
  pub readonly name: Text,
  pub readonly column: Text,
  pub readonly unit: Text,
  pub readonly display: Display,
  pub readonly amounts: List<Distance>,
  pub readonly safety: Safety? = none,  // This is only worked out for `--safe`.
}
  claim sweep.rises_from_zero(@amounts)
  claim if @safety is some(safety) { safety.is_of(@display) }

pub data Invalid { message: Text }

// amount.read_source relies on rules having no more than six places.
type Millionths = Decimal(6)
type Number = Millionths where 0 <= it <= 1_000_000_000, "must be from 0 to 1000000000"

type End = Millionths
  where -1_000_000_000 <= it <= 1_000_000_000, "must be from -1000000000 to 1000000000"

type Name = Text where not it.is_blank(), "can't be blank"

data RulesFile is Json { readouts: List<ReadoutEntry> }
data StepEntry { from: Number = 0, step: Number, max_error: Number? }
data SpanEntry { min: End, max: End } where min < max, "min must be less than max"

data ReadoutEntry {
  name: Name,
  column: Name?,
  unit: Text = "",
  rounding: Rounding,
  exact_zero: Bool = false,
  max_error: Number?,
  steps: List<StepEntry>,
  hysteresis: List<Number>?,
  span: SpanEntry??,  // This tells null, which is refused, from no span.
  min_shown: End??,
  max_shown: End??,
}

fn distance(number: Number) -> Distance {
  claim result * 1_000_000 == number.units * amount.one

  number.units * millionth
}

// Whether a band has the numbers that were written. A step's own limit replaces the readout's.
spec fn is_as_written(band: Band, entry: StepEntry, readout_limit: Number?) -> Bool {
  band.from == entry.from.units * millionth
    and band.step == entry.step.units * millionth
    and (entry.max_error else readout_limit) is some(limit)
    and band.max_error == limit.units * millionth
}

// It's `read_readout`'s claim of this that matters. `read_band` and `read_grid` claim their own
// shares as stepping stones, since without them the prover doesn't always find that proof.
spec fn has_steps_as_written(grid: Grid, entry: ReadoutEntry) -> Bool {
  grid.bands.size == entry.steps.size
    and every i, band in grid.bands { is_as_written(band, entry.steps[i], entry.max_error) }
}

fn read_band(entry: StepEntry, readout_limit: Number?) -> Band {
  claim if succeeds { is_as_written(result, entry, readout_limit) }

  from = distance(entry.from)
  step = distance(entry.step)
  if step == 0 { fail Invalid { message: "a step can't be 0" } }
  if from % step != 0 {
    fail Invalid {
      message: "\"from\" {amount.text(from)} isn't a multiple of its step, {amount.text(step)}",
    }
  }

  max_error = entry.max_error
    else readout_limit
    else fail Invalid { message: "\"max_error\" is needed, on the readout or on each of its steps" }
  Band { from, step, max_error: distance(max_error) }
}

fn read_grid(entry: ReadoutEntry) -> Grid {
  claim if succeeds { has_steps_as_written(result, entry) }

  bands = entry.steps.map(step => read_band(step, entry.max_error))
  if bands.first()?.from != 0 {
    fail Invalid { message: "\"steps\" must begin with one from 0" }
  }

  if not grid.rises(bands) {
    fail Invalid { message: "each step's \"from\" must be larger than the one before" }
  }

  Grid { bands }
}

fn listed_amounts(listed: [Number]) -> List<Distance> {
  claim sweep.rises_from_zero(result)
  claim every number in listed { result.has(distance(number)) }
  claim every tried in result {
    tried == 0 or any number in listed { distance(number) == tried }
  }

  sweep.including(listed.map(number => distance(number)), 0)
}

// Without a list, the sweep could skip the largest safe amount, so that one is added.
fn read_amounts(entry: ReadoutEntry, grid: Grid, safety: Safety?) -> List<Distance> {
  if entry.hysteresis is some(listed) { return listed_amounts(listed) }

  swept = sweep.amounts_for(grid)
  if safety is some(found) and up_to(found.margin) is :amount(most) {
    return sweep.including(swept, most)
  }

  swept
}

fn read_column(entry: ReadoutEntry) -> Text {
  column = entry.column else entry.name
  if column == time_column {
    fail Invalid { message: "the column \"{time_column}\" holds the times, and can't be a source" }
  }

  column
}

// Returns none if the entry has no span.
fn read_span(entry: ReadoutEntry) -> Span? {
  span = (try entry.span) else fail Invalid { message: "\"span\" can't be null" }
  Span { min: span.min.units * millionth, max: span.max.units * millionth }
}

fn safety_for(display: Display, span: Span?, must_be_safe: Bool) -> Safety? {
  if not must_be_safe { return none }
  Safety(display, span else fail Invalid { message: "--safe needs a \"span\"" })
}

spec fn is_end_as_written(end: Source?, written: End??) -> Bool {
  value = end else return written is none
  written is some(some(number)) and value == number.units * millionth
}

fn read_end(field: Str, written: End??, grid: Grid) -> Source? {
  number = (try written) else fail Invalid { message: "\"{field}\" can't be null" }
  end = Source(number.units * millionth)
  if not grid.can_show(end) {
    fail Invalid {
      message: "\"{field}\" {amount.text(end)} isn't a multiple of the step for its size,"
        + " {amount.text(grid.band_of(end).step)}",
    }
  }

  end
}

fn read_ends(entry: ReadoutEntry, grid: Grid) -> Ends {
  min_shown = read_end("min_shown", entry.min_shown, grid)
  max_shown = read_end("max_shown", entry.max_shown, grid)
  if not are_in_order(min_shown, max_shown) {
    fail Invalid { message: `"min_shown" must be less than "max_shown"` }
  }

  ends = Ends { min_shown, max_shown }
  if ends.find_clash(entry.rounding, entry.exact_zero) is some(clash) {
    fail Invalid { message: clash.message }
  }

  ends
}

fn read_display(entry: ReadoutEntry) -> Display {
  grid = read_grid(entry)
  ends = read_ends(entry, grid)
  Display { grid, rounding: entry.rounding, exact_zero: entry.exact_zero, ends }
}

fn read_readout(entry: ReadoutEntry, must_be_safe: Bool) -> Readout {
  claim if succeeds {
    result.name == entry.name
      and result.column == (entry.column else entry.name)
      and result.display.rounding == entry.rounding
      and result.display.exact_zero == entry.exact_zero
      and is_end_as_written(result.display.ends.min_shown, entry.min_shown)
      and is_end_as_written(result.display.ends.max_shown, entry.max_shown)
  }

  claim if succeeds { has_steps_as_written(result.display.grid, entry) }

  claim if succeeds and entry.hysteresis is some(listed) {
    result.amounts == listed_amounts(listed)
  }

  claim if succeeds { (result.safety is not none) == must_be_safe }
  claim if succeeds and result.safety is some(found) {
    entry.span is some(some(written))
      and found.span.min == written.min.units * millionth
      and found.span.max == written.max.units * millionth
  }

  claim if succeeds and entry.hysteresis is none and result.safety is some(found) {
    if up_to(found.margin) is :amount(most) { result.amounts.has(most) }
  }

  column = read_column(entry)
  span = read_span(entry)
  display = read_display(entry)
  safety = safety_for(display, span, must_be_safe)
  amounts = read_amounts(entry, display.grid, safety)
  Readout { name: entry.name, column, unit: entry.unit, display, amounts, safety }
}

pub fn parse(source: [u8], must_be_safe: Bool = false) -> List<Readout> {
  claim if succeeds {
    every readout in result { (readout.safety is not none) == must_be_safe }
  }

  // Strictly, so that a misspelled limit isn't skipped.
  file = json.decode_strict<RulesFile>(source) catch e { fail Invalid { message: "{e}" } }
  if file.readouts.is_empty() { fail Invalid { message: "there are no readouts" } }

  var readouts = List<Readout>(), names = Set<Text>()
  for entry in file.readouts {
    if names.has(entry.name) {
      fail Invalid { message: "two readouts are named {entry.name}" }
    }

    names.add(entry.name)
    readout = read_readout(entry, must_be_safe) catch e {
      fail Invalid { message: "{entry.name}: {e.message}" }
    }

    readouts.push(readout)
  }

  readouts
}
