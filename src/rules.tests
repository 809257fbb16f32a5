import ./amount { one }

fn file_with(fields: Str) -> Text { `{"readouts": [{"name": "range", ` + fields + "}]}" }

fn refusal(source: Str) -> Text {
  _ = parse(source) catch e { return e.message }
  "accepted"
}

fn steps_refusal(steps: Str) -> Text {
  refusal(file_with(`"rounding": "nearest", "max_error": 5, "steps": ` + steps))
}

test "a step's own limit replaces the readout's" {
  readouts = parse(
    file_with(
      `"unit": "km", "rounding": "never_overstate", "max_error": 3, "hysteresis": [2, 0.5, 2],`
        + `"steps": [{"step": 0.5}, {"from": 100, "step": 5, "max_error": 8}]`
    )
  )
  bands: List<Band> = [
    Band { from: 0, step: one / 2, max_error: 3 * one },
    Band { from: 100 * one, step: 5 * one, max_error: 8 * one },
  ]
  display = Display { grid: Grid { bands }, rounding: :never_overstate }
  expect readouts == [
    Readout { name: "range", column: "range", unit: "km", display, amounts: [0, one / 2, 2 * one] },
  ]
}

test "without a list, the amounts are swept up to the limit" {
  readout = parse(
    file_with(`"column": "km", "rounding": "nearest", "max_error": 1, "steps": [{"step": 1}]`)
  )[0]
  expect readout.column == "km"
  expect readout.amounts.size == 101
}

test "steps that don't make a grid are refused" {
  expect steps_refusal(each("[]", `[{"from": 5, "step": 5}]`))
    == `range: "steps" must begin with one from 0`
  expect steps_refusal(`[{"step": 0}]`) == "range: a step can't be 0"
  expect steps_refusal(`[{"step": 1}, {"from": 99, "step": 5}]`)
    == `range: "from" 99 isn't a multiple of its step, 5`
  expect steps_refusal(`[{"step": 1}, {"step": 5}]`)
    == `range: each step's "from" must be larger than the one before`
}

test "numbers are refused and not rounded" {
  expect steps_refusal(each(`[{"step": -1}]`, `[{"step": 1e10}]`))
    == `"readouts[0].steps[0].step": must be from 0 to 1000000000`
  expect steps_refusal(`[{"step": 0.0000015}]`)
    == `"readouts[0].steps[0].step": must have at most 6 digits after the point`
}

test "no safety rule has a default, and a misspelled one isn't skipped" {
  expect refusal(file_with(`"max_error": 1, "steps": [{"step": 1}]`))
    == `"readouts[0].rounding": is needed`
  expect refusal(file_with(`"rounding": "nearest", "steps": [{"step": 1}]`))
    == `range: "max_error" is needed, on the readout or on each of its steps`
  expect steps_refusal(`[{"step": 1, "max_eror": 1}]`).contains("max_eror")
}

test "exact_zero is true or false" {
  fields = `"rounding": "nearest", "max_error": 1, "steps": [{"step": 1}], "exact_zero": `
  expect refusal(file_with(fields + each(`"yes"`, `"true"`, "1", "0")))
    == `"readouts[0].exact_zero": must be true or false`
}

test "a rule that's given twice is refused, so that neither is skipped" {
  fields = `"rounding": "never_overstate", "max_error": 1, "steps": [{"step": 1}]`
  expect refusal(file_with(fields + `, "rounding": "nearest"`))
    == `"readouts[0].rounding": appears twice`
  expect refusal(file_with(fields + `, "max_error": 9`)) == `"readouts[0].max_error": appears twice`
}

test "names have to be usable" {
  fields = `"rounding": "nearest", "max_error": 1, "steps": [{"step": 1}]`
  expect refusal(`{"readouts": []}`) == "there are no readouts"
  expect refusal(file_with(fields + `}, {"name": "range", ` + fields))
    == "two readouts are named range"
  expect refusal(file_with(`"column": "time", ` + fields))
    == `range: the column "time" holds the times, and can't be a source`
}

fn span_refusal(span: Str) -> Text { steps_refusal(`[{"step": 1}], "span": ` + span) }

test "a span has two ends, in order and within a billion of zero" {
  expect span_refusal(each(`{"min": -1e9, "max": 1e9}`, `{"min": -0.000002, "max": -0.000001}`))
    == "accepted"
  expect span_refusal(`{"min": "0", "max": "800"}`) == "accepted"
  expect span_refusal(`{"min": 0}`) == `"readouts[0].span.max": is needed`
  expect span_refusal(`{"max": 0}`) == `"readouts[0].span.min": is needed`
  expect span_refusal(each(`{"min": 5, "max": 5}`, `{"min": 5, "max": -5}`))
    == `"readouts[0].span": min must be less than max`
  expect span_refusal(`{"min": -1000000000.000001, "max": 0}`)
    == `"readouts[0].span.min": must be from -1000000000 to 1000000000`
  expect span_refusal(`{"min": 0, "max": 1000000000.000001}`)
    == `"readouts[0].span.max": must be from -1000000000 to 1000000000`
  expect span_refusal(`{"min": 0, "max": 0.0000015}`)
    == `"readouts[0].span.max": must have at most 6 digits after the point`
}

test "a span of any other shape is refused by name" {
  expect span_refusal("null") == `range: "span" can't be null`
  expect span_refusal(
    each(
      "800",
      "[0, 800]",
      `{"min": "empty", "max": 800}`,
      `{"min": null, "max": 800}`,
      `{"min": 0, "max": 800, "step": 1}`,
      `{"min": 0, "max": 800, "max": 900}`,
    )
  ).starts_with(`"readouts[0].span`)
}

// Returns the amounts that are only tried with `--safe`.
fn added_by_safe(fields: Str) -> List<Text> {
  source = file_with(`"rounding": "nearest", "span": {"min": -4, "max": 6}, ` + fields)
  usual = parse(source)[0].amounts
  safe = parse(source, must_be_safe: true)[0].amounts
  added = safe.filter(each => not usual.has(each))
  expect safe == (usual + added).sorted()
  added.map(each => amount.text(each))
}

test "without a list, --safe also tries the largest safe amount, once" {
  expect added_by_safe(`"max_error": 0.6, "steps": [{"step": 0.25}]`) == ["0.475"]
  expect added_by_safe(`"max_error": 0.6, "steps": [{"step": 0.5}]`).is_empty()
  expect added_by_safe(`"max_error": 0.6, "steps": [{"step": 0.25}], "hysteresis": []`).is_empty()

  // With these limits no amount is safe, or any is.
  expect added_by_safe(`"steps": [{"step": 1}], "max_error": ` + each("0.1", "10")).is_empty()
}

fn ends_refusal(ends: Str) -> Text {
  steps_refusal(`[{"step": 0.5}, {"from": 300, "step": 10}], ` + ends)
}

test "an end is a value that the steps can show" {
  field = each("min_shown", "max_shown")
  expect ends_refusal("\"{field}\": " + each("-0", "299.5", "-990", "1e9", "-1e9", `"300"`))
    == "accepted"
  expect ends_refusal("\"{field}\": 0.25")
    == "range: \"{field}\" 0.25 isn't a multiple of the step for its size, 0.5"
  expect ends_refusal("\"{field}\": -305")
    == "range: \"{field}\" -305 isn't a multiple of the step for its size, 10"
}

test "an end of any other shape is refused by name" {
  field = each("min_shown", "max_shown")
  expect ends_refusal("\"{field}\": null") == "range: \"{field}\" can't be null"
  written = each("1000000010", "-1000000010", "0.0000001", `"full"`, "true", "[0]", `{}`)
  expect ends_refusal("\"{field}\": {written}").starts_with("\"readouts[0].{field}\": ")
}

test "min_shown is less than max_shown" {
  expect ends_refusal(`"min_shown": -1, "max_shown": -0.5`) == "accepted"
  expect ends_refusal(`"min_shown": 5, "max_shown": ` + each("5", "4.5", "-10"))
    == `range: "min_shown" must be less than "max_shown"`
}

test "an end is refused exactly if the digits for some source would have to be past it" {
  rounding = each(Rounding.all)
  exact_zero = each(false, true)
  min_shown: Int? = each(none, -2, -1, 0, 1)
  max_shown: Int? = each(none, -1, 0, 1, 2)
  if min_shown is some(least) and max_shown is some(most) and least >= most { return }

  var fields = `"max_error": 1, "steps": [{"step": 1}],`
    + " \"rounding\": \"{rounding.name}\", \"exact_zero\": {exact_zero}"
  if min_shown is some(end) { fields += ", \"min_shown\": {end}" }
  if max_shown is some(end) { fields += ", \"max_shown\": {end}" }

  // Each of these is an end, and a rule that leaves some source nothing to show inside it.
  var clashes = List<(Str, Str)>()
  for source in -3..=3 {
    if min_shown is some(end) and source < end {
      if rounding is :never_overstate { clashes.push(("min_shown", rounding.name)) }
      if exact_zero and source == 0 { clashes.push(("min_shown", "exact_zero")) }
    }

    if max_shown is some(end) and source > end {
      if rounding is :never_understate { clashes.push(("max_shown", rounding.name)) }
      if exact_zero and source == 0 { clashes.push(("max_shown", "exact_zero")) }
    }
  }

  message = refusal(file_with(fields))
  if clashes.is_empty() {
    expect message == "accepted"
  } else {
    expect clashes.any(((end, rule)) => message.contains(end) and message.contains(rule))
  }
}
