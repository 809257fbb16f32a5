import ./amount { one }
import ./rules
import ./trace

fn study_of(max_error: Str, drives: [Str]) -> Study {
  readouts = rules.parse(
    `{"readouts": [{"name": "range", "rounding": "never_overstate", "steps": [{"step": 1}],`
      + `"hysteresis": [3, 0.5, 2], "max_error": `
      + max_error
      + "}]}"
  )
  Study(readouts[0], drives.map(rows => trace.parse("a.csv", "time,range\n{rows}", ["range"])))
}

test "the least amount that's rejected is named, in whatever order they were listed" {
  study = study_of("1.5", ["0,7\n", "0,5\n1,7\n"])
  expect study.plain() is :passed(_)
  expect study.least_rejected() == (2 * one, Breach { drive: 1, sample: 1, shown: 5 * one })
  expect study_of("2", ["0,5\n1,7\n"]).least_rejected() is none
}

test "if plain rounding is rejected, nothing is recommended" {
  study = study_of("0.2", ["0,5.3\n"])
  expect study.plain() == :rejected(Breach { drive: 0, sample: 0, shown: 5 * one })
  expect study.tuning.steadiest is none
}
