import ./grid { Band, Grid }
import ./small { in_steps_of }

test "the least hysteresis that is steadiest wins" {
  tuning = tune(
    in_steps_of(10, :never_overstate, max_error: 15),
    [[1001, 999, 1002, 998]],
    [9, 0, 2, 3, 4],
  )
  expect tuning.trials[1].outcome == :passed(Score { reversals: 2, changes: 3, worst_error: 9 })
  expect tuning.steadiest == Choice { hysteresis: 3, score: Score { changes: 1, worst_error: 12 } }
}

test "one sample of one drive is enough to reject the steadiest amount" {
  tuning = tune(
    in_steps_of(10, :never_overstate, max_error: 11),
    [[5], [1001, 999, 1001, 999, 1002]],
    [0, 2, 3],
  )
  expect tuning.trials[2].outcome == :rejected(Breach { drive: 1, sample: 4, shown: 990 })
  expect tuning.steadiest?.hysteresis == 2
}

test "of several samples that break the limit, the first is named" {
  expect judge(in_steps_of(10, :nearest, max_error: 2), [[], [0, 10], [1, 14, 5], [4]], 0)
    == :rejected(Breach { drive: 2, sample: 1, shown: 10 })
}

test "each drive starts afresh" {
  expect judge(in_steps_of(10, :nearest, max_error: 5), [[0, 10], [90, 80]], 0)
    == :passed(Score { changes: 2 })
}

test "nothing is recommended if nothing passes" {
  expect tune(in_steps_of(10, :nearest, max_error: 4), [[5]], [0, 1]).steadiest is none
  expect tune(in_steps_of(10, :nearest, max_error: 4), [[0]], []).steadiest is none
}

test "a larger amount can pass where a smaller one doesn't" {
  // With 3 the digits rise at 18, and are still there at 12, where the limit is tighter.
  // With 5 they never rise.
  bands: List<Band> = [
    Band { from: 0, step: 10, max_error: 5 },
    Band { from: 18, step: 2, max_error: 9 },
  ]
  display = Display { grid: Grid { bands }, rounding: :nearest }
  expect judge(display, [[10, 18, 12]], 3) is :rejected(_)
  expect tune(display, [[10, 18, 12]], [3, 5]).steadiest?.hysteresis == 5
}

test "tuning agrees with the slow model" (
  plan: small.DisplayPlan,
  drives: List<List<small.Value>>,
) {
  display = plan.each_display(is_loose: each(false, true))
  amounts: List<Distance> = [5, 0, 1, 2, 3, 8, 12]
  tuning = tune(display, drives.map(drive => drive.map(source => Source(source))), amounts)

  trials = small.model_trials(display, drives, amounts)
  expect tuning.trials == trials
  expect tuning.steadiest == small.model_choice(trials)
}
