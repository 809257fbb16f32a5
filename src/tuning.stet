// Tries amounts of hysteresis on recorded drives, and picks the steadiest that passes.
import ./amount { Distance, Source, largest }
import ./display { Display, turns_back }
import ./grid { Shown }

pub type Drive = List<Source>

// A reversal is a change in the opposite direction to the one before it, in the same drive.
pub data Score { reversals: Int = 0, changes: Int = 0, worst_error: Int = 0 }

// The first sample at which the error limit is broken.
pub data Breach { drive: Size, sample: Size, shown: Shown }

pub type Outcome = passed(Score) | rejected(Breach)
pub data Trial { hysteresis: Distance, outcome: Outcome }
pub data Choice { hysteresis: Distance, score: Score }

// `steadiest` goes by the recorded drives alone. `Study.advice` decides what to recommend.
pub data Tuning { trials: List<Trial>, steadiest: Choice? }

spec fn is_change(timeline: [Shown], at: Int) -> Bool {
  0 < at < timeline.size and timeline[at] != timeline[at - 1]
}

spec fn is_reversal(timeline: [Shown], at: Int) -> Bool {
  any before in 0..at { turns_back(timeline, before, at) }
}

spec fn changes_in(timeline: [Shown]) -> Int {
  range_list(0, timeline.size).count(at => is_change(timeline, at))
}

spec fn reversals_in(timeline: [Shown]) -> Int {
  range_list(0, timeline.size).count(at => is_reversal(timeline, at))
}

fn Score.add_drive(edit self, timeline: [Shown], sources: [Source]) {
  require timeline.size == sources.size

  claim @changes == old @changes + changes_in(timeline)
  claim @reversals == old @reversals + reversals_in(timeline)
  claim @worst_error >= old @worst_error
  claim every i in 0..sources.size { (timeline[i] - sources[i]).abs() <= @worst_error }
  claim @worst_error == old @worst_error
    or any i in 0..sources.size { (timeline[i] - sources[i]).abs() == @worst_error }

  var direction = 0
  spec var last_change = 0
  for i, shown in timeline {
    // The reversals so far are the places where the digits have turned back.
    invariant @reversals == old @reversals + range_list(0, i).count(at => is_reversal(timeline, at))

    // The digits have stood still since `last_change`, when they went in `direction`.
    invariant last_change == 0 or 0 < last_change < i
    invariant every at in last_change..i { timeline[at] == timeline[last_change] }
    invariant (last_change == 0) == (direction == 0)
    invariant if last_change > 0 {
      direction == (timeline[last_change] - timeline[last_change - 1]).sign()
    }

    @worst_error = max(@worst_error, (shown - sources[i]).abs())
    if i == 0 or shown == timeline[i - 1] { continue }
    move = if shown > timeline[i - 1] { 1 } else { -1 }
    @changes += 1
    if move == -direction { @reversals += 1 }
    direction = move
    spec last_change = i
  }
}

spec fn stays_within_limit(display: Display, timeline: [Shown], sources: [Source]) -> Bool {
  timeline.size == sources.size
    and every i in 0..sources.size { display.is_within_limit(timeline[i], sources[i]) }
}

spec fn first_breaks_limit_at(
  display: Display,
  timeline: [Shown],
  sources: [Source],
  at: Int,
) -> Bool {
  0 <= at < sources.size
    and timeline.size == sources.size
    and not display.is_within_limit(timeline[at], sources[at])
    and every i in 0..at { display.is_within_limit(timeline[i], sources[i]) }
}

fn first_breach(display: Display, timeline: [Shown], sources: [Source]) -> Size? {
  require timeline.size == sources.size

  claim (result is none) == stays_within_limit(display, timeline, sources)
  claim if result is some(at) { first_breaks_limit_at(display, timeline, sources, at) }

  for i, source in sources {
    if display.breaks_limit(timeline[i], source) { return i }
  }

  none
}

pub fn judge(display: Display, drives: [Drive], hysteresis: Distance) -> Outcome {
  claim (result is :passed(_)) == every drive in drives {
    stays_within_limit(display, display.replay(drive, hysteresis), drive)
  }

  // A breach is the first sample that breaks the limit, in the first drive that has one.
  claim if result is :rejected(breach) {
    breach.drive < drives.size
      and first_breaks_limit_at(
        display,
        display.replay(drives[breach.drive], hysteresis),
        drives[breach.drive],
        breach.sample,
      )
      and breach.shown == display.replay(drives[breach.drive], hysteresis)[breach.sample]
  }

  claim if result is :rejected(breach) {
    every drive in drives[..breach.drive] {
      stays_within_limit(display, display.replay(drive, hysteresis), drive)
    }
  }

  claim if result is :passed(score) {
    score.changes == drives.sum(drive => changes_in(display.replay(drive, hysteresis)))
      and score.reversals == drives.sum(drive => reversals_in(display.replay(drive, hysteresis)))
  }

  // So no score is steadier than one with no reversals.
  claim if result is :passed(score) { score.reversals >= 0 }

  // The worst error is the largest at any sample.
  claim if result is :passed(score) {
    every drive in drives {
      every i, shown in display.replay(drive, hysteresis) {
        (shown - drive[i]).abs() <= score.worst_error
      }
    }
  }

  claim if result is :passed(score) and score.worst_error != 0 {
    any drive in drives {
      any i, shown in display.replay(drive, hysteresis) {
        (shown - drive[i]).abs() == score.worst_error
      }
    }
  }

  var score = Score {}
  for index, drive in drives {
    timeline = display.replay(drive, hysteresis)
    if first_breach(display, timeline, drive) is some(sample) {
      return :rejected(Breach { drive: index, sample, shown: timeline[sample] })
    }

    score.add_drive(timeline, drive)
  }

  :passed(score)
}

// Nothing that may be shown is closer to a source than what plain rounding shows.
pub proof fn plain_passes_if_any_amount_does(
  display: Display,
  drives: [Drive],
  hysteresis: Distance,
) {
  claim if judge(display, drives, hysteresis) is :passed(_) {
    judge(display, drives, 0) is :passed(_)
  }
}

// Lag is only worth having where it stops flicker, so the number of changes decides nothing.
fn rank(hysteresis: Distance, score: Score) -> (Int, Int) { (score.reversals, hysteresis) }

// Returns the steadiest of the trials that passed with an amount of `most` or less.
pub fn steadiest_up_to(trials: [Trial], most: Int) -> Choice? {
  claim (result is none)
    == every trial in trials { trial.hysteresis > most or trial.outcome is :rejected(_) }

  claim if result is some(choice) {
    choice.hysteresis <= most and any trial in trials {
      trial.hysteresis == choice.hysteresis and trial.outcome == :passed(choice.score)
    }
  }

  claim if result is some(choice) {
    every trial in trials {
      if trial.hysteresis <= most and trial.outcome is :passed(score) {
        is_no_worse(choice, trial.hysteresis, score)
      }
    }
  }

  var choice: Choice? = none
  for trial in trials {
    if trial.hysteresis > most { continue }
    :passed(score) = trial.outcome else continue
    if choice is some(leader)
        and rank(leader.hysteresis, leader.score) <= rank(trial.hysteresis, score) {
      continue
    }

    choice = Choice { hysteresis: trial.hysteresis, score }
  }

  choice
}

pub spec fn is_no_worse(choice: Choice, hysteresis: Int, score: Score) -> Bool {
  if choice.score.reversals != score.reversals { return choice.score.reversals < score.reversals }
  choice.hysteresis <= hysteresis
}

// Every amount is tried, because a larger one can pass where a smaller one doesn't.
pub fn tune(display: Display, drives: [Drive], amounts: [Distance]) -> Tuning {
  // There's a trial for each amount, in order, with that amount's own outcome.
  claim result.trials.size == amounts.size
  claim every i, trial in result.trials {
    trial.hysteresis == amounts[i] and trial.outcome == judge(display, drives, amounts[i])
  }

  // The steadiest keeps to the error limit on every sample of every drive.
  claim if result.steadiest is some(choice) {
    amounts.has(choice.hysteresis) and every drive in drives {
      stays_within_limit(display, display.replay(drive, choice.hysteresis), drive)
    }
  }

  // If an amount passes, then it or a steadier one is chosen.
  claim every hysteresis in amounts {
    if judge(display, drives, hysteresis) is :passed(score) {
      result.steadiest is some(choice) and is_no_worse(choice, hysteresis, score)
    }
  }

  // No lag is added where plain rounding doesn't flicker.
  claim if amounts.has(0) and judge(display, drives, 0) is :passed(plain) and plain.reversals == 0 {
    result.steadiest is some(choice) and choice.hysteresis == 0
  }

  claim if result.steadiest is some(choice) {
    judge(display, drives, choice.hysteresis) == :passed(choice.score)
  }

  trials =
    amounts.map(hysteresis => Trial { hysteresis, outcome: judge(display, drives, hysteresis) })
  Tuning { trials, steadiest: steadiest_up_to(trials, largest) }
}
