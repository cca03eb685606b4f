import ./drawn_rank { RankSize, RankStep, rank_for, whole_cents }
import ./drift { History }
import ./findings
import ./model
import ./samples { on, pipe }

// Each lapse's kind, day and size, with a tolerance of 3 cents.
fn lapses_of(history: History) -> List<Text> {
  find(history.observations(), 3).map(lapse => {
    "{lapse.kind} {samples.day_of(lapse.at)} {lapse.cents.text().without_trailing_zeros()}"
  })
}

expect lapses_of(pipe([])) == [] and lapses_of(pipe([50])) == []
expect lapses_of(pipe([0, 3, -3])) == [] and lapses_of(pipe([0, 3.00001])) == ["slip 20 3.00001"]

test "a slip is measured from the baseline, and becomes the next one" {
  expect lapses_of(pipe([0, 20, -20, 0])) == ["slip 20 20", "slip 30 -40", "slip 40 20"]
  expect lapses_of(pipe([0, 2, 4, 6])) == ["slip 30 4"]
}

test "a pipe is found off, and doesn't slip, at its first reading after an adjustment" {
  expect lapses_of(History { ..pipe([30, 12, 13]), adjustments: [on(15)] }) == ["found_off 20 12"]
  expect lapses_of(History { ..pipe([30, 3, 7]), adjustments: [on(15)] }) == ["slip 30 4"]
  expect lapses_of(History { ..pipe([-9]), adjustments: [on(1)] }) == ["found_off 10 -9"]
}

test "a reading less than 24 hours after the latest adjustment is only a baseline" {
  expect lapses_of(History { ..pipe([9, 0]), adjustments: [on(9) + 1us, on(1)] }) == ["slip 20 -9"]
  expect lapses_of(History { ..pipe([9]), adjustments: [on(9)] }) == ["found_off 10 9"]
}

test "a reading at the moment of an adjustment shows nothing" {
  expect lapses_of(History { ..pipe([0, 50, 0]), adjustments: [on(20)] }) == []
}

test "each pipe's lapses agree with a plain model" (size: RankSize, steps: List<RankStep>) {
  diaries = drawn_rank.diaries_for(size, steps)
  for position, history in rank_for(size, steps) {
    expected = model.trials(diaries[position], 3).filter(trial => trial.kind != "held")
    expect find(history.observations(), 3).map(lapse => (lapse.kind.name, lapse.at, lapse.cents))
      == expected.map(trial => (trial.kind, trial.time, whole_cents(trial.cents)))
  }
}

test "a pipe that needs work has slipped since it was adjusted" (
  size: RankSize,
  steps: List<RankStep>,
) {
  pipes = rank_for(size, steps)
  for position, finding in findings.assess_rank(pipes, 3) {
    if finding.verdict is :steady | :unknown { continue }
    expect find(pipes[position].observations(), 3).any(lapse => {
      lapse.kind is :slip and pipes[position].adjustments.all(adjusted => adjusted < lapse.from)
    })
  }
}
