import ./drawn_rank { HalfDay, RankSize, RankStep, moment }
import ./drift { History, ObservedPipe }
import ./model
import ./pitch { Pitch }
import ./samples { on, pipe }

fn record_of(ranks: [List<History>], given: Period = Period {}) -> TrackRecord {
  observed = ranks.map(pipes => {
    ObservedRank {
      name: "Flute",
      pipes: pipes.map(each => ObservedPipe {
        readings: each.observations(),
        repairs: each.repairs,
      }),
    }
  })

  compile(observed, given, 3)
}

fn alone(pitches: [Pitch], given: Period = Period {}) -> PipeRecord {
  record_of([[pipe(pitches)]], given).ranks[0].pipes[0]
}

test "a pipe's standing is the first that fits" {
  expect alone([0, 9, 0, 9]).standing is :wont_stay_tuned
  expect alone([0, 9, 0, 0]).standing is :lapsed
  expect alone([9, 9]).standing is :held and alone([9]).standing is :untried
}

test "a rank's lapses don't make its pipes ones that won't stay tuned" {
  record = record_of([List.filled(2, pipe([0, 9, 0, 9]))])
  expect record.overview().total.lapsed == 2 and record.listed().is_empty()
}

expect alone([0, 9, 0]).worst == 9 and alone([0, -9, 0]).worst == -9

test "the period only selects, so a slip may be from a baseline before it" {
  expect alone([0, 2, 4, 9], Period { from: on(20), to: on(30) })
    == PipeRecord { standing: :lapsed, slips: 1, found_off: 0, worst: 4 }
}

test "the default period ends at the latest reading that counts, of any rank" {
  cut_short = History { ..pipe([0, 0, 0, 0]), adjustments: [on(40)] }
  expect record_of([[pipe([0])], [pipe([]), cut_short], [pipe([0, 0])]]).period
    == Period { from: on(30 - 1095), to: on(30) }
}

test "a default is none only if there's nothing to go on" {
  expect record_of([[pipe([])]], Period { from: on(5) }).period == Period { from: on(5) }
  expect record_of([[pipe([])]], Period { to: on(1095) }).period.from == on(0)
  expect alone([0, 9], Period { from: on(99) }).standing is :untried
}

// It's read on days 10 to 50, and each of its readings but the first shows a lapse.
fn repaired(days: [Int], given: Period = Period {}) -> PipeRecord {
  repairs = days.map(day => on(day))
  history = History { ..pipe([0, 30, -20, 9, -5]), adjustments: repairs, repairs }
  record_of([[history]], given).ranks[0].pipes[0]
}

test "a pipe starts afresh at its latest repair, whichever was posted last" {
  expect repaired(each([15, 35], [35, 15]))
    == PipeRecord { standing: :lapsed, slips: 1, found_off: 1, worst: -14 }
}

test "a repair counts if it's no later than the period's end" {
  expect repaired([45], Period { to: on(45) }).standing is :untried
  expect repaired([45], Period { to: on(45) - 1us }).standing is :wont_stay_tuned
}

test "a repair that's before the period doesn't lengthen it" {
  expect repaired([15], Period { from: on(40) })
    == PipeRecord { standing: :lapsed, slips: 1, found_off: 0, worst: -14 }
}

test "the list has most lapses first, then the largest worst, and then the organ's order" {
  ranks: List<List<History>> = [
    [pipe([0, 5]), pipe([0, 0]), pipe([0, -5])],
    [pipe([0, 5])],
    [pipe([0, -20]), pipe([0, 4, 0])],
  ]

  expect record_of(ranks).listed().map(each => (each.rank, each.pipe))
    == [(2, 1), (2, 0), (0, 0), (0, 2), (1, 0)]
}

test "each pipe's standing agrees with a plain model, with readings half a day apart" (
  size: RankSize,
  steps: List<RankStep>,
  from: HalfDay?,
  to: HalfDay,
) {
  diaries = drawn_rank.diaries_for(size, steps)
  given = Period { from: from.map(start => moment(start)), to: moment(to) }
  for position, record in record_of([drawn_rank.rank_for(size, steps)], given).ranks[0].pipes {
    in_period = model.trials(diaries[position], 3).filter(trial => {
      not (given.from is some(start) and trial.time <= start) and trial.time <= moment(to)
    })

    own = in_period.filter(trial => trial.kind != "held" and trial.whose(diaries, 3) == "own")
    expect record.standing.name == model.standing(in_period, own)
  }
}

// Its readings are at these times after day 10.
fn read_after(
  readings: [(Duration, Pitch)],
  adjusted: [Duration] = [],
  from: Duration = -1h,
) -> Standing {
  var history = pipe(readings.map(((_, pitch)) => pitch))
  for i, edit reading in history.readings { reading.at = on(10) + readings[i].0 }
  history.adjustments = adjusted.map(after => on(10) + after)
  record_of([[history]], Period { from: on(10) + from }).ranks[0].pipes[0].standing
}

test "the 24 hours are from the first reading since an adjustment, and not from a slip" {
  expect read_after([(0h, 0), (24h - 1us, 0)]) is :untried
  expect read_after([(0h, 0), (24h, 0)]) is :held
  expect read_after([(0h, 0), (23h, 9), (24h, 9)], from: 23h) is :held
  expect read_after([(0h, 0), (48h, 0), (71h, 0)], adjusted: [47h]) is :untried
  expect read_after([(0h, 0), (1h, 0)], adjusted: [-24h]) is :held
  expect read_after([(0h, 0), (1h, 0)], adjusted: [-24h], from: 0h) is :untried
}
