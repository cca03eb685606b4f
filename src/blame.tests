import ./drawn_rank { RankSize, RankStep, rank_for }
import ./drift { History }
import ./findings
import ./lapses
import ./model
import ./pitch { Pitch }
import ./samples { on, pipe }

// Whose each lapse of this pipe is, with a tolerance of 3 cents.
fn blamed(pipes: [History], position: Size) -> List<Str> {
  rank = pipes.map(history => history.observed(none))
  judge_pipe(rank, position, lapses.find(rank[position].readings, 3), 3).map(whose => whose.name)
}

// A pipe that was adjusted on day 1, and then read once.
fn found(off: Pitch, at: Moment = on(10)) -> History {
  var history = History { ..pipe([off]), adjustments: [on(1)] }
  history.readings[0].at = at
  history
}

test "in a rank of one pipe, every lapse is its own" {
  expect blamed([pipe([0, 9])], 0) == ["own"] and blamed([found(9)], 0) == ["own"]
}

test "a slip is compared with what the rank did since its baseline" {
  expect blamed([pipe([0, 2, 4, 24]), pipe([0, 4, 4, 4]), pipe([0, 4, 4, 4])], 0) == ["rank", "own"]
}

test "the rank is found by each pipe's earliest reading within 24 hours either side" {
  for at in [on(9), on(11)] { expect blamed([found(9), found(9, at)], 0) == ["rank"] }
  for at in [on(9) - 1us, on(11) + 1us] { expect blamed([found(9), found(9, at)], 0) == ["own"] }

  var read_twice = found(9)
  read_twice.readings.append(found(0, on(9)).readings)
  expect blamed([found(9), read_twice], 0) == ["own"]
}

test "a slip is the rank's just when the same drift would be moved_with_rank" {
  sizes: List<Pitch> = [-9, -5, -2, 0, 1.99999, 2, 2.00001, 4, 4.00001, 5, 7, 7.00001, 9, 12]
  for own in sizes {
    for others in sizes {
      pipes = [pipe([0, own]), pipe([0, others]), pipe([0, others])]
      expect blamed(pipes, 0) == match findings.assess_rank(pipes, 3)[0].verdict {
        :moved_with_rank => List<Str>.filled(1, "rank")
        :wandering => ["own"]
        :steady | :unknown => []
      }
    }
  }
}

test "whose each lapse is agrees with a plain model" (size: RankSize, steps: List<RankStep>) {
  diaries = drawn_rank.diaries_for(size, steps)
  rank = rank_for(size, steps).map(history => history.observed(none))
  all_at_once = judge(rank, rank.map(each => lapses.find(each.readings, 3)), 3)
  for position, diary in diaries {
    expect all_at_once[position].map(whose => whose.name) == blamed(rank_for(size, steps), position)
    expected = model.trials(diary, 3).filter(trial => trial.kind != "held")
    expect blamed(rank_for(size, steps), position) == expected.map(trial => trial.whose(diaries, 3))
  }
}
