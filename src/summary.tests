import ./samples
import ./track_record { Counts }

fn overview(wont_stay_tuned: Size = 0) -> Overview {
  total = Counts { wont_stay_tuned, lapsed: 0, held: 0, untried: 0 }
  Overview { from: none, to: none, total, ranks: [] }
}

test "a summary counts each kind of pipe, by rank and in all" {
  ranks = [samples.rank_after([0, 1, 9]), samples.rank_after([8, 8, 8])]
  summary = summarize(samples.organ(), ranks, overview())
  expect summary.total
    == Tally { pipes: 6, steady: 2, wandering: 1, moved_with_rank: 3, unknown: 0, off_pitch: 4 }
  expect summary.ranks.map(rank => rank.tally.value.steady) == [2, 0]
  expect summary.percent_steady == 33 and summary.last_measured == samples.on(20)
  expect summary.in_words
    == "The organ has 6 pipes. Holding steady: 2. Drifting alone: 1. "
      + "Shifted with a whole rank: 3. Out of tune when last measured: 4."
}

test "the words end with the pipes that won't stay tuned" {
  expect summarize(samples.organ(), [samples.rank_after([9])], overview(1)).in_words
    .ends_with(" Out of tune when last measured: 1. Won't stay tuned: 1.")
}

test "an organ isn't called stable before it can be judged" {
  rank = RankFindings { name: "Flute", findings: findings.assess_rank([samples.pipe([0])], 3) }
  summary = summarize(samples.organ(), [rank], overview())
  expect summary.percent_steady is none
  expect summary.in_words == "The organ has 1 pipe. Not yet measured enough to tell: 1."
}

test "one wanderer among many keeps it under 100 percent" {
  few = Tally {
    pipes: 1000,
    steady: 999,
    wandering: 1,
    moved_with_rank: 0,
    unknown: 0,
    off_pitch: 1,
  }

  expect few.percent_steady() == 99
}
