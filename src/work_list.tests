import ./drift { History }
import ./samples { on, pipe }
import ./pitch { Pitch }

fn work_for(ranks: [RankFindings]) -> List<Text> {
  ranked_jobs(ranks).map(job => {
    "{job.kind} {job.rank} {job.pipes} {job.cents.text().without_trailing_zeros()}"
  })
}

// Describes the work list for ranks whose pipes have moved by these amounts.
fn work_after(moves: [List<Pitch>]) -> List<Text> {
  work_for(moves.map(rank => samples.rank_after(rank)))
}

expect work_after([]).is_empty() and work_after([[0, 1, -2]]).is_empty()

test "the furthest moved comes first, whether it's sharp or flat, a pipe or a rank" {
  expect work_after([[0, 0, 5], [8, 7, 9, 8, -20], [0, -6, 0]]) == [
    "wanderer 1 [4] -20",
    "rank_shift 1 [0, 1, 2, 3] 8",
    "wanderer 2 [1] -6",
    "wanderer 0 [2] 5",
  ]
}

test "ties stay in the organ's order" {
  expect work_after([[5, 0, -5], [5]])
    == ["wanderer 0 [0] 5", "wanderer 0 [2] -5", "wanderer 1 [0] 5"]
}

expect work_after([[8, 0, 8]]) == ["rank_shift 0 [0, 2] 8"]

test "of a rank's jobs of one size, the sharp is first, then the flat, and then its wanderers" {
  (left, retuned) = (pipe([0, 16, 8]), History { ..pipe([0, 0, -8]), adjustments: [on(15)] })
  pipes = [pipe([0, 0, -8]), retuned, left, left, left]
  expect work_for([RankFindings { name: "Flute", findings: findings.assess_rank(pipes, 3) }])
    == ["rank_shift 0 [2, 3, 4] 8", "rank_shift 0 [1] -8", "wanderer 0 [0] -8"]
}
