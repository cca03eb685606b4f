import ./drawn_rank { Position, RankSize, RankStep, rank_for, whole_cents }
import ./model
import ./pitch { Pitch }
import ./samples { Mistuning, on, pipe }

fn verdicts(pipes: [History]) -> Text {
  assess_rank(pipes, 3).map(finding => finding.verdict.name).join(" ")
}

// A rank whose pipes have moved by these amounts.
fn after_moves(moves: [Pitch]) -> Text { verdicts(moves.map(move => pipe([0, move]))) }

expect after_moves([0, 3, -3]) == "steady steady steady"
expect after_moves([0, 3.00001, -4]) == "steady wandering wandering"
expect after_moves([9]) == "wandering"
expect after_moves([9, 9, 0, 0]) == "wandering wandering steady steady"

test "a wanderer stands out from a rank that has shifted" {
  expect after_moves([-8, -7, -9, -20]) == "moved_with_rank ".repeat(3) + "wandering"
  expect after_moves([8, 7, 9, -4]) == "moved_with_rank ".repeat(3) + "wandering"
}

test "a pipe that its rank leaves behind is steady" {
  expect after_moves([8, 8, 0]) == "moved_with_rank moved_with_rank steady"
}

test "a rank that's near the tolerance doesn't turn into many wanderers" {
  expect after_moves([2.8, 2.9, 3.1]) == "steady steady moved_with_rank"
  expect after_moves([0.1, 0.2, 3.1]) == "steady steady wandering"
}

test "checking only the suspects doesn't make them the whole rank" {
  expect verdicts([pipe([0, 9]), pipe([0, 9]), pipe([0]), pipe([0]), pipe([])])
    == "wandering wandering unknown unknown unknown"
}

test "an adjusted pipe is compared with what its rank has done since" {
  shifted_before = pipe([0, 9, 9])
  wanders_after = History { ..pipe([0, 0, 9]), adjustments: [on(15)] }
  expect verdicts([shifted_before, shifted_before, wanders_after])
    == "moved_with_rank moved_with_rank wandering"

  shifted_twice = pipe([0, 9, 14])
  keeps_up = History { ..pipe([0, 0, 5]), adjustments: [on(15)] }
  expect verdicts([shifted_twice, shifted_twice, keeps_up]).count("moved_with_rank") == 3
}

test "a rank's pipes needn't be read at the same moments" {
  pipes = List.filled_by(3, i => {
    var history = pipe([0, 9])
    for edit reading in history.readings { reading.at += 1m * i }
    history
  })

  expect verdicts(pipes).count("moved_with_rank") == 3
}

test "each pipe's verdict, drift and rank shift agree with a plain model" (
  size: RankSize,
  steps: List<RankStep>,
) {
  diaries = drawn_rank.diaries_for(size, steps)
  for position, finding in assess_rank(rank_for(size, steps), 3) {
    expected = model.judge(diaries[position], diaries, 3)
    expect finding.verdict.name == expected.verdict
    expect (finding.drift?.cents else 0) == whole_cents(expected.drift)
    expect finding.rank_shift == whole_cents(expected.shift)
  }
}

test "adjusting some pipes after the last reading changes nothing for the others" (
  size: RankSize,
  steps: List<RankStep>,
  retuned: List<Position>,
) {
  before = assess_rank(rank_for(size, steps), 3)
  var pipes = rank_for(size, steps)
  for position, edit history in pipes {
    if retuned.has(position) { history.adjustments.push(drawn_rank.after_every_step()) }
  }

  for position, finding in assess_rank(pipes, 3) {
    if not retuned.has(position) { expect finding == before[position] }
  }
}

test "how far an adjustment turned a pipe makes no difference to any drift or shift" (
  size: RankSize,
  steps: List<RankStep>,
  turn: Mistuning,
) {
  // Each adjustment now leaves its pipe further off, and readings at its moment are from halfway.
  var turned = rank_for(size, steps)
  for edit history in turned {
    for adjusted in copy history.adjustments {
      for edit reading in history.readings {
        if reading.at == adjusted { reading.pitch += whole_cents(turn) }
        if reading.at > adjusted { reading.pitch += whole_cents(2 * turn) }
      }
    }
  }

  before = assess_rank(rank_for(size, steps), 3)
  for position, finding in assess_rank(turned, 3) {
    expect Finding { ..finding, latest: before[position].latest } == before[position]
  }
}
