// The church's summary of how stable its organ is. It has counts, and none of the voicer's readings
// or remarks.
import format { Flat }
import json { Json }
import ./findings { Finding, RankFindings }
import ./organ { Name, Organ, Tolerance }
import ./pitch { Cents }

// The four verdicts add up to `pipes`. A pipe with any of them may be off pitch as well.
pub data Tally {
  pipes: Size,
  steady: Size,
  wandering: Size,
  moved_with_rank: Size,
  unknown: Size,
  off_pitch: Size,
}

fn tally(findings: [Finding], tolerance: Cents) -> Tally {
  Tally {
    pipes: findings.size,
    steady: findings.count(finding => finding.verdict is :steady),
    wandering: findings.count(finding => finding.verdict is :wandering),
    moved_with_rank: findings.count(finding => finding.verdict is :moved_with_rank),
    unknown: findings.count(finding => finding.verdict is :unknown),
    off_pitch: findings.count(finding => finding.is_off_pitch(tolerance)),
  }
}

// Of the pipes that can be judged. It's rounded down, so that 100 means all of them.
fn Tally.percent_steady(self) -> Int? {
  judged = @steady + @wandering + @moved_with_rank
  if judged == 0 { none } else { @steady * 100 / judged }
}

fn Tally.in_words(self) -> Text {
  parts = [
    (@steady, "Holding steady"),
    (@wandering, "Drifting alone"),
    (@moved_with_rank, "Shifted with a whole rank"),
    (@unknown, "Not yet measured enough to tell"),
    (@off_pitch, "Out of tune when last measured"),
  ]

  var words = "The organ has {@pipes.with_noun("pipe", "pipes")}."
  for (count, state) in parts {
    if count > 0 { words.add(" {state}: {count.with_commas()}.") }
  }

  words
}

pub data RankSummary { rank: Name, tally: Flat<Tally> }

pub data Summary {
  organ: Name,
  in_words: Text,
  percent_steady: Int?,
  tolerance_cents: Tolerance,
  last_measured: Moment?,  // The latest reading of any pipe since that pipe was adjusted.
  total: Tally,
  ranks: List<RankSummary>,
}

pub Summary is Json { writes_null = true }

pub fn summarize(organ: Organ, ranks: [RankFindings]) -> Summary {
  claim result.total.pipes == ranks.sum(rank => rank.findings.size)
  claim result.total.pipes
    == result.total.steady
      + result.total.wandering
      + result.total.moved_with_rank
      + result.total.unknown

  all_pipes = ranks.flat_map(rank => rank.findings)
  total = tally(all_pipes, organ.tolerance())
  Summary {
    organ: organ.name,
    in_words: total.in_words(),
    percent_steady: total.percent_steady(),
    tolerance_cents: organ.tolerance_cents,
    last_measured: all_pipes.filter_map(finding => finding.latest?.at).max(),
    total,
    ranks: ranks.map(rank => RankSummary {
      rank: rank.name,
      tally: Flat(tally(rank.findings, organ.tolerance())),
    }),
  }
}
