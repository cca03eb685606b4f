// The church's summary of how stable its organ is. It has counts, and none of the voicer's readings
// or remarks.
import format { Flat }
import json { Json }
import ./findings { Finding, RankFindings }
import ./organ { Name, Organ, Tolerance }
import ./pitch { Cents }
import ./track_record { Overview }

// The four verdicts add up to `pipes`. A pipe with any of them may be off pitch as well.
pub data Tally {
  pipes: Size,
  steady: Size,
  wandering: Size,
  moved_with_rank: Size,
  unknown: Size,
  off_pitch: Size,
}

pub spec fn Tally.is_of(self, findings: [Finding], tolerance: Int) -> Bool {
  @pipes == findings.size
    and @steady == findings.count(finding => finding.verdict is :steady)
    and @wandering == findings.count(finding => finding.verdict is :wandering)
    and @moved_with_rank == findings.count(finding => finding.verdict is :moved_with_rank)
    and @unknown == findings.count(finding => finding.verdict is :unknown)
    and @off_pitch == findings.count(
      finding => finding.latest is some(point) and point.off.units.abs() > tolerance
    )
}

fn tally(findings: [Finding], tolerance: Cents) -> Tally {
  claim result.is_of(findings, tolerance.units)
  claim result.pipes == result.steady + result.wandering + result.moved_with_rank + result.unknown

  Tally {
    pipes: findings.size,
    steady: findings.count(finding => finding.verdict is :steady),
    wandering: findings.count(finding => finding.verdict is :wandering),
    moved_with_rank: findings.count(finding => finding.verdict is :moved_with_rank),
    unknown: findings.count(finding => finding.verdict is :unknown),
    off_pitch: findings.count(finding => finding.is_off_pitch(tolerance)),
  }
}

// Of the pipes that can be judged, if that's more than half of them. It's rounded down, so that 100
// means all of those.
fn Tally.percent_steady(self) -> Int? {
  claim (result == 100) == (@steady * 2 > @pipes and @wandering + @moved_with_rank == 0)

  judged = @steady + @wandering + @moved_with_rank
  if judged * 2 <= @pipes { none } else { @steady * 100 / judged }
}

fn Tally.in_words(self, wont_stay_tuned: Size) -> Text {
  parts = [
    (@steady, "Holding steady"),
    (@wandering, "Drifting alone"),
    (@moved_with_rank, "Shifted with a whole rank"),
    (@unknown, "Not yet measured enough to tell"),
    (@off_pitch, "Out of tune when last measured"),
    (wont_stay_tuned, "Won't stay tuned"),
  ]

  var words = "The organ has {@pipes.with_noun("pipe", "pipes")}."
  for (count, state) in parts {
    if count > 0 { words.add(" {state}: {count.with_commas()}.") }
  }

  words
}

pub data RankSummary { rank: Name, tally: Flat<Tally> }

pub data Summary {
  organ: Name,
  in_words: Text,
  percent_steady: Int?,
  tolerance_cents: Tolerance,
  last_measured: Moment?,  // The latest reading of any pipe since that pipe was adjusted.
  total: Tally,
  ranks: List<RankSummary>,
  track_record: Overview,
}

pub Summary is Json { writes_null = true }

pub fn summarize(organ: Organ, ranks: [RankFindings], track_record: Overview) -> Summary {
  claim result.total.pipes == ranks.sum(rank => rank.findings.size)
  claim result.total.pipes
    == result.total.steady
      + result.total.wandering
      + result.total.moved_with_rank
      + result.total.unknown

  spec tolerance = organ.tolerance_cents.units * 100
  claim result.total.is_of(ranks.flat_map(rank => rank.findings), tolerance)
  claim result.ranks.size == ranks.size
  claim every i in 0..ranks.size {
    result.ranks[i].rank == ranks[i].name
      and result.ranks[i].tally.value.is_of(ranks[i].findings, tolerance)
  }

  // The church is given a percentage unless half or more of the pipes can't be judged.
  claim (result.percent_steady is none) == (result.total.unknown * 2 >= result.total.pipes)
  claim if result.percent_steady is some(percent) {
    judged = result.total.pipes - result.total.unknown
    percent * judged <= result.total.steady * 100 < (percent + 1) * judged
  }

  // The church is only told 100 percent if no pipe needs work.
  claim if result.percent_steady == 100 {
    every rank in ranks {
      every finding in rank.findings { not finding.needs_work() }
    }
  }

  all_pipes = ranks.flat_map(rank => rank.findings)
  proof joining_keeps_every_pipe(ranks)
  total = tally(all_pipes, organ.tolerance())
  prove if total.wandering + total.moved_with_rank == 0 {
    every finding in all_pipes { not finding.needs_work() }
  }

  Summary {
    organ: organ.name,
    in_words: total.in_words(track_record.total.wont_stay_tuned),
    percent_steady: total.percent_steady(),
    tolerance_cents: organ.tolerance_cents,
    last_measured: all_pipes.filter_map(finding => finding.latest?.at).max(),
    total,
    ranks: ranks.map(rank => RankSummary {
      rank: rank.name,
      tally: Flat(tally(rank.findings, organ.tolerance())),
    }),
    track_record,
  }
}

proof fn joining_keeps_every_pipe(ranks: [RankFindings]) {
  spec joined = ranks.flat_map(rank => rank.findings)
  claim joined.size == ranks.sum(rank => rank.findings.size)
  claim if every finding in joined { not finding.needs_work() } {
    every rank in ranks {
      every finding in rank.findings { not finding.needs_work() }
    }
  }

  if ranks.size > 0 { joining_keeps_every_pipe(ranks[..ranks.size - 1]) }
}
