// The voicer's work list: a job for each wandering pipe, and one for each rank that has shifted.
import ./findings { Finding, RankFindings, Verdict }
import ./pitch { Cents }

pub type JobKind = wanderer | rank_shift

// `rank` and `pipes` are positions in the findings that the list was made from.
pub data Job { kind: JobKind, rank: Size, pipes: List<Size>, cents: Cents }

fn with_verdict(findings: [Finding], verdict: Verdict) -> List<Size> {
  var positions = List<Size>()
  for position, finding in findings {
    if finding.verdict == verdict { positions.push(position) }
  }

  positions
}

fn wanderer_job(rank: Size, pipe: Size, finding: Finding) -> Job {
  drift = finding.drift else panic("a wandering pipe has drifted")
  Job { kind: :wanderer, rank, pipes: [pipe], cents: drift.cents }
}

// Pipes that were adjusted at different times have seen different parts of the rank's shift. The
// job is for the largest.
fn rank_job(rank: Size, findings: [Finding]) -> Job? {
  pipes = with_verdict(findings, :moved_with_rank)
  furthest = try pipes.max_by(pipe => findings[pipe].rank_shift.abs())
  Job { kind: :rank_shift, rank, pipes, cents: findings[furthest].rank_shift }
}

fn jobs_in_rank(rank: Size, findings: [Finding]) -> List<Job> {
  var jobs = List<Job>()
  if rank_job(rank, findings) is some(job) { jobs.push(job) }
  for pipe, finding in findings {
    if finding.verdict is :wandering { jobs.push(wanderer_job(rank, pipe, finding)) }
  }

  jobs
}

// Whatever has moved furthest comes first. Ties are in the order of the organ's ranks and pipes.
pub fn ranked_jobs(ranks: [RankFindings]) -> List<Job> {
  var jobs = List<Job>()
  for position, rank in ranks { jobs.append(jobs_in_rank(position, rank.findings)) }
  jobs.sort_by(job => -job.cents.units.abs())
  jobs
}
