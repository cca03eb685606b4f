// The voicer's work list: a job for each wandering pipe, and one for each direction in which a
// rank has shifted.
import ./findings { Finding, RankFindings }
import ./pitch { Cents }

pub type JobKind = wanderer | rank_shift

// `rank` and `pipes` are positions in the findings that the list was made from.
pub data Job { kind: JobKind, rank: Size, pipes: List<Size>, cents: Cents }

// How many times the jobs name this pipe.
spec fn times_listed(jobs: [Job], rank: Int, pipe: Int) -> Int {
  jobs.sum(job => if job.rank == rank { job.pipes.count(each => each == pipe) } else { 0 })
}

// It should be once if it needs work, and otherwise never.
spec fn times_due(findings: [Finding], pipe: Int) -> Int {
  if 0 <= pipe < findings.size and findings[pipe].needs_work() { 1 } else { 0 }
}

// Whether the job's kind is its pipes' verdict, and its size is their drift or their largest shift.
spec fn Job.is_true_of(self, findings: [Finding]) -> Bool {
  (every pipe in @pipes { pipe < findings.size }) and match @kind {
    :wanderer => @pipes.size == 1
      and findings[@pipes[0]].verdict is :wandering
      and findings[@pipes[0]].drift?.cents == @cents
    :rank_shift => (any pipe in @pipes { findings[pipe].rank_shift == @cents })
      and every pipe in @pipes {
        findings[pipe].verdict is :moved_with_rank
          and (findings[pipe].rank_shift > 0) == (@cents > 0)
          and findings[pipe].rank_shift.units.abs() <= @cents.units.abs()
      }
  }
}

// A rank's sharp job comes first, then its flat one, and then those of its wanderers.
spec fn Job.place_in_rank(self) -> Int {
  if @kind is :wanderer and @pipes.size > 0 { @pipes[0] } else if @cents > 0 { -2 } else { -1 }
}

spec fn Job.is_earlier_in_organ(self, other: Job) -> Bool {
  @rank < other.rank or (@rank == other.rank and @place_in_rank() < other.place_in_rank())
}

spec fn are_in_organ_order(jobs: [Job]) -> Bool {
  every j in 0..jobs.size {
    every i in 0..j { jobs[i].is_earlier_in_organ(jobs[j]) }
  }
}

fn has_shifted(finding: Finding, is_sharp: Bool) -> Bool {
  finding.verdict is :moved_with_rank and (finding.rank_shift > 0) == is_sharp
}

fn shifted_pipes(findings: [Finding], is_sharp: Bool) -> List<Size> {
  claim every pipe in result {
    pipe < findings.size and has_shifted(findings[pipe], is_sharp)
  }

  claim every pipe: Int {
    result.count(each => each == pipe)
      == Int(0 <= pipe < findings.size and has_shifted(findings[pipe], is_sharp))
  }

  var positions = List<Size>()
  for position, finding in findings {
    if has_shifted(finding, is_sharp) { positions.push(position) }
  }

  positions
}

fn wanderer_job(rank: Size, pipe: Size, finding: Finding) -> Job {
  drift = finding.drift else panic("a wandering pipe has drifted")
  Job { kind: :wanderer, rank, pipes: [pipe], cents: drift.cents }
}

// Pipes that were adjusted at different times have seen different parts of the rank's shift, which
// may go opposite ways. The job is for those that went one way, and gives the largest.
fn rank_job(rank: Size, findings: [Finding], is_sharp: Bool) -> Job? {
  pipes = shifted_pipes(findings, is_sharp)
  furthest = try pipes.max_by(pipe => findings[pipe].rank_shift.abs())
  Job { kind: :rank_shift, rank, pipes, cents: findings[furthest].rank_shift }
}

fn jobs_in_rank(rank: Size, findings: [Finding]) -> List<Job> {
  claim every job in result { job.rank == rank and job.is_true_of(findings) }
  claim are_in_organ_order(result)
  claim every other: Int {
    every pipe: Int {
      times_listed(result, other, pipe) == if other == rank { times_due(findings, pipe) } else { 0 }
    }
  }

  var jobs = List<Job>()
  if rank_job(rank, findings, is_sharp: true) is some(job) { jobs.push(job) }
  if rank_job(rank, findings, is_sharp: false) is some(job) { jobs.push(job) }
  for position, finding in findings {
    invariant every job in jobs {
      job.rank == rank and job.is_true_of(findings) and job.place_in_rank() < position
    }

    invariant every other: Int {
      every pipe: Int {
        times_listed(jobs, other, pipe) == Int(
          other == rank
            and 0 <= pipe < findings.size
            and (findings[pipe].verdict is :moved_with_rank
              or (findings[pipe].verdict is :wandering and pipe < position))
        )
      }
    }

    if finding.verdict is :wandering { jobs.push(wanderer_job(rank, position, finding)) }
  }

  jobs
}

// Whatever has moved furthest comes first. Ties are in the order of the organ's ranks and pipes.
pub fn ranked_jobs(ranks: [RankFindings]) -> List<Job> {
  proved require every rank in ranks {
    every finding in rank.findings { finding.agrees_with_shift() }
  }

  claim every rank in 0..ranks.size {
    every pipe: Int {
      times_listed(result, rank, pipe) == times_due(ranks[rank].findings, pipe)
    }
  }

  claim every job in result {
    job.rank < ranks.size and job.is_true_of(ranks[job.rank].findings)
  }

  // Every pipe in a job has drifted in the direction that the job gives.
  claim every job in result {
    every pipe in job.pipes {
      ranks[job.rank].findings[pipe].drift?.cents.units.sign() == job.cents.units.sign()
    }
  }

  // A rank has at most one job of its own in each direction.
  claim every j in 0..result.size {
    every i in 0..j {
      result[i].rank != result[j].rank
        or result[i].kind is :wanderer
        or result[j].kind is :wanderer
        or (result[i].cents > 0) != (result[j].cents > 0)
    }
  }

  claim every i in 1..result.size {
    result[i - 1].cents.units.abs() >= result[i].cents.units.abs()
  }

  claim every i in 1..result.size {
    if result[i - 1].cents.units.abs() == result[i].cents.units.abs() {
      result[i - 1].is_earlier_in_organ(result[i])
    }
  }

  var jobs = List<Job>()
  for position, rank in ranks {
    invariant every job in jobs {
      job.rank < position and job.is_true_of(ranks[job.rank].findings)
    }

    // The sort below is stable, so this is the order of ties.
    invariant are_in_organ_order(jobs)

    // The ranks so far have all of their jobs, and the rest have none.
    invariant every other in 0..ranks.size {
      every pipe: Int {
        times_listed(jobs, other, pipe)
          == if other < position { times_due(ranks[other].findings, pipe) } else { 0 }
      }
    }

    jobs.append(jobs_in_rank(position, rank.findings))
  }

  jobs.sort_by(job => -job.cents.units.abs())
  jobs
}
