// Telling the pipes that wander by themselves from those that have moved with their whole rank.
import ./drift { Drift, History, Point, Run, Track }
import ./organ { Name }
import ./pitch { Cents }

// A pipe is `unknown` until it has been read twice since it was last adjusted.
pub type Verdict = unknown | steady | moved_with_rank | wandering

pub data Finding {
  verdict: Verdict,
  latest: Point?,
  drift: Drift?,
  rank_shift: Cents,  // How far the whole rank moved over the time of `drift`.
  times_adjusted: Size,
}

pub data RankFindings { name: Name, findings: List<Finding> }  // Pipe 1 is first.

pub fn Finding.is_off_pitch(self, tolerance: Cents) -> Bool {
  @latest is some(point) and point.off.abs() > tolerance
}

pub spec fn Finding.needs_work(self) -> Bool { @verdict is :wandering | :moved_with_rank }

// The verdict on a pipe that has a drift, by the table in README.md.
pub spec fn due_verdict(drift: Int, shift: Int, tolerance: Int) -> Verdict {
  if -tolerance <= drift <= tolerance { return :steady }
  if (drift - shift).abs() <= min(tolerance, shift.abs()) { :moved_with_rank } else { :wandering }
}

// Whether the shift is the furthest that more than half of the moves go in one direction. Only one
// number is.
pub spec fn is_shift_of(moves: [Int], shift: Int) -> Bool {
  if moves.size < 2 { return shift == 0 }
  (shift <= 0 or moves.count(move => move >= shift) * 2 > moves.size)
    and (shift >= 0 or moves.count(move => move <= shift) * 2 > moves.size)
    and moves.count(move => move > max(shift, 0)) * 2 <= moves.size
    and moves.count(move => move < min(shift, 0)) * 2 <= moves.size
}

// All that a finding promises about its pipe.
pub spec fn Finding.is_true_of(self, pipe: History, tolerance: Cents) -> Bool {
  is_latest_true = match @latest {
    some(point) => pipe.has_point(point)
      and every reading in pipe.readings { reading.at <= point.at }
    none => every reading in pipe.readings { not pipe.is_since_adjustment(reading.at) }
  }

  is_latest_true and @times_adjusted == pipe.adjustments.size and match @drift {
    some(drift) => pipe.has_drift(drift)
      and pipe.is_spanned_by(drift.from, drift.to)
      and @needs_work() == (drift.cents.units.abs() > tolerance.units)
      and @verdict == due_verdict(drift.cents.units, @rank_shift.units, tolerance.units)
    none => @verdict is :unknown and @rank_shift == 0 and every first in pipe.readings {
      every last in pipe.readings {
        not (pipe.is_since_adjustment(first.at) and first.at < last.at)
      }
    }
  }
}

// The furthest that more than half of these moves go in one direction.
fn majority_move(moves: [Cents]) -> Cents {
  claim is_shift_of(moves.map(move => move.units), result.units)

  if moves.size < 2 { return 0 }  // One pipe isn't a majority.

  sorted = moves.sorted()
  (low, high) = (sorted[(sorted.size - 1) / 2], sorted[sorted.size / 2])
  shift = if low > 0 { low } else if high < 0 { high } else { 0 }
  proof middle_is_shift(sorted, shift.units)
  shift
}

proof fn middle_is_shift(sorted: [Cents], shift: Int) {
  require sorted.size >= 2, sorted.is_sorted()
  require shift
    == max(sorted[(sorted.size - 1) / 2].units, 0) + min(sorted[sorted.size / 2].units, 0)
  claim is_shift_of(sorted.map(move => move.units), shift)

  spec (low, high) = ((sorted.size - 1) / 2, sorted.size / 2)
  prove sorted[..low + 1].count(move => move.units > max(shift, 0)) == 0
  prove sorted.count(move => move.units > max(shift, 0)) * 2 <= sorted.size
  prove sorted[high..].count(move => move.units < min(shift, 0)) == 0
  prove sorted.count(move => move.units < min(shift, 0)) * 2 <= sorted.size
  prove if shift > 0 { sorted.count(move => move.units >= shift) * 2 > sorted.size }
  prove if shift < 0 { sorted.count(move => move.units <= shift) * 2 > sorted.size }
}

// Each pipe is compared with its rank over the dates of its own drift. The other pipes count for
// what they did over those dates, even if they've been adjusted since. One with no readings for
// them counts as not having moved, so that checking just the suspects doesn't make them look like
// the whole rank.
fn rank_shift(rank: [Track], during: Drift) -> Cents {
  majority_move(rank.map(track => track.move_near(during.from, during.to) else 0))
}

// A pipe that has held still is steady whatever its rank did. One that hasn't is put down to its
// rank if that accounts for at least half of its drift, and for all but the tolerance.
fn verdict(drift: Cents, shift: Cents, tolerance: Cents) -> Verdict {
  if drift.abs() <= tolerance { return :steady }
  own = (drift - shift).abs()
  if own <= tolerance and own <= shift.abs() { :moved_with_rank } else { :wandering }
}

fn assess_pipe(run: Run, rank: [Track], tolerance: Cents) -> Finding {
  drift = run.drift()
  shift = drift.map(during => rank_shift(rank, during)) else 0
  Finding {
    verdict: if drift is some(moved) { verdict(moved.cents, shift, tolerance) } else { :unknown },
    latest: run.latest(),
    drift,
    rank_shift: shift,
    times_adjusted: run.times_adjusted,
  }
}

// Returns a finding for each pipe of a rank, in the same order.
pub fn assess_rank(pipes: [History], tolerance: Cents) -> List<Finding> {
  claim result.size == pipes.size
  claim every i in 0..pipes.size { result[i].is_true_of(pipes[i], tolerance) }

  // The harms, whatever drift is taken to be. Nobody is sent to a pipe unless it has moved, with no
  // adjustment in between, by more than its temperature explains.
  claim every i in 0..pipes.size {
    if result[i].needs_work() {
      any first in pipes[i].readings {
        any last in pipes[i].readings {
          pipes[i].unexplained(first, last).abs() > tolerance.units
            and first.at < last.at
            and every adjusted in pipes[i].adjustments { not (first.at <= adjusted <= last.at) }
        }
      }
    }
  }

  // A pipe that has always been at its intended offset is neither work nor off pitch.
  claim every i in 0..pipes.size {
    if tolerance >= 0 and every reading in pipes[i].readings { pipes[i].sharpness(reading) == 0 } {
      not result[i].needs_work() and not result[i].is_off_pitch(tolerance)
    }
  }

  // A pipe is never put down to a rank that didn't move, or that moved the other way.
  claim every finding in result {
    if finding.verdict is :moved_with_rank {
      finding.drift is some(drift)
        and drift.cents.units.sign() == finding.rank_shift.units.sign()
        and finding.rank_shift != 0
    }
  }

  tracks = pipes.map(history => history.track())
  tracks.map(track => assess_pipe(track.run, tracks, tolerance))
}

// Adjusting some pipes, later than all of their readings, changes nothing for any other pipe.
pub proof fn retuning_spares_other_pipes(
  before: [History],
  after: [History],
  tolerance: Cents,
  other: Size,
) {
  require other < before.size, after.size == before.size, after[other] == before[other]
  require every i in 0..before.size { after[i].is_retuning_of(before[i]) }
  claim assess_rank(after, tolerance)[other] == assess_rank(before, tolerance)[other]

  prove every i in 0..before.size { after[i].track().moves_as(before[i].track()) } by {
    drift.retuning_keeps_the_track(before[i], after[i])
  }

  spec (was, now) = (before.map(history => history.track()), after.map(history => history.track()))
  prove every i in 0..was.size { now[i].moves_as(was[i]) }
  if was[other].run.drift() is some(during) { same_shift(was, now, during) }
}

proof fn same_shift(was: [Track], now: [Track], during: Drift) {
  require was.size == now.size, every i in 0..was.size { now[i].moves_as(was[i]) }
  claim rank_shift(now, during) == rank_shift(was, during)
}
