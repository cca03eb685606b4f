// Telling the pipes that wander by themselves from those that have moved with their whole rank.
part findings_proofs

import ./drift { Drift, History, Point, Run, Track, holding_time }
import ./organ { Name }
import ./pitch { Cents }

// A pipe is `unknown` until it has drifted, or held still for `holding_time`, since it was last
// adjusted.
pub type Verdict = unknown | steady | moved_with_rank | wandering

pub data Finding {
  verdict: Verdict,
  latest: Point?,
  drift: Drift?,
  rank_shift: Cents,  // How far the whole rank moved over the time of `drift`.
  times_adjusted: Size,
}

pub data RankFindings { name: Name, findings: List<Finding> }  // Pipe 1 is first.

pub fn Finding.is_off_pitch(self, tolerance: Cents) -> Bool {
  @latest is some(point) and point.off.abs() > tolerance
}

pub spec fn Finding.needs_work(self) -> Bool { @verdict is :wandering | :moved_with_rank }

// Whether the pipe is only put down to its rank if that moved, and moved the same way.
pub spec fn Finding.agrees_with_shift(self) -> Bool {
  if @verdict is :moved_with_rank {
    @drift is some(drift)
      and drift.cents.units.sign() == @rank_shift.units.sign()
      and @rank_shift != 0
  }
}

// The verdict on a drift, by the table in README.md, if it's over long enough to be `steady`.
pub spec fn due_verdict(drift: Int, shift: Int, tolerance: Int) -> Verdict {
  if -tolerance <= drift <= tolerance { return :steady }
  if (drift - shift).abs() <= min(tolerance, shift.abs()) { :moved_with_rank } else { :wandering }
}

// Whether the shift is the furthest that more than half of the moves go in one direction. Only one
// number is.
pub spec fn is_shift_of(moves: [Int], shift: Int) -> Bool {
  if moves.size < 2 { return shift == 0 }
  (shift <= 0 or moves.count(move => move >= shift) * 2 > moves.size)
    and (shift >= 0 or moves.count(move => move <= shift) * 2 > moves.size)
    and moves.count(move => move > max(shift, 0)) * 2 <= moves.size
    and moves.count(move => move < min(shift, 0)) * 2 <= moves.size
}

// Whether the finding has the rank's shift over the dates of its drift.
pub spec fn Finding.has_shift_of(self, rank: [History]) -> Bool {
  drift = @drift else return true
  is_shift_of(rank.map(pipe => pipe.move(drift.from, drift.to)), @rank_shift.units)
}

// All else that a finding promises about its pipe.
pub spec fn Finding.is_true_of(self, pipe: History, tolerance: Cents) -> Bool {
  is_latest_true = match @latest {
    some(point) => pipe.has_point(point)
      and every reading in pipe.readings { reading.at <= point.at }
    none => every reading in pipe.readings { not pipe.is_since_adjustment(reading.at) }
  }

  is_latest_true and @times_adjusted == pipe.adjustments.size and match @drift {
    some(drift) => pipe.has_drift(drift)
      and pipe.is_spanned_by(drift.from, drift.to)
      and @needs_work() == (drift.cents.units.abs() > tolerance.units)
      and if drift.cents.units.abs() <= tolerance.units and drift.to - drift.from < 24h {
        @verdict is :unknown
      } else {
        @verdict == due_verdict(drift.cents.units, @rank_shift.units, tolerance.units)
      }
    none => @verdict is :unknown and @rank_shift == 0 and every first in pipe.readings {
      every last in pipe.readings {
        not (pipe.is_since_adjustment(first.at) and first.at < last.at)
      }
    }
  }
}

// The furthest that more than half of these moves go in one direction.
fn majority_move(moves: [Cents]) -> Cents {
  claim is_shift_of(moves.map(move => move.units), result.units)

  if moves.size < 2 { return 0 }  // One pipe isn't a majority.

  sorted = moves.sorted()
  (low, high) = (sorted[(sorted.size - 1) / 2], sorted[sorted.size / 2])
  shift = if low > 0 { low } else if high < 0 { high } else { 0 }
  proof middle_is_shift(sorted, shift.units)
  shift
}

spec fn are_tracks_of(tracks: [Track], pipes: [History]) -> Bool {
  tracks.size == pipes.size and every i in 0..pipes.size { tracks[i].is_of(pipes[i]) }
}

// Each pipe is compared with its rank over the dates of its own drift. The other pipes count for
// what they did over those dates, even if they've been adjusted since. One with no readings for
// them counts as not having moved, so that checking just the suspects doesn't make them look like
// the whole rank.
fn rank_shift(rank: [Track], during: Drift) -> Cents {
  claim every pipes: List<History> {
    if are_tracks_of(rank, pipes) {
      is_shift_of(pipes.map(pipe => pipe.move(during.from, during.to)), result.units)
    }
  }

  moves = rank.map(track => track.move_near(during.from, during.to) else 0)
  prove every pipes: List<History> {
    if are_tracks_of(rank, pipes) {
      pipes.map(pipe => pipe.move(during.from, during.to)) == moves.map(move => move.units)
    }
  }

  majority_move(moves)
}

// A pipe that has held still long enough is steady whatever its rank did. One that has moved is put
// down to its rank if that accounts for at least half of its drift, and for all but the tolerance.
fn verdict(drift: Drift, shift: Cents, tolerance: Cents) -> Verdict {
  if drift.cents.abs() <= tolerance {
    return if drift.to - drift.from >= holding_time { :steady } else { :unknown }
  }

  own = (drift.cents - shift).abs()
  if own <= tolerance and own <= shift.abs() { :moved_with_rank } else { :wandering }
}

fn assess_pipe(run: Run, rank: [Track], tolerance: Cents) -> Finding {
  drift = run.drift()
  shift = drift.map(during => rank_shift(rank, during)) else 0
  Finding {
    verdict: if drift is some(moved) { verdict(moved, shift, tolerance) } else { :unknown },
    latest: run.latest(),
    drift,
    rank_shift: shift,
    times_adjusted: run.times_adjusted,
  }
}

// Returns a finding for each pipe of a rank, in the same order.
pub fn assess_rank(pipes: [History], tolerance: Cents) -> List<Finding> {
  claim result.size == pipes.size
  claim every i in 0..pipes.size { result[i].is_true_of(pipes[i], tolerance) }
  claim every finding in result { finding.has_shift_of(pipes) }

  // The harms, whatever drift is taken to be. Nobody is sent to a pipe unless it has moved, with no
  // adjustment in between, by more than its temperature explains.
  claim every i in 0..pipes.size {
    if result[i].needs_work() {
      any first in pipes[i].readings {
        any last in pipes[i].readings {
          pipes[i].unexplained(first, last).abs() > tolerance.units
            and first.at < last.at
            and every adjusted in pipes[i].adjustments { not (first.at <= adjusted <= last.at) }
        }
      }
    }
  }

  // No pipe is called steady on readings that span less than 24 hours.
  claim every i in 0..pipes.size {
    if result[i].verdict is :steady {
      any first in pipes[i].readings {
        any last in pipes[i].readings {
          pipes[i].is_since_adjustment(first.at) and last.at - first.at >= 24h
        }
      }
    }
  }

  // A pipe that has always been at its intended offset is neither work nor off pitch.
  claim every i in 0..pipes.size {
    if tolerance >= 0 and every reading in pipes[i].readings { pipes[i].sharpness(reading) == 0 } {
      not result[i].needs_work() and not result[i].is_off_pitch(tolerance)
    }
  }

  // A pipe is never put down to a rank that didn't move, or that moved the other way.
  claim every finding in result { finding.agrees_with_shift() }

  tracks = pipes.map(history => history.track())
  prove are_tracks_of(tracks, pipes)
  tracks.map(track => assess_pipe(track.run, tracks, tolerance))
}
