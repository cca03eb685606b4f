// The rules about lapses that must always hold, in terms of a pipe's own readings and adjustments.
part of lapses

// Whether the pipe moved, or was off, by more than its temperature and its offset explain. A slip
// is between two readings with no adjustment between them.
spec fn Lapse.is_real(self, history: History, tolerance: Int) -> Bool {
  any last in history.readings {
    last.at == @at and match @kind {
      :found_off => history.sharpness(last).abs() > tolerance
      :slip => any first in history.readings {
        first.at == @from
          and first.at < last.at
          and history.unexplained(first, last).abs() > tolerance
          and every adjusted in history.adjustments { not (first.at <= adjusted <= last.at) }
      }
    }
  }
}

// Neither temperature nor an offset makes a lapse, and no slip is measured across an adjustment.
pub proof fn every_lapse_is_real(history: History, tolerance: Cents) {
  require tolerance >= 0
  claim every lapse in find(history.observations(), tolerance) {
    lapse.is_real(history, tolerance.units)
  }

  if history.observations() returns pipe and find(pipe, tolerance) returns found {
    prove every lapse in found { lapse.is_real(history, tolerance.units) } by {
      spec position = range_list(0, pipe.size)
          .first_where(i => lapse.is_shown_by(pipe, i, tolerance.units))
        else 0
      shown_lapse_is_real(history, pipe, position, tolerance.units, lapse)
    }
  }
}

proof fn shown_lapse_is_real(
  history: History,
  pipe: [Observation],
  position: Int,
  tolerance: Int,
  lapse: Lapse,
) {
  require history.has_observations(pipe), lapse.is_shown_by(pipe, position, tolerance)
  claim lapse.is_real(history, tolerance)

  was_read(history, lapse.at)
  if lapse.kind is :slip {
    baseline_is_since_adjustment(history, pipe, position - 1, tolerance)
    prove lapse.from < lapse.at and not history.is_adjusted_within(lapse.from, lapse.at)
    was_read(history, lapse.from)
  }
}

proof fn was_read(history: History, at: Moment) {
  require history.moments().has(at)
  claim any reading in history.readings {
    reading.at == at and history.sharpness(reading) == history.sharpness_at(at)
  }
}

proof fn baseline_is_since_adjustment(
  history: History,
  pipe: [Observation],
  position: Int,
  tolerance: Int,
) {
  require history.has_observations(pipe), 0 <= position < pipe.size

  spec baseline = pipe[baseline_after(pipe, position, tolerance)]
  claim not history.is_adjusted_within(baseline.at, pipe[position].at)

  if position > 0 {
    baseline_is_since_adjustment(history, pipe, position - 1, tolerance)
  }
}

// Every pipe on the work list has a slip since it was last adjusted.
pub proof fn work_has_a_slip(rank: [History], tolerance: Cents, position: Size) {
  require tolerance >= 0, position < rank.size
  claim if findings.assess_rank(rank, tolerance)[position].needs_work() {
    any lapse in find(rank[position].observations(), tolerance) {
      lapse.kind is :slip and rank[position].is_since_adjustment(lapse.from)
    }
  }

  if findings.assess_rank(rank, tolerance) returns assessed
      and assessed[position].needs_work()
      and rank[position].observations() returns pipe
      and find(pipe, tolerance) returns found {
    drift_has_a_slip(rank[position], pipe, found, assessed[position], tolerance)
  }
}

proof fn drift_has_a_slip(
  history: History,
  pipe: [Observation],
  found: [Lapse],
  finding: Finding,
  tolerance: Cents,
) {
  require tolerance >= 0, finding.needs_work(), finding.is_true_of(history, tolerance)
  require history.has_observations(pipe), are_lapses_of(found, pipe, tolerance.units)
  claim any lapse in found {
    lapse.kind is :slip and history.is_since_adjustment(lapse.from)
  }

  if finding.drift is some(moved) {
    prove history.moments().has(moved.from) and history.moments().has(moved.to)
    spec first = history.moments().find(moved.from) else 0
    spec last = history.moments().find(moved.to) else 0
    if first > 0 { was_read(history, pipe[first - 1].at) }

    // The drift starts at a baseline, and every later reading is compared with a baseline.
    prove pipe[first].compared_with is not :baseline
    prove every i in first + 1..=last { pipe[i].compared_with is :baseline }
    slips_or_holds(pipe, found, tolerance.units, first, last)
  }
}

// Until the next adjustment, there's a slip from the first baseline, or it's still the baseline.
proof fn slips_or_holds(
  pipe: [Observation],
  found: [Lapse],
  tolerance: Int,
  first: Int,
  last: Int,
) {
  require tolerance >= 0, are_lapses_of(found, pipe, tolerance)
  require 0 <= first <= last < pipe.size, pipe[first].compared_with is not :baseline
  require every i in first + 1..=last { pipe[i].compared_with is :baseline }
  claim (any lapse in found { lapse.kind is :slip and lapse.from == pipe[first].at })
    or (baseline_after(pipe, last, tolerance) == first
      and (pipe[last].off.units - pipe[first].off.units).abs() <= tolerance)

  if last > first { slips_or_holds(pipe, found, tolerance, first, last - 1) }
}
