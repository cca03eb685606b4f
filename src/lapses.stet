// The times that a pipe failed to hold its tuning.
part lapses_proofs

import ./drift { History, Observation }
import ./findings { Finding }
import ./pitch { Cents }

pub type LapseKind = slip | found_off

// `from` is when its baseline was read. A pipe that's found off has just the one reading, at `at`.
pub data Lapse { kind: LapseKind, from: Moment, at: Moment, cents: Cents }

// The position of the pipe's baseline, once the reading at this position has been taken.
pub spec fn baseline_after(pipe: [Observation], position: Int, tolerance: Int) -> Int {
  claim if position >= 0 { 0 <= result <= position }

  if not (0 < position < pipe.size) or pipe[position].compared_with is not :baseline {
    return position
  }

  baseline = baseline_after(pipe, position - 1, tolerance)
  has_slipped = (pipe[position].off.units - pipe[baseline].off.units).abs() > tolerance
  if has_slipped { position } else { baseline }
}

pub spec fn shows_lapse(pipe: [Observation], position: Int, tolerance: Int) -> Bool {
  reading = pipe.get(position) else return false
  match reading.compared_with {
    :nothing => false
    :baseline => position > 0 and baseline_after(pipe, position, tolerance) == position
    :target => reading.off.units.abs() > tolerance
  }
}

// Whether the reading at this position shows the lapse, as README.md describes it.
pub spec fn Lapse.is_shown_by(self, pipe: [Observation], position: Int, tolerance: Int) -> Bool {
  reading = pipe.get(position) else return false
  @at == reading.at and @cents.units.abs() > tolerance and match @kind {
    :slip => reading.compared_with is :baseline
      and pipe.get(baseline_after(pipe, position - 1, tolerance)) is some(baseline)
      and @from == baseline.at
      and @cents.units == reading.off.units - baseline.off.units
    :found_off => reading.compared_with is :target and @from == reading.at and @cents == reading.off
  }
}

pub spec fn are_lapses_of(found: [Lapse], pipe: [Observation], tolerance: Int) -> Bool {
  (every lapse in found {
    any i in 0..pipe.size { lapse.is_shown_by(pipe, i, tolerance) }
  })
    and every i in 0..pipe.size {
      if shows_lapse(pipe, i, tolerance) {
        any lapse in found { lapse.is_shown_by(pipe, i, tolerance) }
      }
    }
}

pub spec fn are_in_time_order(pipe: [Observation]) -> Bool {
  every j in 0..pipe.size {
    every i in 0..j { pipe[i].at < pipe[j].at }
  }
}

// Oldest first.
pub fn find(pipe: [Observation], tolerance: Cents) -> List<Lapse> {
  claim if tolerance >= 0 { are_lapses_of(result, pipe, tolerance.units) }
  claim if are_in_time_order(pipe) { result.strictly_sorted((a, b) => a.at < b.at) }

  var lapses = List<Lapse>(), baseline = 0
  for position, reading in pipe {
    invariant baseline
      == if position == 0 { 0 } else { baseline_after(pipe, position - 1, tolerance.units) }
    invariant if tolerance >= 0 {
      every lapse in lapses {
        any i in 0..position { lapse.is_shown_by(pipe, i, tolerance.units) }
      }
    }

    invariant every lapse in lapses {
      any i in 0..position { lapse.at == pipe[i].at }
    }

    if reading.compared_with is :baseline {
      cents = reading.off - pipe[baseline].off
      if cents.abs() <= tolerance { continue }
      lapses.push(Lapse { kind: :slip, from: pipe[baseline].at, at: reading.at, cents })
    } else if reading.compared_with is :target and reading.off.abs() > tolerance {
      lapses.push(Lapse { kind: :found_off, from: reading.at, at: reading.at, cents: reading.off })
    }

    baseline = position
  }

  lapses
}
