// The times that a pipe failed to hold its tuning.
import ./drift { Observation }
import ./pitch { Cents }

pub type LapseKind = slip | found_off

// `from` is when its baseline was read. A pipe that's found off has just the one reading, at `at`.
pub data Lapse { kind: LapseKind, from: Moment, at: Moment, cents: Cents }

// Oldest first.
pub fn find(pipe: [Observation], tolerance: Cents) -> List<Lapse> {
  var lapses = List<Lapse>(), baseline = 0
  for position, reading in pipe {
    if reading.role is :trial {
      cents = reading.off - pipe[baseline].off
      if cents.abs() <= tolerance { continue }
      lapses.push(Lapse { kind: :slip, from: pipe[baseline].at, at: reading.at, cents })
    } else if reading.role is :both and reading.off.abs() > tolerance {
      lapses.push(Lapse { kind: :found_off, from: reading.at, at: reading.at, cents: reading.off })
    }

    baseline = position
  }

  lapses
}
