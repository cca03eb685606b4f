// Telling a pipe's own lapses from those of its whole rank.
//
// Every reading in a logbook may be a lapse, each with dates of its own. So where findings.stet
// searches and sorts the rank for each drift, this sweeps it once, and then only counts.
import ./drift { Observation }
import ./lapses { Lapse }
import ./pitch { Cents }

pub type Whose = own | rank

// How far either side of a trial a reading can be, and still show how the rank was found.
const visit_time = 24h

// For each date, a figure for each pipe of the rank.
type Rows = Map<Moment, List<Cents>>

// How far each pipe of a rank had moved at the dates of some slips, and how far it was from its
// target at the times that some pipes were found off.
pub type Survey { moved: Rows, off: Rows, tolerance: Cents }

// `figure` is given a pipe, the position of its first reading that's at most `lead` before the
// date, and the date.
fn sweep(
  rank: [List<Observation>],
  dates: Set<Moment>,
  lead: Duration,
  figure: pure fn([Observation], Size, Moment) -> Cents,
) -> Rows {
  var rows = Rows(), next = List.filled(rank.size, Size(0))
  for date in dates.keys().sorted() {
    start = date - lead
    for i, pipe in rank {
      while next[i] < pipe.size and pipe[next[i]].at < start { next[i] += 1 }
    }

    rows[date] = List.filled_by(rank.size, i => figure(rank[i], next[i], date))
  }

  rows
}

// By the reading that's nearest to the date, and the earlier in a tie.
fn moved_near(pipe: [Observation], next: Size, date: Moment) -> Cents {
  before = pipe.get(next - 1) else return pipe.get(next)?.moved else 0
  after = pipe.get(next) else return before.moved
  if date - before.at <= after.at - date { before.moved } else { after.moved }
}

fn off_near(pipe: [Observation], next: Size, date: Moment) -> Cents {
  if pipe.get(next) is some(reading) and reading.at - date <= visit_time { reading.off } else { 0 }
}

// It covers the lapses of the suspects, which are some or all of the rank's pipes.
pub fn Survey.new(
  rank: [List<Observation>],
  suspects: [List<Observation>],
  tolerance: Cents,
) -> Survey {
  var slipped = Set<Moment>(), found_off = Set<Moment>()
  for pipe in suspects {
    for lapse in lapses.find(pipe, tolerance) {
      match lapse.kind {
        :slip => slipped.extend([lapse.from, lapse.at])
        :found_off => _ = found_off.add(lapse.at)
      }
    }
  }

  Survey {
    moved: sweep(rank, slipped, 0s, moved_near),
    off: sweep(rank, found_off, visit_time, off_near),
    tolerance,
  }
}

// Whether a drift that's beyond the tolerance is `moved_with_rank`, given the move of each pipe in
// the rank. The shift has to be within the tolerance of the drift, and at least half of it.
fn is_shared(drift: Cents, moves: [Cents], tolerance: Cents) -> Bool {
  if moves.size < 2 { return false }

  margin = min(tolerance, Cents.units(drift.units.abs() / 2))
  (far_enough, too_far) = if drift > 0 {
    (least, most) = (drift - margin, drift + tolerance)
    (moves.count(move => move >= least), moves.count(move => move > most))
  } else {
    (least, most) = (drift + margin, drift - tolerance)
    (moves.count(move => move <= least), moves.count(move => move < most))
  }

  far_enough * 2 > moves.size and too_far * 2 <= moves.size
}

// The lapse has to be one that the survey covers.
pub fn Survey.whose(self, lapse: Lapse) -> Whose {
  is_ranks = match lapse.kind {
    :slip => {
      (before, after) = (@moved[lapse.from], @moved[lapse.at])
      is_shared(lapse.cents, List.filled_by(after.size, i => after[i] - before[i]), @tolerance)
    }
    :found_off => is_shared(lapse.cents, @off[lapse.at], @tolerance)
  }

  if is_ranks { :rank } else { :own }
}
