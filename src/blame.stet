// Telling a pipe's own lapses from those of its whole rank.
//
// Every reading in a logbook may be a lapse, each with dates of its own. So where findings.stet
// searches and sorts the rank for each drift, this goes through it once in time order, and counts.
part blame_proofs

import ./drift { History, Observation, ObservedPipe }
import ./findings
import ./lapses { Lapse, LapseKind, are_in_time_order }
import ./pitch { Cents }

pub type Whose = own | rank

// How far either side of a trial a reading can be, and still show how the rank was found.
const visit_time = 24h

// What a pipe shows at one date, and at each later one up to `until`, which is in microseconds.
data Figure { cents: Cents, until: Int = Int.max_value() }

// How far the pipe had moved by its reading that's nearest to the date, the earlier in a tie.
fn moved_near(pipe: [Observation], date: Moment) -> Figure {
  proved require are_in_time_order(pipe)
  claim result.is_of(:slip, pipe, date)

  next = pipe.partition_point(reading => reading.at < date)
  is_earlier = next == pipe.size or (next > 0 and date - pipe[next - 1].at <= pipe[next].at - date)
  nearest = if is_earlier { next - 1 } else { next }

  reading = pipe.get(nearest) else return Figure { cents: 0 }
  following = pipe.get(nearest + 1) else return Figure { cents: reading.moved }
  Figure { cents: reading.moved, until: (reading.at.micros() + following.at.micros()).floor_div(2) }
}

// How far off the pipe was at its earliest reading that's within `visit_time` of the date.
fn off_near(pipe: [Observation], date: Moment) -> Figure {
  proved require are_in_time_order(pipe)
  claim result.is_of(:found_off, pipe, date)

  earliest = pipe.partition_point(reading => date - reading.at > visit_time)
  reading = pipe.get(earliest) else return Figure { cents: 0 }
  if reading.at - date > visit_time {
    return Figure { cents: 0, until: reading.at.micros() - visit_time.micros() - 1 }
  }

  Figure { cents: reading.off, until: reading.at.micros() + visit_time.micros() }
}

// Each pipe's figure for one kind of lapse, at a date that only goes forward.
type Gauge { kind: LapseKind, date: Int = Int.min_value(), cents: List<Cents>, until: List<Int> }

fn Gauge.new(kind: LapseKind, pipes: Size) -> Gauge {
  Gauge { kind, cents: List.filled(pipes, 0), until: List.filled(pipes, Int.min_value()) }
}

fn Gauge.advance(edit self, rank: [ObservedPipe], date: Moment) {
  require date.micros() >= @date
  proved require @is_of(rank),
    @is_up_to_date(),
    every pipe in rank { are_in_time_order(pipe.readings) }
  claim @is_of(rank) and @is_up_to_date() and @kind == old @kind
  claim are_figures_at(@cents, @kind, rank, date)

  if date.micros() == @date { return }
  @date = date.micros()
  for i, pipe in rank {
    if @until[i] >= @date { continue }
    figure = match @kind {
      :slip => moved_near(pipe.readings, date)
      :found_off => off_near(pipe.readings, date)
    }

    @cents[i] = figure.cents
    @until[i] = figure.until
  }
}

// Whether a drift that's beyond the tolerance is `moved_with_rank`, given the move of each pipe in
// the rank. The shift has to be within the tolerance of the drift, and at least half of it.
fn is_shared(drift: Cents, moves: [Cents], tolerance: Cents) -> Bool {
  claim every shift: Int {
    if 0 <= tolerance.units < drift.units.abs()
        and findings.is_shift_of(moves.map(move => move.units), shift) {
      result == (findings.due_verdict(drift.units, shift, tolerance.units) is :moved_with_rank)
    }
  }

  if moves.size < 2 { return false }

  margin = min(tolerance, Cents.units(drift.units.abs() / 2))
  (far_enough, too_far) = if drift > 0 {
    (least, most) = (drift - margin, drift + tolerance)
    (moves.count(move => move >= least), moves.count(move => move > most))
  } else {
    (least, most) = (drift + margin, drift - tolerance)
    (moves.count(move => move <= least), moves.count(move => move < most))
  }

  far_enough * 2 > moves.size and too_far * 2 <= moves.size
}

// When a pipe's next lapse needs a look at the rank. A slip needs one at each end.
data Turn { date: Moment, pipe: Size }

fn is_sooner(one: Turn, other: Turn) -> Bool { one.date < other.date }

// Takes any of each pipe's lapses, oldest first, and returns whose they are, in the same order.
pub fn judge(rank: [ObservedPipe], asked: [List<Lapse>], tolerance: Cents) -> List<List<Whose>> {
  proved require every pipe in rank { are_in_time_order(pipe.readings) }
  claim result.size == asked.size
  claim every i in 0..asked.size { are_due(result[i], asked[i], rank, tolerance.units) }

  var turns = Heap<Turn>()
  for pipe, found in asked {
    if found.first() is some(lapse) { turns.push(Turn { date: lapse.from, pipe }, is_sooner) }
  }

  var moved = Gauge(:slip, rank.size), off = Gauge(:found_off, rank.size)
  var at_baseline = asked.map(_ => List<Cents>()), judged = asked.map(_ => List<Whose>())
  while turns.pop(is_sooner) is some(turn) {
    invariant moved.is_of(rank) and moved.is_up_to_date() and moved.kind is :slip
    invariant off.is_of(rank) and off.is_up_to_date() and off.kind is :found_off
    invariant judged.size == asked.size and at_baseline.size == asked.size
    invariant every i in 0..asked.size { are_due(judged[i], asked[i], rank, tolerance.units) }
    invariant every i in 0..asked.size {
      at_baseline[i].is_empty()
        or (asked[i].get(judged[i].size) is some(next)
          and are_figures_at(at_baseline[i], :slip, rank, next.from))
    }

    pipe = turn.pipe
    lapse = asked[pipe][judged[pipe].size]
    if lapse.kind is :slip and at_baseline[pipe].is_empty() {
      moved.advance(rank, lapse.from)
      at_baseline[pipe].extend(moved.cents)
      turns.push(Turn { date: lapse.at, pipe }, is_sooner)
      continue
    }

    is_ranks = match lapse.kind {
      :slip => {
        moved.advance(rank, lapse.at)
        (before, after) = (at_baseline[pipe], moved.cents)
        is_shared(lapse.cents, List.filled_by(rank.size, i => after[i] - before[i]), tolerance)
      }
      :found_off => {
        off.advance(rank, lapse.at)
        is_shared(lapse.cents, off.cents, tolerance)
      }
    }

    judged[pipe].push(if is_ranks { :rank } else { :own })
    at_baseline[pipe].clear()
    if asked[pipe].get(judged[pipe].size) is some(next) {
      turns.push(Turn { date: next.from, pipe }, is_sooner)
    }
  }

  judged
}

// The same, for the lapses of the pipe at this position.
pub fn judge_pipe(
  rank: [ObservedPipe],
  pipe: Size,
  found: [Lapse],
  tolerance: Cents,
) -> List<Whose> {
  proved require every each in rank { are_in_time_order(each.readings) }
  claim are_due(result, found, rank, tolerance.units)

  var asked = rank.map(_ => List<Lapse>())
  asked[pipe].extend(found)
  judge(rank, asked, tolerance)[pipe]
}
