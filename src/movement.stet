// What the claims mean by a pipe's move between two dates, as README.md describes it, and when two
// pipes' moves are the same. None of this is built, and it calls none of the code that it checks.
part of drift

// Each of these times once, oldest first.
spec fn in_order(times: [Moment]) -> [Moment] {
  claim every at: Moment { result.has(at) == times.has(at) }
  claim result.strictly_sorted((a, b) => a < b)

  last = times.last() else return []
  rest = in_order(times[..times.size - 1])
  rest.filter(at => at < last) + [last] + rest.filter(at => at > last)
}

// The moments at which the pipe was read and wasn't adjusted.
pub spec fn History.moments(self) -> [Moment] {
  in_order(@readings.map(reading => reading.at).filter(at => not @adjustments.has(at)))
}

pub spec fn History.is_adjusted_within(self, from: Moment, to: Moment) -> Bool {
  any adjusted in @adjustments { from <= adjusted <= to }
}

// How far the pipe moved by itself from one of its moments to the next.
pub spec fn History.step(self, from: Moment, to: Moment) -> Int {
  if @is_adjusted_within(from, to) { 0 } else { @sharpness_at(to) - @sharpness_at(from) }
}

// The sum of the pipe's steps, up to the moment at this position.
pub spec fn History.moved_by(self, position: Int) -> Int {
  moments = @moments()
  if not (0 < position < moments.size) { return 0 }
  @moved_by(position - 1) + @step(moments[position - 1], moments[position])
}

// The position of the first moment that no other is nearer than.
pub spec fn nearest_to(moments: [Moment], at: Moment) -> Int? {
  moments.find_where(moment => every other in moments {
    (moment.micros() - at.micros()).abs() <= (other.micros() - at.micros()).abs()
  })
}

// A pipe with no readings hasn't moved.
pub spec fn History.move(self, from: Moment, to: Moment) -> Int {
  opaque
  @moved_by(nearest_to(@moments(), to) else 0) - @moved_by(nearest_to(@moments(), from) else 0)
}

// Whether the two pipes took the same steps at the same moments.
pub spec fn History.moves_as(self, other: History) -> Bool {
  moments = @moments()
  moments == other.moments() and every i in 1..moments.size {
    @step(moments[i - 1], moments[i]) == other.step(moments[i - 1], moments[i])
  }
}

pub proof fn same_move(one: History, other: History, from: Moment, to: Moment) {
  require one.moves_as(other)
  claim one.move(from, to) == other.move(from, to)

  // The same moments are nearest, and the sums agree at both.
  same_sum(one, other, nearest_to(one.moments(), from) else 0)
  same_sum(one, other, nearest_to(one.moments(), to) else 0)
}

proof fn same_sum(one: History, other: History, position: Int) {
  require one.moves_as(other)
  claim one.moved_by(position) == other.moved_by(position)

  if position > 0 { same_sum(one, other, position - 1) }
}

// Whether this is the same pipe as `before`, but for adjustments later than all of its readings.
pub spec fn History.is_retuning_of(self, before: History) -> Bool {
  @target == before.target
    and @readings == before.readings
    and (every at in before.adjustments { @adjustments.has(at) })
    and every at in @adjustments {
      before.adjustments.has(at) or every reading in @readings { reading.at < at }
    }
}

pub spec fn History.is_same_but_for_repairs(self, other: History) -> Bool {
  @target == other.target and @readings == other.readings and @adjustments == other.adjustments
}

// What a pipe has done is still known after it's retuned.
pub proof fn retuning_keeps_the_steps(before: History, after: History) {
  require after.is_retuning_of(before)
  claim after.moves_as(before)

  same_members_sorted(after.moments(), before.moments(), (a, b) => a < b)
}

// Whether the two pipes were read and adjusted at the same times, and changed by themselves in the
// same way between adjustments. Their temperatures and targets may be any at all, and so may the
// pitch at which each adjustment left them.
pub spec fn History.has_same_own_changes(self, other: History) -> Bool {
  @adjustments == other.adjustments
    and @readings.size == other.readings.size
    and (every i in 0..@readings.size { @readings[i].at == other.readings[i].at })
    and every i, first in @readings {
      every j, last in @readings {
        if first.at < last.at and not @is_adjusted_within(first.at, last.at) {
          @unexplained(first, last) == other.unexplained(other.readings[i], other.readings[j])
        }
      }
    }
}

pub proof fn own_changes_decide_a_step(one: History, other: History, from: Moment, to: Moment) {
  require one.has_same_own_changes(other), from < to
  require (any first in one.readings { first.at == from }),
    any last in one.readings { last.at == to }
  claim one.step(from, to) == other.step(from, to)
}

pub proof fn own_changes_decide_the_steps(one: History, other: History) {
  require one.has_same_own_changes(other)
  claim one.moves_as(other)

  prove one.readings.map(reading => reading.at) == other.readings.map(reading => reading.at)

  same_members_sorted(one.moments(), other.moments(), (a, b) => a < b)
  spec moments = one.moments()
  prove every i in 1..moments.size {
    one.step(moments[i - 1], moments[i]) == other.step(moments[i - 1], moments[i])
  } by {
    own_changes_decide_a_step(one, other, moments[i - 1], moments[i])
  }
}
