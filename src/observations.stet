// A pipe's readings as its track record takes them.
part of drift

// What a reading is compared with, to see whether it shows a lapse. That's nothing for a pipe's
// first reading, and for the check on an adjustment. It's the target for any other first reading
// after an adjustment, and the baseline for all the rest.
pub type Reference = nothing | target | baseline

// A reading that counts, with its point's `off` and its mark's `moved`. It's a trial, in
// README.md's words, if it shows a lapse or `can_show_hold`.
pub data Observation {
  at: Moment,
  off: Cents,
  moved: Cents,
  compared_with: Reference,
  can_show_hold: Bool,  // Whether it comes late enough to show that the pipe held its tuning.
}

pub data ObservedPipe { readings: List<Observation>, repairs: List<Moment> }
pub data ObservedRank { name: Name, pipes: List<ObservedPipe> }  // Pipe 1 is first.

// The reference for the reading at `at`, which follows one at `previous`, as README.md describes
// it.
pub spec fn History.reference_for(self, previous: Moment?, at: Moment) -> Reference {
  follows_adjustment = any adjusted in @adjustments {
    adjusted < at and if previous is some(before) { before <= adjusted }
  }

  if not follows_adjustment {
    return if previous is none { :nothing } else { :baseline }
  }

  if any adjusted in @adjustments { 0s < at - adjusted < 24h } { :nothing } else { :target }
}

// Whether the reading at this position is a trial even if it shows no lapse. One that's compared
// with its baseline has to be 24 hours after the pipe's first, or its first since an adjustment.
pub spec fn is_trial_anyway(pipe: [Observation], position: Int) -> Bool {
  reading = pipe.get(position) else return false
  match reading.compared_with {
    :nothing => false
    :target => true
    :baseline => every i in 0..position {
      pipe[i].compared_with is :baseline or reading.at - pipe[i].at >= 24h
    }
  }
}

// Whether there's an observation for each of the pipe's moments, and it's true of that moment.
pub spec fn History.has_observations(self, pipe: [Observation]) -> Bool {
  moments = @moments()
  pipe.size == moments.size and every i in 0..pipe.size {
    pipe[i].at == moments[i]
      and pipe[i].off.units == @sharpness_at(moments[i])
      and pipe[i].moved.units == @moved_by(i)
      and pipe[i].compared_with == @reference_for(moments.get(i - 1), moments[i])
      and pipe[i].can_show_hold == is_trial_anyway(pipe, i)
  }
}

// A reading that's sooner than this after an adjustment shows how the pipe was left.
const check_time = 24h

// The adjustments are in order, and `previous` is the time of the pipe's reading before this one.
fn reference(adjustments: [Moment], previous: Moment?, at: Moment) -> Reference {
  claim every history: History {
    if adjustments.is_sorted()
        and every each: Moment { adjustments.has(each) == history.adjustments.has(each) } {
      result == history.reference_for(previous, at)
    }
  }

  adjusted = adjustments.get(adjustments.partition_point(each => each < at) - 1)
  if adjusted is some(latest) and not (previous is some(before) and latest < before) {
    return if at - latest < check_time { :nothing } else { :target }
  }

  if previous is none { :nothing } else { :baseline }
}

// Oldest first.
pub fn History.observations(self) -> List<Observation> {
  claim @has_observations(result)

  points = @points()
  proof points_are_at_moments(self, points)
  marks = @marks(points)
  adjustments = @adjustments.sorted()
  var pipe = List<Observation>(), first: Moment? = none  // The first reading since an adjustment.
  pipe.reserve(points.size)
  for done, point in points {
    invariant pipe.size == done
    invariant every i in 0..done {
      pipe[i].at == points[i].at
        and pipe[i].off == points[i].off
        and pipe[i].moved == marks[i].moved
        and pipe[i].compared_with == @reference_for(points.get(i - 1)?.at, points[i].at)
    }

    invariant every i in 0..done { pipe[i].can_show_hold == is_trial_anyway(pipe, i) }
    invariant every i in 0..done {
      pipe[i].compared_with is :baseline or (first is some(start) and pipe[i].at <= start)
    }

    invariant if done > 0 {
      any i in 0..done {
        pipe[i].compared_with is not :baseline and first == pipe[i].at
      }
    }

    compared_with = reference(adjustments, points.get(done - 1)?.at, point.at)
    if compared_with is not :baseline { first = point.at }
    can_show_hold =
      compared_with is :target or (first is some(start) and point.at - start >= holding_time)
    pipe.push(Observation {
      at: point.at,
      off: point.off,
      moved: marks[done].moved,
      compared_with,
      can_show_hold,
    })
  }

  pipe
}

// `last_read` is the time of the organ's latest reading. An adjustment that's later than that never
// changes a track record, even if it's a repair.
pub fn History.observed(self, last_read: Moment?) -> ObservedPipe {
  claim @has_observations(result.readings)
  claim every at: Moment {
    result.repairs.has(at) == (@repairs.has(at) and last_read is some(last) and at <= last)
  }

  repairs = @repairs.filter(at => last_read is some(last) and at <= last)
  ObservedPipe { readings: @observations(), repairs }
}

// Retuning after a pipe's last reading doesn't change its observations.
pub proof fn retuning_keeps_the_observations(before: History, after: History) {
  require after.is_retuning_of(before)
  claim after.observations() == before.observations()

  if before.observations() returns was and after.observations() returns now {
    same_observations(before, after, was, now)
  }
}

// So marking a repair changes no lapse, nor whose it is, of this pipe or of any other.
pub proof fn repairs_keep_the_observations(plain: History, marked: History) {
  require marked.is_same_but_for_repairs(plain)
  claim marked.observations() == plain.observations()
}

proof fn same_observations(
  before: History,
  after: History,
  was: [Observation],
  now: [Observation],
) {
  require after.is_retuning_of(before), before.has_observations(was), after.has_observations(now)
  claim now == was

  retuning_keeps_the_steps(before, after)
  prove every i in 0..was.size { now[i].moved == was[i].moved } by { same_sum(after, before, i) }
  prove every i in 0..was.size {
    any reading in before.readings { reading.at == was[i].at }
  }

  prove every i in 0..was.size { now[i].compared_with == was[i].compared_with }
  prove every i in 0..was.size { now[i].off == was[i].off }
}
