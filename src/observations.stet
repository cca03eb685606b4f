// A pipe's readings as its track record takes them.
part of drift

// What a reading is for. The first after an adjustment is `both`, unless it's only the check on it.
// A `trial` may show a slip at any time, but `track_record.was_tried` says if it can show a hold.
pub type Role = baseline | trial | both

// A reading that counts, with its point's `off` and its mark's `moved`.
pub data Observation { at: Moment, off: Cents, moved: Cents, role: Role }

// Pipe 1 is first in both lists.
pub data ObservedRank { name: Name, pipes: List<List<Observation>>, repairs: List<List<Moment>> }

// The role of the reading at `at`, which follows one at `previous`, as README.md describes it.
pub spec fn History.role_of(self, previous: Moment?, at: Moment) -> Role {
  follows_adjustment = any adjusted in @adjustments {
    adjusted < at and if previous is some(before) { before <= adjusted }
  }

  if not follows_adjustment {
    return if previous is none { :baseline } else { :trial }
  }

  if any adjusted in @adjustments { 0s < at - adjusted < 24h } { :baseline } else { :both }
}

// Whether there's an observation for each of the pipe's moments, and it's true of that moment.
pub spec fn History.has_observations(self, pipe: [Observation]) -> Bool {
  moments = @moments()
  pipe.size == moments.size and every i in 0..pipe.size {
    pipe[i].at == moments[i]
      and pipe[i].off.units == @sharpness_at(moments[i])
      and pipe[i].moved.units == @moved_by(i)
      and pipe[i].role == @role_of(moments.get(i - 1), moments[i])
  }
}

// A reading that's sooner than this after an adjustment shows how the pipe was left.
const check_time = 24h

// The adjustments are in order, and `previous` is the time of the pipe's reading before this one.
fn role(adjustments: [Moment], previous: Moment?, at: Moment) -> Role {
  claim every history: History {
    if adjustments.is_sorted()
        and every each: Moment { adjustments.has(each) == history.adjustments.has(each) } {
      result == history.role_of(previous, at)
    }
  }

  adjusted = adjustments.get(adjustments.partition_point(each => each < at) - 1)
  if adjusted is some(latest) and not (previous is some(before) and latest < before) {
    return if at - latest < check_time { :baseline } else { :both }
  }

  if previous is none { :baseline } else { :trial }
}

// Oldest first.
pub fn History.observations(self) -> List<Observation> {
  claim @has_observations(result)

  points = @points()
  proof points_are_at_moments(self, points)
  marks = @marks(points)
  adjustments = @adjustments.sorted()
  roles = List.filled_by(points.size, i => role(adjustments, points.get(i - 1)?.at, points[i].at))
  prove every i in 0..points.size { roles[i] == @role_of(points.get(i - 1)?.at, points[i].at) }

  List.filled_by(points.size, i => {
    Observation { at: points[i].at, off: points[i].off, moved: marks[i].moved, role: roles[i] }
  })
}

// `last_read` is the time of the organ's latest reading. An adjustment that's later than that never
// changes a track record, even if it's a repair.
pub fn History.observed_repairs(self, last_read: Moment?) -> List<Moment> {
  claim every at: Moment {
    result.has(at) == (@repairs.has(at) and last_read is some(last) and at <= last)
  }

  @repairs.filter(at => last_read is some(last) and at <= last)
}

// Retuning after a pipe's last reading doesn't change its observations.
pub proof fn retuning_keeps_the_observations(before: History, after: History) {
  require after.is_retuning_of(before)
  claim after.observations() == before.observations()

  if before.observations() returns was and after.observations() returns now {
    same_observations(before, after, was, now)
  }
}

// So marking a repair changes no lapse, nor whose it is, of this pipe or of any other.
pub proof fn repairs_keep_the_observations(plain: History, marked: History) {
  require marked.is_same_but_for_repairs(plain)
  claim marked.observations() == plain.observations()
}

proof fn same_observations(
  before: History,
  after: History,
  was: [Observation],
  now: [Observation],
) {
  require after.is_retuning_of(before), before.has_observations(was), after.has_observations(now)
  claim now == was

  retuning_keeps_the_steps(before, after)
  prove every i in 0..was.size { now[i].moved == was[i].moved } by { same_sum(after, before, i) }
  prove every i in 0..was.size {
    any reading in before.readings { reading.at == was[i].at }
  }

  prove every i in 0..was.size { now[i].role == was[i].role }
  prove every i in 0..was.size { now[i].off == was[i].off }
}
