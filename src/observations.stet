// A pipe's readings as its track record takes them.
part of drift

// What a reading is for. The first after an adjustment is `both`, unless it's only the check on it.
pub type Role = baseline | trial | both

// A reading that counts, with its point's `off` and its mark's `moved`.
pub data Observation { at: Moment, off: Cents, moved: Cents, role: Role }

pub data ObservedRank { name: Name, pipes: List<List<Observation>> }  // Pipe 1 is first.

// A reading that's sooner than this after an adjustment shows how the pipe was left.
const check_time = 24h

// The adjustments are in order, and `previous` is the time of the pipe's reading before this one.
fn role(adjustments: [Moment], previous: Moment?, at: Moment) -> Role {
  adjusted = adjustments.get(adjustments.partition_point(each => each < at) - 1)
  if adjusted is some(latest) and not (previous is some(before) and latest < before) {
    return if at - latest < check_time { :baseline } else { :both }
  }

  if previous is none { :baseline } else { :trial }
}

// Oldest first.
pub fn History.observations(self) -> List<Observation> {
  points = @points()
  marks = @marks(points)
  adjustments = @adjustments.sorted()
  List.filled_by(points.size, i => Observation {
    at: points[i].at,
    off: points[i].off,
    moved: marks[i].moved,
    role: role(adjustments, points.get(i - 1)?.at, points[i].at),
  })
}
