// How far one pipe has moved by itself, once temperature and its adjustments are taken out.
part movement, observations

import ./organ { Name, Target }
import ./pitch { Celsius, Cents, Pitch }

// How long a pipe has to hold still, for that to show that it holds its tune.
pub const holding_time = 24h

pub data Reading { at: Moment, pitch: Pitch, celsius: Celsius }

// All that's known of one pipe. The lists are in the order of posting, which may not be that of
// time. A repair is among the adjustments too.
pub data History {
  target: Target,
  readings: List<Reading> = [],
  adjustments: List<Moment> = [],
  repairs: List<Moment> = [],
}

// These say what the claims mean, and are in the units of Cents.
pub spec fn History.is_since_adjustment(self, at: Moment) -> Bool {
  every adjusted in @adjustments { adjusted < at }
}

pub spec fn History.sharpness(self, reading: Reading) -> Int {
  warmed_by = reading.celsius.units - @target.celsius.units
  reading.pitch.units
    - @target.scheme.units
    - @target.offset.units
    - @target.response.units * warmed_by
}

// Of several readings at one moment, the last posted counts.
pub spec fn last_at(readings: [Reading], at: Moment) -> Reading? {
  readings[try readings.find_last_where(reading => reading.at == at)]
}

pub spec fn History.sharpness_at(self, at: Moment) -> Int {
  if last_at(@readings, at) is some(reading) { @sharpness(reading) } else { 0 }
}

// The part of the change from one reading to another that temperature doesn't explain.
pub spec fn History.unexplained(self, first: Reading, last: Reading) -> Int {
  warmed_by = last.celsius.units - first.celsius.units
  last.pitch.units - first.pitch.units - @target.response.units * warmed_by
}

// Whether the point is one of the pipe's readings since its last adjustment.
pub spec fn History.has_point(self, point: Point) -> Bool {
  @is_since_adjustment(point.at)
    and point.off.units == @sharpness_at(point.at)
    and any reading in @readings {
      reading.at == point.at and point.off.units == @sharpness(reading)
    }
}

// Whether the drift is the unexplained change between two of the pipe's readings, with no
// adjustment between them or after them.
pub spec fn History.has_drift(self, drift: Drift) -> Bool {
  drift.from < drift.to
    and @is_since_adjustment(drift.from)
    and drift.cents.units == @sharpness_at(drift.to) - @sharpness_at(drift.from)
    and any first in @readings {
      any last in @readings {
        first.at == drift.from
          and last.at == drift.to
          and drift.cents.units == @unexplained(first, last)
      }
    }
}

// Whether each reading since the last adjustment was made at `from`, at `to` or in between.
pub spec fn History.is_spanned_by(self, from: Moment, to: Moment) -> Bool {
  every reading in @readings {
    if @is_since_adjustment(reading.at) { from <= reading.at <= to }
  }
}

// How sharp a pipe was of its target, at the temperature that it then had.
pub data Point { at: Moment, off: Cents }

pub fn point(target: Target, reading: Reading) -> Point {
  Point { at: reading.at, off: reading.pitch - target.at(reading.celsius) }
}

// Whether these are the pipe's points, oldest first, for each moment that it was read but not
// adjusted.
spec fn History.has_points(self, points: [Point]) -> Bool {
  (every point in points {
    not @adjustments.has(point.at)
      and point.off.units == @sharpness_at(point.at)
      and any reading in @readings {
        reading.at == point.at and point.off.units == @sharpness(reading)
      }
  })
    and (every reading in @readings {
      @adjustments.has(reading.at) or any point in points { point.at == reading.at }
    })
    and every j in 0..points.size {
      every i in 0..j { points[i].at < points[j].at }
    }
}

// Whether any of these times, which are in order, is at `from`, at `to` or in between.
fn any_within(times: [Moment], from: Moment, to: Moment) -> Bool {
  claim if times.is_sorted() {
    result == any at in times { from <= at <= to }
  }

  times.get(times.partition_point(at => at < from)) is some(next) and next <= to
}

// The readings that count, oldest first.
fn in_time_order(readings: [Reading]) -> List<Reading> {
  claim every reading in result { readings.has(reading) }
  claim every reading in result { last_at(readings, reading.at) == reading }
  claim every reading in readings {
    any kept in result { kept.at == reading.at }
  }

  claim every j in 0..result.size {
    every i in 0..j { result[i].at < result[j].at }
  }

  var kept = List<Reading>()
  sorted = readings.sorted_by(each => each.at)
  prove every i in 0..sorted.size {
    if i + 1 == sorted.size or sorted[i].at < sorted[i + 1].at {
      any k in 0..readings.size {
        readings[k] == sorted[i]
          and every j in k + 1..readings.size { readings[j].at != sorted[i].at }
      }
    }
  }

  for done, reading in sorted {
    invariant if done > 0 { kept[kept.size - 1] == sorted[done - 1] }
    invariant every i in 0..kept.size - 1 { last_at(readings, kept[i].at) == kept[i] }
    invariant every i in 0..done {
      any each in kept { each.at == sorted[i].at }
    }

    if kept.last() is some(last) and last.at == reading.at { _ = kept.pop() }
    kept.push(reading)
  }

  kept
}

// A point for each moment that the pipe was read, oldest first. A reading at the very moment of an
// adjustment could be from either side of it, so it's left out.
fn History.points(self) -> List<Point> {
  claim @has_points(result)

  adjustments = @adjustments.sorted()
  usable = @readings.filter(reading => not any_within(adjustments, reading.at, reading.at))
  prove every reading in usable {
    last_at(usable, reading.at) == last_at(@readings, reading.at)
  }

  in_time_order(usable).map(reading => point(@target, reading))
}

// A pipe's points since it was last adjusted, oldest first. Drift is only measured inside a Run.
pub type Run { points: List<Point>, pub readonly times_adjusted: Size }

// Whether the points are all the pipe's own, and cover the time since it was last adjusted.
pub spec fn Run.is_of(self, history: History) -> Bool {
  @times_adjusted == history.adjustments.size
    and (every point in @points { history.has_point(point) })
    and if @points.size == 0 {
      every reading in history.readings { not history.is_since_adjustment(reading.at) }
    } else {
      history.is_spanned_by(@points[0].at, @points[@points.size - 1].at)
    }
}

fn History.run(self, points: [Point]) -> Run {
  proved require @has_points(points)
  claim result.is_of(self)

  adjusted = @adjustments.max()
  start = points.partition_point(point => adjusted is some(at) and point.at <= at)
  Run { points: points[start..], times_adjusted: @adjustments.size }
}

pub fn Run.latest(self) -> Point? { @points.last() }

pub data Drift { from: Moment, to: Moment, cents: Cents }

// From the first reading to the latest, so it's none until there are two.
pub fn Run.drift(self) -> Drift? {
  (first, last) = (try @points.first(), try @points.last())
  if first.at >= last.at { return none }
  Drift { from: first.at, to: last.at, cents: last.off - first.off }
}

// How far a pipe had moved by itself, in all, at one of its readings.
data Mark { at: Moment, moved: Cents }

// Whether there's a mark for each of the pipe's moments, with the sum of its steps until then.
spec fn History.has_marks(self, marks: [Mark]) -> Bool {
  marks.size == @moments().size and every i in 0..marks.size {
    marks[i].at == @moments()[i] and marks[i].moved.units == @moved_by(i)
  }
}

// A step from one point to the next adds nothing if the pipe was adjusted in it.
fn History.marks(self, points: [Point]) -> List<Mark> {
  proved require @has_points(points)
  claim @has_marks(result)

  proof points_are_at_moments(self, points)
  adjustments = @adjustments.sorted()
  var marks = List<Mark>(), moved: Cents = 0
  for done, point in points {
    invariant moved.units == @moved_by(done - 1)
    invariant marks.size == done
    invariant every i in 0..done {
      marks[i].at == points[i].at and marks[i].moved.units == @moved_by(i)
    }

    if points.get(done - 1) is some(previous)
        and not any_within(adjustments, previous.at, point.at) {
      moved += point.off - previous.off
    }

    marks.push(Mark { at: point.at, moved })
  }

  marks
}

// A pipe's movement over all of its readings, oldest first. The marks go back past adjustments,
// since what a pipe did before it was retuned is still part of what its rank did.
pub type Track { marks: List<Mark>, pub readonly run: Run }

pub spec fn Track.is_of(self, history: History) -> Bool {
  history.has_marks(@marks) and @run.is_of(history)
}

pub fn History.track(self) -> Track {
  claim result.is_of(self)

  points = @points()
  Track { marks: @marks(points), run: @run(points) }
}

// The earlier mark wins a tie.
fn Track.nearest(self, at: Moment) -> Mark? {
  claim (result is none) == (@marks.size == 0)
  claim if result is some(mark) and @marks.strictly_sorted((a, b) => a.at < b.at) {
    nearest_to(@marks.map(each => each.at), at) is some(i) and mark == @marks[i]
  }

  next = @marks.partition_point(mark => mark.at < at)
  before = @marks.get(next - 1) else return @marks.get(next)
  after = @marks.get(next) else return before
  if at - before.at <= after.at - at { before } else { after }
}

// The move between the readings that are nearest to these times, or none if there are no readings.
// It takes a while to read a rank, so its pipes' times may not match exactly.
pub fn Track.move_near(self, from: Moment, to: Moment) -> Cents? {
  claim every history: History {
    if @is_of(history) { (result?.units else 0) == history.move(from, to) }
  }

  prove every history: History {
    if @is_of(history) {
      @marks.map(each => each.at) == history.moments()
        and @marks.strictly_sorted((a, b) => a.at < b.at)
    }
  }

  (try @nearest(to)).moved - (try @nearest(from)).moved
}

proof fn points_are_at_moments(history: History, points: [Point]) {
  require history.has_points(points)
  claim points.map(point => point.at) == history.moments()

  same_members_sorted(points.map(point => point.at), history.moments(), (a, b) => a < b)
}
