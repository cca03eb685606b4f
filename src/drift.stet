// How far one pipe has moved since it was last adjusted, once temperature is taken out.
import ./organ { Target }
import ./pitch { Celsius, Cents, Pitch }

pub data Reading { at: Moment, pitch: Pitch, celsius: Celsius }

// All that's known of one pipe. The lists are in the order of posting, which may not be that of
// time.
pub data History { target: Target, readings: List<Reading> = [], adjustments: List<Moment> = [] }

// These say what the claims mean, and are in the units of Cents.
pub spec fn History.is_since_adjustment(self, at: Moment) -> Bool {
  every adjusted in @adjustments { adjusted < at }
}

pub spec fn History.sharpness(self, reading: Reading) -> Int {
  warmed_by = reading.celsius.units - @target.celsius.units
  reading.pitch.units
    - @target.scheme.units
    - @target.offset.units
    - @target.response.units * warmed_by
}

// The part of the change from one reading to another that temperature doesn't explain.
pub spec fn History.unexplained(self, first: Reading, last: Reading) -> Int {
  warmed_by = last.celsius.units - first.celsius.units
  last.pitch.units - first.pitch.units - @target.response.units * warmed_by
}

// Whether the point is one of the pipe's readings since its last adjustment.
pub spec fn History.has_point(self, point: Point) -> Bool {
  @is_since_adjustment(point.at) and any reading in @readings {
    reading.at == point.at and point.off.units == @sharpness(reading)
  }
}

// Whether the drift is the unexplained change between two of the pipe's readings, with no
// adjustment between them or after them.
pub spec fn History.has_drift(self, drift: Drift) -> Bool {
  drift.from < drift.to and @is_since_adjustment(drift.from) and any first in @readings {
    any last in @readings {
      first.at == drift.from
        and last.at == drift.to
        and drift.cents.units == @unexplained(first, last)
    }
  }
}

// Whether each reading since the last adjustment was made at `from`, at `to` or in between.
pub spec fn History.is_spanned_by(self, from: Moment, to: Moment) -> Bool {
  every reading in @readings {
    if @is_since_adjustment(reading.at) { from <= reading.at <= to }
  }
}

// How sharp a pipe was of its target, at the temperature that it then had.
pub data Point { at: Moment, off: Cents }

pub fn point(target: Target, reading: Reading) -> Point {
  Point { at: reading.at, off: reading.pitch - target.at(reading.celsius) }
}

// The readings since the last adjustment, oldest first. One at the very moment of the adjustment
// could be from either side of it, so it's left out. Of several at one moment, the last posted
// counts.
fn History.current_readings(self) -> List<Reading> {
  claim every reading in result { @readings.has(reading) and @is_since_adjustment(reading.at) }
  claim every reading in @readings {
    if @is_since_adjustment(reading.at) {
      result.size > 0 and result[0].at <= reading.at <= result[result.size - 1].at
    }
  }

  adjusted = @adjustments.max()
  fresh = @readings.filter(reading => adjusted is none or adjusted is some(at) and at < reading.at)

  var kept = List<Reading>()
  sorted = fresh.sorted_by(each => each.at)
  for done, reading in sorted {
    invariant every each in kept { sorted.has(each) }
    invariant (kept.size > 0) == (done > 0)
    invariant if done > 0 {
      kept[0].at == sorted[0].at and kept[kept.size - 1].at == sorted[done - 1].at
    }

    if kept.last() is some(last) and last.at == reading.at { _ = kept.pop() }
    kept.push(reading)
  }

  kept
}

// A pipe's points since it was last adjusted, oldest first. Drift is only measured inside a Run.
pub type Run { points: List<Point>, pub readonly times_adjusted: Size }

// Whether the points are all the pipe's own, and cover the time since it was last adjusted.
pub spec fn Run.is_of(self, history: History) -> Bool {
  (every point in @points { history.has_point(point) })
    and if @points.size == 0 {
      every reading in history.readings { not history.is_since_adjustment(reading.at) }
    } else {
      history.is_spanned_by(@points[0].at, @points[@points.size - 1].at)
    }
}

pub fn History.run(self) -> Run {
  claim result.is_of(self)

  points = @current_readings().map(reading => point(@target, reading))
  Run { points, times_adjusted: @adjustments.size }
}

pub fn Run.latest(self) -> Point? { @points.last() }

pub data Drift { from: Moment, to: Moment, cents: Cents }

fn between(first: Point, last: Point) -> Drift? {
  if first.at >= last.at { return none }
  Drift { from: first.at, to: last.at, cents: last.off - first.off }
}

// From the first reading to the latest, so it's none until there are two.
pub fn Run.drift(self) -> Drift? { between(try @points.first(), try @points.last()) }

// The earlier point wins a tie.
fn Run.nearest(self, at: Moment) -> Point? {
  next = @points.partition_point(point => point.at < at)
  before = @points.get(next - 1) else return @points.get(next)
  after = @points.get(next) else return before
  if at - before.at <= after.at - at { before } else { after }
}

// The drift between the readings that are nearest to these times. It takes a while to read a rank,
// so its pipes' times may not match exactly.
pub fn Run.drift_near(self, from: Moment, to: Moment) -> Drift? {
  between(try @nearest(from), try @nearest(to))
}
