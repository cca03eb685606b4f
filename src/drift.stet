// How far one pipe has moved since it was last adjusted, once temperature is taken out.
import ./organ { Target }
import ./pitch { Celsius, Cents, Pitch }

pub data Reading { at: Moment, pitch: Pitch, celsius: Celsius }

// All that's known of one pipe. The lists are in the order of posting, which may not be that of
// time.
pub data History { target: Target, readings: List<Reading> = [], adjustments: List<Moment> = [] }

// How sharp a pipe was of its target, at the temperature that it then had.
pub data Point { at: Moment, off: Cents }

pub fn point(target: Target, reading: Reading) -> Point {
  Point { at: reading.at, off: reading.pitch - target.at(reading.celsius) }
}

// The readings since the last adjustment, oldest first. One at the very moment of the adjustment
// could be from either side of it, so it's left out. Of several at one moment, the last posted
// counts.
fn History.current_readings(self) -> List<Reading> {
  adjusted = @adjustments.max()
  fresh = @readings.filter(reading => adjusted is none or adjusted is some(at) and at < reading.at)

  var kept = List<Reading>()
  for reading in fresh.sorted_by(each => each.at) {
    if kept.last() is some(last) and last.at == reading.at { _ = kept.pop() }
    kept.push(reading)
  }

  kept
}

// A pipe's points since it was last adjusted, oldest first. Drift is only measured inside a Run.
pub type Run { points: List<Point>, pub readonly times_adjusted: Size }

pub fn History.run(self) -> Run {
  points = @current_readings().map(reading => point(@target, reading))
  Run { points, times_adjusted: @adjustments.size }
}

pub fn Run.latest(self) -> Point? { @points.last() }

pub data Drift { from: Moment, to: Moment, cents: Cents }

fn between(first: Point, last: Point) -> Drift? {
  if first.at >= last.at { return none }
  Drift { from: first.at, to: last.at, cents: last.off - first.off }
}

// From the first reading to the latest, so it's none until there are two.
pub fn Run.drift(self) -> Drift? { between(try @points.first(), try @points.last()) }

// The earlier point wins a tie.
fn Run.nearest(self, at: Moment) -> Point? {
  next = @points.partition_point(point => point.at < at)
  before = @points.get(next - 1) else return @points.get(next)
  after = @points.get(next) else return before
  if at - before.at <= after.at - at { before } else { after }
}

// The drift between the readings that are nearest to these times. It takes a while to read a rank,
// so its pipes' times may not match exactly.
pub fn Run.drift_near(self, from: Moment, to: Moment) -> Drift? {
  between(try @nearest(from), try @nearest(to))
}
