import ./samples { flue, on, pipe }

// Each reading is a day, a pitch and a temperature.
fn drift_of(readings: [(Int, Pitch, Celsius)], adjusted: [Int] = []) -> Cents? {
  history = History {
    target: flue,
    readings: readings.map(((day, pitch, celsius)) => Reading { at: on(day), pitch, celsius }),
    adjustments: adjusted.map(day => on(day)),
  }

  history.track().run.drift()?.cents
}

test "drift needs two readings" {
  expect drift_of([]) is none and drift_of([(1, 9, 16)]) is none
  expect drift_of([(1, 0, 16), (1, 9, 16)]) is none
}

test "only what temperature doesn't explain is drift" {
  expect drift_of([(1, 0, 16), (2, 30, 26)]) == 0
  expect drift_of([(1, 0, 16), (2, 34, 26)]) == 4
  expect drift_of([(1, 0, 16), (2, 0, 26)]) == -30
}

test "an adjustment starts the measuring again" {
  readings: List<(Int, Pitch, Celsius)> = [(1, 20, 16), (3, 0, 16), (5, 1, 16)]
  expect drift_of(readings) == -19
  expect drift_of(readings, adjusted: [2]) == 1
  expect drift_of(readings, adjusted: [4, 2]) is none
  expect drift_of(readings, adjusted: [9]) is none
}

test "a reading at the moment of an adjustment is on neither side of it" {
  expect drift_of([(1, 20, 16), (2, 0, 16), (3, 1, 16)], adjusted: [1]) == 1
}

test "readings count by their time, and the last posted wins a tie" {
  expect drift_of([(3, 5, 16), (1, 0, 16), (2, 50, 16)]) == 5
  expect drift_of([(1, 50, 16), (2, 50, 16), (1, 0, 16), (2, 2, 16)]) == 2
}

test "a celeste at its offset is on target" {
  celeste = Target { ..flue, offset: 12 }
  expect point(celeste, Reading { at: on(1), pitch: 42, celsius: 26 }).off == 0
  expect point(celeste, Reading { at: on(1), pitch: 30, celsius: 26 }).off == -12
}

test "a move is between the nearest readings, and the earlier wins a tie" {
  track = pipe([0, 1, 10, 100]).track()
  expect track.move_near(on(15), on(35)) == 10
  expect track.move_near(on(16), on(36)) == 99
  expect track.move_near(on(1), on(99)) == 100 and track.move_near(on(50), on(99)) == 0
  expect pipe([]).track().move_near(on(1), on(99)) is none
}

test "a move leaves out each step with an adjustment in it, and keeps the rest" {
  history = History { ..pipe([0, 4, 50, 51, 90, -20, -18]), adjustments: [on(50), on(25), on(26)] }
  expect history.track().move_near(on(10), on(70)) == 7
}
