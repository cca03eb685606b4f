// Visits at which every pipe of the sample organ is read.
import server/scenarios { TestClient }
import ../samples
import ./calendar { autumn_2025, spring_2026 }
import ./helpers { TestOrgan, numbers, register }

// `error` gives how many cents a pipe is from its target, by its rank and number.
pub fn survey(organ: TestOrgan, at: Moment, celsius: Int, error: fn(Str, Int) -> F64) {
  var readings = List<Text>()
  for name, rank in samples.organ().ranks {
    errors = numbers(1, rank.pipes).map(pipe => error(name, pipe))
    readings.append(organ.readings(errors, rank: name, celsius: celsius))
  }

  expect organ.post_readings(at, readings, celsius).int_at("pipes_read") == 37
}

// The Oboe has sunk as a whole, and a pipe of the Flute and one of the Celeste have wandered.
pub fn winter_error(rank: Str, pipe: Int) -> F64 {
  match (rank, pipe) {
    ("Oboe", _) => -7.0
    ("Flute", 13) => 10.0
    ("Celeste", 1) => -5.0
    else => 0.5
  }
}

pub fn register_after_winter(voicer: TestClient) -> TestOrgan {
  organ = register(voicer, samples.organ_json)
  survey(organ, autumn_2025, 18, (_, _) => 0.0)
  survey(organ, spring_2026, 9, winter_error)
  organ
}
