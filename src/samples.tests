// The small organ, and the pipes, that the tests share.
import json
import ./drift { History, Reading }
import ./findings { RankFindings }
import ./organ { Organ, Target }
import ./pitch { Pitch }

pub const organ_json = `
  {
    "name": "St Anne's",
    "tuning": {"a4_hz": 440, "celsius": 16, "temperament": [0, 0, 0, 0, 0, 0, 0, 0, 0, 0, 0, 0]},
    "ranks": {
      "Principal": {"pipes": 5, "lowest_note": "A4", "cents_per_degree": 3},
      "Celeste": {"pipes": 5, "lowest_note": "A4", "cents_per_degree": 3, "offset_cents": 12},
      "Flute": {"pipes": 17, "lowest_note": "A3", "cents_per_degree": 3},
      "Twelfth": {"pipes": 5, "lowest_note": "A4", "harmonic": 3, "cents_per_degree": 3},
      "Oboe": {"pipes": 5, "lowest_note": "A4", "cents_per_degree": 0.5}
    },
    "stops": {
      "Flute 8": [{"rank": "Flute", "last_key": 17}],
      "Flute 4": [
        {"rank": "Flute", "last_key": 5, "first_pipe": 13},
        {"rank": "Flute", "first_key": 13, "last_key": 17, "first_pipe": 13}
      ],
      "Mixture II": [{"rank": "Principal", "last_key": 5}, {"rank": "Twelfth", "last_key": 5}]
    }
  }
  `

pub fn organ() -> Organ {
  json.try_decode<Organ>(organ_json) else panic("the sample is an organ")
}

// For drawn logbooks, a temperature in °C, and how many cents a pipe is from its target.
pub type Warmth = Int where -5 <= it <= 35
pub type Mistuning = Int where -9 <= it <= 9

pub const flue = Target { scheme: 0, celsius: 16, offset: 0, response: 3 }

pub fn on(day: Int) -> Moment { Moment.epoch() + 24h * day }

pub fn day_of(at: Moment) -> Int { (at - Moment.epoch()) / 24h }

// A pipe that was read on days 10, 20, 30 and so on, at an even temperature.
pub fn pipe(pitches: [Pitch]) -> History {
  readings = List.filled_by(pitches.size, i => {
    Reading { at: on(10 * (i + 1)), pitch: pitches[i], celsius: 16 }
  })

  History { target: flue, readings }
}

// A rank whose pipes have moved by these amounts, with a tolerance of 3 cents.
pub fn rank_after(moves: [Pitch]) -> RankFindings {
  pipes = moves.map(move => pipe([0, move]))
  RankFindings { name: "Flute", findings: findings.assess_rank(pipes, 3) }
}
