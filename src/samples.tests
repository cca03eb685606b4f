// A small organ that the tests share.
import json
import ./organ { Organ }

pub const organ_json = `
  {
    "name": "St Anne's",
    "tuning": {"a4_hz": 440, "celsius": 16, "temperament": [0, 0, 0, 0, 0, 0, 0, 0, 0, 0, 0, 0]},
    "ranks": {
      "Principal": {"pipes": 5, "lowest_note": "A4", "cents_per_degree": 3},
      "Celeste": {"pipes": 5, "lowest_note": "A4", "cents_per_degree": 3, "offset_cents": 12},
      "Flute": {"pipes": 17, "lowest_note": "A3", "cents_per_degree": 3},
      "Twelfth": {"pipes": 5, "lowest_note": "A4", "harmonic": 3, "cents_per_degree": 3},
      "Oboe": {"pipes": 5, "lowest_note": "A4", "cents_per_degree": 0.5}
    },
    "stops": {
      "Flute 8": [{"rank": "Flute", "last_key": 17}],
      "Flute 4": [
        {"rank": "Flute", "last_key": 5, "first_pipe": 13},
        {"rank": "Flute", "first_key": 13, "last_key": 17, "first_pipe": 13}
      ],
      "Mixture II": [{"rank": "Principal", "last_key": 5}, {"rank": "Twelfth", "last_key": 5}]
    }
  }
  `

pub fn organ() -> Organ {
  json.try_decode<Organ>(organ_json) else panic("the sample is an organ")
}
