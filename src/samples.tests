// A small organ that the tests share.
import json
import ./organ { Organ }

pub const organ_json = `
  {
    "name": "St Anne's",
    "ranks": {
      "Principal": {"pipes": 5},
      "Celeste": {"pipes": 5},
      "Flute": {"pipes": 17},
      "Twelfth": {"pipes": 5},
      "Oboe": {"pipes": 5}
    }
  }
  `

pub fn organ() -> Organ {
  json.try_decode<Organ>(organ_json) else panic("the sample is an organ")
}
