import ./samples

fn target_hertz(organ: Organ, rank: Str, number: PipeNumber, celsius: Celsius) -> Text {
  pitch.to_hertz(organ.tuning.target(organ.ranks[rank], number).at(celsius)).to_fixed(2)
}

test "in equal temperament, the targets are the usual frequencies" {
  expect target_hertz(samples.organ(), "Principal", 1, 16) == "440.00"
  expect target_hertz(samples.organ(), "Principal", 4, 16) == "523.25"
  expect target_hertz(samples.organ(), "Flute", 13, 16) == "440.00"
}

test "flues rise as they warm, and reeds hardly do" {
  expect target_hertz(samples.organ(), "Principal", 1, 26) == "447.69"
  expect target_hertz(samples.organ(), "Oboe", 1, 26) == "441.27"
}

test "a celeste's target is sharp at any temperature" {
  expect target_hertz(samples.organ(), "Celeste", 1, 16) == "443.06"
  expect target_hertz(samples.organ(), "Celeste", 1, 12) == "440.00"
}

test "a twelfth is pure, where a tempered one would be at 1318.51" {
  expect target_hertz(samples.organ(), "Twelfth", 1, 16) == "1320.00"
}

test "a temperament whose table starts from C still has A at the organ's pitch" {
  meantone: Temperament = [
    0, -23.951, -6.843, 10.265, -13.686, 3.422, -20.529, -3.422, -27.373, -10.265, 6.843, -17.108,
  ]
  organ = Organ {
    ..samples.organ(),
    tuning: Tuning { a4_hz: 415.0, celsius: 16, temperament: meantone },
  }

  expect target_hertz(organ, "Principal", 1, 16) == "415.00"
  expect target_hertz(organ, "Principal", 5, 16) == "518.75"  // C# is a pure third above.
}
