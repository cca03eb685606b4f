expect of_hertz(440.0) == 0 and of_hertz(880.0) == 1200 and of_hertz(110.0) == -2400
expect interval(1.5) == 701.955
expect warming(3, 16, 20.5) == 13.5 and warming(2.975, 16, 15.99) == -0.02975

test "a frequency survives being turned into cents" (hertz: Hertz) {
  expect (to_hertz(of_hertz(hertz)) / hertz - 1.0).abs() < 0.000_000_01
}

test "notes are read with sharps or flats" {
  expect Note.read("A4") == a4 and Note.read("C-1") == Note { midi: 0 }
  expect Note.read("Bb1") == Note { midi: 34 } and Note.read("A#1") == Note { midi: 34 }
  expect Note.read(each("", "C", "H2", "c2", "C10", "C 2")) is none
}

test "each note that can be written reads back" {
  for midi in 0..written_notes { expect Note.read("{Note { midi }}") == Note { midi } }
}
