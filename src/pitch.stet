// Pitches, notes and temperatures. A frequency is turned into cents once, here, and all the
// arithmetic after that is exact.

// A cent is a hundredth of an equal semitone. Five places hold any Response times any Celsius.
pub type Cents = Decimal(5)

// Cents as a voicer gives them.
pub type GivenCents = Decimal(3) where -100 <= it <= 100

pub fn exact(given: GivenCents) -> Cents { Cents.units(given.units * 100) }

pub type Hertz = F64 where 1.0 <= it <= 50_000.0
pub type Celsius = Decimal(2) where -50 <= it <= 70

// How many cents a pipe rises for each degree that it warms. Flue pipes rise about 3.
pub type Response = Decimal(3) where -20 <= it <= 20

// Cents above 440 Hz. The range has room for any Hertz.
pub type Pitch = Cents where -20_000 <= it <= 20_000

// The interval between two frequencies, which are in the given ratio.
pub fn interval(ratio: F64) -> Pitch {
  units = (ratio.log2() * 120_000_000.0).round().to_int() else panic("the ratio isn't positive")
  Cents.units(units)
}

pub fn of_hertz(hertz: Hertz) -> Pitch { interval(hertz / 440.0) }

pub fn to_hertz(pitch: Cents) -> F64 { 440.0 * (F64(pitch.units) / 120_000_000.0).exp2() }

// Rounded for a reply.
pub type ShownHertz = Decimal(4)
pub type ShownCents = Decimal(2)

pub fn shown_cents(cents: Cents) -> ShownCents {
  ShownCents.from_decimal(cents, :half_even) else panic("fewer places always fit")
}

pub fn shown_hertz(pitch: Cents) -> ShownHertz {
  ShownHertz.from_float(to_hertz(pitch), :half_even) else panic("no pipe is that high")
}

// How far a pipe's pitch moves when its temperature goes from `from` to `to`.
pub fn warming(response: Response, from: Celsius, to: Celsius) -> Cents {
  Cents.units(response.units * (to.units - from.units))
}

type MidiNumber = Int where 0 <= it < 300

// A note in scientific notation, in which middle C is C4, and the bottom of an 8' rank is C2.
pub data Note { midi: MidiNumber }

pub const a4 = Note { midi: 69 }

// The notes that can be written are C-1, at the bottom of a 64' rank, to B9.
const written_notes = 132
const with_sharps: [Str; 12] = ["C", "C#", "D", "D#", "E", "F", "F#", "G", "G#", "A", "A#", "B"]
const with_flats: [Str; 12] = ["C", "Db", "D", "Eb", "E", "F", "Gb", "G", "Ab", "A", "Bb", "B"]

// The note's place in its octave, where C is 0 and B is 11.
pub fn Note.degree(self) -> Int { @midi % 12 }

fn Note.spelled(self, letters: [Str; 12]) -> Text { "{letters[@degree()]}{@midi / 12 - 1}" }

pub Note is Shown {
  fn text(self) -> Text { @spelled(with_sharps) }
}

pub Note is FromText {
  misfit = "must be a note from C-1 to B9, such as C2, F#3 or Bb1"

  fn read(text: Str) -> Note? {
    for midi in 0..written_notes {
      note = Note { midi }
      if note.spelled(with_sharps) == text or note.spelled(with_flats) == text { return note }
    }

    none
  }
}
