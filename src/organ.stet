// What an organ is made of, and the pitch that each of its pipes should have. A voicer sends this
// description, and it's stored and shown as it came.
import json { Json }
import ./pitch { Celsius, Cents, GivenCents, Hertz, Note, Response }

pub type Name = Text where 1 <= it.size <= 200

pub const max_ranks = 1_000
pub const max_pipes_in_rank = 128

// A rank's pipes are numbered from 1, which is the lowest, and are a semitone apart.
pub type PipeNumber = Int where 1 <= it <= max_pipes_in_rank

pub type Tolerance = GivenCents where it > 0
pub type Temperament = List<GivenCents> where it.size == 12, "must have 12 numbers, from C to B"

pub data Tuning {
  a4_hz: Hertz,
  celsius: Celsius,  // The temperature at which the organ stands at that pitch.

  // How far each note is from equal temperament.
  temperament: Temperament = [0, 0, 0, 0, 0, 0, 0, 0, 0, 0, 0, 0],
}

pub type Harmonic = Int where 1 <= it <= 64

pub data Rank {
  pipes: PipeNumber,
  lowest_note: Note,

  // A mutation is tuned pure to a harmonic of its note, and not to the temperament. A twelfth
  // sounds the 3rd, and a tierce the 5th.
  harmonic: Harmonic = 1,
  cents_per_degree: Response,
  offset_cents: GivenCents = 0,  // How sharp the rank is meant to be, as a celeste is.
}

pub type Ranks = Map<Name, Rank> where 1 <= it.size <= max_ranks

// A keyboard's keys are numbered from 1, which is the lowest.
pub type KeyNumber = Int where 1 <= it <= 128

// A run of keys that sound a run of one rank's pipes. Any number of draws may share a pipe.
pub data Draw {
  rank: Name,
  first_key: KeyNumber = 1,
  last_key: KeyNumber,
  first_pipe: PipeNumber = 1,
}

pub fn Draw.pipe_for(self, key: KeyNumber) -> Int { @first_pipe + key - @first_key }

// A stop is any control that lets keys sound pipes.
pub type Stop = List<Draw> where 1 <= it.size <= 64
pub type Stops = Map<Name, Stop> where it.size <= 2_000

pub data Organ {
  name: Name,
  tuning: Tuning,
  tolerance_cents: Tolerance = 3,
  ranks: Ranks,
  stops: Stops = Map(),
}

pub Organ is Json

pub fn Organ.has_pipe(self, rank: Str, number: PipeNumber) -> Bool {
  @ranks.get(rank) is some(found) and number <= found.pipes
}

pub fn Organ.tolerance(self) -> Cents {
  claim result.units == @tolerance_cents.units * 100

  pitch.exact(@tolerance_cents)
}

// Whether each of the draw's keys has a pipe to sound.
pub fn Organ.can_sound(self, draw: Draw) -> Bool {
  rank = @ranks.get(draw.rank) else return false
  draw.first_key <= draw.last_key and draw.pipe_for(draw.last_key) <= rank.pipes
}

pub fn Rank.note(self, number: PipeNumber) -> Note { Note { midi: @lowest_note.midi + number - 1 } }

// For the claims, whether each pipe that the rank keeps has the note that it had, if it's resized.
pub spec fn Organ.keeps_notes(self, amended: Organ, name: Name) -> Bool {
  was = @ranks.get(name) else return true
  now = amended.ranks.get(name) else return true
  was.pipes == now.pipes or every i in 0..min(was.pipes, now.pipes) {
    was.lowest_note.midi + i == now.lowest_note.midi + i
  }
}

// The first of these ranks to which the amendment gives both another size and another lowest note.
// Its pipes' numbers would pass to other pipes, where a new lowest note alone only corrects a slip.
pub fn Organ.renumbered_rank(self, amended: Organ, names: [Name]) -> Name? {
  claim (result is none) == every name in names { @keeps_notes(amended, name) }
  claim if result is some(name) { names.has(name) and not @keeps_notes(amended, name) }

  names.first_where(name => {
    @ranks.get(name) is some(was)
      and amended.ranks.get(name) is some(now)
      and was.pipes != now.pipes
      and was.lowest_note != now.lowest_note
  })
}

fn Tuning.tempering(self, note: Note) -> Cents { pitch.exact(@temperament[note.degree()]) }

// The temperament is moved as a whole so that A4 is at `a4_hz`, whichever note its table is from.
fn Tuning.pitch(self, note: Note) -> Cents {
  semitones = Cents.units((note.midi - pitch.a4.midi) * 100 * 100_000)
  tempering = @tempering(note) - @tempering(pitch.a4)
  pitch.of_hertz(@a4_hz) + semitones + tempering
}

// What one pipe should sound.
pub data Target {
  scheme: Cents,  // Its pitch in the organ's tuning scheme, at `celsius`.
  celsius: Celsius,
  offset: Cents,
  response: Response,
}

// Whether this is the target for that pipe of the rank, as README.md describes it.
pub spec fn Target.is_for(self, tuning: Tuning, rank: Rank, number: Int) -> Bool {
  if not (pitch.of_hertz(tuning.a4_hz) returns _ and pitch.interval(F64(rank.harmonic)) returns _) {
    return false
  }

  midi = rank.lowest_note.midi + number - 1

  // A is the tenth note.
  tempering = tuning.temperament[midi.floor_mod(12)].units - tuning.temperament[9].units
  from_a4 = (midi - 69) * 10_000_000 + tempering * 100 + pitch.interval(F64(rank.harmonic)).units
  @scheme.units == pitch.of_hertz(tuning.a4_hz).units + from_a4
    and @celsius == tuning.celsius
    and @offset.units == rank.offset_cents.units * 100
    and @response == rank.cents_per_degree
}

pub fn Tuning.target(self, rank: Rank, number: PipeNumber) -> Target {
  claim result.is_for(self, rank, number)

  Target {
    scheme: @pitch(rank.note(number)) + pitch.interval(F64(rank.harmonic)),
    celsius: @celsius,
    offset: pitch.exact(rank.offset_cents),
    response: rank.cents_per_degree,
  }
}

// The pitch to tune the pipe to when it's at this temperature.
pub fn Target.at(self, celsius: Celsius) -> Cents {
  claim result.units - @scheme.units - @offset.units == @response.units * (celsius - @celsius).units

  @scheme + @offset + pitch.warming(@response, @celsius, celsius)
}
