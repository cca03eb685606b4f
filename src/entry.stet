// One entry in an organ's logbook, as it's stored. It has either readings or an adjustment.
import ./address { Pipe }
import ./organ { Name, Organ, PipeNumber }
import ./pitch { Celsius, Hertz }

pub type Remark = Text where it.size <= 2_000

// It's kept as it was measured, so that correcting a rank's response corrects its history too.
pub data Measurement { hz: Hertz, celsius: Celsius }

pub data Entry {
  at: Moment,
  remark: Remark,
  readings: Map<Name, Map<PipeNumber, Measurement>> = Map(),  // by rank and pipe
  adjusted: Map<Name, Set<PipeNumber>> = Map(),
  is_repair: Bool = false,  // Whether the adjusted pipes were mended too.
}

// If the entry already has a reading of this pipe, as through another stop, this one replaces it.
pub fn Entry.add_reading(edit self, pipe: Pipe, measurement: Measurement) {
  claim @reading_of(pipe) is some(kept) and identical(kept, measurement)
  claim every other: Pipe {
    other == pipe or identical(@reading_of(other), (old self).reading_of(other))
  }

  @readings.get_or_insert(pipe.rank, Map()).put(pipe.number, measurement)
}

pub fn Entry.add_adjusted(edit self, pipe: Pipe) {
  claim every other: Pipe {
    @adjusts(other) == (other == pipe or (old self).adjusts(other))
  }

  _ = @adjusted.get_or_insert(pipe.rank, Set()).add(pipe.number)
}

pub fn Entry.reading_of(self, pipe: Pipe) -> Measurement? {
  @readings.get(pipe.rank)?.get(pipe.number)
}

pub fn Entry.adjusts(self, pipe: Pipe) -> Bool {
  @adjusted.get(pipe.rank) is some(numbers) and numbers.has(pipe.number)
}

// For the claims, whether one of the entries reads the pipe at the moment that the other adjusts
// it.
pub spec fn Entry.clashes_with(self, other: Entry, pipe: Pipe) -> Bool {
  @at == other.at
    and ((@reading_of(pipe) is not none and other.adjusts(pipe))
      or (@adjusts(pipe) and other.reading_of(pipe) is not none))
}

// Finds such a pipe. It goes through the pipes of `stored`, so that however large this entry is,
// the quota of records limits the work for a whole logbook.
pub fn Entry.clash(self, stored: Entry) -> Pipe? {
  claim if result is some(pipe) { @clashes_with(stored, pipe) }
  claim if result is none {
    every pipe: Pipe { not @clashes_with(stored, pipe) }
  }

  if @at != stored.at { return none }

  for rank, measurements in stored.readings {
    invariant every pipe: Pipe {
      _rest.has(pipe.rank) or not (@adjusts(pipe) and stored.reading_of(pipe) is not none)
    }

    numbers = @adjusted.get(rank) else continue
    for number, _ in measurements {
      if numbers.has(number) { return Pipe { rank, number } }
    }
  }

  for rank, numbers in stored.adjusted {
    invariant every pipe: Pipe {
      _rest.has(pipe.rank) or not (stored.adjusts(pipe) and @reading_of(pipe) is not none)
    }

    measurements = @readings.get(rank) else continue
    for number in numbers {
      if measurements.has(number) { return Pipe { rank, number } }
    }
  }

  none
}

// A reply only has the field `repair` if it's true.
pub fn Entry.shown_repair(self) -> Bool? {
  if @is_repair { true } else { none }
}

pub fn Entry.pipes_adjusted(self) -> Size { @adjusted.map((_, pipes) => pipes.size).sum() }

pub fn Entry.pipes_read(self) -> Size { @readings.map((_, pipes) => pipes.size).sum() }

// The ranks that the entry is about.
pub fn Entry.ranks(self) -> List<Name> {
  claim every pipe: Pipe {
    if @adjusts(pipe) or @reading_of(pipe) is not none { result.has(pipe.rank) }
  }

  @readings.keys() + @adjusted.keys()
}

// Whether the organ has every pipe that the entry is about.
pub fn Entry.fits(self, organ: Organ) -> Bool {
  claim result == every name: Name {
    every number: PipeNumber {
      pipe = Pipe { rank: name, number }
      if @adjusts(pipe) or @reading_of(pipe) is not none {
        organ.ranks.get(name) is some(rank) and number <= rank.pipes
      }
    }
  }

  @readings.all((rank, pipes) => pipes.all((number, _) => organ.has_pipe(rank, number)))
    and @adjusted.all((rank, pipes) => pipes.all(number => organ.has_pipe(rank, number)))
}
