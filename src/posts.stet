// What a voicer posts as readings or as an adjustment, and the entry that each makes.
import format { Flat }
import json { Json }
import ./address { Address, Mistake, Pipe }
import ./entry { Entry, Measurement, Remark }
import ./organ { Organ }
import ./pitch { Celsius, Hertz }
import ./sent_address { SentAddress }

// A reading has its own `celsius` if its pipe wasn't as warm as the rest, as in a swell box.
pub data NewReading { address: Flat<Address>, hz: Hertz, celsius: Celsius? = none }
pub type SomeReadings = List<NewReading> where not it.is_empty(), "can't be empty"

pub data NewReadings is Json {
  at: Moment,
  celsius: Celsius,
  remark: Remark = "",
  readings: SomeReadings,
}

// Whether the entry has the last of these readings that leads to the pipe, or none if none does.
spec fn has_last_reading(
  entry: Entry,
  pipe: Pipe,
  organ: Organ,
  readings: [NewReading],
  celsius: Celsius,
) -> Bool {
  last = readings.find_last_where(reading => reading.address.value.leads_to(organ, pipe))
    else return entry.reading_of(pipe) is none

  entry.reading_of(pipe) is some(kept)
    and identical(kept.hz, readings[last].hz)
    and kept.celsius == (readings[last].celsius else celsius)
}

pub fn NewReadings.entry(self, organ: Organ) -> Entry {
  claim if fails {
    any reading in @readings { address.only_pipe_at(organ, reading.address.value) fails _ }
  }

  claim if succeeds { result.at == @at and result.adjusted.is_empty() }
  claim if succeeds {
    every pipe: Pipe { has_last_reading(result, pipe, organ, @readings, @celsius) }
  }

  var entry = Entry { at: @at, remark: @remark }
  for index, reading in @readings {
    pipe = address.only_pipe_at(organ, reading.address.value) catch mistake {
      fail mistake.error("readings[{index}]")
    }

    entry.add_reading(pipe, Measurement { hz: reading.hz, celsius: reading.celsius else @celsius })
  }

  entry
}

pub type SomeAddresses = List<SentAddress> where not it.is_empty(), "can't be empty"

pub data NewAdjustment is Json {
  at: Moment,
  remark: Remark = "",
  repair: Bool = false,
  pipes: SomeAddresses,
}

// Where an address leads.
type Reach = one_rank | several_ranks | nowhere(Mistake)

spec fn Reach.is_of(self, given: Address, organ: Organ) -> Bool {
  match self {
    :one_rank => not given.leads_to_several_ranks(organ)
    :several_ranks => given.leads_to_several_ranks(organ)
    :nowhere(_) => address.pipes_at(organ, given) fails _
  }
}

// Adds the pipes at this address to those that the entry adjusts.
fn adjust_pipes_at(edit entry: Entry, organ: Organ, given: Address) -> Reach {
  claim result.is_of(given, organ)
  claim identical(entry, Entry { ..old entry, adjusted: entry.adjusted })
  claim if result is not :nowhere(_) {
    every pipe: Pipe {
      entry.adjusts(pipe) == ((old entry).adjusts(pipe) or given.leads_to(organ, pipe))
    }
  }

  pipes = address.pipes_at(organ, given) catch mistake { return :nowhere(mistake) }
  for done, pipe in pipes {
    invariant every other: Pipe {
      entry.adjusts(other) == ((old entry).adjusts(other) or pipes[..done].has(other))
    }

    entry.add_adjusted(pipe)
  }

  if pipes.any(pipe => pipe.rank != pipes[0].rank) { :several_ranks } else { :one_rank }
}

pub fn NewAdjustment.entry(self, organ: Organ) -> Entry {
  claim if fails {
    any sent in @pipes {
      sent.has_null_number()
        or sent.has_null_for_ranks(organ)
        or address.pipes_at(organ, sent.without_nulls()) fails _
    }
  }

  // A null never stands for a whole rank or stop.
  claim if succeeds {
    every sent in @pipes {
      given = sent.without_nulls()
      if given.pipe is none and given.key is none {
        if given.stop is none { sent.pipe is none } else { sent.key is none }
      }
    }
  }

  // Nor does it stand for several ranks.
  claim if succeeds {
    every sent in @pipes { not sent.has_null_for_ranks(organ) }
  }

  claim if succeeds {
    result.at == @at and result.is_repair == @repair and result.readings.is_empty()
  }

  claim if succeeds {
    every pipe: Pipe {
      result.adjusts(pipe) == any sent in @pipes { sent.without_nulls().leads_to(organ, pipe) }
    }
  }

  // One address can lead to thousands of pipes, so repeating it mustn't repeat the work.
  claim before address.pipes_at(_, given) { address.pipes_at(_, given) never called }

  var entry = Entry { at: @at, remark: @remark, is_repair: @repair }
  var reaches = Map<Address, Reach>()
  for index, sent in @pipes {
    invariant every pipe: Pipe {
      entry.adjusts(pipe)
        == any earlier in @pipes[..index] { earlier.without_nulls().leads_to(organ, pipe) }
    }

    invariant every each: Address {
      reaches.has(each) == any earlier in @pipes[..index] { earlier.without_nulls() == each }
    }

    invariant every each: Address { reaches.has(each) or address.pipes_at(_, each) never called }
    invariant every each: Address {
      if reaches.get(each) is some(known) { known is not :nowhere(_) and known.is_of(each, organ) }
    }

    given = sent.without_nulls()
    reach = reaches.get_or_insert_by(given, () => adjust_pipes_at(edit entry, organ, given))
    if sent.stray_null(leads_to_several_ranks: reach is :several_ranks) is some(stray) {
      fail stray.error("pipes[{index}]")
    }

    if reach is :nowhere(mistake) { fail mistake.error("pipes[{index}]") }
  }

  entry
}
