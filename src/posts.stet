// What a voicer posts as readings or as an adjustment, and the entry that each makes.
import format { Flat }
import json { Json }
import ./address { Address, Mistake, Pipe, SentAddress }
import ./entry { Entry, Measurement, Remark }
import ./organ { Organ }
import ./pitch { Celsius, Hertz }

// A reading has its own `celsius` if its pipe wasn't as warm as the rest, as in a swell box.
pub data NewReading { address: Flat<Address>, hz: Hertz, celsius: Celsius? = none }
pub type SomeReadings = List<NewReading> where not it.is_empty(), "can't be empty"

pub data NewReadings is Json {
  at: Moment,
  celsius: Celsius,
  remark: Remark = "",
  readings: SomeReadings,
}

// Whether the entry has the last of these readings that leads to the pipe, or none if none does.
spec fn has_last_reading(
  entry: Entry,
  pipe: Pipe,
  organ: Organ,
  readings: [NewReading],
  celsius: Celsius,
) -> Bool {
  last = readings.find_last_where(reading => reading.address.value.leads_to(organ, pipe))
    else return entry.reading_of(pipe) is none

  entry.reading_of(pipe) is some(kept)
    and identical(kept.hz, readings[last].hz)
    and kept.celsius == (readings[last].celsius else celsius)
}

pub fn NewReadings.entry(self, organ: Organ) -> Entry {
  claim if fails {
    any reading in @readings { address.only_pipe_at(organ, reading.address.value) fails _ }
  }

  claim if succeeds { result.at == @at and result.adjusted.is_empty() }
  claim if succeeds {
    every pipe: Pipe { has_last_reading(result, pipe, organ, @readings, @celsius) }
  }

  var entry = Entry { at: @at, remark: @remark }
  for index, reading in @readings {
    pipe = address.only_pipe_at(organ, reading.address.value) catch mistake {
      fail mistake.error("readings[{index}]")
    }

    entry.add_reading(pipe, Measurement { hz: reading.hz, celsius: reading.celsius else @celsius })
  }

  entry
}

pub type SomeAddresses = List<SentAddress> where not it.is_empty(), "can't be empty"

pub data NewAdjustment is Json {
  at: Moment,
  remark: Remark = "",
  repair: Bool = false,
  pipes: SomeAddresses,
}

pub fn NewAdjustment.entry(self, organ: Organ) -> Entry {
  claim if fails {
    any sent in @pipes {
      sent.null_number() is not none
        or address.pipes_at(organ, sent.without_nulls()) fails _
        or (sent.rank is some(none) and sent.without_nulls().leads_to_several_ranks(organ))
    }
  }

  // A null never stands for a whole rank or stop.
  claim if succeeds {
    every sent in @pipes {
      given = sent.without_nulls()
      if given.pipe is none and given.key is none {
        if given.stop is none { sent.pipe is none } else { sent.key is none }
      }
    }
  }

  // Nor does it stand for several ranks.
  claim if succeeds {
    every sent in @pipes {
      not (sent.rank is some(none) and sent.without_nulls().leads_to_several_ranks(organ))
    }
  }

  claim if succeeds {
    result.at == @at and result.is_repair == @repair and result.readings.is_empty()
  }

  claim if succeeds {
    every pipe: Pipe {
      result.adjusts(pipe) == any sent in @pipes { sent.without_nulls().leads_to(organ, pipe) }
    }
  }

  // One address can lead to thousands of pipes, so repeating it mustn't repeat the work.
  claim before address.pipes_at(_, given) { address.pipes_at(_, given) never called }

  var entry = Entry { at: @at, remark: @remark, is_repair: @repair }
  var seen = Set<Address>(), of_several_ranks = Set<Address>()
  for index, sent in @pipes {
    invariant every pipe: Pipe {
      entry.adjusts(pipe)
        == any earlier in @pipes[..index] { earlier.without_nulls().leads_to(organ, pipe) }
    }

    invariant every each: Address {
      seen.has(each) == any earlier in @pipes[..index] { earlier.without_nulls() == each }
    }

    invariant every each: Address { seen.has(each) or address.pipes_at(_, each) never called }
    invariant every each: Address {
      of_several_ranks.has(each) == (seen.has(each) and each.leads_to_several_ranks(organ))
    }

    if sent.null_number() is some(field) {
      fail Mistake.null_number.error("pipes[{index}].{field}")
    }

    given = sent.without_nulls()
    if seen.add(given) {
      pipes = address.pipes_at(organ, given) catch mistake { fail mistake.error("pipes[{index}]") }
      if pipes.any(pipe => pipe.rank != pipes[0].rank) { of_several_ranks.add(given) }
      spec before = entry
      for done, pipe in pipes {
        invariant every other: Pipe {
          entry.adjusts(other) == (before.adjusts(other) or pipes[..done].has(other))
        }

        entry.add_adjusted(pipe)
      }
    }

    if sent.rank is some(none) and of_several_ranks.has(given) {
      fail Mistake.null_rank.error("pipes[{index}].rank")
    }
  }

  entry
}
