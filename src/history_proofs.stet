// What history.stet's claims mean, and the lemmas for them. None of this is built.
part of history

spec fn history_in(histories: Histories, pipe: Pipe) -> History? {
  (try histories.get(pipe.rank)).get(pipe.number - 1)
}

spec fn is_reading_of(found: Reading, at: Moment, measurement: Measurement) -> Bool {
  found.at == at
    and found.celsius == measurement.celsius
    and (pitch.of_hertz(measurement.hz) returns _)
    and found.pitch == pitch.of_hertz(measurement.hz)
}

// Whether `now` is `was`, with any measurement and any adjustment or repair added at the end.
spec fn extends(
  now: History,
  was: History,
  at: Moment,
  measurement: Measurement?,
  is_adjusted: Bool,
  is_repair: Bool,
) -> Bool {
  now.target == was.target
    and now.adjustments == (if is_adjusted { was.adjustments + [at] } else { was.adjustments })
    and now.repairs == (if is_adjusted and is_repair { was.repairs + [at] } else { was.repairs })
    and match measurement {
      some(measured) => now.readings.last() is some(last)
        and is_reading_of(last, at, measured)
        and now.readings == was.readings + [last]
      none => now.readings == was.readings
    }
}

// The same for each pipe, given its measurement and whether it's adjusted.
spec fn all_extend(
  now: Histories,
  was: Histories,
  at: Moment,
  measurement: fn(Pipe) -> Measurement?,
  is_adjusted: fn(Pipe) -> Bool,
  is_repair: Bool,
) -> Bool {
  (every rank: Name { now.get(rank)?.size == was.get(rank)?.size }) and every pipe: Pipe {
    if history_in(was, pipe) is some(before) {
      history_in(now, pipe) is some(after)
        and extends(after, before, at, measurement(pipe), is_adjusted(pipe), is_repair)
    }
  }
}

// Whether there's a history for each pipe of these ranks.
spec fn has_pipes_of(histories: Histories, organ: Organ, ranks: [Name]) -> Bool {
  every name in ranks {
    organ.ranks.get(name) is some(rank) and histories.get(name)?.size == rank.pipes
  }
}

// Whether the history has the pipe's target, all that these entries say about the pipe, and nothing
// else. The entries are by their ids.
spec fn is_history_of(
  history: History,
  pipe: Pipe,
  organ: Organ,
  entries: fn(Text) -> Entry?,
) -> Bool {
  opaque
  organ.ranks.get(pipe.rank) is some(rank)
    and history.target.is_for(organ.tuning, rank, pipe.number)
    and (every at: Moment {
      history.adjustments.has(at) == any id: Text {
        entries(id) is some(entry) and entry.at == at and entry.adjusts(pipe)
      }
    })
    and (every at: Moment {
      history.repairs.has(at) == any id: Text {
        entries(id) is some(entry) and entry.at == at and entry.adjusts(pipe) and entry.is_repair
      }
    })
    and every found: Reading {
      history.readings.has(found) == any id: Text {
        entries(id) is some(entry)
          and entry.reading_of(pipe) is some(measured)
          and is_reading_of(found, entry.at, measured)
      }
    }
}

spec fn are_histories_of(histories: Histories, organ: Organ, entries: fn(Text) -> Entry?) -> Bool {
  every pipe: Pipe {
    if history_in(histories, pipe) is some(history) { is_history_of(history, pipe, organ, entries) }
  }
}

proof fn same_entries(
  histories: Histories,
  organ: Organ,
  one: fn(Text) -> Entry?,
  other: fn(Text) -> Entry?,
) {
  require are_histories_of(histories, organ, one), every id: Text { identical(one(id), other(id)) }
  claim are_histories_of(histories, organ, other)
}

proof fn one_more_entry(
  was: Histories,
  now: Histories,
  organ: Organ,
  done: SpecMap<Text, Entry>,
  id: Text,
  entry: Entry,
) {
  require are_histories_of(was, organ, each => done.get(each)), not done.has(id)
  require all_extend(
    now,
    was,
    entry.at,
    pipe => entry.reading_of(pipe),
    pipe => entry.adjusts(pipe),
    entry.is_repair,
  )
  claim are_histories_of(now, organ, each => done.with_entry(id, entry).get(each))

  prove every pipe: Pipe {
    if history_in(now, pipe) is some(after) {
      is_history_of(after, pipe, organ, each => done.with_entry(id, entry).get(each))
    }
  } by {
    if history_in(was, pipe) is some(before) and history_in(now, pipe) is some(after) {
      one_more_for_pipe(before, after, pipe, organ, done, id, entry)
    }
  }
}

proof fn one_more_for_pipe(
  was: History,
  now: History,
  pipe: Pipe,
  organ: Organ,
  done: SpecMap<Text, Entry>,
  id: Text,
  entry: Entry,
) {
  require is_history_of(was, pipe, organ, each => done.get(each)), not done.has(id)
  require extends(now, was, entry.at, entry.reading_of(pipe), entry.adjusts(pipe), entry.is_repair)
  claim is_history_of(now, pipe, organ, each => done.with_entry(id, entry).get(each))

  prove identical(done.with_entry(id, entry).get(id), some(entry))
  prove every other: Text {
    if done.get(other) is some(earlier) {
      identical(done.with_entry(id, entry).get(other), some(earlier))
    }
  }
}

// Whether there's a finding for each pipe of the rank, and they're true of what these entries say.
pub spec fn are_findings_of(rank: RankFindings, organ: Organ, entries: fn(Text) -> Entry?) -> Bool {
  opaque
  any pipes: List<History> {
    pipes.size == rank.findings.size and every number: PipeNumber {
      if number <= pipes.size {
        is_history_of(pipes[number - 1], Pipe { rank: rank.name, number }, organ, entries)
          and rank.findings[number - 1].is_true_of(pipes[number - 1], organ.tolerance())
          and rank.findings[number - 1].has_shift_of(pipes)
      }
    }
  }
}

proof fn sizes_add_up(ranks: [RankFindings], organ: Organ) {
  require ranks.size == organ.ranks.size
  require every i in 0..ranks.size {
    organ.ranks.get(organ.ranks.keys()[i])?.pipes == ranks[i].findings.size
  }

  claim ranks.sum(rank => rank.findings.size) == organ.ranks.values().sum(rank => rank.pipes)
}

// Whether any pipe of these ranks was read at this time or later.
spec fn is_read_since(histories: Histories, ranks: [Name], at: Moment) -> Bool {
  any name in ranks {
    histories.get(name) is some(pipes) and any pipe in pipes {
      any reading in pipe.readings { at <= reading.at }
    }
  }
}

spec fn is_last_read(last: Moment?, histories: Histories, ranks: [Name]) -> Bool {
  every at: Moment {
    is_read_since(histories, ranks, at) == (last is some(end) and at <= end)
  }
}

// Whether each pipe has its own observations, and just those of its repairs that aren't later than
// all the readings of these ranks.
spec fn is_observed_from(
  rank: ObservedRank,
  name: Name,
  histories: Histories,
  ranks: [Name],
) -> Bool {
  rank.name == name
    and histories.get(name) is some(pipes)
    and rank.pipes.size == pipes.size
    and every i in 0..pipes.size {
      pipes[i].has_observations(rank.pipes[i].readings) and every at: Moment {
        rank.pipes[i].repairs.has(at)
          == (pipes[i].repairs.has(at) and is_read_since(histories, ranks, at))
      }
    }
}
