// What sorting.stet's claims mean, and the lemmas for them. None of this is built.
part of sorting

spec fn history_in(histories: Histories, pipe: Pipe) -> History? {
  (try histories.get(pipe.rank)).get(pipe.number - 1)
}

spec fn is_reading_of(found: Reading, at: Moment, measurement: Measurement) -> Bool {
  found.at == at
    and found.celsius == measurement.celsius
    and (pitch.of_hertz(measurement.hz) returns _)
    and found.pitch == pitch.of_hertz(measurement.hz)
}

// Whether `now` is `was`, with any measurement and any adjustment or repair added at the end.
spec fn extends(
  now: History,
  was: History,
  at: Moment,
  measurement: Measurement?,
  is_adjusted: Bool,
  is_repair: Bool,
) -> Bool {
  now.target == was.target
    and now.adjustments == (if is_adjusted { was.adjustments + [at] } else { was.adjustments })
    and now.repairs == (if is_adjusted and is_repair { was.repairs + [at] } else { was.repairs })
    and match measurement {
      some(measured) => now.readings.last() is some(last)
        and is_reading_of(last, at, measured)
        and now.readings == was.readings + [last]
      none => now.readings == was.readings
    }
}

// The same for each pipe, given its measurement and whether it's adjusted.
spec fn all_extend(
  now: Histories,
  was: Histories,
  at: Moment,
  measurement: fn(Pipe) -> Measurement?,
  is_adjusted: fn(Pipe) -> Bool,
  is_repair: Bool,
) -> Bool {
  (every rank: Name { now.get(rank)?.size == was.get(rank)?.size }) and every pipe: Pipe {
    if history_in(was, pipe) is some(before) {
      history_in(now, pipe) is some(after)
        and extends(after, before, at, measurement(pipe), is_adjusted(pipe), is_repair)
    }
  }
}

// Whether there's a history for each pipe of these ranks.
pub spec fn has_pipes_of(histories: Histories, organ: Organ, ranks: [Name]) -> Bool {
  every name in ranks {
    organ.ranks.get(name) is some(rank) and histories.get(name)?.size == rank.pipes
  }
}

// Whether the history has the pipe's target, all that these entries say about the pipe, and nothing
// else. The entries are by their ids.
pub spec fn is_history_of(
  history: History,
  pipe: Pipe,
  organ: Organ,
  entries: fn(Text) -> Entry?,
) -> Bool {
  opaque
  organ.ranks.get(pipe.rank) is some(rank)
    and history.target.is_for(organ.tuning, rank, pipe.number)
    and (every at: Moment {
      history.adjustments.has(at) == any id: Text {
        entries(id) is some(entry) and entry.at == at and entry.adjusts(pipe)
      }
    })
    and (every at: Moment {
      history.repairs.has(at) == any id: Text {
        entries(id) is some(entry) and entry.at == at and entry.adjusts(pipe) and entry.is_repair
      }
    })
    and every found: Reading {
      history.readings.has(found) == any id: Text {
        entries(id) is some(entry)
          and entry.reading_of(pipe) is some(measured)
          and is_reading_of(found, entry.at, measured)
      }
    }
}

pub spec fn are_histories_of(
  histories: Histories,
  organ: Organ,
  entries: fn(Text) -> Entry?,
) -> Bool {
  every pipe: Pipe {
    if history_in(histories, pipe) is some(history) { is_history_of(history, pipe, organ, entries) }
  }
}

proof fn same_entries(
  histories: Histories,
  organ: Organ,
  one: fn(Text) -> Entry?,
  other: fn(Text) -> Entry?,
) {
  require are_histories_of(histories, organ, one), every id: Text { identical(one(id), other(id)) }
  claim are_histories_of(histories, organ, other)
}

proof fn one_more_entry(
  was: Histories,
  now: Histories,
  organ: Organ,
  done: SpecMap<Text, Entry>,
  id: Text,
  entry: Entry,
) {
  require are_histories_of(was, organ, each => done.get(each)), not done.has(id)
  require all_extend(
    now,
    was,
    entry.at,
    pipe => entry.reading_of(pipe),
    pipe => entry.adjusts(pipe),
    entry.is_repair,
  )
  claim are_histories_of(now, organ, each => done.with_entry(id, entry).get(each))

  prove every pipe: Pipe {
    if history_in(now, pipe) is some(after) {
      is_history_of(after, pipe, organ, each => done.with_entry(id, entry).get(each))
    }
  } by {
    if history_in(was, pipe) is some(before) and history_in(now, pipe) is some(after) {
      one_more_for_pipe(before, after, pipe, organ, done, id, entry)
    }
  }
}

proof fn one_more_for_pipe(
  was: History,
  now: History,
  pipe: Pipe,
  organ: Organ,
  done: SpecMap<Text, Entry>,
  id: Text,
  entry: Entry,
) {
  require is_history_of(was, pipe, organ, each => done.get(each)), not done.has(id)
  require extends(now, was, entry.at, entry.reading_of(pipe), entry.adjusts(pipe), entry.is_repair)
  claim is_history_of(now, pipe, organ, each => done.with_entry(id, entry).get(each))

  prove identical(done.with_entry(id, entry).get(id), some(entry))
  prove every other: Text {
    if done.get(other) is some(earlier) {
      identical(done.with_entry(id, entry).get(other), some(earlier))
    }
  }
}
