// Sorting an organ's logbook into a History for each pipe, and assessing those.
import server/http
import ./access { Viewer }
import ./address { Pipe }
import ./drift { History, Reading }
import ./entry { Entry, Measurement }
import ./findings { RankFindings }
import ./organ { Name, Organ, PipeNumber, max_pipes_in_rank }
import ./pitch
import ./state { State }
import ./summary { Summary }

// For the routes that assess an organ. The largest takes about a second.
pub const limits = http.Options { memory: 512 << 20, slow: :cut }

// By rank. Pipe 1 is first in each list.
type Histories = Map<Name, List<History>>

pub fn reading(at: Moment, measurement: Measurement) -> Reading {
  Reading { at, pitch: pitch.of_hertz(measurement.hz), celsius: measurement.celsius }
}

// These say what the claims mean.
spec fn history_in(histories: Histories, pipe: Pipe) -> History? {
  (try histories.get(pipe.rank)).get(pipe.number - 1)
}

spec fn is_reading_of(found: Reading, at: Moment, measurement: Measurement) -> Bool {
  found.at == at
    and found.celsius == measurement.celsius
    and (pitch.of_hertz(measurement.hz) returns _)
    and found.pitch == pitch.of_hertz(measurement.hz)
}

// Whether `now` is `was`, with any measurement and any adjustment added at the end.
spec fn extends(
  now: History,
  was: History,
  at: Moment,
  measurement: Measurement?,
  is_adjusted: Bool,
) -> Bool {
  now.target == was.target
    and now.adjustments == (if is_adjusted { was.adjustments + [at] } else { was.adjustments })
    and match measurement {
      some(measured) => now.readings.last() is some(last)
        and is_reading_of(last, at, measured)
        and now.readings == was.readings + [last]
      none => now.readings == was.readings
    }
}

// The same for each pipe, given its measurement and whether it's adjusted.
spec fn all_extend(
  now: Histories,
  was: Histories,
  at: Moment,
  measurement: fn(Pipe) -> Measurement?,
  is_adjusted: fn(Pipe) -> Bool,
) -> Bool {
  (every rank: Name { now.get(rank)?.size == was.get(rank)?.size }) and every pipe: Pipe {
    if history_in(was, pipe) is some(before) {
      history_in(now, pipe) is some(after)
        and extends(after, before, at, measurement(pipe), is_adjusted(pipe))
    }
  }
}

// Whether there's a history for each pipe of these ranks.
spec fn has_pipes_of(histories: Histories, organ: Organ, ranks: [Name]) -> Bool {
  every name in ranks {
    organ.ranks.get(name) is some(rank) and histories.get(name)?.size == rank.pipes
  }
}

// Whether the history has the pipe's target, all that these entries say about the pipe, and nothing
// else. The entries are by their ids.
spec fn is_history_of(
  history: History,
  pipe: Pipe,
  organ: Organ,
  entries: fn(Text) -> Entry?,
) -> Bool {
  opaque
  organ.ranks.get(pipe.rank) is some(rank)
    and history.target.is_for(organ.tuning, rank, pipe.number)
    and (every at: Moment {
      history.adjustments.has(at) == any id: Text {
        entries(id) is some(entry) and entry.at == at and entry.adjusts(pipe)
      }
    })
    and every found: Reading {
      history.readings.has(found) == any id: Text {
        entries(id) is some(entry)
          and entry.reading_of(pipe) is some(measured)
          and is_reading_of(found, entry.at, measured)
      }
    }
}

spec fn are_histories_of(histories: Histories, organ: Organ, entries: fn(Text) -> Entry?) -> Bool {
  every pipe: Pipe {
    if history_in(histories, pipe) is some(history) { is_history_of(history, pipe, organ, entries) }
  }
}

fn blank(organ: Organ, ranks: [Name]) -> Histories {
  claim has_pipes_of(result, organ, ranks)
  claim are_histories_of(result, organ, _ => none)

  Map.of(ranks, name => {
    rank = organ.ranks[name]
    (name, List.filled_by(rank.pipes, i => History { target: organ.tuning.target(rank, i + 1) }))
  })
}

// Adds what the entry says about each pipe to the end of that pipe's history, and to no other.
fn add_entry(edit histories: Histories, entry: Entry) {
  claim all_extend(
    histories,
    old histories,
    entry.at,
    pipe => entry.reading_of(pipe),
    pipe => entry.adjusts(pipe),
  )

  for rank, measurements in entry.readings {
    invariant all_extend(
      histories,
      old histories,
      entry.at,
      pipe => if _rest.has(pipe.rank) { none } else { entry.reading_of(pipe) },
      _ => false,
    )

    edit pipes = histories.get(rank) else continue
    add_readings(edit pipes, entry.at, measurements)
  }

  for rank, numbers in entry.adjusted {
    invariant all_extend(
      histories,
      old histories,
      entry.at,
      pipe => entry.reading_of(pipe),
      pipe => entry.adjusts(pipe) and not _rest.has(pipe.rank),
    )

    edit pipes = histories.get(rank) else continue
    add_adjustments(edit pipes, entry.at, numbers)
  }
}

fn add_readings(edit pipes: List<History>, at: Moment, measurements: Map<PipeNumber, Measurement>) {
  claim pipes.size == (old pipes).size
  claim every i in 0..min(pipes.size, max_pipes_in_rank) {
    extends(pipes[i], (old pipes)[i], at, measurements.get(i + 1), false)
  }

  for number, measurement in measurements {
    invariant every i in 0..min(pipes.size, max_pipes_in_rank) {
      extends(
        pipes[i],
        (old pipes)[i],
        at,
        if _rest.has(i + 1) { none } else { measurements.get(i + 1) },
        false,
      )
    }

    pipes[number - 1].readings.push(reading(at, measurement))
  }
}

fn add_adjustments(edit pipes: List<History>, at: Moment, numbers: Set<PipeNumber>) {
  claim pipes.size == (old pipes).size
  claim every i in 0..min(pipes.size, max_pipes_in_rank) {
    extends(pipes[i], (old pipes)[i], at, none, numbers.has(i + 1))
  }

  for number in numbers {
    invariant every i in 0..min(pipes.size, max_pipes_in_rank) {
      extends(pipes[i], (old pipes)[i], at, none, numbers.has(i + 1) and not _rest.has(i + 1))
    }

    pipes[number - 1].adjustments.push(at)
  }
}

fn sort_logbook(state: State, viewer: Viewer, id: Str, organ: Organ, ranks: [Name]) -> Histories {
  claim has_pipes_of(result, organ, ranks)
  claim are_histories_of(result, organ, entry_id => access.entry_in(state, viewer, id, entry_id))

  var histories = blank(organ, ranks)
  spec var done = SpecMap<Text, Entry>()
  for row in state.logbook.all().under(viewer.key(id)) {
    invariant are_histories_of(histories, organ, entry_id => done.get(entry_id))
    invariant every entry_id: Text {
      identical(
        done.get(entry_id),
        if _rest.rows_left().has(viewer.entry_key(id, entry_id)) {
          none
        } else {
          access.entry_in(state, viewer, id, entry_id)
        },
      )
    }

    entry = viewer.open(row.value())
    spec before = histories
    add_entry(edit histories, entry)
    proof one_more_entry(before, histories, organ, done, row.key().2, entry)
    spec done = done.with_entry(row.key().2, entry)
  }

  proof same_entries(
    histories,
    organ,
    entry_id => done.get(entry_id),
    entry_id => access.entry_in(state, viewer, id, entry_id),
  )
  histories
}

proof fn same_entries(
  histories: Histories,
  organ: Organ,
  one: fn(Text) -> Entry?,
  other: fn(Text) -> Entry?,
) {
  require are_histories_of(histories, organ, one), every id: Text { identical(one(id), other(id)) }
  claim are_histories_of(histories, organ, other)
}

proof fn one_more_entry(
  was: Histories,
  now: Histories,
  organ: Organ,
  done: SpecMap<Text, Entry>,
  id: Text,
  entry: Entry,
) {
  require are_histories_of(was, organ, each => done.get(each)), not done.has(id)
  require all_extend(
    now,
    was,
    entry.at,
    pipe => entry.reading_of(pipe),
    pipe => entry.adjusts(pipe),
  )
  claim are_histories_of(now, organ, each => done.with_entry(id, entry).get(each))

  prove every pipe: Pipe {
    if history_in(now, pipe) is some(after) {
      is_history_of(after, pipe, organ, each => done.with_entry(id, entry).get(each))
    }
  } by {
    if history_in(was, pipe) is some(before) and history_in(now, pipe) is some(after) {
      one_more_for_pipe(before, after, pipe, organ, done, id, entry)
    }
  }
}

proof fn one_more_for_pipe(
  was: History,
  now: History,
  pipe: Pipe,
  organ: Organ,
  done: SpecMap<Text, Entry>,
  id: Text,
  entry: Entry,
) {
  require is_history_of(was, pipe, organ, each => done.get(each)), not done.has(id)
  require extends(now, was, entry.at, entry.reading_of(pipe), entry.adjusts(pipe))
  claim is_history_of(now, pipe, organ, each => done.with_entry(id, entry).get(each))

  prove identical(done.with_entry(id, entry).get(id), some(entry))
  prove every other: Text {
    if done.get(other) is some(earlier) {
      identical(done.with_entry(id, entry).get(other), some(earlier))
    }
  }
}

// Whether there's a finding for each pipe of the rank, and they're true of what these entries say.
pub spec fn are_findings_of(rank: RankFindings, organ: Organ, entries: fn(Text) -> Entry?) -> Bool {
  opaque
  any pipes: List<History> {
    pipes.size == rank.findings.size and every number: PipeNumber {
      if number <= pipes.size {
        is_history_of(pipes[number - 1], Pipe { rank: rank.name, number }, organ, entries)
          and rank.findings[number - 1].is_true_of(pipes[number - 1], organ.tolerance())
          and rank.findings[number - 1].has_shift_of(pipes)
      }
    }
  }
}

// What the logbook shows about each pipe in these ranks, which the organ has to have.
pub fn assess(
  state: State,
  viewer: Viewer,
  id: Str,
  organ: Organ,
  ranks: [Name],
) -> List<RankFindings> {
  proved require ranks.all_distinct(name => name)  // or a rank's pipes would be counted twice
  claim result.size == ranks.size
  claim every i in 0..ranks.size {
    result[i].name == ranks[i] and organ.ranks.get(ranks[i])?.pipes == result[i].findings.size
  }

  claim every rank in result {
    are_findings_of(rank, organ, entry_id => access.entry_in(state, viewer, id, entry_id))
  }

  histories = sort_logbook(state, viewer, id, organ, ranks)
  ranks.map(name => RankFindings {
    name,
    findings: findings.assess_rank(histories[name], organ.tolerance()),
  })
}

pub fn summarize(state: State, viewer: Viewer, id: Str) -> Summary {
  // The counts are of the organ's own pipes, whatever its stops are.
  claim if access.organ(state, viewer, id) returns described {
    succeeds
      and result.total.pipes == described.ranks.values().sum(rank => rank.pipes)
      and result.ranks.map(row => row.rank) == described.ranks.keys()
      and every row in result.ranks {
        described.ranks.get(row.rank)?.pipes == row.tally.value.pipes
      }
  }

  organ = access.organ(state, viewer, id)
  ranks = assess(state, viewer, id, organ, organ.ranks.keys())
  proof sizes_add_up(ranks, organ)
  summary.summarize(organ, ranks)
}

proof fn sizes_add_up(ranks: [RankFindings], organ: Organ) {
  require ranks.size == organ.ranks.size
  require every i in 0..ranks.size {
    organ.ranks.get(organ.ranks.keys()[i])?.pipes == ranks[i].findings.size
  }

  claim ranks.sum(rank => rank.findings.size) == organ.ranks.values().sum(rank => rank.pipes)
}
