// Sorting an organ's logbook into a History for each pipe, and assessing those.
import server/http
import ./access { Viewer }
import ./address { Pipe }
import ./drift { History, Reading }
import ./entry { Entry, Measurement }
import ./findings { RankFindings }
import ./organ { Name, Organ, PipeNumber, max_pipes_in_rank }
import ./pitch
import ./state { State }
import ./summary { Summary }

// For the routes that assess an organ. The largest takes about a second.
pub const limits = http.Options { memory: 512 << 20, slow: :cut }

// By rank. Pipe 1 is first in each list.
type Histories = Map<Name, List<History>>

pub fn reading(at: Moment, measurement: Measurement) -> Reading {
  Reading { at, pitch: pitch.of_hertz(measurement.hz), celsius: measurement.celsius }
}

// These say what the claims mean.
spec fn history_in(histories: Histories, pipe: Pipe) -> History? {
  (try histories.get(pipe.rank)).get(pipe.number - 1)
}

spec fn is_reading_of(found: Reading, at: Moment, measurement: Measurement) -> Bool {
  found.at == at
    and found.celsius == measurement.celsius
    and (pitch.of_hertz(measurement.hz) returns _)
    and found.pitch == pitch.of_hertz(measurement.hz)
}

// Whether `now` is `was`, with any measurement and any adjustment added at the end.
spec fn extends(
  now: History,
  was: History,
  at: Moment,
  measurement: Measurement?,
  is_adjusted: Bool,
) -> Bool {
  now.target == was.target
    and now.adjustments == (if is_adjusted { was.adjustments + [at] } else { was.adjustments })
    and match measurement {
      some(measured) => now.readings.last() is some(last)
        and is_reading_of(last, at, measured)
        and now.readings == was.readings + [last]
      none => now.readings == was.readings
    }
}

// The same for each pipe, given its measurement and whether it's adjusted.
spec fn all_extend(
  now: Histories,
  was: Histories,
  at: Moment,
  measurement: fn(Pipe) -> Measurement?,
  is_adjusted: fn(Pipe) -> Bool,
) -> Bool {
  (every rank: Name { now.get(rank)?.size == was.get(rank)?.size }) and every pipe: Pipe {
    if history_in(was, pipe) is some(before) {
      history_in(now, pipe) is some(after)
        and extends(after, before, at, measurement(pipe), is_adjusted(pipe))
    }
  }
}

fn blank(organ: Organ, ranks: [Name]) -> Histories {
  Map.of(ranks, name => {
    rank = organ.ranks[name]
    (name, List.filled_by(rank.pipes, i => History { target: organ.tuning.target(rank, i + 1) }))
  })
}

// Adds what the entry says about each pipe to the end of that pipe's history, and to no other.
fn add_entry(edit histories: Histories, entry: Entry) {
  claim all_extend(
    histories,
    old histories,
    entry.at,
    pipe => entry.reading_of(pipe),
    pipe => entry.adjusts(pipe),
  )

  for rank, measurements in entry.readings {
    invariant all_extend(
      histories,
      old histories,
      entry.at,
      pipe => if _rest.has(pipe.rank) { none } else { entry.reading_of(pipe) },
      _ => false,
    )

    edit pipes = histories.get(rank) else continue
    add_readings(edit pipes, entry.at, measurements)
  }

  for rank, numbers in entry.adjusted {
    invariant all_extend(
      histories,
      old histories,
      entry.at,
      pipe => entry.reading_of(pipe),
      pipe => entry.adjusts(pipe) and not _rest.has(pipe.rank),
    )

    edit pipes = histories.get(rank) else continue
    add_adjustments(edit pipes, entry.at, numbers)
  }
}

fn add_readings(edit pipes: List<History>, at: Moment, measurements: Map<PipeNumber, Measurement>) {
  claim pipes.size == (old pipes).size
  claim every i in 0..min(pipes.size, max_pipes_in_rank) {
    extends(pipes[i], (old pipes)[i], at, measurements.get(i + 1), false)
  }

  for number, measurement in measurements {
    invariant pipes.size == (old pipes).size
    invariant every i in 0..min(pipes.size, max_pipes_in_rank) {
      extends(
        pipes[i],
        (old pipes)[i],
        at,
        if _rest.has(i + 1) { none } else { measurements.get(i + 1) },
        false,
      )
    }

    pipes[number - 1].readings.push(reading(at, measurement))
  }
}

fn add_adjustments(edit pipes: List<History>, at: Moment, numbers: Set<PipeNumber>) {
  claim pipes.size == (old pipes).size
  claim every i in 0..min(pipes.size, max_pipes_in_rank) {
    extends(pipes[i], (old pipes)[i], at, none, numbers.has(i + 1))
  }

  for number in numbers {
    invariant pipes.size == (old pipes).size
    invariant every i in 0..min(pipes.size, max_pipes_in_rank) {
      extends(pipes[i], (old pipes)[i], at, none, numbers.has(i + 1) and not _rest.has(i + 1))
    }

    pipes[number - 1].adjustments.push(at)
  }
}

// What the logbook shows about each pipe in these ranks, which the organ has to have.
pub fn assess(
  state: State,
  viewer: Viewer,
  id: Str,
  organ: Organ,
  ranks: [Name],
) -> List<RankFindings> {
  var histories = blank(organ, ranks)
  access.each_entry(state, viewer, id, (_, entry) => add_entry(edit histories, entry))
  histories.map((name, pipes) => RankFindings {
    name,
    findings: findings.assess_rank(pipes, organ.tolerance()),
  })
}

pub fn summarize(state: State, viewer: Viewer, id: Str) -> Summary {
  organ = access.organ(state, viewer, id)
  summary.summarize(organ, assess(state, viewer, id, organ, organ.ranks.keys()))
}
