// Sorting an organ's logbook into a History for each pipe, and assessing those.
part history_proofs

import server/http
import ./access { Viewer }
import ./address { Pipe }
import ./drift { History, ObservedRank, Reading }
import ./entry { Entry, Measurement }
import ./findings { RankFindings }
import ./lapses
import ./organ { Name, Organ, PipeNumber, max_pipes_in_rank }
import ./pitch
import ./state { State }
import ./summary { Summary }
import ./track_record { Period }

// For the routes that assess an organ. The largest takes a few seconds, in a read that gives other
// requests their turns. A read may pass `cpu`, but gets 500 if it does so just as it ends. So `cpu`
// is out of reach, and it's the server's time limit that stops a report.
pub const limits = http.Options { memory: 512 << 20, cpu: 60s }

// By rank. Pipe 1 is first in each list.
type Histories = Map<Name, List<History>>

pub fn reading(at: Moment, measurement: Measurement) -> Reading {
  Reading { at, pitch: pitch.of_hertz(measurement.hz), celsius: measurement.celsius }
}

fn blank(organ: Organ, ranks: [Name]) -> Histories {
  claim has_pipes_of(result, organ, ranks)
  claim are_histories_of(result, organ, _ => none)

  Map.of(ranks, name => {
    rank = organ.ranks[name]
    (name, List.filled_by(rank.pipes, i => History { target: organ.tuning.target(rank, i + 1) }))
  })
}

// Adds what the entry says about each pipe to the end of that pipe's history, and to no other.
fn add_entry(edit histories: Histories, entry: Entry) {
  claim all_extend(
    histories,
    old histories,
    entry.at,
    pipe => entry.reading_of(pipe),
    pipe => entry.adjusts(pipe),
    entry.is_repair,
  )

  for rank, measurements in entry.readings {
    invariant all_extend(
      histories,
      old histories,
      entry.at,
      pipe => if _rest.has(pipe.rank) { none } else { entry.reading_of(pipe) },
      _ => false,
      entry.is_repair,
    )

    edit pipes = histories.get(rank) else continue
    add_readings(edit pipes, entry.at, measurements)
  }

  for rank, numbers in entry.adjusted {
    invariant all_extend(
      histories,
      old histories,
      entry.at,
      pipe => entry.reading_of(pipe),
      pipe => entry.adjusts(pipe) and not _rest.has(pipe.rank),
      entry.is_repair,
    )

    edit pipes = histories.get(rank) else continue
    add_adjustments(edit pipes, entry.at, numbers, entry.is_repair)
  }
}

fn add_readings(edit pipes: List<History>, at: Moment, measurements: Map<PipeNumber, Measurement>) {
  claim pipes.size == (old pipes).size
  claim every i in 0..min(pipes.size, max_pipes_in_rank) {
    extends(pipes[i], (old pipes)[i], at, measurements.get(i + 1), false, false)
  }

  for number, measurement in measurements {
    invariant every i in 0..min(pipes.size, max_pipes_in_rank) {
      extends(
        pipes[i],
        (old pipes)[i],
        at,
        if _rest.has(i + 1) { none } else { measurements.get(i + 1) },
        false,
        false,
      )
    }

    pipes[number - 1].readings.push(reading(at, measurement))
  }
}

fn add_adjustments(
  edit pipes: List<History>,
  at: Moment,
  numbers: Set<PipeNumber>,
  is_repair: Bool,
) {
  claim pipes.size == (old pipes).size
  claim every i in 0..min(pipes.size, max_pipes_in_rank) {
    extends(pipes[i], (old pipes)[i], at, none, numbers.has(i + 1), is_repair)
  }

  for number in numbers {
    invariant every i in 0..min(pipes.size, max_pipes_in_rank) {
      extends(
        pipes[i],
        (old pipes)[i],
        at,
        none,
        numbers.has(i + 1) and not _rest.has(i + 1),
        is_repair,
      )
    }

    pipes[number - 1].adjustments.push(at)
    if is_repair { pipes[number - 1].repairs.push(at) }
  }
}

fn sort_logbook(state: State, viewer: Viewer, id: Str, organ: Organ, ranks: [Name]) -> Histories {
  claim has_pipes_of(result, organ, ranks)
  claim are_histories_of(result, organ, entry_id => access.entry_in(state, viewer, id, entry_id))

  var histories = blank(organ, ranks)
  spec var done = SpecMap<Text, Entry>()
  for row in state.logbook.all().under(viewer.key(id)) {
    invariant are_histories_of(histories, organ, entry_id => done.get(entry_id))
    invariant every entry_id: Text {
      identical(
        done.get(entry_id),
        if _rest.rows_left().has(viewer.entry_key(id, entry_id)) {
          none
        } else {
          access.entry_in(state, viewer, id, entry_id)
        },
      )
    }

    entry = viewer.open(row.value())
    spec before = histories
    add_entry(edit histories, entry)
    proof one_more_entry(before, histories, organ, done, row.key().2, entry)
    spec done = done.with_entry(row.key().2, entry)
  }

  proof same_entries(
    histories,
    organ,
    entry_id => done.get(entry_id),
    entry_id => access.entry_in(state, viewer, id, entry_id),
  )
  histories
}

fn findings_in(histories: Histories, organ: Organ, ranks: [Name]) -> List<RankFindings> {
  ranks.map(name => RankFindings {
    name,
    findings: findings.assess_rank(histories[name], organ.tolerance()),
  })
}

// The time of the latest reading in these ranks, whether or not it counts.
fn last_read(histories: Histories, ranks: [Name]) -> Moment? {
  claim is_last_read(result, histories, ranks)

  ranks
    .flat_map(name => histories[name].filter_map(pipe => pipe.readings.max_by(each => each.at)?.at))
    .max()
}

fn observations_in(histories: Histories, ranks: [Name]) -> List<ObservedRank> {
  claim every rank in result {
    every pipe in rank.pipes { lapses.are_in_time_order(pipe.readings) }
  }

  claim result.size == ranks.size
  claim every i in 0..ranks.size { is_observed_from(result[i], ranks[i], histories, ranks) }

  last = last_read(histories, ranks)
  ranks.map(name => ObservedRank { name, pipes: histories[name].map(pipe => pipe.observed(last)) })
}

// What the logbook shows about each pipe in these ranks, which the organ has to have.
pub fn assess(
  state: State,
  viewer: Viewer,
  id: Str,
  organ: Organ,
  ranks: [Name],
) -> List<RankFindings> {
  proved require ranks.all_distinct(name => name)  // or a rank's pipes would be counted twice
  claim result.size == ranks.size
  claim every i in 0..ranks.size {
    result[i].name == ranks[i] and organ.ranks.get(ranks[i])?.pipes == result[i].findings.size
  }

  claim every rank in result {
    are_findings_of(rank, organ, entry_id => access.entry_in(state, viewer, id, entry_id))
  }

  claim every rank in result {
    every finding in rank.findings { finding.agrees_with_shift() }
  }

  findings_in(sort_logbook(state, viewer, id, organ, ranks), organ, ranks)
}

// The readings and the repairs that count, of each pipe in these ranks, which the organ has to
// have. A track record needs all of its ranks.
pub fn observe(
  state: State,
  viewer: Viewer,
  id: Str,
  organ: Organ,
  ranks: [Name],
) -> List<ObservedRank> {
  claim every rank in result {
    every pipe in rank.pipes { lapses.are_in_time_order(pipe.readings) }
  }

  observations_in(sort_logbook(state, viewer, id, organ, ranks), ranks)
}

pub fn summarize(state: State, viewer: Viewer, id: Str) -> Summary {
  // The counts are of the organ's own pipes, whatever its stops are.
  claim if access.organ(state, viewer, id) returns described {
    succeeds
      and result.total.pipes == described.ranks.values().sum(rank => rank.pipes)
      and result.ranks.map(row => row.rank) == described.ranks.keys()
      and every row in result.ranks {
        described.ranks.get(row.rank)?.pipes == row.tally.value.pipes
      }
  }

  // What's counted is what this organ's own logbook shows, and the counts are returned as they are.
  claim before summary.summarize(described, assessed, _) {
    access.organ(state, viewer, id) returns stored
      and identical(described, stored)
      and every rank in assessed {
        are_findings_of(rank, stored, entry_id => access.entry_in(state, viewer, id, entry_id))
      }
  }

  claim if succeeds {
    any summary.summarize(_, _, _) returned made { identical(made, result) }
  }

  organ = access.organ(state, viewer, id)
  names = organ.ranks.keys()
  histories = sort_logbook(state, viewer, id, organ, names)
  ranks = findings_in(histories, organ, names)
  proof sizes_add_up(ranks, organ)

  record = track_record.assess(observations_in(histories, names), Period {}, organ.tolerance())
  summary.summarize(organ, ranks, record.overview())
}
