// Sorting an organ's logbook into a History for each pipe.
part sorting_proofs

import ./access { Viewer }
import ./address { Pipe }
import ./drift { History, Reading }
import ./entry { Entry, Measurement }
import ./organ { Name, Organ, PipeNumber, max_pipes_in_rank }
import ./pitch
import ./state { State }

// By rank. Pipe 1 is first in each list.
pub type Histories = Map<Name, List<History>>

pub fn reading(at: Moment, measurement: Measurement) -> Reading {
  Reading { at, pitch: pitch.of_hertz(measurement.hz), celsius: measurement.celsius }
}

fn blank(organ: Organ, ranks: [Name]) -> Histories {
  claim has_pipes_of(result, organ, ranks)
  claim are_histories_of(result, organ, _ => none)

  Map.of(ranks, name => {
    rank = organ.ranks[name]
    (name, List.filled_by(rank.pipes, i => History { target: organ.tuning.target(rank, i + 1) }))
  })
}

// Adds what the entry says about each pipe to the end of that pipe's history, and to no other.
fn file_entry(edit histories: Histories, entry: Entry) {
  claim all_extend(
    histories,
    old histories,
    entry.at,
    pipe => entry.reading_of(pipe),
    pipe => entry.adjusts(pipe),
    entry.is_repair,
  )

  for rank, measurements in entry.readings {
    invariant all_extend(
      histories,
      old histories,
      entry.at,
      pipe => if _rest.has(pipe.rank) { none } else { entry.reading_of(pipe) },
      _ => false,
      entry.is_repair,
    )

    edit pipes = histories.get(rank) else continue
    file_readings(edit pipes, entry.at, measurements)
  }

  for rank, numbers in entry.adjusted {
    invariant all_extend(
      histories,
      old histories,
      entry.at,
      pipe => entry.reading_of(pipe),
      pipe => entry.adjusts(pipe) and not _rest.has(pipe.rank),
      entry.is_repair,
    )

    edit pipes = histories.get(rank) else continue
    file_adjustments(edit pipes, entry.at, numbers, entry.is_repair)
  }
}

fn file_readings(
  edit pipes: List<History>,
  at: Moment,
  measurements: Map<PipeNumber, Measurement>,
) {
  claim pipes.size == (old pipes).size
  claim every i in 0..min(pipes.size, max_pipes_in_rank) {
    extends(pipes[i], (old pipes)[i], at, measurements.get(i + 1), false, false)
  }

  for number, measurement in measurements {
    invariant every i in 0..min(pipes.size, max_pipes_in_rank) {
      extends(
        pipes[i],
        (old pipes)[i],
        at,
        if _rest.has(i + 1) { none } else { measurements.get(i + 1) },
        false,
        false,
      )
    }

    pipes[number - 1].readings.push(reading(at, measurement))
  }
}

fn file_adjustments(
  edit pipes: List<History>,
  at: Moment,
  numbers: Set<PipeNumber>,
  is_repair: Bool,
) {
  claim pipes.size == (old pipes).size
  claim every i in 0..min(pipes.size, max_pipes_in_rank) {
    extends(pipes[i], (old pipes)[i], at, none, numbers.has(i + 1), is_repair)
  }

  for number in numbers {
    invariant every i in 0..min(pipes.size, max_pipes_in_rank) {
      extends(
        pipes[i],
        (old pipes)[i],
        at,
        none,
        numbers.has(i + 1) and not _rest.has(i + 1),
        is_repair,
      )
    }

    pipes[number - 1].adjustments.push(at)
    if is_repair { pipes[number - 1].repairs.push(at) }
  }
}

// The organ has to have these ranks.
pub fn sort_logbook(
  state: State,
  viewer: Viewer,
  id: Str,
  organ: Organ,
  ranks: [Name],
) -> Histories {
  claim has_pipes_of(result, organ, ranks)
  claim are_histories_of(result, organ, entry_id => access.entry_in(state, viewer, id, entry_id))

  var histories = blank(organ, ranks)
  spec var done = SpecMap<Text, Entry>()
  for row in state.logbook.all().under(viewer.key(id)) {
    invariant are_histories_of(histories, organ, entry_id => done.get(entry_id))
    invariant every entry_id: Text {
      identical(
        done.get(entry_id),
        if _rest.rows_left().has(viewer.entry_key(id, entry_id)) {
          none
        } else {
          access.entry_in(state, viewer, id, entry_id)
        },
      )
    }

    entry = viewer.open(row.value())
    spec before = histories
    file_entry(edit histories, entry)
    proof one_more_entry(before, histories, organ, done, row.key().2, entry)
    spec done = done.with_entry(row.key().2, entry)
  }

  proof same_entries(
    histories,
    organ,
    entry_id => done.get(entry_id),
    entry_id => access.entry_in(state, viewer, id, entry_id),
  )
  histories
}
