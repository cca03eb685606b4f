// Sorting an organ's logbook into a History for each pipe, and assessing those.
import server/http
import ./access { Viewer }
import ./drift { History, Reading }
import ./entry { Entry, Measurement }
import ./findings { RankFindings }
import ./organ { Name, Organ }
import ./pitch
import ./state { State }
import ./summary { Summary }

// For the routes that assess an organ. The largest takes about a second.
pub const limits = http.Options { memory: 512 << 20, slow: :cut }

// By rank. Pipe 1 is first in each list.
type Histories = Map<Name, List<History>>

pub fn reading(at: Moment, measurement: Measurement) -> Reading {
  Reading { at, pitch: pitch.of_hertz(measurement.hz), celsius: measurement.celsius }
}

fn blank(organ: Organ, ranks: [Name]) -> Histories {
  Map.of(ranks, name => {
    rank = organ.ranks[name]
    (name, List.filled_by(rank.pipes, i => History { target: organ.tuning.target(rank, i + 1) }))
  })
}

fn add_entry(edit histories: Histories, entry: Entry) {
  for rank, measurements in entry.readings {
    edit pipes = histories.get(rank) else continue
    for number, measurement in measurements {
      pipes[number - 1].readings.push(reading(entry.at, measurement))
    }
  }

  for rank, numbers in entry.adjusted {
    edit pipes = histories.get(rank) else continue
    for number in numbers { pipes[number - 1].adjustments.push(entry.at) }
  }
}

// What the logbook shows about each pipe in these ranks, which the organ has to have.
pub fn assess(
  state: State,
  viewer: Viewer,
  id: Str,
  organ: Organ,
  ranks: [Name],
) -> List<RankFindings> {
  var histories = blank(organ, ranks)
  access.each_entry(state, viewer, id, (_, entry) => add_entry(edit histories, entry))
  histories.map((name, pipes) => RankFindings {
    name,
    findings: findings.assess_rank(pipes, organ.tolerance()),
  })
}

pub fn summarize(state: State, viewer: Viewer, id: Str) -> Summary {
  organ = access.organ(state, viewer, id)
  summary.summarize(organ, assess(state, viewer, id, organ, organ.ranks.keys()))
}
