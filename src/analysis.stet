// What the reports get from an organ's stored logbook: findings, observations or its summary.
part analysis_proofs

import ./access { Viewer }
import ./address { Pipe }
import ./drift { History, ObservedRank }
import ./entry { Entry }
import ./findings { RankFindings }
import ./lapses
import ./organ { Name, Organ, PipeNumber }
import ./sorting { Histories, sort_logbook }
import ./state { State }
import ./summary { Summary }
import ./track_record { Period }

fn findings_in(histories: Histories, organ: Organ, ranks: [Name]) -> List<RankFindings> {
  ranks.map(name => RankFindings {
    name,
    findings: findings.assess_rank(histories[name], organ.tolerance()),
  })
}

// The time of the latest reading in these ranks, whether or not it counts.
fn last_read(histories: Histories, ranks: [Name]) -> Moment? {
  claim is_last_read(result, histories, ranks)

  ranks
    .flat_map(name => histories[name].filter_map(pipe => pipe.readings.max_by(each => each.at)?.at))
    .max()
}

fn observations_in(histories: Histories, ranks: [Name]) -> List<ObservedRank> {
  claim every rank in result {
    every pipe in rank.pipes { lapses.are_in_time_order(pipe.readings) }
  }

  claim result.size == ranks.size
  claim every i in 0..ranks.size { is_observed_from(result[i], ranks[i], histories, ranks) }

  last = last_read(histories, ranks)
  ranks.map(name => ObservedRank { name, pipes: histories[name].map(pipe => pipe.observed(last)) })
}

// What the logbook shows about each pipe in these ranks, which the organ has to have.
pub fn findings_for(
  state: State,
  viewer: Viewer,
  id: Str,
  organ: Organ,
  ranks: [Name],
) -> List<RankFindings> {
  proved require ranks.all_distinct(name => name)  // or a rank's pipes would be counted twice
  claim result.size == ranks.size
  claim every i in 0..ranks.size {
    result[i].name == ranks[i] and organ.ranks.get(ranks[i])?.pipes == result[i].findings.size
  }

  claim every rank in result {
    are_findings_of(rank, organ, entry_id => access.entry_in(state, viewer, id, entry_id))
  }

  claim every rank in result {
    every finding in rank.findings { finding.agrees_with_shift() }
  }

  findings_in(sort_logbook(state, viewer, id, organ, ranks), organ, ranks)
}

// The readings and the repairs that count, of each pipe in these ranks, which the organ has to
// have. A track record needs all of its ranks.
pub fn observations_for(
  state: State,
  viewer: Viewer,
  id: Str,
  organ: Organ,
  ranks: [Name],
) -> List<ObservedRank> {
  claim every rank in result {
    every pipe in rank.pipes { lapses.are_in_time_order(pipe.readings) }
  }

  observations_in(sort_logbook(state, viewer, id, organ, ranks), ranks)
}

pub fn summary_for(state: State, viewer: Viewer, id: Str) -> Summary {
  // The counts are of the organ's own pipes, whatever its stops are.
  claim if access.organ(state, viewer, id) returns described {
    succeeds
      and result.total.pipes == described.ranks.values().sum(rank => rank.pipes)
      and result.ranks.map(row => row.rank) == described.ranks.keys()
      and every row in result.ranks {
        described.ranks.get(row.rank)?.pipes == row.tally.value.pipes
      }
  }

  // What's counted is what this organ's own logbook shows, and the counts are returned as they are.
  claim before summary.summarize(described, assessed, _) {
    access.organ(state, viewer, id) returns stored
      and identical(described, stored)
      and every rank in assessed {
        are_findings_of(rank, stored, entry_id => access.entry_in(state, viewer, id, entry_id))
      }
  }

  claim if succeeds {
    any summary.summarize(_, _, _) returned made { identical(made, result) }
  }

  organ = access.organ(state, viewer, id)
  names = organ.ranks.keys()
  histories = sort_logbook(state, viewer, id, organ, names)
  ranks = findings_in(histories, organ, names)
  proof sizes_add_up(ranks, organ)

  record = track_record.compile(observations_in(histories, names), Period {}, organ.tolerance())
  summary.summarize(organ, ranks, record.overview())
}
