// What analysis.stet's claims mean, and the lemmas for them. None of this is built.
part of analysis

// Whether there's a finding for each pipe of the rank, and they're true of what these entries say.
pub spec fn are_findings_of(rank: RankFindings, organ: Organ, entries: fn(Text) -> Entry?) -> Bool {
  opaque
  any pipes: List<History> {
    pipes.size == rank.findings.size and every number: PipeNumber {
      if number <= pipes.size {
        sorting.is_history_of(pipes[number - 1], Pipe { rank: rank.name, number }, organ, entries)
          and rank.findings[number - 1].is_true_of(pipes[number - 1], organ.tolerance())
          and rank.findings[number - 1].has_shift_of(pipes)
      }
    }
  }
}

proof fn sizes_add_up(ranks: [RankFindings], organ: Organ) {
  require ranks.size == organ.ranks.size
  require every i in 0..ranks.size {
    organ.ranks.get(organ.ranks.keys()[i])?.pipes == ranks[i].findings.size
  }

  claim ranks.sum(rank => rank.findings.size) == organ.ranks.values().sum(rank => rank.pipes)
}

// Whether any pipe of these ranks was read at this time or later.
spec fn is_read_since(histories: Histories, ranks: [Name], at: Moment) -> Bool {
  any name in ranks {
    histories.get(name) is some(pipes) and any pipe in pipes {
      any reading in pipe.readings { at <= reading.at }
    }
  }
}

spec fn is_last_read(last: Moment?, histories: Histories, ranks: [Name]) -> Bool {
  every at: Moment {
    is_read_since(histories, ranks, at) == (last is some(end) and at <= end)
  }
}

// Whether each pipe has its own observations, and just those of its repairs that aren't later than
// all the readings of these ranks.
spec fn is_observed_from(
  rank: ObservedRank,
  name: Name,
  histories: Histories,
  ranks: [Name],
) -> Bool {
  rank.name == name
    and histories.get(name) is some(pipes)
    and rank.pipes.size == pipes.size
    and every i in 0..pipes.size {
      pipes[i].has_observations(rank.pipes[i].readings) and every at: Moment {
        rank.pipes[i].repairs.has(at)
          == (pipes[i].repairs.has(at) and is_read_since(histories, ranks, at))
      }
    }
}
