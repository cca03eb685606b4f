// How well each pipe has held its tuning over a period, however often it has been retuned.
part track_record_proofs

import format { Flat }
import json { Json }
import ./blame { Whose }
import ./drift { Observation, ObservedRank }
import ./lapses { Lapse, are_in_time_order }
import ./organ { Name }
import ./pitch { Cents }

const default_length = 24h * 1_095

// So many lapses of its own mean that a pipe won't stay tuned.
const too_many = 3

// The times after `from`, up to and including `to`. An end is none if it wasn't given, and stays
// so if its default has nothing to go on.
pub data Period { from: Moment? = none, to: Moment? = none }

fn Period.has(self, at: Moment) -> Bool {
  @from is some(from) and @to is some(to) and from < at <= to
}

// A pipe starts afresh at its latest repair that's no later than the period's end.
fn Period.since_repair(self, repairs: [Moment]) -> Period {
  claim result.is_fresh_part_of(self, repairs)

  repaired = repairs.filter(at => @to is some(end) and at <= end).max() else return self
  Period { from: @from.map(start => max(start, repaired)), to: @to }
}

fn Period.with_defaults(self, ranks: [ObservedRank]) -> Period {
  proved require every rank in ranks {
    every pipe in rank.pipes { are_in_time_order(pipe.readings) }
  }

  claim result.is_for(self, ranks)

  to = @to
    else ranks.flat_map(rank => rank.pipes.filter_map(pipe => pipe.readings.last()?.at)).max()
  Period { from: @from else to.map(end => end - default_length), to }
}

pub type Standing = wont_stay_tuned | lapsed | held | untried

// The counts and the worst are of the pipe's own lapses in the period, since it was repaired.
pub data PipeRecord { standing: Standing, slips: Size, found_off: Size, worst: Cents? }

pub data RankRecord { name: Name, pipes: List<PipeRecord> }  // Pipe 1 is first.
pub data TrackRecord { period: Period, ranks: List<RankRecord> }

// `in_period` is the pipe's lapses in the period, and `whose` says whose each of them is.
fn pipe_record(
  pipe: [Observation],
  period: Period,
  in_period: [Lapse],
  whose: [Whose],
) -> PipeRecord {
  claim result.sums_up(pipe, period, in_period, whose)

  var own = List<Lapse>()
  for i, lapse in in_period {
    invariant i <= whose.size and own == own_among(in_period, whose, i)

    if whose[i] is :own { own.push(lapse) }
  }

  standing: Standing = if own.size >= too_many {
    :wont_stay_tuned
  } else if not in_period.is_empty() {
    :lapsed
  } else if pipe.any(reading => reading.can_show_hold and period.has(reading.at)) {
    :held
  } else {
    :untried
  }

  PipeRecord {
    standing,
    slips: own.count(lapse => lapse.kind is :slip),
    found_off: own.count(lapse => lapse.kind is :found_off),
    worst: own.max_by(lapse => lapse.cents.abs())?.cents,
  }
}

fn rank_record(rank: ObservedRank, period: Period, tolerance: Cents) -> RankRecord {
  proved require every pipe in rank.pipes { are_in_time_order(pipe.readings) }
  claim if tolerance >= 0 { result.is_of(rank, period, tolerance.units) }

  periods = rank.pipes.map(pipe => period.since_repair(pipe.repairs))
  found = List.filled_by(rank.pipes.size, i => {
    lapses.find(rank.pipes[i].readings, tolerance).filter(lapse => periods[i].has(lapse.at))
  })

  whose = blame.judge(rank.pipes, found, tolerance)
  pipes = List.filled_by(
    found.size,
    i => pipe_record(rank.pipes[i].readings, periods[i], found[i], whose[i]),
  )
  RankRecord { name: rank.name, pipes }
}

// It takes all of an organ's ranks. An end of the period that isn't given gets its default.
pub fn compile(ranks: [ObservedRank], given: Period, tolerance: Cents) -> TrackRecord {
  proved require every rank in ranks {
    every pipe in rank.pipes { are_in_time_order(pipe.readings) }
  }

  claim result.period.is_for(given, ranks)
  claim result.ranks.size == ranks.size
  claim every i in 0..ranks.size {
    if tolerance >= 0 {
      result.ranks[i].is_of(ranks[i], result.period, tolerance.units)
    }
  }

  period = given.with_defaults(ranks)
  TrackRecord { period, ranks: ranks.map(rank => rank_record(rank, period, tolerance)) }
}

pub data Counts { wont_stay_tuned: Size, lapsed: Size, held: Size, untried: Size }

fn counts(pipes: [PipeRecord]) -> Counts {
  Counts {
    wont_stay_tuned: pipes.count(pipe => pipe.standing is :wont_stay_tuned),
    lapsed: pipes.count(pipe => pipe.standing is :lapsed),
    held: pipes.count(pipe => pipe.standing is :held),
    untried: pipes.count(pipe => pipe.standing is :untried),
  }
}

pub data RankCounts { rank: Name, counts: Flat<Counts> }

// The part of a track record that names no pipe.
pub data Overview { from: Moment?, to: Moment?, total: Counts, ranks: List<RankCounts> }
pub Overview is Json { writes_null = true }

pub fn TrackRecord.overview(self) -> Overview {
  claim result.from == @period.from and result.to == @period.to
  claim result.total.are_of(@ranks.flat_map(rank => rank.pipes))
  claim result.ranks.size == @ranks.size
  claim every i in 0..@ranks.size {
    result.ranks[i].rank == @ranks[i].name and result.ranks[i].counts.value.are_of(@ranks[i].pipes)
  }

  Overview {
    from: @period.from,
    to: @period.to,
    total: counts(@ranks.flat_map(rank => rank.pipes)),
    ranks: @ranks.map(rank => RankCounts { rank: rank.name, counts: Flat(counts(rank.pipes)) }),
  }
}

// `rank` and `pipe` are positions in the track record.
pub data Listed { rank: Size, pipe: Size, lapses: Size, worst: Cents }

// The pipes with lapses of their own. Most lapses come first, then the largest worst, and then the
// organ's order.
pub fn TrackRecord.listed(self) -> List<Listed> {
  var listed = List<Listed>()
  for rank, records in @ranks {
    for pipe, record in records.pipes {
      worst = record.worst else continue
      listed.push(Listed { rank, pipe, lapses: record.slips + record.found_off, worst })
    }
  }

  listed.sort_by(each => (-each.lapses, -each.worst.units.abs()))
  listed
}
