// What track_record.stet's claims mean, as README.md describes it. None of this is built.
part of track_record

// Whether the period has the ends that were given, and the default for each that wasn't.
pub spec fn Period.is_for(self, given: Period, ranks: [ObservedRank]) -> Bool {
  @from == (given.from else @to.map(end => end - 26_280h))
    and if given.to is none {
      (@to is none or any rank in ranks {
        any pipe in rank.pipes {
          any reading in pipe.readings { @to == reading.at }
        }
      })
        and every rank in ranks {
          every pipe in rank.pipes {
            every reading in pipe.readings { @to is some(end) and reading.at <= end }
          }
        }
    } else {
      @to == given.to
    }
}

spec fn Period.holds(self, at: Moment) -> Bool {
  @from is some(start) and start < at and @to is some(end) and at <= end
}

// Whether it holds the times in `whole` that no repair comes after, by the end of `whole`.
spec fn Period.is_fresh_part_of(self, whole: Period, repairs: [Moment]) -> Bool {
  every at: Moment {
    @holds(at)
      == (whole.holds(at)
        and every repair in repairs { not (whole.to is some(end) and at <= repair <= end) })
  }
}

// Those of the first `count` lapses that are the pipe's own.
spec fn own_among(found: [Lapse], whose: [Whose], count: Int) -> [Lapse] {
  if not (0 < count <= min(found.size, whose.size)) { return [] }
  earlier = own_among(found, whose, count - 1)
  if whose[count - 1] is :own { earlier + [found[count - 1]] } else { earlier }
}

// Whether the record follows from these lapses in the period, and whose they are.
spec fn PipeRecord.sums_up(
  self,
  pipe: [Observation],
  period: Period,
  found: [Lapse],
  whose: [Whose],
) -> Bool {
  opaque
  own = own_among(found, whose, found.size)
  is_tried = any reading in pipe { reading.can_show_hold and period.holds(reading.at) }
  is_standing_due = match @standing {
    :wont_stay_tuned => own.size >= 3
    :lapsed => own.size < 3 and found.size > 0
    :held => found.size == 0 and is_tried
    :untried => found.size == 0 and not is_tried
  }

  is_worst_due = match @worst {
    none => own.size == 0
    some(worst) => any k in 0..own.size {
      own[k].cents == worst
        and (every i in 0..k { own[i].cents.units.abs() < worst.units.abs() })
        and every lapse in own { lapse.cents.units.abs() <= worst.units.abs() }
    }
  }

  whose.size >= found.size
    and is_standing_due
    and is_worst_due
    and @slips == own.count(lapse => lapse.kind is :slip)
    and @found_off == own.count(lapse => lapse.kind is :found_off)
}

// Whether each pipe's record follows from those of all its lapses that are in the period, and
// since it was repaired.
pub spec fn RankRecord.is_of(self, rank: ObservedRank, period: Period, tolerance: Int) -> Bool {
  opaque
  @name == rank.name and @pipes.size == rank.pipes.size and every i in 0..@pipes.size {
    any fresh: Period {
      fresh.is_fresh_part_of(period, rank.pipes[i].repairs)
        and @pipes[i].is_of(rank.pipes[i].readings, rank, fresh, tolerance)
    }
  }
}

spec fn PipeRecord.is_of(
  self,
  pipe: [Observation],
  rank: ObservedRank,
  period: Period,
  tolerance: Int,
) -> Bool {
  any found: List<Lapse> {
    in_period = found.filter(lapse => period.holds(lapse.at))
    lapses.are_lapses_of(found, pipe, tolerance)
      and found.strictly_sorted((a, b) => a.at < b.at)
      and any whose: List<Whose> {
        blame.are_due(whose, in_period, rank.pipes, tolerance)
          and @sums_up(pipe, period, in_period, whose)
      }
  }
}

pub spec fn Counts.are_of(self, pipes: [PipeRecord]) -> Bool {
  @wont_stay_tuned + @lapsed + @held + @untried == pipes.size
    and @wont_stay_tuned == pipes.count(pipe => pipe.standing is :wont_stay_tuned)
    and @lapsed == pipes.count(pipe => pipe.standing is :lapsed)
    and @held == pipes.count(pipe => pipe.standing is :held)
}

// Marking one more repair of a pipe makes no difference to whether a later trial counts.
pub proof fn a_repair_hides_nothing_later(
  period: Period,
  plain: [Moment],
  marked: [Moment],
  repair: Moment,
  trial: Moment,
) {
  require repair < trial, every at: Moment { marked.has(at) == (at == repair or plain.has(at)) }
  claim period.since_repair(marked).has(trial) == period.since_repair(plain).has(trial)
}
