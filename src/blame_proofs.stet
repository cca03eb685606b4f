// What blame.stet's claims mean, as README.md describes it. None of this is built.
part of blame

// How far a pipe had moved by a date, or how far off it was found then.
pub spec fn figure_at(kind: LapseKind, pipe: [Observation], date: Moment) -> Int {
  opaque
  match kind {
    :slip => pipe.get(drift.nearest_to(pipe.map(each => each.at), date) else 0)?.moved.units else 0
    :found_off => pipe.first_where(each => -24h <= each.at - date <= 24h)?.off.units else 0
  }
}

// What a pipe contributes to its rank's shift for this lapse.
pub spec fn move_for(lapse: Lapse, pipe: [Observation]) -> Int {
  match lapse.kind {
    :slip => figure_at(:slip, pipe, lapse.at) - figure_at(:slip, pipe, lapse.from)
    :found_off => figure_at(:found_off, pipe, lapse.at)
  }
}

// For a slip, that's the move that a verdict goes by.
pub proof fn slips_go_by_moves(history: History, pipe: [Observation], lapse: Lapse) {
  require history.has_observations(pipe), lapse.kind is :slip
  claim move_for(lapse, pipe) == history.move(lapse.from, lapse.at)

  prove pipe.map(each => each.at) == history.moments()
}

// A lapse is the rank's just when the table of verdicts gives `moved_with_rank`.
pub spec fn Whose.is_due(self, lapse: Lapse, rank: [ObservedPipe], tolerance: Int) -> Bool {
  opaque
  every shift: Int {
    if 0 <= tolerance < lapse.cents.units.abs()
        and findings.is_shift_of(rank.map(pipe => move_for(lapse, pipe.readings)), shift) {
      (self is :rank)
        == (findings.due_verdict(lapse.cents.units, shift, tolerance) is :moved_with_rank)
    }
  }
}

// That there's an answer for every lapse is left to the guards on reading them.
pub spec fn are_due(judged: [Whose], asked: [Lapse], rank: [ObservedPipe], tolerance: Int) -> Bool {
  judged.size <= asked.size
    and every i in 0..judged.size { judged[i].is_due(asked[i], rank, tolerance) }
}

spec fn Figure.is_of(self, kind: LapseKind, pipe: [Observation], date: Moment) -> Bool {
  date.micros() <= @until and every later: Moment {
    if date <= later and later.micros() <= @until { figure_at(kind, pipe, later) == @cents.units }
  }
}

spec fn Gauge.is_of(self, rank: [ObservedPipe]) -> Bool {
  @cents.size == rank.size and @until.size == rank.size and every i in 0..rank.size {
    every date: Moment {
      if @date <= date.micros() <= @until[i] {
        figure_at(@kind, rank[i].readings, date) == @cents[i].units
      }
    }
  }
}

spec fn Gauge.is_up_to_date(self) -> Bool {
  every until in @until { until >= @date }
}

spec fn are_figures_at(
  cents: [Cents],
  kind: LapseKind,
  rank: [ObservedPipe],
  date: Moment,
) -> Bool {
  cents.size == rank.size
    and every i in 0..rank.size { cents[i].units == figure_at(kind, rank[i].readings, date) }
}
