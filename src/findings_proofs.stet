// The rules that compare two assessments of a rank, and the lemmas for findings.stet.
part of findings

// Adjusting some pipes, later than all of their readings, changes nothing for any other pipe.
pub proof fn retuning_spares_other_pipes(
  before: [History],
  after: [History],
  tolerance: Cents,
  other: Size,
) {
  require other < before.size, after.size == before.size, after[other] == before[other]
  require every i in 0..before.size { after[i].is_retuning_of(before[i]) }
  claim assess_rank(after, tolerance)[other] == assess_rank(before, tolerance)[other]

  prove every i in 0..before.size { after[i].moves_as(before[i]) } by {
    drift.retuning_keeps_the_steps(before[i], after[i])
  }

  spec (was, now) = (assess_rank(before, tolerance)[other], assess_rank(after, tolerance)[other])
  same_shift(before, after, was, now)
}

// No verdict, drift or shift depends on the temperature, on an offset, or on how far an adjustment
// turned any pipe of the rank.
pub proof fn only_own_changes_count(
  one: [History],
  other: [History],
  tolerance: Cents,
  pipe: Size,
) {
  require pipe < one.size, other.size == one.size
  require every i in 0..one.size { other[i].has_same_own_changes(one[i]) }

  spec (was, now) = (assess_rank(one, tolerance)[pipe], assess_rank(other, tolerance)[pipe])
  claim now.verdict == was.verdict and now.drift == was.drift and now.rank_shift == was.rank_shift

  prove every i in 0..one.size { other[i].moves_as(one[i]) } by {
    drift.own_changes_decide_the_steps(other[i], one[i])
  }

  same_drift(one[pipe], other[pipe], was, now, tolerance)
  same_shift(one, other, was, now)
}

// No finding depends on which adjustments are repairs, and the work list is made from those alone.
pub proof fn repairs_change_no_finding(
  plain: [History],
  marked: [History],
  tolerance: Cents,
  pipe: Size,
) {
  require pipe < plain.size, marked.size == plain.size
  require every i in 0..plain.size { marked[i].is_same_but_for_repairs(plain[i]) }
  claim assess_rank(marked, tolerance)[pipe] == assess_rank(plain, tolerance)[pipe]

  only_own_changes_count(plain, marked, tolerance, pipe)
}

proof fn same_drift(one: History, other: History, was: Finding, now: Finding, tolerance: Cents) {
  require other.has_same_own_changes(one)
  require was.is_true_of(one, tolerance), now.is_true_of(other, tolerance)
  claim now.drift == was.drift

  prove every i in 0..one.readings.size { one.readings[i].at == other.readings[i].at }

  if was.drift is some(before) and now.drift is some(after) {
    prove before.from == after.from and before.to == after.to
    drift.own_changes_decide_a_step(other, one, after.from, after.to)
  }
}

proof fn same_shift(before: [History], after: [History], was: Finding, now: Finding) {
  require after.size == before.size, every i in 0..before.size { after[i].moves_as(before[i]) }
  require was.has_shift_of(before), now.has_shift_of(after), now.drift == was.drift
  claim was.drift is none or now.rank_shift == was.rank_shift

  if was.drift is some(dates) {
    prove every i in 0..before.size {
      after[i].move(dates.from, dates.to) == before[i].move(dates.from, dates.to)
    } by {
      drift.same_move(after[i], before[i], dates.from, dates.to)
    }

    spec moves = before.map(pipe => pipe.move(dates.from, dates.to))
    only_one_shift(moves, was.rank_shift.units, now.rank_shift.units)
  }
}

proof fn only_one_shift(moves: [Int], one: Int, other: Int) {
  require is_shift_of(moves, one), is_shift_of(moves, other)
  claim one == other
}

proof fn middle_is_shift(sorted: [Cents], shift: Int) {
  require sorted.size >= 2, sorted.is_sorted()
  require shift
    == max(sorted[(sorted.size - 1) / 2].units, 0) + min(sorted[sorted.size / 2].units, 0)
  claim is_shift_of(sorted.map(move => move.units), shift)

  spec (low, high) = ((sorted.size - 1) / 2, sorted.size / 2)
  prove sorted[..low + 1].count(move => move.units > max(shift, 0)) == 0
  prove sorted.count(move => move.units > max(shift, 0)) * 2 <= sorted.size
  prove sorted[high..].count(move => move.units < min(shift, 0)) == 0
  prove sorted.count(move => move.units < min(shift, 0)) * 2 <= sorted.size
  prove if shift > 0 { sorted.count(move => move.units >= shift) * 2 > sorted.size }
  prove if shift < 0 { sorted.count(move => move.units <= shift) * 2 > sorted.size }
}
