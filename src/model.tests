// A slow model of what a logbook shows. It's written from README.md and NOTES.md, works in whole
// cents, and calls none of the code. Its first half judges the pipes of any rank, and its second
// makes the reports on a drawn logbook of the sample organ.
import ./drawn_organ { OrganStep, Rank }

// One pipe's true mistuning at each time that it's known, oldest first, and when it was adjusted.
pub data Diary { known: List<(Moment, Int)>, adjusted: List<Moment> }

// Each reading is a time and a mistuning, in the order of posting.
pub fn diary(readings: [(Moment, Int)], adjusted: [Moment]) -> Diary {
  times = Set.of(readings.map(((at, _)) => at)).keys().sorted().filter(at => not adjusted.has(at))
  Diary { known: times.filter_map(at => readings.last_where(each => each.0 == at)), adjusted }
}

fn apart(one: Moment, other: Moment) -> Duration { max(one - other, other - one) }

fn Diary.move(self, from: Moment, to: Moment) -> Int {
  first = @known.find_min_by(((at, _)) => (apart(at, from), at)) else return 0
  last = @known.find_min_by(((at, _)) => (apart(at, to), at)) else return 0
  var move = 0
  for i in first..last {
    ((start, before), (end, after)) = (@known[i], @known[i + 1])
    if not @adjusted.any(at => start < at < end) { move += after - before }
  }

  move
}

// The furthest that more than half of the pipes moved in one direction.
fn shift_of(moves: [Int]) -> Int {
  shared = moves.filter(move => {
    as_far = moves.count(other => other.sign() == move.sign() and other.abs() >= move.abs())
    moves.size > 1 and as_far * 2 > moves.size
  })

  shared.max_by(move => move.abs()) else 0
}

pub data Judged { verdict: Str, drift: Int = 0, shift: Int = 0, is_off_pitch: Bool }

pub fn judge(pipe: Diary, rank: [Diary], tolerance: Int) -> Judged {
  since = pipe.known.filter(((time, _)) => pipe.adjusted.all(adjusted => adjusted < time))
  is_off_pitch = since.last() is some((_, mistuning)) and mistuning.abs() > tolerance
  if since.size < 2 { return Judged { verdict: "unknown", is_off_pitch } }

  ((from, first), (to, latest)) = (since[0], since[since.size - 1])
  (drift, shift) = (latest - first, shift_of(rank.map(other => other.move(from, to))))
  verdict = if drift.abs() <= tolerance {
    if to - from >= 24h { "steady" } else { "unknown" }
  } else if (drift - shift).abs() <= min(tolerance, shift.abs()) {
    "moved_with_rank"
  } else {
    "wandering"
  }

  Judged { verdict, drift, shift, is_off_pitch }
}

// Its kind is "held" if it shows no lapse. Only a slip has `from`, the time of its baseline.
pub data Trial { time: Moment, kind: Str = "held", cents: Int = 0, from: Moment? = none }

pub fn trials(pipe: Diary, tolerance: Int) -> List<Trial> {
  var found = List<Trial>()

  // The readings between one adjustment and the next.
  for run in pipe.known.chunks_by(((time, _)) => pipe.adjusted.count(each => each < time)) {
    (start, left_at) = run[0]
    earlier = pipe.adjusted.filter(adjusted => adjusted < start)
    if not earlier.is_empty() and earlier.all(adjusted => start - adjusted >= 24h) {
      found.push(
        if left_at.abs() > tolerance {
          Trial { time: start, kind: "found_off", cents: left_at }
        } else {
          Trial { time: start }
        }
      )
    }

    var baseline = run[0]
    for (time, mistuning) in run[1..] {
      cents = mistuning - baseline.1
      if cents.abs() > tolerance {
        found.push(Trial { time, kind: "slip", cents, from: baseline.0 })
        baseline = (time, mistuning)
      } else if time - start >= 24h {
        found.push(Trial { time })
      }
    }
  }

  found
}

pub fn Trial.whose(self, rank: [Diary], tolerance: Int) -> Str {
  shift = shift_of(rank.map(other => if @from is some(from) {
    other.move(from, @time)
  } else {
    other.known.first_where(((time, _)) => apart(time, @time) <= 24h)?.1 else 0
  }))

  if (@cents - shift).abs() <= min(tolerance, shift.abs()) { "rank" } else { "own" }
}

fn diaries_of(steps: [OrganStep], rank: Rank) -> List<Diary> {
  List.filled_by(
    rank.size,
    i => diary(
      steps.filter_map(step => (step.at(), (try step.reading_of(rank, i + 1)).1)),
      steps.filter(step => step.adjusts(rank, i + 1)).map(step => step.at()),
    ),
  )
}

fn judge_rank(steps: [OrganStep], rank: Rank, tolerance: Int) -> List<Judged> {
  diaries = diaries_of(steps, rank)
  diaries.map(pipe => judge(pipe, diaries, tolerance))
}

// Each job's kind, rank, pipes and cents, in order.
pub fn work_list(steps: [OrganStep], tolerance: Int) -> List<Text> {
  var jobs = List<(Int, Text)>()
  for rank in Rank.all {
    pipes = judge_rank(steps, rank, tolerance)
    for is_sharp in [true, false] {
      var moved = List<Int>(), largest = 0
      for i, pipe in pipes {
        if pipe.verdict != "moved_with_rank" or (pipe.drift > 0) != is_sharp { continue }
        moved.push(i + 1)
        if pipe.shift.abs() > largest.abs() { largest = pipe.shift }
      }

      if not moved.is_empty() { jobs.push((largest, "rank_shift {rank.title} {moved}")) }
    }

    for i, pipe in pipes {
      if pipe.verdict == "wandering" { jobs.push((pipe.drift, "wanderer {rank.title} [{i + 1}]")) }
    }
  }

  jobs.sorted_by(((cents, _)) => -cents.abs()).map(((cents, job)) => "{job} {cents}.00")
}

fn counts(pipes: [Judged]) -> List<Int> {
  verdicts: [Str] = ["steady", "wandering", "moved_with_rank", "unknown"]
  by_verdict = verdicts.map(verdict => pipes.count(pipe => pipe.verdict == verdict))
  [pipes.size] + by_verdict + [pipes.count(pipe => pipe.is_off_pitch)]
}

fn percent_steady(pipes: [Judged]) -> Text {
  judged = pipes.filter(pipe => pipe.verdict != "unknown")
  if judged.size <= pipes.size / 2 { return "null" }
  "{100 * judged.count(pipe => pipe.verdict == "steady") / judged.size}"
}

// The counts for each rank and then for the organ, in the order that a summary has them, and then
// the percentage.
pub fn summary(steps: [OrganStep], tolerance: Int) -> List<Text> {
  ranks = Rank.all.map(rank => judge_rank(steps, rank, tolerance))
  rows = Rank.all.map(rank => "{rank.title} {counts(ranks[Int(rank)])}")
  all_pipes = ranks.flat_map(pipes => pipes)
  rows + ["total {counts(all_pipes)}", percent_steady(all_pipes)]
}

pub fn standing(trials: [Trial], own: [Trial]) -> Str {
  if own.size >= 3 { return "wont_stay_tuned" }
  if trials.any(trial => trial.kind != "held") { return "lapsed" }
  if trials.is_empty() { "untried" } else { "held" }
}

// The time of the pipe's latest repair by `to`, unless nothing in the organ has been read since.
fn fresh_start(steps: [OrganStep], rank: Rank, pipe: Int, to: Moment?) -> Moment? {
  repairs = steps.filter(step => {
    step.is_repair
      and step.adjusts(rank, pipe)
      and (to is some(end) and step.at() <= end)
      and steps.any(other => other.adjusted() is none and other.day >= step.day)
  })

  repairs.map(step => step.at()).max()
}

// The period's ends, the counts for each rank and for the organ, and then each listed pipe.
pub fn track_record(
  steps: [OrganStep],
  tolerance: Int,
  given_from: Moment? = none,
  given_to: Moment? = none,
) -> List<Text> {
  ranks = Rank.all.map(rank => diaries_of(steps, rank))
  times = ranks.flat_map(pipes => pipes.flat_map(pipe => pipe.known.map(((at, _)) => at)))
  to = given_to else times.max()
  from = given_from else to.map(end => end - 24h * 1095)

  names: [Str] = ["wont_stay_tuned", "lapsed", "held", "untried"]
  var rows: List<Text> = [[from, to].map(end => end.map(at => "{at}") else "null").join(" ")]
  var all_pipes = List<Str>(), listed = List<(Int, Int, Text)>()
  for rank in Rank.all {
    var standings = List<Str>()
    for i, pipe in ranks[Int(rank)] {
      repaired = fresh_start(steps, rank, i + 1, to)
      in_period = trials(pipe, tolerance).filter(trial => {
        is_forgotten = repaired is some(at) and trial.time < at
        not is_forgotten and from is some(start) and to is some(end) and start < trial.time <= end
      })

      own = in_period.filter(trial => {
        trial.kind != "held" and trial.whose(ranks[Int(rank)], tolerance) == "own"
      })

      standings.push(standing(in_period, own))
      worst = own.sorted_by(trial => (-trial.cents.abs(), trial.time)).first()?.cents else continue
      slips = own.count(trial => trial.kind == "slip")
      row = "{rank.title} {i + 1} {standings[i]} {slips} {own.size - slips} {worst}.00"
      listed.push((own.size, worst.abs(), row))
    }

    rows.push("{rank.title} {names.map(name => standings.count(each => each == name))}")
    all_pipes.append(standings)
  }

  rows.push("total {names.map(name => all_pipes.count(each => each == name))}")
  rows + listed.sorted_by(((lapses, worst, _)) => (-lapses, -worst)).map(each => each.2)
}
