// A slow model of what the sample organ's logbook shows. It's written from README.md and NOTES.md,
// works in whole cents, and calls none of the code.
import ./address { Address }
import ./samples

pub table Rank | title: Str  | size: Int | lowest_hz: F64 | per_degree: F64 | offset: Int {
  principal    | "Principal" | 5         | 440.0          | 3.0             | 0
  celeste      | "Celeste"   | 5         | 440.0          | 3.0             | 12
  flute        | "Flute"     | 17        | 220.0          | 3.0             | 0
  twelfth      | "Twelfth"   | 5         | 1320.0         | 3.0             | 0
  oboe         | "Oboe"      | 5         | 440.0          | 0.5             | 0
}

// Each of these reaches five pipes in a row. Several reach the same ones, so that steps often meet.
pub table Way    | rank: Rank | first_pipe: Int {
  flute_by_rank  | :flute     | 13
  flute_at_8     | :flute     | 13
  flute_at_4     | :flute     | 13
  flute_at_4_top | :flute     | 13
  celeste        | :celeste   | 1
  twelfth        | :twelfth   | 1
  oboe           | :oboe      | 1
}

pub type Place = Int where 0 <= it < 5

fn Way.address(self, place: Place) -> Address {
  match self {
    :flute_at_8 => Address { stop: "Flute 8", key: 13 + place }
    :flute_at_4 => Address { stop: "Flute 4", key: 1 + place }
    :flute_at_4_top => Address { stop: "Flute 4", key: 13 + place }
    :twelfth => Address { stop: "Mixture II", key: 1 + place, rank: "Twelfth" }
    :flute_by_rank | :celeste | :oboe => Address { rank: @rank.title, pipe: @first_pipe + place }
  }
}

pub type Day = Int where 0 <= it <= 5
pub type Warmth = Int where -5 <= it <= 35
pub type Mistuning = Int where -9 <= it <= 9
pub type Tolerance = Int where 1 <= it <= 4

// A reading is made up from how far the pipe really is from where it should be. A survey reads
// every pipe, and there that's an amount for its rank plus one for its place in the rank.
pub type Action =
  | survey(Warmth, [Mistuning; 5], [Mistuning; 5])
  | measure(Way, Place, Warmth, Mistuning)
  | adjust(Way, Place)
  | adjust_rank(Rank)
  | adjust_mixture(Place)

// `is_repair` only matters to an adjustment.
pub data Step { day: Day, action: Action, is_repair: Bool }

pub fn Step.at(self) -> Moment { samples.on(@day) }

pub data Sample { address: Address, rank: Rank, pipe: Int, warmth: Int, mistuning: Int }

pub fn Rank.hertz(self, pipe: Int, warmth: Int, mistuning: Int) -> F64 {
  cents = F64(100 * (pipe - 1) + @offset + mistuning) + @per_degree * F64(warmth - 16)
  @lowest_hz * (cents / 1200.0).exp2()
}

pub fn Sample.hertz(self) -> F64 { @rank.hertz(@pipe, @warmth, @mistuning) }

// The pipe's temperature and true mistuning, if this step reads it.
fn Step.reading_of(self, rank: Rank, pipe: Int) -> (Int, Int)? {
  match @action {
    :survey(warmth, by_rank, by_place) => (warmth, by_rank[Int(rank)] + by_place[pipe % 5])
    :measure(way, place, warmth, mistuning)
      if way.rank == rank and way.first_pipe + place == pipe => (warmth, mistuning)
    else => none
  }
}

// What the voicer posts as readings.
pub fn Step.samples(self) -> List<Sample> {
  var taken = List<Sample>()
  for rank in Rank.all {
    for pipe in 1..=rank.size {
      (warmth, mistuning) = @reading_of(rank, pipe) else continue
      address = match @action {
        :measure(way, place, _, _) => way.address(place)
        else => Address { rank: rank.title, pipe }
      }

      taken.push(Sample { address, rank, pipe, warmth, mistuning })
    }
  }

  taken
}

// What the voicer posts as adjusted.
pub fn Step.adjusted(self) -> Address? {
  match @action {
    :adjust(way, place) => way.address(place)
    :adjust_rank(rank) => Address { rank: rank.title }
    :adjust_mixture(place) => Address { stop: "Mixture II", key: 1 + place }
    :survey(..) | :measure(..) => none
  }
}

fn Step.adjusts(self, rank: Rank, pipe: Int) -> Bool {
  match @action {
    :adjust(way, place) => way.rank == rank and way.first_pipe + place == pipe
    :adjust_rank(adjusted) => adjusted == rank
    :adjust_mixture(place) => rank is :principal | :twelfth and pipe == 1 + place
    :survey(..) | :measure(..) => false
  }
}

// The pipes that the step would leave with a reading and an adjustment on the same day, after these
// others. It's refused if there are any.
pub fn Step.clashes(self, others: [Step]) -> List<Text> {
  var pipes = List<Text>()
  for rank in Rank.all {
    for pipe in 1..=rank.size {
      has_other_kind = others.any(other => {
        other.day == @day
          and ((@adjusts(rank, pipe) and other.reading_of(rank, pipe) is not none)
            or (other.adjusts(rank, pipe) and @reading_of(rank, pipe) is not none))
      })

      if has_other_kind { pipes.push("{rank.title} pipe {pipe}") }
    }
  }

  pipes
}

// One pipe's true mistuning at each time that it's known, oldest first, and when it was adjusted.
pub data Diary { known: List<(Moment, Int)>, adjusted: List<Moment> }

// Each reading is a time and a mistuning, in the order of posting.
pub fn diary(readings: [(Moment, Int)], adjusted: [Moment]) -> Diary {
  times = Set.of(readings.map(((at, _)) => at)).keys().sorted().filter(at => not adjusted.has(at))
  Diary { known: times.filter_map(at => readings.last_where(each => each.0 == at)), adjusted }
}

fn apart(one: Moment, other: Moment) -> Duration { max(one - other, other - one) }

fn Diary.move(self, from: Moment, to: Moment) -> Int {
  first = @known.find_min_by(((at, _)) => (apart(at, from), at)) else return 0
  last = @known.find_min_by(((at, _)) => (apart(at, to), at)) else return 0
  var move = 0
  for i in first..last {
    ((start, before), (end, after)) = (@known[i], @known[i + 1])
    if not @adjusted.any(at => start < at < end) { move += after - before }
  }

  move
}

// The furthest that more than half of the pipes moved in one direction.
fn shift_of(moves: [Int]) -> Int {
  shared = moves.filter(move => {
    as_far = moves.count(other => other.sign() == move.sign() and other.abs() >= move.abs())
    moves.size > 1 and as_far * 2 > moves.size
  })

  shared.max_by(move => move.abs()) else 0
}

pub data Judged { verdict: Str, drift: Int = 0, shift: Int = 0, is_off_pitch: Bool }

pub fn judge(pipe: Diary, rank: [Diary], tolerance: Int) -> Judged {
  since = pipe.known.filter(((time, _)) => pipe.adjusted.all(adjusted => adjusted < time))
  is_off_pitch = since.last() is some((_, mistuning)) and mistuning.abs() > tolerance
  if since.size < 2 { return Judged { verdict: "unknown", is_off_pitch } }

  ((from, first), (to, latest)) = (since[0], since[since.size - 1])
  (drift, shift) = (latest - first, shift_of(rank.map(other => other.move(from, to))))
  verdict = if drift.abs() <= tolerance {
    if to - from >= 24h { "steady" } else { "unknown" }
  } else if (drift - shift).abs() <= min(tolerance, shift.abs()) {
    "moved_with_rank"
  } else {
    "wandering"
  }

  Judged { verdict, drift, shift, is_off_pitch }
}

// Its kind is "held" if it shows no lapse. Only a slip has `from`, the time of its baseline.
pub data Trial { time: Moment, kind: Str = "held", cents: Int = 0, from: Moment? = none }

pub fn trials(pipe: Diary, tolerance: Int) -> List<Trial> {
  var found = List<Trial>()

  // The readings between one adjustment and the next.
  for run in pipe.known.chunks_by(((time, _)) => pipe.adjusted.count(each => each < time)) {
    (start, left_at) = run[0]
    earlier = pipe.adjusted.filter(adjusted => adjusted < start)
    if not earlier.is_empty() and earlier.all(adjusted => start - adjusted >= 24h) {
      found.push(
        if left_at.abs() > tolerance {
          Trial { time: start, kind: "found_off", cents: left_at }
        } else {
          Trial { time: start }
        }
      )
    }

    var baseline = run[0]
    for (time, mistuning) in run[1..] {
      cents = mistuning - baseline.1
      if cents.abs() > tolerance {
        found.push(Trial { time, kind: "slip", cents, from: baseline.0 })
        baseline = (time, mistuning)
      } else if time - start >= 24h {
        found.push(Trial { time })
      }
    }
  }

  found
}

pub fn Trial.whose(self, rank: [Diary], tolerance: Int) -> Str {
  shift = shift_of(rank.map(other => if @from is some(from) {
    other.move(from, @time)
  } else {
    other.known.first_where(((time, _)) => apart(time, @time) <= 24h)?.1 else 0
  }))

  if (@cents - shift).abs() <= min(tolerance, shift.abs()) { "rank" } else { "own" }
}

fn diaries_of(steps: [Step], rank: Rank) -> List<Diary> {
  List.filled_by(
    rank.size,
    i => diary(
      steps.filter_map(step => (step.at(), (try step.reading_of(rank, i + 1)).1)),
      steps.filter(step => step.adjusts(rank, i + 1)).map(step => step.at()),
    ),
  )
}

fn judge_rank(steps: [Step], rank: Rank, tolerance: Int) -> List<Judged> {
  diaries = diaries_of(steps, rank)
  diaries.map(pipe => judge(pipe, diaries, tolerance))
}

// Each job's kind, rank, pipes and cents, in order.
pub fn work_list(steps: [Step], tolerance: Int) -> List<Text> {
  var jobs = List<(Int, Text)>()
  for rank in Rank.all {
    pipes = judge_rank(steps, rank, tolerance)
    for is_sharp in [true, false] {
      var moved = List<Int>(), largest = 0
      for i, pipe in pipes {
        if pipe.verdict != "moved_with_rank" or (pipe.drift > 0) != is_sharp { continue }
        moved.push(i + 1)
        if pipe.shift.abs() > largest.abs() { largest = pipe.shift }
      }

      if not moved.is_empty() { jobs.push((largest, "rank_shift {rank.title} {moved}")) }
    }

    for i, pipe in pipes {
      if pipe.verdict == "wandering" { jobs.push((pipe.drift, "wanderer {rank.title} [{i + 1}]")) }
    }
  }

  jobs.sorted_by(((cents, _)) => -cents.abs()).map(((cents, job)) => "{job} {cents}.00")
}

fn counts(pipes: [Judged]) -> List<Int> {
  verdicts: [Str] = ["steady", "wandering", "moved_with_rank", "unknown"]
  by_verdict = verdicts.map(verdict => pipes.count(pipe => pipe.verdict == verdict))
  [pipes.size] + by_verdict + [pipes.count(pipe => pipe.is_off_pitch)]
}

fn percent_steady(pipes: [Judged]) -> Text {
  judged = pipes.filter(pipe => pipe.verdict != "unknown")
  if judged.size <= pipes.size / 2 { return "null" }
  "{100 * judged.count(pipe => pipe.verdict == "steady") / judged.size}"
}

// The counts for each rank and then for the organ, in the order that a summary has them, and then
// the percentage.
pub fn summary(steps: [Step], tolerance: Int) -> List<Text> {
  ranks = Rank.all.map(rank => judge_rank(steps, rank, tolerance))
  rows = Rank.all.map(rank => "{rank.title} {counts(ranks[Int(rank)])}")
  all_pipes = ranks.flat_map(pipes => pipes)
  rows + ["total {counts(all_pipes)}", percent_steady(all_pipes)]
}

pub fn standing(trials: [Trial], own: [Trial]) -> Str {
  if own.size >= 3 { return "wont_stay_tuned" }
  if trials.any(trial => trial.kind != "held") { return "lapsed" }
  if trials.is_empty() { "untried" } else { "held" }
}

// The time of the pipe's latest repair by `to`, unless nothing in the organ has been read since.
fn fresh_start(steps: [Step], rank: Rank, pipe: Int, to: Moment?) -> Moment? {
  repairs = steps.filter(step => {
    step.is_repair
      and step.adjusts(rank, pipe)
      and (to is some(end) and step.at() <= end)
      and steps.any(other => other.adjusted() is none and other.day >= step.day)
  })

  repairs.map(step => step.at()).max()
}

// The period's ends, the counts for each rank and for the organ, and then each listed pipe.
pub fn track_record(
  steps: [Step],
  tolerance: Int,
  given_from: Moment? = none,
  given_to: Moment? = none,
) -> List<Text> {
  ranks = Rank.all.map(rank => diaries_of(steps, rank))
  times = ranks.flat_map(pipes => pipes.flat_map(pipe => pipe.known.map(((at, _)) => at)))
  to = given_to else times.max()
  from = given_from else to.map(end => end - 24h * 1095)

  names: [Str] = ["wont_stay_tuned", "lapsed", "held", "untried"]
  var rows: List<Text> = [[from, to].map(end => end.map(at => "{at}") else "null").join(" ")]
  var all_pipes = List<Str>(), listed = List<(Int, Int, Text)>()
  for rank in Rank.all {
    var standings = List<Str>()
    for i, pipe in ranks[Int(rank)] {
      repaired = fresh_start(steps, rank, i + 1, to)
      in_period = trials(pipe, tolerance).filter(trial => {
        is_forgotten = repaired is some(at) and trial.time < at
        not is_forgotten and from is some(start) and to is some(end) and start < trial.time <= end
      })

      own = in_period.filter(trial => {
        trial.kind != "held" and trial.whose(ranks[Int(rank)], tolerance) == "own"
      })

      standings.push(standing(in_period, own))
      worst = own.sorted_by(trial => (-trial.cents.abs(), trial.time)).first()?.cents else continue
      slips = own.count(trial => trial.kind == "slip")
      row = "{rank.title} {i + 1} {standings[i]} {slips} {own.size - slips} {worst}.00"
      listed.push((own.size, worst.abs(), row))
    }

    rows.push("{rank.title} {names.map(name => standings.count(each => each == name))}")
    all_pipes.append(standings)
  }

  rows.push("total {names.map(name => all_pipes.count(each => each == name))}")
  rows + listed.sorted_by(((lapses, worst, _)) => (-lapses, -worst)).map(each => each.2)
}
