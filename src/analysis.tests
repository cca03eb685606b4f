// Compares the whole path from a logbook to its reports with the slow model.
import server/private_rows { Private }
import server/saved_state
import ./address
import ./drawn_organ { OrganStep }
import ./entry { Measurement }
import ./model
import ./pitch { Celsius, GivenCents }
import ./samples
import ./summary { Tally }
import ./track_record { Counts, TrackRecord }
import ./work_list

fn entry_for(organ: Organ, step: OrganStep) -> Entry {
  var entry = Entry { at: step.at(), remark: "" }
  for sample in step.samples() {
    measurement = Measurement { hz: sample.hertz(), celsius: Celsius.units(sample.warmth * 100) }
    entry.add_reading(address.only_pipe_at(organ, sample.address), measurement)
  }

  if step.adjusted() is some(given) {
    entry.is_repair = step.is_repair
    for pipe in address.pipes_at(organ, given) { entry.add_adjusted(pipe) }
  }

  entry
}

fn row(title: Str, tally: Tally) -> Text {
  Tally { pipes, steady, wandering, moved_with_rank, unknown, off_pitch } = tally
  "{title} {[pipes, steady, wandering, moved_with_rank, unknown, off_pitch]}"
}

// Stores the sample organ and its logbook for Ann, with the id "organ".
fn stored(steps: [OrganStep], tolerance: drawn_organ.Tolerance) -> (State, Viewer, Organ) {
  organ = Organ { ..samples.organ(), tolerance_cents: GivenCents.units(tolerance * 1000) }
  viewer = access.writer_for(saved_state.fake_tx("ann", Moment.epoch()))
  var state = State {}
  state.organs.insert(viewer.key("organ"), Private("ann", organ))
  for i, step in steps {
    state.logbook.insert(
      viewer.entry_key("organ", i.zero_pad(9)),
      Private("ann", entry_for(organ, step)),
    )
  }

  (state, viewer, organ)
}

test "the work list and the summary agree with a plain model" (
  steps: List<OrganStep>,
  tolerance: drawn_organ.Tolerance,
) {
  (state, viewer, organ) = stored(steps, tolerance)
  ranks = findings_for(state, viewer, "organ", organ, organ.ranks.keys())
  jobs = work_list.ranked_jobs(ranks).map(job => {
    numbers = job.pipes.map(position => position + 1)
    "{job.kind} {ranks[job.rank].name} {numbers} {pitch.shown_cents(job.cents)}"
  })

  expect jobs == model.work_list(steps, tolerance)

  found = summary_for(state, viewer, "organ")
  rows = found.ranks.map(rank => row(rank.rank, rank.tally.value)) + [row("total", found.total)]
  percent = found.percent_steady.map(number => "{number}") else "null"
  expect rows + [percent] == model.summary(steps, tolerance)
}

fn standings_row(title: Str, counts: Counts) -> Text {
  "{title} {[counts.wont_stay_tuned, counts.lapsed, counts.held, counts.untried]}"
}

fn record_for(
  steps: [OrganStep],
  tolerance: drawn_organ.Tolerance,
  given: Period = Period {},
) -> TrackRecord {
  (state, viewer, organ) = stored(steps, tolerance)
  ranks = observations_for(state, viewer, "organ", organ, organ.ranks.keys())
  track_record.compile(ranks, given, organ.tolerance())
}

test "the track record for any period agrees with a plain model" (
  steps: List<OrganStep>,
  tolerance: drawn_organ.Tolerance,
  from: drawn_organ.Day?,
  to: drawn_organ.Day?,
) {
  given = Period { from: from.map(day => samples.on(day)), to: to.map(day => samples.on(day)) }
  record = record_for(steps, tolerance, given)
  overview = record.overview()
  period = [overview.from, overview.to].map(end => end.map(at => "{at}") else "null")
  rows = overview.ranks.map(rank => standings_row(rank.rank, rank.counts.value))
  pipes = record.listed().map(listed => {
    rank = record.ranks[listed.rank]
    found = rank.pipes[listed.pipe]
    lapses = "{found.slips} {found.found_off} {pitch.shown_cents(listed.worst)}"
    "{rank.name} {listed.pipe + 1} {found.standing} {lapses}"
  })

  expect [period.join(" ")] + rows + [standings_row("total", overview.total)] + pipes
    == model.track_record(steps, tolerance, given.from, given.to)
}

fn findings_after(steps: [OrganStep]) -> List<RankFindings> {
  (state, viewer, organ) = stored(steps, 3)
  findings_for(state, viewer, "organ", organ, organ.ranks.keys())
}

test "no finding depends on which adjustments are repairs" (steps: List<OrganStep>) {
  expect findings_after(steps)
    == findings_after(steps.map(step => OrganStep { ..step, is_repair: false }))
}

test "marking a repair changes nothing after it, and nothing of another rank" (
  steps: List<OrganStep>,
  day: drawn_organ.Day,
  rank: drawn_organ.Rank,
) {
  plain = OrganStep { day, action: :adjust_rank(rank), is_repair: false }
  marked = record_for(steps + [OrganStep { ..plain, is_repair: true }], 3)
  whole = record_for(steps + [plain], 3)
  since = record_for(steps + [plain], 3, Period { from: plain.at() })

  has_begun = whole.period.to is some(end) and plain.at() <= end
  expect marked.period == whole.period
  for i, found in marked.ranks {
    expect found == if i == Int(rank) and has_begun { since.ranks[i] } else { whole.ranks[i] }
  }
}

test "a repair that's later than every reading changes no period's track record" (
  steps: List<OrganStep>,
  rank: drawn_organ.Rank,
  from: drawn_organ.Day?,
) {
  earlier = steps.filter(step => step.day < 5)
  repair = OrganStep { day: 5, action: :adjust_rank(rank), is_repair: true }
  to: Int? = each(none, some(5), some(99))
  given = Period { from: from.map(day => samples.on(day)), to: to.map(day => samples.on(day)) }
  expect record_for(earlier + [repair], 3, given) == record_for(earlier, 3, given)
}
