// The routes that tell a voicer about their organ's pipes.
import error
import format { Flat }
import json { Json }
import server/http { Later, Request, Response, SignedIn }
import server/verbs { Verbs }
import ./access
import ./address { Address, Pipe }
import ./analysis
import ./blame { Whose }
import ./drift { ObservedRank }
import ./entry { Entry }
import ./findings { RankFindings, Verdict }
import ./lapses { LapseKind }
import ./organ { Name, Organ, PipeNumber, Target }
import ./pitch { Celsius, Cents, Hertz, Note, ShownCents, ShownHertz, shown_cents }
import ./query
import ./sorting
import ./state { database }
import ./track_record { Overview, Period, Standing }
import ./work_list { JobKind }

// For the routes that assess an organ. The largest takes a few seconds, in a read that gives other
// requests their turns. A read may pass `cpu`, but gets 500 if it does so just as it ends. So `cpu`
// is out of reach, and it's the server's time limit that stops a report.
pub const limits = http.Options { memory: 512 << 20, cpu: 60s }

pub fn add_routes(edit router: http.Router<Text>) {
  router.with(limits, group => {
    group.read("GET /organs/:id/pipes", pipes)
    group.read("GET /organs/:id/work-list", work)
    group.read("GET /organs/:id/history", pipe_history)
    group.read("GET /organs/:id/track-record", show_track_record)
  })
}

// The temperature that the voicer will tune at. Without it, targets are for the tuning scheme's.
data Weather is http.Query { celsius: Celsius? = none }

fn Weather.celsius_in(self, organ: Organ) -> Celsius { @celsius else organ.tuning.celsius }

data LatestReply { at: Moment, off_cents: ShownCents, is_off_pitch: Bool }
data DriftReply { from: Moment, to: Moment, cents: ShownCents, rank_shift_cents: ShownCents }

// `latest` and `drift` only go by the readings since the pipe was last adjusted.
data PipeReply {
  rank: Name,
  pipe: PipeNumber,
  note: Note,
  verdict: Verdict,
  target_hz: ShownHertz,
  times_adjusted: Int,
  latest: LatestReply?,
  drift: DriftReply?,
}

data PipesReply is Json { celsius: Celsius, pipes: List<PipeReply> }

fn pipe_reply(organ: Organ, rank: RankFindings, number: PipeNumber, celsius: Celsius) -> PipeReply {
  finding = rank.findings[number - 1]
  description = organ.ranks[rank.name]
  PipeReply {
    rank: rank.name,
    pipe: number,
    note: description.note(number),
    verdict: finding.verdict,
    target_hz: pitch.shown_hertz(organ.tuning.target(description, number).at(celsius)),
    times_adjusted: finding.times_adjusted,
    latest: finding.latest.map(point => LatestReply {
      at: point.at,
      off_cents: shown_cents(point.off),
      is_off_pitch: finding.is_off_pitch(organ.tolerance()),
    }),
    drift: finding.drift.map(moved => DriftReply {
      from: moved.from,
      to: moved.to,
      cents: shown_cents(moved.cents),
      rank_shift_cents: shown_cents(finding.rank_shift),
    }),
  }
}

data PipesQuery is http.Query { wanted: Flat<Address>, weather: Flat<Weather> }

fn pipes(caller: SignedIn<Text>, request: Request, id: Str, sent: Later<PipesQuery>) -> PipesReply {
  given = query.read(request, sent)
  (wanted, weather) = (given.wanted.value, given.weather.value)
  database.read(request, state => {
    viewer = access.viewer_for(caller)
    organ = access.organ(state, viewer, id)
    found = address.pipes_at(organ, wanted) catch mistake { fail mistake.error("query") }
    names = Set.of(found.map(pipe => pipe.rank)).keys()
    ranks =
      Map.of(analysis.findings_for(state, viewer, id, organ, names), rank => (rank.name, rank))

    celsius = weather.celsius_in(organ)
    pipes = found.map(pipe => pipe_reply(organ, ranks[pipe.rank], pipe.number, celsius))
    PipesReply { celsius, pipes }
  })
}

data JobReply { kind: JobKind, rank: Name, cents: ShownCents, pipes: List<PipeReply> }
data WorkReply is Json { organ: Name, celsius: Celsius, jobs: List<JobReply> }

// The list may have every pipe, so its JSON is written in the read too, which can take its time.
fn work(caller: SignedIn<Text>, request: Request, id: Str, sent: Later<Weather>) -> Response {
  weather = query.read(request, sent)
  database.read(request, state => {
    viewer = access.viewer_for(caller)
    organ = access.organ(state, viewer, id)
    ranks = analysis.findings_for(state, viewer, id, organ, organ.ranks.keys())

    celsius = weather.celsius_in(organ)
    jobs = work_list.ranked_jobs(ranks).map(job => JobReply {
      kind: job.kind,
      rank: ranks[job.rank].name,
      cents: shown_cents(job.cents),
      pipes: job.pipes.map(position => pipe_reply(organ, ranks[job.rank], position + 1, celsius)),
    })

    http.json_of(200, WorkReply { organ: organ.name, celsius, jobs })
  })
}

data LapseReply { kind: LapseKind, cents: ShownCents, whose: Whose }

// It has `hz`, `celsius` and `off_cents` if it's a reading, `lapse` if it shows one, and `repair`
// if it's an adjustment that was marked as one.
data EventReply {
  entry: Text,
  at: Moment,
  kind: EventKind,
  hz: Hertz? = none,
  celsius: Celsius? = none,
  off_cents: ShownCents? = none,
  lapse: LapseReply? = none,
  repair: Bool? = none,
}

type EventKind = reading | adjustment
data HistoryReply is Json { rank: Name, pipe: PipeNumber, events: List<EventReply> }

fn event_in(entry_id: Str, entry: Entry, pipe: Pipe, target: Target) -> EventReply? {
  if entry.adjusts(pipe) {
    return EventReply {
      entry: entry_id,
      at: entry.at,
      kind: :adjustment,
      repair: entry.shown_repair(),
    }
  }

  measurement = try entry.reading_of(pipe)
  EventReply {
    entry: entry_id,
    at: entry.at,
    kind: :reading,
    hz: measurement.hz,
    celsius: measurement.celsius,
    off_cents: shown_cents(drift.point(target, sorting.reading(entry.at, measurement)).off),
  }
}

// The events are oldest first. Of readings with the same time, the last is the one that counts.
fn add_lapses(
  edit events: List<EventReply>,
  rank: ObservedRank,
  pipe: PipeNumber,
  tolerance: Cents,
) {
  proved require every each in rank.pipes { lapses.are_in_time_order(each.readings) }

  found = lapses.find(rank.pipes[pipe - 1].readings, tolerance)
  whose = blame.judge_pipe(rank.pipes, pipe - 1, found, tolerance)
  for i, lapse in found {
    last = events.partition_point(event => event.at <= lapse.at) - 1
    events[last].lapse = LapseReply {
      kind: lapse.kind,
      cents: shown_cents(lapse.cents),
      whose: whose[i],
    }
  }
}

// All that the logbook says about one pipe, oldest first.
fn pipe_history(
  caller: SignedIn<Text>,
  request: Request,
  id: Str,
  sent: Later<Address>,
) -> HistoryReply {
  wanted = query.read(request, sent)
  database.read(request, state => {
    viewer = access.viewer_for(caller)
    organ = access.organ(state, viewer, id)
    pipe = address.only_pipe_at(organ, wanted) catch mistake { fail mistake.error("query") }
    target = organ.tuning.target(organ.ranks[pipe.rank], pipe.number)

    var events = List<EventReply>()
    access.each_entry(state, viewer, id, (entry_id, entry) => {
      if event_in(entry_id, entry, pipe, target) is some(event) { events.push(event) }
    })

    events.sort_by(event => event.at)
    rank = analysis.observations_for(state, viewer, id, organ, [pipe.rank])[0]
    add_lapses(edit events, rank, pipe.number, organ.tolerance())
    HistoryReply { rank: pipe.rank, pipe: pipe.number, events }
  })
}

data Dates is http.Query { from: Moment? = none, to: Moment? = none }

data RecordReply {
  rank: Name,
  pipe: PipeNumber,
  note: Note,
  standing: Standing,
  slips: Int,
  found_off: Int,
  worst_cents: ShownCents,
}

data TrackRecordReply is Json { overview: Flat<Overview>, pipes: List<RecordReply> }

// As with the work list, its JSON is written in the read.
fn show_track_record(
  caller: SignedIn<Text>,
  request: Request,
  id: Str,
  sent: Later<Dates>,
) -> Response {
  dates = query.read(request, sent)
  if dates.from is some(from) and dates.to is some(to) and from > to {
    fail error.with_field(error.bad_request("can't be later than to"), "from")
  }

  database.read(request, state => {
    viewer = access.viewer_for(caller)
    organ = access.organ(state, viewer, id)
    ranks = analysis.observations_for(state, viewer, id, organ, organ.ranks.keys())
    record =
      track_record.compile(ranks, Period { from: dates.from, to: dates.to }, organ.tolerance())

    pipes = record.listed().map(listed => {
      rank = record.ranks[listed.rank]
      found = rank.pipes[listed.pipe]
      RecordReply {
        rank: rank.name,
        pipe: listed.pipe + 1,
        note: organ.ranks[rank.name].note(listed.pipe + 1),
        standing: found.standing,
        slips: found.slips,
        found_off: found.found_off,
        worst_cents: shown_cents(listed.worst),
      }
    })

    http.json_of(200, TrackRecordReply { overview: Flat(record.overview()), pipes })
  })
}
