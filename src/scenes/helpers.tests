// What the scenes share. A scene runs the real server on a simulated network, disk and clock, and
// this folder has a file of them for each subject.
import json
import server/scenarios { Reply, TestClient, anonymous, as_user }

pub fn sign_up(name: Str) -> TestClient {
  as_user(name).with_login(anonymous().post("/join", "name={name}&password={name}+password", :form))
}

pub fn log_in(name: Str) -> TestClient {
  as_user(name)
    .with_login(anonymous().post("/login", "name={name}&password={name}+password", :form))
}

// The status, and the error if there is one.
pub fn outcome(reply: Reply) -> Text {
  status = reply.status()
  if status < 400 { "{status}" } else { "{status} {reply.text_at("error")}" }
}

// A rank's name, its number of pipes and its lowest note.
pub type Compass = (Str, Int, Str)

// Describes an organ with A4 at 440 Hz at 16 °C, whose ranks all rise 3 cents for each degree.
// `stops` is JSON.
pub fn describe(ranks: [Compass], stops: Str? = none) -> Text {
  var described = json.object()
  for (name, pipes, lowest_note) in ranks {
    rank = json.object().put("pipes", pipes).put("lowest_note", lowest_note)
    described = described.object(name, rank.put("cents_per_degree", 3))
  }

  tuning = json.object().put("a4_hz", 440).put("celsius", 16)
  organ = json.object().put("name", "St Anne's").object("tuning", tuning).object("ranks", described)
  if stops is some(given) { organ.raw("stops", given).finish() } else { organ.finish() }
}

// Describes the organ that most scenes use, which has one rank.
pub fn flute(pipes: Int = 5) -> Text { describe([("Flute", pipes, "C3")]) }

pub fn with_tolerance(description: Str, cents: Int) -> Text {
  description.replace(`"ranks"`, "\"tolerance_cents\": {cents}, \"ranks\"")
}

// A whole post for the sample organ, for scenes that don't mind what's read or that edit its text.
pub const oboe_readings = `{"at": "2027-01-04T10:00:00Z", "celsius": 16, "readings": [{"rank": "Oboe", "pipe": 5, "hz": 554}]}`

// An organ that's registered with the server, and its voicer.
pub data TestOrgan { voicer: TestClient, path: Text, description: Text }

pub fn register(voicer: TestClient, description: Str) -> TestOrgan {
  id = voicer.post("/organs", description).text_at("id")
  TestOrgan { voicer, path: "/organs/{id}", description }
}

// Signs Ann up, and registers her first organ.
pub fn add_organ(description: Str) -> TestOrgan { register(sign_up("ann"), description) }

// These take the part of a route that follows the organ's own path.
pub fn TestOrgan.get(self, route: Str = "") -> Reply { @voicer.get(@path + route) }
pub fn TestOrgan.delete(self, route: Str = "") -> Reply { @voicer.delete(@path + route) }
pub fn TestOrgan.post(self, route: Str, body: Str) -> Reply { @voicer.post(@path + route, body) }

pub fn TestOrgan.amend(self, description: Str) -> Reply { @voicer.put(@path, description) }

pub fn TestOrgan.post_readings(self, at: Moment, readings: [Text], celsius: Int = 16) -> Reply {
  body = json.object().put("at", at).put("celsius", celsius).raw_list("readings", readings)
  @post("/readings", body.finish())
}

// `pipes` is addresses, with commas between them. `repair` is JSON, and none leaves it out.
pub fn TestOrgan.post_adjustment(self, at: Moment, pipes: Str, repair: Str? = none) -> Reply {
  var body = json.object().put("at", at).raw("pipes", "[{pipes}]")
  if repair is some(sent) { body = body.raw("repair", sent) }
  @post("/adjustments", body.finish())
}

// This takes notes with no flats, such as C3 or F#4.
fn semitones_above_a4(note: Str) -> Int {
  degree = "C D EF G A B".find(note[0]) else panic("it starts with a letter")
  octave = note.last_bytes(1).to_int() else panic("it ends with an octave")
  12 * (octave - 4) + degree + note.count("#") - 9
}

// Readings of a run of a rank's pipes, each so many cents from its target. The targets come from
// the description by the formula in README.md, and not from the code that's being tested.
pub fn TestOrgan.readings(
  self,
  errors: [F64],
  first_pipe: Int = 1,
  rank: Str = "Flute",
  celsius: Int = 16,
) -> List<Text> {
  organ = json.parse(@description)
  described = organ.at("ranks").at(rank)
  a4_hz = 440.0 * (described.at("harmonic").opt_float() else 1.0)
  lowest = F64(100 * semitones_above_a4(described.at("lowest_note").text()))
    + (described.at("offset_cents").opt_float() else 0.0)
    + described.at("cents_per_degree").float() * F64(celsius - 16)

  List.filled_by(errors.size, i => {
    pipe = first_pipe + i
    hz = a4_hz * ((lowest + F64(100 * (pipe - 1)) + errors[i]) / 1200.0).exp2()
    json.object().put("rank", rank).put("pipe", pipe).put("hz", hz).finish()
  })
}

// Posts those readings, which have to be saved.
pub fn TestOrgan.read(
  self,
  at: Moment,
  errors: [F64],
  first_pipe: Int = 1,
  rank: Str = "Flute",
  celsius: Int = 16,
) {
  expect @post_readings(at, @readings(errors, first_pipe, rank, celsius), celsius).status() == 201
}

pub fn numbers(first: Int, last: Int) -> List<Int> {
  List.filled_by(last - first + 1, i => first + i)
}

// The addresses of a run of the Flute's pipes.
pub fn flute_pipes(first: Int, last: Int) -> Text {
  numbers(first, last).map(pipe => "\{\"rank\": \"Flute\", \"pipe\": {pipe}}").join(",")
}

// Posts an adjustment of those pipes, which has to be saved.
pub fn TestOrgan.adjust(self, at: Moment, first: Int, last: Int) {
  expect @post_adjustment(at, flute_pipes(first, last)).status() == 201
}

pub fn TestOrgan.logbook_size(self) -> Int { @get("/logbook?limit=200").int_at("entries.size") }

// Each job's kind, size and pipes.
pub fn TestOrgan.jobs(self) -> List<Text> {
  work = @get("/work-list")
  List.filled_by(work.int_at("jobs.size"), i => {
    job = "jobs.{i}"
    pipes =
      List.filled_by(work.int_at("{job}.pipes.size"), k => work.int_at("{job}.pipes.{k}.pipe"))
    "{work.text_at("{job}.kind")} {work.json_at("{job}.cents")} {pipes}"
  })
}

// One of the summary's counts for the whole organ.
pub fn TestOrgan.total(self, count: Str) -> Int { @get("/summary").int_at("total.{count}") }

// The verdict on each of the Flute's pipes.
pub fn TestOrgan.verdicts(self) -> List<Text> {
  found = @get("/pipes?rank=Flute")
  List.filled_by(found.int_at("pipes.size"), i => found.text_at("pipes.{i}.verdict"))
}

// A Flute pipe's drift, and its rank's shift over the same dates.
pub fn TestOrgan.drift_and_shift(self, pipe: Int) -> Text {
  found = @get("/pipes?rank=Flute&pipe={pipe}")
  "{found.json_at("pipes.0.drift.cents")} {found.json_at("pipes.0.drift.rank_shift_cents")}"
}

// Returns the path of a new link for the church.
pub fn TestOrgan.make_link(self) -> Text { @post("/church-link", "").text_at("path") }

pub fn TestOrgan.church_summary(self, query: Str = "") -> Reply {
  anonymous().get(@make_link() + query)
}

// It also checks that the church is shown just what the voicer is.
pub fn TestOrgan.percent_steady(self) -> Text {
  summary = @get("/summary")
  expect @church_summary().body == summary.body
  summary.json_at("percent_steady")
}

pub fn TestOrgan.history(self, pipe: Int) -> Reply { @get("/history?rank=Flute&pipe={pipe}") }

// The lapse of each event in a Flute pipe's history, or "-" if it has no such field.
pub fn TestOrgan.lapses(self, pipe: Int) -> List<Text> {
  reply = json.parse(@history(pipe).body)
  var shown = List<Text>()
  for event in reply.at("events").items() {
    lapse = event.at("lapse")
    shown.push(
      if event.json().contains(`"lapse"`) {
        "{lapse.at("kind").text()} {lapse.at("cents").json()} {lapse.at("whose").text()}"
      } else {
        "-"
      }
    )
  }

  shown
}

pub fn TestOrgan.track_record(self, query: Str = "") -> Reply { @get("/track-record{query}") }

// All that a summary should have of a track record.
pub fn without_pipes(record: Reply) -> Text {
  fields: [Str] = ["from", "to", "total", "ranks"]
  "\{{fields.map(field => "\"{field}\":{record.json_at(field)}").join(",")}}"
}

// A track record's `total`, as JSON.
pub fn standings(
  wont_stay_tuned: Int = 0,
  lapsed: Int = 0,
  held: Int = 0,
  untried: Int = 0,
) -> Text {
  json.object()
    .put("wont_stay_tuned", wont_stay_tuned)
    .put("lapsed", lapsed)
    .put("held", held)
    .put("untried", untried)
    .finish()
}

// Each listed pipe's number, standing, slips, times found off and worst lapse.
pub fn listed(record: Reply) -> List<Text> {
  List.filled_by(record.int_at("pipes.size"), i => {
    fields: [Str] = ["pipe", "standing", "slips", "found_off", "worst_cents"]
    fields.map(field => record.json_at("pipes.{i}.{field}").replace(`"`, "")).join(" ")
  })
}
