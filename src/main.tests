// These tests run the real server on a simulated network, disk and clock.
import json
import tasks
import time
import server/access_test { Customer }
import server/request_search
import server/scenarios {
  Reply, TestClient, anonymous, as_user, checkpoint, count_files_containing, day, kill, power_loss,
  run_command, start, start_command, wait,
}
import ./address { Address }
import ./history
import ./model { Step }
import ./samples
import ./scenes/helpers { listed, log_in, oboe_readings, outcome, sign_up, without_pipes }
import ./scenes/old_posts

with scenarios

pub fn with_server(autostart: Bool = true, settings: [Str] = [], scene: fn()) {
  scenarios.run(main, autostart, settings, other_programs: old_posts.redate_last_entry, scene)
}

// Stores a post with no check of its time. An older build let a pipe be read and adjusted at the
// same moment, so a logbook may have such pairs. `post` is given the time to use.
fn store_as_old(at: Str, post: fn(Str)) {
  post("2000-01-01T00:00:00Z")
  kill()
  expect run_command("AT={at}", program: "redate").exit_code == 0
  start([])
}

// Registers the sample organ, and returns its path.
fn add_organ(voicer: TestClient) -> Text {
  "/organs/" + voicer.post("/organs", samples.organ_json).text_at("id")
}

fn adjust(voicer: TestClient, organ: Str, at: Str, pipes: Str) -> Reply {
  voicer.post("{organ}/adjustments", `{"at": "` + at + `", "pipes": [` + pipes + "]}")
}

// Posts a reading of every pipe in the sample organ. Each is at its target for that temperature,
// by the formula in README.md, plus what `error` gives for its rank and number, in cents.
fn survey(voicer: TestClient, organ: Str, at: Str, celsius: Int, error: fn(Str, Int) -> F64) {
  // The name, the number of pipes, the lowest one's frequency, the response and the offset.
  ranks = [
    ("Principal", 5, 440.0, 3.0, 0.0),
    ("Celeste", 5, 440.0, 3.0, 12.0),
    ("Flute", 17, 220.0, 3.0, 0.0),
    ("Twelfth", 5, 1320.0, 3.0, 0.0),
    ("Oboe", 5, 440.0, 0.5, 0.0),
  ]

  var readings = List<Text>()
  for (rank, pipes, lowest, response, offset) in ranks {
    for pipe in 1..=pipes {
      cents = 100.0 * F64(pipe - 1) + offset + response * F64(celsius - 16) + error(rank, pipe)
      hz = lowest * (cents / 1200.0).exp2()
      readings.push(json.object().put("rank", rank).put("pipe", pipe).put("hz", hz).finish())
    }
  }

  body =
    `{"at": "` + at + `", "celsius": ` + "{celsius}" + `, "readings": [` + readings.join(",") + "]}"
  expect voicer.post("{organ}/readings", body).int_at("pipes_read") == 37
}

// An organ with a Flute and seldom more, for the scenes about retuning or amending one rank.
data Flute { voicer: TestClient, organ: Text }

fn Address.as_json(self) -> json.Writer {
  var fields = json.object()
  if @rank is some(rank) { fields = fields.put("rank", rank) }
  if @pipe is some(pipe) { fields = fields.put("pipe", pipe) }
  if @stop is some(stop) { fields = fields.put("stop", stop) }
  if @key is some(key) { fields = fields.put("key", key) }
  fields
}

fn Step.at(self) -> Text { "{samples.on(@day)}" }

// On odd days, each reading has its own temperature and the post's is wrong.
fn post_step(voicer: TestClient, organ: Str, step: Step, at: Str) -> Reply {
  if step.adjusted() is some(given) {
    fields = "\"at\": \"{at}\", \"pipes\": [{given.as_json().finish()}]"
    body = "\{{fields}, \"repair\": {step.is_repair}}"
    return voicer.post("{organ}/adjustments", body)
  }

  taken = step.samples()
  has_own_celsius = step.day % 2 == 1
  readings = taken.map(sample => {
    fields = sample.address.as_json().put("hz", sample.hertz())
    if has_own_celsius { fields.put("celsius", sample.warmth).finish() } else { fields.finish() }
  })

  celsius = if has_own_celsius { 70 } else { taken[0].warmth }
  body = "\{\"at\": \"{at}\", \"celsius\": {celsius}, \"readings\": [{readings.join(",")}]}"
  voicer.post("{organ}/readings", body)
}

// The jobs, as the model writes them. It also checks what each pipe is to be tuned to.
fn listed_jobs(voicer: TestClient, organ: Str) -> List<Text> {
  work = json.parse(voicer.get("{organ}/work-list?celsius=21").body)
  var jobs = List<Text>()
  for job in work.at("jobs").items() {
    rank = model.Rank.from_name(job.at("rank").text().lower_ascii()) else panic("it's a rank")
    var pipes = List<Int>()
    for pipe in job.at("pipes").items() {
      number = pipe.at("pipe").int()
      expect pipe.at("target_hz").float().to_fixed(4) == rank.hertz(number, 21, 0).to_fixed(4)
      pipes.push(number)
    }

    jobs.push("{job.at("kind").text()} {rank.title} {pipes} {job.at("cents").float().to_fixed(2)}")
  }

  jobs
}

// The summary's rows, as the model writes them.
fn summary_rows(summary: Reply) -> List<Text> {
  fields: [Str] = ["pipes", "steady", "wandering", "moved_with_rank", "unknown", "off_pitch"]
  rows = List.filled_by(summary.int_at("ranks.size"), i => {
    "{summary.text_at("ranks.{i}.rank")} {fields.map(field => summary.int_at("ranks.{i}.{field}"))}"
  })

  total = "total {fields.map(field => summary.int_at("total.{field}"))}"
  rows + [total, summary.json_at("percent_steady")]
}

// The track record's rows, as the model writes them.
fn track_record_rows(record: Reply) -> List<Text> {
  period = ["from", "to"].map(end => {
    time.parse(record.json_at(end).replace(`"`, "")).map(at => "{samples.day_of(at)}") else "null"
  })

  fields: [Str] = ["wont_stay_tuned", "lapsed", "held", "untried"]
  ranks = List.filled_by(record.int_at("ranks.size"), i => {
    "{record.text_at("ranks.{i}.rank")} {fields.map(field => record.int_at("ranks.{i}.{field}"))}"
  })

  total = "total {fields.map(field => record.int_at("total.{field}"))}"
  var pipes = listed(record)
  for i, edit pipe in pipes { pipe.insert(0, "{record.text_at("pipes.{i}.rank")} ") }

  [period.join(" ")] + ranks + [total] + pipes
}

type Event =
  | post(Step)
  | post_as_old(Step)
  | post_to_another_organ(Step)
  | delete_entry(Size)
  | set_tolerance(model.Tolerance)
  | lose_power

type Events = List<Event> where it.size <= 16

test "the server agrees with a plain model, whatever is deleted or amended" (events: Events) {
  set_time_limit(120s)
  with_server(() => {
    ann = sign_up("ann")
    (organ, another) = (add_organ(ann), add_organ(ann))
    link = make_link(ann, organ)

    // Every pipe has a first reading, so that a few events are enough to make work.
    first = Step { day: 0, action: :survey(16, [0; 5], [0; 5]), is_repair: false }
    var steps: List<Step> = [first], tolerance = 3
    var ids: List<Text> = [post_step(ann, organ, first, first.at()).text_at("id")]
    for event in events {
      match event {
        :post(step) => {
          (reply, clashes) = (post_step(ann, organ, step, step.at()), step.clashes(steps))
          if clashes.is_empty() {
            ids.push(reply.text_at("id"))
            steps.push(step)
          } else {
            expect outcome(reply) == "409 same_time"
            expect clashes.any(pipe => reply.text_at("message").contains("{pipe} "))
          }
        }
        :post_as_old(step) => {
          store_as_old(step.at(), at => expect post_step(ann, organ, step, at).status() == 201)
          ids.push(ann.get("{organ}/logbook").text_at("entries.0.id"))
          steps.push(step)
        }
        :post_to_another_organ(step) => _ = post_step(ann, another, step, step.at())
        :delete_entry(which) => if not ids.is_empty() {
          _ = steps.remove(which % ids.size)
          expect ann.delete("{organ}/logbook/{ids.remove(which % ids.size)}").status() == 204
        }
        :set_tolerance(cents) => {
          amended = samples.organ_json.replace(`"ranks"`, "\"tolerance_cents\": {cents}, \"ranks\"")
          expect ann.put(organ, amended).status() == 200
          tolerance = cents
        }
        :lose_power => {
          power_loss()
          start([])
        }
      }

      expect ann.get("{organ}/logbook").int_at("entries.size") == ids.size
      expect listed_jobs(ann, organ) == model.work_list(steps, tolerance)

      (summary, record) = (anonymous().get(link), ann.get("{organ}/track-record"))
      expect summary_rows(summary) == model.summary(steps, tolerance)
      expect track_record_rows(record) == model.track_record(steps, tolerance)
      expect summary.json_at("track_record") == without_pipes(record)
    }
  })
}

fn make_link(voicer: TestClient, organ: Str) -> Text {
  voicer.post("{organ}/church-link", "").text_at("path")
}

fn Flute.track_record(self, query: Str = "") -> Reply {
  @voicer.get("{@organ}/track-record{query}")
}

// A scene can't show the 500 that this prevents, which depends on real CPU time.
test "a report runs out of time before it can reach its CPU limit" {
  cpu = history.limits.cpu else http_config.cpu
  expect cpu > (history.limits.time_limit else http_config.time_limit)
}

// Creates one voicer. The next tests find each route by themselves, and copy these requests.
fn set_up_customer(name: Str) -> Customer {
  (owner, spare) = (sign_up(name), log_in(name))
  description = samples.organ_json.replace("St Anne", name).replace("Celeste", "{name}'s Celeste")
  organ = "/organs/" + owner.post("/organs", description).text_at("id")
  _ = owner.put(organ, description)
  _ = owner.post("{organ}/readings", oboe_readings)
  _ = adjust(owner, organ, "2027-01-03T10:00:00Z", `{"rank": "Oboe", "pipe": 1}`)
  repair = `{"at": "2027-01-02T10:00:00Z", "repair": true, "pipes": [{"rank": "Oboe", "pipe": 5}]}`
  _ = owner.post("{organ}/adjustments", repair)
  _ = owner.get("{organ}/pipes?rank=Flute&pipe=1&celsius=20")
  _ = owner.get(make_link(owner, organ))
  _ = owner.get("{organ}/history?rank=Oboe&pipe=5")
  _ = owner.get("{organ}/track-record?from=2026-01-01T00:00:00Z&to=2027-02-01T00:00:00Z")
  _ = owner.get("{organ}/pipes?stop=Flute+4&key=1")
  Customer { people: [owner], leavers: [(spare, spare.new_request("POST", "/logout", ""))] }
}

test "each route keeps voicers apart" {
  set_time_limit(5m)
  access_test.run(with_server, set_up_customer, [:shared_input("GET /summaries/:token", "token")])
}

test "no sequence of requests breaks a rule, panics or gets a 500" (seed: request_search.Seed) {
  set_time_limit(5m)
  request_search.run(with_server, seed, set_up_customer)
}
