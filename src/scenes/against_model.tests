// Compares the server's reports with the slow model, on drawn logbooks of the sample organ.
import json
import time
import server/scenarios { Reply, anonymous, power_loss, start }
import ../address { Address }
import ../drawn_organ { OrganStep }
import ../main { with_server }
import ../model
import ../samples
import ./helpers { TestOrgan, add_organ, listed, outcome, register, with_tolerance, without_pipes }
import ./old_posts { store_as_old }

with scenarios

fn Address.as_json(self) -> json.Writer {
  var fields = json.object()
  if @rank is some(rank) { fields = fields.put("rank", rank) }
  if @pipe is some(pipe) { fields = fields.put("pipe", pipe) }
  if @stop is some(stop) { fields = fields.put("stop", stop) }
  if @key is some(key) { fields = fields.put("key", key) }
  fields
}

// On odd days, each reading has its own temperature and the post's is wrong.
fn post_step(organ: TestOrgan, step: OrganStep, at: Moment) -> Reply {
  if step.adjusted() is some(given) {
    return organ.post_adjustment(at, given.as_json().finish(), repair: "{step.is_repair}")
  }

  taken = step.samples()
  has_own_celsius = step.day % 2 == 1
  readings = taken.map(sample => {
    fields = sample.address.as_json().put("hz", sample.hertz())
    if has_own_celsius { fields.put("celsius", sample.warmth).finish() } else { fields.finish() }
  })

  organ.post_readings(at, readings, celsius: if has_own_celsius { 70 } else { taken[0].warmth })
}

// The jobs, as the model writes them. It also checks what each pipe is to be tuned to.
fn listed_jobs(organ: TestOrgan) -> List<Text> {
  work = json.parse(organ.get("/work-list?celsius=21").body)
  var jobs = List<Text>()
  for job in work.at("jobs").items() {
    rank = drawn_organ.Rank.from_name(job.at("rank").text().lower_ascii()) else panic("it's a rank")
    var pipes = List<Int>()
    for pipe in job.at("pipes").items() {
      number = pipe.at("pipe").int()
      expect pipe.at("target_hz").float().to_fixed(4) == rank.hertz(number, 21, 0).to_fixed(4)
      pipes.push(number)
    }

    jobs.push("{job.at("kind").text()} {rank.title} {pipes} {job.at("cents").float().to_fixed(2)}")
  }

  jobs
}

// The summary's rows, as the model writes them.
fn summary_rows(summary: Reply) -> List<Text> {
  fields: [Str] = ["pipes", "steady", "wandering", "moved_with_rank", "unknown", "off_pitch"]
  rows = List.filled_by(summary.int_at("ranks.size"), i => {
    "{summary.text_at("ranks.{i}.rank")} {fields.map(field => summary.int_at("ranks.{i}.{field}"))}"
  })

  total = "total {fields.map(field => summary.int_at("total.{field}"))}"
  rows + [total, summary.json_at("percent_steady")]
}

// The track record's rows, as the model writes them.
fn track_record_rows(record: Reply) -> List<Text> {
  period = ["from", "to"].map(end => {
    time.parse(record.json_at(end).replace(`"`, "")).map(at => "{at}") else "null"
  })

  fields: [Str] = ["wont_stay_tuned", "lapsed", "held", "untried"]
  ranks = List.filled_by(record.int_at("ranks.size"), i => {
    "{record.text_at("ranks.{i}.rank")} {fields.map(field => record.int_at("ranks.{i}.{field}"))}"
  })

  total = "total {fields.map(field => record.int_at("total.{field}"))}"
  var pipes = listed(record)
  for i, edit pipe in pipes { pipe.insert(0, "{record.text_at("pipes.{i}.rank")} ") }

  [period.join(" ")] + ranks + [total] + pipes
}

type Event =
  | post(OrganStep)
  | post_as_old(OrganStep)
  | post_to_another_organ(OrganStep)
  | delete_entry(Size)
  | set_tolerance(drawn_organ.Tolerance)
  | lose_power

type Events = List<Event> where it.size <= 16

test "the server agrees with a plain model, whatever is deleted or amended" (events: Events) {
  set_time_limit(120s)
  with_server(() => {
    organ = add_organ(samples.organ_json)
    another = register(organ.voicer, samples.organ_json)
    link = organ.make_link()

    // Every pipe has a first reading, so that a few events are enough to make work.
    first = OrganStep { day: 0, action: :survey(16, [0; 5], [0; 5]), is_repair: false }
    var steps: List<OrganStep> = [first], tolerance = 3
    var ids: List<Text> = [post_step(organ, first, first.at()).text_at("id")]
    for event in events {
      match event {
        :post(step) => {
          (reply, clashes) = (post_step(organ, step, step.at()), step.clashes(steps))
          if clashes.is_empty() {
            ids.push(reply.text_at("id"))
            steps.push(step)
          } else {
            expect outcome(reply) == "409 same_time"
            expect clashes.any(pipe => reply.text_at("message").contains("{pipe} "))
          }
        }
        :post_as_old(step) => {
          store_as_old(step.at(), at => expect post_step(organ, step, at).status() == 201)
          ids.push(organ.get("/logbook").text_at("entries.0.id"))
          steps.push(step)
        }
        :post_to_another_organ(step) => _ = post_step(another, step, step.at())
        :delete_entry(which) => if not ids.is_empty() {
          _ = steps.remove(which % ids.size)
          expect organ.delete("/logbook/{ids.remove(which % ids.size)}").status() == 204
        }
        :set_tolerance(cents) => {
          expect organ.amend(with_tolerance(samples.organ_json, cents)).status() == 200
          tolerance = cents
        }
        :lose_power => {
          power_loss()
          start([])
        }
      }

      expect organ.logbook_size() == ids.size
      expect listed_jobs(organ) == model.work_list(steps, tolerance)

      (summary, record) = (anonymous().get(link), organ.track_record())
      expect summary_rows(summary) == model.summary(steps, tolerance)
      expect track_record_rows(record) == model.track_record(steps, tolerance)
      expect summary.json_at("track_record") == without_pipes(record)
    }
  })
}
