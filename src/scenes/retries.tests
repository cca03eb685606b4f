// Writes that are retried, or that meet a crash, a power loss or a disk fault.
import tasks
import server/scenarios { Reply, anonymous, kill, start }
import ../main { with_server }
import ../samples
import ./calendar { spring_2025 }
import ./helpers { TestOrgan, add_organ, flute, flute_pipes, oboe_readings, outcome, sign_up }

with scenarios

// The same organ, whose requests all have this idempotency key.
fn with_key(organ: TestOrgan, key: Str) -> TestOrgan {
  TestOrgan { ..organ, voicer: organ.voicer.with_header("idempotency-key", key) }
}

test "an organ is registered once for each idempotency key, even across a crash" {
  with_server(() => {
    ann = sign_up("ann").with_header("idempotency-key", "k")
    first = ann.post("/organs", samples.organ_json)
    expect first.status() == 201 and first.int_at("ranks.Flute.pipes") == 17

    kill()
    start([])
    expect ann.post("/organs", samples.organ_json).text_at("id") == first.text_at("id")
  })
}

test "a post that's retried gets its first reply, even if its stop or its organ is gone" {
  with_server(() => {
    organ = add_organ(samples.organ_json)
    (keyed, stop) = (with_key(organ, "k"), `{"stop": "Flute 4"}`)
    first = keyed.post_adjustment(spring_2025, stop)
    expect first.status() == 201

    expect organ.amend(samples.organ_json.replace("Flute 4", "Octave Flute")).status() == 200
    expect organ.post_adjustment(spring_2025, stop).status() == 400
    expect keyed.post_adjustment(spring_2025, stop).body == first.body

    expect organ.delete().status() == 204
    expect keyed.post_adjustment(spring_2025, stop).body == first.body
  })
}

fn post_three_at_once(organ: TestOrgan) -> List<Reply> {
  tasks.map_index(3, i => with_key(organ, "key-{i}").post("/readings", oboe_readings))
}

// This runs many times, each with a different crash, power loss or disk fault inside `simulate`.
test "whatever fails, acknowledged readings are kept and a retry doesn't save them twice" {
  with_server(() => {
    organ = add_organ(samples.organ_json)
    replies = simulate(() => post_three_at_once(organ))

    saved = organ.get("/logbook")
    for reply in replies {
      if reply.end is :status(201) { expect saved.contains(reply.text_at("id")) }
    }

    expect post_three_at_once(organ).all(retry => retry.status() == 201)
    expect organ.logbook_size() == 3
  })
}

test "whatever fails, an acknowledged adjustment, amendment or withdrawal of a link is kept" {
  with_server(() => {
    organ = add_organ(samples.organ_json)
    link = organ.make_link()
    replies = simulate(() => tasks.map_index(3, i => match i {
      0 => organ.post_adjustment(spring_2025, `{"rank": "Oboe"}`)
      1 => organ.amend(samples.organ_json.replace("Anne", "Mary"))
      else => organ.delete("/church-link")
    }))

    if replies[0].end is :status(201) {
      expect organ.get("/pipes?rank=Oboe").int_at("pipes.4.times_adjusted") == 1
    }

    if replies[1].end is :status(200) { expect organ.get().text_at("name") == "St Mary's" }
    if replies[2].end is :status(204) { expect anonymous().get(link).status() == 404 }
  })
}

test "a post that was refused for its time is tried afresh under the same key" {
  with_server(() => {
    organ = add_organ(flute())
    readings = organ.post_readings(spring_2025, organ.readings([0.0; 5]))
    (keyed, pipe) = (with_key(organ, "k"), flute_pipes(1, 1))
    expect outcome(keyed.post_adjustment(spring_2025, pipe)) == "409 same_time"

    expect organ.delete("/logbook/{readings.text_at("id")}").status() == 204
    (saved, again) =
      (keyed.post_adjustment(spring_2025, pipe), keyed.post_adjustment(spring_2025, pipe))
    expect saved.status() == 201 and again.status() == 201 and again.body == saved.body
    expect organ.logbook_size() == 1
  })
}
