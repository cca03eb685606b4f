// Adjustments that are marked as repairs, which give a pipe a fresh track record.
import server/scenarios { Reply, kill, start }
import ../main { with_server }
import ./calendar { autumn_2024, autumn_2025, autumn_2026, spring_2024, spring_2025, spring_2026 }
import ./helpers {
  TestOrgan, add_organ, describe, flute, flute_pipes, listed, standings, without_pipes,
}
import ./old_posts { store_as_old }

with scenarios

// Pipe 1 swings until autumn 2025, and is then mended and checked. It also returns the mending's
// reply.
fn add_mended_flute(repair: Str? = "true") -> (TestOrgan, Reply) {
  organ = add_organ(flute())
  swings = [(spring_2024, 0.0), (autumn_2024, 20.0), (spring_2025, -20.0), (autumn_2025, 10.0)]
  for (visit, error) in swings { organ.read(visit, [error, 0.0, 0.0, 0.0, 0.0]) }

  mended = organ.post_adjustment(autumn_2025 + 1h, flute_pipes(1, 1), repair)
  expect mended.status() == 201
  organ.read(autumn_2025 + 2h, [0.0])
  (organ, mended)
}

test "a repair is marked in its reply, the logbook and its pipe's history, and nothing else is" {
  with_server(() => {
    (organ, mended) = add_mended_flute()
    expect mended.json_at("repair") == "true" and mended.int_at("pipes_adjusted") == 1

    (logbook, events) = (organ.get("/logbook"), organ.history(1))
    expect logbook.json_at("entries.1") == mended.body and logbook.body.count("repair") == 1
    expect events.text_at("events.4.kind") == "adjustment"
    expect events.json_at("events.4.repair") == "true" and events.body.count("repair") == 1
    expect not organ.history(2).contains("repair")
  })
}

test "an adjustment isn't a repair unless it says so" {
  repair: Str? = each(some("false"), none)
  with_server(() => {
    (organ, mended) = add_mended_flute(repair)
    replies = [mended, organ.get("/logbook"), organ.history(1)]
    expect replies.all(reply => not reply.contains("repair"))
    expect listed(organ.track_record()) == ["1 wont_stay_tuned 3 0 -40.00"]
  })
}

test "a repair has to be true or false, and readings can't be one" {
  with_server(() => {
    organ = add_organ(flute())
    for sent in [`"yes"`, `"true"`, "1", "0", "null", "[true]"] {
      reply = organ.post_adjustment(spring_2025, flute_pipes(1, 1), repair: sent)
      expect reply.status() == 400 and reply.text_at("field") == "repair"
    }

    marked = `
      {
        "at": "2025-03-01T10:00:00Z", "repair": true, "celsius": 16,
        "readings": [{"rank": "Flute", "pipe": 5, "hz": 554}]
      }
      `

    reply = organ.post("/readings", marked)
    expect reply.status() == 400 and reply.text_at("field") == "repair"
    expect organ.logbook_size() == 0
  })
}

test "a repaired pipe is untried, for the church too" {
  with_server(() => {
    (organ, _) = add_mended_flute()
    (record, summary) = (organ.track_record(), organ.church_summary())
    expect record.json_at("total") == standings(held: 4, untried: 1) and listed(record) == []
    expect record.json_at("ranks")
      == `[{"rank":"Flute","wont_stay_tuned":0,"lapsed":0,"held":4,"untried":1}]`
    expect summary.json_at("track_record") == without_pipes(record)
    expect not summary.text_at("in_words").contains("Won't stay tuned")
  })
}

test "a repaired pipe earns a new record, and its old one is still there to see" {
  with_server(() => {
    (organ, mended) = add_mended_flute()
    organ.read(spring_2026, [0.0; 5])
    expect organ.track_record().json_at("total") == standings(held: 5)

    organ.read(autumn_2026, [5.0, 0.0, 0.0, 0.0, 0.0])
    expect listed(organ.track_record()) == ["1 lapsed 1 0 5.00"]
    expect organ.jobs() == ["wanderer 5.00 [1]"]
    expect organ.lapses(1).filter(lapse => lapse != "-")
      == ["slip 20.00 own", "slip -40.00 own", "slip 30.00 own", "slip 5.00 own"]
    expect organ.history(1).json_at("events.4.repair") == "true"

    kill()
    start([])
    expect listed(organ.track_record("?to={autumn_2025}")) == ["1 wont_stay_tuned 3 0 -40.00"]
    at_repair = organ.track_record("?to={autumn_2025 + 1h}")
    expect at_repair.json_at("total") == standings(held: 4, untried: 1) and listed(at_repair) == []

    expect organ.delete("/logbook/{mended.text_at("id")}").status() == 204
    expect listed(organ.track_record()) == ["1 wont_stay_tuned 5 0 -40.00"]
  })
}

test "the latest repair goes by its time, and a later adjustment doesn't take its place" {
  with_server(() => {
    organ = add_organ(flute())
    for visit in [spring_2024, autumn_2024, spring_2025, autumn_2025, spring_2026] {
      organ.read(visit, [12.0, 0.0, 0.0, 0.0, 0.0])
    }

    for visit in [spring_2025, spring_2024] {
      expect organ.post_adjustment(visit + 1h, flute_pipes(1, 1), repair: "true").status() == 201
    }

    organ.adjust(autumn_2025 + 1h, 1, 1)
    expect listed(organ.track_record()) == ["1 lapsed 0 2 12.00"]
    expect listed(organ.track_record("?to={spring_2025}")) == ["1 lapsed 0 1 12.00"]
  })
}

test "repairing most of a shifted rank doesn't put its shift down to the other pipes" {
  with_server(() => {
    organ = add_organ(flute())
    organ.read(spring_2024, [0.0; 5])
    organ.read(autumn_2024, [8.0; 5])
    mended = organ.post_adjustment(autumn_2024 + 1h, flute_pipes(1, 3), repair: "true")
    expect mended.status() == 201
    organ.read(spring_2025, [0.0, 0.0, 0.0, 8.0, 8.0])

    record = organ.track_record()
    expect record.json_at("total") == standings(lapsed: 2, held: 3) and listed(record) == []
    expect organ.jobs() == ["rank_shift 8.00 [4, 5]"]
  })
}

test "a repair that's later than all of the organ's readings changes nothing until the next" {
  with_server(() => {
    organ = add_organ(describe([("Flute", 5, "C3"), ("Oboe", 5, "C2")]))
    swings = [(spring_2025, 0.0), (autumn_2025, 20.0), (spring_2026, -20.0), (autumn_2026, 10.0)]
    for (visit, error) in swings { organ.read(visit, [error, 0.0, 0.0, 0.0, 0.0]) }

    (later, repaired_at) = ("?to=2027-01-01T00:00:00Z", autumn_2026 + 1h)
    before = [organ.track_record().body, organ.track_record(later).body]
    expect organ.post_adjustment(repaired_at, flute_pipes(1, 1), repair: "true").status() == 201
    expect [organ.track_record().body, organ.track_record(later).body] == before

    // Any reading will do, even of another rank, or one that isn't used.
    rank = each("Flute", "Oboe")
    store_as_old(repaired_at, at => organ.read(at, [0.0], rank: rank))
    expect organ.track_record(later).json_at("total") == standings(held: 4, untried: 6)
  })
}
