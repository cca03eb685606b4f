// Posting readings and adjustments to a logbook.
import server/scenarios { checkpoint }
import ../main { with_server }
import ../samples
import ./calendar { moment, spring_2025 }
import ./helpers { add_organ, flute, flute_pipes, oboe_readings }

with scenarios

test "readings go in the logbook, where a shared pipe is counted once" {
  with_server(() => {
    organ = add_organ(samples.organ_json)
    first = organ.post("/readings", oboe_readings)
    shared = `
      {
        "at": "2027-01-05T10:00:00Z", "celsius": 16, "remark": "Flutes",
        "readings": [
          {"stop": "Flute 8", "key": 13, "hz": 440},
          {"stop": "Flute 4", "key": 1, "hz": 440.1},
          {"rank": "Flute", "pipe": 13, "hz": 440.2, "celsius": 16.5}
        ]
      }
      `

    expect organ.post("/readings", shared).int_at("pipes_read") == 1
    page = organ.get("/logbook?limit=1")
    expect page.text_at("entries.0.remark") == "Flutes"
    rest = organ.get("/logbook?from={page.text_at("next")}")
    expect rest.text_at("entries.0.id") == first.text_at("id")

    expect organ.delete("/logbook/{first.text_at("id")}").status() == 204
    expect organ.get("/logbook").int_at("entries.size") == 1
  })
}

test "readings with a mistake in them save nothing" {
  with_server(() => {
    organ = add_organ(samples.organ_json)
    mistakes = [
      ("2027", "2072", "at"),
      ("554", "0", "readings[0].hz"),
      ("16", "160", "celsius"),
      ("}]", `}, {"rank": "Oboe", "pipe": 6, "hz": 587}]`, "readings[1]"),
      ("}]", `}, {"stop": "Mixture II", "key": 1, "hz": 440}]`, "readings[1]"),
    ]

    for (good, bad, field) in mistakes {
      reply = organ.post("/readings", oboe_readings.replace(good, bad))
      expect reply.status() == 400 and reply.text_at("field") == field
    }

    expect organ.logbook_size() == 0
  })
}

test "an adjustment can be to pipes, keys, ranks or stops, and counts each pipe once" {
  with_server(() => {
    organ = add_organ(samples.organ_json)
    cases = [
      (`{"rank": "Oboe", "pipe": 2}`, 1),
      (`{"stop": "Mixture II", "key": 2}`, 2),
      (`{"stop": "Flute 4"}`, 5),
      (`{"stop": "Flute 4"}, {"stop": "Flute 4"}, {"rank": "Oboe"}`, 10),
      (`{"stop": "Flute 4"}, {"stop": "Flute 8"}, {"rank": "Flute"}`, 17),
    ]

    for (pipes, count) in cases {
      expect organ.post_adjustment(spring_2025, pipes).int_at("pipes_adjusted") == count
    }

    expect organ.post_adjustment(spring_2025, each("", "\{}")).status() == 400
    expect organ.post_adjustment(moment("2072-01-04T10:00:00Z"), `{"rank": "Oboe"}`).status() == 400

    after_a_repeat = `{"rank": "Oboe"}, {"rank": "Oboe"}, {"rank": "Tuba"}`
    expect organ.post_adjustment(spring_2025, after_a_repeat).text_at("field") == "pipes[2]"
    expect organ.amend(samples.organ_json.replace("Oboe", "Tuba")).status() == 409
  })
}

test "a post's time can be up to five minutes ahead of the server's clock" {
  with_server(() => {
    organ = add_organ(flute())
    now = Moment.from_ms(checkpoint().at)
    expect organ.post_adjustment(now + 4m, flute_pipes(1, 1)).status() == 201

    too_late = organ.post_adjustment(now + 6m, flute_pipes(1, 1))
    expect too_late.status() == 400 and too_late.text_at("field") == "at"
    expect organ.logbook_size() == 1
  })
}
