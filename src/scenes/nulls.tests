// Nulls in an adjustment's addresses.
import server/scenarios
import ../main { with_server }
import ./calendar { autumn_2025, spring_2025 }
import ./helpers { TestOrgan, add_organ, describe, numbers, outcome }

with scenarios

// The stop "Flute 8" sounds all of the Flute's pipes.
fn add_flute_with_stop(pipes: Int) -> TestOrgan {
  stops = "\{\"Flute 8\": [\{\"rank\": \"Flute\", \"last_key\": {pipes}}]}"
  add_organ(describe([("Flute", pipes, "C3")], stops))
}

// Pipes 3 and 40 of 61 have wandered.
fn add_flute_with_wanderers() -> TestOrgan {
  organ = add_flute_with_stop(61)
  organ.read(spring_2025, [0.0; 61])
  var errors = [0.0; 61]
  errors[2] = 9.0
  errors[39] = -12.0
  organ.read(autumn_2025, errors)
  organ
}

test "a null pipe or key doesn't take a whole rank off the work list" {
  with_server(() => {
    organ = add_flute_with_wanderers()
    slips = [
      (`{"rank": "Flute", "pipe": 3}, {"rank": "Flute", "pipe": null}`, "pipes[1].pipe"),
      (`{"stop": "Flute 8", "key": null}`, "pipes[0].key"),
    ]

    for (pipes, field) in slips {
      reply = organ.post_adjustment(autumn_2025 + 1h, pipes)
      expect reply.status() == 400 and reply.text_at("field") == field
    }

    expect organ.logbook_size() == 2
    expect organ.jobs() == ["wanderer -12.00 [40]", "wanderer 9.00 [3]"]
  })
}

test "any other null in an address counts as a field that's left out" {
  with_server(() => {
    organ = add_flute_with_wanderers()
    cases = [
      (`{"rank": "Flute", "pipe": 3, "stop": null, "key": null}`, 1),
      (`{"stop": "Flute 8", "key": 40, "rank": null, "pipe": null}`, 1),
      (`{"rank": "Flute", "stop": null}`, 61),
    ]

    for (pipes, count) in cases {
      expect organ.post_adjustment(autumn_2025 + 1h, pipes).int_at("pipes_adjusted") == count
    }
  })
}

type Sent = left_out | as_null | as_value

// An address of pipe 2 of the Flute, with its rank, pipe, stop and key each sent in one way.
fn address_sent(ways: [Sent]) -> Text {
  fields = [("rank", `"Flute"`), ("pipe", "2"), ("stop", `"Flute 8"`), ("key", "2")]
  members = numbers(0, 3).filter(i => ways[i] is not :left_out).map(i => {
    (name, value) = fields[i]
    "\"{name}\": {if ways[i] is :as_null { "null" } else { value }}"
  })

  "\{{members.join(", ")}}"
}

test "however an address is sent, it only adjusts a whole rank or stop by leaving out its number" {
  with_server(() => {
    organ = add_flute_with_stop(5)
    var saved = 0
    for choice in 0..81 {
      ways = [1, 3, 9, 27].map(place => Sent.all[choice / place % 3])
      (pipe, stop, key) = (ways[1], ways[2], ways[3])
      (number, field) = if stop is :as_value { (key, "key") } else { (pipe, "pipe") }

      sent = address_sent(ways)
      reply = organ.post_adjustment(spring_2025, sent)
      if reply.status() == 201 {
        expect reply.int_at("pipes_adjusted") == if number is :left_out { 5 } else { 1 }
        saved += 1
      }

      // It's compared with the same address without its nulls, and then sent as a repeat of that.
      plain = address_sent(ways.map(way => if way is :as_null { Sent.left_out } else { way }))
      expected = organ.post_adjustment(spring_2025, plain)
      if expected.status() == 201 { saved += 1 }
      if number is not :as_null {
        expect outcome(reply) == outcome(expected)
        continue
      }

      expect reply.status() == 400 and reply.text_at("field") == "pipes[0].{field}"
      if expected.status() == 201 {
        repeated = organ.post_adjustment(spring_2025, "{plain}, {sent}")
        expect repeated.status() == 400 and repeated.text_at("field") == "pipes[1].{field}"
      }
    }

    expect organ.logbook_size() == saved
  })
}

// "Mix" sounds three ranks at each key. "Broken" breaks back after key 2, and has two ranks at
// key 3. "Doubled" has two runs of one rank.
fn add_mixtures() -> TestOrgan {
  stops = `
    {
      "Flute 8": [{"rank": "Flute", "last_key": 5}],
      "Mix": [
        {"rank": "Flute", "last_key": 5}, {"rank": "II", "last_key": 5}, {"rank": "III", "last_key": 5}
      ],
      "Broken": [{"rank": "II", "last_key": 3}, {"rank": "III", "first_key": 3, "last_key": 5}],
      "Doubled": [{"rank": "II", "last_key": 5}, {"rank": "II", "last_key": 3, "first_pipe": 3}]
    }
    `

  add_organ(describe([("Flute", 5, "C3"), ("II", 5, "C3"), ("III", 5, "C3")], stops))
}

test "a null rank doesn't adjust every rank of a mixture" {
  with_server(() => {
    organ = add_mixtures()
    slips = [
      (`{"stop": "Mix", "key": 1, "rank": null}`, "pipes[0].rank"),
      (`{"stop": "Mix", "rank": null}`, "pipes[0].rank"),
      (`{"stop": "Mix", "key": 1}, {"stop": "Mix", "key": 1, "rank": null}`, "pipes[1].rank"),
    ]

    for (pipes, field) in slips {
      reply = organ.post_adjustment(spring_2025, pipes)
      expect reply.status() == 400 and reply.text_at("field") == field
    }

    expect organ.logbook_size() == 0
    for (pipes, count) in [
      (`{"stop": "Mix", "key": 1}`, 3),
      (`{"stop": "Flute 8", "key": 2, "rank": null}`, 1),
    ] {
      expect organ.post_adjustment(spring_2025, pipes).int_at("pipes_adjusted") == count
    }
  })
}

test "whatever a stop sounds, its rank can be null just when that leads to one rank" {
  with_server(() => {
    organ = add_mixtures()
    for stop in ["Flute 8", "Mix", "Broken", "Doubled"] {
      for key in 0..=5 {
        (fields, query) = ("\"stop\": \"{stop}\"", "stop={stop.percent_encode()}")
        (plain, found) = if key == 0 {
          (fields, organ.get("/pipes?{query}"))
        } else {
          ("{fields}, \"key\": {key}", organ.get("/pipes?{query}&key={key}"))
        }

        ranks = List.filled_by(found.int_at("pipes.size"), i => found.text_at("pipes.{i}.rank"))
        with_null = "\{{plain}, \"rank\": null}"
        for (position, pipes) in [(0, with_null), (1, "\{{plain}}, {with_null}")] {
          reply = organ.post_adjustment(spring_2025, pipes)
          if Set.of(ranks).size == 1 {
            expect reply.int_at("pipes_adjusted") == ranks.size
          } else {
            expect reply.status() == 400 and reply.text_at("field") == "pipes[{position}].rank"
          }
        }
      }
    }
  })
}

test "the first address with a fault is reported, and its null number before its other faults" {
  with_server(() => {
    organ = add_mixtures()
    slips = [
      (`{"rank": "Tuba", "pipe": null}`, "400 null_number", "pipes[0].pipe"),
      (`{"stop": "Mix", "key": null, "rank": null}`, "400 null_number", "pipes[0].key"),
      (`{"stop": "Tuba", "rank": null}`, "400 unknown_stop", "pipes[0]"),
      (`{"rank": "Tuba"}, {"rank": "Flute", "pipe": null}`, "400 unknown_rank", "pipes[0]"),
      (`{"stop": "Mix", "rank": null}, {"rank": "Tuba"}`, "400 null_rank", "pipes[0].rank"),
    ]

    for (pipes, expected, field) in slips {
      reply = organ.post_adjustment(spring_2025, pipes)
      expect outcome(reply) == expected and reply.text_at("field") == field
    }
  })
}
