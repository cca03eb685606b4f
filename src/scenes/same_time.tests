// A pipe can't be read and adjusted at the very same moment.
import tasks
import server/scenarios { Reply, kill, start }
import ../main { with_server }
import ./calendar { autumn_2025, spring_2025 }
import ./helpers {
  TestOrgan, add_organ, flute, flute_pipes, listed, numbers, outcome, register, standings,
}
import ./old_posts { store_as_old }

with scenarios

// The number of the Flute's pipe that a post was refused for, if it got `same_time`.
fn clashing_pipe(reply: Reply) -> Int? {
  if outcome(reply) != "409 same_time" { return none }
  message = reply.text_at("message")
  expect message.contains("an earlier or later time")
  numbers(1, 5).first_where(pipe => message.contains("Flute pipe {pipe}"))
}

// Pipe 1 is found to have slipped in autumn 2025.
fn add_slipped_flute() -> TestOrgan {
  organ = add_organ(flute())
  organ.read(spring_2025, [0.0; 5])
  organ.read(autumn_2025, [30.0, 0.0, 0.0, 0.0, 0.0])
  organ
}

test "a pipe can't be adjusted at the moment that it was read, so its slip still shows" {
  with_server(() => {
    (organ, first) = (add_slipped_flute(), flute_pipes(1, 1))
    expect clashing_pipe(organ.post_adjustment(autumn_2025, first)) == 1
    expect clashing_pipe(organ.post_adjustment(autumn_2025, first, repair: "true")) == 1
    expect clashing_pipe(organ.post_adjustment(autumn_2025, `{"rank": "Flute"}`)) is not none

    in_another_zone = `{"at": "2025-09-01T12:00:00+02:00", "pipes": [{"rank": "Flute", "pipe": 1}]}`
    expect clashing_pipe(organ.post("/adjustments", in_another_zone)) == 1
    expect organ.logbook_size() == 2 and organ.jobs() == ["wanderer 30.00 [1]"]

    organ.adjust(autumn_2025 + 1m, 1, 1)
    record = organ.track_record()
    expect record.json_at("total") == standings(lapsed: 1, held: 4)
    expect listed(record) == ["1 lapsed 1 0 30.00"]
  })
}

test "a pipe can't be read at the moment that it was adjusted, until that's deleted" {
  with_server(() => {
    (organ, second) = (add_organ(flute()), flute_pipes(2, 2))
    adjusted = organ.post_adjustment(spring_2025, second)
    kill()
    start([])
    expect clashing_pipe(organ.post_readings(spring_2025, organ.readings([0.0; 5]))) == 2
    expect organ.logbook_size() == 1

    organ.read(spring_2025, [0.0])
    organ.read(spring_2025, [0.0; 3], first_pipe: 3)
    of_second = organ.readings([0.0], first_pipe: 2)
    for saved in [adjusted, organ.post_adjustment(spring_2025, second)] {
      expect clashing_pipe(organ.post_readings(spring_2025, of_second)) == 2
      expect organ.delete("/logbook/{saved.text_at("id")}").status() == 204
    }

    expect organ.post_readings(spring_2025, of_second).status() == 201
    another = register(organ.voicer, flute())
    expect another.post_adjustment(spring_2025, second).status() == 201
  })
}

test "a pair that's already stored stays unused, and its post's other pipes are still held to it" {
  with_server(() => {
    organ = add_slipped_flute()
    store_as_old(autumn_2025, at => organ.adjust(at, 1, 1))
    expect organ.verdicts()[0] == "unknown"
    expect organ.track_record().json_at("total") == standings(held: 4, untried: 1)

    expect clashing_pipe(organ.post_adjustment(autumn_2025, flute_pipes(2, 2))) == 2
    organ.adjust(autumn_2025 + 1h, 2, 2)
  })
}

test "however posts and a deletion overlap, no pipe is read and adjusted at the same moment" {
  with_server(() => {
    organ = add_organ(flute())
    mistake = organ.post_adjustment(spring_2025, flute_pipes(1, 1), repair: "true").text_at("id")
    outcomes = simulate(only: [], () => tasks.map_index(5, i => match i {
      0 => organ.post_readings(spring_2025, organ.readings([0.0; 2]))
      1 => organ.post_adjustment(spring_2025, flute_pipes(2, 3))
      2 => organ.post_readings(spring_2025, organ.readings([0.0; 2], first_pipe: 3))
      3 => organ.post_adjustment(spring_2025, flute_pipes(5, 5))
      else => organ.delete("/logbook/{mistake}")
    })).map(reply => outcome(reply))

    for pipe in 1..=5 {
      events = organ.history(pipe)
      expect not (events.contains(`"reading"`) and events.contains(`"adjustment"`))
    }

    // A post is only refused for one that was saved.
    expect outcomes[1..3].sorted() == ["201", "409 same_time"] and outcomes[3..] == ["201", "204"]
    expect outcomes[0] == "409 same_time" or outcomes[..2] == ["201", "409 same_time"]
    expect organ.logbook_size() == outcomes.count(each => each == "201")
  })
}

test "a mistake in an address is reported, and not a clash that comes before it" {
  with_server(() => {
    organ = add_organ(flute())
    organ.read(spring_2025, [0.0; 5])
    reply = organ.post_adjustment(spring_2025, `{"rank": "Flute", "pipe": 1}, {"rank": "Tuba"}`)
    expect outcome(reply) == "400 unknown_rank" and reply.text_at("field") == "pipes[1]"
    expect organ.logbook_size() == 1
  })
}
