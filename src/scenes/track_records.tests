// The track record, and the lapses that a pipe's history shows.
import server/scenarios { anonymous }
import ../main { with_server }
import ./calendar { autumn_2025, autumn_2026, moment, spring_2025, spring_2026 }
import ./helpers {
  TestOrgan, add_organ, flute, listed, sign_up, standings, with_tolerance, without_pipes,
}
import ./old_posts { store_as_old }

with scenarios

// Pipe 1 swings, pipe 2 creeps, and pipe 3 drops at the last visit.
fn add_restless_flute() -> TestOrgan {
  organ = add_organ(flute())
  organ.read(spring_2025, [0.0; 5])
  organ.read(autumn_2025, [20.0, 2.0, 0.0, 0.0, 0.0])
  organ.read(spring_2026, [-20.0, 4.0, 0.0, 0.0, 0.0])
  organ.read(autumn_2026, [0.0, 6.0, -9.0, 0.0, 0.0])
  organ
}

// The rank rises, is retuned, and is found flat. Pipe 5 goes its own way both times.
fn add_shifting_flute() -> TestOrgan {
  organ = add_organ(flute())
  organ.read(spring_2025, [0.0; 5])
  organ.read(autumn_2025, [8.0, 8.0, 8.0, 8.0, 20.0])
  organ.adjust(autumn_2025 + 1h, 1, 5)
  organ.read(spring_2026, [-7.0, -7.0, -7.0, 0.0, 15.0])
  organ
}

test "a pipe's history shows each slip, though its verdict may be steady" {
  with_server(() => {
    organ = add_restless_flute()
    expect organ.lapses(1) == ["-", "slip 20.00 own", "slip -40.00 own", "slip 20.00 own"]
    expect organ.lapses(2) == ["-", "-", "slip 4.00 own", "-"]
    expect organ.get("/pipes?rank=Flute").text_at("pipes.0.verdict") == "steady"
    expect organ.jobs() == ["wanderer -9.00 [3]", "wanderer 6.00 [2]"]
  })
}

test "a pipe's history says which lapses were its rank's" {
  with_server(() => {
    organ = add_shifting_flute()
    expect organ.lapses(1) == ["-", "slip 8.00 rank", "-", "found_off -7.00 rank"]
    expect organ.lapses(5) == ["-", "slip 20.00 own", "-", "found_off 15.00 own"]
  })
}

test "of readings with the same time, only the one that counts shows a lapse" {
  with_server(() => {
    organ = add_organ(flute())
    posted = [(autumn_2025, 30.0), (autumn_2025, 9.0), (spring_2025, 0.0), (spring_2026, 50.0)]
    for (visit, error) in posted { organ.read(visit, [error]) }

    store_as_old(spring_2026, at => organ.adjust(at, 1, 1))
    expect organ.lapses(1) == ["-", "-", "slip 9.00 own", "-", "-"]
  })
}

test "a pipe that's found off and retuned at every visit won't stay tuned" {
  with_server(() => {
    organ = add_organ(flute())
    for visit in [spring_2025, autumn_2025, spring_2026, autumn_2026] {
      organ.read(visit, [12.0, 0.0, 0.0, 0.0, 0.0])
      organ.adjust(visit + 1h, 1, 1)
    }

    expect organ.jobs() == []
    record = organ.track_record()
    expect record.text_at("from") == "2023-09-02T10:00:00.000Z"
    expect record.text_at("to") == "2026-09-01T10:00:00.000Z"
    expect record.json_at("total") == standings(wont_stay_tuned: 1, held: 4)
    expect record.json_at("ranks")
      == `[{"rank":"Flute","wont_stay_tuned":1,"lapsed":0,"held":4,"untried":0}]`
    expect listed(record) == ["1 wont_stay_tuned 0 3 12.00"]
    expect record.text_at("pipes.0.rank") == "Flute" and record.text_at("pipes.0.note") == "C3"

    organ.adjust(autumn_2026 + 2h, 1, 5)
    expect organ.track_record().body == record.body

    summary = organ.church_summary()
    expect summary.int_at("total.unknown") == 5
    expect summary.json_at("track_record") == without_pipes(record)
    expect summary.text_at("in_words")
      == "The organ has 5 pipes. Not yet measured enough to tell: 5. Won't stay tuned: 1."
  })
}

test "a pipe that swings won't stay tuned, and one that creeps has lapsed" {
  with_server(() => {
    record = add_restless_flute().track_record()
    expect record.json_at("total") == standings(wont_stay_tuned: 1, lapsed: 2, held: 2)
    expect listed(record)
      == ["1 wont_stay_tuned 3 0 -40.00", "3 lapsed 1 0 -9.00", "2 lapsed 1 0 4.00"]
  })
}

test "a pipe isn't listed for its rank's lapses" {
  with_server(() => {
    record = add_shifting_flute().track_record()
    expect record.json_at("total") == standings(lapsed: 5)
    expect listed(record) == ["5 lapsed 1 1 20.00"]
  })
}

test "the first reading after an adjustment is only a trial from 24 hours later" {
  with_server(() => {
    organ = add_organ(flute())
    organ.adjust(spring_2025, 1, 5)
    store_as_old(spring_2025, at => organ.read(at, [30.0], first_pipe: 3))
    organ.read(spring_2025 + 24h - 1m, [9.0])
    organ.read(spring_2025 + 24h, [9.0], first_pipe: 2)
    organ.read(autumn_2025, [9.0, 9.0, 0.0])

    record = organ.track_record()
    expect record.json_at("total") == standings(lapsed: 1, held: 2, untried: 2)
    expect listed(record) == ["2 lapsed 0 1 9.00"]
  })
}

test "neither the weather nor an intended offset makes a lapse" {
  with_server(() => {
    organ = add_organ(flute().replace(`"pipes"`, `"offset_cents": 12, "pipes"`))
    visits = [(spring_2025, 8), (autumn_2025, 24), (spring_2026, 10), (autumn_2026, 22)]
    for (visit, celsius) in visits {
      organ.read(visit, [0.0; 5], celsius: celsius)
      organ.adjust(visit + 1h, 1, 2)
    }

    record = organ.track_record()
    expect record.json_at("total") == standings(held: 5) and listed(record) == []
  })
}

test "an amendment reassesses the track record" {
  with_server(() => {
    organ = add_restless_flute()
    expect organ.amend(with_tolerance(flute(), 25)).status() == 200
    expect organ.track_record().json_at("total") == standings(held: 5)
    expect organ.church_summary().json_at("track_record.total") == standings(held: 5)
  })
}

test "a period holds the trials after its start, up to and including its end" {
  with_server(() => {
    organ = add_restless_flute()
    until_spring = organ.track_record("?to={spring_2026}")
    expect until_spring.text_at("from") == "2023-03-02T10:00:00.000Z"
    expect listed(until_spring) == ["1 lapsed 2 0 -40.00", "2 lapsed 1 0 4.00"]

    since_spring = organ.track_record("?from={spring_2026}")
    expect listed(since_spring) == ["1 lapsed 1 0 20.00", "3 lapsed 1 0 -9.00"]
    expect since_spring.json_at("total") == standings(lapsed: 2, held: 3)

    for query in ["?from={autumn_2026}&to={autumn_2026}", "?from=2030-01-01T00:00:00Z"] {
      expect organ.track_record(query).json_at("total") == standings(untried: 5)
    }

    expect organ.track_record("?from=&to=").body == organ.track_record().body
  })
}

test "old lapses fall out of the default period, and a deletion reassesses them" {
  with_server(() => {
    organ = add_organ(flute())
    for (year, error) in [(2019, 0.0), (2020, 10.0), (2021, -1.0), (2022, 11.0), (2026, 11.0)] {
      organ.read(moment("{year}-03-01T10:00:00Z"), [error, 0.0, 0.0, 0.0, 0.0])
    }

    expect organ.track_record().text_at("from") == "2023-03-02T10:00:00.000Z"
    expect organ.track_record().json_at("total") == standings(held: 5)
    expect not organ.church_summary().text_at("in_words").contains("Won't stay tuned")

    since_2019 = "?from=2019-01-01T10:00:00Z"
    expect listed(organ.track_record(since_2019)) == ["1 wont_stay_tuned 3 0 12.00"]

    of_2021 = organ.get("/logbook").text_at("entries.2.id")
    expect organ.delete("/logbook/{of_2021}").status() == 204
    expect listed(organ.track_record(since_2019)) == ["1 lapsed 1 0 10.00"]
  })
}

test "an empty logbook has no period, and every pipe is untried" {
  with_server(() => {
    organ = add_organ(flute())
    record = organ.track_record()
    expect record.json_at("from") == "null" and record.json_at("to") == "null"
    expect record.json_at("total") == standings(untried: 5) and listed(record) == []
    expect organ.church_summary().json_at("track_record") == without_pipes(record)
  })
}

test "a track record is refused for a bad period, and to anyone but its voicer" {
  with_server(() => {
    organ = add_restless_flute()
    for query in ["?from={autumn_2026}&to={spring_2026}", "?from=yesterday", "?to=2026-03-01"] {
      expect organ.track_record(query).status() == 400
    }

    expect sign_up("bo").get("{organ.path}/track-record").status() == 404
    expect anonymous().get("{organ.path}/track-record").status() == 401
  })
}

test "a summary is for the default period, whatever is asked for" {
  with_server(() => {
    organ = add_restless_flute()
    expected = without_pipes(organ.track_record())
    for query in ["?to={spring_2026}", "?from={autumn_2026}&to={spring_2026}", "?from=yesterday"] {
      expect organ.church_summary(query).json_at("track_record") == expected
      expect organ.get("/summary{query}").json_at("track_record") == expected
    }
  })
}

test "a summary is still answered if its period starts before the year 0" {
  with_server(() => {
    organ = add_organ(flute())
    organ.read(moment("0001-01-01T00:00:00Z"), [0.0])
    expect organ.church_summary().text_at("track_record.from") == "-000002-01-02T00:00:00.000Z"
  })
}
