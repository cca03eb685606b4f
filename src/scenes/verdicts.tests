// Each pipe's target, drift and verdict, and the work list that they make.
import server/scenarios
import ../main { with_server }
import ../samples
import ./calendar { autumn_2025, spring_2025, spring_2026 }
import ./helpers { TestOrgan, add_organ, flute, listed, sign_up, standings }
import ./winter { register_after_winter, survey, winter_error }

with scenarios

test "a voicer can look up what a key's pipes should sound today" {
  with_server(() => {
    organ = add_organ(samples.organ_json)
    found = organ.get("/pipes?stop=Flute+4&key=1&celsius=26")
    expect found.int_at("pipes.size") == 1 and found.int_at("pipes.0.pipe") == 13
    expect found.text_at("pipes.0.note") == "A4"
      and found.json_at("pipes.0.target_hz") == "447.6911"
    expect organ.get("/pipes?rank=Celeste").json_at("pipes.0.target_hz") == "443.0604"
    expect organ.get("/pipes?rank=Tuba").text_at("error") == "unknown_rank"
  })
}

test "a shared pipe has one history, and an adjustment that's posted late still cuts its drift" {
  with_server(() => {
    organ = add_organ(samples.organ_json)
    (cool, warm) =
      (`{"stop": "Flute 8", "key": 13, "hz": 440}`, `{"stop": "Flute 4", "key": 1, "hz": 450}`)
    expect organ.post_readings(spring_2025, [cool]).status() == 201
    expect organ.post_readings(spring_2026, [warm], celsius: 26).status() == 201
    pipe = organ.get("/pipes?rank=Flute&pipe=13")
    expect pipe.json_at("pipes.0.drift.cents") == "8.91"
    expect pipe.text_at("pipes.0.verdict") == "wandering"
    expect pipe.json_at("pipes.0.latest.is_off_pitch") == "true"

    expect organ.post_adjustment(autumn_2025, `{"stop": "Flute 4"}`).status() == 201
    expect not organ.get("/pipes?rank=Flute&pipe=13").contains(`"drift"`)

    events = organ.get("/history?stop=Flute+4&key=13")
    expect events.int_at("events.size") == 3 and events.text_at("events.1.kind") == "adjustment"
    expect events.json_at("events.2.off_cents") == "8.91"
  })
}

test "a heated church makes no work, and its celeste is left sharp" {
  with_server(() => {
    organ = add_organ(samples.organ_json)
    survey(organ, spring_2025, 4, (_, _) => 0.0)
    survey(organ, spring_2025 + 48h, 24, (_, _) => 0.0)
    expect organ.jobs() == []
    expect organ.get("/pipes?rank=Celeste").json_at("pipes.0.latest.off_cents") == "0.00"
  })
}

test "the work list ranks wanderers and shifted ranks, until they're adjusted" {
  with_server(() => {
    organ = register_after_winter(sign_up("ann"))
    work = organ.get("/work-list?celsius=26")
    expect work.int_at("jobs.size") == 3
    expect work.text_at("jobs.0.rank") == "Flute" and work.int_at("jobs.0.pipes.0.pipe") == 13
    expect work.text_at("jobs.0.kind") == "wanderer" and work.json_at("jobs.0.cents") == "10.00"
    expect work.text_at("jobs.1.kind") == "rank_shift" and work.int_at("jobs.1.pipes.size") == 5
    expect work.json_at("jobs.1.cents") == "-7.00"
    expect work.json_at("jobs.2.pipes.0.target_hz") == "450.8050"  // 42 cents above 440 Hz

    _ = organ.post_adjustment(spring_2026 + 1h, `{"rank": "Oboe"}, {"stop": "Flute 4", "key": 1}`)
    survey(organ, spring_2026 + 2h, 10, (rank, pipe) => {
      if rank == "Celeste" { winter_error(rank, pipe) } else { 0.0 }
    })

    left = organ.get("/work-list")
    expect left.int_at("jobs.size") == 1 and left.text_at("jobs.0.rank") == "Celeste"
  })
}

test "jobs and lapses are ranked before they're rounded" {
  with_server(() => {
    organ = add_organ(flute())
    organ.read(spring_2025, [0.0; 5])
    organ.read(autumn_2025, [8.001, -8.004, 0.0, 0.0, 0.0])
    expect organ.jobs() == ["wanderer -8.00 [2]", "wanderer 8.00 [1]"]
    expect listed(organ.track_record()) == ["2 lapsed 1 0 -8.00", "1 lapsed 1 0 8.00"]
  })
}

test "one reading since an adjustment gives no verdict, however far out it is" {
  with_server(() => {
    organ = add_organ(flute(pipes: 1))
    organ.read(spring_2025, [0.0])
    organ.adjust(spring_2025 + 1h, 1, 1)
    organ.read(autumn_2025, [20.0])
    expect organ.jobs() == [] and organ.total("unknown") == 1 and organ.total("off_pitch") == 1
  })
}

test "a pipe that swings and comes back is steady" {
  with_server(() => {
    organ = add_organ(flute(pipes: 1))
    organ.read(spring_2025, [0.0])
    organ.read(autumn_2025, [20.0], celsius: 24)
    organ.read(autumn_2025 + 2h, [-20.0], celsius: 24)
    organ.read(spring_2026, [0.0])
    expect organ.jobs() == [] and organ.total("steady") == 1
  })
}

test "reading shared pipes twice at one visit doesn't show that they hold their tune" {
  with_server(() => {
    organ = add_organ(flute(pipes: 73))
    organ.read(spring_2025, [0.0; 61])
    organ.read(spring_2025 + 20m, [0.0; 61], first_pipe: 13)
    expect organ.total("unknown") == 73 and organ.percent_steady() == "null"
    expect organ.track_record().json_at("total") == standings(untried: 73)
    expect organ.drift_and_shift(13) == "0.00 0.00"

    organ.read(autumn_2025, [0.0; 73])
    expect organ.total("steady") == 73 and organ.percent_steady() == "100"
    expect organ.track_record().json_at("total") == standings(held: 73)
  })
}

test "a pipe takes 24 hours to be steady or to have held, but can wander at once" {
  with_server(() => {
    organ = add_organ(flute())
    organ.read(spring_2025, [0.0; 5])
    organ.read(spring_2025 + 20m, [9.0])
    organ.read(spring_2025 + 24h - 1m, [0.0; 2], first_pipe: 2)
    organ.read(spring_2025 + 24h, [0.0; 2], first_pipe: 3)
    expect organ.verdicts() == ["wandering", "unknown", "steady", "steady", "unknown"]
    expect organ.percent_steady() == "66"

    record = organ.track_record()
    expect record.json_at("total") == standings(lapsed: 1, held: 2, untried: 2)
    expect listed(record) == ["1 lapsed 1 0 9.00"]

    organ.adjust(autumn_2025, 1, 1)
    for later in [1h, 1h + 20m] { organ.read(autumn_2025 + later, [0.0]) }
    expect organ.verdicts()[0] == "unknown" and organ.percent_steady() == "null"
  })
}
