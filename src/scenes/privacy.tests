// What other voicers and the church can't find out. main.tests also tries every route as them.
import server/scenarios { anonymous }
import server/two_worlds
import ../main { with_server }
import ./calendar { moment }
import ./helpers { add_organ, log_in, oboe_readings, register, sign_up }
import ./winter { register_after_winter }

with scenarios

// The access test doesn't manage to vary these routes' addresses, so they're tried here.
test "another voicer gets 404 for a pipe, by whatever address" {
  with_server(() => {
    (ann, bo) = (sign_up("ann"), sign_up("bo"))
    organ = register_after_winter(ann)
    for route in ["pipes", "history"] {
      for query in ["rank=Flute&pipe=13", "stop=Flute+4&key=1"] {
        path = "{organ.path}/{route}?{query}"
        expect ann.get(path).status() == 200 and bo.get(path).status() == 404
      }
    }
  })
}

// Every word in these scenes is tried in every input of every route, so their organ has few.
const one_oboe = `
  {
    "name": "Oboe", "tuning": {"a4_hz": 440, "celsius": 16},
    "ranks": {"Oboe": {"pipes": 5, "lowest_note": "A4", "cents_per_degree": 1}}
  }
  `

test "nobody else can tell that Ann has an organ, or what its readings are" {
  set_time_limit(5m)
  two_worlds.run(with_server, worlds => {
    (ann, bo) = (sign_up("ann"), sign_up("bo"))
    _ = log_in("bo")  // Without a login to copy, the test would have Bo use Ann's password.
    secret = worlds.secretly(owner: ann, outsiders: [bo, anonymous()], () => {
      created = ann.post("/organs", one_oboe)
      _ = ann.post("/organs/{created.text_at("id")}/readings", oboe_readings)
      created
    })

    _ = bo.put("/organs/{secret.text_at("id")}", one_oboe)
  })
}

test "the church can't tell what a reading was, or the remark on it" {
  set_time_limit(5m)
  two_worlds.run(with_server, worlds => {
    organ = add_organ(one_oboe)
    link = organ.make_link()
    another = oboe_readings.replace("554", "554.5").replace("16", `16.5, "remark": "Damp"`)
    _ = worlds.secretly_either(
      owner: organ.voicer,
      outsiders: [anonymous()],
      () => organ.post("/readings", oboe_readings),
      () => organ.post("/readings", another),
    )

    expect anonymous().get(link).int_at("total.unknown") == 5
  })
}

test "a voicer's reports don't change with another's records of an organ just like theirs" {
  set_time_limit(5m)
  two_worlds.run(with_server, worlds => {
    (ann, bo) = (sign_up("ann"), sign_up("bo"))
    _ = log_in("bo")
    (hers, his) = (register(ann, one_oboe), register(bo, one_oboe))
    _ = his.post("/readings", oboe_readings)
    _ = worlds.secretly(owner: ann, outsiders: [bo], () => {
      _ = hers.post("/readings", oboe_readings)
      hers.post_adjustment(moment("2027-01-05T10:00:00Z"), `{"rank": "Oboe"}`)
    })

    _ = bo.put(hers.path, one_oboe)
    worlds.also_get(["{his.path}/pipes?rank=Oboe", "{his.path}/history?rank=Oboe&pipe=5"])
  })
}
