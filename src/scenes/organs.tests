// Registering, listing and deleting organs.
import server/scenarios { anonymous }
import ../main { with_server }
import ../samples
import ./helpers { add_organ, flute, outcome, sign_up }
import ./winter { register_after_winter }

with scenarios

test "an organ can be listed, read, amended and deleted" {
  with_server(() => {
    organ = add_organ(samples.organ_json)
    expect organ.voicer.get("/organs").text_at("organs.0.name") == "St Anne's"

    expect organ.amend(samples.organ_json.replace("Anne", "Mary")).status() == 200
    expect organ.get().text_at("name") == "St Mary's"

    expect organ.delete().status() == 204
    expect organ.get().status() == 404 and organ.amend(samples.organ_json).status() == 404
    expect organ.voicer.get("/organs").int_at("organs.size") == 0
  })
}

test "an organ as it's shown can be sent back, once its id is taken out" {
  with_server(() => {
    organ = add_organ(flute())
    shown = organ.get()
    refused = organ.amend(shown.body)
    expect outcome(refused) == "400 unknown_name" and refused.text_at("field") == "id"

    without_id = shown.body.replace("\"id\":{shown.json_at("id")},", "")
    expect organ.amend(without_id).status() == 200 and organ.get().body == shown.body
  })
}

test "an organ that makes no sense is refused" {
  with_server(() => {
    organ = add_organ(samples.organ_json)
    mistakes = [
      (`"pipes": 17`, `"pipes": 0`),
      (`"Celeste": `, `"Principal": `),
      (`"A3"`, `"H3"`),
      (`"a4_hz": 440`, `"a4_hz": 0`),
      ("[0, 0, ", "[0, "),
      (`, "cents_per_degree": 0.5`, ""),
      (`"rank": "Twelfth"`, `"rank": "Tuba"`),
      (`"last_key": 17}`, `"last_key": 18}`),
      (`"first_key": 13`, `"first_key": 18`),
    ]

    for (good, bad) in mistakes {
      body = samples.organ_json.replace(good, bad)
      expect organ.voicer.post("/organs", body).status() == 400
      expect organ.amend(body).status() == 400
    }
  })
}

test "deleting an organ leaves the voicer's other organs as they were" {
  with_server(() => {
    ann = sign_up("ann")
    organs = List.filled_by(3, _ => register_after_winter(ann))
    links = organs.map(organ => organ.make_link())
    summary = anonymous().get(links[0]).body
    expect organs[1].delete().status() == 204
    for kept in [0, 2] {
      expect organs[kept].logbook_size() == 2
      expect anonymous().get(links[kept]).body == summary
    }
  })
}
