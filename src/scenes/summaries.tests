// The summary of stability, and the church's link to it.
import server/scenarios { anonymous }
import ../main { with_server }
import ./calendar { autumn_2025, moment, spring_2025 }
import ./helpers { add_organ, flute, sign_up, standings }
import ./winter { register_after_winter }

with scenarios

test "the summary counts each pipe once, however many stops share it" {
  with_server(() => {
    summary = register_after_winter(sign_up("ann")).get("/summary")
    expect summary.json_at("total")
      == `{"pipes":37,"steady":30,"wandering":2,"moved_with_rank":5,"unknown":0,"off_pitch":7}`
    expect summary.text_at("ranks.2.rank") == "Flute" and summary.int_at("ranks.2.wandering") == 1
  })
}

test "the church gets no percentage until more than half of the pipes can be judged" {
  with_server(() => {
    organ = add_organ(flute(pipes: 60))
    link = organ.make_link()
    organ.read(spring_2025, [0.0; 60])
    organ.read(autumn_2025, [0.0; 30])
    at_half = organ.get("/summary")
    expect at_half.int_at("total.steady") == 30 and at_half.int_at("total.unknown") == 30
    expect at_half.json_at("percent_steady") == "null"
      and anonymous().get(link).body == at_half.body

    organ.read(autumn_2025 + 1h, [9.0], first_pipe: 31)
    past_half = organ.get("/summary")
    expect past_half.int_at("percent_steady") == 96 and anonymous().get(link).body == past_half.body
  })
}

test "a verdict doesn't expire, and an adjusted pipe's readings leave `last_measured`" {
  with_server(() => {
    organ = add_organ(flute())
    for at in ["2014-03-01T10:00:00Z", "2014-09-01T10:00:00Z"] { organ.read(moment(at), [0.0; 5]) }
    organ.read(spring_2025, [0.0])
    before = organ.get("/summary")
    expect before.int_at("total.steady") == 5 and before.int_at("percent_steady") == 100
    expect before.text_at("last_measured") == "2025-03-01T10:00:00.000Z"
    expect before.json_at("track_record.total") == standings(held: 1, untried: 4)

    organ.adjust(spring_2025 + 1h, 1, 1)
    after = organ.get("/summary")
    expect after.int_at("total.steady") == 4 and after.int_at("percent_steady") == 100
    expect after.text_at("last_measured") == "2014-09-01T10:00:00.000Z"
    expect after.json_at("track_record.total") == standings(held: 1, untried: 4)
  })
}

test "the church reads the summary by its link, and nothing else" {
  with_server(() => {
    organ = register_after_winter(sign_up("ann"))
    link = organ.make_link()
    expect anonymous().get(link).body == organ.get("/summary").body
    expect anonymous().get("{link}0").status() == 404

    church = anonymous().with_header("authorization", "Bearer {link.trim_prefix("/summaries/")}")
    expect church.get("{organ.path}/work-list").status() == 401
  })
}

type LinkEnding = replaced | withdrawn | organ_deleted | voicer_left

test "a link stops working when it's replaced or withdrawn, or its organ or its voicer is gone" {
  ending = each(LinkEnding.all)
  with_server(() => {
    organ = register_after_winter(sign_up("ann"))
    link = organ.make_link()
    match ending {
      :replaced => expect anonymous().get(organ.make_link()).status() == 200
      :withdrawn => expect organ.delete("/church-link").status() == 204
      :organ_deleted => expect organ.delete().status() == 204
      :voicer_left => expect organ.voicer.delete("/me").status() == 204
    }

    expect anonymous().get(link).status() == 404
  })
}
