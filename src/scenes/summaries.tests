// The summary of stability, and the church's link to it.
import server/scenarios { anonymous }
import ../main { with_server }
import ./calendar { autumn_2025, spring_2025 }
import ./helpers { add_organ, flute, sign_up }
import ./winter { register_after_winter }

with scenarios

test "the summary counts each pipe once, however many stops share it" {
  with_server(() => {
    summary = register_after_winter(sign_up("ann")).get("/summary")
    expect summary.json_at("total")
      == `{"pipes":37,"steady":30,"wandering":2,"moved_with_rank":5,"unknown":0,"off_pitch":7}`
    expect summary.text_at("ranks.2.rank") == "Flute" and summary.int_at("ranks.2.wandering") == 1
  })
}

test "the church gets no percentage until more than half of the pipes can be judged" {
  with_server(() => {
    organ = add_organ(flute(pipes: 60))
    link = organ.make_link()
    organ.read(spring_2025, [0.0; 60])
    organ.read(autumn_2025, [0.0; 30])
    at_half = organ.get("/summary")
    expect at_half.int_at("total.steady") == 30 and at_half.int_at("total.unknown") == 30
    expect at_half.json_at("percent_steady") == "null"
      and anonymous().get(link).body == at_half.body

    organ.read(autumn_2025 + 1h, [9.0], first_pipe: 31)
    past_half = organ.get("/summary")
    expect past_half.int_at("percent_steady") == 96 and anonymous().get(link).body == past_half.body
  })
}

test "the church reads the summary by its link, and nothing else" {
  with_server(() => {
    organ = register_after_winter(sign_up("ann"))
    link = organ.make_link()
    expect anonymous().get(link).body == organ.get("/summary").body
    expect anonymous().get("{link}0").status() == 404

    church = anonymous().with_header("authorization", "Bearer {link.trim_prefix("/summaries/")}")
    expect church.get("{organ.path}/work-list").status() == 401
  })
}

type LinkEnding = replaced | withdrawn | organ_deleted | voicer_left

test "a link stops working when it's replaced or withdrawn, or its organ or its voicer is gone" {
  ending = each(LinkEnding.all)
  with_server(() => {
    organ = register_after_winter(sign_up("ann"))
    link = organ.make_link()
    match ending {
      :replaced => expect anonymous().get(organ.make_link()).status() == 200
      :withdrawn => expect organ.delete("/church-link").status() == 204
      :organ_deleted => expect organ.delete().status() == 204
      :voicer_left => expect organ.voicer.delete("/me").status() == 204
    }

    expect anonymous().get(link).status() == 404
  })
}
