// The names that each route takes in its query.
import server/scenarios { Reply }
import ../main { with_server }
import ./helpers { add_organ, flute, oboe_readings, outcome }

with scenarios

fn refuses_name(reply: Reply, name: Str) -> Bool {
  reply.status() == 400
    and reply.text_at("field") == name
    and reply.text_at("message").contains(name)
}

test "a misspelt name in a query is refused, but not in the church's link" {
  with_server(() => {
    organ = add_organ(flute())
    slips = [
      ("/work-list?celcius=22", "celcius"),
      ("/work-list?celcius=", "celcius"),
      ("/pipes?rank=Flute&pipe=1&celcius=22", "celcius"),
      ("/history?rank=Flute&pipe=1&celsius=22", "celsius"),
      ("/track-record?form=2026-01-01T00:00:00Z", "form"),
      ("/logbook?limt=1", "limt"),
    ]

    for (route, name) in slips { expect refuses_name(organ.get(route), name) }

    warm = organ.get("/pipes?rank=Flute&pipe=1&celsius=22")
    expect warm.json_at("pipes.0.target_hz") == "132.1800"
    expect organ.track_record("?from=&to=").status() == 200
    expect organ.church_summary("?utm_source=newsletter").status() == 200
  })
}

// What README.md says of each route's query. `needs` is enough for it to answer.
table Report   | path: Str       | needs: Str          | takes: Str {
  work_list    | "/work-list"    | ""                  | "celsius"
  pipes        | "/pipes"        | "rank=Flute&pipe=1" | "rank pipe stop key celsius"
  history      | "/history"      | "rank=Flute&pipe=1" | "rank pipe stop key"
  track_record | "/track-record" | ""                  | "from to"
  logbook      | "/logbook"      | ""                  | "from limit"
}

// Each name that any route takes, and slips that look like them.
fn names_to_try() -> List<Text> {
  names = Set.of(Report.all.flat_map(report => report.takes.words().map(name => copy name))).keys()
  names.flat_map(name => [name, name.upper_ascii(), name[1..], "{name}[]", "{name} "])
}

test "a route refuses just the names that it doesn't take, however they're sent" {
  report = each(Report.all)
  with_server(() => {
    organ = add_organ(flute())
    for name in names_to_try() + ["", "id", "address", "é"] {
      sent = name.percent_encode()
      queries = ["{sent}=1&{report.needs}", "{report.needs}&{sent}=", "{report.needs}&&{sent}=%26"]
      for query in queries {
        reply = organ.get("{report.path}?{query}")
        if report.takes.words().has(name) {
          expect outcome(reply) != "400 unknown_name"
        } else {
          expect outcome(reply) == "400 unknown_name" and (name == "" or refuses_name(reply, name))
        }
      }
    }

    expect refuses_name(organ.get("{report.path}?alone"), "alone")
    escaped = report.needs.replace("rank", "r%61nk")
    expect organ.get("{report.path}?&{escaped}&").status() == 200
  })
}

test "every other route ignores its query" {
  with_server(() => {
    (organ, query) = (add_organ(flute()), "?celcius=22&limit=x")
    for path in ["/organs", organ.path, "{organ.path}/summary", organ.make_link()] {
      expect organ.voicer.get(path + query).body == organ.voicer.get(path).body
    }

    entry = organ.post("/readings{query}", oboe_readings.replace("Oboe", "Flute")).text_at("id")
    expect organ.delete("/logbook/{entry}{query}").status() == 204
  })
}

test "a bad value is refused, but an unknown name is reported first" {
  with_server(() => {
    organ = add_organ(flute())
    slips = [
      ("/work-list?celsius=warm&celcius=22", "400 unknown_name", "celcius"),
      ("/work-list?celsius=warm", "400 bad_request", "celsius"),
      ("/logbook?limit=0", "400 bad_request", "limit"),
      ("/logbook?limit=201", "400 bad_request", "limit"),
    ]

    for (route, expected, field) in slips {
      reply = organ.get(route)
      expect outcome(reply) == expected and reply.text_at("field") == field
    }
  })
}
