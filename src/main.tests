// The tests that cover every route. The scenes about each subject are in the folder scenes.
import server/access_test { Customer }
import server/request_search
import server/scenarios
import ./samples
import ./scenes/calendar { autumn_2026, spring_2026 }
import ./scenes/helpers { log_in, oboe_readings, register, sign_up }
import ./scenes/old_posts

with scenarios

// Runs the real server on a simulated network, disk and clock.
pub fn with_server(autostart: Bool = true, settings: [Str] = [], scene: fn()) {
  scenarios.run(main, autostart, settings, other_programs: old_posts.redate_last_entry, scene)
}

// A scene can't show the 500 that this prevents, which depends on real CPU time.
test "a report runs out of time before it can reach its CPU limit" {
  cpu = reports.limits.cpu else http_config.cpu
  expect cpu > (reports.limits.time_limit else http_config.time_limit)
}

// Creates one voicer. The next tests find each route by themselves, and copy these requests.
fn set_up_customer(name: Str) -> Customer {
  (owner, spare) = (sign_up(name), log_in(name))
  description = samples.organ_json.replace("St Anne", name).replace("Celeste", "{name}'s Celeste")
  organ = register(owner, description)
  _ = organ.amend(description)
  _ = organ.post("/readings", oboe_readings)
  _ = organ.post_adjustment(autumn_2026, `{"rank": "Oboe", "pipe": 1}`)
  _ = organ.post_adjustment(spring_2026, `{"rank": "Oboe", "pipe": 5}`, repair: "true")
  _ = organ.get("/pipes?rank=Flute&pipe=1&celsius=20")
  _ = owner.get(organ.make_link())
  _ = organ.get("/history?rank=Oboe&pipe=5")
  _ = organ.track_record("?from=2026-01-01T00:00:00Z&to=2027-02-01T00:00:00Z")
  _ = organ.get("/pipes?stop=Flute+4&key=1")
  Customer { people: [owner], leavers: [(spare, spare.new_request("POST", "/logout", ""))] }
}

test "each route keeps voicers apart" {
  set_time_limit(5m)
  access_test.run(with_server, set_up_customer, [:shared_input("GET /summaries/:token", "token")])
}

test "no sequence of requests breaks a rule, panics or gets a 500" (seed: request_search.Seed) {
  set_time_limit(5m)
  request_search.run(with_server, seed, set_up_customer)
}
