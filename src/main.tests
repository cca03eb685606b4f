// These tests run the real server on a simulated network, disk and clock.
import server/access_test { Customer }
import server/request_search
import server/scenarios { Reply, TestClient, anonymous, as_user, day, kill, start, wait }
import server/two_worlds
import ./samples

with scenarios

fn with_server(scenario: fn()) { scenarios.run(main, scenario) }

fn sign_up(name: Str) -> TestClient {
  as_user(name).with_login(anonymous().post("/join", "name={name}&password={name}+password", :form))
}

fn log_in(name: Str) -> TestClient {
  as_user(name)
    .with_login(anonymous().post("/login", "name={name}&password={name}+password", :form))
}

// Registers the sample organ, and returns its path.
fn add_organ(voicer: TestClient) -> Text {
  "/organs/" + voicer.post("/organs", samples.organ_json).text_at("id")
}

test "an organ can be listed, read, amended and deleted" {
  with_server(() => {
    ann = sign_up("ann")
    organ = add_organ(ann)
    expect ann.get("/organs").text_at("organs.0.name") == "St Anne's"

    expect ann.put(organ, samples.organ_json.replace("Anne", "Mary")).status() == 200
    expect ann.get(organ).text_at("name") == "St Mary's"

    expect ann.delete(organ).status() == 204
    expect ann.get(organ).status() == 404 and ann.put(organ, samples.organ_json).status() == 404
    expect ann.get("/organs").int_at("organs.size") == 0
  })
}

test "an organ is registered once for each idempotency key, even across a crash" {
  with_server(() => {
    ann = sign_up("ann").with_header("idempotency-key", "k")
    first = ann.post("/organs", samples.organ_json)
    expect first.status() == 201 and first.int_at("ranks.Flute.pipes") == 17

    kill()
    start([])
    expect ann.post("/organs", samples.organ_json).text_at("id") == first.text_at("id")
  })
}

test "an organ that makes no sense is refused" {
  with_server(() => {
    ann = sign_up("ann")
    organ = add_organ(ann)
    mistakes = [
      (`"pipes": 17`, `"pipes": 0`),
      (`"Celeste": `, `"Principal": `),
      (`"A3"`, `"H3"`),
      (`"a4_hz": 440`, `"a4_hz": 0`),
      ("[0, 0, ", "[0, "),
      (`, "cents_per_degree": 0.5`, ""),
      (`"rank": "Twelfth"`, `"rank": "Tuba"`),
      (`"last_key": 17}`, `"last_key": 18}`),
      (`"first_key": 13`, `"first_key": 18`),
    ]

    for (good, bad) in mistakes {
      body = samples.organ_json.replace(good, bad)
      expect ann.post("/organs", body).status() == 400 and ann.put(organ, body).status() == 400
    }
  })
}

test "a voicer can look up what a key's pipes should sound today" {
  with_server(() => {
    ann = sign_up("ann")
    organ = add_organ(ann)
    found = ann.get("{organ}/pipes?stop=Flute+4&key=1&celsius=26")
    expect found.int_at("pipes.size") == 1 and found.int_at("pipes.0.pipe") == 13
    expect found.text_at("pipes.0.note") == "A4"
      and found.json_at("pipes.0.target_hz") == "447.6911"
    expect ann.get("{organ}/pipes?rank=Celeste").json_at("pipes.0.target_hz") == "443.0604"
    expect ann.get("{organ}/pipes?rank=Tuba").text_at("error") == "unknown_rank"
  })
}

// Creates one voicer. The next tests find each route by themselves, and copy these requests.
fn set_up_customer(name: Str) -> Customer {
  (owner, spare) = (sign_up(name), log_in(name))
  description = samples.organ_json.replace("St Anne", name)
  organ = "/organs/" + owner.post("/organs", description).text_at("id")
  _ = owner.put(organ, description)
  _ = owner.get("{organ}/pipes?rank=Flute&pipe=1&celsius=20")
  _ = owner.get("{organ}/pipes?stop=Flute+4&key=1")
  Customer { people: [owner], leavers: [(spare, spare.new_request("POST", "/logout", ""))] }
}

test "each route keeps voicers apart" {
  set_time_limit(5m)
  access_test.run(with_server, set_up_customer)
}

test "no sequence of requests breaks a rule, panics or gets a 500" (seed: request_search.Seed) {
  request_search.run(with_server, seed, set_up_customer)
}

test "nobody else can tell that Ann has an organ" {
  two_worlds.run(with_server, worlds => {
    (ann, bo) = (set_up_customer("ann").people[0], set_up_customer("bo").people[0])
    _ = worlds.secretly(
      owner: ann,
      outsiders: [bo, anonymous()],
      () => ann.post("/organs", samples.organ_json),
    )
  })
}

test "an old session needs the password to delete the account" {
  with_server(() => {
    ann = sign_up("ann")
    wait(day)
    expect ann.delete("/me").status() == 403
    expect ann.call("DELETE", "/me", `{"password":"ann password"}`).status() == 204
  })
}
