// Joining, with and without a join code, and leaving.
import json
import server/scenarios {
  Reply, anonymous, as_user, checkpoint, count_files_containing, day, start, start_command, wait,
}
import ../main { with_server }
import ./helpers { outcome, sign_up }

with scenarios

const join_code = "sixteen-feet-open"

// Asks to join with the password that `can_log_in` uses. The code is JSON, and none leaves it out.
fn join_with(name: Str, code: Str?) -> Reply {
  fields = "\"name\": \"{name}\", \"password\": \"{name} password\""
  anonymous()
    .post("/join", if code is some(sent) { "\{{fields}, \"code\": {sent}}" } else { "\{{fields}}" })
}

fn can_log_in(name: Str) -> Bool {
  anonymous().post("/login", "name={name}&password={name}+password", :form).status() == 200
}

test "once a join code is set, joining needs it, and logging in doesn't" {
  with_server(() => {
    expect join_with("ann", none).status() == 200

    since = checkpoint()
    start(["JOIN_CODE={join_code}"])
    expect can_log_in("ann")

    refusals = [
      join_with("bob", none),
      join_with("bob", `"Sixteen-feet-open"`),
      join_with("ann", `"wrong"`),
    ]

    expect refusals.all(reply => outcome(reply) == "403 wrong_code")
    expect refusals.all(reply => reply.body == refusals[0].body and not reply.contains(join_code))
    expect not can_log_in("bob")

    joined = join_with("bob", json.quote(join_code))
    expect as_user("bob").with_login(joined).get("/organs").status() == 200
    expect not joined.contains(join_code)
    expect since.places_reached(join_code) == [] and count_files_containing(join_code) == 0

    start(["JOIN_CODE=thirty-two-feet-stopped"])
    expect can_log_in("bob") and join_with("cy", json.quote(join_code)).status() == 403
  })
}

// A scene takes an empty setting to mean that it's unset, so test/join_code.py tries that one.
test "the server doesn't start with a join code of fewer than 16 characters" {
  code = each("eight-feet-open", "flûte-à-bec-été")
  with_server(autostart: false, settings: ["JOIN_CODE={code}"], () => {
    ended = start_command("")
    expect ended.wait_for_exit(10s) == 2 and ended.stdout() == ""
    expect ended.stderr().contains("JOIN_CODE") and not ended.stderr().contains(code)
  })
}

test "without the setting, anyone may join, whatever code they send" {
  with_server(() => expect join_with("ann", each(`"wrong"`, "16")).status() == 200)
}

// It has just 16 characters, and some that a form, JSON or a trim would change.
const odd_code = ` é+%41"\&code=x `

// What a stranger might send in place of the code.
type Guess = nothing | not_text | text(Text) | first_of(Size) | last_of(Size) | longer(Char) | upper

fn Guess.as_json(self) -> Text? {
  letters = odd_code.char_list().map(letter => "{letter}")
  match self {
    :nothing => none
    :not_text => "[{json.quote(odd_code)}]"
    :text(text) => json.quote(text)
    :first_of(count) => json.quote(letters.first_items(count % 16).join(""))
    :last_of(count) => json.quote(letters.last_items(count % 16).join(""))
    :longer(letter) => json.quote("{odd_code}{letter}")
    :upper => json.quote(odd_code.upper_ascii())
  }
}

test "nothing but the join code gets an account, or shows which names are taken" (guess: Guess) {
  set_time_limit(120s)
  with_server(settings: ["JOIN_CODE={odd_code}"], () => {
    expect join_with("ann", json.quote(odd_code)).status() == 200
    (taken, free) = (join_with("ann", guess.as_json()), join_with("bob", guess.as_json()))
    expect not can_log_in("bob")
    expect outcome(free) == "403 wrong_code" and taken.status() == 403 and taken.body == free.body
  })
}

test "the join code is checked before anything else in the request, and can be sent in a form" {
  with_server(settings: ["JOIN_CODE={odd_code}"], () => {
    bodies = ["", "\{", "[]", "\{}", `{"code": null}`, `{"code": 16}`, `{"code": "\u0000"}`]
    for body in bodies {
      expect outcome(anonymous().post("/join", body)) == "403 wrong_code"
    }

    with_key = anonymous().with_header("idempotency-key", "k")
    form = "name=ann&password=ann+password"
    expect with_key.post("/join", "{form}&code={odd_code.percent_encode()}", :form).status() == 200
    expect outcome(with_key.post("/join", form, :form)) == "403 wrong_code"
    expect outcome(join_with("ann", json.quote(odd_code))) == "409 taken"
  })
}

test "an old session needs the password to delete the account" {
  with_server(() => {
    ann = sign_up("ann")
    wait(day)
    expect ann.delete("/me").status() == 403
    expect ann.call("DELETE", "/me", `{"password":"ann password"}`).status() == 204
  })
}
