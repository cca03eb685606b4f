// Amending the description of an organ that has a logbook.
import tasks
import server/scenarios
import ../main { with_server }
import ../samples
import ./calendar { autumn_2025, spring_2025 }
import ./helpers {
  Compass, TestOrgan, add_organ, describe, flute, flute_pipes, oboe_readings, outcome, register,
  sign_up,
}

with scenarios

// Amends the organ to have just these ranks, and returns the outcome.
fn rebuild(organ: TestOrgan, ranks: [Compass]) -> Text { outcome(organ.amend(describe(ranks))) }

test "correcting a rank's response corrects the drift that was found with the old one" {
  with_server(() => {
    organ = add_organ(samples.organ_json)
    unmoved = `{"rank": "Oboe", "pipe": 1, "hz": 440}`
    expect organ.post_readings(spring_2025, [unmoved]).status() == 201
    expect organ.post_readings(autumn_2025, [unmoved], celsius: 26).status() == 201
    expect organ.get("/pipes?rank=Oboe").json_at("pipes.0.drift.cents") == "-5.00"
    expect organ.amend(samples.organ_json.replace("0.5", "0")).status() == 200
    expect organ.get("/pipes?rank=Oboe").json_at("pipes.0.drift.cents") == "0.00"
  })
}

test "an amendment can't drop a pipe that was read or adjusted, but can drop any other" {
  is_adjusted = each(true, false)
  with_server(() => {
    organ = add_organ(flute())
    if is_adjusted { organ.adjust(spring_2025, 4, 4) } else { organ.read(spring_2025, [0.0; 4]) }
    expect organ.amend(flute().replace("Flute", "Gamba")).status() == 409
    expect organ.amend(flute(pipes: 3)).status() == 409
    expect organ.amend(flute(pipes: 4)).status() == 200
  })
}

test "an amendment is put to every entry, wherever it is in the logbook" {
  position = each(0..3)
  with_server(() => {
    organ = add_organ(flute())
    for i in 0..3 {
      organ.read(spring_2025, List.filled(if i == position { 5 } else { 4 }, 0.0))
    }

    expect organ.amend(flute(pipes: 4)).status() == 409
  })
}

test "an amendment isn't put to the entries of the voicer's other organs" {
  with_server(() => {
    ann = sign_up("ann")
    organs = List.filled_by(3, _ => register(ann, samples.organ_json))
    for other in [0, 2] {
      expect organs[other].post("/readings", oboe_readings).status() == 201
    }

    expect organs[1].amend(flute()).status() == 200
  })
}

test "a rank's notes are held by any entry, but a removed pipe in any other is reported first" {
  position = each(0..3)
  with_server(() => {
    organ = add_organ(describe([("Flute", 5, "C3"), ("Oboe", 5, "C3")]))
    for i in 0..3 {
      organ.read(spring_2025, [0.0; 5], rank: if i == position { "Flute" } else { "Oboe" })
    }

    expect rebuild(organ, [("Flute", 17, "C2"), ("Oboe", 5, "C3")]) == "409 notes_moved"
    expect rebuild(organ, [("Flute", 17, "C2"), ("Oboe", 4, "C3")]) == "409 pipe_in_use"
  })
}

test "a bass octave can't be added below pipes that were read, but can be a rank of its own" {
  with_server(() => {
    organ = add_organ(flute())
    organ.read(spring_2025, [0.0; 5])
    as_it_was = organ.get().body

    refused = organ.amend(describe([("Flute", 17, "C2")]))
    expect outcome(refused) == "409 notes_moved"
    message = refused.text_at("message")
    expect message.contains("Flute") and message.contains("the new pipes as a rank of their own")
    expect organ.get().body == as_it_was

    description = describe([("Flute", 5, "C3"), ("Flute bass", 12, "C2")])
    expect outcome(organ.amend(description)) == "200"
    extended = TestOrgan { ..organ, description }
    extended.read(autumn_2025, [0.0; 5])
    extended.read(autumn_2025, [0.0; 12], rank: "Flute bass")
    expect extended.jobs() == [] and extended.percent_steady() == "null"
    expect extended.total("steady") == 5 and extended.total("unknown") == 12
  })
}

test "a rank that was read can have a new size or a new lowest note, however that's spelled" {
  with_server(() => {
    organ = add_organ(describe([("Flute", 5, "C#3")]))
    organ.read(spring_2025, [0.0; 5])
    expect rebuild(organ, [("Flute", 4, "C#2")]) == "409 pipe_in_use"
    expect rebuild(organ, [("Flute", 17, "Db3")]) == "200"
    expect rebuild(organ, [("Flute", 17, "C#2")]) == "200"

    first = organ.get("/pipes?rank=Flute&pipe=1")
    expect first.text_at("pipes.0.note") == "C#2"
    expect first.json_at("pipes.0.latest.off_cents") == "1200.00"
  })
}

test "an adjustment holds its own rank's notes in place, until it's deleted" {
  with_server(() => {
    organ = add_organ(describe([("Flute", 5, "C3"), ("Oboe", 5, "C3")]))
    adjusted = organ.post_adjustment(spring_2025, flute_pipes(1, 1))
    expect rebuild(organ, [("Flute", 5, "C3"), ("Oboe", 17, "C2")]) == "200"
    expect rebuild(organ, [("Flute", 17, "C2"), ("Oboe", 17, "C2")]) == "409 notes_moved"

    expect organ.delete("/logbook/{adjusted.text_at("id")}").status() == 204
    expect rebuild(organ, [("Flute", 17, "C2"), ("Oboe", 17, "C2")]) == "200"
  })
}

test "when a pipe is read and removed at the same time, only one of the two succeeds" {
  with_server(() => {
    organ = add_organ(samples.organ_json)
    shortened = samples.organ_json.replace(`"Oboe": {"pipes": 5`, `"Oboe": {"pipes": 4`)
    statuses = simulate(only: [], () => tasks.map_index(2, i => {
      if i == 0 { organ.post("/readings", oboe_readings) } else { organ.amend(shortened) }
    })).map(reply => reply.status())

    expect statuses == [201, 409] or statuses == [400, 200]
  })
}

test "a key that's read while a bass octave is added never has its reading put to another note" {
  with_server(() => {
    stops = `{"Flute 8": [{"rank": "Flute", "first_pipe": 1, "last_key": 5}]}`
    organ = add_organ(describe([("Flute", 5, "A4")], stops))
    extended = describe([("Flute", 17, "A3")], stops.replace(`"first_pipe": 1`, `"first_pipe": 13`))
    outcomes = simulate(only: [], () => tasks.map_index(2, i => match i {
      0 => organ.post_readings(spring_2025, [`{"stop": "Flute 8", "key": 1, "hz": 440}`])
      else => organ.amend(extended)
    })).map(reply => outcome(reply))

    expect organ.total("off_pitch") == 0
    expect outcomes == ["201", "409 notes_moved"]
      or outcomes == ["409 notes_moved", "200"]
      or outcomes == ["201", "200"]
  })
}

test "of a new size and a new lowest note that are sent at once, the second would change both" {
  with_server(() => {
    organ = add_organ(flute())
    organ.read(spring_2025, [0.0; 5])
    outcomes = simulate(only: [], () => tasks.map_index(2, i => match i {
      0 => organ.amend(describe([("Flute", 17, "C3")]))
      else => organ.amend(describe([("Flute", 5, "C2")]))
    })).map(reply => outcome(reply))

    expect outcomes.sorted() == ["200", "409 notes_moved"]
  })
}

// The last test draws its steps from few ranks, notes and pipes, so that they often meet.
const rank_names: [Str; 2] = ["Flute", "Oboe"]
const spellings: [Str; 4] = ["C#2", "Db2", "C#3", "D3"]

type RankIndex = Int where 0 <= it < 2
type Spelling = Int where 0 <= it < 4
type FewPipes = Int where 1 <= it <= 3

data Shape { pipes: FewPipes, lowest: Spelling }

fn Shape.lowest_note(self) -> Text { spellings[@lowest].replace("Db", "C#") }

fn compasses(shapes: [Shape; 2]) -> List<Compass> {
  List.filled_by(2, i => (rank_names[i], Int(shapes[i].pipes), spellings[shapes[i].lowest]))
}

type Rebuilding = amend([Shape; 2]) | log(RankIndex, FewPipes, is_reading: Bool) | delete(Size)
type Rebuildings = List<Rebuilding> where it.size <= 16

// An entry that's about one pipe.
data Logged { id: Text, rank: RankIndex, pipe: Int }

fn log(organ: TestOrgan, rank: RankIndex, pipe: Int, is_reading: Bool) -> Logged {
  given = "\"rank\": \"{rank_names[rank]}\", \"pipe\": {pipe}"
  reply = if is_reading {
    organ.post_readings(autumn_2025, ["\{{given}, \"hz\": 554}"])
  } else {
    organ.post_adjustment(spring_2025, "\{{given}}")
  }

  Logged { id: reply.text_at("id"), rank, pipe }
}

fn Logged.note_in(self, organ: TestOrgan) -> Text {
  organ.get("/pipes?rank={rank_names[@rank]}&pipe={@pipe}").text_at("pipes.0.note")
}

fn due_outcome(was: [Shape; 2], amended: [Shape; 2], logbook: [Logged]) -> Str {
  if logbook.any(logged => logged.pipe > amended[logged.rank].pipes) { return "409 pipe_in_use" }

  changes_both = logbook.any(logged => {
    (from, to) = (was[logged.rank], amended[logged.rank])
    from.pipes != to.pipes and from.lowest_note() != to.lowest_note()
  })

  if changes_both { "409 notes_moved" } else { "200" }
}

test "resizing a rank never changes the note of a pipe in its logbook" (steps: Rebuildings) {
  set_time_limit(120s)
  with_server(() => {
    var shapes = [Shape { pipes: 2, lowest: 0 }; 2]
    organ = add_organ(describe(compasses(shapes)))
    var logbook: List<Logged> = [log(organ, 0, 1, true)]
    for step in steps {
      match step {
        :log(rank, pipe, is_reading) =>
          logbook.push(log(organ, rank, min(pipe, shapes[rank].pipes), is_reading))
        :delete(which) => if not logbook.is_empty() {
          gone = logbook.remove(which % logbook.size)
          expect organ.delete("/logbook/{gone.id}").status() == 204
        }
        :amend(amended) => {
          resized =
            logbook.filter(logged => shapes[logged.rank].pipes != amended[logged.rank].pipes)
          notes = resized.map(logged => logged.note_in(organ))
          found = rebuild(organ, compasses(amended))
          expect resized.map(logged => logged.note_in(organ)) == notes
          expect found == due_outcome(shapes, amended, logbook)
          if found == "200" { shapes = amended }
        }
      }
    }
  })
}
