// Compares the whole path from a logbook to a work list with a slow model, which is written from
// the spec and calls none of the code.
import server/private_rows { Private }
import server/saved_state
import ./address { Address }
import ./pitch { Celsius }
import ./samples
import ./work_list

// A few ways to reach a few pipes, so that steps often meet. `pipe` is the one that's reached.
table Way       | pipe: Str   | hertz: F64 | cents_per_two_degrees: Int | offset: Int {
  flute_by_rank | "Flute 13"  | 440.0      | 6                          | 0
  flute_at_8    | "Flute 13"  | 440.0      | 6                          | 0
  flute_at_4    | "Flute 13"  | 440.0      | 6                          | 0
  celeste       | "Celeste 1" | 440.0      | 6                          | 12
  twelfth       | "Twelfth 1" | 1320.0     | 6                          | 0
  oboe          | "Oboe 1"    | 440.0      | 1                          | 0
}

fn Way.address(self) -> Address {
  match self {
    :flute_by_rank => Address { rank: "Flute", pipe: 13 }
    :flute_at_8 => Address { stop: "Flute 8", key: 13 }
    :flute_at_4 => Address { stop: "Flute 4", key: 1 }
    :celeste => Address { rank: "Celeste", pipe: 1 }
    :twelfth => Address { stop: "Mixture II", key: 1, rank: "Twelfth" }
    :oboe => Address { rank: "Oboe", pipe: 1 }
  }
}

type Day = Int where 0 <= it <= 5
type Warmth = Int where -5 <= it <= 35
type Mistuning = Int where -4 <= it <= 4

// A reading is made up from how far the pipe really is from where it should be.
type Action = measure(Warmth, Mistuning) | adjust
data Step { way: Way, day: Day, action: Action }

fn entry_for(organ: Organ, step: Step) -> Entry {
  pipe = address.only_pipe_at(organ, step.way.address())
  var entry = Entry { at: samples.on(step.day), remark: "" }
  match step.action {
    :adjust => entry.add_adjusted(pipe)
    :measure(warmth, mistuning) => {
      cents =
        F64(step.way.offset + mistuning) + F64(step.way.cents_per_two_degrees * (warmth - 16)) / 2.0
      hz = step.way.hertz * (cents / 1200.0).exp2()
      entry.add_reading(pipe, Measurement { hz, celsius: Celsius.units(warmth * 100) })
    }
  }

  entry
}

// The pipe's true mistuning on each day that it was measured, since it was last adjusted.
fn model_mistunings(steps: [Step], pipe: Str) -> List<Int> {
  var known = List<Int>()
  for day in 0..=5 {
    that_day = steps.filter(step => step.way.pipe == pipe and step.day == day)
    if that_day.any(step => step.action is :adjust) {
      known.clear()
    } else if that_day.last() is some(step) and step.action is :measure(_, mistuning) {
      known.push(mistuning)
    }
  }

  known
}

test "the work list and the summary agree with a plain model" (steps: List<Step>) {
  organ = Organ { ..samples.organ(), tolerance_cents: 2.5 }
  viewer = access.writer_for(saved_state.fake_tx("ann", Moment.epoch()))
  var state = State {}
  state.organs.insert(viewer.key("organ"), Private("ann", organ))
  for i, step in steps {
    state.logbook.insert(
      viewer.entry_key("organ", i.zero_pad(9)),
      Private("ann", entry_for(organ, step)),
    )
  }

  var drifted = List<Text>(), steady = 0, off_pitch = 0
  for pipe in Set.of(Way.all.map(way => way.pipe)) {
    known = model_mistunings(steps, pipe)
    latest = known.last() else continue
    if latest.abs() >= 3 { off_pitch += 1 }
    if known.size < 2 { continue }
    if (latest - known[0]).abs() >= 3 { drifted.push(pipe) } else { steady += 1 }
  }

  ranks = assess(state, viewer, "organ", organ, organ.ranks.keys())
  listed = work_list.ranked_jobs(ranks)
    .flat_map(job => job.pipes.map(position => "{ranks[job.rank].name} {position + 1}"))
  expect listed.sorted() == drifted.sorted()

  total = summarize(state, viewer, "organ").total
  expect (total.pipes, total.wandering, total.steady, total.off_pitch)
    == (37, drifted.size, steady, off_pitch)
}
