// The routes that keep an organ's logbook.
import error
import format { Flat }
import json { Json }
import server/http { Created, Later, Reply, Request, Response, SignedIn }
import server/private_rows { Private }
import server/verbs { Verbs }
import ./access
import ./address { Address, Mistake, Pipe, SentAddress }
import ./draft { Draft }
import ./entry { Entry, Measurement, Remark }
import ./organ { Organ }
import ./pitch { Celsius, Hertz }
import ./query
import ./state { database }

pub fn add_routes(edit router: http.Router<Text>) {
  router.read("GET /organs/:id/logbook", list)
  router.write("DELETE /organs/:id/logbook/:entry_id", delete)

  // There's room to post every pipe of the world's largest organ at once.
  router.with(http.Options { max_body: 4 << 20, cpu: 2s }, group => {
    group.write("POST /organs/:id/readings", add_readings)
    group.write("POST /organs/:id/adjustments", add_adjustment)
  })
}

data EntryReply is Json {
  id: Text,
  at: Moment,
  remark: Text,
  pipes_read: Int,
  pipes_adjusted: Int,
  repair: Bool?,
}

fn entry_reply(id: Str, entry: Entry) -> EntryReply {
  EntryReply {
    id,
    at: entry.at,
    remark: entry.remark,
    pipes_read: entry.pipes_read(),
    pipes_adjusted: entry.pipes_adjusted(),
    repair: entry.shown_repair(),
  }
}

type Attempt = drafted(Draft) | failed(error.Error)

// Saves the entry that `make` builds from the organ, unless its draft is refused.
fn add_entry(
  caller: SignedIn<Text>,
  request: Request,
  id: Str,
  make: pure fn(Organ) -> Entry fails error.Error,
) -> Response {
  // A failure waits for the change, so that a retry of a saved post still gets its first reply.
  attempt = database.read(request, state => {
    viewer = access.viewer_for(caller)
    organ = access.organ(state, viewer, id)
    entry = make(organ)
    Attempt.drafted(Draft(state, viewer, id, organ, entry))
  }) catch problem {
    Attempt.failed(problem)
  }

  database.write(request, caller, (state, tx) => {
    draft = match attempt {
      :drafted(made) => made
      :failed(problem) => fail problem
    }

    viewer = access.writer_for(tx)
    organ = access.organ(state, viewer, id)
    if draft.refusal(state, viewer, organ, tx.now) is some(refusal) { return refusal.reject() }

    entry_id = tx.new_id()
    state.logbook.insert(viewer.entry_key(id, entry_id), Private(tx.user_id, draft.entry))
    Created(entry_reply(entry_id, draft.entry)).respond()
  })
}

// A reading has its own `celsius` if its pipe wasn't as warm as the rest, as in a swell box.
data NewReading { address: Flat<Address>, hz: Hertz, celsius: Celsius? = none }
type SomeReadings = List<NewReading> where not it.is_empty(), "can't be empty"

data NewReadings is Json {
  at: Moment,
  celsius: Celsius,
  remark: Remark = "",
  readings: SomeReadings,
}

// Whether the entry has the last of these readings that leads to the pipe, or none if none does.
spec fn has_last_reading(
  entry: Entry,
  pipe: Pipe,
  organ: Organ,
  readings: [NewReading],
  celsius: Celsius,
) -> Bool {
  last = readings.find_last_where(reading => reading.address.value.leads_to(organ, pipe))
    else return entry.reading_of(pipe) is none

  entry.reading_of(pipe) is some(kept)
    and identical(kept.hz, readings[last].hz)
    and kept.celsius == (readings[last].celsius else celsius)
}

fn NewReadings.entry(self, organ: Organ) -> Entry {
  claim if fails {
    any reading in @readings { address.only_pipe_at(organ, reading.address.value) fails _ }
  }

  claim if succeeds { result.at == @at and result.adjusted.is_empty() }
  claim if succeeds {
    every pipe: Pipe { has_last_reading(result, pipe, organ, @readings, @celsius) }
  }

  var entry = Entry { at: @at, remark: @remark }
  for index, reading in @readings {
    pipe = address.only_pipe_at(organ, reading.address.value) catch mistake {
      fail mistake.error("readings[{index}]")
    }

    entry.add_reading(pipe, Measurement { hz: reading.hz, celsius: reading.celsius else @celsius })
  }

  entry
}

fn add_readings(caller: SignedIn<Text>, request: Request, id: Str, new: NewReadings) -> Response {
  add_entry(caller, request, id, organ => new.entry(organ))
}

type SomeAddresses = List<SentAddress> where not it.is_empty(), "can't be empty"

data NewAdjustment is Json {
  at: Moment,
  remark: Remark = "",
  repair: Bool = false,
  pipes: SomeAddresses,
}

fn NewAdjustment.entry(self, organ: Organ) -> Entry {
  claim if fails {
    any sent in @pipes {
      sent.null_number() is not none
        or address.pipes_at(organ, sent.without_nulls()) fails _
        or (sent.rank is some(none) and sent.without_nulls().leads_to_several_ranks(organ))
    }
  }

  // A null never stands for a whole rank or stop.
  claim if succeeds {
    every sent in @pipes {
      given = sent.without_nulls()
      if given.pipe is none and given.key is none {
        if given.stop is none { sent.pipe is none } else { sent.key is none }
      }
    }
  }

  // Nor does it stand for several ranks.
  claim if succeeds {
    every sent in @pipes {
      not (sent.rank is some(none) and sent.without_nulls().leads_to_several_ranks(organ))
    }
  }

  claim if succeeds {
    result.at == @at and result.is_repair == @repair and result.readings.is_empty()
  }

  claim if succeeds {
    every pipe: Pipe {
      result.adjusts(pipe) == any sent in @pipes { sent.without_nulls().leads_to(organ, pipe) }
    }
  }

  // One address can lead to thousands of pipes, so repeating it mustn't repeat the work.
  claim before address.pipes_at(_, given) { address.pipes_at(_, given) never called }

  var entry = Entry { at: @at, remark: @remark, is_repair: @repair }
  var seen = Set<Address>(), of_several_ranks = Set<Address>()
  for index, sent in @pipes {
    invariant every pipe: Pipe {
      entry.adjusts(pipe)
        == any earlier in @pipes[..index] { earlier.without_nulls().leads_to(organ, pipe) }
    }

    invariant every each: Address {
      seen.has(each) == any earlier in @pipes[..index] { earlier.without_nulls() == each }
    }

    invariant every each: Address { seen.has(each) or address.pipes_at(_, each) never called }
    invariant every each: Address {
      of_several_ranks.has(each) == (seen.has(each) and each.leads_to_several_ranks(organ))
    }

    if sent.null_number() is some(field) {
      fail Mistake.null_number.error("pipes[{index}].{field}")
    }

    given = sent.without_nulls()
    if seen.add(given) {
      pipes = address.pipes_at(organ, given) catch mistake { fail mistake.error("pipes[{index}]") }
      if pipes.any(pipe => pipe.rank != pipes[0].rank) { of_several_ranks.add(given) }
      spec before = entry
      for done, pipe in pipes {
        invariant every other: Pipe {
          entry.adjusts(other) == (before.adjusts(other) or pipes[..done].has(other))
        }

        entry.add_adjusted(pipe)
      }
    }

    if sent.rank is some(none) and of_several_ranks.has(given) {
      fail Mistake.null_rank.error("pipes[{index}].rank")
    }
  }

  entry
}

fn add_adjustment(
  caller: SignedIn<Text>,
  request: Request,
  id: Str,
  new: NewAdjustment,
) -> Response {
  add_entry(caller, request, id, organ => new.entry(organ))
}

type PageSize = Int where 1 <= it <= 200
data Wanted is http.Query { from: Text = "", limit: PageSize = 50 }

data LogbookReply { entries: List<EntryReply>, next: Text? }
LogbookReply is Json { writes_null = true }

// The entry that was posted last comes first.
fn list(caller: SignedIn<Text>, request: Request, id: Str, sent: Later<Wanted>) -> LogbookReply {
  wanted = query.read(request, sent)
  database.read(request, state => {
    viewer = access.viewer_for(caller)
    _ = access.organ(state, viewer, id)
    rows = state.logbook.all().under(viewer.key(id)).reversed()
    page = rows.page(wanted.from, wanted.limit, ((_, _, entry_id), stored) => {
      entry_reply(entry_id, viewer.open(stored))
    })

    LogbookReply { entries: page.items, next: page.next }
  })
}

fn delete(caller: SignedIn<Text>, request: Request, id: Str, entry_id: Str) -> Response {
  database.write(request, caller, (state, tx) => {
    key = access.writer_for(tx).entry_key(id, entry_id)
    if not state.logbook.has(key) { fail error.not_found() }
    state.logbook.remove(key)
    http.empty(204)
  })
}
