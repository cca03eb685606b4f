// The routes that keep an organ's logbook.
import error
import json { Json }
import server/http { Created, Later, Reply, Request, Response, SignedIn }
import server/private_rows { Private }
import server/verbs { Verbs }
import ./access
import ./draft { Draft }
import ./entry { Entry }
import ./organ { Organ }
import ./posts { NewAdjustment, NewReadings }
import ./query
import ./state { database }

pub fn add_routes(edit router: http.Router<Text>) {
  router.read("GET /organs/:id/logbook", list)
  router.write("DELETE /organs/:id/logbook/:entry_id", delete)

  // There's room to post every pipe of the world's largest organ at once.
  router.with(http.Options { max_body: 4 << 20, cpu: 2s }, group => {
    group.write("POST /organs/:id/readings", add_readings)
    group.write("POST /organs/:id/adjustments", add_adjustment)
  })
}

data EntryReply is Json {
  id: Text,
  at: Moment,
  remark: Text,
  pipes_read: Int,
  pipes_adjusted: Int,
  repair: Bool?,
}

fn entry_reply(id: Str, entry: Entry) -> EntryReply {
  EntryReply {
    id,
    at: entry.at,
    remark: entry.remark,
    pipes_read: entry.pipes_read(),
    pipes_adjusted: entry.pipes_adjusted(),
    repair: entry.shown_repair(),
  }
}

type Attempt = drafted(Draft) | failed(error.Error)

// Saves the entry that `make` builds from the organ, unless its draft is refused.
fn add_entry(
  caller: SignedIn<Text>,
  request: Request,
  id: Str,
  make: pure fn(Organ) -> Entry fails error.Error,
) -> Response {
  // A failure waits for the change, so that a retry of a saved post still gets its first reply.
  attempt = database.read(request, state => {
    viewer = access.viewer_for(caller)
    organ = access.organ(state, viewer, id)
    entry = make(organ)
    Attempt.drafted(Draft(state, viewer, id, organ, entry))
  }) catch problem {
    Attempt.failed(problem)
  }

  database.write(request, caller, (state, tx) => {
    draft = match attempt {
      :drafted(made) => made
      :failed(problem) => fail problem
    }

    viewer = access.writer_for(tx)
    organ = access.organ(state, viewer, id)
    if draft.refusal(state, viewer, organ, tx.now) is some(refusal) { return refusal.reject() }

    entry_id = tx.new_id()
    state.logbook.insert(viewer.entry_key(id, entry_id), Private(tx.user_id, draft.entry))
    Created(entry_reply(entry_id, draft.entry)).respond()
  })
}

fn add_readings(caller: SignedIn<Text>, request: Request, id: Str, new: NewReadings) -> Response {
  add_entry(caller, request, id, organ => new.entry(organ))
}

fn add_adjustment(
  caller: SignedIn<Text>,
  request: Request,
  id: Str,
  new: NewAdjustment,
) -> Response {
  add_entry(caller, request, id, organ => new.entry(organ))
}

type PageSize = Int where 1 <= it <= 200
data Wanted is http.Query { from: Text = "", limit: PageSize = 50 }

data LogbookReply { entries: List<EntryReply>, next: Text? }
LogbookReply is Json { writes_null = true }

// The entry that was posted last comes first.
fn list(caller: SignedIn<Text>, request: Request, id: Str, sent: Later<Wanted>) -> LogbookReply {
  wanted = query.read(request, sent)
  database.read(request, state => {
    viewer = access.viewer_for(caller)
    _ = access.organ(state, viewer, id)
    rows = state.logbook.all().under(viewer.key(id)).reversed()
    page = rows.page(wanted.from, wanted.limit, ((_, _, entry_id), stored) => {
      entry_reply(entry_id, viewer.open(stored))
    })

    LogbookReply { entries: page.items, next: page.next }
  })
}

fn delete(caller: SignedIn<Text>, request: Request, id: Str, entry_id: Str) -> Response {
  database.write(request, caller, (state, tx) => {
    key = access.writer_for(tx).entry_key(id, entry_id)
    if not state.logbook.has(key) { fail error.not_found() }
    state.logbook.remove(key)
    http.empty(204)
  })
}
