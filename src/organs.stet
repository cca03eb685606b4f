// The routes that register a voicer's organs and keep their descriptions.
import error
import format { Flat }
import json { Json }
import server/http { Created, Reply, Request, Response, SignedIn }
import server/private_rows { Private }
import server/verbs { Verbs }
import ./access { Viewer }
import ./organ { Name, Organ }
import ./state { database, State }

pub fn add_routes(edit router: http.Router<Text>) {
  router.read("GET /organs", list)
  router.read("GET /organs/:id", show)

  // A logbook goes in one change, so that none is left in part. The heaviest takes about a second.
  router.with(http.Options { cpu: 10s }, group => group.write("DELETE /organs/:id", delete))
  router.with(http.Options { max_body: 1 << 20 }, group => {
    // allow(mass-assignment): the voicer supplies every field of an Organ.
    group.write("POST /organs", create)

    // allow(mass-assignment): as above.
    group.write("PUT /organs/:id", amend)
  })
}

data OrganReply is Json { id: Text, organ: Flat<Organ> }

fn check_stops(organ: Organ) {
  for name, draws in organ.stops {
    index = draws.find_where(draw => not organ.can_sound(draw)) else continue
    problem = error.bad_request("must be a run of keys that each have a pipe in that rank")
    fail error.with_field(problem, "stops.{name}[{index}]")
  }
}

fn create(caller: SignedIn<Text>, request: Request, organ: Organ) -> Response {
  check_stops(organ)
  database.write(request, caller, (state, tx) => {
    id = tx.new_id()
    state.organs.insert(access.writer_for(tx).key(id), Private(tx.user_id, organ))
    Created(OrganReply { id, organ: Flat(organ) }).respond()
  })
}

data Listed { id: Text, name: Text }
data OrgansReply is Json { organs: List<Listed> }

fn list(caller: SignedIn<Text>, request: Request) -> OrgansReply {
  database.read(request, state => {
    viewer = access.viewer_for(caller)
    ids = state.organs.all().under(viewer.voicer()).keys()
    organs = ids.map(((_, id)) => Listed { id, name: access.organ(state, viewer, id).name })
    OrgansReply { organs }
  })
}

fn show(caller: SignedIn<Text>, request: Request, id: Str) -> OrganReply {
  database.read(request, state => {
    OrganReply { id, organ: Flat(access.organ(state, access.viewer_for(caller), id)) }
  })
}

// How far an amendment has been put to the logbook, and the ranks that those entries are about.
data Checked { last_entry: Text = "", ranks: Set<Name> = Set() }

// Goes on through the logbook, and returns false if it stops at an entry that doesn't fit.
fn Checked.go_on(edit self, state: State, viewer: Viewer, id: Str, amended: Organ) -> Bool {
  for row in state.logbook.all().under(viewer.key(id)).after(viewer.entry_key(id, @last_entry)) {
    entry = viewer.open(row.value())
    if not entry.fits(amended) { return false }
    @ranks.extend(entry.ranks())
    @last_entry = row.key().2
  }

  true
}

fn check_amendment(state: State, viewer: Viewer, id: Str, amended: Organ, take checked: Checked) {
  stored = access.organ(state, viewer, id)
  if not checked.go_on(state, viewer, id, amended) {
    fail error.conflict("a pipe that's in the logbook can't be removed", code: "pipe_in_use")
  }

  if stored.renumbered_rank(amended, checked.ranks.keys()) is some(name) {
    problem = error.conflict(
      "can't change both its size and its lowest note, so enter the new pipes as a rank of their own",
      code: "notes_moved",
    )

    fail error.with_field(problem, "ranks.{name}")
  }
}

fn amend(caller: SignedIn<Text>, request: Request, id: Str, organ: Organ) -> Response {
  check_stops(organ)

  // A logbook can be long, so it's gone through before the change, which only looks at the rest.
  // Entries are never edited, and one that's posted meanwhile has a later id.
  checked = database.read(request, state => {
    var so_far = Checked {}
    _ = so_far.go_on(state, access.viewer_for(caller), id, organ)
    so_far
  })

  database.write(request, caller, (state, tx) => {
    viewer = access.writer_for(tx)
    check_amendment(state, viewer, id, organ, checked)
    state.organs.put(viewer.key(id), Private(tx.user_id, organ))
    http.json_of(200, OrganReply { id, organ: Flat(organ) })
  })
}

fn delete(caller: SignedIn<Text>, request: Request, id: Str) -> Response {
  database.write(request, caller, (state, tx) => {
    viewer = access.writer_for(tx)
    _ = access.organ(state, viewer, id)
    state.organs.remove(viewer.key(id))
    state.links.remove(viewer.key(id))
    _ = state.logbook.remove_range(:under(viewer.key(id)))
    http.empty(204)
  })
}
