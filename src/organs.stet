// The routes that register a voicer's organs and keep their descriptions.
import error
import format { Flat }
import json { Json }
import server/http { Created, Reply, Request, Response, SignedIn }
import server/private_rows { Private }
import server/verbs { Verbs }
import ./access
import ./entry { Entry }
import ./organ { Name, Organ }
import ./search
import ./state { database }

pub fn add_routes(edit router: http.Router<Text>) {
  router.read("GET /organs", list)
  router.read("GET /organs/:id", show)

  // A logbook goes in one change, so that none is left in part. The heaviest takes about a second.
  router.with(http.Options { cpu: 10s }, group => group.write("DELETE /organs/:id", delete))
  router.with(http.Options { max_body: 1 << 20 }, group => {
    // allow(mass-assignment): the voicer supplies every field of an Organ.
    group.write("POST /organs", create)

    // allow(mass-assignment): as above.
    group.write("PUT /organs/:id", amend)
  })
}

data OrganReply is Json { id: Text, organ: Flat<Organ> }

fn check_stops(organ: Organ) {
  for name, draws in organ.stops {
    index = draws.find_where(draw => not organ.can_sound(draw)) else continue
    problem = error.bad_request("must be a run of keys that each have a pipe in that rank")
    fail error.with_field(problem, "stops.{name}[{index}]")
  }
}

fn create(caller: SignedIn<Text>, request: Request, organ: Organ) -> Response {
  check_stops(organ)
  database.write(request, caller, (state, tx) => {
    id = tx.new_id()
    state.organs.insert(access.writer_for(tx).key(id), Private(tx.user_id, organ))
    Created(OrganReply { id, organ: Flat(organ) }).respond()
  })
}

data Listed { id: Text, name: Text }
data OrgansReply is Json { organs: List<Listed> }

fn list(caller: SignedIn<Text>, request: Request) -> OrgansReply {
  database.read(request, state => {
    viewer = access.viewer_for(caller)
    ids = state.organs.all().under(viewer.voicer()).keys()
    organs = ids.map(((_, id)) => Listed { id, name: access.organ(state, viewer, id).name })
    OrgansReply { organs }
  })
}

fn show(caller: SignedIn<Text>, request: Request, id: Str) -> OrganReply {
  database.read(request, state => {
    OrganReply { id, organ: Flat(access.organ(state, access.viewer_for(caller), id)) }
  })
}

// An entry stands in an amendment's way if it's about a pipe that would be removed. Otherwise its
// ranks are added to `in_use`.
fn objection(entry: Entry, amended: Organ, edit in_use: Set<Name>) -> error.Error? {
  if not entry.fits(amended) {
    return error.conflict("a pipe that's in the logbook can't be removed", code: "pipe_in_use")
  }

  in_use.extend(entry.ranks())
  none
}

fn check_notes(stored: Organ, amended: Organ, in_use: Set<Name>) {
  name = stored.renumbered_rank(amended, in_use.keys()) else return
  problem = error.conflict(
    "can't change both its size and its lowest note, so enter the new pipes as a rank of their own",
    code: "notes_moved",
  )

  fail error.with_field(problem, "ranks.{name}")
}

fn amend(caller: SignedIn<Text>, request: Request, id: Str, organ: Organ) -> Response {
  check_stops(organ)

  (begun, ranks_so_far) = database.read(request, state => {
    viewer = access.viewer_for(caller)
    var in_use = Set<Name>()
    so_far = search.begin(state, viewer, id, :every_entry, entry => {
      objection(entry, organ, edit in_use)
    })

    (so_far, in_use)
  })

  database.write(request, caller, (state, tx) => {
    viewer = access.writer_for(tx)
    stored = access.organ(state, viewer, id)
    var in_use = copy ranks_so_far
    if begun.finish(state, viewer, entry => objection(entry, organ, edit in_use)) is some(problem) {
      fail problem
    }

    check_notes(stored, organ, in_use)
    state.organs.put(viewer.key(id), Private(tx.user_id, organ))
    http.json_of(200, OrganReply { id, organ: Flat(organ) })
  })
}

fn delete(caller: SignedIn<Text>, request: Request, id: Str) -> Response {
  database.write(request, caller, (state, tx) => {
    viewer = access.writer_for(tx)
    _ = access.organ(state, viewer, id)
    state.organs.remove(viewer.key(id))
    state.links.remove(viewer.key(id))
    _ = state.logbook.remove_range(:under(viewer.key(id)))
    http.empty(204)
  })
}
