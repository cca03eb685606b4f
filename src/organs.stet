// The routes that register a voicer's organs and keep their descriptions.
import format { Flat }
import json { Json }
import server/http { Created, Reply, Request, Response, SignedIn }
import server/private_rows { Private }
import server/verbs { Verbs }
import ./access
import ./organ { Organ }
import ./state { database }

pub fn add_routes(edit router: http.Router<Text>) {
  router.with(http.Options { max_body: 1 << 20 }, group => {
    // allow(mass-assignment): the voicer supplies every field of an Organ.
    group.write("POST /organs", create)
  })
}

data OrganReply is Json { id: Text, organ: Flat<Organ> }

fn create(caller: SignedIn<Text>, request: Request, organ: Organ) -> Response {
  database.write(request, caller, (state, tx) => {
    id = tx.new_id()
    state.organs.insert(access.writer_for(tx).key(id), Private(tx.user_id, organ))
    Created(OrganReply { id, organ: Flat(organ) }).respond()
  })
}
