// The routes that give the church its summary. The church has no account, and uses a link from its
// voicer.
import codec
import json { Json }
import server/http { Anyone, Created, Reply, Request, Response, SignedIn }
import server/rate
import server/verbs { Verbs }
import ./access
import ./analysis
import ./reports
import ./state { database, Link }
import ./summary { Summary }

pub fn add_routes(edit router: http.Router<Text>) {
  router.write("POST /organs/:id/church-link", make_link)
  router.write("DELETE /organs/:id/church-link", withdraw_link)
  router.with(reports.limits, group => {
    group.read("GET /organs/:id/summary", show)
    group.read("GET /summaries/:token", show_by_link)
  })
}

fn show(caller: SignedIn<Text>, request: Request, id: Str) -> Summary {
  database.read(request, state => analysis.summary_for(state, access.viewer_for(caller), id))
}

data LinkReply is Json { path: Text }

// An organ has one link, so this withdraws any earlier one.
fn make_link(caller: SignedIn<Text>, request: Request, id: Str) -> Response {
  database.write(request, caller, (state, tx) => {
    viewer = access.writer_for(tx)
    _ = access.organ(state, viewer, id)

    token = codec.hex(Random.bytes(16))
    state.links.put(viewer.key(id), Link { hash: access.token_hash(token) })
    tx.mark_response_secret()
    Created(LinkReply { path: "/summaries/{token}" }).respond()
  })
}

fn withdraw_link(caller: SignedIn<Text>, request: Request, id: Str) -> Response {
  database.write(request, caller, (state, tx) => {
    viewer = access.writer_for(tx)
    _ = access.organ(state, viewer, id)
    state.links.remove(viewer.key(id))
    http.empty(204)
  })
}

// A summary is worked out from the whole logbook each time.
type Summaries {}
Summaries is http.Limit { rate = rate.Rate { name: "summaries", n: 120, per: 1m } }

fn show_by_link(_: Anyone<Summaries>, request: Request, token: Str) -> Summary {
  voicers = database.members()
  database.read(request, state => access.summary_for_link(state, voicers, token))
}
