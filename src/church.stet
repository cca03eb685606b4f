// The routes that give the church its summary.
import server/http { Request, SignedIn }
import server/verbs { Verbs }
import ./access { Viewer }
import ./history
import ./state { database, State }
import ./summary { Summary }

pub fn add_routes(edit router: http.Router<Text>) { router.read("GET /organs/:id/summary", show) }

fn summary_of(state: State, viewer: Viewer, id: Str) -> Summary {
  organ = access.organ(state, viewer, id)
  summary.summarize(organ, history.assess(state, viewer, id, organ, organ.ranks.keys()))
}

fn show(caller: SignedIn<Text>, request: Request, id: Str) -> Summary {
  database.read(request, state => summary_of(state, access.viewer_for(caller), id))
}
