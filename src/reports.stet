// The routes that tell a voicer about their organ's pipes.
import json { Json }
import server/http { Request, SignedIn }
import server/verbs { Verbs }
import ./access
import ./address { Address, Pipe }
import ./organ { Name, Organ, PipeNumber }
import ./pitch { Celsius, Note, ShownHertz }
import ./state { database }

pub fn add_routes(edit router: http.Router<Text>) { router.read("GET /organs/:id/pipes", pipes) }

// The temperature that the voicer will tune at. Without it, targets are for the tuning scheme's.
data Weather is http.Query { celsius: Celsius? = none }

fn Weather.celsius_in(self, organ: Organ) -> Celsius { @celsius else organ.tuning.celsius }

data PipeReply { rank: Name, pipe: PipeNumber, note: Note, target_hz: ShownHertz }
data PipesReply is Json { celsius: Celsius, pipes: List<PipeReply> }

fn pipe_reply(organ: Organ, pipe: Pipe, celsius: Celsius) -> PipeReply {
  rank = organ.ranks[pipe.rank]
  PipeReply {
    rank: pipe.rank,
    pipe: pipe.number,
    note: rank.note(pipe.number),
    target_hz: pitch.shown_hertz(organ.tuning.target(rank, pipe.number).at(celsius)),
  }
}

fn pipes(
  caller: SignedIn<Text>,
  request: Request,
  id: Str,
  wanted: Address,
  weather: Weather,
) -> PipesReply {
  database.read(request, state => {
    organ = access.organ(state, access.viewer_for(caller), id)
    found = address.pipes_at(organ, wanted) catch mistake { fail mistake.error("query") }
    celsius = weather.celsius_in(organ)
    PipesReply { celsius, pipes: found.map(pipe => pipe_reply(organ, pipe, celsius)) }
  })
}
