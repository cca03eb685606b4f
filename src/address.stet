// Finding the pipes that a voicer means. Stops and keys end here: everything that's stored or
// counted is about a Pipe, so it makes no difference how many of them lead to it.
import error
import server/http
import ./organ { KeyNumber, Name, Organ, PipeNumber }

pub data Pipe { rank: Name, number: PipeNumber }

// Either a rank, and perhaps one of its pipes, or a stop, and perhaps one of its keys. A stop can
// have a rank too, to pick out one rank of a mixture.
pub data Address {
  rank: Name? = none,
  pipe: PipeNumber? = none,
  stop: Name? = none,
  key: KeyNumber? = none,
}

pub Address is http.Query

pub table Mistake | reason: Literal {
  incomplete      | "needs a rank, or a stop"
  mixed_up        | "takes a pipe with a rank, or a key with a stop"
  unknown_rank    | "names a rank that the organ doesn't have"
  unknown_stop    | "names a stop that the organ doesn't have"
  no_pipe         | "doesn't lead to any pipe"
  several_pipes   | "leads to several pipes, so say which one"
}

// The 400 for a mistake in this field of the request.
pub fn Mistake.error(self, field: Str) -> error.Error {
  error.with_field(error.bad_request("{@reason}", code: "{self}"), field)
}

// Returns each pipe at this address once, and fails if there's none.
pub fn pipes_at(organ: Organ, address: Address) -> List<Pipe> {
  claim if succeeds {
    every pipe in result { result.count(each => each == pipe) == 1 }
  }

  if address.rank is some(name) and not organ.ranks.has(name) { fail Mistake.unknown_rank }

  pipes = match (address.stop, address.rank) {
    (some(stop), _) => pipes_of_stop(organ, stop, address)
    (none, some(rank)) => pipes_of_rank(organ, rank, address)
    (none, none) => fail Mistake.incomplete
  }

  if pipes.is_empty() { fail Mistake.no_pipe }
  pipes.keys()
}

pub fn only_pipe_at(organ: Organ, address: Address) -> Pipe {
  [pipe] = pipes_at(organ, address) else fail Mistake.several_pipes
  pipe
}

fn pipes_of_rank(organ: Organ, rank: Name, address: Address) -> Set<Pipe> {
  if address.key is not none { fail Mistake.mixed_up }

  var pipes = Set<Pipe>()
  for number in narrowed(1, organ.ranks[rank].pipes, address.pipe) {
    pipes.add(Pipe { rank, number })
  }

  pipes
}

fn pipes_of_stop(organ: Organ, stop: Name, address: Address) -> Set<Pipe> {
  if address.pipe is not none { fail Mistake.mixed_up }
  draws = organ.stops.get(stop) else fail Mistake.unknown_stop

  var pipes = Set<Pipe>()
  for draw in draws {
    if address.rank is some(rank) and rank != draw.rank { continue }
    for key in narrowed(draw.first_key, draw.last_key, address.key) {
      pipes.add(Pipe { rank: draw.rank, number: draw.pipe_for(key) })
    }
  }

  pipes
}

// The numbers from `first` to `last`, or just the wanted one if it's among them.
fn narrowed(first: Int, last: Int, wanted: Int?) -> List<Int> {
  number = wanted else return List.filled_by(last - first + 1, i => first + i)
  if first <= number <= last { [number] } else { [] }
}
