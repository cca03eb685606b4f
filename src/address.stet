// Finding the pipes that a voicer means. Stops and keys end here: everything that's stored or
// counted is about a Pipe, so it makes no difference how many of them lead to it.
import error
import server/http
import ./organ { Draw, KeyNumber, Name, Organ, PipeNumber }

pub data Pipe { rank: Name, number: PipeNumber }

// Either a rank, and perhaps one of its pipes, or a stop, and perhaps one of its keys. A stop can
// have a rank too, to pick out one rank of a mixture.
pub data Address {
  rank: Name? = none,
  pipe: PipeNumber? = none,
  stop: Name? = none,
  key: KeyNumber? = none,
}

pub Address is http.Query

pub table Mistake | reason: Literal {
  incomplete      | "needs a rank, or a stop"
  mixed_up        | "takes a pipe with a rank, or a key with a stop"
  null_number     | "can't be null, so give a number, or leave it out to mean them all"
  null_rank       | "can't be null here, so name one rank, or leave it out to mean them all"
  unknown_rank    | "names a rank that the organ doesn't have"
  unknown_stop    | "names a stop that the organ doesn't have"
  no_pipe         | "doesn't lead to any pipe"
  several_pipes   | "leads to several pipes, so say which one"
}

// The 400 for a mistake in this field of the request.
pub fn Mistake.error(self, field: Str) -> error.Error {
  error.with_field(error.bad_request("{@reason}", code: "{self}"), field)
}

// Whether one of the draw's keys sounds the pipe. If a key is given, it has to be that one.
spec fn sounds(draw: Draw, key: KeyNumber?, pipe: Pipe) -> Bool {
  its_key = draw.first_key + pipe.number - draw.first_pipe
  draw.rank == pipe.rank
    and draw.first_key <= its_key <= draw.last_key
    and (key else its_key) == its_key
}

// What an address means, for the claims.
pub spec fn Address.leads_to(self, organ: Organ, pipe: Pipe) -> Bool {
  match @stop {
    some(stop) => @pipe is none
      and (@rank is none or @rank == pipe.rank)
      and organ.stops.get(stop) is some(draws)
      and any draw in draws { sounds(draw, @key, pipe) }
    none => @key is none
      and @rank == pipe.rank
      and (@pipe is none or @pipe == pipe.number)
      and organ.ranks.get(pipe.rank) is some(rank)
      and pipe.number <= rank.pipes
  }
}

pub spec fn Address.leads_to_several_ranks(self, organ: Organ) -> Bool {
  any one: Pipe {
    any other: Pipe {
      @leads_to(organ, one) and @leads_to(organ, other) and one.rank != other.rank
    }
  }
}

// Returns each pipe at this address once, and fails if there's none.
pub fn pipes_at(organ: Organ, address: Address) -> List<Pipe> {
  claim if succeeds {
    result.size > 0 and every pipe: Pipe { result.has(pipe) == address.leads_to(organ, pipe) }
  }

  claim if fails {
    every pipe: Pipe {
      not (address.leads_to(organ, pipe) and organ.ranks.has(pipe.rank))
    }
  }

  claim if succeeds {
    every pipe in result { result.count(each => each == pipe) == 1 }
  }

  if address.rank is some(name) and not organ.ranks.has(name) { fail Mistake.unknown_rank }

  pipes = match (address.stop, address.rank) {
    (some(stop), _) => pipes_of_stop(organ, stop, address)
    (none, some(rank)) => pipes_of_rank(organ, rank, address)
    (none, none) => fail Mistake.incomplete
  }

  if pipes.is_empty() { fail Mistake.no_pipe }
  pipes.keys()
}

pub fn only_pipe_at(organ: Organ, address: Address) -> Pipe {
  claim if succeeds {
    every pipe: Pipe { address.leads_to(organ, pipe) == (pipe == result) }
  }

  claim succeeds == (pipes_at(organ, address) returns pipes and pipes.size == 1)

  [pipe] = pipes_at(organ, address) else fail Mistake.several_pipes
  pipe
}

fn pipes_of_rank(organ: Organ, rank: Name, address: Address) -> Set<Pipe> {
  proved require address.stop is none, address.rank == rank
  claim every pipe: Pipe {
    (succeeds and result.has(pipe)) == address.leads_to(organ, pipe)
  }

  if address.key is not none { fail Mistake.mixed_up }

  var pipes = Set<Pipe>()
  numbers = narrowed(1, organ.ranks[rank].pipes, address.pipe)
  for done, number in numbers {
    invariant every pipe: Pipe {
      pipes.has(pipe) == (pipe.rank == rank and numbers[..done].has(pipe.number))
    }

    pipes.add(Pipe { rank, number })
  }

  pipes
}

fn pipes_of_stop(organ: Organ, stop: Name, address: Address) -> Set<Pipe> {
  proved require address.stop == stop
  claim every pipe: Pipe {
    (succeeds and result.has(pipe)) == address.leads_to(organ, pipe)
  }

  if address.pipe is not none { fail Mistake.mixed_up }
  draws = organ.stops.get(stop) else fail Mistake.unknown_stop

  var pipes = Set<Pipe>()
  for done, draw in draws {
    invariant every pipe: Pipe {
      pipes.has(pipe)
        == ((address.rank is none or address.rank == pipe.rank)
          and any earlier in draws[..done] { sounds(earlier, address.key, pipe) })
    }

    if address.rank is some(rank) and rank != draw.rank { continue }
    add_sounded(edit pipes, draw, address.key)
  }

  pipes
}

fn add_sounded(edit pipes: Set<Pipe>, draw: Draw, wanted: KeyNumber?) {
  claim every pipe: Pipe {
    pipes.has(pipe) == ((old pipes).has(pipe) or sounds(draw, wanted, pipe))
  }

  keys = narrowed(draw.first_key, draw.last_key, wanted)
  for done, key in keys {
    invariant every pipe: Pipe {
      pipes.has(pipe)
        == ((old pipes).has(pipe)
          or (pipe.rank == draw.rank
            and keys[..done].has(draw.first_key + pipe.number - draw.first_pipe)))
    }

    pipes.add(Pipe { rank: draw.rank, number: draw.pipe_for(key) })
  }
}

// The numbers from `first` to `last`, or just the wanted one if it's among them.
fn narrowed(first: Int, last: Int, wanted: Int?) -> List<Int> {
  claim every each: Int {
    result.has(each) == (first <= each <= last and (wanted else each) == each)
  }

  number = wanted else return List.filled_by(last - first + 1, i => first + i)
  if first <= number <= last { [number] } else { [] }
}
