import ./samples

fn found(address: Address) -> Text {
  pipes_at(samples.organ(), address).map(pipe => "{pipe.rank} {pipe.number}").join(", ")
}

expect found(Address { rank: "Oboe", pipe: 5 }) == "Oboe 5"
expect found(Address { rank: "Oboe" }) == "Oboe 1, Oboe 2, Oboe 3, Oboe 4, Oboe 5"

test "stops at two pitches lead to the same pipe" {
  expect found(Address { stop: "Flute 8", key: 13 }) == "Flute 13"
  expect found(Address { stop: "Flute 4", key: 1 }) == "Flute 13"
}

test "a stop that repeats its top pipes lists them once" {
  expect found(Address { stop: "Flute 4", key: 13 }) == "Flute 13"
  expect found(Address { stop: "Flute 4" }) == "Flute 13, Flute 14, Flute 15, Flute 16, Flute 17"
}

test "a mixture's key leads to a pipe in each rank, unless one is named" {
  organ = samples.organ()
  expect found(Address { stop: "Mixture II", key: 2 }) == "Principal 2, Twelfth 2"
  expect only_pipe_at(organ, Address { stop: "Mixture II", key: 2 }) fails :several_pipes
  expect only_pipe_at(organ, Address { stop: "Mixture II", key: 2, rank: "Twelfth" })
    == Pipe { rank: "Twelfth", number: 2 }
}

expect found(Address {}) fails :incomplete
expect found(Address { pipe: 1 }) fails :incomplete
expect found(Address { rank: "Oboe", key: 1 }) fails :mixed_up
expect found(Address { stop: "Flute 4", pipe: 1 }) fails :mixed_up
expect found(Address { rank: "Tuba" }) fails :unknown_rank
expect found(Address { stop: "Tuba" }) fails :unknown_stop
expect found(Address { rank: "Oboe", pipe: 6 }) fails :no_pipe
expect found(Address { stop: "Flute 4", key: 6 }) fails :no_pipe
expect found(Address { stop: "Flute 4", rank: "Oboe" }) fails :no_pipe
