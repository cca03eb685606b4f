// A rank that shifts as a whole, and is then partly retuned or enlarged.
import server/scenarios
import ../main { with_server }
import ./calendar { autumn_2025, spring_2025, spring_2026 }
import ./helpers { add_organ, flute, numbers }
import ./old_posts { store_as_old }

with scenarios

test "the rest of a shifted rank is still one job after half of it is retuned" {
  is_checked = each(true, false)
  with_server(() => {
    organ = add_organ(flute(pipes: 61))
    organ.read(spring_2025, [0.0; 61])
    organ.read(autumn_2025, [8.0; 61], celsius: 24)
    organ.adjust(autumn_2025 + 1h, 1, 31)
    the_rest = "rank_shift 8.00 {numbers(32, 61)}"
    expect organ.jobs() == [the_rest]
    expect (organ.total("moved_with_rank"), organ.total("unknown"), organ.total("wandering"))
      == (30, 31, 0)

    if is_checked { organ.read(autumn_2025 + 2h, [0.0; 31], celsius: 24) }
    organ.read(spring_2026, List.filled(31, 0.0) + List.filled(30, 8.0))
    expect organ.jobs() == [the_rest]
    expect organ.total(if is_checked { "steady" } else { "unknown" }) == 31
  })
}

test "retuning a few pipes doesn't change the size of their rank's shift" {
  with_server(() => {
    organ = add_organ(flute())
    organ.read(spring_2025, [0.0; 5])
    organ.read(autumn_2025, [7.0, 8.0, 9.0, 10.0, 11.5], celsius: 24)
    organ.adjust(autumn_2025 + 1h, 3, 4)
    expect organ.jobs() == ["rank_shift 9.00 [1, 2, 5]"]
  })
}

test "a wanderer still stands out from a shifted rank that's partly retuned" {
  with_server(() => {
    organ = add_organ(flute())
    organ.read(spring_2025, [0.0; 5])
    organ.read(autumn_2025, [8.0, 8.0, 8.0, 8.0, 20.0], celsius: 24)
    organ.adjust(autumn_2025 + 1h, 1, 3)
    expect organ.jobs() == ["wanderer 20.00 [5]", "rank_shift 8.00 [4]"]
    expect organ.drift_and_shift(5) == "20.00 8.00"
  })
}

test "a rank's shift adds up what its pipes did before and after they were retuned" {
  with_server(() => {
    organ = add_organ(flute())
    organ.read(spring_2025, [0.0; 5])
    organ.read(autumn_2025, [4.0; 5], celsius: 24)
    organ.adjust(autumn_2025 + 1h, 1, 3)
    organ.read(autumn_2025 + 2h, [0.0; 3], celsius: 24)
    organ.read(spring_2026, [5.0, 5.0, 5.0, 9.0, 9.0])
    expect organ.jobs() == ["rank_shift 9.00 [1, 2, 3, 4, 5]"]
    for pipe in 1..=3 { expect organ.drift_and_shift(pipe) == "5.00 5.00" }
    for pipe in 4..=5 { expect organ.drift_and_shift(pipe) == "9.00 9.00" }
  })
}

test "retuning most of a rank isn't a shift of the rank" {
  with_server(() => {
    organ = add_organ(flute())
    organ.read(spring_2025, [-8.0, -8.0, -8.0, 0.0, 0.0])
    organ.adjust(spring_2025 + 1h, 1, 3)
    organ.read(autumn_2025, [0.0, 0.0, 0.0, 8.0, 0.0], celsius: 24)
    expect organ.jobs() == ["wanderer 8.00 [4]"] and organ.drift_and_shift(4) == "8.00 0.00"
  })
}

test "a shift that was tuned away doesn't explain a later drift" {
  with_server(() => {
    organ = add_organ(flute())
    organ.read(spring_2025, [0.0; 5])
    organ.read(autumn_2025, [8.0; 5], celsius: 24)
    organ.adjust(autumn_2025 + 1h, 1, 5)
    organ.read(autumn_2025 + 2h, [0.0; 5], celsius: 24)
    organ.read(spring_2026, [8.0, 0.0, 0.0, 0.0, 0.0])
    expect organ.jobs() == ["wanderer 8.00 [1]"] and organ.drift_and_shift(1) == "8.00 0.00"
  })
}

test "a reading at the moment of an adjustment has no part in a rank's shift" {
  with_server(() => {
    organ = add_organ(flute())
    organ.read(spring_2025, [0.0; 5])
    organ.read(autumn_2025, [8.0; 5], celsius: 24)
    store_as_old(autumn_2025, at => organ.adjust(at, 1, 3))
    expect organ.jobs() == ["wanderer 8.00 [4]", "wanderer 8.00 [5]"]
    for pipe in 4..=5 { expect organ.drift_and_shift(pipe) == "8.00 0.00" }
  })
}

test "a rank's sharp pipes and its flat ones have a job each" {
  (in_autumn, in_spring, expected) = each(
    (20.0, 12.0, ["rank_shift 12.00 [3, 4, 5]", "rank_shift -8.00 [1, 2]"]),
    (16.0, 8.0, ["rank_shift 8.00 [3, 4, 5]", "rank_shift -8.00 [1, 2]"]),
    (13.0, 5.0, ["rank_shift -8.00 [1, 2]", "rank_shift 5.00 [3, 4, 5]"]),
  )

  with_server(() => {
    organ = add_organ(flute())
    organ.read(spring_2025, [0.0; 5])
    organ.read(autumn_2025, [in_autumn; 5])
    organ.adjust(autumn_2025 + 1h, 1, 2)
    organ.read(autumn_2025 + 2h, [0.0; 2])
    organ.read(spring_2026, [-8.0, -8.0, in_spring, in_spring, in_spring])
    expect organ.jobs().join("; ") == expected.join("; ") and organ.total("moved_with_rank") == 5
  })
}

test "a rank's shift turns into wanderers once it's enlarged to twice the pipes that were read" {
  with_server(() => {
    organ = add_organ(flute())
    organ.read(spring_2025, [0.0; 5])
    organ.read(autumn_2025, [8.0; 5])
    expect organ.amend(flute(pipes: 9)).status() == 200
    expect organ.jobs() == ["rank_shift 8.00 [1, 2, 3, 4, 5]"] and organ.percent_steady() == "0"

    expect organ.amend(flute(pipes: 10)).status() == 200
    expect organ.jobs() == numbers(1, 5).map(pipe => "wanderer 8.00 [{pipe}]")
    expect organ.percent_steady() == "null"
  })
}
