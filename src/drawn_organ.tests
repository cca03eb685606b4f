// The sample organ's logbook, for tests to draw. Its steps are posts as a voicer sends them, with
// addresses, frequencies and repairs, so they test the whole path from a post to the reports.
// They're whole days apart. drawn_rank.tests has the other kind of logbook, for the rules by
// themselves.
import ./address { Address }
import ./samples { Mistuning, Warmth }

pub table Rank | title: Str  | size: Int | lowest_hz: F64 | per_degree: F64 | offset: Int {
  principal    | "Principal" | 5         | 440.0          | 3.0             | 0
  celeste      | "Celeste"   | 5         | 440.0          | 3.0             | 12
  flute        | "Flute"     | 17        | 220.0          | 3.0             | 0
  twelfth      | "Twelfth"   | 5         | 1320.0         | 3.0             | 0
  oboe         | "Oboe"      | 5         | 440.0          | 0.5             | 0
}

// Each of these reaches five pipes in a row. Several reach the same ones, so that steps often meet.
pub table Way    | rank: Rank | first_pipe: Int {
  flute_by_rank  | :flute     | 13
  flute_at_8     | :flute     | 13
  flute_at_4     | :flute     | 13
  flute_at_4_top | :flute     | 13
  celeste        | :celeste   | 1
  twelfth        | :twelfth   | 1
  oboe           | :oboe      | 1
}

pub type Place = Int where 0 <= it < 5

fn Way.address(self, place: Place) -> Address {
  match self {
    :flute_at_8 => Address { stop: "Flute 8", key: 13 + place }
    :flute_at_4 => Address { stop: "Flute 4", key: 1 + place }
    :flute_at_4_top => Address { stop: "Flute 4", key: 13 + place }
    :twelfth => Address { stop: "Mixture II", key: 1 + place, rank: "Twelfth" }
    :flute_by_rank | :celeste | :oboe => Address { rank: @rank.title, pipe: @first_pipe + place }
  }
}

pub type Day = Int where 0 <= it <= 5
pub type Tolerance = Int where 1 <= it <= 4

// A reading is made up from how far the pipe really is from where it should be. A survey reads
// every pipe, and there that's an amount for its rank plus one for its place in the rank.
pub type OrganAction =
  | survey(Warmth, [Mistuning; 5], [Mistuning; 5])
  | measure(Way, Place, Warmth, Mistuning)
  | adjust(Way, Place)
  | adjust_rank(Rank)
  | adjust_mixture(Place)

// `is_repair` only matters to an adjustment.
pub data OrganStep { day: Day, action: OrganAction, is_repair: Bool }

pub fn OrganStep.at(self) -> Moment { samples.on(@day) }

pub data Sample { address: Address, rank: Rank, pipe: Int, warmth: Int, mistuning: Int }

pub fn Rank.hertz(self, pipe: Int, warmth: Int, mistuning: Int) -> F64 {
  cents = F64(100 * (pipe - 1) + @offset + mistuning) + @per_degree * F64(warmth - 16)
  @lowest_hz * (cents / 1200.0).exp2()
}

pub fn Sample.hertz(self) -> F64 { @rank.hertz(@pipe, @warmth, @mistuning) }

// The pipe's temperature and true mistuning, if this step reads it.
pub fn OrganStep.reading_of(self, rank: Rank, pipe: Int) -> (Int, Int)? {
  match @action {
    :survey(warmth, by_rank, by_place) => (warmth, by_rank[Int(rank)] + by_place[pipe % 5])
    :measure(way, place, warmth, mistuning)
      if way.rank == rank and way.first_pipe + place == pipe => (warmth, mistuning)
    else => none
  }
}

// What the voicer posts as readings.
pub fn OrganStep.samples(self) -> List<Sample> {
  var taken = List<Sample>()
  for rank in Rank.all {
    for pipe in 1..=rank.size {
      (warmth, mistuning) = @reading_of(rank, pipe) else continue
      address = match @action {
        :measure(way, place, _, _) => way.address(place)
        else => Address { rank: rank.title, pipe }
      }

      taken.push(Sample { address, rank, pipe, warmth, mistuning })
    }
  }

  taken
}

// What the voicer posts as adjusted.
pub fn OrganStep.adjusted(self) -> Address? {
  match @action {
    :adjust(way, place) => way.address(place)
    :adjust_rank(rank) => Address { rank: rank.title }
    :adjust_mixture(place) => Address { stop: "Mixture II", key: 1 + place }
    :survey(..) | :measure(..) => none
  }
}

pub fn OrganStep.adjusts(self, rank: Rank, pipe: Int) -> Bool {
  match @action {
    :adjust(way, place) => way.rank == rank and way.first_pipe + place == pipe
    :adjust_rank(adjusted) => adjusted == rank
    :adjust_mixture(place) => rank is :principal | :twelfth and pipe == 1 + place
    :survey(..) | :measure(..) => false
  }
}

// The pipes that the step would leave with a reading and an adjustment on the same day, after these
// others. It's refused if there are any.
pub fn OrganStep.clashes(self, others: [OrganStep]) -> List<Text> {
  var pipes = List<Text>()
  for rank in Rank.all {
    for pipe in 1..=rank.size {
      has_other_kind = others.any(other => {
        other.day == @day
          and ((@adjusts(rank, pipe) and other.reading_of(rank, pipe) is not none)
            or (other.adjusts(rank, pipe) and @reading_of(rank, pipe) is not none))
      })

      if has_other_kind { pipes.push("{rank.title} pipe {pipe}") }
    }
  }

  pipes
}
