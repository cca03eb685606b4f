// One rank's logbook, for tests to draw. Its steps make each pipe's History directly, in exact
// cents, so they test the rules for judging a rank by themselves. It has few pipes and times, so
// that steps often meet. drawn_organ.tests has the other kind of logbook, for the path from a post
// to a report.
import ./drift { History, Reading }
import ./model { Diary }
import ./pitch { Celsius, Cents }
import ./samples { Mistuning, Warmth, flue }

pub type RankSize = Int where 1 <= it <= 5
pub type Position = Int where 0 <= it < 5

// Two steps may be less than 24 hours apart, just that, or more.
pub type HalfDay = Int where 0 <= it <= 8

// A reading is made up from how far the pipe really is from where it should be. In a survey, that's
// an amount for the whole rank plus one for each pipe.
pub type RankAction =
  | survey(Warmth, Mistuning, [Mistuning; 5])
  | measure(Position, Warmth, Mistuning)
  | adjust(Position)

pub data RankStep { time: HalfDay, action: RankAction }

// The pipe's temperature and true mistuning, if this step reads it.
fn RankStep.reading_of(self, position: Int) -> (Int, Int)? {
  match @action {
    :survey(warmth, common, own) => (warmth, common + own[position])
    :measure(measured, warmth, mistuning) if measured == position => (warmth, mistuning)
    else => none
  }
}

fn RankStep.adjusts(self, position: Int) -> Bool { @action is :adjust(which) and which == position }

pub fn moment(half_days: Int) -> Moment { Moment.epoch() + 12h * half_days }

pub fn after_every_step() -> Moment { moment(9) }

pub fn whole_cents(cents: Int) -> Cents { Cents.units(cents * 100_000) }

pub fn rank_for(size: RankSize, steps: [RankStep]) -> List<History> {
  List.filled_by(size, position => History {
    target: flue,
    readings: steps.filter_map(step => {
      (warmth, mistuning) = try step.reading_of(position)
      pitch = whole_cents(mistuning + 3 * (warmth - 16))
      Reading { at: moment(step.time), pitch, celsius: Celsius.units(warmth * 100) }
    }),
    adjustments: steps.filter(step => step.adjusts(position)).map(step => moment(step.time)),
  })
}

// The same rank for the model.
pub fn diaries_for(size: RankSize, steps: [RankStep]) -> List<Diary> {
  List.filled_by(
    size,
    position => model.diary(
      steps.filter_map(step => (moment(step.time), (try step.reading_of(position)).1)),
      steps.filter(step => step.adjusts(position)).map(step => moment(step.time)),
    ),
  )
}
