// Orders in which times can arrive. Each one crowds the table in a different way.

import random

pub type Pattern =
  | scattered
  | rising
  | falling
  | one_time
  | few_times
  | rush_hour
  | converging
  | day_by_day
  | every_scale
  | ends_of_time
  | whole_minutes
  | daily_services
  | sorted_minutes
  | whole_seconds
  | rising_sweeps
  | falling_sweeps

const minute = 60_000_000

// Returns the time of a timetable's nth departure.
pub fn Pattern.time(self, n: Int, edit rng: random.Rng) -> Moment {
  sign = if rng.chance(0.5) { 1 } else { -1 }
  micros = match self {
    :scattered => rng.below(1_000_000_000)
    :rising => n * 1000
    :falling => -n * 1000
    :one_time => 5000
    :few_times => rng.below(5)
    :rush_hour => if rng.chance(0.9) { 400_000 + rng.below(2000) } else { rng.below(1_000_000) }
    :converging => sign * (1_000_000 - n)
    :day_by_day => n / 150 * 86_400 + rng.below(86_400)
    :every_scale => sign * (1 << rng.below(60))
    :ends_of_time => sign * ((1 << 59) - rng.below(3))
    :whole_minutes => minute * if rng.chance(0.5) { 100 + rng.below(10) } else { rng.below(700) }
    :daily_services => minute * (n % 20 * 60 + n / 20 * 7 % 45)
    :sorted_minutes => minute * (n / 6 + n / 200 * 25)
    :whole_seconds => 1_000_000 * rng.below(40_000)
    :rising_sweeps => minute * (n % 350)
    :falling_sweeps => -minute * (n % 350)
  }

  Moment.checked_from_micros(micros) else panic("each pattern stays in a Moment's range")
}
