// Jobs that enter trains into a stretch of days, which may have a thin service already and later
// trains after it. bench/entering.stet times them, and the scripts named test/entering_* check
// them.

import departures { DepartureTable }
import random
import ./reporting { check }
import ./times { after_new_year }

pub const day = 1440
pub const daily = 8000

// The trains at `loaded` are added in time order, and then those at `entered` as they come. These
// are minutes, and a train's number is its place in the two lists.
pub data Job { loaded: List<Int>, entered: List<Int> }

// Each season is a number of days, and how many trains are spread evenly over each of them.
fn minutes_of(seasons: [(Int, Int)]) -> List<Int> {
  var minutes = List<Int>(), midnight = 0
  for (days, trains) in seasons {
    for _ in 0..days {
      for n in 0..trains { minutes.push(midnight + n * day / trains) }
      midnight += day
    }
  }

  minutes
}

// A day's trains are at random minutes from 05:00 on.
fn minutes_on(date: Int, edit rng: random.Rng) -> List<Int> {
  List.filled_by(daily, _ => date * day + 300 + rng.below(day - 300))
}

// Each journey has 40 stops that are 3 minutes apart, and starts `step` after the one before it.
fn journeys(count: Int, start: Int, step: Int) -> List<Int> {
  List.filled_by(count * 40, n => start + n / 40 * step + n % 40 * 3)
}

pub type Order =
  | day_by_day
  | in_time_order
  | last_day_first
  | latest_first
  | rush_hours
  | weekdays
  | with_strays
  | week_by_week
  | service_by_service
  | rising_journeys
  | falling_journeys
  | two_planners
  | forty_sorted_planners
  | shuffled_days
  | shuffled_sweeps

// Returns the trains of `count` days from `first` on, in the order that they're entered.
fn Order.minutes(self, first: Int, count: Int, seed: u32) -> List<Int> {
  var rng = random.new(seed)
  var days = List.filled_by(count, n => minutes_on(first + n, edit rng))
  match self {
    :day_by_day => {}
    :in_time_order => return joined(days).sorted()
    :last_day_first => days.reverse()
    :latest_first => return joined(days).sorted().reversed()
    :rush_hours => for n, edit minutes in days {
      for edit time in minutes[..daily / 2] {
        time = (first + n) * day + 420 + 540 * rng.below(2) + rng.below(120)
      }

      rng.shuffle(edit minutes)
    }
    :weekdays => days = List.filled_by(count, n => minutes_on(first + n + n / 5 * 2, edit rng))
    :with_strays => for edit minutes in days {
      for n in 0..daily by 50 { minutes[n] = rng.below((first + count) * day) }
    }
    :week_by_week => return joined(days.chunks(7).map(week => in_turns(week)))
    :service_by_service => return in_turns(days)
    :rising_journeys => return journeys(count * daily / 40, first * day, 5)
    :falling_journeys => return journeys(count * daily / 40, (first + count) * day, -5)
    :two_planners => return in_turns([joined(days[..count / 2]), joined(days[count / 2..])])
    :forty_sorted_planners => {
      sorted = joined(days).sorted()
      return in_turns(sorted.chunks(sorted.size / 40).map(share => copy share))
    }
    :shuffled_days => rng.shuffle(edit days)
    :shuffled_sweeps => days = List.filled_by(count / 4, _ => {
      start = rng.below((first + count) * day)
      List.filled_by(4 * daily, n => start - n / 2)
    })
  }

  joined(days)
}

fn joined(lists: [List<Int>]) -> List<Int> { lists.flat_map(list => list) }

// Takes one item from each list in turn, until the first has run out.
fn in_turns(lists: [List<Int>]) -> List<Int> {
  List.filled_by(lists.size * lists[0].size, n => lists[n % lists.size][n / lists.size])
}

// A season and a stretch ten times as long, which has `thin` trains a day and `later` busy days
// after it. Another season is entered in the middle of the stretch.
pub fn Order.job(self, days: Int, thin: Int, later: Int, seed: u32) -> Job {
  Job {
    loaded: minutes_of([(days, daily), (10 * days, thin), (later, daily)]),
    entered: @minutes(5 * days, days, seed),
  }
}

pub fn Job.load(self) -> DepartureTable<u32> {
  var board = DepartureTable<u32>.new()
  for train, time in @loaded { board.add(after_new_year(time), u32(train)) }
  board
}

pub fn Job.enter(self, edit board: DepartureTable<u32>) {
  for n, time in @entered { board.add(after_new_year(time), u32(@loaded.size + n)) }
}

// Checks that a table has the trains at `minutes`, by time and then in the order they were added,
// and that each one's id finds it.
pub fn check_scan(board: DepartureTable<u32>, minutes: [Int]) {
  var last = (Int.min_value(), 0), count = 0
  for found in board.iter() {
    next = (minutes[found.train], Int(found.train))
    check(last < next and found.time == after_new_year(next.0))
    check(board.get(found.id) == found.train)
    (last, count) = (next, count + 1)
  }

  check(count == minutes.size and board.size == count)
}

pub type Case =
  | empty_table
  | empty_table_backward
  | between_seasons
  | thin_stretch
  | thin_stretch_in_order
  | hourly_to_the_end
  | thin_journeys

// Without its thin service, a stretch is as long but has no trains.
pub fn Case.job(self, is_thin: Bool, seed: u32) -> Job {
  year = (365, daily)
  season = (182, 6 * day)
  (hourly, sparse) = if is_thin { (24, 6) } else { (0, 0) }
  loaded = match self {
    :empty_table | :empty_table_backward => List<Int>()
    :between_seasons => minutes_of([season, (365, 0), season])
    :thin_stretch | :thin_stretch_in_order => minutes_of([year, (3650, sparse), (30, daily)])
    :hourly_to_the_end => minutes_of([year, (3650, hourly)])
    :thin_journeys => minutes_of([season, (2920, sparse), season])
  }

  entered = match self {
    :empty_table => Order.day_by_day.minutes(0, 365, seed)
    :empty_table_backward => Order.last_day_first.minutes(0, 365, seed)
    :between_seasons => Order.day_by_day.minutes(182, 365, seed)
    :thin_stretch | :hourly_to_the_end => Order.day_by_day.minutes(365, 365, seed)
    :thin_stretch_in_order => Order.in_time_order.minutes(365, 365, seed)
    :thin_journeys => journeys(10_000, (182 + 2920 / 2) * day, -5)
  }

  Job { loaded, entered }
}

// Whether the case has a stretch that a thin service can run in.
pub fn Case.can_be_thin(self) -> Bool {
  self is not :empty_table | :empty_table_backward | :between_seasons
}
