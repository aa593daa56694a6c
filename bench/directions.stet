// Times each query beside its mirror image, on a year of 8,000 trains a day.

import departures { Departure, DepartureTable }
import random
import ./shared/times { new_year }

const service_count = 8000
const day_count = 365
const question_count = 1_000_000
const page_size = 10

fn year_of_trains(edit rng: random.Rng) -> DepartureTable<u32> {
  var board = DepartureTable<u32>.new()
  for train in 0..service_count {
    after_midnight = 5h + 1m * rng.below(19 * 60)
    for day in 0..day_count { board.add(new_year + 24h * day + after_midnight, u32(train)) }
  }

  board
}

// Reads up to `limit` departures, and returns a sum of them so that the work isn't optimized away.
inline fn read<S: Iterator of Departure<u32>>(take scan: S, limit: Int = Int.max_value()) -> u64 {
  var sum: u64 = 0, count = 0
  for found in take scan {
    sum +%= value_of(found)
    count += 1
    if count == limit { break }
  }

  sum
}

inline fn value_of(found: Departure<u32>?) -> u64 {
  if found is some(departure) {
    u64.wrap(departure.time.micros()) ^ u64(departure.train)
  } else {
    0
  }
}

inline fn report<Q, E>(name: Str, questions: [Q], ask: fn(Q) -> u64 fails E) {
  start = Clock.monotonic()
  var sum: u64 = 0
  for question in questions { sum +%= ask(question) }
  nanoseconds = (Clock.monotonic() - start).micros() * 1000 / questions.size
  Console.print("{name.pad_end(28)}{nanoseconds.with_commas().pad_start(10)} ns  {sum.hex(16)}")
}

fn main() {
  var rng = random.new(1)
  board = year_of_trains(edit rng)
  moments = List.filled_by(question_count, _ => new_year + 1s * rng.below(day_count * 86_400))
  ids = moments.filter_map(moment => board.next_after(moment)?.id)
  rounds = List.filled(20, 0)

  report("get, for comparison", ids, id => u64(board.get(id) else panic("each id is current")))
  report("next_after", moments, moment => value_of(board.next_after(moment)))
  report("last_before", moments, moment => value_of(board.last_before(moment)))
  report("at", ids, id => read(board.at(id.time())))
  report("backward_at", ids, id => read(board.backward_at(id.time())))
  report("between, 15m", moments, start => read(board.between(start, start + 15m)))
  report(
    "backward_between, 15m",
    moments,
    start => read(board.backward_between(start, start + 15m)),
  )
  report("starting_at, a page", moments, moment => read(board.starting_at(moment), page_size))
  report(
    "backward_before, a page",
    moments,
    moment => read(board.backward_before(moment), page_size),
  )
  report("onward_from, a page", ids, id => read(board.onward_from(id), page_size))
  report("back_from, a page", ids, id => read(board.back_from(id), page_size))
  report("iter", rounds, _ => read(board.iter()))
  report("backward", rounds, _ => read(board.backward()))
}
