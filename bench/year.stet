// Times a planner's year of 8,000 daily services: loading it, a million rounds of questions and
// changes, and a year of rolling forward. The checksum covers every answer.

import departures { Departure, DepartureId, DepartureTable }
import random
import ./shared/times { new_year }

const service_count = 8000
const day_count = 365
const round_count = 1_000_000

type Service { train: u32, after_midnight: Duration }

fn Service.time_on(self, day: Int) -> Moment { new_year + 24h * day + @after_midnight }

// Half of the services are in the two rushes, and the rest are spread from 05:00 until midnight.
fn any_service(train: u32, edit rng: random.Rng) -> Service {
  minute = match rng.below(4) {
    0 => 7 * 60 + rng.below(120)
    1 => 16 * 60 + rng.below(120)
    else => 5 * 60 + rng.below(19 * 60)
  }

  Service { train, after_midnight: 1m * minute }
}

// `ids` has a row for each service, with an id for each day of the year.
type Planner {
  services: List<Service>,
  board: DepartureTable<u32> = DepartureTable.new(),
  ids: List<DepartureId> = [],
  checksum: u64 = 0,
}

fn mixed(checksum: u64, departure: Departure<u32>) -> u64 {
  checksum.rotate_left(1) ^ (u64.wrap(departure.time.micros()) +% u64(departure.train))
}

fn Planner.load_by_service(edit self) {
  @ids.reserve_exact(service_count * day_count)
  for service in @services {
    for day in 0..day_count { @ids.push(@board.add(service.time_on(day), service.train)) }
  }
}

fn load_in_time_order(services: [Service]) -> DepartureTable<u32> {
  var board = DepartureTable<u32>.new()
  sorted = services.sorted_by(service => service.after_midnight)
  for day in 0..day_count {
    for service in sorted { board.add(service.time_on(day), service.train) }
  }

  board
}

fn any_moment(edit rng: random.Rng) -> Moment { new_year + 1s * rng.below(day_count * 86_400) }

fn Planner.play_round(edit self, edit rng: random.Rng) {
  var sum = @checksum
  for _ in 0..8 {
    if @board.next_after(any_moment(edit rng)) is some(next) { sum = mixed(sum, next) }
  }

  exact = @services[rng.below(service_count)].time_on(rng.below(day_count))
  for departure in @board.at(exact) { sum = mixed(sum, departure) }

  start = any_moment(edit rng)
  for departure in @board.between(start, start + 15m) { sum = mixed(sum, departure) }
  @checksum = sum

  edit id = @ids[rng.below(@ids.size)]
  train = @board.cancel(id) else panic("each id in the list is current")
  id = @board.add(id.time() + 1m * (1 + rng.below(30)), train)
}

fn Planner.roll_forward(edit self, oldest_day: Int) {
  for row in 0..service_count {
    train = @board.cancel(@ids[row * day_count + oldest_day]) else panic("it's still there")
    @checksum +%= u64(train)
  }

  for row, service in @services {
    time = service.time_on(oldest_day + day_count)
    @ids[row * day_count + oldest_day] = @board.add(time, service.train)
  }
}

fn scanned(checksum: u64, board: DepartureTable<u32>) -> u64 {
  var sum = checksum
  for departure in board.iter() { sum = mixed(sum, departure) }
  sum
}

fn timed<R>(name: Str, work: fn() -> R) -> R {
  start = Clock.monotonic()
  answer = work()
  Log.line("{(Clock.monotonic() - start).ms()} ms {name}")
  answer
}

fn main() {
  var rng = random.new(1)
  var planner = Planner {
    services: List.filled_by(service_count, n => any_service(u32(10_000 + n), edit rng)),
  }

  timed("by_service", () => planner.load_by_service())
  in_order = timed("in_order", () => load_in_time_order(planner.services))
  timed("rounds", () => for _ in 0..round_count { planner.play_round(edit rng) })
  timed("rolling", () => for day in 0..day_count { planner.roll_forward(day) })
  timed("scans", () => {
    planner.checksum = scanned(scanned(planner.checksum, planner.board), in_order)
  })

  Console.print("checksum {planner.checksum.hex(16)}")
}
