// Works out where the next adds will land, so that a refit can leave its room there.

part of departures

// Adds that are within this many slots of each other are at the same place.
const max_trail = 16 * remembered

// Adds only make a front if they're at least one in this many of the slots that they land among.
const max_spread = 8

// A front is expected to go on for this many times as long as it has.
const foresight = 8

// A moving front's room is all put in this percentage of the way that it's expected to go. Trains
// don't come evenly, and gaps that are passed cost less than running out of them.
const headway = 75

// Some `adds` that are expected at the times from `early` to `late`.
type Forecast { early: Tick, late: Tick, adds: Int, is_falling: Bool }

// Returns the gaps that the adds would have in a region, if they were spread among its departures.
fn Forecast.reserve_in(self, region: Region) -> Reserve {
  if @adds <= 0 { return no_reserve }
  gaps =
    region.width().mul_div(@adds, region.count + @adds, :down) else panic("it's at most the width")
  Reserve { early: @early, late: @late, gaps }
}

// A place where adds have kept landing, as when a timetable is entered a day at a time, in order or
// in reverse. The latest are in the slots start..=end, and it's lasted for about `run` adds.
type Front { latest: Cluster, start: Int, end: Int, run: Int }

fn Front.expected_adds(self) -> Int { foresight * @run }

// Returns the front that an add is part of. There's none at the end of the array, which can grow.
fn DepartureTable.front_at(self, tick: Tick) -> Front? {
  latest = try @recent.cluster_at(tick)
  (start, end) = (@edge_before(latest.early + 1), @edge_before(latest.late + 1))
  if @slots.size() - end <= end - start { return none }

  // The longer it has lasted, the farther off its older adds may be. Each sample up to `traced`
  // adds old has had nearly as many within reach as there are now, which scattered adds wouldn't.
  var run = 0, age = remembered, traced = remembered
  while age <= @recent.count {
    reach = min(max_spread * age, @slots.size() / 8 + max_trail)
    (low, high) =
      (@slots.tick(max(start - reach, 0)), @slots.tick(min(end + reach, @slots.size() - 1)))
    while traced < age
        and @recent.sample(2 * traced) is some(sample)
        and sample.count_in(low, high) * 4 >= latest.count * 3 {
      traced *= 2
    }

    if traced == age and end - start <= reach { run = age }
    age *= 2
  }

  Front { latest, start, end, run }
}

// Forecasts up to `room` adds in a region that's being refitted for an add at `edge`. If recent
// adds have landed elsewhere in the region too, this one's front or time only gets its share.
fn DepartureTable.forecast(
  self,
  edge: Int,
  tick: Tick,
  front: Front?,
  region: Region,
  room: Int,
) -> Forecast? {
  all = @recent_adds_in(region.start, region.end)
  if front is some(found)
      and found.run > 0
      and region.start <= found.start
      and found.end <= region.end {
    share = room * found.latest.count / max(all, found.latest.count)
    return @forecast_front(found, region, min(share, found.expected_adds()))
  }

  if not @is_hot_spot(edge) { return none }
  near = @recent_adds_in(max(edge - max_trail, region.start), min(edge + max_trail, region.end))
  Forecast {
    early: tick,
    late: tick + 1,
    adds: room * (near + 1) / (all + 1),
    is_falling: tick < @recent.last(),
  }
}

// Expects a front's next `adds` to go on at its pace, and leaves out those that would pass the
// region's times.
fn DepartureTable.forecast_front(self, front: Front, region: Region, adds: Int) -> Forecast {
  Cluster { early, late, count } = front.latest
  middle = early + (late - early) / 2

  // The pace is taken over several times as many adds, which evens out their scatter.
  age = min(front.run, max(4 << adds.bit_width(), remembered))
  travel = if @recent.sample(age) is some(sample) {
    i128(middle - sample.place_near(middle)) * adds * remembered * headway
      / (sample.age * count * 100)
  } else {
    0
  }

  (first, last) = (early + min(travel, 0), late + max(travel, 0) + 1)
  low = if region.start > 0 { @slots.tick(region.start - 1) } else { -end_of_time }
  high = @slots.tick(min(region.end, @slots.size() - 1))
  (start, end) = (Tick(first.clamp(low, high)), Tick(last.clamp(low, high)))
  Forecast {
    early: start,
    late: end,
    adds: Int(i128(adds) * (end - start) / (last - first)),
    is_falling: travel < 0,
  }
}

fn DepartureTable.is_hot_spot(self, edge: Int) -> Bool {
  @recent.has(@slots.tick(edge)) or (edge > 0 and @recent.has(@slots.tick(edge - 1)))
}

fn DepartureTable.recent_adds_in(self, start: Int, end: Int) -> Int {
  @recent.count_in(@slots.tick(start), @slots.tick(end - 1))
}
