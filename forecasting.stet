// Works out where the next adds will land, so that a refit can leave its room there.
//
// There are three guesses, and a refit follows the first that applies:
// 1. A busy tail, if the recent adds are all in a short, crowded stretch that ends the array. That
//    stretch grows, and gets its room evenly.
// 2. A front, if they've kept to one place clear of the array's end, and the refit's region covers
//    it. The room goes ahead of the front.
// 3. A hot spot, if one of them has the time of a slot beside this add. The room goes at this
//    add's time.
// If none does, the refit spreads its gaps evenly. `trend_at` looks for the first two, which also
// decide what's refitted. `forecast` comes once that's known, and chooses between the last two.

part of departures

// A busy tail lies within the last sixteenth of the array.
const tail_fraction = 16

// Adds that are within this many slots of each other are at the same place.
const max_trail = 16 * remembered

// Adds only make a front if they're at least one in this many of the slots that they land among.
const max_spread = 8

// However old a front's adds are, they're within about an eighth of the array from its latest.
const reach_fraction = 8

// An older sample belongs to a front if it has this percentage as many adds there as there are now.
const min_sample_share = 75

// A front is expected to go on for this many times as long as it has.
const foresight = 8

// A front's pace is taken over this many times the adds that are being forecast, if it has lasted
// that long, which evens out their scatter. It has to be a power of two, as a sample's age is.
const hindsight = 4

// A moving front's room is all put in this percentage of the way that it's expected to go. Trains
// don't come evenly, and gaps that are passed cost less than running out of them.
const headway = 75

// Some `adds` that are expected at the ticks from `early` to `late`.
type Forecast { early: Tick, late: Tick, adds: Int, is_falling: Bool }

// Returns the gaps that the adds would have in a region, if they were spread among its departures.
fn Forecast.reserve_in(self, region: Region) -> Reserve {
  if @adds <= 0 { return no_reserve }
  gaps =
    region.width().mul_div(@adds, region.count + @adds, :down) else panic("it's at most the width")
  Reserve { early: @early, late: @late, gaps }
}

// What the recent adds have been doing, as seen from an add that found no gap.
type Trend =
  | busy_tail(Region)
  | front(Front)
  // Those around it keep clear of the array's end, but lie too thinly among the slots to follow. So
  // nothing is forecast from them, though they do show which part of the array needs room.
  | loose_cluster
  // There have been too few to tell, or those around it reach toward the array's end. They may then
  // be scattered over the whole array.
  | unknown

// A place where adds have kept landing, as when a timetable is entered a day at a time, in order or
// in reverse. The latest are in the slots start..=end, and it's lasted for about `run` adds.
type Front { latest: Cluster, start: Int, end: Int, run: Int } where run > 0

fn Trend.expected_adds(self) -> Int {
  if self is :front(front) { front.expected_adds() } else { 0 }
}

fn Front.expected_adds(self) -> Int { foresight * @run }

fn DepartureTable.trend_at(self, edge: Int, tick: Tick) -> Trend {
  proved require edge < @slots.cells().size
  claim if result is :busy_tail(tail) { @is_tail(tail) }

  if @recent.cluster_at(tick) is some(latest) {
    (start, end) = (@edge_before(latest.early + 1), @edge_before(latest.late + 1))

    // A cluster is clear of the array's end if more slots lie after it than in it. Much of the room
    // in a grown tail would then be among those later trains, so it isn't treated as a tail.
    if @slots.size() - end > end - start {
      run = @run_of(latest, start, end)
      return if run > 0 { :front(Front { latest, start, end, run }) } else { :loose_cluster }
    }
  }

  if @busy_tail(edge) is some(tail) { :busy_tail(tail) } else { :unknown }
}

// Returns about how many adds a cluster in the slots start..=end has lasted for, or 0 if it's too
// wide for the number of adds that have landed there.
fn DepartureTable.run_of(self, latest: Cluster, start: Int, end: Int) -> Int {
  // The longer it has lasted, the farther off its older adds may be. Each sample up to `traced`
  // adds old has had nearly as many within reach as there are now, which scattered adds wouldn't.
  var run = 0, age = remembered, traced = remembered
  while age <= @recent.count {
    reach = min(max_spread * age, @slots.size() / reach_fraction + max_trail)
    (low, high) =
      (@slots.tick(max(start - reach, 0)), @slots.tick(min(end + reach, @slots.size() - 1)))
    while traced < age
        and @recent.sample(2 * traced) is some(sample)
        and sample.count_in(low, high) * 100 >= latest.count * min_sample_share {
      traced *= 2
    }

    if traced == age and end - start <= reach { run = age }
    age *= 2
  }

  run
}

// Returns a short, crowded stretch at the end of the array that has `edge` and all the recent adds.
fn DepartureTable.busy_tail(self, edge: Int) -> Region? {
  proved require edge < @slots.cells().size
  claim if result is some(tail) { @is_tail(tail) }

  start = max(min(@edge_before(@recent.earliest()), edge) - 1, 0).round_down(piece_size)
  if start < @slots.size() - @slots.size() / tail_fraction { return none }
  tail = Region { start, end: @slots.size(), count: @occupancy.count(start, @slots.size()) }
  if tail.count * 100 > tail.width() * grown_load { tail } else { none }
}

spec fn DepartureTable.is_tail(self, region: Region) -> Bool {
  @has_region(region) and region.end == @slots.cells().size and region.count > 0
}

// Forecasts up to `room` adds in a region that's being refitted for an add at `edge`. If recent
// adds have landed elsewhere in the region too, this one's front or time only gets its share.
fn DepartureTable.forecast(
  self,
  edge: Int,
  tick: Tick,
  trend: Trend,
  region: Region,
  room: Int,
) -> Forecast? {
  all = @recent_adds_in(region.start, region.end)
  if trend is :front(front) and region.start <= front.start and front.end <= region.end {
    share = room * front.latest.count / max(all, front.latest.count)
    return @forecast_front(front, region, min(share, front.expected_adds()))
  }

  if not @is_hot_spot(edge) { return none }
  near = @recent_adds_in(max(edge - max_trail, region.start), min(edge + max_trail, region.end))
  Forecast {
    early: tick,
    late: tick + 1,
    adds: room * (near + 1) / (all + 1),
    is_falling: tick < @recent.last(),
  }
}

// Expects a front's next `adds` to go on at its pace, and leaves out those that would pass the
// region's times.
fn DepartureTable.forecast_front(self, front: Front, region: Region, adds: Int) -> Forecast {
  Cluster { early, late, count } = front.latest
  middle = early + (late - early) / 2
  age = min(front.run, max(hindsight << adds.bit_width(), remembered))
  travel = if @recent.sample(age) is some(sample) {
    i128(middle - sample.place_near(middle)) * adds * remembered * headway
      / (sample.age * count * 100)
  } else {
    0
  }

  (first, last) = (early + min(travel, 0), late + max(travel, 0) + 1)
  low = if region.start > 0 { @slots.tick(region.start - 1) } else { -end_of_time }
  high = @slots.tick(min(region.end, @slots.size() - 1))
  (start, end) = (Tick(first.clamp(low, high)), Tick(last.clamp(low, high)))
  Forecast {
    early: start,
    late: end,
    adds: Int(i128(adds) * (end - start) / (last - first)),
    is_falling: travel < 0,
  }
}

// Whether a recent add had the time of a slot on either side of `edge`.
fn DepartureTable.is_hot_spot(self, edge: Int) -> Bool {
  @recent.has(@slots.tick(edge)) or (edge > 0 and @recent.has(@slots.tick(edge - 1)))
}

fn DepartureTable.recent_adds_in(self, start: Int, end: Int) -> Int {
  @recent.count_in(@slots.tick(start), @slots.tick(end - 1))
}
