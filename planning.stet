// Decides when the array grows and shrinks, and what's refitted for an add that finds no gap.
// Nothing here changes the table.

part of departures

// These are percentages of the slots that are taken. An add that finds no gap grows the whole array
// if it's over `max_load`, unless the adds keep near its end, where only that end has to grow. A
// cancel shrinks it if it's under `min_load`.
const max_load = 88
const grown_load = 72
const min_load = 66
const shrunk_load = 84

// An add is near the array's end if it's in the last quarter.
const near_end_fraction = 4

// New days are entered at the end of the array, which gets more room since it fills quickly.
const tail_load = 52

// A refit leaves at most this percentage of a piece's slots taken.
const max_piece_load = 95

// A region that's refitted for a front needs room for its expected adds, or for this percentage of
// its slots if that's less. With less, the front would soon be back to move the same departures.
const front_room = 15

// A front that's expected to have fewer adds than this only gets the room that's near it.
const min_wanted = 4096

// A region to refit, and where it will end. `cost` is what that takes from the table's credit.
type Plan { region: Region, end: Int, forecast: Forecast?, cost: Int }

fn slots_for(count: Int, load: Int) -> Int { count * 100 / load + 1 }

fn DepartureTable.is_overloaded(self) -> Bool { @size * 100 > @slots.size() * max_load }

inline fn DepartureTable.is_mostly_gaps(self) -> Bool {
  (@size + piece_size) * 100 < @slots.size() * min_load
}

// Chooses the smallest region around a crowded edge that has enough gaps for the adds that are
// expected there. One that reaches the end of the array gets new slots instead, so adding later and
// later times never disturbs the rest.
fn DepartureTable.plan_refit(self, edge: Int, tick: Tick) -> Plan {
  proved require @occupancy.has(edge)
  claim @can_refit(result.region, result.end)

  trend = @trend_at(edge, tick)
  if trend is :busy_tail(tail) {
    end = tail.start + slots_for(tail.count, tail_load)
    return Plan { region: tail, end, forecast: none, cost: 0 }
  }

  wanted = @room_wanted(trend)
  region = if @has_to_grow_whole(edge, trend) { @whole() } else { @region_around(edge, wanted) }
  proof counts_add_up(@occupancy, region.start, edge, region.end)
  end = @end_for(region, trend.expected_adds())
  forecast = @forecast(edge, tick, trend, region, @room_in(Region { ..region, end }))
  Plan { region, end, forecast, cost: if wanted > 0 { region.width() } else { 0 } }
}

// Returns how many adds it's worth widening a region for. The credit can be overdrawn by the
// array's size, so that one wide refit doesn't use it up.
fn DepartureTable.room_wanted(self, trend: Trend) -> Int {
  expected = trend.expected_adds()
  has_credit = @credit.is_covered(@recent.count, overdraft: @slots.size())
  if expected >= min_wanted and has_credit { expected } else { 0 }
}

// Adds that keep to a place near the end of the array only need that end to grow, whether or not
// they make a front. Any others may be landing all over it.
fn DepartureTable.has_to_grow_whole(self, edge: Int, trend: Trend) -> Bool {
  is_near_end = edge >= @slots.size() - @slots.size() / near_end_fraction
  keeps_to_one_place = trend is :front(_) | :loose_cluster
  @is_overloaded() and not (is_near_end and keeps_to_one_place)
}

// Widens the piece at `edge` until it has room for the `wanted` adds, or reaches the array's end.
fn DepartureTable.region_around(self, edge: Int, wanted: Int) -> Region {
  proved require 0 <= edge < @slots.cells().size
  claim @has_region(result) and result.start <= edge <= result.end

  var region = @piece_at(max(edge - 1, 0))
  while region.end < @slots.size()
      and @room_in(region) < min(wanted, region.width() * front_room / 100) {
    // Its count stays right, which is what keeps a refit from leaving a departure behind.
    invariant @has_region(region) and region.start <= edge <= region.end

    region = @widened(region)
  }

  region
}

// Returns where a refitted region will end. One at the end of the array grows, with room for the
// `expected` adds too, unless that would leave the whole array emptier than growing does.
fn DepartureTable.end_for(self, region: Region, expected: Int) -> Int {
  proved require region.count >= 0
  claim if region.end == @slots.cells().size {
    result >= region.end and result > region.start + region.count
  } else {
    result == region.end
  }

  if region.end != @slots.size() { return region.end }
  usual = region.start + slots_for(region.count, grown_load)
  roomy = region.start + slots_for(region.count + expected, max_load)
  max(max(region.end, usual), min(roomy, slots_for(@size, grown_load)))
}

// Returns how many more departures a region could be refitted with. As in a packed memory array,
// wider regions have to be emptier, so that a costly refit pays for many cheap ones inside it.
fn DepartureTable.room_in(self, region: Region) -> Int {
  level = u64(region.width() / piece_size).bit_width()
  levels = u64(@slots.size() / piece_size).bit_width() + 1
  blended_load = max_load * level + max_piece_load * (levels - level)
  region.width() * blended_load / (100 * levels) - region.count
}
