// Spreads a region's departures among its gaps again, and fits the curve to where they land.

part of departures

// These are percentages of the slots that are taken. The table grows when it's over `max_load` and
// an add finds no gap, and shrinks when it's under `min_load`.
const max_load = 88
const grown_load = 72
const min_load = 66
const shrunk_load = 84

// New days are entered at the end of the array, which gets more room since it fills quickly.
const tail_load = 52

// A refit leaves at most this percentage of a piece's slots taken.
const max_piece_load = 95

// A region that's refitted for a front needs room for its expected adds, or for this percentage of
// its slots if that's less. With less, the front would soon be back to move the same departures.
const front_room = 15

// A front that's expected to have fewer adds than this only gets the room that's near it.
const min_wanted = 4096

// The slots from `start` up to `end`, which hold `count` departures. It starts where a piece does,
// and ends where a piece or the array does.
type Region { start: Int, end: Int, count: Int }

fn Region.width(self) -> Int { @end - @start }

spec fn DepartureTable.has_region(self, region: Region) -> Bool {
  is_whole_words(region.start, region.end, @slots.cells().size)
    and region.start < region.end
    and region.count == @occupancy.number_in(region.start, region.end)
}

fn slots_for(count: Int, load: Int) -> Int { count * 100 / load + 1 }

fn DepartureTable.whole(self) -> Region {
  claim @has_region(result) and result.start == 0 and result.end == @slots.cells().size

  Region { start: 0, end: @slots.size(), count: @size }
}

fn DepartureTable.is_overloaded(self) -> Bool { @size * 100 > @slots.size() * max_load }

inline fn DepartureTable.is_mostly_gaps(self) -> Bool {
  (@size + piece_size) * 100 < @slots.size() * min_load
}

fn DepartureTable.refit_all(edit self) {
  claim identical(@listing(), (old self).listing())
  claim if (old self).is_fitted() { @is_fitted() }

  @refit(@whole(), slots_for(@size, shrunk_load), none)
}

// Refits the smallest region around a crowded edge that has enough gaps for the adds that are
// expected there. One that reaches the end of the array gets new slots instead, so adding later and
// later times never disturbs the rest.
fn DepartureTable.make_room(edit self, edge: Int, tick: Tick) {
  proved require @occupancy.has(edge)
  claim identical(@listing(), (old self).listing())
  claim if (old self).is_fitted() { @is_fitted() }

  trend = @trend_at(edge, tick)
  if trend is :busy_tail(tail) {
    return @refit(tail, tail.start + slots_for(tail.count, tail_load), none)
  }

  expected = trend.expected_adds()
  has_credit = @credit.is_covered(@recent.count, @slots.size())
  wanted = if expected >= min_wanted and has_credit { expected } else { 0 }

  // A front near the end of the array only needs that end to grow.
  is_near_end = trend is not :unknown and edge >= @slots.size() - @slots.size() / 4
  var region = if @is_overloaded() and not is_near_end {
    @whole()
  } else {
    @piece_at(max(edge - 1, 0))
  }

  while region.end < @slots.size()
      and @room_in(region) < min(wanted, region.width() * front_room / 100) {
    // Its count stays right, which is what keeps a refit from leaving a departure behind.
    invariant @has_region(region) and region.start <= edge <= region.end

    region = @widened(region)
  }

  proof counts_add_up(@occupancy, region.start, edge, region.end)
  if wanted > 0 { @credit.spend(region.width()) }
  end = if region.end == @slots.size() { @grown_end(region, expected) } else { region.end }
  @refit(region, end, @forecast(edge, tick, trend, region, @room_in(Region { ..region, end })))
}

// Returns the new end of a region at the end of the array. It gets room for the `expected` adds
// too, unless that would leave the whole array emptier than growing does.
fn DepartureTable.grown_end(self, last: Region, expected: Int) -> Int {
  proved require last.count >= 0
  claim result >= last.end and result > last.start + last.count

  usual = last.start + slots_for(last.count, grown_load)
  roomy = last.start + slots_for(last.count + expected, max_load)
  max(max(last.end, usual), min(roomy, slots_for(@size, grown_load)))
}

// Returns how many more departures a region could be refitted with. As in a packed memory array,
// wider regions have to be emptier, so that a costly refit pays for many cheap ones inside it.
fn DepartureTable.room_in(self, region: Region) -> Int {
  level = u64(region.width() / piece_size).bit_width()
  levels = u64(@slots.size() / piece_size).bit_width() + 1
  blended_load = max_load * level + max_piece_load * (levels - level)
  region.width() * blended_load / (100 * levels) - region.count
}

fn DepartureTable.piece_at(self, slot: Int) -> Region {
  proved require 0 <= slot < @slots.cells().size
  claim @has_region(result) and result.start <= slot < result.end

  start = slot.round_down(piece_size)
  end = min(start + piece_size, @slots.size())
  Region { start, end, count: @occupancy.count(start, end) }
}

// Makes a region about twice as wide.
fn DepartureTable.widened(self, region: Region) -> Region {
  proved require @has_region(region)
  claim @has_region(result) and result.start <= region.start and region.end <= result.end

  margin = (region.width() / 2).round_up(piece_size)
  (start, end) = (max(region.start - margin, 0), min(region.end + margin, @slots.size()))
  added = @occupancy.count(start, region.start) + @occupancy.count(region.end, end)
  proof counts_add_up(@occupancy, start, region.start, region.end)
  proof counts_add_up(@occupancy, start, region.end, end)
  Region { start, end, count: region.count + added }
}

// Only a region that reaches the end of the array can be given a new end.
fn DepartureTable.refit(edit self, region: Region, new_end: Int, forecast: Forecast?) {
  spec slot_count = (old @slots).cells().size

  proved require @has_region(region), new_end > region.start, new_end >= region.start + region.count
  proved require new_end == region.end or region.end == slot_count
  proved require new_end >= region.end or region.start == 0

  // A region at the end of the array needs a departure for its last slot.
  proved require region.end < slot_count or region.count > 0 or region.start == 0

  claim identical(@listing(), (old self).listing())
  claim if (old self).is_fitted() { @is_fitted() }

  proof @listing_is_sound()
  resized = Region { ..region, end: new_end }
  reserve = forecast.map(coming => coming.reserve_in(resized)) else no_reserve
  @slots.gather(edit @occupancy, region.start, region.end)
  proof same_taken_same_listing((old @slots).cells(), @slots.cells(), @scale)
  if new_end != region.end {
    spec unsized = @slots.cells()
    @slots.resize(new_end)
    proof resizing_keeps_listing(unsized, @slots.cells(), @scale)
    if new_end < region.end { (@occupancy, @curve) = (Occupancy.new(1), Curve.new(1)) }
    grow_indexes(edit @occupancy, edit @curve, new_end)
  }

  prove is_gathered(@slots.cells(), @occupancy, region.start, region.start + region.count, new_end)
  spec gathered = @slots.cells()
  prove identical(listing_of(gathered, @scale), (old self).listing())
  @slots.spread(edit @occupancy, region.start, region.count, new_end, reserve)
  proof same_taken_same_listing(gathered, @slots.cells(), @scale)
  proof slots_follow_listing(@slots.cells(), @occupancy, @scale, @serials)
  if reserve.gaps > 0 and forecast?.is_falling == true { @backdate(resized, reserve) }

  prove @slots.cells().size == if new_end == region.end { slot_count } else { new_end }
  prove same_outside(@slots.cells(), (old @slots).cells(), region.start, new_end)
  proof refit_keeps_edges(@slots.cells(), (old @slots).cells(), region.start, new_end)
  @update_knots(region.start, new_end)
  prove if (old self).is_fitted() { passes_through(@curve, @slots.cells()) }
  if resized.width() == @slots.size() or @grid.is_stale(@slots) {
    @fit_grid()
  } else {
    @grid.refit(@slots, region.start, new_end, proof_only((old @slots).cells()))
  }
}

// An add takes the gap beside it, so falling times have to sort after their reserve. This gives
// each of its gaps the tick of the slot before it.
fn DepartureTable.backdate(edit self, region: Region, reserve: Reserve) {
  spec before = (old @slots).cells()

  proved require 0 <= region.start <= region.end <= before.size
  claim identical(@listing(), (old self).listing())
  claim @slots.cells().size == before.size
    and same_outside(@slots.cells(), before, region.start, region.end)

  proof @listing_is_sound()
  start = @slots.edge_near(region.start, reserve.early).clamp(region.start, region.end)
  var tick = if start > 0 { @slots.tick(start - 1) } else { min(@first_tick(), @slots.tick(0)) }
  for slot in start..region.end {
    invariant only_gaps_differ(@slots.cells(), before) and in_order(@slots.cells())
    invariant same_outside(@slots.cells(), before, start, slot)
    invariant slot == 0 or tick == @slots.cells()[slot - 1].tick
    invariant slot == before.size or tick <= before[slot].tick

    if @slots.is_taken(slot) {
      tick = @slots.tick(slot)
      if tick >= reserve.late { break }
    } else {
      @slots.set_tick(slot, tick)
    }
  }

  proof gaps_hold_nothing(@slots.cells(), before)
}

fn DepartureTable.fit_grid(edit self) { @grid.fit(@slots, @occupancy.next_taken(0) else 0) }

fn DepartureTable.first_tick(self) -> Tick { @slots.nearest_tick(@scale.first_tick()) }

// Moves to a finer scale that has a tick at `time`, and returns that tick.
fn DepartureTable.rescale_for(edit self, time: Micros) -> Tick {
  claim identical(@listing(), (old self).listing()) and @scale.exact_time(result) == time
  claim if (old self).is_fitted() { @is_fitted() }

  (coarse, fine) = (@scale, @scale.refined(time))
  @slots.rescale(coarse, fine)
  @scale = fine
  proof rescaling_keeps_listing((old @slots).cells(), @slots.cells(), coarse, fine)

  // The recent adds' ticks are on the old scale, and the credit is counted against those adds.
  (@recent, @credit) = (RecentAdds.new(), Credit.new())
  @update_knots(0, @slots.size())
  @fit_grid()
  fine.tick_from(time)
}
