// Spreads a region's departures among its gaps again, and fits the curve to where they land.

part of departures

// The slots from `start` up to `end`, which hold `count` departures. It starts where a piece does,
// and ends where a piece or the array does.
type Region { start: Int, end: Int, count: Int }

fn Region.width(self) -> Int { @end - @start }

spec fn DepartureTable.has_region(self, region: Region) -> Bool {
  is_whole_words(region.start, region.end, @slots.cells().size)
    and region.start < region.end
    and region.count == @occupancy.number_in(region.start, region.end)
}

fn DepartureTable.whole(self) -> Region {
  claim @has_region(result) and result.start == 0 and result.end == @slots.cells().size

  Region { start: 0, end: @slots.size(), count: @size }
}

fn DepartureTable.piece_at(self, slot: Int) -> Region {
  proved require 0 <= slot < @slots.cells().size
  claim @has_region(result) and result.start <= slot < result.end

  start = slot.round_down(piece_size)
  end = min(start + piece_size, @slots.size())
  Region { start, end, count: @occupancy.count(start, end) }
}

// Makes a region about twice as wide.
fn DepartureTable.widened(self, region: Region) -> Region {
  proved require @has_region(region)
  claim @has_region(result) and result.start <= region.start and region.end <= result.end

  margin = (region.width() / 2).round_up(piece_size)
  (start, end) = (max(region.start - margin, 0), min(region.end + margin, @slots.size()))
  added = @occupancy.count(start, region.start) + @occupancy.count(region.end, end)
  proof counts_add_up(@occupancy, start, region.start, region.end)
  proof counts_add_up(@occupancy, start, region.end, end)
  Region { start, end, count: region.count + added }
}

// Whether a region can be refitted to end at `end`. Only one that reaches the end of the array can
// be given a new end, and only the whole array can shrink.
spec fn DepartureTable.can_refit(self, region: Region, end: Int) -> Bool {
  slot_count = @slots.cells().size

  // A region at the end of the array needs a departure for its last slot.
  can_fill_last_slot = region.end < slot_count or region.count > 0 or region.start == 0
  @has_region(region)
    and end > region.start
    and end >= region.start + region.count
    and (end == region.end or region.end == slot_count)
    and (end >= region.end or region.start == 0)
    and can_fill_last_slot
}

fn DepartureTable.refit_all(edit self) {
  claim identical(@listing(), (old self).listing())
  claim if (old self).is_fitted() { @is_fitted() }

  @refit(@whole(), slots_for(@size, shrunk_load), none)
}

// Makes a gap near a crowded edge, for an add at `tick`.
fn DepartureTable.make_room(edit self, edge: Int, tick: Tick) {
  proved require @occupancy.has(edge)
  claim identical(@listing(), (old self).listing())
  claim if (old self).is_fitted() { @is_fitted() }

  plan = @plan_refit(edge, tick)
  @credit.spend(plan.cost)
  @refit(plan.region, plan.end, plan.forecast)
}

fn DepartureTable.refit(edit self, region: Region, new_end: Int, forecast: Forecast?) {
  spec slot_count = (old @slots).cells().size

  proved require @can_refit(region, new_end)
  claim identical(@listing(), (old self).listing())
  claim if (old self).is_fitted() { @is_fitted() }

  proof @listing_is_sound()
  resized = Region { ..region, end: new_end }
  reserve = forecast.map(coming => coming.reserve_in(resized)) else no_reserve
  @slots.gather(edit @occupancy, region.start, region.end)
  proof same_taken_same_listing((old @slots).cells(), @slots.cells(), @scale)
  if new_end != region.end {
    spec unsized = @slots.cells()
    @slots.resize(new_end)
    proof resizing_keeps_listing(unsized, @slots.cells(), @scale)
    if new_end < region.end { (@occupancy, @curve) = (Occupancy.new(1), Curve.new(1)) }
    grow_indexes(edit @occupancy, edit @curve, new_end)
  }

  spec gathered = @slots.cells()
  @slots.spread(edit @occupancy, region.start, region.count, new_end, reserve)
  proof same_taken_same_listing(gathered, @slots.cells(), @scale)
  proof slots_follow_listing(@slots.cells(), @occupancy, @scale, @serials)
  if reserve.gaps > 0 and forecast?.is_falling == true { @backdate(resized, reserve) }

  prove @slots.cells().size == if new_end == region.end { slot_count } else { new_end }
  prove same_outside(@slots.cells(), (old @slots).cells(), region.start, new_end)
  proof refit_keeps_edges(@slots.cells(), (old @slots).cells(), region.start, new_end)
  @update_curve(region.start, new_end)
  prove if (old self).is_fitted() { passes_through(@curve, @slots.cells()) }
  if resized.width() == @slots.size() or @grid.is_stale(@slots) {
    @fit_grid()
  } else {
    @grid.refit(@slots, region.start, new_end, proof_only((old @slots).cells()))
  }
}

// An add takes the gap beside it, so falling times have to sort after their reserve. This gives
// each of its gaps the tick of the slot before it.
fn DepartureTable.backdate(edit self, region: Region, reserve: Reserve) {
  spec before = (old @slots).cells()

  proved require 0 <= region.start <= region.end <= before.size
  claim identical(@listing(), (old self).listing())
  claim @slots.cells().size == before.size
    and same_outside(@slots.cells(), before, region.start, region.end)

  proof @listing_is_sound()
  start = @slots.edge_near(region.start, reserve.early).clamp(region.start, region.end)
  var tick = if start > 0 { @slots.tick(start - 1) } else { min(@first_tick(), @slots.tick(0)) }
  for slot in start..region.end {
    invariant only_gaps_differ(@slots.cells(), before) and in_order(@slots.cells())
    invariant same_outside(@slots.cells(), before, start, slot)
    invariant slot == 0 or tick == @slots.cells()[slot - 1].tick
    invariant slot == before.size or tick <= before[slot].tick

    if @slots.is_taken(slot) {
      tick = @slots.tick(slot)
      if tick >= reserve.late { break }
    } else {
      @slots.set_tick(slot, tick)
    }
  }

  proof gaps_hold_nothing(@slots.cells(), before)
}

fn DepartureTable.fit_grid(edit self) { @grid.fit(@slots, @occupancy.next_taken(0) else 0) }

fn DepartureTable.first_tick(self) -> Tick { @slots.nearest_tick(@scale.first_tick()) }

// Moves to a finer scale that has a tick at `time`, and returns that tick.
fn DepartureTable.rescale_for(edit self, time: Micros) -> Tick {
  claim identical(@listing(), (old self).listing()) and @scale.exact_time(result) == time
  claim if (old self).is_fitted() { @is_fitted() }

  (coarse, fine) = (@scale, @scale.refined(time))
  @slots.rescale(coarse, fine)
  @scale = fine
  proof rescaling_keeps_listing((old @slots).cells(), @slots.cells(), coarse, fine)

  // The recent adds' ticks are on the old scale, and the credit is counted against those adds.
  (@recent, @credit) = (RecentAdds.new(), Credit.new())
  @update_curve(0, @slots.size())
  @fit_grid()
  fine.tick_from(time)
}
