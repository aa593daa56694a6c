// The queries that look toward later times.

part of departures

// Returns the first departure that's strictly later than `moment`.
pub inline fn DepartureTable.next_after(self, moment: Moment) -> Departure<T>? {
  spec later = @listing().filter(row => row.micros > moment.micros())

  claim if result is some(next) { later.size > 0 and next.shows(later[0]) } else { later.size == 0 }
  claim if result is some(next) { next.id.tag == @tag }

  // Nobody is sent to a train that has left, or kept waiting while another one leaves.
  claim if result is some(next) { next.time > moment }
  claim every row in @listing() {
    row.micros <= moment.micros() or (result is some(next) and next.time.micros() <= row.micros)
  }

  // It always answers, whatever the knots are.
  claim never panics
  claim terminates

  edge = @edge_before(@scale.tick_after(moment.micros()))
  found = @occupancy.next_taken(edge)
  proof {
    cells = @slots.cells()
    rows_are_in_slots(cells, @scale)
    slots_list_matches(cells, @scale, edge, cells.size, row => row.micros > moment.micros())
    listing_starts_at(cells, @scale, edge, found, cells.size)
  }

  @departure_in(try found)
}

// Scans the departures at exactly `time`.
pub inline fn DepartureTable.at(self, time: Moment) -> Scan<T> {
  claim identical(result.remaining(), @listing().filter(row => row.micros == time.micros()))
  claim result.tag() == @tag
  claim never panics
  claim terminates

  proof rows_are_in_slots(@slots.cells(), @scale)
  @scan(@scale.tick_from(time.micros()), @scale.tick_after(time.micros()))
}

// Scans the departures at or after `start` and before `end`. There are none unless `start < end`.
pub inline fn DepartureTable.between(self, start: Moment, end: Moment) -> Scan<T> {
  claim identical(
    result.remaining(),
    @listing().filter(row => start.micros() <= row.micros < end.micros()),
  )
  claim result.tag() == @tag
  claim never panics
  claim terminates

  proof rows_are_in_slots(@slots.cells(), @scale)
  @scan(@scale.tick_from(start.micros()), @scale.tick_from(end.micros()))
}

// Scans the departures at or after `start`.
pub fn DepartureTable.starting_at(self, start: Moment) -> Scan<T> {
  claim identical(result.remaining(), @listing().filter(row => row.micros >= start.micros()))
  claim result.tag() == @tag
  claim never panics
  claim terminates

  edge = @edge_before(@scale.tick_from(start.micros()))
  proof slots_list_matches(
    @slots.cells(),
    @scale,
    edge,
    @slots.size(),
    row => row.micros >= start.micros(),
  )
  @scan_slots(edge, @slots.size())
}

// Scans every departure.
pub fn DepartureTable.iter(self) -> Scan<T> {
  claim identical(result.remaining(), @listing())
  claim result.tag() == @tag
  claim never panics
  claim terminates

  @scan_slots(0, @slots.size())
}

// Goes through departures in time order, and through those with equal times in the order they were
// added. It only reads as far as it's asked to.
pub type Scan<T: Owned> { source: read DepartureTable<T>, taken: TakenSlots }
  claim @taken.follows(@source.occupancy)
    and @taken.start >= 0
    and @taken.end <= @source.slots.cells().size

pub Scan<T: Owned> is Iterator {
  inline fn next(edit self) -> Departure<T>? {
    spec before = (old self).remaining()

    claim if result is some(next) {
      before.size > 0 and next.shows(before[0]) and identical(@remaining(), before[1..])
    } else {
      before.size == 0 and @remaining().size == 0
    }

    claim @tag() == (old self).tag()
    claim if result is some(next) { next.id.tag == @tag() }
    claim never panics
    claim terminates

    spec start = min(@taken.start, @taken.end)
    found = @taken.next(@source.occupancy)
    proof listing_starts_at(@source.slots.cells(), @source.scale, start, found, @taken.end)
    @source.departure_in(try found)
  }
}

// Both ends are found first, so that the processor can see where the scan stops without waiting for
// its slots to arrive from memory.
inline fn DepartureTable.scan(self, start: Tick, until: Tick) -> Scan<T> {
  spec early = @scale.exact_time(start)
  spec late = @scale.exact_time(until)

  claim identical(result.remaining(), @listing().filter(row => early <= row.micros < late))

  (first, end) = (@edge_before(start), @edge_before(until))
  proof slots_list_matches(
    @slots.cells(),
    @scale,
    min(first, end),
    end,
    row => early <= row.micros < late,
  )
  @scan_slots(first, end)
}

inline fn DepartureTable.scan_slots(self, start: Size, end: Size) -> Scan<T> {
  proved require end <= @slots.cells().size
  claim identical(result.remaining(), listing_of(@slots.cells()[min(start, end)..end], @scale))

  @slots.prefetch(start, min(end, start + max_prefetch))
  Scan { source: self, taken: @occupancy.taken_in(start, end) }
}
