// The queries that look toward earlier times.

part of departures

// Returns the last departure that's strictly earlier than `moment`. Of several at that time, it's
// the one that was added last.
pub inline fn DepartureTable.last_before(self, moment: Moment) -> Departure<T>? {
  spec earlier = @listing().filter(row => row.micros < moment.micros())

  claim if result is some(last) {
    earlier.size > 0 and last.shows(earlier[earlier.size - 1])
  } else {
    earlier.size == 0
  }

  claim if result is some(last) { last.id.tag == @tag }

  // Nobody is sent to a train that's too late for them, or made to leave earlier than they need to.
  claim if result is some(last) { last.time < moment }
  claim every row in @listing() {
    row.micros >= moment.micros() or (result is some(last) and row.micros <= last.time.micros())
  }

  claim never panics
  claim terminates

  edge = @edge_before(@scale.tick_from(moment.micros()))
  found = @occupancy.previous_taken(edge)
  proof {
    cells = @slots.cells()
    rows_are_in_slots(cells, @scale)
    slots_list_matches(cells, @scale, 0, edge, row => row.micros < moment.micros())
    listing_ends_at(cells, @scale, 0, found, edge)
  }

  @departure_in(try found)
}

// Scans backward through the departures at exactly `time`.
pub inline fn DepartureTable.backward_at(self, time: Moment) -> BackwardScan<T> {
  claim identical(
    result.remaining(),
    @listing().filter(row => row.micros == time.micros()).reversed(),
  )
  claim result.tag() == @tag
  claim never panics
  claim terminates

  proof rows_are_in_slots(@slots.cells(), @scale)
  @scan_backward(@scale.tick_from(time.micros()), @scale.tick_after(time.micros()))
}

// Scans backward through the departures at or after `start` and before `end`. There are none unless
// `start < end`.
pub inline fn DepartureTable.backward_between(self, start: Moment, end: Moment) -> BackwardScan<T> {
  claim identical(
    result.remaining(),
    @listing().filter(row => start.micros() <= row.micros < end.micros()).reversed(),
  )
  claim result.tag() == @tag
  claim never panics
  claim terminates

  proof rows_are_in_slots(@slots.cells(), @scale)
  @scan_backward(@scale.tick_from(start.micros()), @scale.tick_from(end.micros()))
}

// Scans backward through the departures that are strictly earlier than `moment`.
pub fn DepartureTable.backward_before(self, moment: Moment) -> BackwardScan<T> {
  claim identical(
    result.remaining(),
    @listing().filter(row => row.micros < moment.micros()).reversed(),
  )
  claim result.tag() == @tag
  claim never panics
  claim terminates

  edge = @edge_before(@scale.tick_from(moment.micros()))
  proof slots_list_matches(@slots.cells(), @scale, 0, edge, row => row.micros < moment.micros())
  @scan_slots_backward(0, edge)
}

// Scans backward through every departure.
pub fn DepartureTable.backward(self) -> BackwardScan<T> {
  claim identical(result.remaining(), @listing().reversed())
  claim result.tag() == @tag
  claim never panics
  claim terminates

  @scan_slots_backward(0, @slots.size())
}

// Goes through departures in the reverse of a Scan's order, so of those with equal times, the last
// to be added comes first. It only reads as far as it's asked to.
pub type BackwardScan<T: Owned> { source: read DepartureTable<T>, taken: TakenSlotsBackward }
  claim @taken.follows(@source.occupancy) and 0 <= @taken.end <= @source.slots.cells().size

pub BackwardScan<T: Owned> is Iterator {
  inline fn next(edit self) -> Departure<T>? {
    spec before = (old self).remaining()

    claim if result is some(next) {
      before.size > 0 and next.shows(before[0]) and identical(@remaining(), before[1..])
    } else {
      before.size == 0 and @remaining().size == 0
    }

    claim @tag() == (old self).tag()
    claim if result is some(next) { next.id.tag == @tag() }
    claim never panics
    claim terminates

    spec end = @taken.end
    found = @taken.next(@source.occupancy)
    proof listing_ends_at(@source.slots.cells(), @source.scale, min(@taken.start, end), found, end)
    @source.departure_in(try found)
  }
}

inline fn DepartureTable.scan_backward(self, start: Tick, until: Tick) -> BackwardScan<T> {
  spec early = @scale.exact_time(start)
  spec late = @scale.exact_time(until)

  claim identical(
    result.remaining(),
    @listing().filter(row => early <= row.micros < late).reversed(),
  )

  (first, end) = (@edge_before(start), @edge_before(until))
  proof slots_list_matches(
    @slots.cells(),
    @scale,
    min(first, end),
    end,
    row => early <= row.micros < late,
  )
  @scan_slots_backward(first, end)
}

inline fn DepartureTable.scan_slots_backward(self, start: Size, end: Size) -> BackwardScan<T> {
  proved require end <= @slots.cells().size
  claim identical(
    result.remaining(),
    listing_of(@slots.cells()[min(start, end)..end], @scale).reversed(),
  )

  @slots.prefetch_backward(max(start, end - max_prefetch), end)
  BackwardScan { source: self, taken: @occupancy.taken_backward_in(start, end) }
}
