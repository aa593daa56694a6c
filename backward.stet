// The queries that look toward earlier times.

part of departures

// Returns the last departure that's strictly earlier than `moment`. Of several at that time, it's
// the one that was added last.
pub inline fn DepartureTable.last_before(self, moment: Moment) -> Departure<T>? {
  edge = @edge_before(@scale.tick_from(moment.micros()))
  @departure_in(try @occupancy.previous_taken(edge))
}

// Scans backward through the departures at exactly `time`.
pub inline fn DepartureTable.backward_at(self, time: Moment) -> BackwardScan<T> {
  @scan_backward(@scale.tick_from(time.micros()), @scale.tick_after(time.micros()))
}

// Scans backward through the departures at or after `start` and before `end`. There are none unless
// `start < end`.
pub inline fn DepartureTable.backward_between(self, start: Moment, end: Moment) -> BackwardScan<T> {
  @scan_backward(@scale.tick_from(start.micros()), @scale.tick_from(end.micros()))
}

// Scans backward through the departures that are strictly earlier than `moment`.
pub fn DepartureTable.backward_before(self, moment: Moment) -> BackwardScan<T> {
  edge = @edge_before(@scale.tick_from(moment.micros()))
  @scan_slots_backward(0, edge)
}

// Scans backward through every departure.
pub fn DepartureTable.backward(self) -> BackwardScan<T> { @scan_slots_backward(0, @slots.size()) }

// Goes through departures in the reverse of a Scan's order, so of those with equal times, the last
// to be added comes first. It only reads as far as it's asked to.
pub type BackwardScan<T: Owned> { source: read DepartureTable<T>, taken: TakenSlotsBackward }

pub BackwardScan<T: Owned> is Iterator {
  inline fn next(edit self) -> Departure<T>? {
    found = @taken.next(@source.occupancy)
    @source.departure_in(try found)
  }
}

inline fn DepartureTable.scan_backward(self, start: Tick, until: Tick) -> BackwardScan<T> {
  (first, end) = (@edge_before(start), @edge_before(until))
  @scan_slots_backward(first, end)
}

inline fn DepartureTable.scan_slots_backward(self, start: Size, end: Size) -> BackwardScan<T> {
  @slots.prefetch_backward(max(start, end - max_prefetch), end)
  BackwardScan { source: self, taken: @occupancy.taken_backward_in(start, end) }
}
