// The queries that look toward earlier times.

part of departures

// Returns the last departure that's strictly earlier than `moment`. Of several at that time, it's
// the one that was added last.
pub inline fn DepartureTable.last_before(self, moment: Moment) -> Departure<T>? {
  edge = @edge_before(@scale.tick_from(moment.micros()))
  @departure_in(try @occupancy.previous_taken(edge))
}
