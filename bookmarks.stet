// Scans that go on from an id. An id has all that's needed to find its place in the table's order,
// so its train needn't be there any more.

part of departures

// A bookmark came from a table with a different tag.
pub data WrongTag { table_tag: Int, id_tag: Int }

// Scans the departures whose ids are greater than `bookmark`, whether or not it's been canceled.
pub fn DepartureTable.onward_from(self, bookmark: DepartureId) -> Scan<T> fails WrongTag {
  @check_tag(bookmark)
  edge = @edge_beside(bookmark, :after)
  @scan_slots(edge, @slots.size())
}

// Scans backward through the departures whose ids are less than `bookmark`, whether or not it's
// been canceled.
pub fn DepartureTable.back_from(self, bookmark: DepartureId) -> BackwardScan<T> fails WrongTag {
  @check_tag(bookmark)
  edge = @edge_beside(bookmark, :before)
  @scan_slots_backward(0, edge)
}

inline fn DepartureTable.check_tag(self, id: DepartureId) {
  if id.tag != @tag { fail WrongTag { table_tag: @tag, id_tag: id.tag } }
}

type Side = before | after

// Returns an edge that's just before or just after the place of `id`. Another table's id may lie
// between two ticks, and then no slots are at its time.
inline fn DepartureTable.edge_beside(self, id: DepartureId, side: Side) -> Int {
  var start = @edge_before(@scale.tick_from(id.micros))
  var end = @edge_before(@scale.tick_after(id.micros))
  while start < end {
    middle = (start + end) / 2
    match @occupancy.next_taken(middle) {
      some(slot) if slot < end and side.passes(@slots.serial(slot), id.serial) => start = slot + 1
      else => end = middle
    }
  }

  start
}

// Whether `serial` comes before the edge on this side of `bookmarked`.
inline fn Side.passes(self, serial: Int, bookmarked: Int) -> Bool {
  match self {
    :before => serial < bookmarked
    :after => serial <= bookmarked
  }
}
