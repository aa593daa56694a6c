// Scans that go on from an id. An id has all that's needed to find its place in the table's order,
// so its train needn't be there any more.

part of departures

// A bookmark came from a table with a different tag.
pub data WrongTag { table_tag: Int, id_tag: Int }

// Scans the departures whose ids are greater than `bookmark`, whether or not it's been canceled.
pub fn DepartureTable.onward_from(self, bookmark: DepartureId) -> Scan<T> fails WrongTag {
  claim fails == (bookmark.tag != @tag)
  claim if succeeds {
    identical(result.remaining(), @listing().filter(row => bookmark.is_before(row)))
  }

  claim if succeeds { result.tag() == @tag }
  claim never panics
  claim terminates

  @check_tag(bookmark)
  edge = @edge_beside(bookmark, :after)
  proof slots_list_matches(
    @slots.cells(),
    @scale,
    edge,
    @slots.size(),
    row => bookmark.is_before(row),
  )
  @scan_slots(edge, @slots.size())
}

// Scans backward through the departures whose ids are less than `bookmark`, whether or not it's
// been canceled.
pub fn DepartureTable.back_from(self, bookmark: DepartureId) -> BackwardScan<T> fails WrongTag {
  claim fails == (bookmark.tag != @tag)
  claim if succeeds {
    identical(result.remaining(), @listing().filter(row => bookmark.is_after(row)).reversed())
  }

  claim if succeeds { result.tag() == @tag }
  claim never panics
  claim terminates

  @check_tag(bookmark)
  edge = @edge_beside(bookmark, :before)
  proof slots_list_matches(@slots.cells(), @scale, 0, edge, row => bookmark.is_after(row))
  @scan_slots_backward(0, edge)
}

inline fn DepartureTable.check_tag(self, id: DepartureId) {
  if id.tag != @tag { fail WrongTag { table_tag: @tag, id_tag: id.tag } }
}
