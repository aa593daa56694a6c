// Which changes to the slots leave the departures as they were.

part of slots

pub spec fn only_gaps_differ<K, S, T: Owned>(
  after: [Slot<K, S, T>],
  before: [Slot<K, S, T>],
) -> Bool {
  after.size == before.size and every i in 0..after.size {
    if before[i].is_taken() { identical(after[i], before[i]) } else { not after[i].is_taken() }
  }
}

pub proof fn gaps_hold_nothing<K, S, T: Owned>(after: [Slot<K, S, T>], before: [Slot<K, S, T>]) {
  require only_gaps_differ(after, before)
  claim identical(taken_of(after), taken_of(before))

  if after.size > 0 {
    last = after.size - 1
    gaps_hold_nothing(after[..last], before[..last])
  }
}

// A departure is the only one in a stretch of slots.
proof fn is_alone<K, S, T: Owned>(items: [Slot<K, S, T>], start: Int, at: Int, end: Int) {
  require 0 <= start <= at < end <= items.size
  require every i in start..end { items[i].is_taken() == (i == at) }
  claim identical(taken_of(items), taken_of(items[..start]) + [items[at]] + taken_of(items[end..]))

  filter_none(items[start..at], slot => slot.is_taken())
  filter_none(items[at + 1..end], slot => slot.is_taken())
}

// Swapping a departure with a gap changes no order, if there are only gaps between them.
proof fn slides_over_gaps<K: Ordered, S, T: Owned>(
  before: [Slot<K, S, T>],
  after: [Slot<K, S, T>],
  source: Int,
  target: Int,
  start: Int,
  end: Int,
) {
  spec low = min(source, target)
  spec high = max(source, target) + 1

  require 0 <= start <= low, high <= end <= before.size, in_order_around(before, start, end)
  require every i in low..high { before[i].is_taken() == (i == source) }
  require identical(
    after,
    before.with_item_at(source, before[target]).with_item_at(target, before[source]),
  )

  claim identical(taken_of(after), taken_of(before)) and in_order_around(after, start, end)

  is_alone(before, low, source, high)
  is_alone(after, low, target, high)
}

proof fn gaps_add_nothing(occupancy: Occupancy, start: Int, middle: Int, end: Int) {
  require start <= middle <= end, every slot in middle..end { not occupancy.has(slot) }
  claim occupancy.number_in(start, end) == occupancy.number_in(start, middle)
  claim occupancy.number_in(start, end + 1)
    == occupancy.number_in(start, middle) + Int(occupancy.has(end))
}

// What's proved of the list that's in use is true of the cells.
proof fn cells_follow_items<T: Owned>(slots: Slots<T>) {
  spec cells = slots.cells()

  claim if slots.is_narrow() {
    identical(taken_of(cells), taken_of(slots.narrow).map(slot => widened(slot, slots.base)))
  } else {
    identical(cells, slots.wide)
  }

  claim every i in 0..slots.narrow.size {
    cells[i].tick == slots.narrow[i].tick and cells[i].is_taken() == slots.narrow[i].is_taken()
  }

  widening_keeps_taken(slots.narrow, slots.base)
}

proof fn widening_keeps_taken<T: Owned>(items: [Slot<i32, ShortSerial, T>], base: SerialBase) {
  claim identical(
    taken_of(items.map(slot => widened(slot, base))),
    taken_of(items).map(slot => widened(slot, base)),
  )
}

pub proof fn edge_never_falls<T: Owned>(cells: [Cell<T>], earlier: Int, later: Int) {
  require earlier <= later
  claim edge_of(cells, earlier) <= edge_of(cells, later)
}

pub proof fn edge_splits<T: Owned>(cells: [Cell<T>], tick: Int) {
  require in_order(cells)
  claim splits_at(cells, edge_of(cells, tick), tick)

  if cells.size > 0 {
    last = cells.size - 1
    edge_splits(cells[..last], tick)
  }
}
