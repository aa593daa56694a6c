// The loops that move a region's departures in a refit. They work in place, and only move a train
// by swapping two slots.

part of slots

// Departures at one time stay together, but there are gaps after this many.
const max_run = 32

// Gaps that are kept for the times from `early` to `late`, and shared evenly over that time. So a
// departure that has a long wait before it gets many of them, and one in a rush hour gets few.
pub data Reserve { early: Tick, late: Tick, gaps: Size }

pub const no_reserve = Reserve { early: -end_of_time, late: -end_of_time, gaps: 0 }

// `tick_fraction` is the part of its time that one tick is, as a fraction of 64 bits.
inline fn Reserve.gaps_before(self, tick: Tick, tick_fraction: u64) -> Size {
  Size((u64(max(tick - @early, 0)) * tick_fraction).mul_high(u64(@gaps)))
}

// The state in the middle of a refit. The departures of first..end are packed in first..packed and
// aren't in the bitmap, and the gaps there may have any ticks. All else is as usual.
pub spec fn is_gathered<K: Ordered, S, T: Owned>(
  items: [Slot<K, S, T>],
  occupancy: Occupancy,
  first: Int,
  packed: Int,
  end: Int,
) -> Bool {
  is_packed(items, first, packed, end)
    and in_order_around(items, first, end)
    and marks_around(items, occupancy, first, end)
}

pub spec fn is_packed<K, S, T: Owned>(
  items: [Slot<K, S, T>],
  first: Int,
  packed: Int,
  end: Int,
) -> Bool {
  0 <= first <= packed <= end <= items.size
    and every i in first..end { items[i].is_taken() == (i < packed) }
}

pub spec fn in_order_around<K: Ordered, S, T: Owned>(
  items: [Slot<K, S, T>],
  start: Int,
  end: Int,
) -> Bool {
  every j in 0..items.size {
    every i in 0..j {
      if (items[i].is_taken() or not start <= i < end)
          and (items[j].is_taken() or not start <= j < end) {
        items[i].tick <= items[j].tick
      }
    }
  }
}

pub spec fn marks_around<K, S, T: Owned>(
  items: [Slot<K, S, T>],
  occupancy: Occupancy,
  start: Int,
  end: Int,
) -> Bool {
  every slot: Int {
    occupancy.has(slot)
      == (0 <= slot < items.size and items[slot].is_taken() and not start <= slot < end)
  }
}

pub spec fn same_outside<Item: Exact>(after: [Item], before: [Item], start: Int, end: Int) -> Bool {
  every i in 0..after.size {
    start <= i < end or (i < before.size and identical(after[i], before[i]))
  }
}

// Whether start..end is whole words of the bitmap, of which the array's last may be short.
pub spec fn is_whole_words(start: Int, end: Int, slot_count: Int) -> Bool {
  0 <= start <= end <= slot_count and start % 64 == 0 and (end % 64 == 0 or end == slot_count)
}

// Packs the departures in start..end at `start`, which has to be where a word of the bitmap starts.
// The region isn't usable again until it's spread.
pub fn Slots.gather(edit self, edit occupancy: Occupancy, start: Size, end: Size) {
  spec before = (old self).cells()

  proved require is_whole_words(start, end, before.size), is_gathered(before, occupancy, 0, 0, 0)
  claim @cells().size == before.size and identical(taken_of(@cells()), taken_of(before))
  claim is_gathered(@cells(), occupancy, start, start + (old occupancy).number_in(start, end), end)
  claim same_outside(@cells(), before, start, end)

  proof cells_follow_items(self)
  if @is_narrow() {
    gather_items(edit @narrow, edit occupancy, start, end)
  } else {
    gather_items(edit @wide, edit occupancy, start, end)
  }

  proof cells_follow_items(self)
}

simd fn gather_items<K: Ordered, S, T: Owned>(
  edit items: [Slot<K, S, T>],
  edit occupancy: Occupancy,
  start: Size,
  end: Size,
) {
  proved require is_whole_words(start, end, items.size), is_gathered(items, occupancy, 0, 0, 0)
  claim identical(taken_of(items), taken_of(old items))
    and same_outside(items, old items, start, end)
  claim is_gathered(items, occupancy, start, start + (old occupancy).number_in(start, end), end)

  var packed = start
  for word in start / 64..end.ceil_div(64) {
    spec base = word * 64

    invariant identical(taken_of(items), taken_of(old items))
    invariant is_gathered(items, occupancy, start, packed, min(base, end))
    invariant packed == start + (old occupancy).number_in(start, min(base, end))
    invariant every slot in base..end { occupancy.has(slot) == (old occupancy).has(slot) }

    var taken = occupancy.word(word)
    occupancy.set_word(word, 0)
    spec stop = min(base + 64, end)
    spec var seen = base
    while taken != 0 {
      invariant base <= seen <= stop and is_packed(items, start, packed, seen)
      invariant in_order_around(items, start, stop) and marks_around(items, occupancy, start, stop)
      invariant packed == start + (old occupancy).number_in(start, seen)
      invariant every slot in seen..stop { items[slot].is_taken() == (old occupancy).has(slot) }
      invariant every k in 0..64 {
        has_bit(taken, k) == (seen <= base + k < stop and (old occupancy).has(base + k))
      }

      slot = word * 64 + taken.trailing_zeros()
      proof lowest_bit_is_first(taken)

      proof gaps_add_nothing(old occupancy, start, seen, slot)
      spec before = items
      items.swap(packed, slot)
      proof slides_over_gaps(before, items, slot, packed, start, stop)
      packed += 1
      taken &= taken - 1
      spec seen = slot + 1
    }

    proof gaps_add_nothing(old occupancy, start, seen, stop)
  }
}

// Spreads the `count` departures that are packed at `start` over start..end, with gaps between
// their times. The gaps that aren't in the reserve are shared evenly among the departures.
pub fn Slots.spread(
  edit self,
  edit occupancy: Occupancy,
  start: Size,
  count: Size,
  end: Size,
  reserve: Reserve,
) {
  spec before = (old self).cells()

  require reserve.gaps <= end - start - count
  proved require is_gathered(before, occupancy, start, start + count, end)
  proved require start < end, is_whole_words(start, end, before.size)

  // The array's last slot needs a departure to take its tick from, unless there are none at all.
  proved require end < before.size or count > 0 or start == 0
  claim @cells().size == before.size and identical(taken_of(@cells()), taken_of(before))
  claim is_gathered(@cells(), occupancy, start, start, start)
  claim same_outside(@cells(), before, start, end)

  if @is_narrow() {
    move_apart(edit @narrow, edit occupancy, start, count, end, reserve, tick => tick)
    time_gaps(edit @narrow, occupancy, start, end)
  } else {
    move_apart(edit @wide, edit occupancy, start, count, end, reserve, tick => tick)
    time_gaps(edit @wide, occupancy, start, end)
  }

  proof cells_follow_items(self)
}

// It starts with the last departure, so that each moves into a gap.
simd fn move_apart<K: Plain + Ordered, S, T: Owned>(
  edit items: [Slot<K, S, T>],
  edit occupancy: Occupancy,
  start: Size,
  count: Size,
  end: Size,
  reserve: Reserve,
  as_tick: pure fn(K) -> Tick,
) {
  proved require is_gathered(items, occupancy, start, start + count, end)
  proved require reserve.gaps <= end - start - count, is_whole_words(start, end, items.size)
  claim identical(taken_of(items), taken_of(old items))
  claim in_order_around(items, start, end) and marks_around(items, occupancy, start, start)
  claim same_outside(items, old items, start, end)
  claim if count == 0 { identical(items, old items) }
  claim if count > 0 and end == items.size { items[end - 1].is_taken() }

  if count == 0 { return }

  // `reserved` is how many of the reserve's gaps would be before a departure, and `even_gaps` how
  // many of the others. That has as many bits of fraction as will fit.
  var gaps = end - start - count, reserved = reserve.gaps
  point = 62 - gaps.bit_width()
  var even_gaps = (gaps - reserved) << point
  step = even_gaps / count
  tick_fraction = u64.max_value() / u64(max(reserve.late - reserve.early, 1))

  // Only departures before `late` have fewer reserved gaps before them than the one after. No gaps
  // may go after the array's last.
  var late = reserve.late, later = Tick(end_of_time)
  if end == items.size { late = min(late, as_tick(items[start + count - 1].tick)) }
  var word = (end - 1) >> 6, taken = u64(0)
  for source in reverse start..start + count {
    spec rank = source - start

    // This is the slot that the last departure to be moved went to.
    spec placed = start + rank + gaps

    invariant gaps >= 0
      and placed <= end
      and even_gaps >= rank * step
      and word == min(placed, end - 1) / 64
    invariant if rank == count {
      placed == end
        and (even_gaps >> point) + reserved == gaps
        and (end < items.size or late <= as_tick(items[start + count - 1].tick))
    } else {
      placed < end and (end < items.size or items[end - 1].is_taken())
    }

    // A departure only moves over gaps, so the list of them never changes.
    invariant identical(taken_of(items), taken_of(old items))
    invariant is_packed(items, start, start + rank, placed) and in_order_around(items, start, end)
    invariant marks_around(items, occupancy, start, min(word * 64 + 64, end))
    invariant every k in 0..64 {
      has_bit(taken, k) == (placed <= word * 64 + k < end and items[word * 64 + k].is_taken())
    }

    tick = as_tick(items[source].tick)
    if tick < late {
      reserved = reserve.gaps_before(tick, tick_fraction)
      if reserved == 0 { late = -end_of_time }
    }

    // Inside a run, the limit is out of reach. That saves a branch that would be hard to predict.
    is_in_run = (tick == later) & (source % max_run != 0)
    limit = (even_gaps >> point) + reserved
    prove limit | (Int(is_in_run) << 62) >= limit >= 0
    gaps = min(gaps, limit | (Int(is_in_run) << 62))
    slot = source + gaps
    spec before = items
    items.swap(source, slot)
    proof slides_over_gaps(before, items, source, slot, start, end)
    if slot >> 6 != word {
      occupancy.set_word(word, taken)
      (word, taken) = (slot >> 6, 0)
    }

    taken |= bit(slot)
    later = tick
    even_gaps -= step
  }

  occupancy.set_word(word, taken)
}

// Gives each gap the tick of the slot after it, so an add finds a gap right after the others at its
// time. The array only ends in a gap here if that's its only slot.
simd fn time_gaps<K: Plain + Ordered, S, T: Owned>(
  edit items: [Slot<K, S, T>],
  occupancy: Occupancy,
  start: Size,
  end: Size,
) {
  proved require start < end, is_whole_words(start, end, items.size)
  proved require in_order_around(items, start, min(end, items.size - 1)),
    marks_around(items, occupancy, start, start)
  claim only_gaps_differ(items, old items) and identical(taken_of(items), taken_of(old items))
  claim in_order_around(items, start, start) and same_outside(items, old items, start, end)

  last = min(end, items.size - 1)
  for word in reverse start / 64..last.ceil_div(64) {
    invariant only_gaps_differ(items, old items)
      and in_order_around(items, start, min(word * 64, last))

    var gaps = ~occupancy.word(word) & (u64.max_value() >> max(word * 64 + 64 - last, 0))
    spec var timed = min(word * 64 + 64, last)
    while gaps != 0 {
      invariant same_outside(items, old items, start, end)
      invariant word * 64 <= timed <= min(word * 64 + 64, last)
      invariant only_gaps_differ(items, old items) and in_order_around(items, start, timed)
      invariant every k in 0..64 {
        has_bit(gaps, k) == (word * 64 + k < timed and not occupancy.has(word * 64 + k))
      }

      gap = word * 64 + gaps.bit_width() - 1
      proof highest_bit_is_last(gaps)

      items[gap].tick = items[gap + 1].tick
      gaps ^= bit(gap)
      spec timed = gap
    }
  }
}
