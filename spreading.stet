// The loops that move a region's departures in a refit. They work in place, and only move a train
// by swapping two slots.

part of slots

// Departures at one time stay together, but there are gaps after this many.
const max_run = 32

// The state in the middle of a refit. The departures of first..end are packed in first..packed and
// aren't in the bitmap, and the gaps there may have any ticks. All else is as usual.
pub spec fn is_gathered<K: Ordered, S, T: Owned>(
  items: [Slot<K, S, T>],
  occupancy: Occupancy,
  first: Int,
  packed: Int,
  end: Int,
) -> Bool {
  is_packed(items, first, packed, end)
    and in_order_around(items, first, end)
    and marks_around(items, occupancy, first, end)
}

pub spec fn is_packed<K, S, T: Owned>(
  items: [Slot<K, S, T>],
  first: Int,
  packed: Int,
  end: Int,
) -> Bool {
  0 <= first <= packed <= end <= items.size
    and every i in first..end { items[i].is_taken() == (i < packed) }
}

pub spec fn in_order_around<K: Ordered, S, T: Owned>(
  items: [Slot<K, S, T>],
  start: Int,
  end: Int,
) -> Bool {
  every j in 0..items.size {
    every i in 0..j {
      if (items[i].is_taken() or not start <= i < end)
          and (items[j].is_taken() or not start <= j < end) {
        items[i].tick <= items[j].tick
      }
    }
  }
}

pub spec fn marks_around<K, S, T: Owned>(
  items: [Slot<K, S, T>],
  occupancy: Occupancy,
  start: Int,
  end: Int,
) -> Bool {
  every slot: Int {
    occupancy.has(slot)
      == (0 <= slot < items.size and items[slot].is_taken() and not start <= slot < end)
  }
}

pub spec fn same_outside<Item: Exact>(after: [Item], before: [Item], start: Int, end: Int) -> Bool {
  every i in 0..after.size {
    start <= i < end or (i < before.size and identical(after[i], before[i]))
  }
}

// Whether start..end is whole words of the bitmap, of which the array's last may be short.
pub spec fn is_whole_words(start: Int, end: Int, slot_count: Int) -> Bool {
  0 <= start <= end <= slot_count and start % 64 == 0 and (end % 64 == 0 or end == slot_count)
}

// Packs the departures in start..end at `start`, which has to be where a word of the bitmap starts.
// The region isn't usable again until it's spread.
pub fn Slots.gather(edit self, edit occupancy: Occupancy, start: Size, end: Size) {
  spec before = (old self).cells()

  proved require is_whole_words(start, end, before.size), is_gathered(before, occupancy, 0, 0, 0)
  claim @cells().size == before.size and identical(taken_of(@cells()), taken_of(before))
  claim is_gathered(@cells(), occupancy, start, start + (old occupancy).number_in(start, end), end)
  claim same_outside(@cells(), before, start, end)

  proof cells_follow_items(self)
  if @is_narrow() {
    gather_items(edit @narrow, edit occupancy, start, end)
  } else {
    gather_items(edit @wide, edit occupancy, start, end)
  }

  proof cells_follow_items(self)
}

simd fn gather_items<K: Ordered, S, T: Owned>(
  edit items: [Slot<K, S, T>],
  edit occupancy: Occupancy,
  start: Size,
  end: Size,
) {
  proved require is_whole_words(start, end, items.size), is_gathered(items, occupancy, 0, 0, 0)
  claim identical(taken_of(items), taken_of(old items))
    and same_outside(items, old items, start, end)
  claim is_gathered(items, occupancy, start, start + (old occupancy).number_in(start, end), end)

  var packed = start
  for word in start / 64..end.ceil_div(64) {
    spec base = word * 64

    invariant identical(taken_of(items), taken_of(old items))
    invariant is_gathered(items, occupancy, start, packed, min(base, end))
    invariant packed == start + (old occupancy).number_in(start, min(base, end))
    invariant every slot in base..end { occupancy.has(slot) == (old occupancy).has(slot) }

    var taken = occupancy.word(word)
    occupancy.set_word(word, 0)
    spec stop = min(base + 64, end)
    spec var seen = base
    while taken != 0 {
      invariant base <= seen <= stop and is_packed(items, start, packed, seen)
      invariant in_order_around(items, start, stop) and marks_around(items, occupancy, start, stop)
      invariant packed == start + (old occupancy).number_in(start, seen)
      invariant every slot in seen..stop { items[slot].is_taken() == (old occupancy).has(slot) }
      invariant every k in 0..64 {
        has_bit(taken, k) == (seen <= base + k < stop and (old occupancy).has(base + k))
      }

      slot = word * 64 + taken.trailing_zeros()
      proof lowest_bit_is_first(taken)

      proof gaps_add_nothing(old occupancy, start, seen, slot)
      spec before = items
      items.swap(packed, slot)
      proof slides_over_gaps(before, items, slot, packed, start, stop)
      packed += 1
      taken &= taken - 1
      spec seen = slot + 1
    }

    proof gaps_add_nothing(old occupancy, start, seen, stop)
  }
}

// Spreads the last `count` packed departures, which are at `source`, over start..end, with gaps
// between their times. The slots from `end` on have to be in place.
pub fn Slots.spread(
  edit self,
  edit occupancy: Occupancy,
  first: ProofOnly<Int>,
  source: Size,
  count: Size,
  start: Size,
  end: Size,
) {
  spec before = (old self).cells()

  proved require is_gathered(before, occupancy, first, source + count, end)
  proved require first <= source <= start <= end - count
  proved require start == end or is_whole_words(start, end, before.size)

  // The array's last slot needs a departure to take its tick from, unless there are none at all.
  proved require start == end or end < before.size or count > 0 or source == 0
  claim @cells().size == before.size and identical(taken_of(@cells()), taken_of(before))
  claim is_gathered(@cells(), occupancy, first, source, start)
  claim same_outside(@cells(), before, source, end)
  claim if count == 0 {
    every slot in start..end { not @cells()[slot].is_taken() }
  }

  // An empty part at the end of the array may start inside a word that still has packed departures.
  if start == end { return }
  if @is_narrow() {
    move_apart(edit @narrow, edit occupancy, first, source, count, start, end)
    time_gaps(edit @narrow, occupancy, first, start, end)
  } else {
    move_apart(edit @wide, edit occupancy, first, source, count, start, end)
    time_gaps(edit @wide, occupancy, first, start, end)
  }

  proof cells_follow_items(self)
}

// It starts with the last departure, so that each moves into a gap.
simd fn move_apart<K: Plain + Ordered, S, T: Owned>(
  edit items: [Slot<K, S, T>],
  edit occupancy: Occupancy,
  first: ProofOnly<Int>,
  source: Size,
  count: Size,
  start: Size,
  end: Size,
) {
  proved require is_gathered(items, occupancy, first, source + count, end)
  proved require first <= source <= start <= end - count, is_whole_words(start, end, items.size)
  claim identical(taken_of(items), taken_of(old items))
  claim is_packed(items, first, source, start) and in_order_around(items, first, end)
  claim marks_around(items, occupancy, first, start)
  claim same_outside(items, old items, source, end)
  claim if count > 0 { items[end - 1].is_taken() } else { identical(items, old items) }

  if count == 0 { return }

  // `even_gaps` is how many gaps would be before a departure if they were evenly spaced. It has as
  // many bits of fraction as will fit.
  var gaps = end - start - count
  point = 62 - gaps.bit_width()
  var even_gaps = gaps << point, later = items[source + count - 1].tick
  step = even_gaps / count
  var word = (end - 1) >> 6, taken = u64(0)
  for rank in reverse 0..count {
    // This is the slot that the last departure to be moved went to.
    spec placed = start + rank + gaps

    invariant gaps >= 0
      and placed <= end
      and even_gaps >= rank * step
      and word == min(placed, end - 1) / 64
    invariant if rank == count {
      placed == end and even_gaps >> point == gaps
    } else {
      placed < end and items[end - 1].is_taken()
    }

    // A departure only moves over gaps, so the list of them never changes.
    invariant identical(taken_of(items), taken_of(old items))
    invariant is_packed(items, first, source + rank, placed) and in_order_around(items, first, end)
    invariant marks_around(items, occupancy, first, min(word * 64 + 64, end))
    invariant every k in 0..64 {
      has_bit(taken, k) == (placed <= word * 64 + k < end and items[word * 64 + k].is_taken())
    }

    // Inside a run, the limit is out of reach. That saves a branch that would be hard to predict.
    tick = items[source + rank].tick
    is_in_run = (tick == later) & (rank % max_run != 0)
    prove (even_gaps >> point) | (Int(is_in_run) << 62) >= even_gaps >> point >= 0
    gaps = min(gaps, (even_gaps >> point) | (Int(is_in_run) << 62))
    slot = start + rank + gaps
    spec before = items
    items.swap(source + rank, slot)
    proof slides_over_gaps(before, items, source + rank, slot, first, end)
    if slot >> 6 != word {
      occupancy.set_word(word, taken)
      (word, taken) = (slot >> 6, 0)
    }

    taken |= bit(slot)
    later = tick
    even_gaps -= step
  }

  occupancy.set_word(word, taken)
}

// Gives each gap the tick of the slot after it, so an add finds a gap right after the others at its
// time. The array only ends in a gap here if that's its only slot.
simd fn time_gaps<K: Plain + Ordered, S, T: Owned>(
  edit items: [Slot<K, S, T>],
  occupancy: Occupancy,
  first: ProofOnly<Int>,
  start: Size,
  end: Size,
) {
  proved require 0 <= first <= start < end, is_whole_words(start, end, items.size)
  proved require in_order_around(items, first, min(end, items.size - 1)),
    marks_around(items, occupancy, first, start)
  claim only_gaps_differ(items, old items) and identical(taken_of(items), taken_of(old items))
  claim in_order_around(items, first, start) and same_outside(items, old items, start, end)

  last = min(end, items.size - 1)
  for word in reverse start / 64..last.ceil_div(64) {
    invariant same_outside(items, old items, start, end)
    invariant only_gaps_differ(items, old items)
      and in_order_around(items, first, min(word * 64, last))

    var gaps = ~occupancy.word(word) & (u64.max_value() >> max(word * 64 + 64 - last, 0))
    spec var timed = min(word * 64 + 64, last)
    while gaps != 0 {
      invariant same_outside(items, old items, start, end)
      invariant word * 64 <= timed <= min(word * 64 + 64, last)
      invariant only_gaps_differ(items, old items) and in_order_around(items, first, timed)
      invariant every k in 0..64 {
        has_bit(gaps, k) == (word * 64 + k < timed and not occupancy.has(word * 64 + k))
      }

      gap = word * 64 + gaps.bit_width() - 1
      proof highest_bit_is_last(gaps)

      items[gap].tick = items[gap + 1].tick
      gaps ^= bit(gap)
      spec timed = gap
    }
  }
}
