// The array that holds the departures, in time order among gaps.
//
// Its slots start narrow, with 7 bytes for a tick and a serial number. They're all widened the
// first time that a number doesn't fit.

part spreading, proofs/slots

import ./occupancy { Occupancy, bit, highest_bit_is_last, lowest_bit_is_first }
import ./scale { Scale, Tick, end_of_time, moment_at }
import ./search { boundary_near }

// A gap has a tick too, which is somewhere from the tick before it to the tick after it, so that a
// search needn't tell the two kinds apart.
pub data Slot<K, S, T: Owned> { tick: K, content: Content<S, T> }

// A serial number tells apart the departures at one time, and rises in the order they were added.
pub type Content<S, T: Owned> = gap | taken(S, T)

// How far a serial number is above a base. With the case of its Content, this fills four bytes.
type ShortSerial = [u8; 3]

// Any ShortSerial can be added to this.
pub type SerialBase = Int where 0 <= it <= Int.max_value() - (1 << 24)

inline fn shortened(serial: Int, base: SerialBase) -> ShortSerial {
  claim lengthened(result, base) == serial

  above = serial - base
  [u8.wrap(above), u8.wrap(above >> 8), u8(above >> 16)]
}

inline fn lengthened(serial: ShortSerial, base: SerialBase) -> Int {
  base + (Int(serial[0]) | (Int(serial[1]) << 8) | (Int(serial[2]) << 16))
}

// One of the two lists is empty, and the other never is. So the test that an index is in range also
// picks the list. `room` is the most slots that have been seen since memory was last given back.
pub type Slots<T: Owned> {
  narrow: List<Slot<i32, ShortSerial, T>>,
  wide: List<Slot<Tick, Int, T>> = [],
  room: Int = 0,
  base: SerialBase,
}
  claim @narrow.is_empty() != @wide.is_empty()

// A cell is a slot as the claims see it, which is as it would be if it were wide.
pub type Cell<T: Owned> = Slot<Tick, Int, T>

pub spec fn Slots.cells(self) -> [Cell<T>] {
  opaque

  claim result.size == @narrow.size + @wide.size
  claim every i in 0..result.size {
    if i < @narrow.size {
      result[i].tick == @narrow[i].tick
        and result[i].is_taken() == @narrow[i].is_taken()
        and serial_of(result[i])
          == if @narrow[i].content is :taken(serial, _) { lengthened(serial, @base) } else { 0 }
    } else {
      identical(result[i], @wide[i - @narrow.size])
    }
  }

  @narrow.map(slot => widened(slot, @base)) + @wide
}

spec fn widened<T: Owned>(slot: Slot<i32, ShortSerial, T>, base: SerialBase) -> Cell<T> {
  match slot.content {
    :gap => Slot { tick: slot.tick, content: :gap }
    :taken(serial, train) => Slot {
      tick: slot.tick,
      content: :taken(lengthened(serial, base), train),
    }
  }
}

pub spec fn Slot.is_taken(self) -> Bool { @content is not :gap }

pub spec fn Slot.emptied(self) -> Slot<K, S, T> { Slot { tick: @tick, content: :gap } }

// The departures, in the order of their slots.
pub spec fn taken_of<K, S, T: Owned>(items: [Slot<K, S, T>]) -> [Slot<K, S, T>] {
  opaque
  items.filter(slot => slot.is_taken())
}

pub spec fn serial_of<T: Owned>(cell: Cell<T>) -> Int {
  if cell.content is :taken(serial, _) { serial } else { 0 }
}

pub spec fn in_order<T: Owned>(cells: [Cell<T>]) -> Bool {
  every j in 0..cells.size {
    every i in 0..j { cells[i].tick <= cells[j].tick }
  }
}

// Whether the slots before `edge` are exactly those that are earlier than `tick`.
pub spec fn splits_at<T: Owned>(cells: [Cell<T>], edge: Int, tick: Int) -> Bool {
  0 <= edge <= cells.size and every i in 0..cells.size { (i < edge) == (cells[i].tick < tick) }
}

// How many slots are earlier than `tick`.
pub spec fn edge_of<T: Owned>(cells: [Cell<T>], tick: Int) -> Int {
  opaque

  claim 0 <= result <= cells.size

  cells.count(cell => cell.tick < tick)
}

// No serial number may be under `base`. Narrow slots have room for the 16 million from there on.
pub fn Slots.new(base: SerialBase = 0) -> Slots<T> {
  claim result.cells().size == 1 and not result.cells()[0].is_taken()

  Slots { narrow: [Slot { tick: i32.min_value(), content: :gap }], base }
}

pub inline fn Slots.size(self) -> Int {
  claim result == @cells().size and result >= 1

  @narrow.size + @wide.size
}

pub inline fn Slots.is_narrow(self) -> Bool { @wide.is_empty() }

pub inline fn Slots.tick(self, slot: Int) -> Tick {
  claim 0 <= slot < @cells().size and result == @cells()[slot].tick

  if @narrow.get(slot) is some(item) { item.tick } else { @wide[slot].tick }
}

pub inline fn Slots.is_taken(self, slot: Int) -> Bool {
  if @narrow.get(slot) is some(item) { return item.content is not :gap }
  @wide[slot].content is not :gap
}

pub inline fn Slots.serial(self, slot: Int) -> Int {
  claim 0 <= slot < @cells().size
    and @cells()[slot].content is :taken(serial, _)
    and result == serial

  if @narrow.get(slot) is some(item) {
    lengthened(item.serial(), @base)
  } else {
    @wide[slot].serial()
  }
}

pub data Entry<T: Owned> { time: Moment, serial: Int, train: read T }

pub inline fn Slots.entry(self, slot: Int, scale: Scale) -> Entry<T> {
  from self
  claim 0 <= slot < @cells().size and result.time.micros() == scale.exact_time(@cells()[slot].tick)
  claim @cells()[slot].content is :taken(serial, train)
    and result.serial == serial
    and identical(result.train, train)

  if @narrow.get(slot) is some(item) {
    :taken(serial, train) = item.content else panic("a gap has no entry")
    return Entry {
      time: moment_at(scale.time_of(item.tick)),
      serial: lengthened(serial, @base),
      train,
    }
  }

  :taken(serial, train) = @wide[slot].content else panic("a gap has no entry")
  Entry { time: moment_at(scale.time_of(@wide[slot].tick)), serial, train }
}

pub inline fn Slots.train(self, slot: Int) -> edit T {
  if 0 <= slot < @narrow.size { @narrow[slot].train() } else { @wide[slot].train() }
}

// Leaves a gap at the train's tick.
pub inline fn Slots.take_train(edit self, slot: Int) -> T {
  spec before = (old self).cells()

  claim 0 <= slot < before.size
    and before[slot].content is :taken(_, train)
    and identical(result, train)
  claim identical(@cells(), before.with_item_at(slot, before[slot].emptied()))

  if @is_narrow() { @narrow[slot].take_train() } else { @wide[slot].take_train() }
}

// Asks for the slots in start..end, with a step that misses no cache line if trains are small.
pub inline fn Slots.prefetch(self, start: Int, end: Int) {
  if @is_narrow() {
    for slot in start..end + 4 by 5 { @narrow.prefetch(slot) }
  } else {
    for slot in start..end by 2 { @wide.prefetch(slot) }
  }
}

// Asks for the same slots, with the last ones first.
pub inline fn Slots.prefetch_backward(self, start: Int, end: Int) {
  if @is_narrow() {
    for back in 0..end - start + 4 by 5 { @narrow.prefetch(end - 1 - back) }
  } else {
    for back in 0..end - start by 2 { @wide.prefetch(end - 1 - back) }
  }
}

// Asks for the slots that an add at `edge` is likely to shift.
pub inline fn Slots.prefetch_around(self, edge: Int) {
  if @is_narrow() {
    for distance in [-5, 0, 5] { @narrow.prefetch(edge + distance) }
  } else {
    for distance in [-2, 0, 2, 4] { @wide.prefetch(edge + distance) }
  }
}

// Returns how many slots are earlier than `tick`. The guess only affects how long that takes.
pub inline fn Slots.edge_near(self, guess: Int, tick: Tick) -> Int {
  claim 0 <= result <= @cells().size
  claim if in_order(@cells()) { splits_at(@cells(), result, tick) }

  start = min(guess, @size() - 1)
  if @is_narrow() {
    return boundary_near(@narrow, start, slot => slot.tick < tick)
  }

  boundary_near(@wide, start, slot => slot.tick < tick)
}

// Returns true if `edge` is how many slots are earlier than `tick`, and isn't at either end.
pub inline fn Slots.is_edge(self, edge: Int, tick: Tick) -> Bool {
  claim if result and in_order(@cells()) { splits_at(@cells(), edge, tick) }

  if 1 <= edge < @narrow.size { return @narrow[edge - 1].tick < tick <= @narrow[edge].tick }
  1 <= edge < @wide.size and @wide[edge - 1].tick < tick <= @wide[edge].tick
}

// Returns the first slot from `start` on that's at `tick` or later, or the number of slots.
pub inline fn Slots.edge_from(self, start: Int, tick: Int) -> Int {
  claim if in_order(@cells()) and 0 <= start <= edge_of(@cells(), tick) {
    result == edge_of(@cells(), tick)
  }

  proof if in_order(@cells()) { edge_splits(@cells(), tick) }
  var edge = start
  while edge < @narrow.size and @narrow[edge].tick < tick {
    invariant edge == start or (0 < edge <= @cells().size and @cells()[edge - 1].tick < tick)

    edge += 1
  }

  while edge < @wide.size and @wide[edge].tick < tick { edge += 1 }

  edge
}

// Cuts time into intervals of `1 << shift` ticks from `origin`, and notes the slot where each ends,
// unless it's empty. It goes from slot `start`, and returns where the last interval ends.
pub fn Slots.note_interval_ends(
  self,
  start: Int,
  origin: Int,
  shift: Int,
  edit ends: [Int],
) -> Int {
  spec cells = @cells()

  require 0 <= shift < 64
  require 0 <= start
  claim has_interval_ends(cells, start, result, origin, shift, ends, old ends)
  claim result >= cells.size or not 0 <= (cells[result].tick - origin) >> shift < ends.size

  var edge = start
  while edge < @narrow.size {
    edit end = ends.get((@narrow[edge].tick - origin) >> shift) else break
    edge += 1
    end = edge
  }

  while edge < @wide.size {
    edit end = ends.get((@wide[edge].tick - origin) >> shift) else break
    edge += 1
    end = edge
  }

  edge
}

// Whether `ends` is as it was, but for the end of each interval that has a slot in start..end.
pub spec fn has_interval_ends<T: Owned>(
  cells: [Cell<T>],
  start: Int,
  end: Int,
  origin: Int,
  shift: Int,
  ends: [Int],
  before: [Int],
) -> Bool {
  0 <= start <= end <= max(start, cells.size)
    and 0 <= shift
    and ends.size == before.size
    and (every slot in start..end {
      ends.get((cells[slot].tick - origin) >> shift) is some(noted) and noted > slot
    })
    and every interval in 0..ends.size {
      ends[interval] == before[interval]
        or (start < ends[interval] <= end
          and (cells[ends[interval] - 1].tick - origin) >> shift == interval)
    }
}

// Call this before `push` or `insert`.
pub inline fn Slots.widen_for(edit self, tick: Tick, serial: Int) {
  claim identical(@cells(), (old self).cells())

  if (i32.of(tick) is none or serial - @base >= 1 << 24) and @is_narrow() { @widen() }
}

fn Slots.widen(edit self) {
  proved require @is_narrow()
  claim identical(@cells(), (old self).cells()) and not @is_narrow()

  spec before = @narrow
  @wide.reserve_exact(@narrow.size)
  for done, slot in take @narrow.take() {
    invariant @narrow.is_empty()
      and identical(@wide, before[..done].map(item => widened(item, @base)))

    content: Content<Int, T> = match take slot.content {
      :gap => :gap
      :taken(serial, train) => :taken(lengthened(serial, @base), train)
    }

    @wide.push(Slot { tick: slot.tick, content })
  }
}

pub inline fn Slots.push(edit self, tick: Tick, serial: Int, take train: T) {
  claim identical(@cells(), (old self).cells() + [Slot { tick, content: :taken(serial, train) }])

  if @is_narrow() {
    @narrow.push(Slot { tick: i32(tick), content: :taken(shortened(serial, @base), train) })
  } else {
    @wide.push(Slot { tick, content: :taken(serial, train) })
  }
}

// Puts a departure at `edge`, by moving those between there and `gap` one slot toward the gap.
pub inline fn Slots.insert(edit self, edge: Int, gap: Int, tick: Tick, serial: Int, take train: T) {
  claim is_shifted(@cells(), (old self).cells(), edge, gap, Slot {
    tick,
    content: :taken(serial, train),
  })

  if @is_narrow() {
    shift(edit @narrow, edge, gap, Slot {
      tick: i32(tick),
      content: :taken(shortened(serial, @base), train),
    })
  } else {
    shift(edit @wide, edge, gap, Slot { tick, content: :taken(serial, train) })
  }
}

inline fn shift<Item>(edit items: [Item], edge: Int, gap: Int, take new: Item) {
  claim is_shifted(items, old items, edge, gap, new)

  var carried = new
  if gap >= edge {
    for edit item in items[edge..gap + 1] { swap(edit item, edit carried) }
  } else {
    for left, edit item in reverse items[gap..edge] {
      invariant identical(
        carried,
        if gap + left == edge { old new } else { (old items)[gap + left] },
      )

      swap(edit item, edit carried)
    }
  }
}

pub spec fn is_shifted<Item: Exact>(
  after: [Item],
  before: [Item],
  edge: Int,
  gap: Int,
  new: Item,
) -> Bool {
  0 <= gap < before.size
    and 0 <= edge <= before.size
    and after.size == before.size
    and every i in 0..after.size {
      identical(
        after[i],
        if i == edge - Int(gap < edge) {
          new
        } else if edge < i <= gap {
          before[i - 1]
        } else if gap <= i < edge {
          before[i + 1]
        } else {
          before[i]
        },
      )
    }
}

// Adds gaps at the last slot's tick, or drops gaps from the end.
pub fn Slots.resize(edit self, size: Int) {
  spec before = (old self).cells()

  require size >= 1
  claim @cells().size == size
  claim every i in 0..size {
    identical(@cells()[i], before.get(i) else before[before.size - 1].emptied())
  }

  @room = max(@room, @size())
  if @is_narrow() { resize_list(edit @narrow, size) } else { resize_list(edit @wide, size) }

  // Shrinking holds two copies for a moment, so it has to save a lot.
  if size < @room / 2 {
    @narrow.shrink_to_fit()
    @wide.shrink_to_fit()
    @room = size
  }
}

fn resize_list<K: Plain, S, T: Owned>(edit items: List<Slot<K, S, T>>, size: Int) {
  spec before = old items

  require size >= 1, items.size >= 1
  claim items.size == size
  claim every i in 0..size {
    identical(items[i], before.get(i) else before[before.size - 1].emptied())
  }

  tick = items[items.size - 1].tick
  for slot in items.size..size {
    invariant items.size == slot

    items.push(Slot { tick, content: :gap })
  }

  items.truncate(size)
}

// Gives each departure the finer scale's tick for its time.
pub fn Slots.rescale(edit self, coarse: Scale, fine: Scale) {
  spec before = (old self).cells()

  proved require fine.refines(coarse), in_order(before)
  claim @cells().size == before.size and in_order(@cells())
  claim every i in 0..before.size { has_same_departure(@cells()[i], fine, before[i], coarse) }

  if @narrow.any(
    slot => slot.content is not :gap and i32.of(fine.converted(coarse, slot.tick)) is none
  ) {
    @widen()
  }

  spec is_narrow = @is_narrow()
  spec low = if is_narrow { Int(i32.min_value()) } else { -end_of_time }
  spec high = if is_narrow { Int(i32.max_value()) } else { end_of_time }
  spec earliest = fine.exact_time(low)
  spec latest = fine.exact_time(high)

  for slot in 0..@size() {
    invariant @cells().size == before.size and @is_narrow() == is_narrow
    invariant every i in slot..before.size { identical(@cells()[i], before[i]) }
    invariant every i in 0..slot {
      fine.exact_time(@cells()[i].tick)
        == max(earliest, min(coarse.exact_time(before[i].tick), latest))
    }

    @set_tick(slot, @nearest_tick(fine.converted(coarse, @tick(slot))))
  }
}

pub spec fn has_same_departure<T: Owned>(
  after: Cell<T>,
  fine: Scale,
  before: Cell<T>,
  coarse: Scale,
) -> Bool {
  identical(after.content, before.content)
    and (not before.is_taken() or fine.exact_time(after.tick) == coarse.exact_time(before.tick))
}

// Returns the nearest tick that fits in a slot. That's as good as any other for a gap.
pub fn Slots.nearest_tick(self, tick: Tick) -> Tick {
  if @is_narrow() { tick.clamp(i32.min_value(), i32.max_value()) } else { tick }
}

// This can leave the ticks out of order, until a refit has finished.
pub inline fn Slots.set_tick(edit self, slot: Int, tick: Tick) {
  spec before = (old self).cells()

  claim 0 <= slot < before.size and @is_narrow() == (old self).is_narrow()
  claim identical(@cells(), before.with_item_at(slot, Slot { ..before[slot], tick }))

  if 0 <= slot < @narrow.size { @narrow[slot].tick = i32(tick) } else { @wide[slot].tick = tick }
}

inline fn Slot.serial<K, S: Plain, T: Owned>(self) -> S {
  :taken(serial, _) = @content else panic("a gap has no serial number")
  serial
}

inline fn Slot.train(self) -> edit T {
  if edit @content is :taken(_, train) { train } else { panic("a gap has no train") }
}

inline fn Slot.take_train(edit self) -> T {
  :taken(_, train) = replace(edit @content, :gap) else panic("a gap has no train")
  train
}
