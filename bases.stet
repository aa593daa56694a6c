// The slots where the grid's groups of knots start. Each is the sum of a part of its own and a part
// that it shares with its block, so a long stretch of them moves a block at a time.

const block_bits = 7
const block_size = 1 << block_bits

type Part = Int where -(1 << 60) <= it <= 1 << 60

pub type Bases { own: List<Part>, shared: List<Part> }
  claim @shared.size == @own.size.ceil_div(block_size)

// The plain list that they stand for.
pub spec fn Bases.slots(self) -> [Int] {
  opaque

  claim result.size == @own.size
  claim every group in 0..result.size { result[group] == @own[group] + @shared[group / block_size] }

  range_list(0, @own.size).map(group => @own[group] + @shared[group / block_size])
}

pub fn Bases.new(count: Size) -> Bases {
  claim result.slots().size == count and every slot in result.slots() { slot == 0 }

  Bases { own: List.filled(count, 0), shared: List.filled(count.ceil_div(block_size), 0) }
}

pub inline fn Bases.get(self, group: Int) -> Int? {
  claim if result is some(slot) { slot == @slots().get(group) } else { @slots().get(group) is none }

  (try @own.get(group)) + @shared[group >> block_bits]
}

pub inline fn Bases.at(self, group: Int) -> Int {
  claim 0 <= group < @slots().size and result == @slots()[group]

  @own[group] + @shared[group >> block_bits]
}

// Returns the last group up to `limit` that starts at the same slot as `first`, or else `first`. If
// the bases are out of order, it may be an earlier one.
pub fn Bases.last_equal(self, first: Int, limit: Int) -> Int {
  proved require 0 <= first < @slots().size, limit < @slots().size
  claim first <= result <= max(first, limit) and @slots()[result] == @slots()[first]

  var low = first, high = limit
  while low < high {
    invariant first <= low <= max(first, limit)
      and high <= limit
      and @slots()[low] == @slots()[first]

    middle = (low + high + 1) / 2
    if @at(middle) == @at(first) { low = middle } else { high = middle - 1 }
  }

  low
}

pub fn Bases.push(edit self, slot: Int) {
  claim @slots() == (old self).slots() + [slot]

  if @own.size % block_size == 0 { @shared.push(0) }
  @own.push(slot - @shared[@shared.size - 1])
}

// Moves the groups in start..end by `step` slots.
pub fn Bases.move(edit self, start: Int, end: Int, step: Int) {
  proved require 0 <= start <= end <= @slots().size
  claim is_moved(@slots(), (old self).slots(), start, end, step)

  (first_block, end_block) = (start.ceil_div(block_size), end / block_size)
  if first_block >= end_block { return move_parts(edit @own, start, end, step) }
  move_parts(edit @own, start, first_block * block_size, step)
  move_parts(edit @shared, first_block, end_block, step)
  move_parts(edit @own, end_block * block_size, end, step)
}

inline fn move_parts(edit parts: [Part], start: Int, end: Int, step: Int) {
  claim is_moved(parts, old parts, start, end, step)

  for edit part in parts[start..end] { part += step }
}

pub spec fn is_moved(after: [Int], before: [Int], start: Int, end: Int, step: Int) -> Bool {
  after.size == before.size and every i in 0..after.size {
    after[i] == before[i] + if start <= i < end { step } else { 0 }
  }
}
