import random

test "they agree with a plain list through any moves and pushes" (seed: u32) {
  var rng = random.new(seed), slots = List.filled(rng.below(600), 0)
  var bases = Bases.new(slots.size)
  for _ in 0..10 {
    start = rng.below(slots.size + 1)
    (end, step) = (start + rng.below(slots.size - start + 1), rng.below(200) - 100)
    bases.move(start, end, step)
    for edit slot in slots[start..end] { slot += step }
    for slot in 0..rng.below(40) {
      bases.push(slot)
      slots.push(slot)
    }
  }

  expect List.filled_by(slots.size, group => bases.at(group)) == slots
  expect bases.get(-1) is none and bases.get(slots.size) is none
}

test "the end of a run of equal bases is found, up to a limit" {
  var bases = Bases.new(300)
  bases.move(200, 300, 5)
  expect [-1, 10, 11, 199, 200, 299].map(limit => bases.last_equal(10, limit))
    == [10, 10, 11, 199, 199, 199]
}
