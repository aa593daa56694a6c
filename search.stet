// Finds a position in a sorted list, starting from a guess.

// Returns how many items come before a boundary. Those for which `is_before` is true have to come
// first. The guess only affects the time, which grows with the logarithm of its error.
pub inline fn boundary_near<T>(items: [T], guess: Int, is_before: pure fn(T) -> Bool) -> Int {
  require 0 <= guess < items.size
  claim 0 <= result <= items.size
  claim result == 0 or is_before(items[result - 1])
  claim result == items.size or not is_before(items[result])

  // The first steps would otherwise wait for their cache lines one after another.
  for distance in [3, 6] {
    items.prefetch(guess - distance)
    items.prefetch(guess + distance)
  }

  // Take doubling steps away from the guess, until the boundary is in low..=high.
  var low = guess, high = guess, step = 1
  if is_before(items[guess]) {
    low = guess + 1
    high = low
    while high < items.size and is_before(items[high]) {
      low = high + 1
      high = min(low + step, items.size)
      step *= 2
    }
  } else {
    while low > 0 and not is_before(items[low - 1]) {
      invariant 0 <= low <= high < items.size and not is_before(items[high])

      high = low - 1
      low = max(high - step, 0)
      step *= 2
    }
  }

  low + items[low..high].partition_point(is_before)
}
