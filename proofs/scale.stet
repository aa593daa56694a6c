// Why multiplying by a scale's reciprocal is an exact division.

part of scale

// It's 2^(61 + shift) / unit, rounded up by too little to matter.
spec fn is_reciprocal(reciprocal: Int, unit: Int, shift: Int) -> Bool {
  0 <= shift < 64 and 0 < reciprocal * unit - (1 << (61 + shift)) <= 1 << shift
}

proof fn reciprocal_divides(reciprocal: Int, unit: Unit, shift: Int, n: Int) {
  require is_reciprocal(reciprocal, unit, shift), 0 <= n < 1 << 61
  claim ((n * 8 * reciprocal) >> 64) >> shift == n / unit

  power = 1 << shift
  scale = 1 << (61 + shift)
  prove scale == power * (1 << 61)
  error = reciprocal * unit - scale
  prove 0 <= n * error < scale
  quotient = n / unit

  // `n` is at least this quotient's multiple of the unit.
  prove quotient * unit * scale <= n * scale

  // It's also short of the next one's.
  prove (n + 1) * scale <= (quotient + 1) * unit * scale

  // So the rounding error is too small to carry the product into the next quotient.
  prove quotient * scale <= n * reciprocal < (quotient + 1) * scale
}
