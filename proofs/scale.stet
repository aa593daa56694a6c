// Why multiplying by a scale's reciprocal is an exact division.

part of scale

// It's 2^(61 + shift) / unit, rounded up by too little to matter.
spec fn is_reciprocal(reciprocal: Int, unit: Int, shift: Int) -> Bool {
  0 <= shift < 64 and 0 < reciprocal * unit - (1 << (61 + shift)) <= 1 << shift
}

proof fn rounded_up_is_reciprocal(unit: Unit, shift: Int) {
  require shift == (unit - 1).bit_width()
  claim is_reciprocal((1 << (61 + shift)) / unit + 1, unit, shift)

  prove unit <= 1 << shift
}

proof fn reciprocal_divides(reciprocal: Int, unit: Unit, shift: Int, n: Int) {
  require is_reciprocal(reciprocal, unit, shift), 0 <= n < 1 << 61
  claim ((n * 8 * reciprocal) >> 64) >> shift == n / unit

  power = 1 << shift
  scale = 1 << (61 + shift)
  prove scale == power * (1 << 61)
  error = reciprocal * unit - scale
  prove 0 <= n * error < scale
  quotient = n / unit
  prove n * reciprocal * unit == n * scale + n * error
  prove quotient * unit * scale <= n * scale
  prove (n + 1) * scale <= (quotient + 1) * unit * scale
  prove quotient * scale <= n * reciprocal
  prove n * reciprocal < (quotient + 1) * scale
  prove quotient * power <= (n * 8 * reciprocal) >> 64 < (quotient + 1) * power
}

proof fn divides_whole_minutes(unit: Unit, time: Int) {
  require minute % unit == 0, time % minute == 0
  claim time % unit == 0

  prove time == time / minute * (minute / unit) * unit
}
