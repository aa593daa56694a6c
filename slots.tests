fn Slots.put<T: Owned>(edit self, tick: Tick, serial: Int, take train: T) {
  @widen_for(tick, serial)
  @push(tick, serial, train)
}

test "slots widen only for a number that doesn't fit, and keep what they held" {
  tick = each(0, (1 << 31) - 1, 1 << 31, 1 << 60)
  serial = each(0, 0xab_cdef, (1 << 24) - 1, 1 << 24, Int.max_value())
  var slots = Slots<Text>.new()
  slots.put(-(1 << 31), 0x12_3456, "Chur")
  slots.put(tick, serial, "Basel")
  expect slots.is_narrow() == (tick < 1 << 31 and serial < 1 << 24)
  expect slots.size() == 3 and not slots.is_taken(0)
  expect slots.tick(1) == -(1 << 31) and slots.serial(1) == 0x12_3456 and slots.train(1) == "Chur"
  expect slots.tick(2) == tick and slots.serial(2) == serial and slots.take_train(2) == "Basel"
}

test "narrow slots hold as many serial numbers above any base" {
  base = each(1, 1 << 24, 1 << 40, Int.max_value() - (1 << 24))
  above = each(0, (1 << 24) - 1, 1 << 24)
  var slots = Slots<Text>.new(base)
  slots.put(0, base + 0x12_3456, "Chur")
  slots.put(1, base + above, "Basel")
  expect slots.is_narrow() == (above < 1 << 24)
  expect slots.serial(1) == base + 0x12_3456 and slots.serial(2) == base + above
  expect slots.entry(2, Scale.new()).serial == base + above
}

test "a finer scale widens the slots for a departure, but not for a gap" {
  var slots = Slots<Text>.new()
  slots.put(1000, 0, "Chur")
  seconds = Scale.new().refined(1_000_000)
  slots.rescale(Scale.new(), seconds)
  expect slots.is_narrow() and slots.tick(0) < slots.tick(1) and slots.tick(1) == 60_000
  slots.rescale(seconds, seconds.refined(1))
  expect not slots.is_narrow() and slots.tick(1) == 60_000_000_000
}
