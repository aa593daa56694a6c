test "numbers rise for a time, and stay small across many times" {
  var serials = Serials.new()
  first = List.filled_by(6400, n => serials.next(n * 60_000_000))
  expect first.all(serial => serial < 200)
  for n, serial in first { expect serials.next(n * 60_000_000) > serial }
}
