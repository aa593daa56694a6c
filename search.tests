test "every guess finds every boundary" {
  for size in 1..40 {
    items = List.filled_by(size, i => i)
    for boundary in 0..=size {
      for guess in 0..size {
        expect boundary_near(items, guess, n => n < boundary) == boundary
      }
    }
  }
}
