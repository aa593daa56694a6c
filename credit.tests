test "credit runs out past the overdraft, and comes back with more adds" {
  var credit = Credit.new()
  credit.spend(1160)
  expect credit.is_covered(10, 1000)
  credit.spend(1)
  expect not credit.is_covered(10, 1000) and credit.is_covered(11, 1000)
}
