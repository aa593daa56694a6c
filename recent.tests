fn recorded(ticks: [Int]) -> RecentAdds {
  var recent = RecentAdds.new()
  for tick in ticks { recent.record(tick) }
  recent
}

test "a sample has the adds of the age that it says, which is under twice what was asked for" {
  var recent = RecentAdds.new()
  for count in 1..=1100 {
    recent.record(count)
    for age in [32, 64, 128, 256, 512] {
      sample = recent.sample(age) else {
        expect count < 2 * age
        continue
      }

      expect age <= sample.age < 2 * age
      expect sample.ticks.sorted() == List.filled_by(32, n => count - sample.age - 31 + n)
    }
  }
}

test "a cluster leaves out strays and another planner's adds" {
  recent = recorded(List.filled_by(32, n => if n == 7 { -9000 } else { n % 2 * 50_000 + 10 * n }))
  expect recent.cluster_at(155) == Cluster { early: 0, late: 300, count: 16 }
  expect recent.cluster_at(50_320) == Cluster { early: 50_010, late: 50_320, count: 15 }
}

test "there's no cluster until enough adds have come, and one can reach the ends of time" {
  expect recorded([5; 31]).cluster_at(5) is none
  recent = recorded([1 << 59; 32])
  expect recent.cluster_at(-(1 << 59)) == Cluster { early: -(1 << 59), late: 1 << 59, count: 32 }
}
