// The times that the benchmarks and the programs in test_programs/ share.

// The start of 2027, in UTC.
pub const new_year = Moment.from_seconds(1_798_761_600)

// These two count from `new_year`.
pub fn clock(hours: Int, minutes: Int) -> Moment { new_year + 1h * hours + 1m * minutes }
pub fn after_new_year(minutes: Int) -> Moment { new_year + 1m * minutes }

// This counts from the start of 1970, which is tick 0 of a new table.
pub fn minute(n: Int) -> Moment { Moment.from_seconds(60 * n) }
