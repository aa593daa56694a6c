// Enters days ahead of later trains, for test/entering_speed_year.py and
// test/entering_speed_orders.py to count the work. Each call returns the table's size. One that
// only loads it gives the work to leave out.

import ../bench/shared/entering_jobs { Case, Job, Order }

pub fn enter_year(case: Case, is_thin: Bool, seed: u32, only_loads: Bool) -> Int {
  run(case.job(is_thin, seed), only_loads)
}

pub fn enter_in_order(
  order: Order,
  days: Int,
  thin: Int,
  later: Int,
  seed: u32,
  only_loads: Bool,
) -> Int {
  run(order.job(days, thin, later, seed), only_loads)
}

fn run(job: Job, only_loads: Bool) -> Int {
  var board = job.load()
  if not only_loads { job.enter(edit board) }
  board.size
}
