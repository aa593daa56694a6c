// Times entering a year in each case, or given `orders` in each order of adding. It panics at a
// wrong answer.

import ./shared/entering_jobs { Case, Job, Order, check_scan }
import ./shared/reporting { print_row }

// Returns the milliseconds that the adds take, at best of three tries.
fn best_time(job: Job) -> Int {
  all = job.loaded + job.entered
  var best = 24h
  for _ in 0..3 {
    var board = job.load()
    start = Clock.monotonic()
    job.enter(edit board)
    best = min(best, Clock.monotonic() - start)
    check_scan(board, all)
  }

  best.ms()
}

fn main() {
  print_row("Milliseconds", ["no thin", "thin"])
  if Env.args() is [arg] and "{arg}" == "orders" {
    for order in Order.all {
      print_row(order.name, [0, 6].map(thin => "{best_time(order.job(365, thin, 30, 1))}"))
    }

    return
  }

  for case in Case.all {
    thin = if case.can_be_thin() { "{best_time(case.job(true, 1))}" } else { "" }
    print_row(case.name, ["{best_time(case.job(false, 1))}", thin])
  }
}
