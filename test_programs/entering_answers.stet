// Enters a year ahead of later trains in each case, and panics if the table then scans wrongly.
// test/entering_answers.sh runs it.

import ../bench/shared/entering_jobs { Case, Job, check_scan, daily, day }
import ../bench/shared/reporting { check }
import ../bench/shared/times { after_new_year }

fn check_entering(job: Job) {
  var board = job.load()
  job.enter(edit board)
  check_scan(board, job.loaded + job.entered)
}

// Enters a year among a thin service's trains, and cancels it again.
fn check_thin_trains_stay() {
  job = Case.thin_stretch.job(true, 1)
  var board = job.load()
  (four, eight) = (after_new_year(365 * day + 240), after_new_year(365 * day + 480))
  kept = [four, eight].map(time => board.at(time).first()?.id else panic("the thin service has it"))
  ids = List.filled_by(job.entered.size, n => {
    board.add(after_new_year(job.entered[n]), u32(job.loaded.size + n))
  })

  check(board.last_before(four + 1h)?.id == kept[0] and board.next_after(eight - 1m)?.id == kept[1])
  check(board.get(kept[0]) == 365 * daily + 1 and board.get(kept[1]) == 365 * daily + 2)
  for n, id in ids { check(board.cancel(id) == u32(job.loaded.size + n)) }
  check_scan(board, job.loaded)
}

fn main() {
  for case in Case.all {
    check_entering(case.job(false, 1))
    if case.can_be_thin() { check_entering(case.job(true, 1)) }
  }

  check_thin_trains_stay()
}
