// Times the table beside the library's SortedMap, and checks that their answers agree.
//
// Its arguments are the number of departures, and optionally the name of one workload.

import departures { DepartureId, DepartureTable }
import random
import sorted { SortedMap }
import ./shared/reporting { print_row }

type Workload =
  | uniform
  | rush_hours
  | rising
  | falling
  | day_by_day
  | two_sweeps
  | one_burst
  | one_time
  | every_scale

const day = 86_400
const year = 365 * day

// Returns the time of the nth of `count` departures.
fn Workload.time(self, n: Int, count: Int, edit rng: random.Rng) -> Moment {
  is_background = n < count / 2
  Moment.from_seconds(match self {
    :uniform => rng.below(year)
    :rush_hours => rng.below(365) * day + 60 * commuter_minute(edit rng)
    :rising => n * 30
    :falling => -n * 30
    :day_by_day => n * 365 / count * day + 60 * commuter_minute(edit rng)
    :two_sweeps => 2 * n % count * 30
    :one_burst => if is_background { rng.below(year) } else { year / 3 + rng.below(3600) }
    :one_time => if is_background { rng.below(year) } else { year / 3 }
    :every_scale => rng.below(1 << rng.below(39))
  })
}

// Most trains leave on a whole minute near 08:00 or 17:00.
fn commuter_minute(edit rng: random.Rng) -> Int {
  if rng.chance(0.3) { return rng.below(1440) }
  (if rng.chance(0.5) { 420 } else { 960 }) + rng.below(60) + rng.below(60)
}

// Each change cancels the train that it picks, and adds it again at a new time.
data Job { times: List<Moment>, questions: List<Moment>, changes: List<(u32, Moment)> }

fn Workload.job(self, count: Int) -> Job {
  var rng = random.new(1)
  times = List.filled_by(count, n => @time(n, count, edit rng))
  questions = List.filled_by(count, _ => times[rng.below(count)] + 1s * (rng.below(60) - 30))
  changes = List.filled_by(count, _ => (u32(rng.below(count)), times[rng.below(count)]))
  Job { times, questions, changes }
}

// Each phase mixes its answers into the checksum.
type Run { phases: List<Duration> = [], checksum: u64 = 0 }

fn Run.phase(edit self, work: fn(edit u64)) {
  start = Clock.monotonic()
  work(edit @checksum)
  @phases.push(Clock.monotonic() - start)
}

fn mix(edit checksum: u64, train: u32?) {
  checksum = checksum *% 31 +% (if train is some(number) { u64(number) + 1 } else { 0 })
}

fn run_table(job: Job) -> Run {
  var run = Run {}, board = DepartureTable<u32>.new(), ids = List<DepartureId>()
  run.phase((edit _) => for train, time in job.times { ids.push(board.add(time, u32(train))) })
  run.phase(
    (edit sum) => for moment in job.questions { mix(edit sum, board.next_after(moment)?.train) }
  )
  run.phase(
    (edit sum) => for (train, time) in job.changes {
      mix(edit sum, board.cancel(ids[train]))
      ids[train] = board.add(time, train)
    }
  )

  run.phase((edit sum) => for found in board.iter() { mix(edit sum, found.train) })
  run.phase((edit sum) => for id in ids { mix(edit sum, board.cancel(id)) })
  run
}

fn run_sorted_map(job: Job) -> Run {
  var run = Run {}, map = SortedMap<(Moment, Int), u32>.new(), keys = List<(Moment, Int)>()
  run.phase(
    (edit _) => for train, time in job.times {
      keys.push((time, train))
      _ = map.put((time, train), u32(train))
    }
  )

  run.phase(
    (edit sum) => for moment in job.questions {
      mix(edit sum, map.iter().greater_than((moment, Int.max_value())).first()?.value)
    }
  )

  run.phase(
    (edit sum) => for n, (train, time) in job.changes {
      mix(edit sum, map.remove(keys[train]))
      keys[train] = (time, job.times.size + n)
      _ = map.put(keys[train], train)
    }
  )

  run.phase((edit sum) => for entry in map.iter() { mix(edit sum, entry.value) })
  run.phase((edit sum) => for key in keys { mix(edit sum, map.remove(key)) })
  run
}

fn report(workload: Workload, count: Int) {
  job = workload.job(count)
  (ours, theirs) = (run_table(job), run_sorted_map(job))
  if ours.checksum != theirs.checksum { panic("the table and the SortedMap disagree") }
  print_row(workload.name, List.filled_by(ours.phases.size, i => {
    "{ours.phases[i].micros() * 1000 / count} / {theirs.phases[i].micros() * 1000 / count}"
  }))
}

fn parse_arguments() -> (Int, List<Workload>)? {
  arguments = Env.args()
  count = try u32.of(try (try arguments.first()).to_int())
  if count == 0 { return none }
  match arguments {
    [_] => (count, Workload.all.list())
    [_, name] => (count, [try Workload.from_name("{name}")])
    else => none
  }
}

fn main() -> u8 {
  (count, workloads) = parse_arguments() else {
    Log.line("usage: bench COUNT [WORKLOAD]")
    return 2
  }

  Console.print("Nanoseconds each, as DepartureTable / SortedMap")
  print_row("", ["add", "next_after", "cancel+add", "scan", "cancel"])
  for workload in workloads { report(workload, count) }
  0
}
