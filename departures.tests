// The helpers and tests that reach inside the table as a whole. The tests of its parts can use
// these helpers too. Tests that only need its public calls are in rules/.

import random
import ./helpers/boards { clock, minute, trains, zurich_tag }
import ./helpers/plain_list {
  Row, add_row, expect_cancel, expect_same_answers, expect_same_place, moments_to_ask,
}
import ./helpers/timetables { Pattern }

// Checks all that the table's code takes for granted.
pub fn expect_sound<T: Owned>(board: DepartureTable<T>) {
  slots = List.filled_by(board.slots.size(), slot => slot)
  taken = slots.filter(slot => board.slots.is_taken(slot))
  expect slots.is_sorted_by(slot => board.slots.tick(slot))
  expect taken.is_sorted_by(slot => (board.slots.tick(slot), board.slots.serial(slot)))
  expect taken.size == board.size and board.occupancy.next_taken(slots.size) is none
  expect slots.size.ceil_div(64) == board.curve.knots.size - 1
  for slot in slots {
    expect (board.occupancy.next_taken(slot) == slot) == board.slots.is_taken(slot)
    if slot % 64 == 0 {
      expect board.curve.knots[slot / 64] == board.slots.tick(slot)
    }
  }

  // The hash rises, and is within one piece of the truth at and just after each stored time.
  ticks =
    slots.flat_map(slot => [board.slots.tick(slot), Tick(board.slots.tick(slot) + 1)]).sorted()
  expect ticks.is_sorted_by(tick => board.home(tick))
  for tick in ticks {
    edge = board.edge_before(tick)
    expect (board.home(tick) - edge).abs() <= 64 and (board.grid.quick_home(tick) else edge) == edge
  }
}

fn DepartureTable.tick(self, time: Moment) -> Tick { @scale.tick_from(time.micros()) }

// Gives the table the hash of another timetable, without moving its own departures. That one has
// `count` times, with `repeats` departures at each.
fn DepartureTable.misfit(
  edit self,
  other: Pattern,
  count: Int,
  edit rng: random.Rng,
  repeats: Int = 1,
) {
  drawn = List.filled_by(count, n => @tick(other.time(n, edit rng))).sorted()
  ticks = drawn.flat_map(tick => List.filled(repeats, tick))
  pieces = @curve.knots.size - 1
  for piece in 0..pieces { @curve.set_knot(piece, ticks[piece * ticks.size / pieces]) }
  var other_slots = Slots<Int>.new()
  for tick in ticks {
    other_slots.widen_for(tick, 0)
    other_slots.push(max(tick, other_slots.tick(0)), 0, 0)
  }

  @grid.fit(other_slots)
}

// Where each slot's time and train lie, and how wide the slots are.
fn layout_of(board: DepartureTable<Int>) -> (Bool, List<(Tick, Int?)>) {
  slots = List.filled_by(board.slots.size(), slot => {
    train = if board.slots.is_taken(slot) { some(copy board.slots.train(slot)) } else { none }
    (board.slots.tick(slot), train)
  })

  (board.slots.is_narrow(), slots)
}

type Step = add | add_and_cancel | cancel_some | cancel_span | refit

// The steps come from a seed, since generated lists are too short to fill many pieces.
test "it agrees with a plain list through any mix of changes" (seed: u32, tag: Int) {
  var rng = random.new(seed), board = DepartureTable<Int>.new(tag), rows = List<Row>(), train = 0
  for _ in 0..10 {
    pattern = try rng.choice(Pattern.all)
    step = try rng.choice([Step.add, :add, :add_and_cancel, :cancel_some, :cancel_span, :refit])
    match step {
      :add | :add_and_cancel => for _ in 0..rng.below(400) {
        add_row(edit board, edit rows, pattern.time(train, edit rng), train)
        train += 1
        if step is :add_and_cancel { expect_cancel(edit board, rows.remove(0)) }
      }
      :cancel_some => for _ in 0..rng.below(rows.size + 1) {
        expect_cancel(edit board, rows.remove(rng.below(rows.size)))
      }
      :cancel_span => if rng.choice(rows) is some(first) and rng.choice(rows) is some(last) {
        for row in rows.filter(row => first.time <= row.time <= last.time) {
          expect_cancel(edit board, row)
        }

        rows.retain(row => not first.time <= row.time <= last.time)
      }
      :refit => board.refit_all()
    }

    expect_sound(board)
    expect_same_answers(board, rows, moments_to_ask(rows, edit rng))
  }
}

test "a serial number that outgrows a narrow slot widens the table" {
  var board = DepartureTable<Int>.new(), rows = List<Row>()
  for train in 0..300 {
    if train == 150 { board.serials = Serials.new(last: (1 << 24) - 3) }
    add_row(edit board, edit rows, minute(train * 7 % 10), train)
  }

  expect not board.slots.is_narrow()
  expect_same_answers(board, rows, [minute(0), minute(4), minute(9)])
  expect_sound(board)
}

test "slots stay narrow until times are about 2 billion ticks apart" {
  tick = each(1m, 1s, 1ms, 1us)
  var board = DepartureTable<Int>.new()
  start = minute(30_000_000) + tick
  for train, ticks in [0, 2_000_000_000, -2_000_000_000] { board.add(start + tick * ticks, train) }
  expect board.slots.is_narrow()
  board.add(start + tick * 2_200_000_000, 3)
  expect not board.slots.is_narrow() and trains(board.iter()) == [2, 0, 1, 3]
}

test "a tag lasts through growing, a finer step, wider slots and shrinking" {
  var zurich = DepartureTable<Text>.new(tag: zurich_tag)
  chur = zurich.add(clock(8, 7), "Chur")
  var others = List.filled_by(10_000, n => zurich.add(clock(9, n), "Basel"))
  others.push(zurich.add(clock(8, 7) + 1us, "Basel"))
  expect not zurich.slots.is_narrow()
  for id in others { expect zurich.cancel(id) == "Basel" }
  expect zurich.get(chur) == "Chur"
  expect zurich.cancel(chur) == "Chur"
  expect zurich.is_empty() and zurich.tag == zurich_tag
  expect zurich.add(clock(8, 7), "Chur").tag == zurich_tag
}

test "a bookmark is placed by how it compares, if it's canceled or from a table with the same tag" (
  pattern: Pattern,
  other: Pattern,
  seed: u32,
) {
  var rng = random.new(seed), board = DepartureTable<Int>.new(), rows = List<Row>()
  var elsewhere = DepartureTable<Int>.new(), bookmarks = List<DepartureId>()
  if rng.chance(0.3) { elsewhere.serials = Serials.new(last: 1 << 40) }
  for train in 0..300 {
    add_row(edit board, edit rows, pattern.time(train, edit rng), train)
    if train % 20 == 0 {
      bookmarks.push(rows[train].id)
      for time in [rows[train].time, other.time(train, edit rng)] {
        bookmarks.push(elsewhere.add(time, train))
      }
    }
  }

  if rng.chance(0.5) { board.misfit(other, 300, edit rng) }
  for _ in 0..rng.below(301) { expect_cancel(edit board, rows.remove(rng.below(rows.size))) }
  rows.sort_by(row => row.time)
  for bookmark in bookmarks { expect_same_place(board, rows, bookmark) }
}

// The first timetable's serial numbers can be too large for a narrow slot, as after many reissues.
test "each reissue agrees with a plain list, lies as in a new table, and ignores the old ids" (
  tag: Int,
  seed: u32,
) {
  var rng = random.new(seed), board = DepartureTable<Int>.new(tag), old_ids = List<DepartureId>()
  board.serials = Serials.new(last: try rng.choice([0, (1 << 24) - 3, 1 << 40]))
  var pattern = try rng.choice(Pattern.all)
  for issue in 0..4 {
    var unused = DepartureTable<Int>.new(tag), rows = List<Row>()
    if rng.chance(0.5) { pattern = try rng.choice(Pattern.all) }
    for train in 0..rng.below(300) {
      time = pattern.time(train, edit rng)
      add_row(edit board, edit rows, time, train)
      twin = unused.add(time, train)
      if rng.chance(0.2) {
        expect unused.cancel(twin) == train
        old_ids.push(rows[rows.size - 1].id)
        expect_cancel(edit board, try rows.pop())
      }
    }

    if issue > 0 { expect layout_of(board) == layout_of(unused) }
    for id in old_ids {
      expect board.get(id) is none
      expect board.cancel(id) is none
    }

    expect_sound(board)
    expect_same_answers(board, rows, moments_to_ask(rows, edit rng))
    if rng.choice(old_ids) is some(id) {
      expect_same_place(board, rows.sorted_by(row => row.time), id)
    }

    old_ids.extend(rows.map(row => row.id))
    expect board.clear() == rows.size
    expect board.tag == tag
    expect_same_answers(board, [], moments_to_ask(rows, edit rng))
  }
}
