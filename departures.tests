import random
import ./helpers/boards {
  Sleeper, any_time_on, bern_tag, clock, earliest, latest, micro, minute, morning_board, tagged,
  trains, zurich_tag,
}
import ./helpers/plain_list {
  Row, add_row, expect_cancel, expect_same_answers, expect_same_place, moments_to_ask, thin_board,
}
import ./helpers/timetables { Pattern }

fn DepartureTable.tick(self, time: Moment) -> Tick { @scale.tick_from(time.micros()) }

// Checks all that the table's code takes for granted.
fn expect_sound<T: Owned>(board: DepartureTable<T>) {
  slots = List.filled_by(board.slots.size(), slot => slot)
  taken = slots.filter(slot => board.slots.is_taken(slot))
  expect slots.is_sorted_by(slot => board.slots.tick(slot))
  expect taken.is_sorted_by(slot => (board.slots.tick(slot), board.slots.serial(slot)))
  expect taken.size == board.size and board.occupancy.next_taken(slots.size) is none
  expect slots.size.ceil_div(64) == board.curve.knots.size - 1
  for slot in slots {
    expect (board.occupancy.next_taken(slot) == slot) == board.slots.is_taken(slot)
    if slot % 64 == 0 {
      expect board.curve.knots[slot / 64] == board.slots.tick(slot)
    }
  }

  // The hash rises, and is within one piece of the truth at and just after each stored time.
  ticks =
    slots.flat_map(slot => [board.slots.tick(slot), Tick(board.slots.tick(slot) + 1)]).sorted()
  expect ticks.is_sorted_by(tick => board.home(tick))
  for tick in ticks {
    edge = board.edge_before(tick)
    expect (board.home(tick) - edge).abs() <= 64 and (board.grid.quick_home(tick) else edge) == edge
  }
}

test "departures come in time order, and equal times in the order they were added" {
  var board = DepartureTable<Text>.new()
  board.add(minute(20), "Zurich")
  board.add(minute(30), "Milan")
  board.add(minute(20), "Basel")
  board.add(minute(10), "Chur")
  expect trains(board.iter()) == ["Chur", "Zurich", "Basel", "Milan"]
  expect board.next_after(minute(10))?.train == "Zurich"
  expect board.next_after(minute(20))?.time == minute(30)
  expect board.next_after(minute(30)) is none
}

test "an empty table has no departures" {
  board = DepartureTable<Text>.new()
  expect board.is_empty() and board.iter().count() == 0 and board.next_after(earliest) is none
}

test "the first and last moments can be used like any others" {
  var board = DepartureTable<Int>.new()
  for train in 0..400 {
    board.add(if train % 2 == 0 { latest } else { earliest }, train)
  }

  expect trains(board.iter())
    == List.filled_by(200, i => 2 * i + 1) + List.filled_by(200, i => 2 * i)
  expect board.next_after(earliest)?.train == 0 and board.next_after(latest) is none
  expect_sound(board)
}

test "growing keeps every train, in the order of a stable sort" (seed: u32) {
  var rng = random.new(seed), board = DepartureTable<Int>.new()
  times = List.filled_by(500, _ => minute(rng.below(300)))
  for train, time in times { board.add(time, train) }
  expect trains(board.iter()) == times.sorted_indexes((a, b) => a < b)
  expect_sound(board)
}

test "a range has its start and not its end" {
  var board = DepartureTable<Int>.new()
  for train, time in [10, 20, 20, 30] { board.add(minute(time), train) }
  expect trains(board.between(minute(10), minute(30))) == [0, 1, 2]
  expect trains(board.between(minute(20), minute(20))) == []
  expect trains(board.between(minute(30), minute(10))) == []
  expect trains(board.starting_at(minute(20))) == [1, 2, 3]
  expect trains(board.at(minute(20))) == [1, 2]
  expect trains(board.at(minute(20) - 1us)) == []
}

test "a time between the stored ones keeps them all exact" {
  var board = DepartureTable<Int>.new()
  times = [minute(3), minute(-7), minute(3) + 30s, minute(2) + 1s, minute(3) - 1ms, micro(7)]
  ids = List.filled_by(times.size, train => board.add(times[train], train))
  expect board.iter().map(found => found.time) == times.sorted()
  for train, id in ids { expect board.get(id) == train }
  expect_sound(board)
}

test "a canceled id doesn't name the train that takes its place" {
  var board = DepartureTable<Text>.new()
  canceled = board.add(minute(5), "Chur")
  expect board.cancel(canceled) == "Chur"
  again = board.add(minute(5), "Chur")
  expect board.cancel(canceled) is none and board.get(canceled) is none
  expect board.get(again) == "Chur" and board.size == 1
}

test "a train can be changed in place" {
  var board = DepartureTable<Text>.new()
  id = board.add(minute(5), "Chur")
  if edit board.get(id) is some(train) { train.add(", platform 4") }
  expect trains(board.iter()) == ["Chur, platform 4"]
}

type Step = add | add_and_cancel | cancel_some | cancel_span | refit

// The steps come from a seed, since generated lists are too short to fill many pieces.
test "it agrees with a plain list through any mix of changes" (seed: u32, tag: Int) {
  var rng = random.new(seed), board = DepartureTable<Int>.new(tag), rows = List<Row>(), train = 0
  for _ in 0..10 {
    pattern = try rng.choice(Pattern.all)
    step = try rng.choice([Step.add, :add, :add_and_cancel, :cancel_some, :cancel_span, :refit])
    match step {
      :add | :add_and_cancel => for _ in 0..rng.below(400) {
        add_row(edit board, edit rows, pattern.time(train, edit rng), train)
        train += 1
        if step is :add_and_cancel { expect_cancel(edit board, rows.remove(0)) }
      }
      :cancel_some => for _ in 0..rng.below(rows.size + 1) {
        expect_cancel(edit board, rows.remove(rng.below(rows.size)))
      }
      :cancel_span => if rng.choice(rows) is some(first) and rng.choice(rows) is some(last) {
        for row in rows.filter(row => first.time <= row.time <= last.time) {
          expect_cancel(edit board, row)
        }

        rows.retain(row => not first.time <= row.time <= last.time)
      }
      :refit => board.refit_all()
    }

    expect_sound(board)
    expect_same_answers(board, rows, moments_to_ask(rows, edit rng))
  }
}

test "changing a train in place changes no other" {
  pattern = each(Pattern.all)
  var rng = random.new(1), board = DepartureTable<Int>.new(), rows = List<Row>()
  for train in 0..300 {
    add_row(edit board, edit rows, pattern.time(train, edit rng), train)
  }

  for index in 0..rows.size by 3 {
    if edit board.get(rows[index].id) is some(train) { train += 1000 }
    rows[index].train += 1000
  }

  expect_same_answers(board, rows, moments_to_ask(rows, edit rng))
}

test "an id is never given twice, and later ones at a time are greater" (
  pattern: Pattern,
  seed: u32,
) {
  var rng = random.new(seed), board = DepartureTable<Int>.new(), rows = List<Row>()
  for train in 0..300 {
    add_row(edit board, edit rows, pattern.time(train, edit rng), train)
    if rng.chance(0.5) { _ = board.cancel(rows[train].id) }
  }

  rows.sort_by(row => row.time)
  expect rows.all(row => row.id.time() == row.time)
  for index in 1..rows.size { expect rows[index - 1].id < rows[index].id }
}

// This is bench/year.stet's load, with ten days of four hours each.
test "it agrees with a plain list through a planner's small year" (seed: u32) {
  var rng = random.new(seed), board = DepartureTable<Int>.new(), rows = List<Row>()
  services = List.filled_by(150, n => if n % 2 == 0 { 60 + rng.below(8) } else { rng.below(200) })
  for train, after_midnight in services {
    for day in 0..10 {
      add_row(edit board, edit rows, minute(day * 240 + after_midnight), train)
    }
  }

  for _ in 0..300 {
    row = rows.remove(rng.below(rows.size))
    expect_cancel(edit board, row)
    add_row(edit board, edit rows, row.time + 1m * rng.below(31), row.train)
  }

  for day in 10..20 {
    expect_same_answers(board, rows, moments_to_ask(rows, edit rng))
    cutoff = minute((day - 9) * 240)
    for row in rows.filter(row => row.time < cutoff) { expect_cancel(edit board, row) }
    rows.retain(row => row.time >= cutoff)
    for train, after_midnight in services {
      add_row(edit board, edit rows, minute(day * 240 + after_midnight), train)
    }
  }

  expect_sound(board)
}

// Gives the table the hash of another timetable, without moving its own departures. That one has
// `count` times, with `repeats` departures at each.
fn DepartureTable.misfit(
  edit self,
  other: Pattern,
  count: Int,
  edit rng: random.Rng,
  repeats: Int = 1,
) {
  drawn = List.filled_by(count, n => @tick(other.time(n, edit rng))).sorted()
  ticks = drawn.flat_map(tick => List.filled(repeats, tick))
  pieces = @curve.knots.size - 1
  for piece in 0..pieces { @curve.set_knot(piece, ticks[piece * ticks.size / pieces]) }
  var other_slots = Slots<Int>.new()
  for tick in ticks {
    other_slots.widen_for(tick, 0)
    other_slots.push(max(tick, other_slots.tick(0)), 0, 0)
  }

  @grid.fit(other_slots)
}

test "it agrees with a plain list while a thin stretch is filled in" (has_strays: Bool, seed: u32) {
  var rng = random.new(seed)
  var (board, rows) = thin_board(try rng.choice([1m, 1s, 1us]))
  for _ in 0..3 {
    (first, direction, daily) = (rng.below(60), rng.below(3) - 1, 1 + rng.below(200))
    var times = List.filled_by(600, n => any_time_on(first + direction * (n / daily), edit rng))
    if rng.chance(0.3) { times.sort_by(time => direction * time.micros()) }
    for time in times {
      add_row(edit board, edit rows, time, rows.size)
      if has_strays and rng.chance(0.02) {
        add_row(edit board, edit rows, Pattern.ends_of_time.time(0, edit rng), -1)
      }

      if rng.chance(0.05) { expect_cancel(edit board, rows.remove(rng.below(rows.size))) }
    }
  }

  expect_same_answers(board, rows, moments_to_ask(rows, edit rng))
  expect_sound(board)
}

test "a serial number that outgrows a narrow slot widens the table" {
  var board = DepartureTable<Int>.new(), rows = List<Row>()
  for train in 0..300 {
    if train == 150 { board.serials = Serials.new(last: (1 << 24) - 3) }
    add_row(edit board, edit rows, minute(train * 7 % 10), train)
  }

  expect not board.slots.is_narrow()
  expect_same_answers(board, rows, [minute(0), minute(4), minute(9)])
  expect_sound(board)
}

test "slots stay narrow until times are about 2 billion ticks apart" {
  tick = each(1m, 1s, 1ms, 1us)
  var board = DepartureTable<Int>.new()
  start = minute(30_000_000) + tick
  for train, ticks in [0, 2_000_000_000, -2_000_000_000] { board.add(start + tick * ticks, train) }
  expect board.slots.is_narrow()
  board.add(start + tick * 2_200_000_000, 3)
  expect not board.slots.is_narrow() and trains(board.iter()) == [2, 0, 1, 3]
}

test "a table that's given no tag has tag 0, and so do its ids" {
  var board = DepartureTable<Text>.new()
  id = board.add(clock(8, 7), "Chur")
  expect board.tag == 0 and id.tag == 0
}

test "every query gives the id that add returned, with its table's tag" {
  var zurich = DepartureTable<Text>.new(tag: zurich_tag)
  chur = zurich.add(clock(8, 7), "Chur")
  found = [
    zurich.next_after(clock(8, 0))?.id,
    zurich.at(clock(8, 7)).first()?.id,
    zurich.between(clock(8, 0), clock(9, 0)).first()?.id,
    zurich.starting_at(clock(8, 7)).first()?.id,
    zurich.iter().first()?.id,
  ]

  for id in found { expect id == chur and id?.tag == zurich_tag }
}

test "a tag lasts through growing, a finer step, wider slots and shrinking" {
  var zurich = DepartureTable<Text>.new(tag: zurich_tag)
  chur = zurich.add(clock(8, 7), "Chur")
  var others = List.filled_by(10_000, n => zurich.add(clock(9, n), "Basel"))
  others.push(zurich.add(clock(8, 7) + 1us, "Basel"))
  expect not zurich.slots.is_narrow()
  for id in others { expect zurich.cancel(id) == "Basel" }
  expect zurich.get(chur) == "Chur"
  expect zurich.cancel(chur) == "Chur"
  expect zurich.is_empty() and zurich.tag == zurich_tag
  expect zurich.add(clock(8, 7), "Chur").tag == zurich_tag
}

test "ids compare by time, then by tag, and then in the order of adding" {
  var zurich = DepartureTable<Text>.new(tag: zurich_tag)
  var bern = DepartureTable<Text>.new(tag: bern_tag)
  geneva = bern.add(clock(8, 7), "Geneva")
  thun = bern.add(clock(8, 2), "Thun")
  chur = zurich.add(clock(8, 7), "Chur")
  basel = zurich.add(clock(8, 7), "Basel")
  ids = [geneva, thun, chur, basel]
  expect ids.all(id => ids.count(other => other == id) == 1)
  expect ids.sorted() == [thun, chur, basel, geneva]
}

test "a copy of a table has its tag, and takes its ids" {
  var zurich = DepartureTable<Text>.new(tag: zurich_tag)
  chur = zurich.add(clock(8, 7), "Chur")
  var draft = copy zurich
  expect draft.tag == zurich_tag
  expect draft.cancel(chur) == "Chur"
  expect zurich.get(chur) == "Chur"
}

fn expect_refused<T: Owned>(edit board: DepartureTable<T>, id: DepartureId) {
  expect board.get(id) is none
  expect not (edit board.get(id) is some(_))
  expect board.cancel(id) is none
  expect board.onward_from(id) fails WrongTag { .. }
  expect board.back_from(id) fails WrongTag { .. }
}

test "another station's id doesn't find, change or cancel a train" {
  var zurich = DepartureTable<Text>.new(tag: zurich_tag)
  var bern = DepartureTable<Text>.new(tag: bern_tag)
  chur = zurich.add(clock(8, 7), "Chur")
  bern.add(clock(8, 7), "Geneva")
  expect_refused(edit bern, chur)
  expect trains(zurich.iter()) == ["Chur"] and trains(bern.iter()) == ["Geneva"]
  expect zurich.size == 1 and bern.size == 1
  expect zurich.cancel(chur) == "Chur"
}

test "tags that differ in any way keep two tables' ids apart" {
  tables = each(
    (DepartureTable<Text>.new(), tagged(1)),
    (tagged(1), tagged(-1)),
    (tagged(1), tagged(4_294_967_297)),
    (tagged(Int.min_value()), tagged(Int.max_value())),
  )
  var first = tables.0, second = tables.1
  (chur, geneva) = (first.add(clock(8, 7), "Chur"), second.add(clock(8, 7), "Geneva"))
  expect chur != geneva and (chur < geneva) == (first.tag < second.tag)
  expect_refused(edit first, geneva)
  expect_refused(edit second, chur)
  expect first.get(chur) == "Chur" and second.get(geneva) == "Geneva"
  expect first.cancel(chur) == "Chur"
  expect second.cancel(geneva) == "Geneva"
}

// Both get the same adds, so each id matches one of the other table's in all but its tag.
test "a reissued timetable takes the old one's ids only if it has the same tag" (
  pattern: Pattern,
  tag: Int,
  other_tag: Int,
  seed: u32,
) {
  var rng = random.new(seed), rows = List<Row>(), new_rows = List<Row>()
  var board = DepartureTable<Int>.new(tag)
  var reissued = DepartureTable<Int>.new(if rng.chance(0.2) { tag } else { other_tag })
  for train in 0..300 {
    time = pattern.time(train, edit rng)
    add_row(edit board, edit rows, time, train)
    add_row(edit reissued, edit new_rows, time, train)
  }

  if reissued.tag == tag {
    for row in rows { expect_cancel(edit reissued, row) }
    new_rows.clear()
  } else {
    for row in rows { expect_refused(edit reissued, row.id) }
  }

  expect_same_answers(board, rows, moments_to_ask(rows, edit rng))
  expect_same_answers(reissued, new_rows, moments_to_ask(rows, edit rng))
}

test "the previous train is strictly earlier, and the last that was added at its time" {
  (board, ids) = morning_board()
  expect board.last_before(clock(8, 2)) is none
  for moment in [clock(8, 2) + 1us, clock(8, 7)] {
    expect board.last_before(moment)?.train == "Thun"
  }

  for moment in [clock(8, 7) + 1us, clock(8, 7) + 30s, clock(8, 30)] {
    found = try board.last_before(moment)
    expect found.train == "Lugano" and found.time == clock(8, 7) and found.id == ids["Lugano"]
  }

  expect board.last_before(clock(23, 0))?.train == "Zug"
}

test "an empty table has nothing to look back at" {
  board = tagged(zurich_tag)
  expect board.backward().count() == 0 and board.backward_between(earliest, latest).count() == 0
  for moment in [earliest, clock(8, 7), latest] {
    expect board.last_before(moment) is none
    expect board.backward_at(moment).count() == 0 and board.backward_before(moment).count() == 0
  }
}

test "the first and last moments can be looked back from" {
  var (board, ids) = morning_board()
  (first, last) = (board.add(earliest, "First"), board.add(latest, "Last"))
  expect board.onward_from(last).count() == 0 and board.back_from(first).count() == 0
  expect trains(board.back_from(ids["Basel"])) == ["Chur", "Thun", "First"]
  expect board.last_before(earliest) is none
  expect board.last_before(earliest + 1us)?.train == "First"
  expect board.last_before(latest)?.train == "Zug"
  expect trains(board.backward()) == ["Last", "Zug", "Lugano", "Basel", "Chur", "Thun", "First"]
}

test "a backward scan gives the last added first among equal times, with the ids from adding" {
  (board, ids) = morning_board()
  scans = [
    (board.backward(), "Zug Lugano Basel Chur Thun"),
    (board.backward_at(clock(8, 7)), "Lugano Basel Chur"),
    (board.backward_between(clock(8, 7), clock(8, 30)), "Lugano Basel Chur"),
    (board.backward_between(clock(8, 30), clock(8, 7)), ""),
    (board.backward_between(clock(8, 7), clock(8, 7)), ""),
    (board.backward_before(clock(8, 30)), "Lugano Basel Chur Thun"),
  ]

  for (scan, towns) in scans {
    expect trains(scan).join(" ") == towns
    expect (copy scan).all(found => found.id == ids[found.train])
  }
}

type Direction = onward | back

// Returns up to `size` ids from the bookmark on, or from the table's end if there's no bookmark.
fn Direction.page<T: Owned>(
  self,
  board: DepartureTable<T>,
  bookmark: DepartureId?,
  size: Int,
) -> List<DepartureId> {
  var ids = List<DepartureId>()
  match self {
    :onward => {
      var scan = if bookmark is some(id) { board.onward_from(id) } else { board.iter() }
      while ids.size < size and scan.next() is some(found) { ids.push(found.id) }
    }
    :back => {
      var scan = if bookmark is some(id) { board.back_from(id) } else { board.backward() }
      while ids.size < size and scan.next() is some(found) { ids.push(found.id) }
    }
  }

  ids
}

test "pages of two give each train once, in either direction" {
  (board, ids) = morning_board()
  (direction, pages) = each(
    (Direction.onward, ["Thun Chur", "Basel Lugano", "Zug", ""]),
    (Direction.back, ["Zug Lugano", "Basel Chur", "Thun", ""]),
  )
  var bookmark: DepartureId? = none
  for towns in pages {
    page = direction.page(board, bookmark, 2)
    expect page == towns.words().map(town => ids[town])
    bookmark = page.last()
  }
}

test "a bookmark keeps its place after its train is canceled, or every train" {
  var (board, ids) = morning_board()
  basel = ids["Basel"]
  expect board.cancel(basel) == "Basel"
  board.add(clock(8, 7), "Sion")
  board.add(clock(8, 5), "Olten")
  expect trains(board.onward_from(basel)) == ["Lugano", "Sion", "Zug"]
  expect trains(board.back_from(basel)) == ["Chur", "Olten", "Thun"]

  for id in board.iter().map(found => found.id) { _ = board.cancel(id) }
  expect board.onward_from(basel).count() == 0 and board.back_from(basel).count() == 0
  board.add(clock(8, 7), "Biel")
  expect trains(board.onward_from(basel)) == ["Biel"] and board.back_from(basel).count() == 0
}

test "a bookmark with a different tag is refused, which isn't the same as no more trains" {
  (board, ids) = morning_board()
  var bern = tagged(bern_tag)
  geneva = bern.add(clock(8, 7), "Geneva")
  expect board.onward_from(geneva) fails WrongTag { table_tag: 8_503_000, id_tag: 8_507_000 }
  expect board.back_from(geneva) fails WrongTag { table_tag: 8_503_000, id_tag: 8_507_000 }
  expect board.onward_from(ids["Zug"]).count() == 0
}

test "a bookmark from a copy has a place, even between two of the table's ticks" {
  board = morning_board().0
  var draft = copy board
  arosa = draft.add(clock(8, 7) + 30s, "Arosa")
  expect trains(board.onward_from(arosa)) == ["Zug"]
  expect trains(board.back_from(arosa)) == ["Lugano", "Basel", "Chur", "Thun"]
}

test "a rescheduled train can be on two pages" {
  var (board, ids) = morning_board()
  board.add(clock(8, 45), try board.cancel(ids["Thun"]))
  expect trains(board.onward_from(ids["Chur"])) == ["Basel", "Lugano", "Zug", "Thun"]
}

test "a bookmark is placed by how it compares, if it's canceled or from a table with the same tag" (
  pattern: Pattern,
  other: Pattern,
  seed: u32,
) {
  var rng = random.new(seed), board = DepartureTable<Int>.new(), rows = List<Row>()
  var elsewhere = DepartureTable<Int>.new(), bookmarks = List<DepartureId>()
  if rng.chance(0.3) { elsewhere.serials = Serials.new(last: 1 << 40) }
  for train in 0..300 {
    add_row(edit board, edit rows, pattern.time(train, edit rng), train)
    if train % 20 == 0 {
      bookmarks.push(rows[train].id)
      for time in [rows[train].time, other.time(train, edit rng)] {
        bookmarks.push(elsewhere.add(time, train))
      }
    }
  }

  if rng.chance(0.5) { board.misfit(other, 300, edit rng) }
  for _ in 0..rng.below(301) { expect_cancel(edit board, rows.remove(rng.below(rows.size))) }
  rows.sort_by(row => row.time)
  for bookmark in bookmarks { expect_same_place(board, rows, bookmark) }
}

test "paging repeats nothing and skips nothing that stays, whatever changes between pages" (
  direction: Direction,
  pattern: Pattern,
  later: Pattern,
  seed: u32,
) {
  var rng = random.new(seed), board = DepartureTable<Int>.new()
  var ids = List.filled_by(300, n => board.add(pattern.time(n, edit rng), n))
  at_start = copy ids
  var seen = direction.page(board, none, 10)
  while seen.last() is some(bookmark) {
    if rng.chance(0.5) { _ = board.cancel(bookmark) }
    for _ in 0..rng.below(8) { _ = board.cancel(try rng.choice(ids)) }
    for time in [bookmark.time(), later.time(ids.size, edit rng)] {
      if rng.chance(0.7) { ids.push(board.add(time, ids.size)) }
    }

    page = direction.page(board, bookmark, 1 + rng.below(20))
    if page.is_empty() { break }
    expect page.all(id => board.get(id) is not none)
    seen.extend(page)
  }

  expect Set.of(seen).size == seen.size
  expect (if direction is :onward { seen } else { seen.reversed() }).is_sorted()
  expect at_start.all(id => board.get(id) is none or seen.has(id))
}

test "clearing removes every departure, says how many there were, and keeps the tag" {
  var board = morning_board().0
  expect board.clear() == 5
  expect board.size == 0 and board.is_empty() and board.tag == zurich_tag
  expect board.next_after(clock(0, 0)) is none and board.last_before(clock(23, 0)) is none
  expect board.iter().count() == 0 and board.backward().count() == 0
  expect board.clear() == 0

  var unused = tagged(zurich_tag)
  expect unused.clear() == 0
}

test "clearing doesn't count a canceled train" {
  var (board, ids) = morning_board()
  expect board.cancel(ids["Basel"]) == "Basel"
  expect board.clear() == 4
}

test "a cleared table takes a new timetable" {
  var board = morning_board().0
  board.clear()
  sion = board.add(clock(9, 10), "Sion")
  olten = board.add(clock(9, 5), "Olten")
  biel = board.add(clock(9, 10), "Biel")
  expect trains(board.iter()) == ["Olten", "Sion", "Biel"]
  expect board.iter().map(found => found.id) == [olten, sion, biel]
  expect [olten, sion, biel].all(id => id.tag == zurich_tag)
  expect board.next_after(clock(8, 0))?.train == "Olten" and board.last_before(clock(9, 5)) is none
  expect trains(board.onward_from(sion)) == ["Biel"]
  expect board.cancel(sion) == "Sion"
  expect board.clear() == 2
}

test "clearing a table leaves its copy alone, and clearing the copy leaves the original" {
  var board = morning_board().0
  var draft = copy board
  board.clear()
  expect trains(draft.iter()) == ["Thun", "Chur", "Basel", "Lugano", "Zug"]
  board.add(clock(9, 10), "Sion")
  expect draft.clear() == 5
  expect trains(board.iter()) == ["Sion"]
}

test "a table of trains that can't be copied can be cleared" {
  var board = DepartureTable<Sleeper>.new()
  for n in 0..300 { board.add(minute(n * 37 % 50), Sleeper { berths: [n] }) }
  expect board.clear() == 300
  expect_sound(board)
}

test "an old timetable's id names no train of a later one, and is a bookmark before its time's" {
  var (board, ids) = morning_board()
  expect board.cancel(ids["Basel"]) == "Basel"
  for _ in 0..each(1, 2) { board.clear() }
  for (town, minutes) in [("Sion", 7), ("Biel", 7), ("Olten", 2), ("Brig", 7), ("Arosa", 30)] {
    board.add(clock(8, minutes), town)
  }

  for _, id in ids {
    expect board.get(id) is none
    expect board.cancel(id) is none
  }

  expect trains(board.iter()) == ["Olten", "Sion", "Biel", "Brig", "Arosa"]
  expect trains(board.onward_from(ids["Lugano"])) == ["Sion", "Biel", "Brig", "Arosa"]
  expect trains(board.back_from(ids["Lugano"])) == ["Olten"]
}

// Where each slot's time and train lie, and how wide the slots are.
fn layout_of(board: DepartureTable<Int>) -> (Bool, List<(Tick, Int?)>) {
  slots = List.filled_by(board.slots.size(), slot => {
    train = if board.slots.is_taken(slot) { some(copy board.slots.train(slot)) } else { none }
    (board.slots.tick(slot), train)
  })

  (board.slots.is_narrow(), slots)
}

// The first timetable's serial numbers can be too large for a narrow slot, as after many reissues.
test "each reissue agrees with a plain list, lies as in a new table, and ignores the old ids" (
  tag: Int,
  seed: u32,
) {
  var rng = random.new(seed), board = DepartureTable<Int>.new(tag), old_ids = List<DepartureId>()
  board.serials = Serials.new(last: try rng.choice([0, (1 << 24) - 3, 1 << 40]))
  var pattern = try rng.choice(Pattern.all)
  for issue in 0..4 {
    var unused = DepartureTable<Int>.new(tag), rows = List<Row>()
    if rng.chance(0.5) { pattern = try rng.choice(Pattern.all) }
    for train in 0..rng.below(300) {
      time = pattern.time(train, edit rng)
      add_row(edit board, edit rows, time, train)
      twin = unused.add(time, train)
      if rng.chance(0.2) {
        expect unused.cancel(twin) == train
        old_ids.push(rows[rows.size - 1].id)
        expect_cancel(edit board, try rows.pop())
      }
    }

    if issue > 0 { expect layout_of(board) == layout_of(unused) }
    for id in old_ids {
      expect board.get(id) is none
      expect board.cancel(id) is none
    }

    expect_sound(board)
    expect_same_answers(board, rows, moments_to_ask(rows, edit rng))
    if rng.choice(old_ids) is some(id) {
      expect_same_place(board, rows.sorted_by(row => row.time), id)
    }

    old_ids.extend(rows.map(row => row.id))
    expect board.clear() == rows.size
    expect board.tag == tag
    expect_same_answers(board, [], moments_to_ask(rows, edit rng))
  }
}

test "a change in place shows in every answer, and not in a copy" {
  var (board, ids) = morning_board()
  draft = copy board
  chur = ids["Chur"]
  if edit board.get(chur) is some(train) { train = "Chur, platform 4" }
  next = try board.next_after(clock(8, 2))
  expect next.train == "Chur, platform 4" and next.id == chur
  expect trains(board.back_from(ids["Basel"])) == ["Chur, platform 4", "Thun"]
  expect board.cancel(chur) == "Chur, platform 4"
  expect draft.get(chur) == "Chur"
}

test "a scan that has ended keeps giving none, in either direction" {
  board = morning_board().0
  var onward = board.at(clock(8, 7)), back = board.backward_at(clock(8, 7))
  for town in ["Chur", "Basel", "Lugano"] { expect onward.next()?.train == town }
  for town in ["Lugano", "Basel", "Chur"] { expect back.next()?.train == town }
  for _ in 0..3 {
    expect onward.next() is none
    expect back.next() is none
  }
}

test "a cleared table still refuses another tag's bookmark, and takes its own old ones" {
  var (board, ids) = morning_board()
  var bern = tagged(bern_tag)
  geneva = bern.add(clock(8, 7), "Geneva")
  board.clear()
  expect board.onward_from(geneva) fails WrongTag { table_tag: 8_503_000, id_tag: 8_507_000 }
  expect board.back_from(geneva) fails WrongTag { table_tag: 8_503_000, id_tag: 8_507_000 }
  expect board.onward_from(ids["Basel"]).count() == 0 and board.back_from(ids["Basel"]).count() == 0
}

test "a canceled train's bookmark keeps its place through a finer step and wider slots" {
  var (board, ids) = morning_board()
  basel = ids["Basel"]
  expect board.cancel(basel) == "Basel"
  board.add(clock(8, 7) + 1us, "Sion")
  board.add(earliest, "First")
  expect trains(board.onward_from(basel)) == ["Lugano", "Sion", "Zug"]
  expect trains(board.back_from(basel)) == ["Chur", "Thun", "First"]
  expect trains(board.at(clock(8, 7))) == ["Chur", "Lugano"] and board.get(basel) is none
}

test "times are exact on both sides of the start of 1970" {
  (late, midnight) = (minute(-1), minute(0))
  var board = DepartureTable<Text>.new()
  for (town, time) in [("Chur", late), ("Basel", midnight), ("Thun", late)] {
    board.add(time, town)
  }

  expect board.next_after(midnight - 1us)?.train == "Basel"
  expect board.last_before(midnight - 1us)?.train == "Thun"
  expect board.next_after(late - 1us)?.train == "Chur" and board.last_before(late - 1us) is none
  expect trains(board.between(late + 1us, midnight)) == []
  expect trains(board.between(late, midnight + 1us)) == ["Chur", "Thun", "Basel"]
}

fn enter_days(edit board: DepartureTable<Text>, first: Int, end: Int) {
  for day in first..end {
    for n in 0..500 {
      board.add(minute(day * 1440 + 300 + 7 * n % 1140), "{day}/{n}")
    }
  }
}

test "a copy that's made while days are being entered goes on by itself" {
  var board = DepartureTable<Text>.new()
  for n in 0..60 * 6 { board.add(minute(240 * n), "thin {n}") }
  enter_days(edit board, 10, 20)
  var draft = copy board
  noon = minute(20 * 1440 + 12 * 60)
  extra = draft.add(noon + 30s, "Extra")
  enter_days(edit board, 20, 30)
  enter_days(edit draft, 20, 30)
  expect board.size == 10_360 and draft.size == 10_361
  expect draft.next_after(noon)?.train == "Extra"
  expect draft.cancel(extra) == "Extra"
  expect draft.iter().map(found => found.time) == board.iter().map(found => found.time)
  expect trains(draft.iter()) == trains(board.iter())
}

test "a train that's none is told apart from no train" {
  var board = DepartureTable<Int?>.new()
  id = board.add(clock(8, 7), none)
  expect board.size == 1 and board.next_after(clock(8, 0))?.id == id
  expect board.get(id) is some(none)
  expect board.cancel(id) is some(none)
  expect board.cancel(id) is none
  expect board.is_empty()
}
