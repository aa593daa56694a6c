// How a table's tag keeps its ids apart from other tables'.

import random
import ../departures { DepartureId, DepartureTable, WrongTag }
import ../helpers/boards { bern_tag, clock, tagged, trains, zurich_tag }
import ../helpers/plain_list { Row, add_row, expect_cancel, expect_same_answers, moments_to_ask }
import ../helpers/timetables { Pattern }

fn expect_refused<T: Owned>(edit board: DepartureTable<T>, id: DepartureId) {
  expect board.get(id) is none
  expect not (edit board.get(id) is some(_))
  expect board.cancel(id) is none
  expect board.onward_from(id) fails WrongTag { .. }
  expect board.back_from(id) fails WrongTag { .. }
}

test "a table that's given no tag has tag 0, and so do its ids" {
  var board = DepartureTable<Text>.new()
  id = board.add(clock(8, 7), "Chur")
  expect board.tag == 0 and id.tag == 0
}

test "every query gives the id that add returned, with its table's tag" {
  var zurich = DepartureTable<Text>.new(tag: zurich_tag)
  chur = zurich.add(clock(8, 7), "Chur")
  found = [
    zurich.next_after(clock(8, 0))?.id,
    zurich.at(clock(8, 7)).first()?.id,
    zurich.between(clock(8, 0), clock(9, 0)).first()?.id,
    zurich.starting_at(clock(8, 7)).first()?.id,
    zurich.iter().first()?.id,
  ]

  for id in found { expect id == chur and id?.tag == zurich_tag }
}

test "ids compare by time, then by tag, and then in the order of adding" {
  var zurich = DepartureTable<Text>.new(tag: zurich_tag)
  var bern = DepartureTable<Text>.new(tag: bern_tag)
  geneva = bern.add(clock(8, 7), "Geneva")
  thun = bern.add(clock(8, 2), "Thun")
  chur = zurich.add(clock(8, 7), "Chur")
  basel = zurich.add(clock(8, 7), "Basel")
  ids = [geneva, thun, chur, basel]
  expect ids.all(id => ids.count(other => other == id) == 1)
  expect ids.sorted() == [thun, chur, basel, geneva]
}

test "a copy of a table has its tag, and takes its ids" {
  var zurich = DepartureTable<Text>.new(tag: zurich_tag)
  chur = zurich.add(clock(8, 7), "Chur")
  var draft = copy zurich
  expect draft.tag == zurich_tag
  expect draft.cancel(chur) == "Chur"
  expect zurich.get(chur) == "Chur"
}

test "another station's id doesn't find, change or cancel a train" {
  var zurich = DepartureTable<Text>.new(tag: zurich_tag)
  var bern = DepartureTable<Text>.new(tag: bern_tag)
  chur = zurich.add(clock(8, 7), "Chur")
  bern.add(clock(8, 7), "Geneva")
  expect_refused(edit bern, chur)
  expect trains(zurich.iter()) == ["Chur"] and trains(bern.iter()) == ["Geneva"]
  expect zurich.size == 1 and bern.size == 1
  expect zurich.cancel(chur) == "Chur"
}

test "tags that differ in any way keep two tables' ids apart" {
  tables = each(
    (DepartureTable<Text>.new(), tagged(1)),
    (tagged(1), tagged(-1)),
    (tagged(1), tagged(4_294_967_297)),
    (tagged(Int.min_value()), tagged(Int.max_value())),
  )
  var first = tables.0, second = tables.1
  (chur, geneva) = (first.add(clock(8, 7), "Chur"), second.add(clock(8, 7), "Geneva"))
  expect chur != geneva and (chur < geneva) == (first.tag < second.tag)
  expect_refused(edit first, geneva)
  expect_refused(edit second, chur)
  expect first.get(chur) == "Chur" and second.get(geneva) == "Geneva"
  expect first.cancel(chur) == "Chur"
  expect second.cancel(geneva) == "Geneva"
}

// Both get the same adds, so each id matches one of the other table's in all but its tag.
test "a reissued timetable takes the old one's ids only if it has the same tag" (
  pattern: Pattern,
  tag: Int,
  other_tag: Int,
  seed: u32,
) {
  var rng = random.new(seed), rows = List<Row>(), new_rows = List<Row>()
  var board = DepartureTable<Int>.new(tag)
  var reissued = DepartureTable<Int>.new(if rng.chance(0.2) { tag } else { other_tag })
  for train in 0..300 {
    time = pattern.time(train, edit rng)
    add_row(edit board, edit rows, time, train)
    add_row(edit reissued, edit new_rows, time, train)
  }

  if reissued.tag == tag {
    for row in rows { expect_cancel(edit reissued, row) }
    new_rows.clear()
  } else {
    for row in rows { expect_refused(edit reissued, row.id) }
  }

  expect_same_answers(board, rows, moments_to_ask(rows, edit rng))
  expect_same_answers(reissued, new_rows, moments_to_ask(rows, edit rng))
}
