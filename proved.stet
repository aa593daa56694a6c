// Laws about any sequence of calls, proved as a user of the package would, from its public claims.
// This file is only here for its proofs.

import ./departures { DepartureId, DepartureTable, is_in_id_order, with_train }

pub type Change = add(Moment, Text) | cancel(DepartureId) | clear

inline fn Change.apply(self, edit board: DepartureTable<Text>) {
  match self {
    :add(time, train) => board.add(time, train)
    :cancel(id) => _ = board.cancel(id)
    :clear => board.clear()
  }
}

fn Change.removes(self, id: DepartureId) -> Bool {
  self is :clear or (self is :cancel(canceled) and canceled == id)
}

spec fn lists(board: DepartureTable<Text>, id: DepartureId, train: Text) -> Bool {
  id.tag == board.tag and any row in board.listing() { id.names(row) and row.train == train }
}

// A train stays at its time until it's canceled itself or the table is cleared, whatever refits
// that takes.
pub fn train_is_never_lost(
  edit board: DepartureTable<Text>,
  time: Moment,
  train: Text,
  changes: [Change],
) -> DepartureId {
  claim result.time() == time
  claim changes.any(change => change.removes(result)) or lists(board, result, train)

  added = board.add(time, train)
  for done, change in changes {
    invariant changes[..done].any(earlier => earlier.removes(added)) or lists(board, added, train)

    change.apply(edit board)
  }

  added
}

// Whatever the tag is, an id gets and cancels its train until that train is removed.
pub fn id_works_in_its_table(
  edit board: DepartureTable<Text>,
  time: Moment,
  train: Text,
  changes: [Change],
) -> Bool {
  claim result

  added = train_is_never_lost(edit board, time, train, changes)
  if changes.any(change => change.removes(added)) { return true }
  proof board.get_finds_train(added)
  board.get(added) == train and board.cancel(added) == train
}

// No id from one table finds or cancels a train in a table with a different tag.
pub fn id_is_refused_elsewhere(
  edit board: DepartureTable<Text>,
  edit other: DepartureTable<Text>,
  time: Moment,
  changes: [Change],
) -> Bool {
  require board.tag != other.tag
  claim result

  added = board.add(time, "Chur")
  for change in changes { change.apply(edit other) }
  other.get(added) is none and other.cancel(added) is none
}

// Ids compare by time, and then by tag. `later_add_gets_greater_id` settles the ties.
pub fn ids_compare_by_time_then_tag(first: DepartureId, second: DepartureId) -> Bool {
  claim if first.time() != second.time() { result == (first.time() < second.time()) }
  claim if first.time() == second.time() and first.tag != second.tag {
    result == (first.tag < second.tag)
  }

  first < second
}

pub fn canceled_train_never_returns(
  edit board: DepartureTable<Text>,
  id: DepartureId,
  changes: [Change],
) -> Bool {
  claim result

  proof board.listing_is_sound()
  if board.cancel(id) is none { return true }
  for change in changes {
    invariant board.has_issued(id) and every row in board.listing() { not id.names(row) }

    change.apply(edit board)
  }

  proof board.get_finds_train(id)
  board.get(id) is none
}

// An id from before a clearing never finds or cancels a train of a later timetable.
pub fn old_id_names_no_new_train(
  edit board: DepartureTable<Text>,
  time: Moment,
  before: [Change],
  after: [Change],
) -> Bool {
  claim result

  id = board.add(time, "Chur")
  for change in before {
    invariant board.has_issued(id) and id.tag == board.tag

    change.apply(edit board)
  }

  board.clear()
  for change in after {
    invariant board.has_issued(id) and every row in board.listing() { not id.names(row) }

    change.apply(edit board)
  }

  proof board.get_finds_train(id)
  board.get(id) is none and board.cancel(id) is none
}

// Returns a copy that was made before the table was cleared.
pub fn clearing_leaves_copy_alone(edit board: DepartureTable<Text>) -> DepartureTable<Text> {
  claim identical(result, old board)
  claim board.is_empty() and board.tag == old board.tag

  draft = copy board
  board.clear()
  draft
}

// The listing is in the order of its ids, so this is also the order that they're scanned in.
pub fn later_add_gets_greater_id(
  edit board: DepartureTable<Text>,
  time: Moment,
  changes: [Change],
) -> Bool {
  claim result

  first = board.add(time, "first")
  for change in changes {
    invariant board.has_issued(first) and first.tag == board.tag

    change.apply(edit board)
  }

  first < board.add(time, "second")
}

// A user who changes a train in place has to prove that the table keeps its claims. This shows that
// it takes no steps.
pub fn edit_in_place(edit board: DepartureTable<Text>, id: DepartureId) {
  if edit board.get(id) is some(train) { train.add(", platform 4") }
}

// An edit through `get` changes the train that it names, and nothing else. A function that lends a
// place has no claims, so this one needs a lemma from inside the package.
pub fn edit_changes_one_train(edit board: DepartureTable<Text>, id: DepartureId, new: Text) {
  claim if id.tag == old board.tag {
    identical(board.listing(), with_train((old board).listing(), id, new))
  } else {
    identical(board, old board)
  }

  claim board.tag == old board.tag
  claim if (old board).is_fitted() { board.is_fitted() }
  claim never panics
  claim terminates

  if edit board.get(id) is some(train) { train = new }
  proof if id.tag == board.tag { board.follows_edit(old board, id, new) }
}

pub type Direction = onward | back

// What happens while a traveler pages through the board.
pub type Step = change(Change) | page(Size)

// Whether a traveler who goes this way comes to `first` before `second`.
spec fn Direction.leads(self, first: DepartureId, second: DepartureId) -> Bool {
  if self is :onward { first < second } else { second < first }
}

spec fn Direction.orders(self, ids: [DepartureId]) -> Bool {
  every j in 0..ids.size {
    every i in 0..j { @leads(ids[i], ids[j]) }
  }
}

spec fn has_departure(board: DepartureTable<Text>, id: DepartureId) -> Bool {
  id.tag == board.tag and any row in board.listing() { id.names(row) }
}

// Pages from `start`, with any changes between the pages, and then reads to the end. The result is
// `start` and each id that was seen. None is repeated, and `watched`, which can be any departure
// that lies ahead and is never removed, isn't skipped.
pub fn paging_misses_nothing(
  edit board: DepartureTable<Text>,
  direction: Direction,
  start: DepartureId,
  steps: [Step],
  watched: DepartureId,
) -> List<DepartureId> {
  spec is_due = has_departure(old board, watched)
    and direction.leads(start, watched)
    and not steps.any(step => step is :change(change) and change.removes(watched))

  require start.tag == board.tag
  claim succeeds and direction.orders(result)
  claim if is_due { succeeds and result.has(watched) }

  var seen: List<DepartureId> = [start]
  for step in steps {
    invariant board.tag == old board.tag and is_trail(seen, direction, board.tag)
    invariant if is_due {
      has_departure(board, watched) and direction.awaits(seen, watched)
    }

    match step {
      :change(change) => change.apply(edit board)
      :page(size) => direction.read_page(board, edit seen, size, watched)
    }
  }

  direction.read_page(board, edit seen, Int.max_value(), watched)
  seen
}

// Whether `seen` is in order, and ends with an id that this table takes as a bookmark.
spec fn is_trail(seen: [DepartureId], direction: Direction, tag: Int) -> Bool {
  seen.size > 0 and seen[seen.size - 1].tag == tag and direction.orders(seen)
}

// Whether `watched` has been seen, or still lies ahead.
spec fn Direction.awaits(self, seen: [DepartureId], watched: DepartureId) -> Bool {
  seen.has(watched) or (seen.size > 0 and @leads(seen[seen.size - 1], watched))
}

// Adds up to `size` ids to `seen`, going on from its last. `watched` is only here for the claims.
fn Direction.read_page(
  self,
  board: DepartureTable<Text>,
  edit seen: List<DepartureId>,
  size: Int,
  watched: DepartureId,
) {
  spec is_due = has_departure(board, watched) and @awaits(old seen, watched)

  proved require is_trail(seen, self, board.tag)
  claim succeeds and is_trail(seen, self, board.tag)
  claim if is_due { @awaits(seen, watched) }
  claim if is_due and seen.size - old seen.size < size { seen.has(watched) }

  proof board.listing_is_sound()
  before = seen.size
  match self {
    :onward => {
      var scan = board.onward_from(seen[before - 1])
      while seen.size - before < size and scan.next() is some(found) {
        invariant is_trail(seen, self, board.tag)
          and scan.tag() == board.tag
          and seen.size >= before
        invariant is_in_id_order(scan.remaining())
        invariant every row in scan.remaining() { seen[seen.size - 1].is_before(row) }
        invariant if is_due {
          seen.has(watched) or any row in scan.remaining() { watched.names(row) }
        }

        seen.push(found.id)
      }
    }
    :back => {
      var scan = board.back_from(seen[before - 1])
      while seen.size - before < size and scan.next() is some(found) {
        // The argument is the same as going onward, with the order reversed.
        invariant is_trail(seen, self, board.tag)
          and scan.tag() == board.tag
          and seen.size >= before
        invariant is_in_id_order(scan.remaining().reversed())
        invariant every row in scan.remaining() { seen[seen.size - 1].is_after(row) }
        invariant if is_due {
          seen.has(watched) or any row in scan.remaining() { watched.names(row) }
        }

        seen.push(found.id)
      }
    }
  }
}
