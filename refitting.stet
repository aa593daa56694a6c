// Fits the curve to a region again, and moves the region's departures to their new homes.
//
// A refit works in place, and only moves a train by swapping two slots.

part of departures

// The table grows when more than this percentage of its slots are taken.
const max_load = 75

// A refit leaves at most this percentage of a piece's slots taken.
const max_piece_load = 90

// A departure counts as just added for this many adds, so that several hot spots can take turns.
const recent_adds = 32

// The pieces from `first` up to `end`, which hold `count` departures.
type Region { first: Int, end: Int, count: Int }

fn Region.width(self) -> Int { @end - @first }

// Returns how many pieces that many departures fill halfway.
fn pieces_for(count: Int) -> Int { count / (piece_size / 2) + 1 }

fn DepartureTable.piece_count(self) -> Int { @slots.size / piece_size }

fn DepartureTable.is_overloaded(self) -> Bool { @size * 100 > @slots.size * max_load }

fn DepartureTable.is_mostly_gaps(self) -> Bool { @piece_count() > 2 * pieces_for(@size) }

// Resizes the table to be half full.
fn DepartureTable.refit_all(edit self) {
  @gather(Region { first: 0, end: @piece_count(), count: @size })
  @slots.truncate(pieces_for(@size) * piece_size)
  @occupancy = Occupancy.new(1)
  @curve = Curve.new(1)
  @grow_to(pieces_for(@size))
  @slots.shrink_to_fit()
  @spread(Region { first: 0, end: @piece_count(), count: @size })
  @curve.refresh_if_stale()
}

// Refits the smallest region around a crowded spot that has enough gaps. One that reaches the end
// of the array gets new pieces instead, so adding later and later times never disturbs the rest.
fn DepartureTable.refit_around(edit self, edge: Int) {
  piece = max(edge - 1, 0) / piece_size
  var region = Region { first: piece, end: piece + 1, count: @count_in(piece, piece + 1) }
  while region.end < @piece_count() and region.count > @capacity_of(region) {
    region = @widened(region)
  }

  hot_rank = if @is_hot_spot(edge) { some(@count_before(edge, region)) } else { none }
  @gather(region)
  if region.end == @piece_count() {
    @grow_to(region.first + pieces_for(region.count))
    region.end = @piece_count()
  }

  if hot_rank is some(rank) { @spread_apart(region, rank) } else { @spread(region) }
}

// Returns true if a departure next to `edge` was only just added, as happens when a timetable is
// loaded in order, in reverse or all at one time. The next ones are likely to land there too.
fn DepartureTable.is_hot_spot(self, edge: Int) -> Bool {
  neighbors = @slots[max(edge - 1, 0)..min(edge + 1, @slots.size)]
  neighbors.any(slot => @next_serial - slot.id.serial <= recent_adds)
}

fn DepartureTable.count_before(self, edge: Int, region: Region) -> Int {
  piece = edge / piece_size
  in_same_piece = @slots[piece * piece_size..edge].count(slot => slot.train is not none)
  @count_in(region.first, piece) + in_same_piece
}

// Returns how many departures a region may be refitted with. As in a packed memory array, wider
// regions have to be emptier, so that a costly refit pays for many cheap ones inside it.
fn DepartureTable.capacity_of(self, region: Region) -> Int {
  (level, levels) = (u64(region.width()).bit_width(), u64(@piece_count()).bit_width())
  blended_load = max_load * level + max_piece_load * (levels - level)
  region.width() * piece_size * blended_load / (100 * levels)
}

// Makes a region about twice as wide.
fn DepartureTable.widened(self, region: Region) -> Region {
  margin = region.width().ceil_div(2)
  (first, end) = (max(region.first - margin, 0), min(region.end + margin, @piece_count()))
  count = @count_in(first, region.first) + region.count + @count_in(region.end, end)
  Region { first, end, count }
}

fn DepartureTable.count_in(self, first_piece: Int, end_piece: Int) -> Int {
  var count = 0
  for piece in first_piece..end_piece { count += @occupancy.word(piece).count_ones() }
  count
}

fn DepartureTable.grow_to(edit self, piece_count: Int) {
  for _ in @slots.size..piece_count * piece_size { @slots.push(Slot { id: last_id, train: none }) }
  @occupancy.grow_to(piece_count)
  @curve.grow_to(piece_count)
}

// Packs a region's departures at its start. The region isn't usable again until it's spread.
fn DepartureTable.gather(edit self, region: Region) {
  var packed_end = region.first * piece_size
  for piece in region.first..region.end {
    var taken = @occupancy.word(piece)
    while taken != 0 {
      @slots.swap(packed_end, piece * piece_size + taken.trailing_zeros())
      packed_end += 1
      taken &= taken - 1
    }
  }
}

fn DepartureTable.spread(edit self, region: Region) {
  @spread_from(region.first * piece_size, region)
}

// Shares the departures that are packed at `source` evenly among a region's pieces. It starts with
// the last piece, so that each departure moves into a gap.
fn DepartureTable.spread_from(edit self, source: Int, region: Region) {
  var left = region.count
  for piece in reverse region.first..region.end {
    share = left / (piece - region.first + 1)
    left -= share
    @fit_piece(piece, source + left, share)
  }
}

// Spreads a region so that its spare pieces are left empty, just after its first `rank` departures.
fn DepartureTable.spread_apart(edit self, region: Region, rank: Int) {
  per_piece = @capacity_of(region) / region.width()
  spare = Region {
    first: region.first + rank.ceil_div(per_piece),
    end: region.end - (region.count - rank).ceil_div(per_piece),
    count: 0,
  }

  if spare.width() <= 0 { return @spread(region) }

  // The later departures are still packed right after the earlier ones.
  start = region.first * piece_size
  @spread_from(start + rank, Region {
    first: spare.end,
    end: region.end,
    count: region.count - rank,
  })

  @spread(spare)
  @spread(Region { first: region.first, end: spare.first, count: rank })
}

// Fits a piece to the `count` departures that are packed at `source`, and moves each as near to its
// home as the others allow. The pieces after it have to be in place.
fn DepartureTable.fit_piece(edit self, piece: Int, source: Int, count: Int) {
  start = piece * piece_size
  var next_id = @slots.get(start + piece_size)?.id else last_id
  end_time = next_id.micros
  start_time = if count > 0 { @slots[source].id.micros } else { end_time }

  var offset = piece_size, taken = u64(0)
  for rank in reverse 0..count {
    home = offset_in_piece(@slots[source + rank].id.micros, start_time, end_time)
    offset = home.clamp(rank, offset - 1)
    @slots.swap(source + rank, start + offset)
    taken |= bit(offset)
  }

  for index in reverse start..start + piece_size {
    edit slot = @slots[index]
    if slot.train is none { slot.id = next_id } else { next_id = slot.id }
  }

  @occupancy.set_word(piece, taken)
  @curve.set_knot(piece, start_time)
}
