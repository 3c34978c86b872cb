// The tiles that the artists have placed themselves.
import ./bit_list { SetBits }
import ./problem { refuse }
import ./stock { Stock }
import ./tally { Tally }

// Positions are kept in pages of 64. A page takes memory only once one of them is pinned.
pub const page_size = 64

pub type Pins {
  pub readonly position_count: Size,
  pub readonly count: Size = 0,
  pub readonly pinned: List<u64>,  // a bit for each position
  pub readonly used: Tally,        // the pinned tiles of each lot
  page_starts: List<u32>,          // where each page is in `lots`
  lots: List<u32> = [],
}
  claim @pinned.size == @page_starts.size == @position_count.ceil_div(page_size)
  claim every position in @position_count..@pinned.size * page_size {
    not bit_list.has(@pinned, position)
  }
  // Each page that's in use has a part of `lots` to itself.
  claim every page, start in @page_starts { @pinned[page] == 0 or start + page_size <= @lots.size }
  claim every page, start in @page_starts {
    every other, other_start in @page_starts {
      if page != other and @pinned[page] != 0 and @pinned[other] != 0 {
        start + page_size <= other_start or other_start + page_size <= start
      }
    }
  }
  // The counts are those of the pins.
  claim @count == bit_list.count_before(@pinned, @position_count)
  claim every position in 0..@position_count { @pin_at(position) < @used.lot_count() }
  claim every lot in 0..@used.lot_count() {
    @used.tiles_of(lot)
      == range_list(0, @position_count).count(position => @pin_at(position) == lot)
  }

// The lot whose tile is pinned here, or else -1.
pub spec fn Pins.pin_at(self, position: Int) -> Int {
  if not bit_list.has(@pinned, position) { return -1 }
  start = @page_starts.get(position / page_size) else 0
  Int(@lots.get(start + position % page_size) else 0)
}

// The positions that aren't pinned, in wall order.
pub spec fn Pins.free_positions(self) -> [Int] {
  range_list(0, @position_count).filter(position => not bit_list.has(@pinned, position))
}

// They're for a wall with this many positions, and the stock has all the tiles that they need.
pub spec fn Pins.are_for(self, lots: Stock, position_count: Int) -> Bool {
  @position_count == position_count
    and @used.lot_count() == lots.lot_count
    and every lot, count in lots.all_counts() { @used.tiles_of(lot) <= count }
}

// Any tile that's pinned at this position is there. `tiles` has the lot at each position.
pub spec fn is_kept(tiles: [u32], fixed: Pins, position: Int) -> Bool {
  fixed.pin_at(position) == -1
    or (0 <= position < tiles.size and tiles[position] == fixed.pin_at(position))
}

pub spec fn has_every_pin(tiles: [u32], fixed: Pins) -> Bool {
  every position in 0..fixed.position_count { is_kept(tiles, fixed, position) }
}

pub fn Pins.new(lots: Stock, position_count: Size) -> Pins {
  claim result.are_for(lots, position_count)
  claim every position in 0..position_count { result.pin_at(position) == -1 }

  pages = position_count.ceil_div(page_size)
  Pins {
    position_count,
    pinned: List.filled(pages, 0),
    used: Tally(lots.lot_count),
    page_starts: List.filled(pages, 0),
  }
}

// The lot whose tile is pinned here, if any is.
pub inline fn Pins.lot_at(self, position: Size) -> u32? {
  claim @pin_at(position) == if result is some(lot) { Int(lot) } else { -1 }

  if bit_list.is_set(@pinned, position) { @pinned_lot(position) } else { none }
}

// The same, for a position that's known to be pinned.
pub inline fn Pins.pinned_lot(self, position: Size) -> u32 {
  proved require bit_list.has(@pinned, position)
  claim result == @pin_at(position)

  @lots[@page_starts[position / page_size] + position % page_size]
}

// How many of a lot's tiles aren't pinned.
pub inline fn Pins.left_of(self, lots: Stock, lot: u32) -> u32 {
  claim if @are_for(lots, @position_count) and lot < lots.lot_count {
    result == lots.all_counts()[lot] - @used.tiles_of(lot)
  }

  if lots.has_only_single_tiles() {
    u32(Int(not @used.has(lot)))
  } else {
    lots.count(lot) - @used.count(lot)
  }
}

// The pinned positions in the pages `from..to`, in order.
pub inline fn Pins.in_pages(self, from: Size, to: Size) -> SetBits {
  bit_list.set_bits(@pinned, from, to)
}

// Repeating a pin changes nothing, so that the artists' file can overlap a finished panel's list.
pub inline fn Pins.add(edit self, lots: Stock, position: u32, lot: u32) {
  require position < @position_count, lot < @used.lot_count()
  spec earlier_pin = (old self).pin_at(position)
  claim if (old self).are_for(lots, old @position_count) { @are_for(lots, old @position_count) }

  // A pin is refused only if another tile is pinned there, or the lot has no tile left.
  claim if (old self).are_for(lots, old @position_count) and earlier_pin != lot {
    fails == (earlier_pin != -1 or (old @used).tiles_of(lot) == lots.all_counts()[lot])
  }

  claim if earlier_pin == lot { succeeds }

  // No pin is ever moved or lost.
  claim every other in 0..@position_count {
    @pin_at(other)
      == if succeeds and other == position { Int(lot) } else { (old self).pin_at(other) }
  }

  if @lot_at(position) is some(earlier) {
    if earlier == lot { return }
    refuse("\"{lots.name(earlier)}\" is already pinned there")
  }

  in_stock = lots.count(lot)
  if @used.count(lot) >= in_stock {
    refuse("\"{lots.name(lot)}\" is pinned more often than the {in_stock} in the stock")
  }

  (page, offset) = (position / page_size, position % page_size)
  if @pinned[page] == 0 {
    @page_starts[page] = u32(@lots.size)
    @lots.grow_by(page_size, 0)
  }

  bit_list.set(edit @pinned, position)
  @lots[@page_starts[page] + offset] = lot
  @used.add(lot)
  @count += 1
  prove every other in 0..@position_count {
    @pin_at(other) == if other == position { Int(lot) } else { (old self).pin_at(other) }
  }

  proof count_differs_at(
    range_list(0, @position_count),
    position,
    other => bit_list.has(@pinned, other),
    other => bit_list.has(old @pinned, other),
  )

  prove every counted in 0..@used.lot_count() {
    @used.tiles_of(counted)
      == range_list(0, @position_count).count(other => @pin_at(other) == counted)
  } by {
    count_differs_at(
      range_list(0, @position_count),
      position,
      other => @pin_at(other) == counted,
      other => (old self).pin_at(other) == counted,
    )
  }
}
