// The tiles that the artists have placed themselves.
import masks
import ./bit_list
import ./problem { refuse }
import ./stock { Stock }
import ./tally { Tally }

// Positions are kept in pages of 64. A page takes memory only once one of them is pinned.
pub const page_size = 64

pub type Pins {
  pub readonly count: Size = 0,
  pub readonly pinned: List<u64>,  // a bit for each position
  pub readonly used: Tally,        // the pinned tiles of each lot
  page_starts: List<u32>,          // where each page is in `lots`
  lots: List<u32> = [],
}

pub fn Pins.new(lots: Stock, positions: Size) -> Pins {
  pages = positions.ceil_div(page_size)
  Pins {
    pinned: List.filled(pages, 0),
    used: Tally(lots.lot_count),
    page_starts: List.filled(pages, 0),
  }
}

// The lot whose tile is pinned here, if any is.
pub inline fn Pins.lot_at(self, position: Size) -> u32? {
  if not bit_list.is_set(@pinned, position) { return none }
  @lots[@page_starts[position / page_size] + position % page_size]
}

// How many of a lot's tiles aren't pinned.
pub inline fn Pins.left_of(self, lots: Stock, lot: u32) -> u32 {
  if lots.has_only_single_tiles() {
    u32(Int(not @used.has(lot)))
  } else {
    lots.count(lot) - @used.count(lot)
  }
}

// Calls `visit` with each pinned position in the pages `from..to`, in order, and its lot.
pub inline fn Pins.each_in(self, from: Size, to: Size, visit: fn(Size, u32)) {
  for page in from..to {
    var left = @pinned[page]
    while left != 0 {
      offset = masks.first_set_bit(left)
      visit(page * page_size + offset, @lots[@page_starts[page] + offset])
      left = masks.clear_first_set_bit(left)
    }
  }
}

// Repeating a pin changes nothing, so that the artists' file can overlap a finished panel's list.
pub inline fn Pins.add(edit self, lots: Stock, position: u32, lot: u32) {
  require lot < @used.lot_count()

  if @lot_at(position) is some(earlier) {
    if earlier == lot { return }
    refuse("\"{lots.name(earlier)}\" is already pinned there")
  }

  in_stock = lots.count(lot)
  if @used.count(lot) >= in_stock {
    refuse("\"{lots.name(lot)}\" is pinned more often than the {in_stock} in the stock")
  }

  (page, offset) = (position / page_size, position % page_size)
  if @pinned[page] == 0 {
    @page_starts[page] = u32(@lots.size)
    @lots.grow_by(page_size, 0)
  }

  @pinned[page] |= u64(1) << offset
  @lots[@page_starts[page] + offset] = lot
  @used.add(lot)
  @count += 1
}
