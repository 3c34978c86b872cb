// Counts tiles by lot.
//
// In a large stock, most lots are one tile. A bit says that a lot's first has been seen, so that
// the cache holds all that's touched, and the counts of the rest mostly stay unused pages of zeros.
import masks

pub type Tally { firsts: List<u64>, repeats: List<u32>, pub readonly has_repeats: Bool = false }

pub fn Tally.new(lot_count: Size) -> Tally {
  Tally { firsts: List.filled(lot_count.ceil_div(64), 0), repeats: List.filled(lot_count, 0) }
}

inline fn bit_of(lot: u32) -> u64 { u64(1) << (lot % 64) }

pub inline fn Tally.has(self, lot: u32) -> Bool { @firsts[lot / 64] & bit_of(lot) != 0 }

pub inline fn Tally.count(self, lot: u32) -> u32 {
  if @has(lot) { 1 + @repeats[lot] } else { 0 }
}

// How many lots it has any tile of.
pub simd fn Tally.lots_seen(self) -> Int { @firsts.sum(word => word.count_ones()) }

pub inline fn Tally.add(edit self, lot: u32) {
  if @has(lot) {
    @repeats[lot] += 1
    @has_repeats = true
  } else {
    @firsts[lot / 64] |= bit_of(lot)
  }
}

// The other tally has to be for the same stock.
pub fn Tally.add_all(edit self, other: Tally) {
  for at, word in other.firsts {
    var in_both = @firsts[at] & word
    @firsts[at] |= word
    while in_both != 0 {
      @add(u32(at * 64 + masks.first_set_bit(in_both)))
      in_both = masks.clear_first_set_bit(in_both)
    }
  }

  if other.has_repeats {
    for lot, repeats in other.repeats { @repeats[lot] += repeats }
    @has_repeats = true
  }
}
