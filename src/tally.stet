// Counts tiles by lot.
//
// In a large stock, most lots are one tile. A bit says that a lot's first has been seen, so that
// the cache holds all that's touched, and the counts of the rest mostly stay unused pages of zeros.

pub type Tally { firsts: List<u64>, repeats: List<u32> }

pub fn Tally.new(lot_count: Size) -> Tally {
  Tally { firsts: List.filled(lot_count.ceil_div(64), 0), repeats: List.filled(lot_count, 0) }
}

inline fn bit_of(lot: u32) -> u64 { u64(1) << (lot % 64) }

pub inline fn Tally.count(self, lot: u32) -> u32 {
  if @firsts[lot / 64] & bit_of(lot) == 0 { 0 } else { 1 + @repeats[lot] }
}

pub inline fn Tally.add(edit self, lot: u32) {
  edit word = @firsts[lot / 64]
  if word & bit_of(lot) == 0 { word |= bit_of(lot) } else { @repeats[lot] += 1 }
}
