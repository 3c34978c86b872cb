// Counts tiles by lot.
//
// In a large stock, most lots are one tile. A bit says that a lot's first has been seen, so that
// the cache holds all that's touched, and the counts of the rest mostly stay unused pages of zeros.
import masks
import ./bit_list

pub type Tally { firsts: List<u64>, repeats: List<u32>, pub readonly has_repeats: Bool = false }
  claim @firsts.size == @repeats.size.ceil_div(64)
  claim every lot in @repeats.size..@firsts.size * 64 { not bit_list.has(@firsts, lot) }
  claim every lot, repeats in @repeats { repeats == 0 or bit_list.has(@firsts, lot) }
  claim every repeats in @repeats { repeats < u32.max_value() }
  claim @has_repeats == any repeats in @repeats { repeats > 0 }

pub fn Tally.lot_count(self) -> Size { @repeats.size }

// How many of a lot's tiles have been counted.
pub spec fn Tally.tiles_of(self, lot: Int) -> Int {
  if 0 <= lot < @repeats.size { Int(bit_list.has(@firsts, lot)) + @repeats[lot] } else { 0 }
}

pub fn Tally.new(lot_count: Size) -> Tally {
  claim result.lot_count() == lot_count
  claim every lot in 0..lot_count { result.tiles_of(lot) == 0 }

  Tally { firsts: List.filled(lot_count.ceil_div(64), 0), repeats: List.filled(lot_count, 0) }
}

pub inline fn Tally.has(self, lot: u32) -> Bool {
  claim result == (@tiles_of(lot) > 0)

  bit_list.is_set(@firsts, lot)
}

pub inline fn Tally.count(self, lot: u32) -> u32 {
  claim result == @tiles_of(lot)

  if @has(lot) { 1 + @repeats[lot] } else { 0 }
}

pub fn Tally.has_one_of_each(self) -> Bool {
  claim result == every lot in 0..@lot_count() { @tiles_of(lot) == 1 }

  proof bit_list.count_is_full(@firsts, @repeats.size)
  not @has_repeats and bit_list.count(@firsts) == @repeats.size
}

pub inline fn Tally.add(edit self, lot: u32) {
  proved require lot < @lot_count() and @tiles_of(lot) < u32.max_value()
  claim never panics
  claim @lot_count() == (old self).lot_count()
  claim every other in 0..@lot_count() {
    @tiles_of(other) == (old self).tiles_of(other) + Int(other == lot)
  }

  if @has(lot) {
    @repeats[lot] += 1
    @has_repeats = true
  } else {
    bit_list.set(edit @firsts, lot)
  }
}

pub fn Tally.add_all(edit self, other: Tally) {
  proved require other.lot_count() == @lot_count()
  proved require every lot in 0..@lot_count() {
    @tiles_of(lot) + other.tiles_of(lot) <= u32.max_value()
  }

  claim never panics
  claim @lot_count() == (old self).lot_count()
  claim every lot in 0..@lot_count() {
    @tiles_of(lot) == (old self).tiles_of(lot) + other.tiles_of(lot)
  }

  for at, word in other.firsts {
    invariant @repeats.size == other.repeats.size and @firsts.size == other.firsts.size
    invariant every lot in 0..@firsts.size * 64 {
      bit_list.has(@firsts, lot)
        == (bit_list.has(old @firsts, lot) or (lot < at * 64 and bit_list.has(other.firsts, lot)))
    }

    invariant every lot, repeats in @repeats {
      repeats
        == (old @repeats)[lot] + Int(
          lot < at * 64 and bit_list.has(old @firsts, lot) and bit_list.has(other.firsts, lot)
        )
    }

    var in_both = @firsts[at] & word
    spec (before, shared_bits) = (@repeats, in_both)
    prove every k in 0..64 {
      has_bit(in_both, k) == (has_bit(@firsts[at], k) and has_bit(word, k))
        and has_bit(@firsts[at] | word, k) == (has_bit(@firsts[at], k) or has_bit(word, k))
    }

    prove every k in 0..64 {
      has_bit(@firsts[at], k) == bit_list.has(@firsts, at * 64 + k)
    }

    @firsts[at] |= word
    while in_both != 0 {
      invariant every k in 0..64 { has_bit(shared_bits, k) or not has_bit(in_both, k) }
      invariant every lot, repeats in @repeats {
        repeats
          == before[lot]
            + Int(has_bit(shared_bits, lot - at * 64) and not has_bit(in_both, lot - at * 64))
      }

      @repeats[at * 64 + masks.first_set_bit(in_both)] += 1
      @has_repeats = true
      in_both = masks.clear_first_set_bit(in_both)
    }
  }

  if other.has_repeats {
    spec before = @repeats
    for lot, repeats in other.repeats {
      invariant every k, sum in @repeats {
        sum == before[k] + if k < lot { other.repeats[k] } else { 0 }
      }

      @repeats[lot] += repeats
    }

    @has_repeats = true
  }
}
