// Why the arrays have just the positions and the tiles that aren't pinned.
part of swatches

spec fn position_left_at(pinned: [u64], index: Int) -> Int {
  decreases max(index, 0)

  rank = count_before(pinned, index)
  if bit_list.has(pinned, index) and rank < index { position_left_at(pinned, rank) } else { index }
}

spec fn is_listed_at(swatch: Swatch, pixels: [Rgb], pinned: [u64], index: Int) -> Bool {
  swatch.id() == position_left_at(pinned, index) and is_position(swatch, pixels)
}

// What's left after the pins, once those before `end` have been swapped to the front.
spec fn left_behind(pinned: [u64], end: Int) -> [Int] {
  range_list(count_before(pinned, end), end).map(index => position_left_at(pinned, index))
}

proof fn swapping_leaves_the_rest(pinned: [u64], end: Int) {
  require end >= 0
  decreases end
  claim is_permutation(
    left_behind(pinned, end),
    range_list(0, end).filter(position => not bit_list.has(pinned, position)),
  )

  if end > 0 {
    swapping_leaves_the_rest(pinned, end - 1)
    before = left_behind(pinned, end - 1)
    prove count_before(pinned, end)
      == count_before(pinned, end - 1) + Int(bit_list.has(pinned, end - 1))
    if not bit_list.has(pinned, end - 1) {
      prove left_behind(pinned, end) == before + [end - 1]
    } else if before.size > 0 {
      prove left_behind(pinned, end) == before[1..] + [before[0]]
      prove is_permutation(left_behind(pinned, end), before)
    } else {
      prove left_behind(pinned, end) == before
    }
  }
}

proof fn free_positions_are_left(fixed: Pins, ids: [Int]) {
  require ids.size == fixed.position_count - fixed.count
  require every i, id in ids { id == position_left_at(fixed.pinned, fixed.count + i) }
  claim is_permutation(ids, fixed.free_positions())

  swapping_leaves_the_rest(fixed.pinned, fixed.position_count)
  prove ids == left_behind(fixed.pinned, fixed.position_count)
}

spec fn tiles_of_lot(lots: Stock, fixed: Pins, lot: Int) -> [Swatch] {
  claim result.size == left_in(lots, fixed, lot)
  claim every tile in result { tile == tile_from(lots, lot) }

  range_list(0, left_in(lots, fixed, lot)).map(_ => tile_from(lots, lot))
}

spec fn tiles_of_lots(lots: Stock, fixed: Pins, ids: [u32]) -> [Swatch] {
  last = ids.last() else return []
  tiles_of_lots(lots, fixed, ids[..ids.size - 1]) + tiles_of_lot(lots, fixed, last)
}

// The tiles that are left in the lots `from..to`.
spec fn tiles_left(lots: Stock, fixed: Pins, from: Int, to: Int) -> [Swatch] {
  decreases to - from

  if to <= from {
    []
  } else {
    tiles_left(lots, fixed, from, to - 1) + tiles_of_lot(lots, fixed, to - 1)
  }
}

spec fn are_found(
  lots: Stock,
  fixed: Pins,
  ids: [u32; batch_size],
  measured: [Rgb; batch_size],
  size: Int,
) -> Bool {
  0 <= size <= batch_size and every i in 0..size {
    ids[i] < lots.lot_count
      and left_in(lots, fixed, ids[i]) > 0
      and measured[i] == lots.color_of(ids[i])
  }
}

proof fn next_lot_is_found(lots: Stock, fixed: Pins, ids: [u32], from: Int, lot: u32) {
  require from <= lot, tiles_of_lots(lots, fixed, ids) == tiles_left(lots, fixed, from, lot)
  claim tiles_left(lots, fixed, from, lot + 1)
    == tiles_of_lots(lots, fixed, if left_in(lots, fixed, lot) > 0 { ids + [lot] } else { ids })
}

proof fn tiles_left_join(lots: Stock, fixed: Pins, from: Int, middle: Int, to: Int) {
  require from <= middle <= to
  decreases to - middle
  claim tiles_left(lots, fixed, from, to)
    == tiles_left(lots, fixed, from, middle) + tiles_left(lots, fixed, middle, to)

  if middle < to { tiles_left_join(lots, fixed, from, middle, to - 1) }
}

proof fn tiles_left_are_right(lots: Stock, fixed: Pins, end: Int) {
  require 0 <= end <= lots.lot_count
  decreases end

  spec tiles = tiles_left(lots, fixed, 0, end)
  claim every tile in tiles { tile.id() < end and tile == tile_from(lots, tile.id()) }
  claim every lot in 0..lots.lot_count {
    tiles.count(tile => tile.id() == lot) == if lot < end { left_in(lots, fixed, lot) } else { 0 }
  }

  if end > 0 {
    tiles_left_are_right(lots, fixed, end - 1)
    prove tile_from(lots, end - 1).id() == end - 1
  }
}
