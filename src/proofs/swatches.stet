// Why the arrays have just the positions and the tiles that aren't pinned.
part of swatches

spec fn position_left_at(pinned: [u64], index: Int) -> Int {
  decreases max(index, 0)

  rank = count_before(pinned, index)
  if bit_list.has(pinned, index) and rank < index { position_left_at(pinned, rank) } else { index }
}

spec fn is_listed_at(swatch: Swatch, pixels: [Rgb], pinned: [u64], index: Int) -> Bool {
  swatch.id() == position_left_at(pinned, index) and is_position(swatch, pixels)
}

// What's left after the pins, once those before `end` have been swapped to the front.
spec fn left_behind(pinned: [u64], end: Int) -> [Int] {
  range_list(count_before(pinned, end), end).map(index => position_left_at(pinned, index))
}

proof fn swapping_leaves_the_rest(pinned: [u64], end: Int) {
  require end >= 0
  decreases end
  claim is_permutation(
    left_behind(pinned, end),
    range_list(0, end).filter(position => not bit_list.has(pinned, position)),
  )

  if end > 0 {
    swapping_leaves_the_rest(pinned, end - 1)
    before = left_behind(pinned, end - 1)
    prove count_before(pinned, end)
      == count_before(pinned, end - 1) + Int(bit_list.has(pinned, end - 1))
    if not bit_list.has(pinned, end - 1) {
      prove left_behind(pinned, end) == before + [end - 1]
    } else if before.size > 0 {
      prove left_behind(pinned, end) == before[1..] + [before[0]]
      prove is_permutation(left_behind(pinned, end), before)
    } else {
      prove left_behind(pinned, end) == before
    }
  }
}

proof fn free_positions_are_left(fixed: Pins, ids: [Int]) {
  require ids.size == fixed.area - fixed.count
  require every i, id in ids { id == position_left_at(fixed.pinned, fixed.count + i) }
  claim is_permutation(ids, fixed.free_positions())

  swapping_leaves_the_rest(fixed.pinned, fixed.area)
  prove ids == left_behind(fixed.pinned, fixed.area)
}
