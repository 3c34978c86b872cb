// What a swap by hand does to the wall's tiles, and to its error.
part of hand_swaps

spec fn are_located(
  pairs: [(Spot, Spot)],
  swaps: [HandSwap],
  layout: Layout,
  wanted: [Rgb],
) -> Bool {
  pairs.size == swaps.size and every i, each in swaps {
    each.names_positions(layout)
      and pairs[i].0.is_at(each.first, layout, wanted)
      and pairs[i].1.is_at(each.second, layout, wanted)
  }
}

spec fn Spot.error_with(self, lots: Stock, lot: Int) -> Int {
  color_error.placement_error(lots, lot, [@wanted], 0)
}

proof fn error_after_replacing(tiles: [u32], lots: Stock, wanted: [Rgb], spot: Spot, lot: u32) {
  require spot.position < tiles.size, wanted.get(spot.position) == spot.wanted

  spec replaced = tiles.with_item_at(spot.position, lot)
  claim whole_wall_error(replaced, lots, wanted) - spot.error_with(lots, lot)
    == whole_wall_error(tiles, lots, wanted) - spot.error_with(lots, tiles[spot.position])

  sum_differs_at(
    range_list(0, tiles.size),
    spot.position,
    at => color_error.placement_error(lots, replaced[at], wanted, at),
    at => color_error.placement_error(lots, tiles[at], wanted, at),
  )
}

// Only the two positions' shares change.
proof fn error_after_swap(tiles: [u32], lots: Stock, wanted: [Rgb], first: Spot, second: Spot) {
  require first.position < tiles.size, wanted.get(first.position) == first.wanted
  require second.position < tiles.size, wanted.get(second.position) == second.wanted

  spec (one, other) = (tiles[first.position], tiles[second.position])
  claim whole_wall_error(tiles.swapped(first.position, second.position), lots, wanted)
    == whole_wall_error(tiles, lots, wanted)
      + first.error_with(lots, other)
      + second.error_with(lots, one)
      - first.error_with(lots, one)
      - second.error_with(lots, other)

  error_after_replacing(tiles, lots, wanted, first, other)

  // A swap is two replacements.
  error_after_replacing(tiles.with_item_at(first.position, other), lots, wanted, second, one)
}

proof fn others_stay(tiles: [u32], layout: Layout, swaps: [HandSwap], count: Int) {
  require count >= 0
  decreases count
  claim every position, tile in after_swaps(tiles, layout, swaps, count) {
    is_named(position, layout, swaps) or tile == tiles[position]
  }

  if count > 0 { others_stay(tiles, layout, swaps, count - 1) }
}
