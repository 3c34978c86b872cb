// How the color error adds up, and what a swap does to it.
part of color_error

pub proof fn last_pair_adds_its_error(tiles: [Swatch], positions: [Swatch]) {
  require tiles.size == positions.size > 0

  spec last = tiles.size - 1
  claim arrays_error(tiles, positions)
    == arrays_error(tiles[..last], positions[..last])
      + squared_distance(tiles[last].color(), positions[last].color())
}

// The arrays' error is that of their two parts.
pub proof fn error_adds_up(tiles: [Swatch], positions: [Swatch], middle: Int, end: Int) {
  require 0 <= middle <= end <= tiles.size, end <= positions.size
  decreases end
  claim arrays_error(tiles[..end], positions[..end])
    == arrays_error(tiles[..middle], positions[..middle])
      + arrays_error(tiles[middle..end], positions[middle..end])

  if middle < end {
    error_adds_up(tiles, positions, middle, end - 1)
    last_pair_adds_its_error(tiles[..end], positions[..end])
  }
}

// Replacing one tile changes the arrays' error only by that position's share.
proof fn error_after_replacing(tiles: [Swatch], positions: [Swatch], at: Int, tile: Swatch) {
  require tiles.size == positions.size, 0 <= at < tiles.size
  claim arrays_error(tiles.with_item_at(at, tile), positions) - pair_error(tile, positions[at])
    == arrays_error(tiles, positions) - pair_error(tiles[at], positions[at])

  sum_differs_at(
    range_list(0, tiles.size),
    at,
    i => squared_distance(tiles.with_item_at(at, tile)[i].color(), positions[i].color()),
    i => squared_distance(tiles[i].color(), positions[i].color()),
  )
}

// A swap lowers the arrays' error by just its saving.
pub proof fn error_after_swapping(tiles: [Swatch], positions: [Swatch], i: Int, j: Int) {
  require tiles.size == positions.size, 0 <= i < tiles.size, 0 <= j < tiles.size
  claim arrays_error(tiles, positions) - arrays_error(tiles.swapped(i, j), positions)
    == saving(tiles[i], positions[i], tiles[j], positions[j])

  error_after_replacing(tiles, positions, i, tiles[j])

  // A swap is two replacements.
  error_after_replacing(tiles.with_item_at(i, tiles[j]), positions, j, tiles[i])
}

// The error of the first `end` placements.
spec fn placements_error(lots: Stock, tiles: [u32], pixels: [Rgb], end: Int) -> Int {
  range_list(0, end).sum(i => placement_error(lots, tiles.get(i) else 0, pixels, i))
}

proof fn next_placement_adds_its_error(
  lots: Stock,
  tiles: [u32],
  wanted: [Rgb],
  lot: u32,
  pixels: [Rgb],
  position: Int,
) {
  require tiles.size == wanted.size
  claim if pixels.get(position) is some(pixel) {
    placements_error(lots, tiles + [lot], wanted + [pixel], tiles.size + 1)
      == placements_error(lots, tiles, wanted, tiles.size)
        + placement_error(lots, lot, pixels, position)
  }
}

proof fn no_pins_no_error(
  pixels: [Rgb],
  lots: Stock,
  fixed: Pins,
  from: Int,
  middle: Int,
  to: Int,
) {
  require from <= middle <= to,
    every position in middle..to { not bit_list.has(fixed.pinned, position) }
  decreases to - middle
  claim pins_error(pixels, lots, fixed, from, to) == pins_error(pixels, lots, fixed, from, middle)

  if middle < to { no_pins_no_error(pixels, lots, fixed, from, middle, to - 1) }
}
