// How the color error adds up, and what a swap does to it.
part of color_error

pub proof fn error_of_last(tiles: [Swatch], positions: [Swatch]) {
  require tiles.size == positions.size > 0

  spec last = tiles.size - 1
  claim wall_error(tiles, positions)
    == wall_error(tiles[..last], positions[..last])
      + squared_distance(tiles[last].color(), positions[last].color())
}

// A wall's error is that of its two parts.
pub proof fn error_adds_up(tiles: [Swatch], positions: [Swatch], middle: Int, end: Int) {
  require 0 <= middle <= end <= tiles.size, end <= positions.size
  decreases end
  claim wall_error(tiles[..end], positions[..end])
    == wall_error(tiles[..middle], positions[..middle])
      + wall_error(tiles[middle..end], positions[middle..end])

  if middle < end {
    error_adds_up(tiles, positions, middle, end - 1)
    error_of_last(tiles[..end], positions[..end])
  }
}

// Replacing one tile changes the wall's error only by that position's share.
proof fn error_after_replacing(tiles: [Swatch], positions: [Swatch], at: Int, tile: Swatch) {
  require tiles.size == positions.size, 0 <= at < tiles.size
  claim wall_error(tiles.with_item_at(at, tile), positions) - error_at(tile, positions[at])
    == wall_error(tiles, positions) - error_at(tiles[at], positions[at])

  sum_differs_at(
    range_list(0, tiles.size),
    at,
    i => squared_distance(tiles.with_item_at(at, tile)[i].color(), positions[i].color()),
    i => squared_distance(tiles[i].color(), positions[i].color()),
  )
}

// The whole wall's error falls by just that much.
pub proof fn error_after_swapping(tiles: [Swatch], positions: [Swatch], i: Int, j: Int) {
  require tiles.size == positions.size, 0 <= i < tiles.size, 0 <= j < tiles.size
  claim wall_error(tiles, positions) - wall_error(tiles.swapped(i, j), positions)
    == saving(tiles[i], positions[i], tiles[j], positions[j])

  error_after_replacing(tiles, positions, i, tiles[j])

  // A swap is two replacements.
  error_after_replacing(tiles.with_item_at(i, tiles[j]), positions, j, tiles[i])
}

spec fn error_of_pairs(lots: Stock, tiles: [u32], pixels: [Rgb], end: Int) -> Int {
  range_list(0, end).sum(i => error_of_tile(lots, tiles.get(i) else 0, pixels, i))
}

proof fn error_of_next_pair(
  lots: Stock,
  tiles: [u32],
  wanted: [Rgb],
  lot: u32,
  pixels: [Rgb],
  position: Int,
) {
  require tiles.size == wanted.size
  claim if pixels.get(position) is some(pixel) {
    error_of_pairs(lots, tiles + [lot], wanted + [pixel], tiles.size + 1)
      == error_of_pairs(lots, tiles, wanted, tiles.size)
        + error_of_tile(lots, lot, pixels, position)
  }
}

proof fn no_pins_no_error(
  pixels: [Rgb],
  lots: Stock,
  fixed: Pins,
  from: Int,
  middle: Int,
  to: Int,
) {
  require from <= middle <= to,
    every position in middle..to { not bit_list.has(fixed.pinned, position) }
  decreases to - middle
  claim error_at_pins(pixels, lots, fixed, from, to)
    == error_at_pins(pixels, lots, fixed, from, middle)

  if middle < to { no_pins_no_error(pixels, lots, fixed, from, middle, to - 1) }
}
