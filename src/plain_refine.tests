// Refining one block at a time, and one pair of tiles at a time. The fast code has to make exactly
// these swaps.
import ./blocks { Blocks, block_size }
import ./color { Swatch }
import ./color_error { measure_colors }

pub fn block_count(blocks: Blocks) -> Int {
  blocks.item_count.ceil_div(blocks.strip_size * block_size) * blocks.strip_size
}

// A block's indexes. Only the last region has short blocks.
pub fn members(blocks: Blocks, block: Int) -> List<Int> {
  column = block % blocks.strip_size
  var indexes = List<Int>()
  for strip, offset in blocks.offsets {
    at = (block - column) * block_size
      + strip * blocks.strip_size
      + (column + offset) % blocks.strip_size
    if at < blocks.item_count { indexes.push((at + blocks.rotation) % blocks.item_count) }
  }

  indexes
}

// How much lower the error would be if these two tiles changed places.
pub fn gain(tiles: [Swatch], positions: [Swatch], first: Int, second: Int) -> Int {
  measure_colors(tiles[first].color(), positions[first].color())
    + measure_colors(tiles[second].color(), positions[second].color())
    - measure_colors(tiles[second].color(), positions[first].color())
    - measure_colors(tiles[first].color(), positions[second].color())
}

pub fn refine_round(blocks: Blocks, edit tiles: [Swatch], positions: [Swatch]) -> Int {
  var made = 0
  for block in 0..block_count(blocks) {
    indexes = members(blocks, block)
    for first in indexes {
      var partner = first, best = 0
      for second in indexes {
        offer = gain(tiles, positions, first, second)
        if offer > best { (partner, best) = (second, offer) }
      }

      tiles.swap(first, partner)
      made += Int(best > 0)
    }
  }

  made
}

pub fn refine(edit tiles: [Swatch], positions: [Swatch], rounds: Int) -> Int {
  if tiles.size < 2 { return 0 }
  var made = 0
  for round in 0..rounds {
    made += refine_round(Blocks.for_round(tiles.size, round), edit tiles, positions)
  }

  made
}
