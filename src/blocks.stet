// Divides the arrays into small blocks, and looks for good swaps inside each. It changes nothing:
// the refine module decides whether to accept what's proposed here.
import random
import ./color { Swatch }

pub const block_size = 64

// Two indexes whose tiles would change places.
pub data Swap { first: u32, second: u32 }

// One round's blocks, which hold each index exactly once.
//
// Splitting leaves similar colors side by side, and neighbors are already well matched. What's left
// to mend lies across the splits. So the arrays are cut into regions, and each region into 64
// strips of `strip_size` items. A block takes one item from each strip of its region.
pub type Blocks {
  item_count: Size,
  strip_size: Size,
  rotation: Size,               // where the first region starts. The last one wraps around
  offsets: [Size; block_size],  // where a region's first block falls in each strip
} where strip_size > 0

// Successive rounds use 1, 8, 64 and 512 regions, to mend both coarse and fine mistakes.
pub fn Blocks.for_round(item_count: Size, round: Size) -> Blocks {
  require item_count > 0

  var rng = random.new(round), offsets: [Size; block_size] = [0; block_size]
  strip_size = item_count.ceil_div(block_size << (round % 4 * 3))
  for edit offset in offsets { offset = rng.below(strip_size) }
  Blocks { item_count, strip_size, rotation: rng.below(item_count), offsets }
}

pub fn Blocks.count(self) -> Int { @item_count.ceil_div(@strip_size * block_size) * @strip_size }

// Writes a block's indexes, and returns how many there are. Only the last region has short blocks.
inline fn Blocks.members(self, block: Size, edit indexes: [u32; block_size]) -> Int {
  column = block % @strip_size
  region_start = (block - column) * block_size
  for strip, offset in @offsets {
    at = region_start + strip * @strip_size + wrap_once(column + offset, @strip_size)
    if at >= @item_count { return strip }
    indexes[strip] = u32(wrap_once(at + @rotation, @item_count))
  }

  block_size
}

// The same as `%` for a number below twice the size, without a division.
fn wrap_once(at: Int, size: Int) -> Int {
  if at >= size { at - size } else { at }
}

// A block's colors, with an array for each coordinate so that the search can use vectors.
type Lanes {
  lightness: [i32; block_size] = [0; block_size],
  a: [i32; block_size] = [0; block_size],
  b: [i32; block_size] = [0; block_size],
}

inline fn Lanes.load(edit self, swatches: [Swatch], indexes: [u32]) {
  for lane, index in indexes {
    // Later blocks take the next items of each strip, and the processor can't follow so many.
    swatches.prefetch(Int(index) + 16)
    color = swatches[index].color()
    (@lightness[lane], @a[lane], @b[lane]) = (color.lightness(), color.a(), color.b())
  }
}

inline fn Lanes.swap(edit self, first: Int, second: Int) {
  @lightness.swap(first, second)
  @a.swap(first, second)
  @b.swap(first, second)
}

// Returns the lane among the first `size` whose swap with `lane` helps the most, if any helps.
//
// Swapping tiles i and j changes the error by twice (tile i - tile j) · (position i - position j).
// That's below 2^22, so the other lane's number fits under it in an i32, one minimum finds both,
// and nothing wraps. The wrapping operators only keep guards out of the vector loop.
inline fn best_partner(tiles: Lanes, positions: Lanes, lane: Int, size: i32) -> Int? {
  (tile_lightness, tile_a, tile_b) = (tiles.lightness[lane], tiles.a[lane], tiles.b[lane])
  (lightness, a, b) = (positions.lightness[lane], positions.a[lane], positions.b[lane])
  var best: i32 = 0
  for other in 0..block_size {
    change = (tile_lightness -% tiles.lightness[other]) *% (lightness -% positions.lightness[other])
      +% (tile_a -% tiles.a[other]) *% (a -% positions.a[other])
      +% (tile_b -% tiles.b[other]) *% (b -% positions.b[other])
    best = min(best, if i32(other) < size { change *% block_size +% i32(other) } else { 0 })
  }

  if best < 0 { Int(best & (block_size - 1)) } else { none }
}

// Returns swaps for the blocks in `from..to`. Each is a gain once those before it have been made.
pub simd fn Blocks.propose(
  self,
  tiles: [Swatch],
  positions: [Swatch],
  from: Size,
  to: Size,
) -> List<Swap> {
  require tiles.size == @item_count, positions.size == @item_count

  var swaps = List<Swap>(), indexes = [u32(0); block_size]
  var tile_lanes = Lanes {}, position_lanes = Lanes {}
  for block in from..to {
    size = @members(block, edit indexes)
    tile_lanes.load(tiles, indexes[..size])
    position_lanes.load(positions, indexes[..size])
    for lane in 0..size {
      partner = best_partner(tile_lanes, position_lanes, lane, i32(size)) else continue
      tile_lanes.swap(lane, partner)
      swaps.push(Swap { first: indexes[lane], second: indexes[partner] })
    }
  }

  swaps
}
