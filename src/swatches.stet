// Fills the two main arrays with the tiles and the positions that aren't pinned.
part proofs/swatches

import parallel
import ./bit_list { count_before }
import ./color { Color, Rgb, Swatch, batch_size }
import ./pins { Pins, page_size }
import ./stock { Stock }

const positions_per_task = 1 << 14
const most_tasks = 256

// Says how many pins come before any position.
type PinRanks { pinned: [u64], before_page: List<u32> }
  claim bit_list.are_running_counts(@before_page, @pinned)

fn PinRanks.new(fixed: Pins) -> PinRanks {
  claim result.pinned == fixed.pinned

  PinRanks { pinned: fixed.pinned, before_page: bit_list.running_counts(fixed.pinned) }
}

// Think of all the positions in wall order, and swap each pinned one in turn with the first that
// hasn't been swapped yet. That brings the pins to the front, and this is what's left at an index
// after them. The order matters, since the plan depends on it.
inline fn PinRanks.position_at(self, index: Size) -> Size {
  claim result == position_left_at(@pinned, index)

  var at = index
  while bit_list.is_set(@pinned, at) {
    invariant position_left_at(@pinned, at) == position_left_at(@pinned, index)

    at = bit_list.rank(@pinned, @before_page, at)
  }

  at
}

// It's a position that has its own color in the picture.
pub spec fn is_position(swatch: Swatch, pixels: [Rgb]) -> Bool {
  swatch.id() < pixels.size and swatch.color() == color.of_rgb(pixels[swatch.id()])
}

// They're the positions that aren't pinned, once each.
pub spec fn are_the_free_positions(positions: [Swatch], pixels: [Rgb], fixed: Pins) -> Bool {
  is_permutation(color.ids_of(positions), fixed.free_positions())
    and every position in positions { is_position(position, pixels) }
}

// The same, in wall order.
pub spec fn free_positions(pixels: [Rgb], fixed: Pins) -> [Swatch] {
  fixed.free_positions().map(position => swatch_at(pixels, position))
}

pub spec fn swatch_at(pixels: [Rgb], position: Int) -> Swatch {
  color.of_rgb(pixels.get(position) else 0).with_id(u32.of(position) else 0)
}

pub fn list_positions(pixels: [Rgb], fixed: Pins) -> List<Swatch> {
  require pixels.size == fixed.position_count
  claim are_the_free_positions(result, pixels, fixed)

  ranks = PinRanks(fixed)
  var positions = List.filled(pixels.size - fixed.count, Swatch(0))
  positions.parallel_chunks(positions_per_task, (start, edit part) => {
    invariant every i in 0..min(start, positions.size) {
      is_listed_at(positions[i], pixels, fixed.pinned, fixed.count + i)
    }

    fill_positions(pixels, ranks, fixed.count + start, edit part)
  })

  proof free_positions_are_left(fixed, color.ids_of(positions))
  positions
}

simd fn fill_positions(pixels: [Rgb], ranks: PinRanks, first: Size, edit positions: [Swatch]) {
  claim every i, position in positions { is_listed_at(position, pixels, ranks.pinned, first + i) }

  var wanted: [Rgb; batch_size] = [0; batch_size], ids = [u32(0); batch_size]
  for number in 0..positions.size.ceil_div(batch_size) {
    edit batch = positions.chunk_up_to(number, batch_size)
    start = first + number * batch_size
    find_positions(pixels, ranks, start, batch.size, edit ids, edit wanted)
    make_swatches(wanted, ids, edit batch)
  }
}

// Finds the `count` positions that are listed from the index `start` on, and their colors.
inline fn find_positions(
  pixels: [Rgb],
  ranks: PinRanks,
  start: Size,
  count: Size,
  edit ids: [u32; batch_size],
  edit wanted: [Rgb; batch_size],
) {
  require count <= batch_size
  claim every i in 0..count {
    ids[i] == position_left_at(ranks.pinned, start + i)
      and ids[i] < pixels.size
      and wanted[i] == pixels[ids[i]]
  }

  pages = ranks.pinned[start / page_size..(start + count).ceil_div(page_size)]
  if pages.all(word => word == 0) {
    wanted[..count].copy_from(pixels[start..start + count])
    first_id = u32(start)
    for i in 0..batch_size { ids[i] = first_id + u32(i) }
  } else {
    for i in 0..count {
      position = ranks.position_at(start + i)
      (wanted[i], ids[i]) = (pixels[position], u32(position))
    }
  }
}

inline fn make_swatches(
  values: [Rgb; batch_size],
  ids: [u32; batch_size],
  edit swatches: [Swatch],
) {
  require swatches.size <= batch_size
  claim every i, swatch in swatches {
    swatch.id() == ids[i] and swatch.color() == color.of_rgb(values[i])
  }

  colors = color.convert_all(values, swatches.size)
  for i in 0..swatches.size { swatches[i] = Color { bits: colors[i] }.with_id(ids[i]) }
}

pub spec fn tile_from(lots: Stock, lot: Int) -> Swatch {
  opaque

  color.of_rgb(lots.color_of(lot)).with_id(u32.of(lot) else 0)
}

// How many of a lot's tiles aren't pinned.
spec fn left_in(lots: Stock, fixed: Pins, lot: Int) -> Int {
  opaque

  claim result >= 0

  max((lots.all_counts().get(lot) else 0) - fixed.used.tiles_of(lot), 0)
}

// They're the stock's tiles that aren't pinned, each in its lot's color.
pub spec fn are_the_free_tiles(tiles: [Swatch], lots: Stock, fixed: Pins) -> Bool {
  (every tile in tiles {
    tile.id() < lots.lot_count and tile == tile_from(lots, tile.id())
  })
    and every lot, count in lots.all_counts() {
      tiles.count(tile => tile.id() == lot) == count - fixed.used.tiles_of(lot)
    }
}

// The tiles that aren't pinned, in the stock's order.
pub spec fn free_tiles(lots: Stock, fixed: Pins) -> [Swatch] {
  tiles_left(lots, fixed, 0, lots.lot_count)
}

pub fn list_tiles(lots: Stock, fixed: Pins) -> List<Swatch> {
  proved require fixed.are_for(lots, fixed.position_count)
  claim are_the_free_tiles(result, lots, fixed) and result == free_tiles(lots, fixed)

  lots_per_task = lots.lot_count / most_tasks + 1
  firsts = List<Size>.filled_by(most_tasks + 1, task => min(task * lots_per_task, lots.lot_count))
  prove firsts[0] == 0 and firsts[most_tasks] == lots.lot_count
  prove every task in 0..most_tasks { firsts[task] <= firsts[task + 1] <= lots.lot_count }
  sizes =
    parallel.filled_by(most_tasks, task => count_left(lots, fixed, firsts[task], firsts[task + 1]))

  var bounds: List<Int> = [0]
  for task, size in sizes {
    invariant bounds.size == task + 1
    invariant every k, bound in bounds { bound == tiles_left(lots, fixed, 0, firsts[k]).size }

    proof tiles_left_join(lots, fixed, 0, firsts[task], firsts[task + 1])
    bounds.push(bounds[task] + size)
  }

  var tiles = List.filled(bounds[most_tasks], Swatch(0))
  parallel.parts(edit tiles, bounds, (task, edit part) => {
    invariant tiles[..bounds[task]] == tiles_left(lots, fixed, 0, firsts[task])

    proof tiles_left_join(lots, fixed, 0, firsts[task], firsts[task + 1])
    fill_tiles(lots, fixed, firsts[task], firsts[task + 1], edit part)
  })

  proof tiles_left_are_right(lots, fixed, lots.lot_count)
  prove tiles == tiles_left(lots, fixed, 0, lots.lot_count)
  tiles
}

fn count_left(lots: Stock, fixed: Pins, from: Size, to: Size) -> Int {
  proved require fixed.are_for(lots, fixed.position_count) and from <= to <= lots.lot_count
  claim result == tiles_left(lots, fixed, from, to).size

  var size = 0
  for lot in from..to {
    invariant size == tiles_left(lots, fixed, from, lot).size

    size += fixed.left_of(lots, u32(lot))
  }

  size
}

simd fn fill_tiles(lots: Stock, fixed: Pins, from: Size, to: Size, edit tiles: [Swatch]) {
  proved require fixed.are_for(lots, fixed.position_count) and from <= to <= lots.lot_count
  claim tiles_left(lots, fixed, from, to).is_prefix_of(tiles)

  var measured: [Rgb; batch_size] = [0; batch_size], ids = [u32(0); batch_size]
  var first = from, filled: Size = 0
  while first < to {
    invariant tiles[..filled] == tiles_left(lots, fixed, from, first)

    end = min(first + batch_size, to)
    size = find_lots(lots, fixed, first, end, edit ids, edit measured)
    proof tiles_left_join(lots, fixed, from, first, end)
    filled += put_tiles(lots, fixed, ids, measured, size, edit tiles[filled..])
    first = end
  }
}

// Finds the lots in `from..to` that have any tiles left, and their colors. Returns how many do.
inline fn find_lots(
  lots: Stock,
  fixed: Pins,
  from: Size,
  to: Size,
  edit ids: [u32; batch_size],
  edit measured: [Rgb; batch_size],
) -> Size {
  proved require fixed.are_for(lots, fixed.position_count)
    and from <= to <= min(from + batch_size, lots.lot_count)
  claim are_found(lots, fixed, ids, measured, result)
  claim tiles_of_lots(lots, fixed, ids[..result]) == tiles_left(lots, fixed, from, to)

  // A lot with no tiles left is overwritten by the next, since a branch can't be predicted.
  var size: Size = 0
  lots.each_record(from, to, (lot, record) => {
    invariant are_found(lots, fixed, ids, measured, size)
    invariant tiles_of_lots(lots, fixed, ids[..size]) == tiles_left(lots, fixed, from, lot)

    spec earlier = ids[..size]
    (measured[size], ids[size]) = (record.color(), u32(lot))
    prove ids[..size] == earlier and ids[..size + 1] == earlier + [u32(lot)]
    proof next_lot_is_found(lots, fixed, earlier, from, u32(lot))
    size += Int(fixed.left_of(lots, u32(lot)) > 0)
  })

  size
}

// Puts those lots' tiles at the start of `tiles`, and returns how many there are.
inline fn put_tiles(
  lots: Stock,
  fixed: Pins,
  ids: [u32; batch_size],
  measured: [Rgb; batch_size],
  size: Size,
  edit tiles: [Swatch],
) -> Size {
  proved require fixed.are_for(lots, fixed.position_count)
    and are_found(lots, fixed, ids, measured, size)
  claim result <= tiles.size and tiles[..result] == tiles_of_lots(lots, fixed, ids[..size])

  if lots.has_only_single_tiles() {
    make_swatches(measured, ids, edit tiles[..size])
    prove every i in 0..size { left_in(lots, fixed, ids[i]) == 1 }
    prove every i in 0..size { tiles[i] == tile_from(lots, ids[i]) }
    prove every i in 0..size + 1 { tiles[..i] == tiles_of_lots(lots, fixed, ids[..i]) }
    return size
  }

  colors = color.convert_all(measured, size)
  var filled: Size = 0
  for i in 0..size {
    end = filled + fixed.left_of(lots, ids[i])
    tiles[filled..end].fill(Color { bits: colors[i] }.with_id(ids[i]))
    prove tiles[filled..end] == tiles_of_lot(lots, fixed, ids[i])
    filled = end
  }

  filled
}
