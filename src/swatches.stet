// Fills the two main arrays with the tiles and the positions that aren't pinned.
part proofs/swatches

import parallel
import ./bit_list { count_before }
import ./color { Color, Rgb, Swatch, batch_size }
import ./pins { Pins, page_size }
import ./stock { Stock }

const positions_per_task = 1 << 14
const most_tasks = 256

// Says how many pins come before any position.
type PinRanks { pinned: [u64], before_page: List<u32> }
  claim @before_page.size == @pinned.size
  claim every page, count in @before_page { count == count_before(@pinned, page * page_size) }

fn PinRanks.new(fixed: Pins) -> PinRanks {
  claim result.pinned == fixed.pinned

  var before_page = List<u32>(), count: u32 = 0
  for page, word in fixed.pinned {
    invariant before_page.size == page and count == count_before(fixed.pinned, page * page_size)
    invariant every earlier, before in before_page {
      before == count_before(fixed.pinned, earlier * page_size)
    }

    proof bit_list.count_after_word(fixed.pinned, page)
    before_page.push(count)
    count += u32(word.count_ones())
  }

  PinRanks { pinned: fixed.pinned, before_page }
}

// Think of all the positions in wall order, and swap each pinned one in turn with the first that
// hasn't been swapped yet. That brings the pins to the front, and this is what's left at an index
// after them. The order matters, since the plan depends on it.
inline fn PinRanks.position_at(self, index: Size) -> Size {
  claim result == position_left_at(@pinned, index)

  var at = index
  while bit_list.is_set(@pinned, at) {
    invariant position_left_at(@pinned, at) == position_left_at(@pinned, index)

    proof bit_list.count_within_word(@pinned, at / page_size, at % page_size)
    earlier = bit_list.ones_below(@pinned[at / page_size], at % page_size)
    at = Int(@before_page[at / page_size]) + earlier
  }

  at
}

// It's a position that has its own color in the picture.
pub spec fn is_position(swatch: Swatch, pixels: [Rgb]) -> Bool {
  swatch.id() < pixels.size and swatch.color() == color.of_rgb(pixels[swatch.id()])
}

pub fn list_positions(pixels: [Rgb], fixed: Pins) -> List<Swatch> {
  require pixels.size == fixed.area
  claim is_permutation(color.ids_of(result), fixed.free_positions())
  claim every position in result { is_position(position, pixels) }

  ranks = PinRanks(fixed)
  var positions = List.filled(pixels.size - fixed.count, Swatch(0))
  positions.parallel_chunks(positions_per_task, (start, edit part) => {
    invariant every i in 0..min(start, positions.size) {
      is_listed_at(positions[i], pixels, fixed.pinned, fixed.count + i)
    }

    fill_positions(pixels, ranks, fixed.count + start, edit part)
  })

  proof free_positions_are_left(fixed, color.ids_of(positions))
  positions
}

simd fn fill_positions(pixels: [Rgb], ranks: PinRanks, first: Size, edit positions: [Swatch]) {
  claim every i, position in positions { is_listed_at(position, pixels, ranks.pinned, first + i) }

  var wanted: [Rgb; batch_size] = [0; batch_size], ids = [u32(0); batch_size]
  for number in 0..positions.size.ceil_div(batch_size) {
    invariant every i in 0..min(number * batch_size, positions.size) {
      is_listed_at(positions[i], pixels, ranks.pinned, first + i)
    }

    edit batch = positions.chunk_up_to(number, batch_size)
    start = first + number * batch_size
    find_positions(pixels, ranks, start, batch.size, edit ids, edit wanted)
    make_swatches(wanted, ids, edit batch)
  }
}

// Finds the `count` positions that are listed from the index `start` on, and their colors.
inline fn find_positions(
  pixels: [Rgb],
  ranks: PinRanks,
  start: Size,
  count: Size,
  edit ids: [u32; batch_size],
  edit wanted: [Rgb; batch_size],
) {
  require count <= batch_size
  claim every i in 0..count {
    ids[i] == position_left_at(ranks.pinned, start + i)
      and ids[i] < pixels.size
      and wanted[i] == pixels[ids[i]]
  }

  pages = ranks.pinned[start / page_size..(start + count).ceil_div(page_size)]
  if pages.all(word => word == 0) {
    prove every at in start..start + count {
      pages[at / page_size - start / page_size] == 0 and not bit_list.has(ranks.pinned, at)
    }

    wanted[..count].copy_from(pixels[start..start + count])
    first_id = u32(start)
    for i in 0..batch_size { ids[i] = first_id + u32(i) }
  } else {
    for i in 0..count {
      position = ranks.position_at(start + i)
      (wanted[i], ids[i]) = (pixels[position], u32(position))
    }
  }
}

inline fn make_swatches(
  values: [Rgb; batch_size],
  ids: [u32; batch_size],
  edit swatches: [Swatch],
) {
  require swatches.size <= batch_size
  claim every i, swatch in swatches {
    swatch.id() == ids[i] and swatch.color() == color.of_rgb(values[i])
  }

  colors = color.convert_all(values, swatches.size)
  for i in 0..swatches.size { swatches[i] = Color { bits: colors[i] }.with_id(ids[i]) }
}

// The tiles are in the stock's order.
pub fn list_tiles(lots: Stock, fixed: Pins) -> List<Swatch> {
  lots_per_task = lots.lot_count / most_tasks + 1
  tasks = lots.lot_count.ceil_div(lots_per_task)
  sizes = parallel.filled_by(tasks, task => {
    var size = 0
    for lot in task * lots_per_task..min((task + 1) * lots_per_task, lots.lot_count) {
      size += fixed.left_of(lots, u32(lot))
    }

    size
  })

  var bounds: List<Int> = [0]
  for task, size in sizes { bounds.push(bounds[task] + size) }
  var tiles = List.filled(bounds[tasks], Swatch(0))
  parallel.parts(edit tiles, bounds, (task, edit part) => {
    from = task * lots_per_task
    fill_tiles(lots, fixed, from, min(from + lots_per_task, lots.lot_count), edit part)
  })

  tiles
}

simd fn fill_tiles(lots: Stock, fixed: Pins, from: Size, to: Size, edit tiles: [Swatch]) {
  var measured: [Rgb; batch_size] = [0; batch_size], ids = [u32(0); batch_size], filled: Size = 0
  for first in from..to by batch_size {
    // A lot with no tiles left is overwritten by the next, since a branch can't be predicted.
    var size: Size = 0
    lots.each_record(first, min(first + batch_size, to), (lot, record) => {
      (measured[size], ids[size]) = (record.color(), u32(lot))
      size += Int(fixed.left_of(lots, u32(lot)) > 0)
    })

    colors = color.convert_all(measured, size)
    if lots.has_only_single_tiles() {
      edit batch = tiles[filled..filled + size]
      for i in 0..size { batch[i] = Color { bits: colors[i] }.with_id(ids[i]) }
      filled += size
    } else {
      for i in 0..size {
        end = filled + fixed.left_of(lots, ids[i])
        tiles[filled..end].fill(Color { bits: colors[i] }.with_id(ids[i]))
        filled = end
      }
    }
  }
}

// The color error at the pinned positions.
pub fn pinned_error(pixels: [Rgb], lots: Stock, fixed: Pins) -> Int {
  pages_per_task = positions_per_task / page_size
  parallel
    .filled_by(fixed.pinned.size.ceil_div(pages_per_task), task => {
      var wanted = List<Rgb>(), pinned_lots = List<u32>()
      from = task * pages_per_task
      for position in fixed.in_pages(from, min(from + pages_per_task, fixed.pinned.size)) {
        wanted.push(pixels[position])
        pinned_lots.push(fixed.pinned_lot(position))
      }

      error_of(lots, pinned_lots, wanted)
    })
    .sum()
}

simd fn error_of(lots: Stock, tiles: [u32], pixels: [Rgb]) -> Int {
  require tiles.size == pixels.size

  var wanted: [Rgb; batch_size] = [0; batch_size], measured: [Rgb; batch_size] = [0; batch_size]
  var total = 0
  for number in 0..tiles.size.ceil_div(batch_size) {
    records = lots.fetch(tiles.chunk_up_to(number, batch_size))
    wanted[..records.size].copy_from(pixels.chunk_up_to(number, batch_size))
    wanted_colors = color.convert_all(wanted, records.size)
    for i, record in records { measured[i] = record.color() }
    colors = color.convert_all(measured, records.size)
    for i in 0..records.size {
      total += color.error_between(Color { bits: colors[i] }, Color { bits: wanted_colors[i] })
    }
  }

  total
}
