// Why the blocks' swaps add up, however the blocks are shared among the cores.
part of refine

// `positions` is the whole array, and has `size` items from the place `start` on.
spec fn is_part_of(positions: Stretch, blocks: Blocks, start: Int, size: Int) -> Bool {
  positions.start == 0 and start + size <= positions.items().size == blocks.item_count
}

// `piece` starts at the place `start`. It has `items` where the blocks from `first` on take their
// tiles from this strip, and otherwise hasn't changed.
spec fn has_strip(
  piece: [Swatch],
  before: [Swatch],
  start: Int,
  blocks: Blocks,
  first: Int,
  strip: Int,
  items: [Swatch],
) -> Bool {
  piece.size == before.size and every at, tile in piece {
    tile
      == if blocks.strip_of(start + at) == strip {
        items.get(blocks.block_of(start + at) - first) else before[at]
      } else {
        before[at]
      }
  }
}

proof fn run_is_stored(
  piece: [Swatch],
  earlier: [Swatch],
  before: [Swatch],
  start: Int,
  blocks: Blocks,
  first: Int,
  strip: Int,
  items: [Swatch],
  run: Run,
) {
  spec end = run.done + run.size

  require start >= 0, 0 <= strip < block_size, end <= items.size, piece.size == earlier.size
  require has_strip(earlier, before, start, blocks, first, strip, items[..run.done])
  require every taken in run.done..end {
    blocks.place_of(first + taken, strip) == run.place + taken - run.done
  }

  require every place in run.place..run.place + run.size {
    blocks.strip_of(place) == strip
      and blocks.block_of(place) == first + run.done + place - run.place
  }

  require every at, tile in piece {
    tile
      == if 0 <= start + at - run.place < run.size {
        items[run.done + start + at - run.place]
      } else {
        earlier[at]
      }
  }

  claim has_strip(piece, before, start, blocks, first, strip, items[..end])
}

proof fn improved_by_halves(
  after: [Swatch],
  before: [Swatch],
  wanted: [Swatch],
  half: Int,
  early: Int,
  late: Int,
) {
  require 0 <= half <= after.size, after.size == before.size == wanted.size
  require is_improved(after[..half], before[..half], wanted[..half], early)
  require is_improved(after[half..], before[half..], wanted[half..], late)
  claim is_improved(after, before, wanted, early + late)

  color_error.error_adds_up(after, wanted, half, wanted.size)
  color_error.error_adds_up(before, wanted, half, wanted.size)
}

spec fn rotated(items: [Swatch], turn: Int) -> [Swatch] {
  require 0 <= turn <= items.size

  items[turn..] + items[..turn]
}

proof fn error_when_rotated(tiles: [Swatch], wanted: [Swatch], turn: Int) {
  require 0 <= turn <= tiles.size == wanted.size
  claim arrays_error(rotated(tiles, turn), rotated(wanted, turn)) == arrays_error(tiles, wanted)
  claim is_permutation(rotated(tiles, turn), tiles)

  color_error.error_adds_up(tiles, wanted, turn, tiles.size)
  color_error.error_adds_up(
    rotated(tiles, turn),
    rotated(wanted, turn),
    tiles.size - turn,
    tiles.size,
  )
}

proof fn improved_when_rotated(
  after: [Swatch],
  before: [Swatch],
  wanted: [Swatch],
  turn: Int,
  made: Int,
) {
  require 0 <= turn <= after.size, after.size == before.size == wanted.size
  require is_improved(rotated(after, turn), rotated(before, turn), rotated(wanted, turn), made)
  claim is_improved(after, before, wanted, made)

  error_when_rotated(after, wanted, turn)
  error_when_rotated(before, wanted, turn)
}

// At each index, `both` has one list's tile, and the other list has the tile that was there before.
spec fn is_merged(both: [Swatch], first: [Swatch], second: [Swatch], before: [Swatch]) -> Bool {
  both.size == first.size == second.size == before.size and every at, tile in both {
    (tile == first[at] and second[at] == before[at])
      or (tile == second[at] and first[at] == before[at])
  }
}

proof fn merged_counts(
  both: [Swatch],
  first: [Swatch],
  second: [Swatch],
  before: [Swatch],
  tile: Swatch,
  end: Int,
) {
  require is_merged(both, first, second, before), 0 <= end <= both.size
  decreases end
  claim both[..end].count_of(tile) + before[..end].count_of(tile)
    == first[..end].count_of(tile) + second[..end].count_of(tile)

  if end > 0 { merged_counts(both, first, second, before, tile, end - 1) }
}

proof fn merged_errors(
  both: [Swatch],
  first: [Swatch],
  second: [Swatch],
  before: [Swatch],
  wanted: [Swatch],
  end: Int,
) {
  require is_merged(both, first, second, before), 0 <= end <= both.size == wanted.size
  decreases end
  claim arrays_error(both[..end], wanted[..end]) + arrays_error(before[..end], wanted[..end])
    == arrays_error(first[..end], wanted[..end]) + arrays_error(second[..end], wanted[..end])

  if end > 0 { merged_errors(both, first, second, before, wanted, end - 1) }
}

// Two sets of swaps that touch different tiles can both be made.
proof fn improvements_merge(
  both: [Swatch],
  first: [Swatch],
  second: [Swatch],
  before: [Swatch],
  wanted: [Swatch],
  first_swaps: Int,
  second_swaps: Int,
) {
  require is_merged(both, first, second, before), wanted.size == both.size
  require is_improved(first, before, wanted, first_swaps),
    is_improved(second, before, wanted, second_swaps)
  claim is_improved(both, before, wanted, first_swaps + second_swaps)

  merged_errors(both, first, second, before, wanted, both.size)
  prove every tile in both + before { both.count_of(tile) == before.count_of(tile) } by {
    merged_counts(both, first, second, before, tile, both.size)
  }
}

// The tile for a place, if it's in one of these `count` blocks, and otherwise the one that's there.
spec fn saved_tile(
  blocks: Blocks,
  first: Int,
  count: Int,
  saved: [Swatch],
  place: Int,
  there: Swatch,
) -> Swatch {
  block = blocks.block_of(place) - first
  if not (0 <= block < count) { return there }
  saved.get(blocks.strip_of(place) * blocks_per_batch + block) else there
}

spec fn with_saved(
  blocks: Blocks,
  first: Int,
  count: Int,
  saved: [Swatch],
  tiles: [Swatch],
) -> [Swatch] {
  opaque

  claim result.size == tiles.size
  claim every at, tile in result {
    tile == saved_tile(blocks, first, count, saved, at, tiles[at])
  }

  claim if count == 0 { result == tiles }

  range_list(0, tiles.size).map(at => saved_tile(blocks, first, count, saved, at, tiles[at]))
}

spec fn has_rows(saved: [Swatch], earlier: [Swatch], rows: [Row], done: Int) -> Bool {
  saved.size == earlier.size and every at, tile in saved {
    (strip, lane) = (at / blocks_per_batch, at % blocks_per_batch - done)
    tile == if strip < rows.size and 0 <= lane < lanes { rows[strip][lane] } else { earlier[at] }
  }
}

proof fn bundle_is_saved(
  scene: swaps.Scene,
  rows: [Row; block_size],
  first: Int,
  used: Int,
  earlier: [Swatch],
  saved: [Swatch],
  earlier_swaps: Int,
  made: Int,
) {
  spec blocks = scene.blocks
  spec tiles = scene.tiles
  spec done = scene.span.first - first
  spec before = with_saved(blocks, first, done, earlier, tiles)
  spec after = with_saved(blocks, first, done + scene.span.count, saved, tiles)

  require scene.start == 0, scene.positions.size == tiles.size, scene.span.count <= lanes
  require 0 <= done <= blocks_per_batch - lanes, 0 <= used <= block_size
  require saved.size == blocks_per_batch * block_size, has_rows(saved, earlier, rows[..used], done)
  require every place in 0..tiles.size {
    blocks.block_of(place) < scene.span.first or blocks.strip_of(place) < used
  }

  require is_improved(before, tiles, scene.positions, earlier_swaps)
  require is_improved(scene.with_rows(rows), tiles, scene.positions, made)

  claim is_improved(after, tiles, scene.positions, earlier_swaps + made)

  improvements_merge(
    after,
    before,
    scene.with_rows(rows),
    tiles,
    scene.positions,
    earlier_swaps,
    made,
  )
}

spec fn Batch.tile_at(self, blocks: Blocks, place: Int, there: Swatch) -> Swatch {
  saved_tile(blocks, @span.first, @span.count, @tiles, place, there)
}

spec fn Batch.improves(self, blocks: Blocks, tiles: [Swatch], wanted: [Swatch]) -> Bool {
  is_improved(with_saved(blocks, @span.first, @span.count, @tiles, tiles), tiles, wanted, @swaps)
}

spec fn Batch.is_numbered(self, blocks: Blocks, first: Int, number: Int) -> Bool {
  blocks.has_span(@span) and (@span.count == 0 or @span.first == first + number * blocks_per_batch)
}

spec fn stored_tile(blocks: Blocks, batches: [Batch], place: Int, there: Swatch) -> Swatch {
  last = batches.last() else return there
  last.tile_at(blocks, place, stored_tile(blocks, batches[..batches.size - 1], place, there))
}

spec fn with_batches(blocks: Blocks, batches: [Batch], tiles: [Swatch]) -> [Swatch] {
  opaque

  claim result.size == tiles.size
  claim every at, tile in result { tile == stored_tile(blocks, batches, at, tiles[at]) }

  range_list(0, tiles.size).map(at => stored_tile(blocks, batches, at, tiles[at]))
}

proof fn later_blocks_are_left(
  blocks: Blocks,
  batches: [Batch],
  first: Int,
  place: Int,
  there: Swatch,
) {
  require every number, batch in batches { batch.is_numbered(blocks, first, number) }
  claim if blocks.block_of(place) >= first + batches.size * blocks_per_batch {
    stored_tile(blocks, batches, place, there) == there
  }

  if batches.size > 0 {
    later_blocks_are_left(blocks, batches[..batches.size - 1], first, place, there)
  }
}

proof fn batches_improve(
  blocks: Blocks,
  batches: [Batch],
  first: Int,
  tiles: [Swatch],
  wanted: [Swatch],
) {
  require tiles.size == wanted.size
  require every number, batch in batches {
    batch.is_numbered(blocks, first, number) and batch.improves(blocks, tiles, wanted)
  }

  claim is_improved(
    with_batches(blocks, batches, tiles),
    tiles,
    wanted,
    batches.sum(batch => batch.swaps),
  )

  if batches.last() is some(last) {
    earlier = batches[..batches.size - 1]
    batches_improve(blocks, earlier, first, tiles, wanted)
    (both, before) = (with_batches(blocks, batches, tiles), with_batches(blocks, earlier, tiles))
    own = with_saved(blocks, last.span.first, last.span.count, last.tiles, tiles)
    prove every at, tile in both {
      (tile == before[at] and own[at] == tiles[at]) or (tile == own[at] and before[at] == tiles[at])
    } by {
      later_blocks_are_left(blocks, earlier, first, at, tiles[at])
    }

    improvements_merge(
      both,
      before,
      own,
      tiles,
      wanted,
      earlier.sum(batch => batch.swaps),
      last.swaps,
    )
  } else {
    prove with_batches(blocks, batches, tiles) == tiles
  }
}
