// Lowers the error that splitting leaves, by swapping tiles within small blocks. The swaps module
// makes the swaps, and this one shares the blocks among the cores and stores their tiles.
part proofs/refine

import parallel
import ./blocks { Blocks, Place, Run, Span, block_size, strip_in_first_region }
import ./color { Swatch }
import ./color_error { arrays_error }
import ./swaps { Bundle, Row, Stretch, is_improved, lanes }

// A batch is the least work that's worth handing to another core.
const blocks_per_batch = 128

fn whole_stretch(items: [Swatch], blocks: Blocks) -> Stretch {
  Stretch { start: 0, front: items[blocks.rotation..], back: items[..blocks.rotation] }
}

// Copies `items` to the index `at`, leaving out any that fall before or after `piece`.
fn store(edit piece: [Swatch], at: Int, items: [Swatch]) {
  claim every i, item in piece { item == (items.get(i - at) else (old piece)[i]) }

  (from, to) = (max(at, 0), min(at + items.size, piece.size))
  if from < to { piece[from..to].copy_from(items[from - at..to - at]) }
}

// Stores what a span's blocks have from a strip. `front` starts at the place `start`.
inline fn store_row(
  blocks: Blocks,
  span: Span,
  strip: Size,
  row: Row,
  start: Size,
  edit front: [Swatch],
  edit back: [Swatch],
) {
  proved require blocks.has_span(span) and span.count <= lanes
  spec back_start = start + (old front).size
  claim has_strip(front, old front, start, blocks, span.first, strip, row[..span.count])
  claim has_strip(back, old back, back_start, blocks, span.first, strip, row[..span.count])

  for Run { done: lane, place, size } in blocks.runs(span, strip) {
    invariant has_strip(front, old front, start, blocks, span.first, strip, row[.._rest.done])
    invariant has_strip(back, old back, back_start, blocks, span.first, strip, row[.._rest.done])

    spec (earlier_front, earlier_back) = (front, back)
    (at, after_front) = (place - start, place - start - front.size)
    if size == lanes and 0 <= at <= front.size - lanes {
      for k in 0..lanes { front[at + k] = row[k] }
    } else if size == lanes and 0 <= after_front <= back.size - lanes {
      for k in 0..lanes { back[after_front + k] = row[k] }
    } else {
      store(edit front, at, row[lane..lane + size])
      store(edit back, after_front, row[lane..lane + size])
    }

    spec run = Run { done: lane, place, size }
    proof run_is_stored(front, earlier_front, old front, start, blocks, span.first, strip, row, run)

    // The same holds for whatever part of the run is in the back.
    proof run_is_stored(
      back,
      earlier_back,
      old back,
      back_start,
      blocks,
      span.first,
      strip,
      row,
      run,
    )
  }
}

// Refines a span's blocks in place. `front` starts at the place `start`.
inline fn refine_span(
  edit bundle: Bundle,
  blocks: Blocks,
  span: Span,
  start: Place,
  edit front: [Swatch],
  edit back: [Swatch],
  positions: Stretch,
) -> Int {
  spec size = (old front).size + (old back).size
  proved require is_part_of(positions, blocks, start, size)
  proved require blocks.has_span(span) and span.count <= lanes
  claim is_improved(front + back, old front + old back, positions.items_at(start, size), result)

  tiles = Stretch { start, front, back }
  spec scene = swaps.scene_of(blocks, span, tiles, positions)
  made = bundle.improve(blocks, span, tiles, positions)
  for strip in 0..blocks.strips_used(span) {
    invariant every at, tile in front {
      tile
        == if blocks.strip_of(start + at) < strip {
          scene.tile_at(bundle.tiles, at)
        } else {
          (old front)[at]
        }
    }

    invariant every at, tile in back {
      tile
        == if blocks.strip_of(start + front.size + at) < strip {
          scene.tile_at(bundle.tiles, front.size + at)
        } else {
          (old back)[at]
        }
    }

    store_row(blocks, span, strip, bundle.tiles[strip], start, edit front, edit back)
  }

  prove every at, tile in front + back { tile == scene.tile_at(bundle.tiles, at) }
  prove front + back == scene.with_rows(bundle.tiles)
  made
}

// Refines the regions `from..to` in place, on one core. `front` and `back` hold their tiles.
simd fn refine_in_place(
  blocks: Blocks,
  edit front: [Swatch],
  edit back: [Swatch],
  positions: Stretch,
  from: Size,
  to: Size,
) -> Int {
  spec first_place = from * blocks.region_size()
  spec size = (old front).size + (old back).size
  spec wanted = positions.items_at(first_place, size)
  proved require is_part_of(positions, blocks, first_place, size)
  claim is_improved(front + back, old front + old back, wanted, result)

  (start, end_block) = (from * blocks.region_size(), to * blocks.strip_size)
  var bundle = Bundle(), made = 0
  for first in from * blocks.strip_size..end_block by lanes {
    span = blocks.span(first, min(lanes, end_block - first))
    made += refine_span(edit bundle, blocks, span, start, edit front, edit back, positions)
  }

  made
}

// Does the same on all cores, by halving the regions.
fn refine_regions(
  blocks: Blocks,
  edit front: [Swatch],
  edit back: [Swatch],
  positions: Stretch,
  from: Size,
  to: Size,
) -> Int {
  // These are tested as it runs, since the prover can't use a `proved require` on this recursion.
  require positions.start == 0, positions.front.size + positions.back.size == blocks.item_count
  require from * blocks.region_size() + front.size + back.size <= blocks.item_count
  spec first_place = from * blocks.region_size()
  spec size = (old front).size + (old back).size
  claim is_improved(
    front + back,
    old front + old back,
    positions.items_at(first_place, size),
    result,
  )

  if to - from < 2 or (to - from) * blocks.strip_size <= blocks_per_batch {
    return refine_in_place(blocks, edit front, edit back, positions, from, to)
  }

  middle = (from + to) / 2
  early_size = (middle - from) * blocks.region_size()
  in_front = min(early_size, front.size)
  in_back = early_size - in_front
  (early, late) = front.edit_split(in_front, (edit early_front, edit late_front) => {
    back.edit_split(
      in_back,
      (edit early_back, edit late_back) => parallel.both_complete(
        () => refine_regions(blocks, edit early_front, edit early_back, positions, from, middle),
        () => refine_regions(blocks, edit late_front, edit late_back, positions, middle, to),
      ),
    )
  })

  spec wanted = positions.items_at(first_place, size)
  proof improved_by_halves(front + back, old front + old back, wanted, early_size, early, late)
  early + late
}

// The refined tiles of a span's blocks, strip by strip.
type Batch { span: Span, swaps: Int = 0, tiles: List<Swatch> }
  claim @span.count <= blocks_per_batch and @tiles.size == blocks_per_batch * block_size

simd fn Batch.refine(edit self, blocks: Blocks, span: Span, tiles: Stretch, positions: Stretch) {
  spec before = tiles.items()
  spec wanted = positions.items()
  proved require span.count <= blocks_per_batch and tiles.start == 0
  proved require is_part_of(positions, blocks, 0, before.size) and before.size == wanted.size
  claim @span == span and @improves(blocks, before, wanted)

  var bundle = Bundle(), done: Size = 0
  (@span, @swaps) = (span, 0)
  while done < span.count {
    invariant done <= span.count and (done % lanes == 0 or done == span.count)
    invariant is_improved(
      with_saved(blocks, span.first, done, @tiles, before),
      before,
      wanted,
      @swaps,
    )

    part = blocks.span(span.first + done, min(lanes, span.count - done))
    made = bundle.improve(blocks, part, tiles, positions)
    spec earlier = @tiles
    used = blocks.strips_used(part)
    save_rows(bundle.tiles[..used], done, edit @tiles)
    spec scene = swaps.scene_of(blocks, part, tiles, positions)
    proof bundle_is_saved(scene, bundle.tiles, span.first, used, earlier, @tiles, @swaps, made)
    (@swaps, done) = (@swaps + made, done + part.count)
  }
}

// Copies a bundle's rows to a batch's tiles, after those of `done` blocks.
inline fn save_rows(rows: [Row], done: Size, edit saved: [Swatch]) {
  proved require done + lanes <= blocks_per_batch and saved.size == blocks_per_batch * block_size
  claim has_rows(saved, old saved, rows, done)

  for strip, row in rows {
    edit target = saved[strip * blocks_per_batch + done..][..lanes]
    for k in 0..lanes { target[k] = row[k] }
  }
}

// Copies its tiles into `piece`, which starts at the place `start`, and is in the first region.
inline fn Batch.store(self, blocks: Blocks, start: Size, edit piece: [Swatch]) {
  proved require blocks.has_span(@span)
  proved require start + piece.size <= blocks.strip_size * block_size
  claim every at, tile in piece { tile == @tile_at(blocks, start + at, (old piece)[at]) }

  (first_strip, end_strip) =
    (start / blocks.strip_size, (start + piece.size).ceil_div(blocks.strip_size))
  prove every place in start..start + piece.size {
    first_strip <= blocks.strip_of(place) < end_strip
  } by {
    strip_in_first_region(blocks, place)
  }

  for strip in first_strip..end_strip {
    store_strip(blocks, @span, strip, @tiles.chunk(strip, blocks_per_batch), start, edit piece)
  }
}

inline fn store_strip(
  blocks: Blocks,
  span: Span,
  strip: Size,
  saved: [Swatch],
  start: Size,
  edit piece: [Swatch],
) {
  proved require blocks.has_span(span) and span.count <= saved.size
  claim has_strip(piece, old piece, start, blocks, span.first, strip, saved[..span.count])

  for run in blocks.runs(span, strip) {
    invariant has_strip(piece, old piece, start, blocks, span.first, strip, saved[.._rest.done])

    store(edit piece, run.place - start, saved[run.done..run.done + run.size])
  }
}

// Copies the batches' tiles into `items`, which start at the place `start`, on all cores.
fn store_batches(blocks: Blocks, batches: [Batch], start: Size, edit items: [Swatch]) {
  proved require every batch in batches { blocks.has_span(batch.span) }
  proved require start + items.size <= blocks.strip_size * block_size
  claim every at, tile in items {
    tile == stored_tile(blocks, batches, start + at, (old items)[at])
  }

  items.parallel_chunks(blocks.strip_size, (first, edit piece) => {
    invariant every at, tile in items {
      tile
        == if at < first {
          stored_tile(blocks, batches, start + at, (old items)[at])
        } else {
          (old items)[at]
        }
    }

    store_in_piece(blocks, batches, start + first, edit piece)
  })
}

fn store_in_piece(blocks: Blocks, batches: [Batch], start: Size, edit piece: [Swatch]) {
  proved require every batch in batches { blocks.has_span(batch.span) }
  proved require start + piece.size <= blocks.strip_size * block_size
  claim every at, tile in piece {
    tile == stored_tile(blocks, batches, start + at, (old piece)[at])
  }

  for batch in batches { batch.store(blocks, start, edit piece) }
}

// Has each batch refine a copy of some blocks, on all cores. The first of those blocks is `first`.
fn refine_batches(
  edit batches: [Batch],
  blocks: Blocks,
  first: Size,
  tiles: Stretch,
  positions: Stretch,
) {
  spec before = tiles.items()
  spec wanted = positions.items()
  proved require tiles.start == 0
    and is_part_of(positions, blocks, 0, before.size)
    and before.size == wanted.size
  claim every number, batch in batches {
    batch.is_numbered(blocks, first, number) and batch.improves(blocks, before, wanted)
  }

  batches.parallel_each((number, edit batch) => {
    own_first = min(first + number * blocks_per_batch, blocks.strip_size)
    span = blocks.span(own_first, min(blocks_per_batch, blocks.strip_size - own_first))
    batch.refine(blocks, span, tiles, positions)
  })
}

// With one region, every block reaches across the whole array, so no core can have a part to
// itself. Instead the cores refine copies of some blocks, and then each stores some strips.
fn refine_one_region(
  blocks: Blocks,
  edit front: [Swatch],
  edit back: [Swatch],
  positions: Stretch,
  batches_at_once: Size = 64,
) -> Int {
  require batches_at_once > 0
  spec size = (old front).size + (old back).size
  spec wanted = positions.items()
  proved require is_part_of(positions, blocks, 0, size) and size == wanted.size
  proved require size <= blocks.strip_size * block_size
  claim is_improved(front + back, old front + old back, wanted, result)

  batch_count = min(batches_at_once, blocks.strip_size.ceil_div(blocks_per_batch))
  var made = 0
  var batches = List.filled_by(batch_count, _ => {
    Batch { span: blocks.span(0, 0), tiles: List.filled(blocks_per_batch * block_size, Swatch(0)) }
  })

  for first in 0..blocks.strip_size by blocks_per_batch * batches_at_once {
    spec before = front + back
    refine_batches(edit batches, blocks, first, Stretch { start: 0, front, back }, positions)
    store_batches(blocks, batches, 0, edit front)
    store_batches(blocks, batches, front.size, edit back)
    prove front + back == with_batches(blocks, batches, before)
    proof batches_improve(blocks, batches, first, before, wanted)
    made += batches.sum(batch => batch.swaps)
  }

  made
}

// Visits every tile once, and returns the number of swaps that it made.
fn refine_round(blocks: Blocks, edit tiles: [Swatch], positions: [Swatch]) -> Int {
  require tiles.size == positions.size == blocks.item_count
  claim is_improved(tiles, old tiles, positions, result)

  (wanted, regions, turn) =
    (whole_stretch(positions, blocks), blocks.region_count(), blocks.rotation)
  made = tiles.edit_split(turn, (edit back, edit front) => {
    if regions == 1 and blocks.strip_size > blocks_per_batch {
      refine_one_region(blocks, edit front, edit back, wanted)
    } else {
      refine_regions(blocks, edit front, edit back, wanted, 0, regions)
    }
  })

  proof improved_when_rotated(tiles, old tiles, positions, turn, made)
  made
}

// Returns the number of swaps that it made.
pub fn refine(edit tiles: [Swatch], positions: [Swatch], rounds: Size) -> Int {
  require tiles.size == positions.size
  claim is_permutation(tiles, old tiles)
  claim 0 <= result <= arrays_error(old tiles, positions) - arrays_error(tiles, positions)
  claim if rounds == 0 { tiles == old tiles }

  if tiles.size < 2 { return 0 }
  var made = 0
  for round in 0..rounds {
    // They're the same tiles, and the error has fallen by at least one for each swap so far.
    invariant is_improved(tiles, old tiles, positions, made)

    made += refine_round(Blocks.for_round(tiles.size, round), edit tiles, positions)
  }

  made
}
