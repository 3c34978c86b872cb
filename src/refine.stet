// Lowers the error that splitting leaves, by swapping tiles within small blocks. The swaps module
// makes the swaps, and this one shares the blocks among the cores and stores their tiles.
import parallel
import ./blocks { Blocks, Run, Span, block_size }
import ./color { Swatch, wall_error }
import ./swaps { Bundle, Stretch, lanes }

// A batch is the least work that's worth handing to another core.
const blocks_per_batch = 128

fn whole_stretch(items: [Swatch], layout: Blocks) -> Stretch {
  Stretch { start: 0, front: items[layout.rotation..], back: items[..layout.rotation] }
}

// Copies `items` to the index `at`, leaving out any that fall before or after `piece`.
fn store(edit piece: [Swatch], at: Int, items: [Swatch]) {
  (from, to) = (max(at, 0), min(at + items.size, piece.size))
  if from < to { piece[from..to].copy_from(items[from - at..to - at]) }
}

// Refines the regions `from..to` in place, on one core. `front` and `back` hold their tiles.
simd fn refine_in_place(
  layout: Blocks,
  edit front: [Swatch],
  edit back: [Swatch],
  positions: Stretch,
  from: Size,
  to: Size,
) -> Int {
  (start, end_block) = (from * layout.region_size(), to * layout.strip_size)
  var bundle = Bundle(), made = 0
  for first in from * layout.strip_size..end_block by lanes {
    span = layout.span(first, min(lanes, end_block - first))
    made += bundle.improve(layout, span, Stretch { start, front, back }, positions)
    for strip, row in bundle.tiles[..layout.strips_used(span)] {
      for Run { done: lane, place, size } in layout.runs(span, strip) {
        (at, after_front) = (place - start, place - start - front.size)
        if size == lanes and 0 <= at <= front.size - lanes {
          for k in 0..lanes { front[at + k] = row[k] }
        } else if size == lanes and 0 <= after_front <= back.size - lanes {
          for k in 0..lanes { back[after_front + k] = row[k] }
        } else {
          store(edit front, at, row[lane..lane + size])
          store(edit back, after_front, row[lane..lane + size])
        }
      }
    }
  }

  made
}

// Does the same on all cores, by halving the regions.
fn refine_regions(
  layout: Blocks,
  edit front: [Swatch],
  edit back: [Swatch],
  positions: Stretch,
  from: Size,
  to: Size,
) -> Int {
  if to - from < 2 or (to - from) * layout.strip_size <= blocks_per_batch {
    return refine_in_place(layout, edit front, edit back, positions, from, to)
  }

  middle = (from + to) / 2
  early_size = (middle - from) * layout.region_size()
  in_front = min(early_size, front.size)
  in_back = early_size - in_front
  (early, late) = front.edit_split(in_front, (edit early_front, edit late_front) => {
    back.edit_split(
      in_back,
      (edit early_back, edit late_back) => parallel.both_complete(
        () => refine_regions(layout, edit early_front, edit early_back, positions, from, middle),
        () => refine_regions(layout, edit late_front, edit late_back, positions, middle, to),
      ),
    )
  })

  early + late
}

// The refined tiles of a span's blocks, strip by strip.
type Batch { span: Span, swaps: Int = 0, tiles: List<Swatch> }

simd fn Batch.refine(edit self, layout: Blocks, tiles: Stretch, positions: Stretch) {
  var bundle = Bundle()
  @swaps = 0
  for done in 0..@span.count by lanes {
    part = layout.span(@span.first + done, min(lanes, @span.count - done))
    @swaps += bundle.improve(layout, part, tiles, positions)
    for strip, row in bundle.tiles[..layout.strips_used(part)] {
      edit saved = @tiles.chunk(strip * (blocks_per_batch / lanes) + done / lanes, lanes)
      for k in 0..lanes { saved[k] = row[k] }
    }
  }
}

// Copies the batches' tiles into `piece`, which starts at the place `start` and is in one strip.
fn store_batches(layout: Blocks, batches: [Batch], start: Size, edit piece: [Swatch]) {
  strip = start / layout.strip_size
  for batch in batches {
    saved = batch.tiles.chunk(strip, blocks_per_batch)
    for Run { done, place, size } in layout.runs(
      layout.span(batch.span.first, batch.span.count),
      strip,
    ) {
      store(edit piece, place - start, saved[done..done + size])
    }
  }
}

// With one region, every block reaches across the whole array, so no core can have a part to
// itself. Instead the cores refine copies of some blocks, and then each stores some strips.
fn refine_one_region(
  layout: Blocks,
  edit tiles: [Swatch],
  positions: Stretch,
  batches_at_once: Size = 64,
) -> Int {
  require batches_at_once > 0

  size = tiles.size
  var bounds: List<Int> = [0, size]
  for place in 0..size by layout.strip_size { bounds.push((place + layout.rotation) % size) }
  bounds.sort()
  bounds.dedup()

  batch_count = min(batches_at_once, layout.strip_size.ceil_div(blocks_per_batch))
  var made = 0
  var batches = List.filled_by(batch_count, _ => {
    Batch { span: layout.span(0, 0), tiles: List.filled(blocks_per_batch * block_size, Swatch(0)) }
  })

  for first in 0..layout.strip_size by blocks_per_batch * batches_at_once {
    batches.parallel_each((number, edit batch) => {
      own_first = min(first + number * blocks_per_batch, layout.strip_size)
      batch.span = layout.span(own_first, min(blocks_per_batch, layout.strip_size - own_first))
      batch.refine(layout, whole_stretch(tiles, layout), positions)
    })

    parallel.parts(edit tiles, bounds, (number, edit piece) => {
      store_batches(layout, batches, (bounds[number] - layout.rotation).floor_mod(size), edit piece)
    })

    made += batches.sum(batch => batch.swaps)
  }

  made
}

// Visits every tile once in each round, and returns the number of swaps that it made.
pub fn refine(edit tiles: [Swatch], positions: [Swatch], rounds: Size) -> Int {
  require tiles.size == positions.size
  tested claim is_permutation(tiles, old tiles)
  tested claim 0 <= result <= wall_error(old tiles, positions) - wall_error(tiles, positions)

  if tiles.size < 2 { return 0 }
  var made = 0
  for round in 0..rounds {
    layout = Blocks.for_round(tiles.size, round)
    (wanted, regions) = (whole_stretch(positions, layout), layout.region_count())
    made += if regions == 1 and layout.strip_size > blocks_per_batch {
      refine_one_region(layout, edit tiles, wanted)
    } else {
      turn = layout.rotation
      refine_regions(layout, edit tiles[turn..], edit tiles[..turn], wanted, 0, regions)
    }
  }

  made
}
