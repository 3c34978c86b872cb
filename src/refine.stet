// Lowers the error that splitting leaves, by swapping tiles within small blocks.
import parallel
import ./blocks { Blocks }
import ./color { Swatch, error_between, squared_distance, wall_error }

// A batch is one core's work at a time. Its swaps are made while its items are still in the cache,
// and so few are waiting at once that they take almost no memory.
const blocks_per_batch = 128
const batches_at_once = 32

// Replacing one tile changes the wall's error only by that position's share.
proof fn error_after_replacing(tiles: [Swatch], positions: [Swatch], at: Int, tile: Swatch) {
  require tiles.size == positions.size, 0 <= at < tiles.size
  claim wall_error(tiles.with_item_at(at, tile), positions)
      - squared_distance(tile.color(), positions[at].color())
    == wall_error(tiles, positions) - squared_distance(tiles[at].color(), positions[at].color())

  sum_differs_at(
    range_list(0, tiles.size),
    at,
    i => squared_distance(tiles.with_item_at(at, tile)[i].color(), positions[i].color()),
    i => squared_distance(tiles[i].color(), positions[i].color()),
  )
}

// Returns whether it made the swap. No other code moves a tile during refining.
fn swap_if_better(edit tiles: [Swatch], positions: [Swatch], first: Size, second: Size) -> Bool {
  require tiles.size == positions.size, first < tiles.size, second < tiles.size
  claim result
    == (wall_error((old tiles).swapped(first, second), positions)
      < wall_error(old tiles, positions))
  claim tiles == if result { (old tiles).swapped(first, second) } else { old tiles }

  before = error_between(tiles[first].color(), positions[first].color())
    + error_between(tiles[second].color(), positions[second].color())
  after = error_between(tiles[second].color(), positions[first].color())
    + error_between(tiles[first].color(), positions[second].color())

  // A swap is two replacements, so these two positions account for the whole change.
  proof error_after_replacing(tiles, positions, first, tiles[second])
  proof error_after_replacing(
    tiles.with_item_at(first, tiles[second]),
    positions,
    second,
    tiles[first],
  )
  if after >= before { return false }
  tiles.swap(first, second)
  true
}

// Visits every tile once in each round, and returns the number of swaps that it made.
pub fn refine(edit tiles: [Swatch], positions: [Swatch], rounds: Size) -> Int {
  require tiles.size == positions.size
  claim is_permutation(tiles, old tiles)
  claim 0 <= result <= wall_error(old tiles, positions) - wall_error(tiles, positions)

  if tiles.size < 2 { return 0 }
  var accepted = 0
  for round in 0..rounds {
    layout = Blocks.for_round(tiles.size, round)
    for start in 0..layout.count() by blocks_per_batch * batches_at_once {
      end = min(start + blocks_per_batch * batches_at_once, layout.count())
      batches = parallel.filled_by((end - start).ceil_div(blocks_per_batch), batch => {
        from = start + batch * blocks_per_batch
        layout.propose(tiles, positions, from, min(from + blocks_per_batch, end))
      })

      for batch in batches {
        for at, swap in batch {
          if batch.get(at + 16) is some(later) {
            tiles.prefetch(later.first)
            tiles.prefetch(later.second)
            positions.prefetch(later.first)
            positions.prefetch(later.second)
          }

          if swap_if_better(edit tiles, positions, swap.first, swap.second) { accepted += 1 }
        }
      }
    }
  }

  accepted
}
