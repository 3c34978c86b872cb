// Lowers the error that splitting leaves, by swapping tiles within small blocks.
import parallel
import ./blocks { Blocks }
import ./color { Swatch, error_between }

// A batch is one core's work at a time. Its swaps are made while its items are still in the cache,
// and so few are waiting at once that they take almost no memory.
const blocks_per_batch = 128
const batches_at_once = 32

// Returns whether it made the swap. No other code moves a tile during refining.
fn swap_if_better(edit tiles: [Swatch], positions: [Swatch], first: Size, second: Size) -> Bool {
  require tiles.size == positions.size, first < tiles.size, second < tiles.size

  before = error_between(tiles[first].color, positions[first].color)
    + error_between(tiles[second].color, positions[second].color)
  after = error_between(tiles[second].color, positions[first].color)
    + error_between(tiles[first].color, positions[second].color)
  if after >= before { return false }
  tiles.swap(first, second)
  true
}

// Visits every tile once in each round, and returns the number of swaps that it made.
pub fn refine(edit tiles: [Swatch], positions: [Swatch], rounds: Size) -> Int {
  require tiles.size == positions.size

  if tiles.size < 2 { return 0 }
  var accepted = 0
  for round in 0..rounds {
    layout = Blocks.for_round(tiles.size, round)
    for start in 0..layout.count() by blocks_per_batch * batches_at_once {
      end = min(start + blocks_per_batch * batches_at_once, layout.count())
      batches = parallel.filled_by((end - start).ceil_div(blocks_per_batch), batch => {
        from = start + batch * blocks_per_batch
        layout.propose(tiles, positions, from, min(from + blocks_per_batch, end))
      })

      for batch in batches {
        for at, swap in batch {
          if batch.get(at + 16) is some(later) {
            tiles.prefetch(later.first)
            tiles.prefetch(later.second)
            positions.prefetch(later.first)
            positions.prefetch(later.second)
          }

          if swap_if_better(edit tiles, positions, swap.first, swap.second) { accepted += 1 }
        }
      }
    }
  }

  accepted
}
