import ./color { Color }
import ./color_error { measure_arrays }
import ./plain_refine
import ./samples

// Tries every swap in turn, and measures the block's error again for each. Returns how many it
// made.
fn plain_improve(edit tiles: [Swatch], positions: [Swatch]) -> Int {
  var made = 0
  for number in 0..tiles.size {
    var best = number, least = measure_arrays(tiles, positions)
    for other in 0..tiles.size {
      tiles.swap(number, other)
      error = measure_arrays(tiles, positions)
      if error < least { (best, least) = (other, error) }
      tiles.swap(number, other)
    }

    tiles.swap(number, best)
    made += Int(best != number)
  }

  made
}

fn stretch_of(items: [Swatch], blocks: Blocks) -> Stretch {
  Stretch { start: 0, front: items[blocks.rotation..], back: items[..blocks.rotation] }
}

// Returns the number of swaps.
fn expect_plain_swaps(tiles: [Swatch], positions: [Swatch], round: Int) -> Int {
  blocks = Blocks.for_round(tiles.size, round)
  span = blocks.span(0, plain_refine.block_count(blocks))
  var bundle = Bundle(), expected = 0
  made = bundle.improve(blocks, span, stretch_of(tiles, blocks), stretch_of(positions, blocks))
  for lane in 0..span.count {
    indexes = plain_refine.members(blocks, lane)
    var block = indexes.map(index => tiles[index])
    expected += plain_improve(edit block, indexes.map(index => positions[index]))
    expect List.filled_by(block.size, number => bundle.tiles[number][lane]) == block
  }

  expect made == expected
  made
}

test "the vector search makes the swaps that a plain one does" {
  size = each(1, 9, 64, 150)
  tiles = samples.swatches(1, size, each(3, 200))
  _ = expect_plain_swaps(tiles, samples.swatches(2, size, 200), each(0, 1))
}

test "a swap is accepted exactly when it lowers the total error" (seed: u16) {
  stock = samples.swatches(seed, 2, 3)
  positions = samples.swatches(Int(seed) + 1, 2, 3)
  is_better = measure_arrays(stock.reversed(), positions) < measure_arrays(stock, positions)
  expect expect_plain_swaps(stock, positions, 0) == Int(is_better)
}

test "the most distant colors don't overflow the search" {
  (low, high) = (Color(0, 0, 0).with_id(0), Color(1023, 1023, 1023).with_id(1))
  expect expect_plain_swaps([low, high], [high, low], 0) == 1
  expect expect_plain_swaps([low, high], [low, high], 0) == 0
  expect expect_plain_swaps([high, high], [high, high], 0) == 0
}
