import ./color { Color, total_error }
import ./samples

fn members_of(blocks: Blocks, block: Size) -> List<u32> {
  var indexes = [u32(0); block_size]
  size = blocks.members(block, edit indexes)
  copy indexes[..size]
}

test "a round's blocks hold each index exactly once" {
  size = each(1, 2, 63, 64, 65, 511, 513, 4097, 33_000)
  blocks = Blocks.for_round(size, each(0..5))
  var seen = List.filled(size, 0)
  for block in 0..blocks.count() {
    for index in members_of(blocks, block) { seen[index] += 1 }
  }

  expect seen.all(times => times == 1)
}

// Tries every swap in turn, and measures the block's error again for each.
fn plain_proposals(stock: [Swatch], picture: [Swatch], indexes: [u32]) -> List<Swap> {
  var tiles = indexes.map(index => stock[index]), swaps = List<Swap>()
  positions = indexes.map(index => picture[index])
  for lane in 0..indexes.size {
    var best = lane, least = total_error(tiles, positions)
    for other in 0..indexes.size {
      tiles.swap(lane, other)
      error = total_error(tiles, positions)
      if error < least { (best, least) = (other, error) }
      tiles.swap(lane, other)
    }

    if best == lane { continue }
    tiles.swap(lane, best)
    swaps.push(Swap { first: indexes[lane], second: indexes[best] })
  }

  swaps
}

test "the vector search proposes what a plain one does" {
  size = each(1, 9, 64, 150)
  tiles = samples.swatches(1, size, each(3, 200))
  positions = samples.swatches(2, size, 200)
  blocks = Blocks.for_round(size, each(0, 1))
  var expected = List<Swap>()
  for block in 0..blocks.count() {
    expected.append(plain_proposals(tiles, positions, members_of(blocks, block)))
  }

  expect blocks.propose(tiles, positions, 0, blocks.count()) == expected
}

test "the most distant colors don't overflow the search" {
  low = Swatch(Color(0, 0, 0), 0)
  high = Swatch(Color(1023, 1023, 1023), 1)
  blocks = Blocks.for_round(2, 0)
  expect blocks.propose([low, high], [high, low], 0, 1).size == 1
  expect blocks.propose([low, high], [low, high], 0, 1).is_empty()
}
