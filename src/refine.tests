import ./color { Color }
import ./color_error { measure_arrays }
import ./plain_refine
import ./samples
import ./split

test "it makes the plain version's swaps" (seed: u16, count: u8) {
  var tiles = samples.swatches(seed, count, each(2, 300))
  var expected = copy tiles
  positions = samples.swatches(Int(seed) + 1, count, 300)
  expect refine(edit tiles, positions, 4) == plain_refine.refine(edit expected, positions, 4)
  expect tiles == expected
}

test "it makes them with long strips, and regions on several cores" {
  set_time_limit(120s)
  var tiles = samples.swatches(1, 9001, 500)
  var expected = copy tiles
  positions = samples.swatches(2, tiles.size, 500)
  expect refine(edit tiles, positions, 4) == plain_refine.refine(edit expected, positions, 4)
  expect tiles == expected
}

test "it makes them when one region takes several turns of batches" {
  set_time_limit(120s)
  var tiles = samples.swatches(1, block_size * (blocks_per_batch * 2 + 5) - 70, 500)
  var expected = copy tiles
  positions = samples.swatches(2, tiles.size, 500)
  blocks = Blocks.for_round(tiles.size, 0)
  (turn, wanted) = (blocks.rotation, whole_stretch(positions, blocks))
  expect refine_one_region(blocks, edit tiles[turn..], edit tiles[..turn], wanted, 2)
    == plain_refine.refine_round(blocks, edit expected, positions)
  expect tiles == expected
}

test "refining keeps every tile, and each swap lowers the error" (seed: u16, count: u8) {
  stock = samples.swatches(seed, count, each(2, 300))
  positions = samples.swatches(Int(seed) + 1, count, 300)
  var tiles = copy stock
  swaps = refine(edit tiles, positions, 5)
  expect samples.by_id(tiles) == stock
  expect measure_arrays(tiles, positions) <= measure_arrays(stock, positions) - swaps
  expect (swaps == 0) == (tiles == stock)
}

test "every batch of blocks is refined" {
  // Half of the tiles are dark and half are light, and each starts where the other kind belongs.
  size = block_size * blocks_per_batch * 34
  shade = [Color(0, 512, 512), Color(1000, 512, 512)]
  var tiles = List.filled_by(size, i => shade[i * 2 / size].with_id(0))
  positions = tiles.reversed()
  before = measure_arrays(tiles, positions)
  _ = refine(edit tiles, positions, 1)
  expect measure_arrays(tiles, positions) < before / 30
}

// The least error of any matching, by trying every subset of tiles on the first few positions.
fn least_error(tiles: [Swatch], positions: [Swatch]) -> Int {
  var least = List.filled(1 << tiles.size, Int.max_value())
  least[0] = 0
  for used in 0..least.size - 1 {
    position = positions[u32(used).count_ones()]
    for i, tile in tiles {
      next = used | (1 << i)
      if next == used { continue }
      least[next] =
        min(least[next], least[used] + color_error.measure_colors(tile.color(), position.color()))
    }
  }

  least[least.size - 1]
}

test "small walls come within 2% of the best matching, on average" {
  var found = 0, best = 0
  for seed in 0..30 {
    var tiles = samples.swatches(seed, 11, 100), positions = samples.swatches(seed + 50, 11, 100)
    best += least_error(tiles, positions)
    split.match_by_medians(edit tiles, edit positions)
    _ = refine(edit tiles, positions, 12)
    found += measure_arrays(tiles, positions)
  }

  expect best <= found <= best * 102 / 100
}
