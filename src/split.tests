import random
import ./color { Color }
import ./color_error { measure_arrays }
import ./plain_split
import ./samples

test "splitting loses no tile and no position" (seed: u16, count: u8) {
  stock = samples.swatches(seed, count, each(1, 3, 500))
  picture = samples.swatches(Int(seed) + 1, count, each(1, 500))
  var tiles = copy stock, positions = copy picture
  match_by_medians(edit tiles, edit positions)
  expect samples.by_id(tiles) == stock and samples.by_id(positions) == picture
}

test "both arrays end up in the plain version's order" (seed: u16, extra: u16) {
  size = Int(extra) % each(70, 1100)
  var tiles = samples.lots_of_tiles(seed, size, each(5, 2000), [3, 20, 1024][seed % 3])
  var positions = samples.swatches(seed, size, [1, 30, 1000][extra % 3])
  var expected_tiles = copy tiles, expected_positions = copy positions
  match_by_medians(edit tiles, edit positions, smallest_shared: 400)
  plain_split.match_by_medians(edit expected_tiles, edit expected_positions)
  expect tiles == expected_tiles and positions == expected_positions
}

test "grays are matched in order of lightness, which is the best there is" (pairs: [(u8, u8)]) {
  var tiles = pairs.map(((level, _)) => Color(level, 512, 512).with_id(0))
  var positions = pairs.map(((_, level)) => Color(level, 512, 512).with_id(0))
  best = measure_arrays(
    tiles.sorted_by(tile => tile.color().lightness()),
    positions.sorted_by(position => position.color().lightness()),
  )

  match_by_medians(edit tiles, edit positions)
  expect measure_arrays(tiles, positions) == best
}

test "a picture is rebuilt exactly from its own shuffled pixels" {
  var positions = samples.swatches(1, (1 << 14) + 1, 1000)
  var tiles = copy positions, rng = random.new(2)
  rng.shuffle(edit tiles)
  match_by_medians(edit tiles, edit positions, smallest_shared: 1 << 13)
  expect measure_arrays(tiles, positions) == 0
}

test "where the picture is flat, two colors are mixed and not banded" {
  var tiles = List.filled_by(1000, i => Color(i32(i % 2), 0, 0).with_id(u32(i % 2)))
  var positions = samples.swatches(1, 1000, 1)
  match_by_medians(edit tiles, edit positions)
  var dark_by_band = [0; 10]
  for i, tile in tiles {
    if tile.id() == 0 { dark_by_band[positions[i].id() / 100] += 1 }
  }

  expect dark_by_band.all(count => 35 <= count <= 65)
}
