import ./plain_split
import ./samples

test "each lane's group ends up in the plain version's order" (seed: u16, groups: u8) {
  (size, count) = (each(2, 3, 5, 12, 23, largest_group), 1 + Int(groups) % lanes)
  var tiles = samples.lots_of_tiles(seed, size * count, each(3, 400), [2, 9, 1024][seed % 3])
  var positions = samples.lots_of_tiles(Int(seed) + 1, tiles.size, 400, [2, 1024][seed % 2])
  var expected_tiles = copy tiles, expected_positions = copy positions, splitter = Groups()
  for group in 0..count {
    plain_split.match_by_medians(
      edit expected_tiles.chunk(group, size),
      edit expected_positions.chunk(group, size),
    )
  }

  splitter.match_all(edit tiles, edit positions, List<Size>.filled_by(count, i => i * size), size)
  expect tiles == expected_tiles and positions == expected_positions
}
