import ./samples

test "the nearest glaze is found, unless there's a tie" (seed: u16, count: u8) {
  spread = each(4, 1024)
  glazes = samples.lots_of_tiles(seed, 1 + count % 64, 200, spread).map(tile => tile.color())
  for position in samples.lots_of_tiles(Int(seed) + 1, 20, 200, spread) {
    errors = glazes.map(glaze => color_error.measure_colors(glaze, position.color()))
    is_tie = errors.count(error => error == errors.min()) > 1
    expect nearest(glazes, position.color())
      == if is_tie { none } else { errors.find_min_by(x => x) }
  }
}

// Grays that are 15 levels apart, with five tiles of each, and five different positions near it.
fn grays(count: Size) -> (List<Swatch>, List<Swatch>) {
  (
    List.filled_by(count * 5, i => Color(i32(i % count * 15), 512, 512).with_id(u32(i))),
    List.filled_by(count * 5, i => Color(i32(i / 5 * 15), i32(i % 5), 512).with_id(u32(i))),
  )
}

// Returns whether they were matched. If not, they have to be just as they were.
fn is_matched(tiles: [Swatch], positions: [Swatch]) -> Bool {
  var new_tiles = copy tiles, new_positions = copy positions
  if try_match(edit new_tiles, edit new_positions) { return true }
  expect new_tiles == tiles and new_positions == positions
  false
}

test "the tiles may have 64 colors, and no more" {
  count = each(0, 1, 64, 65)
  (tiles, positions) = grays(count)
  expect is_matched(tiles, positions) == (count <= 64)
}

test "among many colors, one tile too few is beyond the limits" {
  var (tiles, positions) = grays(64)
  tiles[0] = tiles[1]
  expect not is_matched(tiles, positions)
}

test "so is one tie, whichever way it would have to go" {
  var (tiles, positions) = grays(63)
  added = Color(932, 512, 512)  // The last gray is 930.
  tiles.append([added.with_id(0), each(added, Color(930, 512, 512)).with_id(0)])
  lightness = each(i32(931), 930, 932)
  positions.append([added.with_id(0), Color(lightness, 9, 9).with_id(0)])
  expect is_matched(tiles, positions) == (lightness == tiles[tiles.size - 1].color().lightness())
}
