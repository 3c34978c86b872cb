// The first matching of tiles to positions, by splitting both arrays at their medians.
import parallel
import ./color { Swatch }
import ./direction { Direction }
import ./median

// A smaller group isn't worth handing to another core.
const smallest_shared_group = 1 << 13

// Moves the half that comes first along the direction to the front.
fn halve(edit swatches: [Swatch], along: Direction) {
  require swatches.size > 0
  claim is_permutation(swatches, old swatches)

  median.select(edit swatches, 0, swatches.size, swatches.size / 2, along)
}

// Reorders both arrays in place, so that each tile suits the position that has the same index.
pub fn match_by_medians(edit tiles: [Swatch], edit positions: [Swatch]) {
  require tiles.size == positions.size
  claim is_permutation(tiles, old tiles) and is_permutation(positions, old positions)

  // Tiles of one color can go anywhere in their group.
  if tiles.size < 2 or tiles.all(tile => tile.color() == tiles[0].color()) { return }
  along = direction.widest(tiles, positions)
  half = tiles.size / 2
  if tiles.size >= smallest_shared_group {
    _ = parallel.both_complete(() => halve(edit tiles, along), () => halve(edit positions, along))
  } else {
    halve(edit tiles, along)
    halve(edit positions, along)
  }

  spec halved_tiles = tiles
  spec halved_positions = positions
  match_both(edit tiles[..half], edit positions[..half], edit tiles[half..], edit positions[half..])
  proof reordered_by_halves(tiles, halved_tiles, old tiles, half)
  proof reordered_by_halves(positions, halved_positions, old positions, half)
}

fn match_both(
  edit low_tiles: [Swatch],
  edit low_positions: [Swatch],
  edit high_tiles: [Swatch],
  edit high_positions: [Swatch],
) {
  claim is_permutation(low_tiles, old low_tiles)
    and is_permutation(low_positions, old low_positions)
  claim is_permutation(high_tiles, old high_tiles)
    and is_permutation(high_positions, old high_positions)

  if low_tiles.size + high_tiles.size >= smallest_shared_group {
    _ = parallel.both_complete(
      () => match_by_medians(edit low_tiles, edit low_positions),
      () => match_by_medians(edit high_tiles, edit high_positions),
    )
  } else {
    match_by_medians(edit low_tiles, edit low_positions)
    match_by_medians(edit high_tiles, edit high_positions)
  }
}

// Reordering a whole array, and then each of its halves, reorders it.
proof fn reordered_by_halves(last: [Swatch], halved: [Swatch], first: [Swatch], half: Int) {
  require last.size == halved.size, 0 <= half <= last.size, is_permutation(halved, first)
  require is_permutation(last[..half], halved[..half]), is_permutation(last[half..], halved[half..])
  claim is_permutation(last, first)
}
