// The first matching of tiles to positions, by splitting both arrays at their medians.
import parallel
import ./color { Swatch }
import ./direction { Direction }
import ./median

// A smaller group isn't worth handing to another core.
const smallest_shared_group = 1 << 13

// Moves the half that comes first along the direction to the front.
fn halve(edit swatches: [Swatch], along: Direction) {
  require swatches.size > 0

  median.select(edit swatches, 0, swatches.size, swatches.size / 2, along)
}

// Reorders both arrays in place, so that each tile suits the position that has the same index.
pub fn match_by_medians(edit tiles: [Swatch], edit positions: [Swatch]) {
  require tiles.size == positions.size

  // Tiles of one color can go anywhere in their group.
  if tiles.size < 2 or tiles.all(tile => tile.color == tiles[0].color) { return }
  along = direction.widest(tiles, positions)
  half = tiles.size / 2
  if tiles.size < smallest_shared_group {
    halve(edit tiles, along)
    halve(edit positions, along)
    match_by_medians(edit tiles[..half], edit positions[..half])
    match_by_medians(edit tiles[half..], edit positions[half..])
  } else {
    _ = parallel.both_complete(() => halve(edit tiles, along), () => halve(edit positions, along))

    match_both(
      edit tiles[..half],
      edit positions[..half],
      edit tiles[half..],
      edit positions[half..],
    )
  }
}

fn match_both(
  edit low_tiles: [Swatch],
  edit low_positions: [Swatch],
  edit high_tiles: [Swatch],
  edit high_positions: [Swatch],
) {
  _ = parallel.both_complete(
    () => match_by_medians(edit low_tiles, edit low_positions),
    () => match_by_medians(edit high_tiles, edit high_positions),
  )
}
