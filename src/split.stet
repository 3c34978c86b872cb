// The first matching of tiles to positions, by splitting both arrays at their medians.
import sorted
import ./color { Swatch }
import ./direction

// Reorders both arrays in place, so that each tile suits the position that has the same index.
pub fn match_by_medians(edit tiles: [Swatch], edit positions: [Swatch]) {
  require tiles.size == positions.size

  if tiles.size < 2 { return }
  along = direction.widest(tiles, positions)
  half = tiles.size / 2
  sorted.select_nth(edit tiles, half, (a, b) => along.key(a) < along.key(b))
  sorted.select_nth(edit positions, half, (a, b) => along.key(a) < along.key(b))
  match_by_medians(edit tiles[..half], edit positions[..half])
  match_by_medians(edit tiles[half..], edit positions[half..])
}
