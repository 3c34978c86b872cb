// The first matching of tiles to positions, by splitting both arrays at their medians.
import parallel
import random
import ./color { Swatch }
import ./direction { Direction }
import ./lane_direction { lanes }
import ./lane_split { Groups, largest_group }
import ./median
import ./reordering

// A smaller group isn't worth handing to another core.
const smallest_shared_group = 1 << 15

// Moves the half that comes first along the direction to the front.
fn halve(edit swatches: [Swatch], along: Direction) {
  require swatches.size > 0
  claim is_permutation(swatches, old swatches)
  claim median.is_split_at(swatches, swatches.size / 2, along)

  median.select(edit swatches, swatches.size / 2, along)
}

// Tiles of one color can go anywhere in their group.
fn is_settled(tiles: [Swatch]) -> Bool { tiles.all(tile => tile.color() == tiles[0].color()) }

// A settled group's positions are still roughly in wall order. Refining gives different stretches
// of the array different tiles, which would show as bands. A lane's group is too small for that.
fn scatter(edit positions: [Swatch]) {
  claim is_permutation(positions, old positions)

  if positions.size <= largest_group { return }
  var rng = random.new(positions[0].id())
  rng.shuffle(edit positions)
}

// Reorders both arrays in place, so that each tile suits the position that has the same index.
pub fn match_by_medians(
  edit tiles: [Swatch],
  edit positions: [Swatch],
  smallest_shared: Size = smallest_shared_group,
) {
  require tiles.size == positions.size
  claim is_permutation(tiles, old tiles) and is_permutation(positions, old positions)

  if tiles.size < smallest_shared { return match_on_one_core(edit tiles, edit positions) }
  if is_settled(tiles) { return scatter(edit positions) }
  along = direction.widest(tiles, positions)
  half = tiles.size / 2
  _ = parallel.both_complete(() => halve(edit tiles, along), () => halve(edit positions, along))
  spec (halved_tiles, halved_positions) = (tiles, positions)
  match_both(
    edit tiles[..half],
    edit positions[..half],
    edit tiles[half..],
    edit positions[half..],
    smallest_shared,
  )

  proof reordering.halves_reorder_whole(tiles, halved_tiles, half)
  proof reordering.halves_reorder_whole(positions, halved_positions, half)
}

fn match_both(
  edit low_tiles: [Swatch],
  edit low_positions: [Swatch],
  edit high_tiles: [Swatch],
  edit high_positions: [Swatch],
  smallest_shared: Size,
) {
  claim is_permutation(low_tiles, old low_tiles)
    and is_permutation(low_positions, old low_positions)
  claim is_permutation(high_tiles, old high_tiles)
    and is_permutation(high_positions, old high_positions)

  _ = parallel.both_complete(
    () => match_by_medians(edit low_tiles, edit low_positions, smallest_shared),
    () => match_by_medians(edit high_tiles, edit high_positions, smallest_shared),
  )
}

fn match_on_one_core(edit tiles: [Swatch], edit positions: [Swatch]) {
  require tiles.size == positions.size
  claim is_permutation(tiles, old tiles) and is_permutation(positions, old positions)

  var starts_by_size = List.filled(largest_group + 1, List<Size>()), groups = Groups()
  split_until_small(edit tiles, edit positions, 0, tiles.size, edit starts_by_size)
  for size, starts in starts_by_size {
    for batch in starts.chunks(lanes) { groups.match_all(edit tiles, edit positions, batch, size) }
  }
}

// Splits the group `from..to`, and notes where each group starts that's small enough for a lane.
fn split_until_small(
  edit tiles: [Swatch],
  edit positions: [Swatch],
  from: Size,
  to: Size,
  edit starts_by_size: [List<Size>],
) {
  claim is_permutation(tiles, old tiles) and is_permutation(positions, old positions)

  if is_settled(tiles[from..to]) { return scatter(edit positions[from..to]) }
  if to - from <= largest_group { return starts_by_size[to - from].push(from) }
  along = direction.widest(tiles[from..to], positions[from..to])
  halve(edit tiles[from..to], along)
  halve(edit positions[from..to], along)
  half = from + (to - from) / 2
  split_until_small(edit tiles, edit positions, from, half, edit starts_by_size)
  split_until_small(edit tiles, edit positions, half, to, edit starts_by_size)
}
