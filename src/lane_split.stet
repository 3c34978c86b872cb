// Splits sixteen small groups of the same size at once, one group in each lane of a vector.
//
// Most groups are tiny, and one at a time they'd spend longer on mispredicted branches than on
// their items. The result is exactly that of direction.widest and median.select on each group.
part proofs/lane_split

import masks
import ./color { Swatch }
import ./direction
import ./lane_direction { Directions, lanes }
import ./reordering

pub const largest_group = 32

type Row = [u32; lanes]
type Rows = [Row; largest_group]

// An index into a group, for each lane.
type Indexes = [i32; lanes]

// A key has three fields: the distance along the direction, the rank of the swatch's scrambled id
// within its group, and the index that the swatch started at. Comparisons leave out the last.
const index_bits = 5
const index_mask: u32 = largest_group - 1
const tag_mask: u32 = (1 << (2 * index_bits)) - 1

// The groups' tiles, or their positions.
type Side { colors: Rows = [[0; lanes]; largest_group], keys: Rows = [[0; lanes]; largest_group] }

simd fn Side.load(edit self, swatches: [Swatch], starts: [Size; lanes], size: Size) {
  require size <= largest_group
  claim is_shuffled(@keys, size)

  var ties: Rows = [[0; lanes]; largest_group]
  for lane, start in starts[..] {
    for at, swatch in swatches[start..start + size] {
      (@colors[at][lane], ties[at][lane]) = (swatch.color().bits, swatch.id())
    }
  }

  for at in 0..size {
    for k in 0..lanes { ties[at][k] = direction.scramble(ties[at][k]) }
  }

  for at in 0..size {
    var tag = [u32(at); lanes]
    own = ties[at]
    for other in 0..size {
      for k in 0..lanes {
        tag[k] = if ties[other][k] < own[k] { tag[k] + (1 << index_bits) } else { tag[k] }
      }
    }

    @keys[at] = tag
  }

  proof unmoved_is_shuffled(@keys, size)
}

fn Side.store(self, edit swatches: [Swatch], starts: [Size], size: Size) {
  require size <= largest_group, starts.size <= lanes
  proved require is_shuffled(@keys, size)
  claim is_permutation(swatches, old swatches)

  var before = [Swatch(0); largest_group]
  for lane, start in starts {
    spec earlier = swatches
    before[..size].copy_from(swatches[start..start + size])
    for at, edit swatch in swatches[start..start + size] {
      swatch = before[Int(@keys[at][lane] & index_mask)]
    }

    proof group_follows_keys(swatches, earlier, start, @keys, lane, size)
  }
}

// Where each lane's quickselect has got to. Its range is `low..=last`, or -1 if it has finished.
// If its last pivot was the least key, `equals` is just above that key, and otherwise it's 0.
type Search { low: Indexes = [-1; lanes], last: Indexes = [-1; lanes], equals: Row = [0; lanes] }

// Every lane has finished, or has a range within `from..to`.
spec fn Search.is_within(self, from: Int, to: Int) -> Bool {
  every k in 0..lanes {
    (@low[k] == -1 and @last[k] == -1) or from <= @low[k] <= @last[k] < to
  }
}

// A lane can't index by a number of its own, so this looks at each row that any lane may want.
inline fn gather(keys: Rows, from: Size, to: Size, indexes: Indexes) -> Row {
  require to <= largest_group
  claim every k in 0..lanes {
    if from <= indexes[k] < to { result[k] == keys[indexes[k]][k] }
  }

  var found: Row = [0; lanes]
  for at in from..to {
    for k in 0..lanes {
      found[k] = if indexes[k] == i32(at) { keys[at][k] } else { found[k] }
    }
  }

  found
}

// Swaps each lane's pivot to the end of its range, and returns the limit to partition by. A lane
// that's setting aside equal keys has no new pivot. Every range is within `from..to`.
inline fn Search.place_pivots(self, edit keys: Rows, from: Size, to: Size) -> Row {
  require to <= largest_group
  proved require @is_within(from, to)
  claim is_reordered(keys, old keys, to)

  var halfway: Indexes = [0; lanes], chosen: Indexes = [0; lanes]
  var pivot: Row = [0; lanes], limit: Row = [0; lanes]
  for k in 0..lanes { halfway[k] = (@low[k] + @last[k] + 1) >> 1 }
  first_key = gather(keys, from, to, @low)
  halfway_key = gather(keys, from, to, halfway)
  last_key = gather(keys, from, to, @last)
  for k in 0..lanes {
    invariant every j in 0..k {
      @low[j] <= chosen[j] <= @last[j] and (chosen[j] < 0 or pivot[j] == keys[chosen[j]][j])
    }

    (a, b, c) =
      (first_key[k] >> index_bits, halfway_key[k] >> index_bits, last_key[k] >> index_bits)
    has_pivot = @equals[k] == 0
    (is_halfway, is_first) = (has_pivot & ((a < b) == (b < c)), has_pivot & ((a < b) == (c < a)))
    chosen[k] = if is_halfway { halfway[k] } else if is_first { @low[k] } else { @last[k] }
    pivot[k] = if is_halfway {
      halfway_key[k]
    } else if is_first {
      first_key[k]
    } else {
      last_key[k]
    }

    limit[k] = if has_pivot { pivot[k] & ~index_mask } else { @equals[k] }
  }

  for at in from..to {
    invariant every row in 0..largest_group {
      every k in 0..lanes {
        keys[row][k]
          == if row < at {
            swapped_key(old keys, chosen, @last, row, k)
          } else {
            (old keys)[row][k]
          }
      }
    }

    for k in 0..lanes {
      other = if chosen[k] == i32(at) { last_key[k] } else { keys[at][k] }
      keys[at][k] = if @last[k] == i32(at) { pivot[k] } else { other }
    }
  }

  proof swapping_reorders(keys, old keys, chosen, @last, to)
  limit
}

// Runs the partition module's loop on each range, and returns where the keys below the limit end.
// A pivot isn't below its limit, so the loop's last swap puts it there.
inline fn Search.partition(self, edit keys: Rows, from: Size, to: Size, limit: Row) -> Indexes {
  require to <= largest_group
  proved require @is_within(from, to)
  claim is_reordered(keys, old keys, to)
  claim every k in 0..lanes { @low[k] <= result[k] <= @last[k] + 1 }

  var end = copy @low
  for at in from..to {
    invariant every k in 0..lanes { @low[k] <= end[k] <= max(min(at, @last[k] + 1), @low[k]) }

    key = copy keys[at]
    var target = [i32(0); lanes]
    for k in 0..lanes {
      is_inside = (@low[k] <= i32(at)) & (i32(at) <= @last[k])
      target[k] = if is_inside { end[k] } else { -1 }
      end[k] += if is_inside & (key[k] < limit[k]) { 1 } else { 0 }
    }

    swap_with_earlier(edit keys, from, at, target, proof_only(to))
  }

  end
}

// Swaps each lane's key in the row `at` with the one at its target, unless that's -1.
inline fn swap_with_earlier(
  edit keys: Rows,
  from: Size,
  at: Size,
  target: Indexes,
  to: ProofOnly<Size>,
) {
  proved require from <= at < to <= largest_group
  proved require every k in 0..lanes { target[k] == -1 or from <= target[k] <= at }
  claim is_reordered(keys, old keys, to)

  key = copy keys[at]
  var front = copy key
  for earlier in from..at {
    invariant every k in 0..lanes {
      front[k] == if 0 <= target[k] < earlier { (old keys)[target[k]][k] } else { key[k] }
    }

    invariant every row in 0..largest_group {
      every k in 0..lanes {
        keys[row][k] == if row < earlier and target[k] == row { key[k] } else { (old keys)[row][k] }
      }
    }

    for k in 0..lanes {
      is_target = target[k] == i32(earlier)
      front[k] = if is_target { keys[earlier][k] } else { front[k] }
      keys[earlier][k] = if is_target { key[k] } else { keys[earlier][k] }
    }
  }

  keys[at] = front
  proof swapping_reorders(keys, old keys, target, [i32(at); lanes], to)
}

// Keeps the part of each range that has `rank`.
inline fn Search.narrow(edit self, rank: i32, limit: Row, end: Indexes) {
  proved require every k in 0..lanes { @low[k] <= end[k] <= @last[k] + 1 }
  claim every k in 0..lanes { @is_narrower(old self, k) }

  for k in 0..lanes {
    (had_pivot, is_before) = (@equals[k] == 0, rank < end[k])
    was_least = had_pivot & (end[k] == @low[k])
    after = if had_pivot & (not was_least) { end[k] + 1 } else { end[k] }
    (low, last) =
      (if is_before { @low[k] } else { after }, if is_before { end[k] - 1 } else { @last[k] })
    is_found = if had_pivot { rank == end[k] } else { is_before }

    // One pass puts two keys in order.
    is_done = is_found | (last <= low) | (@last[k] - @low[k] < 2)
    @equals[k] = if was_least { limit[k] + (1 << index_bits) } else { 0 }
    @low[k] = if is_done { -1 } else { low }
    @last[k] = if is_done { -1 } else { last }
  }
}

// A quickselect for the median of `from..to`, in each lane whose `is_active` isn't 0.
inline fn select_keys(edit keys: Rows, from: Size, to: Size, is_active: Row) {
  require from < to <= largest_group
  claim is_reordered(keys, old keys, to)

  var search = Search {}, first_row = from, end_row = to
  for k in 0..lanes {
    search.low[k] = if is_active[k] != 0 { i32(from) } else { -1 }
  }

  for k in 0..lanes {
    search.last[k] = if is_active[k] != 0 { i32(to - 1) } else { -1 }
  }

  loop {
    spec before = keys
    limit = search.place_pivots(edit keys, first_row, end_row)
    end = search.partition(edit keys, first_row, end_row, limit)
    proof reordering_extends(keys, before, end_row, to)
    search.narrow(i32(from + (to - from) / 2), limit, end)
    if masks.bitmask_x16(k => search.last[k] >= 0) == 0 { return }
    var least: i32 = largest_group, most: i32 = -1
    for k in 0..lanes {
      invariant every j in 0..k {
        search.last[j] < 0 or (least <= search.low[j] and search.last[j] <= most)
      }

      least = min(least, if search.last[k] >= 0 { search.low[k] } else { largest_group })
      most = max(most, search.last[k])
    }

    (first_row, end_row) = (Int(least), Int(most) + 1)
  }
}

// Moves the half that comes first along each lane's direction to the front.
simd fn Side.halve(
  edit self,
  from: Size,
  to: Size,
  along: Directions,
  is_active: Row,
  edit before: Side,
) {
  require from < to <= largest_group
  claim is_reordered(@keys, old @keys, to)

  // Distances are measured from the nearest corner of the color space, so they fit in 22 bits.
  corner = along.least_distances()
  for at in from..to {
    invariant has_same_sources(@keys, old @keys)

    distances = along.distances(@colors[at])
    for k in 0..lanes {
      @keys[at][k] = (u32(distances[k] - corner[k]) << (2 * index_bits)) | (@keys[at][k] & tag_mask)
    }

    (before.keys[at], before.colors[at]) = (@keys[at], @colors[at])
  }

  proof same_sources_reorder(@keys, old @keys, to)
  select_keys(edit @keys, from, to, is_active)

  // The colors follow their keys, unless the halves are too small to split again.
  if to - from == 2 { return }
  for at in from..to {
    var moved: Row = [0; lanes]
    key = @keys[at]
    for source in from..to {
      for k in 0..lanes {
        moved[k] = if before.keys[source][k] == key[k] {
          before.colors[source][k]
        } else {
          moved[k]
        }
      }
    }

    @colors[at] = moved
  }
}

pub type Groups { tiles: Side = Side {}, positions: Side = Side {}, scratch: Side = Side {} }

pub fn Groups.new() -> Groups { Groups {} }

simd fn Groups.split(edit self, from: Size, to: Size) {
  require from + 2 <= to <= largest_group
  claim is_reordered(@tiles.keys, old @tiles.keys, to)
  claim is_reordered(@positions.keys, old @positions.keys, to)

  // Tiles of one color can go anywhere in their group.
  var is_mixed: Row = [0; lanes]
  for at in from + 1..to {
    for k in 0..lanes { is_mixed[k] |= @tiles.colors[at][k] ^ @tiles.colors[from][k] }
  }

  if masks.bitmask_x16(k => is_mixed[k] != 0) == 0 { return }
  along = lane_direction.widest_in_lanes(@tiles.colors[from..to], @positions.colors[from..to])
  @tiles.halve(from, to, along, is_mixed, edit @scratch)
  @positions.halve(from, to, along, is_mixed, edit @scratch)
  half = from + (to - from) / 2
  spec halved = self
  if half - from >= 2 { @split(from, half) }
  proof reordering_extends(@tiles.keys, halved.tiles.keys, half, to)
  proof reordering_extends(@positions.keys, halved.positions.keys, half, to)
  if to - half >= 2 { @split(half, to) }
}

// Splits the groups of this size that start at these indexes, all the way down.
pub fn Groups.match_all(
  edit self,
  edit tiles: [Swatch],
  edit positions: [Swatch],
  starts: [Size],
  size: Size,
) {
  require 1 <= starts.size <= lanes, 2 <= size <= largest_group
  claim is_permutation(tiles, old tiles) and is_permutation(positions, old positions)

  // Spare lanes repeat the first group.
  var padded: [Size; lanes] = [starts[0]; lanes]
  padded[..starts.size].copy_from(starts)
  @tiles.load(tiles, padded, size)
  @positions.load(positions, padded, size)
  @split(0, size)
  @tiles.store(edit tiles, starts, size)
  @positions.store(edit positions, starts, size)
}
