// Splits an array at a rank along a color direction, in place. It's a quickselect.
part proofs/median

import ./color { Swatch }
import ./direction { Direction }
import ./lane_direction { Directions }
import ./partition { is_split, partition }
import ./reordering { is_cut, is_within }

// Below this size, sampling for a pivot costs more than it saves.
const smallest_sampled = 256

// A short range's keys are worked out once. Each has its swatch's index in a byte below it.
type Keys = [u64; smallest_sampled]

// Adding this makes any key positive.
const key_offset = 1 << 54

// Moves the keys in `low..high` that are below `limit` to the start of that range, and returns
// where they end. The comparison can't be predicted, so it always swaps, and doesn't branch.
inline fn partition_keys(edit keys: Keys, low: Size, high: Size, limit: u64) -> Size {
  require low <= high <= smallest_sampled
  claim is_within(keys, old keys, low, high) and low <= result <= high
  claim every i in low..high { (keys[i] < limit) == (i < result) }
  claim if low < high and (old keys)[high - 1] >= limit {
    result < high and keys[result] == (old keys)[high - 1]
  }

  var end = low
  for at in low..high {
    invariant low <= end <= at and is_within(keys, old keys, low, high)

    // Of the keys that have been seen, those below the limit come first.
    invariant every i in low..at { (keys[i] < limit) == (i < end) }

    key = keys[at]
    (keys[at], keys[end]) = (keys[end], key)
    end += Int(key < limit)
  }

  end
}

inline fn select_keys(edit keys: Keys, size: Size, rank: Size) {
  require rank < size <= smallest_sampled
  claim is_permutation(keys[..size], (old keys)[..size])
  claim has_cut(keys, size, rank) and has_cut(keys, size, rank + 1)

  var low: Size = 0, high = size
  while high - low > 1 {
    invariant low <= rank < high <= size and is_permutation(keys[..size], (old keys)[..size])

    (halfway, last) = (low + (high - low) / 2, high - 1)
    (a, b, c) = (keys[low] >> 8, keys[halfway] >> 8, keys[last] >> 8)

    // The pivot is the median of those three. Branches would be mispredicted, here and below.
    outer = last - Int((a < b) == (c < a)) * (last - low)
    chosen = outer + Int((a < b) == (b < c)) * (halfway - outer)
    spec before = keys
    keys.swap(chosen, last)
    proof permutation_swapped(before[low..high], chosen - low, last - low)
    proof key_cuts_are_kept(keys, before, size, low, high)
    spec swapped = keys
    pivot = keys[last] & ~0xff
    prove pivot == keys[last] / 256 * 256
    middle = partition_keys(edit keys, low, high, pivot)
    proof key_cuts_are_kept(keys, swapped, size, low, high)
    prove has_cut(keys, size, middle) and has_cut(keys, size, middle + 1)
    if rank == middle { return }
    if (middle == low) & (high - low > 2) {
      // The pivot was the least key, as happens in a large lot. This sets all of its equals aside.
      spec (earlier, least) = (keys, low)
      low = partition_keys(edit keys, low, high, pivot + 0x100)
      proof key_cuts_are_kept(keys, earlier, size, least, high)
      proof permutation_all(keys[least..high], earlier[least..high], key => key >= pivot)
      prove every i in least..high { keys[least..high][i - least] >= pivot and keys[i] >= pivot }
      prove has_cut(keys, size, low)
      if rank < low { return }
    } else {
      is_before = Int(rank < middle)
      (low, high) =
        (middle + 1 - is_before * (middle + 1 - low), high - is_before * (high - middle))
    }
  }
}

inline fn make_keys(edit keys: Keys, swatches: [Swatch], along: Direction) {
  require swatches.size < smallest_sampled
  claim every at, swatch in swatches { keys[at] == short_key(swatch, at, along) }

  if swatches.size < 16 {
    for at, swatch in swatches {
      keys[at] = (u64(along.key(swatch) + key_offset) << 8) | u64(at)
    }
  } else {
    for start in 0..swatches.size by 16 {
      make_sixteen_keys(edit keys, swatches, min(start, swatches.size - 16), along)
    }
  }
}

inline fn make_sixteen_keys(edit keys: Keys, swatches: [Swatch], at: Size, along: Direction) {
  require at + 16 <= swatches.size < smallest_sampled
  claim every i, key in keys {
    key == if at <= i < at + 16 { short_key(swatches[i], i, along) } else { Int((old keys)[i]) }
  }

  var colors = [u32(0); 16], ties = [u32(0); 16]
  for k in 0..16 { colors[k] = swatches[at + k].color().bits }
  for k in 0..16 { ties[k] = direction.scramble(swatches[at + k].id()) }
  distances = Directions.all_of(along).distances(colors)
  prove every k in 0..16 {
    along.rank_key(swatches[at + k]) == Int(distances[k]) * (1 << 32) + ties[k]
  }

  for k in 0..16 {
    invariant every i, key in keys {
      key == if at <= i < at + k { short_key(swatches[i], i, along) } else { Int((old keys)[i]) }
    }

    keys[at + k] =
      (u64(u32(distances[k] + (key_offset >> 32))) << 40) | (u64(ties[k]) << 8) | u64(at + k)
  }
}

// No key before `rank` is above the one there, and none after it is below.
pub spec fn is_split_at(swatches: [Swatch], rank: Int, along: Direction) -> Bool {
  0 <= rank < swatches.size
    and (every i in 0..rank {
      along.rank_key(swatches[i]) <= along.rank_key(swatches[rank])
    })
    and every i in rank..swatches.size {
      along.rank_key(swatches[rank]) <= along.rank_key(swatches[i])
    }
}

// Works on keys alone, and moves each swatch just once, at the end.
simd fn select_short(edit swatches: [Swatch], rank: Size, along: Direction) {
  require rank < swatches.size < smallest_sampled
  claim is_permutation(swatches, old swatches) and is_split_at(swatches, rank, along)

  var keys: Keys = [0; smallest_sampled]
  make_keys(edit keys, swatches, along)
  spec made = keys[..swatches.size]
  select_keys(edit keys, swatches.size, rank)
  var moved = [Swatch(0); smallest_sampled]
  moved[..swatches.size].copy_from(swatches)
  for at, edit swatch in swatches { swatch = moved[Int(keys[at] & 0xff)] }
  proof swatches_follow_keys(swatches, old swatches, keys[..swatches.size], made, along)
}

// Returns the index of a swatch whose rank is probably close to `rank`.
fn choose_pivot(edit swatches: [Swatch], rank: Size, along: Direction) -> Size {
  require rank < swatches.size
  claim is_permutation(swatches, old swatches) and result < swatches.size

  count = swatches.size.isqrt()
  for i in 0..count { swatches.swap(i, i * count) }

  // Aiming a little toward the middle leaves `rank` in the smaller part.
  var aim = rank * count / swatches.size
  margin = count.isqrt() / 2
  if aim < count / 4 { aim += margin } else if aim > count - count / 4 { aim -= margin }
  select(edit swatches[..count], aim, along)
  aim
}

// Moves a swatch whose rank is probably close to `rank` to its true rank, and returns that.
inline fn place_pivot(edit swatches: [Swatch], rank: Size, along: Direction) -> Size {
  require rank < swatches.size
  claim is_permutation(swatches, old swatches) and is_split_at(swatches, result, along)

  last = swatches.size - 1
  swatches.swap(choose_pivot(edit swatches, rank, along), last)
  spec before = swatches
  middle = partition(edit swatches[..last], along, along.key(swatches[last]))
  proof reordering.part_reorders_whole(swatches, before, 0, last)
  prove every i in 0..last { swatches[i] == swatches[..last][i] }
  swatches.swap(middle, last)
  middle
}

// Reorders the swatches so that they're split at this rank.
pub fn select(edit swatches: [Swatch], rank: Size, along: Direction) {
  require rank < swatches.size
  claim is_permutation(swatches, old swatches)
  claim is_split_at(swatches, rank, along)

  var low: Size = 0, high = swatches.size
  while high - low >= smallest_sampled {
    invariant low <= rank < high <= swatches.size and is_permutation(swatches, old swatches)

    // All that's outside `low..high` is already on the right side of all that's inside.
    invariant are_cut(swatches, low, along) and are_cut(swatches, high, along)

    spec before = swatches
    middle = low + place_pivot(edit swatches[low..high], rank - low, along)
    proof part_is_split(swatches, before, low, high, middle, along)
    if rank == middle { return }
    if rank < middle {
      high = middle
    } else if middle > low {
      low = middle + 1
    } else {
      // The pivot was the least key, as happens in a large lot. This sets all of its equals aside.
      spec earlier = swatches
      low += partition(edit swatches[low..high], along, along.key(swatches[middle]) + 1)
      proof equals_are_aside(swatches, earlier, middle, low, high, along)
      if rank < low { return }
    }
  }

  select_short(edit swatches[low..high], rank - low, along)
}
