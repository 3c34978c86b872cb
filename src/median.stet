// Splits an array at a rank along a color direction, in place. It's a quickselect.
import ./color { Swatch }
import ./direction { Direction }
import ./lane_direction { Directions }
import ./partition { partition }

// Below this size, sampling for a pivot costs more than it saves.
const smallest_sampled = 256

// A short range's keys are worked out once. Each has its swatch's index in a byte below it.
type Keys = [u64; smallest_sampled]

// Adding this makes any key positive.
const key_offset = 1 << 54

// Moves the keys in `low..high` that are below `limit` to the start of that range, and returns
// where they end. The comparison can't be predicted, so it always swaps, and doesn't branch.
inline fn partition_keys(edit keys: Keys, low: Size, high: Size, limit: u64) -> Size {
  require low <= high <= smallest_sampled

  var end = low
  for at in low..high {
    key = keys[at]
    (keys[at], keys[end]) = (keys[end], key)
    end += Int(key < limit)
  }

  end
}

inline fn select_keys(edit keys: Keys, size: Size, rank: Size) {
  require rank < size <= smallest_sampled

  var low: Size = 0, high = size
  while high - low > 1 {
    (halfway, last) = (low + (high - low) / 2, high - 1)
    (a, b, c) = (keys[low] >> 8, keys[halfway] >> 8, keys[last] >> 8)

    // The pivot is the median of those three. Branches would be mispredicted, here and below.
    outer = last - Int((a < b) == (c < a)) * (last - low)
    keys.swap(outer + Int((a < b) == (b < c)) * (halfway - outer), last)
    pivot = keys[last] & ~0xff
    middle = partition_keys(edit keys, low, high, pivot)
    if rank == middle { return }
    if (middle == low) & (high - low > 2) {
      // The pivot was the least key, as happens in a large lot. This sets all of its equals aside.
      low = partition_keys(edit keys, low, high, pivot + 0x100)
      if rank < low { return }
    } else {
      is_before = Int(rank < middle)
      (low, high) =
        (middle + 1 - is_before * (middle + 1 - low), high - is_before * (high - middle))
    }
  }
}

// Works on keys alone, and moves each swatch just once, at the end.
simd fn select_short(edit swatches: [Swatch], rank: Size, along: Direction) {
  require rank < swatches.size < smallest_sampled

  var keys: Keys = [0; smallest_sampled]
  if swatches.size < 16 {
    for at, swatch in swatches {
      keys[at] = (u64(along.key(swatch) + key_offset) << 8) | u64(at)
    }
  } else {
    for start in 0..swatches.size by 16 {
      at = min(start, swatches.size - 16)
      var colors = [u32(0); 16], ties = [u32(0); 16]
      for k in 0..16 { colors[k] = swatches[at + k].color().bits }
      for k in 0..16 { ties[k] = direction.scramble(swatches[at + k].id()) }
      distances = Directions.all_of(along).distances(colors)
      for k in 0..16 {
        keys[at + k] =
          (u64(u32(distances[k] + (key_offset >> 32))) << 40) | (u64(ties[k]) << 8) | u64(at + k)
      }
    }
  }

  select_keys(edit keys, swatches.size, rank)
  var moved = [Swatch(0); smallest_sampled]
  moved[..swatches.size].copy_from(swatches)
  for at, edit swatch in swatches { swatch = moved[Int(keys[at] & 0xff)] }
}

// Returns the index of a swatch whose rank is probably close to `rank`.
fn choose_pivot(edit swatches: [Swatch], rank: Size, along: Direction) -> Size {
  require rank < swatches.size
  tested claim is_permutation(swatches, old swatches)

  count = swatches.size.isqrt()
  for i in 0..count { swatches.swap(i, i * count) }

  // Aiming a little toward the middle leaves `rank` in the smaller part.
  var aim = rank * count / swatches.size
  margin = count.isqrt() / 2
  if aim < count / 4 { aim += margin } else if aim > count - count / 4 { aim -= margin }
  select(edit swatches[..count], aim, along)
  aim
}

// Reorders the swatches so that no key before `rank` is above the one there, and none after is
// below.
pub fn select(edit swatches: [Swatch], rank: Size, along: Direction) {
  require rank < swatches.size
  tested claim is_permutation(swatches, old swatches)

  var low: Size = 0, high = swatches.size
  while high - low >= smallest_sampled {
    chosen = low + choose_pivot(edit swatches[low..high], rank - low, along)
    swatches.swap(chosen, high - 1)
    pivot = along.key(swatches[high - 1])
    middle = low + partition(edit swatches[low..high - 1], along, pivot)
    swatches.swap(middle, high - 1)
    if rank == middle { return }
    if rank < middle {
      high = middle
    } else if middle > low {
      low = middle + 1
    } else {
      // The pivot was the least key, as happens in a large lot. This sets all of its equals aside.
      low += partition(edit swatches[low..high], along, pivot + 1)
      if rank < low { return }
    }
  }

  select_short(edit swatches[low..high], rank - low, along)
}
