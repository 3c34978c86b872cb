// Moves the items that are below a limit to the start of a range, eight at a time.
//
// The order that this leaves decides which swatches are sampled later, and so decides the plan. It
// is exactly the order that this loop leaves:
//
//     for at in low..high {
//       is_below = key(items[at]) < limit
//       items.swap(at, end)
//       end += Int(is_below)
//     }
//
// The items in `end..at` are a queue. Each step writes the queue's front at `at`. Then the new item
// becomes the front, unless it's below the limit, and then the next one in the queue does.
import masks
import ./color { Swatch }
import ./direction { Direction }
import ./lane_direction { Directions }

const step = 8

type Eight = [u64; step]
type Source = u8 where it < 2 * step
type Shuffle = [Source; step]

// For each mask of the items that are below the limit, where those items are.
const below_by_mask: List<Shuffle> = List.filled_by(256, mask => {
  var shuffle: Shuffle = [0; step], count = 0
  for k in 0..step {
    if (mask >> k) & 1 == 0 { continue }
    shuffle[count] = u8(k)
    count += 1
  }

  shuffle
})

// For each mask, where the front is after each item, among those items and the queue's next eight.
const fronts_by_mask: List<Shuffle> = List.filled_by(256, mask => {
  var shuffle: Shuffle = [0; step], count = 0
  for k in 0..step {
    is_below = (mask >> k) & 1 == 1
    shuffle[k] = u8(if is_below { step + count } else { k })
    count += Int(is_below)
  }

  shuffle
})

// While the queue has at most eight items, it's among the last eight items. For each such length
// and each mask, this is how the loop reorders those and the next eight.
const early_by_mask: List<[Shuffle; 2]> = List.filled_by((step + 1) * 256, index => {
  var shuffles: [Shuffle; 2] = [[0; step]; 2], end = step - index / 256
  for at in 0..2 * step {
    shuffles[at / step][at % step] = u8(at)
    if at < step { continue }
    shuffles[1][at - step] = shuffles[end / step][end % step]
    shuffles[end / step][end % step] = u8(at)
    end += (index >> (at - step)) & 1
  }

  shuffles
})

inline fn load(items: [Swatch], at: Int) -> Eight {
  require 0 <= at <= items.size - step

  var eight = [u64(0); step]
  for k in 0..step { eight[k] = u64(items[at + k]) }
  eight
}

inline fn store(edit items: [Swatch], at: Int, eight: Eight) {
  require 0 <= at <= items.size - step

  for k in 0..step { items[at + k] = Swatch(eight[k]) }
}

inline fn pick(first: Eight, second: Eight, shuffle: Shuffle) -> Eight {
  var both = [u64(0); 2 * step], picked = [u64(0); step]
  for k in 0..step { both[k] = first[k] }
  for k in 0..step { both[step + k] = second[k] }
  for k in 0..step { picked[k] = both[Int(shuffle[k])] }
  picked
}

// These count items.
const buffer_size = 256
const prefetch_distance = 256

// Returns a bit for each of sixteen items whose key is below the limit.
inline fn mask_below(items: [Swatch], at: Int, along: Directions, limit: Int) -> u16 {
  require 0 <= at <= items.size - 2 * step

  var colors = [u32(0); 16], ids = [u32(0); 16]
  for k in 0..16 { colors[k] = items[at + k].color().bits }
  distances = along.distances(colors)
  (limit_distance, limit_tie) = (i32(limit >> 32), u32.wrap(limit))
  nearer = masks.bitmask_x16(k => distances[k] < limit_distance)
  level = masks.bitmask_x16(k => distances[k] == limit_distance)
  if level == 0 { return nearer }
  for k in 0..16 { ids[k] = items[at + k].id() }
  nearer | (level & masks.bitmask_x16(k => direction.scramble(ids[k]) < limit_tie))
}

// Moves the swatches whose keys are below `limit` to the start, and returns how many there are.
pub simd fn partition(edit items: [Swatch], along: Direction, limit: Int) -> Size {
  tested claim is_permutation(items, old items)

  if items.size < 2 * step { return partition_singly(edit items, 0, 0, along, limit) }

  directions = Directions.all_of(along)

  // The first eight start with nothing queued, so nothing before them moves.
  var at: Size = 0, end: Size = 0, recent = load(items, 0)
  while at <= items.size - 2 * step and at - end <= step {
    mask = mask_below(items, at, directions, limit)
    for half in 0..2 {
      queued = at - end
      if queued > step { break }
      (below, next) = (u8.wrap(mask >> (half * step)), load(items, at))
      shuffles = early_by_mask[queued * 256 + below]
      if at > 0 {
        store(edit items, at - step, pick(recent, next, shuffles[0]))
      }

      recent = pick(recent, next, shuffles[1])
      (at, end) = (at + step, end + below.count_ones())
    }
  }

  store(edit items, at - step, recent)

  // Items that are below the limit wait in a buffer, so as not to overwrite the queue.
  var buffer = [Swatch(0); buffer_size]
  while at <= items.size - 2 * step {
    var fronts = [u64(items[end]); step], count: Size = 0
    while at <= items.size - 2 * step and count <= buffer_size - 2 * step {
      for line in 0..2 { items.prefetch(at + prefetch_distance + line * step) }
      items.prefetch(end + count + prefetch_distance)
      mask = mask_below(items, at, directions, limit)
      for half in 0..2 {
        (below, next) = (u8.wrap(mask >> (half * step)), load(items, at))
        later_fronts = pick(next, load(items, end + count + 1), fronts_by_mask[below])
        store(edit items, at, pick(fronts, later_fronts, [7, 8, 9, 10, 11, 12, 13, 14]))
        store(edit buffer, count, pick(next, next, below_by_mask[below]))
        (fronts, at, count) = (later_fronts, at + step, count + below.count_ones())
      }
    }

    items[end..end + count].copy_from(buffer[..count])
    end += count
    items[end] = Swatch(fronts[step - 1])
  }

  partition_singly(edit items, at, end, along, limit)
}

// Does the rest of the loop an item at a time.
inline fn partition_singly(
  edit items: [Swatch],
  from: Size,
  first_queued: Size,
  along: Direction,
  limit: Int,
) -> Size {
  require first_queued <= from <= items.size

  var end = first_queued
  for at in from..items.size {
    is_below = along.key(items[at]) < limit
    items.swap(at, end)
    end += Int(is_below)
  }

  end
}
