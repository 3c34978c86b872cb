// Moves the items that are below a limit to the start of a range, eight at a time.
//
// The order that this leaves decides which swatches are sampled later, and so decides the plan. It
// is exactly the order that this loop leaves:
//
//     for at in low..high {
//       is_below = key(items[at]) < limit
//       items.swap(at, end)
//       end += Int(is_below)
//     }
//
// The items in `end..at` are a queue. Each step writes the queue's front at `at`. Then the new item
// becomes the front, unless it's below the limit, and then the next one in the queue does.
part proofs/partition

import masks
import ./bit_list
import ./color { Swatch }
import ./direction { Direction }
import ./lane_direction { Directions }

const step = 8

type Eight = [u64; step]
type Source = u8 where it < 2 * step
type Shuffle = [Source; step]

// For each mask of the items that are below the limit, where those items are.
const below_by_mask: List<Shuffle> = List.filled_by(256, mask => find_below(u8(mask)))

fn find_below(mask: u8) -> Shuffle {
  claim finds_below(result, mask, step)

  var shuffle: Shuffle = [0; step], count = 0
  for k in 0..step {
    invariant count == ones(mask, k) and finds_below(shuffle, mask, k)

    proof ones_grow(mask, k)
    if (mask >> k) & 1 == 0 { continue }
    shuffle[count] = u8(k)
    count += 1
  }

  shuffle
}

// For each mask, where the front is after each item, among those items and the queue's next eight.
const fronts_by_mask: List<Shuffle> = List.filled_by(256, mask => find_fronts(u8(mask)))

fn find_fronts(mask: u8) -> Shuffle {
  claim finds_fronts(result, mask, step)

  var shuffle: Shuffle = [0; step], count = 0
  for k in 0..step {
    is_below = (mask >> k) & 1 == 1
    shuffle[k] = u8(if is_below { step + count } else { k })
    count += Int(is_below)
  }

  shuffle
}

// While the queue has at most eight items, it's among the last eight items. For each such length
// and each mask, this is how the loop reorders those and the next eight.
type EarlyTable { shuffles: List<[Shuffle; 2]> } where shuffles.size == (step + 1) * 256
  claim every index, pair in @shuffles { finds_early(pair, index / 256, u8(index % 256)) }

fn EarlyTable.new() -> EarlyTable {
  EarlyTable {
    shuffles: List.filled_by((step + 1) * 256, index => find_early(index / 256, u8(index % 256))),
  }
}

const early_by_mask = EarlyTable()

fn find_early(queued: Size, mask: u8) -> [Shuffle; 2] {
  require queued <= step
  claim finds_early(result, queued, mask)

  var sources: [Source; 2 * step] = [0, 1, 2, 3, 4, 5, 6, 7, 8, 9, 10, 11, 12, 13, 14, 15]
  var end = step - queued
  for k in 0..step {
    invariant end == step - queued + ones(mask, k)
    invariant every i, source in sources { source == early_sources(queued, mask, k)[i] }

    sources.swap(step + k, end)
    end += Int((mask >> k) & 1)
  }

  var shuffles: [Shuffle; 2] = [[0; step]; 2]
  for k in 0..step {
    (shuffles[0][k], shuffles[1][k]) = (sources[k], sources[step + k])
  }

  shuffles
}

inline fn load(items: [Swatch], at: Int) -> Eight {
  require 0 <= at <= items.size - step
  claim every k in 0..step { Swatch(result[k]) == items[at + k] }

  var eight = [u64(0); step]
  for k in 0..step { eight[k] = u64(items[at + k]) }
  eight
}

inline fn store(edit items: [Swatch], at: Int, eight: Eight) {
  require 0 <= at <= items.size - step
  claim every i, item in items {
    item == if at <= i < at + step { Swatch(eight[i - at]) } else { (old items)[i] }
  }

  for k in 0..step { items[at + k] = Swatch(eight[k]) }
}

inline fn pick(first: Eight, second: Eight, shuffle: Shuffle) -> Eight {
  claim every k in 0..step {
    result[k] == if shuffle[k] < step { first[shuffle[k]] } else { second[shuffle[k] - step] }
  }

  var both = [u64(0); 2 * step], picked = [u64(0); step]
  for k in 0..step { both[k] = first[k] }
  for k in 0..step { both[step + k] = second[k] }
  for k in 0..step { picked[k] = both[Int(shuffle[k])] }
  picked
}

// These count items.
const buffer_size = 256
const prefetch_distance = 256

// The swatches before `end` are below the limit, and those in `end..at` aren't.
pub spec fn is_split(items: [Swatch], end: Int, at: Int, along: Direction, limit: Int) -> Bool {
  0 <= end <= at <= items.size
    and every i in 0..at { (along.rank_key(items[i]) < limit) == (i < end) }
}

// Returns a bit for each of sixteen items whose key is below the limit.
inline fn mask_below(items: [Swatch], at: Int, along: Directions, limit: Int) -> u16 {
  require 0 <= at <= items.size - 2 * step
  claim every each: Direction {
    if along.are_all(each) {
      every k in 0..16 { has_bit(result, k) == (each.rank_key(items[at + k]) < limit) }
    }
  }

  var colors = [u32(0); 16], ids = [u32(0); 16]
  for k in 0..16 { colors[k] = items[at + k].color().bits }
  distances = along.distances(colors)
  (limit_distance, limit_tie) = (i32(limit >> 32), u32.wrap(limit))
  prove every each: Direction {
    if along.are_all(each) {
      every k in 0..16 {
        each.rank_key(items[at + k])
          == Int(distances[k]) * (1 << 32) + direction.scramble(items[at + k].id())
      }
    }
  }

  nearer = masks.bitmask_x16(k => distances[k] < limit_distance)
  level = masks.bitmask_x16(k => distances[k] == limit_distance)
  if level == 0 { return nearer }
  for k in 0..16 { ids[k] = items[at + k].id() }
  tied_below = masks.bitmask_x16(k => direction.scramble(ids[k]) < limit_tie)

  nearer | (level & tied_below)
}

// Does eight steps of the loop while the queue is short. The eight items before `at` are in
// `recent`, and haven't been stored yet.
inline fn step_early(edit items: [Swatch], edit recent: Eight, end: Size, at: Size, below: u8) {
  proved require end <= at <= end + step and at + step <= items.size and (at == 0 or at >= step)
  claim with_recent(items, at + step, recent)
    == swept(with_recent(old items, at, old recent), end, at, below, step)
  claim every i in at..items.size { items[i] == (old items)[i] }

  next = load(items, at)
  shuffles = early_by_mask.shuffles[(at - end) * 256 + below]
  prove finds_early(shuffles, at - end, below)
  if at > 0 {
    store(edit items, at - step, pick(recent, next, shuffles[0]))
  }

  recent = pick(recent, next, shuffles[1])
  spec before = with_recent(old items, at, old recent)
  spec after = with_recent(items, at + step, recent)
  proof sweeps_short_queue(before, end, at, below, step)
  prove every i in 0..items.size {
    after[i]
      == if at - step <= i < at + step {
        before[at - step + early_sources(at - end, below, step)[i - at + step]]
      } else {
        before[i]
      }
  }
}

// Does eight steps once the queue is longer. The `count` items from `end` on are in the buffer, so
// as not to overwrite the queue, and the last of `fronts` comes after them.
inline fn step_queue(
  edit items: [Swatch],
  edit buffer: [Swatch; buffer_size],
  edit fronts: Eight,
  end: Size,
  count: Size,
  at: Size,
  below: u8,
) {
  proved require end + count + step < at and at + step <= items.size and count + step <= buffer_size
  claim with_buffer(items, end, buffer, count + ones(below, step), fronts) == swept(
    with_buffer(old items, end, old buffer, count, old fronts),
    end + count,
    at,
    below,
    step,
  )
  claim every i in at + step..items.size { items[i] == (old items)[i] }

  next = load(items, at)
  later_fronts = pick(next, load(items, end + count + 1), fronts_by_mask[below])
  spec before = with_buffer(items, end, buffer, count, fronts)
  prove finds_fronts(fronts_by_mask[below], below, step)
  prove every k in 0..step {
    Swatch(later_fronts[k]) == front_after(before, end + count, at, below, k + 1)
  }

  store(edit items, at, pick(fronts, later_fronts, [7, 8, 9, 10, 11, 12, 13, 14]))
  store(edit buffer, count, pick(next, next, below_by_mask[below]))
  fronts = later_fronts

  proof sweeps_long_queue(before, end + count, at, below, below_by_mask[below], step)
}

// Moves the swatches whose keys are below `limit` to the start, and returns how many there are.
pub simd fn partition(edit items: [Swatch], along: Direction, limit: Int) -> Size {
  claim is_permutation(items, old items)
  claim is_split(items, result, items.size, along, limit)

  if items.size < 2 * step { return partition_singly(edit items, 0, 0, along, limit) }

  directions = Directions.all_of(along)

  // The first eight start with nothing queued, so nothing before them moves.
  var at: Size = 0, end: Size = 0, recent = load(items, 0)
  while at <= items.size - 2 * step and at - end <= step {
    invariant end <= at <= items.size and at % step == 0
    invariant is_partway(with_recent(items, at, recent), old items, end, at, along, limit)

    mask = mask_below(items, at, directions, limit)
    spec first = at
    for half in 0..2 {
      invariant end <= at and at == first + half * step
      invariant every i in at..first + 16 {
        has_bit(mask, i - first) == (along.rank_key(items[i]) < limit)
      }

      if at - end > step { break }
      below = u8.wrap(mask >> (half * step))
      proof sweeping_goes_on(
        with_recent(items, at, recent),
        old items,
        end,
        at,
        below,
        along,
        limit,
      )
      step_early(edit items, edit recent, end, at, below)
      (at, end) = (at + step, end + below.count_ones())
    }
  }

  store(edit items, at - step, recent)

  var buffer = [Swatch(0); buffer_size]
  while at <= items.size - 2 * step {
    invariant is_partway(items, old items, end, at, along, limit)

    var fronts = [u64(items[end]); step], count: Size = 0
    while at <= items.size - 2 * step and count <= buffer_size - 2 * step {
      invariant end + count + step < at <= items.size and count <= buffer_size
      invariant is_partway(
        with_buffer(items, end, buffer, count, fronts),
        old items,
        end + count,
        at,
        along,
        limit,
      )

      for line in 0..2 { items.prefetch(at + prefetch_distance + line * step) }
      items.prefetch(end + count + prefetch_distance)
      mask = mask_below(items, at, directions, limit)
      spec first = at
      for half in 0..2 {
        invariant count <= buffer_size - (2 - half) * step
        invariant every i in at..first + 16 {
          has_bit(mask, i - first) == (along.rank_key(items[i]) < limit)
        }

        below = u8.wrap(mask >> (half * step))
        proof sweeping_goes_on(
          with_buffer(items, end, buffer, count, fronts),
          old items,
          end + count,
          at,
          below,
          along,
          limit,
        )
        step_queue(edit items, edit buffer, edit fronts, end, count, at, below)
        (at, count) = (at + step, count + below.count_ones())
      }
    }

    items[end..end + count].copy_from(buffer[..count])
    end += count
    items[end] = Swatch(fronts[step - 1])
  }

  partition_singly(edit items, at, end, along, limit)
}

// Does the rest of the loop an item at a time.
inline fn partition_singly(
  edit items: [Swatch],
  from: Size,
  first_queued: Size,
  along: Direction,
  limit: Int,
) -> Size {
  require first_queued <= from <= items.size
  proved require is_split(items, first_queued, from, along, limit)
  claim is_permutation(items, old items) and is_split(items, result, items.size, along, limit)

  var end = first_queued
  for at in from..items.size {
    // Those before `end` are below the limit, and those in `end..at` aren't.
    invariant is_permutation(items, old items) and is_split(items, end, at, along, limit)

    is_below = along.key(items[at]) < limit
    items.swap(at, end)
    end += Int(is_below)
  }

  end
}
