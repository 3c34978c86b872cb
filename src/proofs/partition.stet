// Why each vector step does what eight steps of the plain loop would.
part of partition

// How many of a mask's first bits are set.
spec fn ones(mask: u8, count: Int) -> Int {
  decreases count
  claim 0 <= result <= max(count, 0)

  if count <= 0 { 0 } else { ones(mask, count - 1) + Int(has_bit(mask, count - 1)) }
}

proof fn ones_grow(mask: u8, count: Int) {
  require 0 <= count
  decreases count
  claim ones(mask, count + 1) == ones(mask, count) + Int(has_bit(mask, count))
  claim every k in 0..count { ones(mask, k) + Int(has_bit(mask, k)) <= ones(mask, count) }

  if count > 0 { ones_grow(mask, count - 1) }
}

// The items after `count` steps of the plain loop, if the mask says which are below the limit.
spec fn swept<T: Exact>(items: [T], end: Int, at: Int, below: u8, count: Int) -> [T] {
  require 0 <= end <= at, at + count <= items.size
  decreases count
  claim result.size == items.size

  if count <= 0 { return items }
  swept(items, end, at, below, count - 1).swapped(at + count - 1, end + ones(below, count - 1))
}

spec fn is_partway(
  items: [Swatch],
  original: [Swatch],
  end: Int,
  at: Int,
  along: Direction,
  limit: Int,
) -> Bool {
  opaque

  is_permutation(items, original) and is_split(items, end, at, along, limit)
}

proof fn sweeping_splits(
  items: [Swatch],
  end: Int,
  at: Int,
  below: u8,
  along: Direction,
  limit: Int,
  count: Int,
) {
  require is_split(items, end, at, along, limit), 0 <= count, at + count <= items.size
  require every i in at..at + count { has_bit(below, i - at) == (along.rank_key(items[i]) < limit) }
  decreases count

  spec after = swept(items, end, at, below, count)
  claim is_permutation(after, items)
  claim is_split(after, end + ones(below, count), at + count, along, limit)
  claim every i in at + count..items.size { after[i] == items[i] }

  if count > 0 {
    sweeping_splits(items, end, at, below, along, limit, count - 1)
  }
}

proof fn sweeping_goes_on(
  items: [Swatch],
  original: [Swatch],
  end: Int,
  at: Int,
  below: u8,
  along: Direction,
  limit: Int,
) {
  require is_partway(items, original, end, at, along, limit),
    0 <= end <= at,
    at + step <= items.size
  require every i in at..at + step { has_bit(below, i - at) == (along.rank_key(items[i]) < limit) }
  claim is_partway(
    swept(items, end, at, below, step),
    original,
    end + ones(below, step),
    at + step,
    along,
    limit,
  )

  sweeping_splits(items, end, at, below, along, limit, step)
}

// A short queue.

spec fn with_recent(items: [Swatch], at: Int, recent: Eight) -> [Swatch] {
  opaque

  claim result.size == items.size
  claim every i, item in result {
    item == if at - step <= i < at { Swatch(recent[i - at + step]) } else { items[i] }
  }

  range_list(0, items.size)
    .map(i => if at - step <= i < at { Swatch(recent[i - at + step]) } else { items[i] })
}

spec fn early_sources(queued: Int, mask: u8, count: Int) -> [Int] {
  require 0 <= queued <= step, count <= step

  swept(range_list(0, 2 * step), step - queued, step, mask, count)
}

spec fn finds_early(shuffles: [Shuffle; 2], queued: Int, mask: u8) -> Bool {
  require 0 <= queued <= step

  every k in 0..step {
    shuffles[0][k] == early_sources(queued, mask, step)[k]
      and shuffles[1][k] == early_sources(queued, mask, step)[step + k]
  }
}

proof fn sweeps_short_queue(items: [Swatch], end: Int, at: Int, below: u8, count: Int) {
  require 0 <= end <= at <= end + step, at + step <= items.size, 0 <= count <= step
  decreases count

  spec sources = early_sources(at - end, below, count)
  claim every i, source in sources {
    0 <= source < 2 * step and (source == i or min(source, i) >= step - (at - end))
  }

  claim every i, item in swept(items, end, at, below, count) {
    item
      == if at - step <= i < at + step {
        items[at - step + sources[i - at + step]]
      } else {
        items[i]
      }
  }

  if count > 0 { sweeps_short_queue(items, end, at, below, count - 1) }
}

// A long queue.

spec fn with_buffer(
  items: [Swatch],
  end: Int,
  buffer: [Swatch; buffer_size],
  count: Int,
  fronts: Eight,
) -> [Swatch] {
  opaque

  require count <= buffer_size
  claim result.size == items.size
  claim every i, item in result {
    item
      == if end <= i < end + count {
        buffer[i - end]
      } else if i == end + count {
        Swatch(fronts[step - 1])
      } else {
        items[i]
      }
  }

  range_list(0, items.size).map(i => {
    if end <= i < end + count {
      buffer[i - end]
    } else if i == end + count {
      Swatch(fronts[step - 1])
    } else {
      items[i]
    }
  })
}

spec fn finds_below(shuffle: Shuffle, mask: u8, count: Int) -> Bool {
  require count <= step

  (every k in 0..step { shuffle[k] < step }) and every k in 0..count {
    if has_bit(mask, k) { shuffle[ones(mask, k)] == k }
  }
}

spec fn finds_fronts(shuffle: Shuffle, mask: u8, count: Int) -> Bool {
  require count <= step

  every k in 0..count {
    shuffle[k] == if has_bit(mask, k) { step + ones(mask, k) } else { k }
  }
}

spec fn front_after(items: [Swatch], end: Int, at: Int, below: u8, count: Int) -> Swatch {
  require 0 <= end, end + step < at, at + step <= items.size, 0 <= count <= step

  if count == 0 { return items[end] }
  if has_bit(below, count - 1) {
    items[end + 1 + ones(below, count - 1)]
  } else {
    items[at + count - 1]
  }
}

proof fn sweeps_long_queue(
  items: [Swatch],
  end: Int,
  at: Int,
  below: u8,
  shuffle: Shuffle,
  count: Int,
) {
  require 0 <= end, end + step < at, at + step <= items.size, 0 <= count <= step
  require finds_below(shuffle, below, step)
  decreases count
  claim every i, item in swept(items, end, at, below, count) {
    item
      == if end <= i < end + ones(below, count) {
        items[at + shuffle[i - end]]
      } else if i == end + ones(below, count) {
        front_after(items, end, at, below, count)
      } else if at <= i < at + count {
        front_after(items, end, at, below, i - at)
      } else {
        items[i]
      }
  }

  if count > 0 { sweeps_long_queue(items, end, at, below, shuffle, count - 1) }
}
