// Why every lane's keys go on naming each swatch of its group once.
part of lane_split

// The index that each of a lane's first keys started at.
spec fn sources(keys: Rows, k: Int, size: Int) -> [Int] {
  opaque

  require 0 <= k < lanes, 0 <= size <= largest_group
  claim result.size == size
  claim every at, source in result { source == keys[at][k] % largest_group }

  range_list(0, size).map(at => Int(keys[at][k] % largest_group))
}

spec fn is_shuffled(keys: Rows, size: Int) -> Bool {
  0 <= size <= largest_group
    and every k in 0..lanes { is_permutation(sources(keys, k, size), range_list(0, size)) }
}

// Keys have only moved within their lanes, and among the first `size` rows.
spec fn is_reordered(after: Rows, before: Rows, size: Int) -> Bool {
  0 <= size <= largest_group
    and (every k in 0..lanes {
      is_permutation(sources(after, k, size), sources(before, k, size))
    })
    and every at in size..largest_group {
      every k in 0..lanes {
        after[at][k] % largest_group == before[at][k] % largest_group
      }
    }
}

spec fn has_same_sources(after: Rows, before: Rows) -> Bool {
  every at in 0..largest_group {
    every k in 0..lanes {
      after[at][k] % largest_group == before[at][k] % largest_group
    }
  }
}

spec fn Search.is_narrower(self, before: Search, k: Int) -> Bool {
  require 0 <= k < lanes

  (@low[k] == -1 and @last[k] == -1) or before.low[k] <= @low[k] < @last[k] <= before.last[k]
}

// A key, once each lane's `first` and `second` have changed places, unless its `first` is -1.
spec fn swapped_key(keys: Rows, first: Indexes, second: Indexes, at: Int, k: Int) -> u32 {
  require 0 <= at < largest_group, 0 <= k < lanes

  if not (0 <= first[k] <= second[k] < largest_group) { return keys[at][k] }
  keys[
    if at == first[k] { Int(second[k]) } else if at == second[k] { Int(first[k]) } else { at }
  ][k]
}

proof fn swapping_reorders(after: Rows, before: Rows, first: Indexes, second: Indexes, size: Int) {
  require 0 <= size <= largest_group, every k in 0..lanes { second[k] < size }
  require every at in 0..largest_group {
    every k in 0..lanes { after[at][k] == swapped_key(before, first, second, at, k) }
  }

  claim is_reordered(after, before, size)

  prove every k in 0..lanes {
    is_permutation(sources(after, k, size), sources(before, k, size))
  } by {
    if 0 <= first[k] <= second[k] {
      prove sources(after, k, size) == sources(before, k, size).swapped(first[k], second[k])
    } else {
      prove sources(after, k, size) == sources(before, k, size)
    }
  }
}

proof fn same_sources_reorder(after: Rows, before: Rows, size: Int) {
  require 0 <= size <= largest_group, has_same_sources(after, before)
  claim is_reordered(after, before, size)

  prove every k in 0..lanes { sources(after, k, size) == sources(before, k, size) }
}

proof fn reordering_extends(after: Rows, before: Rows, size: Int, larger: Int) {
  require is_reordered(after, before, size), size <= larger <= largest_group
  claim is_reordered(after, before, larger)

  prove every k in 0..lanes {
    is_permutation(sources(after, k, larger), sources(before, k, larger))
  } by {
    prove sources(after, k, larger)[..size] == sources(after, k, size)
    prove sources(before, k, larger)[..size] == sources(before, k, size)
    reordering.part_reorders_whole(sources(after, k, larger), sources(before, k, larger), 0, size)
  }
}

proof fn unmoved_is_shuffled(keys: Rows, size: Int) {
  require 0 <= size <= largest_group
  require every at in 0..size {
    every k in 0..lanes { keys[at][k] % largest_group == at }
  }

  claim is_shuffled(keys, size)

  prove every k in 0..lanes { sources(keys, k, size) == range_list(0, size) }
}

proof fn group_follows_keys(
  after: [Swatch],
  before: [Swatch],
  start: Int,
  keys: Rows,
  k: Int,
  size: Int,
) {
  require is_shuffled(keys, size),
    0 <= k < lanes,
    0 <= start,
    start + size <= after.size,
    after.size == before.size
  require every i in 0..after.size {
    if start <= i < start + size {
      keys[i - start][k] % largest_group >= size
        or after[i] == before[start + keys[i - start][k] % largest_group]
    } else {
      after[i] == before[i]
    }
  }

  claim is_permutation(after, before)

  reordering.picking_reorders(
    after[start..start + size],
    before[start..start + size],
    sources(keys, k, size),
  )
  reordering.part_reorders_whole(after, before, start, start + size)
}
