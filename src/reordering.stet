// Terms and lemmas for code that reorders a list.

// Only the items in `low..high` have moved.
pub spec fn is_within<T: Exact>(after: [T], before: [T], low: Int, high: Int) -> Bool {
  after.size == before.size
    and 0 <= low <= high <= after.size
    and (every i in 0..after.size { low <= i < high or identical(after[i], before[i]) })
    and is_permutation(after[low..high], before[low..high])
}

pub proof fn part_reorders_whole<T: Exact>(after: [T], before: [T], low: Int, high: Int) {
  require is_within(after, before, low, high)
  claim is_permutation(after, before)
}

pub proof fn halves_reorder_whole<T: Exact>(after: [T], before: [T], half: Int) {
  require after.size == before.size, 0 <= half <= after.size
  require is_permutation(after[..half], before[..half]),
    is_permutation(after[half..], before[half..])
  claim is_permutation(after, before)
}

// No key before the index `at` is above any key from there on.
pub spec fn is_cut<T: Exact>(items: [T], at: Int, key: fn(T) -> Int) -> Bool {
  0 <= at <= items.size and every i in 0..at {
    every j in at..items.size { key(items[i]) <= key(items[j]) }
  }
}

pub proof fn cuts_are_kept<T: Exact>(
  after: [T],
  before: [T],
  low: Int,
  high: Int,
  key: fn(T) -> Int,
) {
  require is_within(after, before, low, high), is_cut(before, low, key), is_cut(before, high, key)
  claim is_permutation(after, before) and is_cut(after, low, key) and is_cut(after, high, key)

  part_reorders_whole(after, before, low, high)
}

// Taking the items at some reordering of a list's indexes reorders the list.
pub proof fn picking_reorders<T: Exact>(after: [T], before: [T], sources: [Int]) {
  require after.size == before.size == sources.size
  require is_permutation(sources, range_list(0, before.size))
  require every i, source in sources {
    0 <= source < before.size and identical(after[i], before[source])
  }

  claim is_permutation(after, before)

  if before.size > 0 {
    prove identical(after, sources.map(i => before.get(i) else before[0]))
    prove identical(before, range_list(0, before.size).map(i => before.get(i) else before[0]))
  }
}
