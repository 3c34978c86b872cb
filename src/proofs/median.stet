// Why the quickselect's cuts stay where they are, as the part between them is reordered.
part of median

// The first `size` keys have this cut. The indexes in their low bytes don't count.
spec fn has_cut(keys: Keys, size: Int, at: Int) -> Bool {
  0 <= size <= smallest_sampled and is_cut(keys[..size], at, key => key / 256)
}

proof fn key_cuts_are_kept(after: Keys, before: Keys, size: Int, low: Int, high: Int) {
  require is_within(after, before, low, high),
    has_cut(before, size, low),
    has_cut(before, size, high)
  claim is_permutation(after[..size], before[..size])
  claim has_cut(after, size, low) and has_cut(after, size, high)

  reordering.cuts_are_kept(after[..size], before[..size], low, high, key => key / 256)
}

spec fn short_key(swatch: Swatch, at: Int, along: Direction) -> Int {
  (along.rank_key(swatch) + key_offset) * 256 + at
}

proof fn swatches_follow_keys(
  after: [Swatch],
  before: [Swatch],
  keys: [u64],
  made: [u64],
  along: Direction,
) {
  require after.size == before.size == keys.size == made.size,
    after.size < 256,
    is_permutation(keys, made)
  require every at, swatch in before { made[at] == short_key(swatch, at, along) }
  require every at, key in keys { key % 256 >= before.size or after[at] == before[key % 256] }
  claim is_permutation(after, before)
  claim every at, swatch in after { keys[at] / 256 == along.rank_key(swatch) + key_offset }

  prove made.map(key => Int(key % 256)) == range_list(0, before.size)

  reordering.picking_reorders(after, before, keys.map(key => Int(key % 256)))
}

spec fn are_cut(swatches: [Swatch], at: Int, along: Direction) -> Bool {
  is_cut(swatches, at, swatch => along.rank_key(swatch))
}

// A split of the part between two cuts is a split of the whole.
proof fn part_is_split(
  after: [Swatch],
  before: [Swatch],
  low: Int,
  high: Int,
  rank: Int,
  along: Direction,
) {
  require is_within(after, before, low, high), is_split_at(after[low..high], rank - low, along)
  require are_cut(before, low, along), are_cut(before, high, along)
  claim is_permutation(after, before) and is_split_at(after, rank, along)
  claim are_cut(after, low, along) and are_cut(after, high, along)
  claim are_cut(after, rank, along) and are_cut(after, rank + 1, along)

  reordering.cuts_are_kept(after, before, low, high, swatch => along.rank_key(swatch))
}

proof fn equals_are_aside(
  after: [Swatch],
  before: [Swatch],
  low: Int,
  end: Int,
  high: Int,
  along: Direction,
) {
  require is_within(after, before, low, high), is_split_at(before, low, along)
  require are_cut(before, low, along), are_cut(before, high, along)

  spec least = along.rank_key(before[low])

  require is_split(after[low..high], end - low, high - low, along, least + 1)

  claim is_permutation(after, before) and are_cut(after, end, along) and are_cut(after, high, along)
  claim every rank in low..end { is_split_at(after, rank, along) }

  reordering.cuts_are_kept(after, before, low, high, swatch => along.rank_key(swatch))
  permutation_all(after[low..high], before[low..high], swatch => along.rank_key(swatch) >= least)
}
