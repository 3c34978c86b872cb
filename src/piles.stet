// Deals an array into piles, in place.
import ./color { Swatch }

// Consecutive parts of an array. `bounds` is where each starts, and then where the last ends.
pub type Piles { bounds: List<Size> }
  claim @bounds.size > 0 and @bounds[0] == 0
  claim every i in 0..@bounds.size {
    every j in i..@bounds.size { @bounds[i] <= @bounds[j] }
  }

// The pile that an index is in.
pub spec fn Piles.pile_at(self, index: Int) -> Int { last_start(@bounds, index) }

spec fn last_start(bounds: [Size], index: Int) -> Int {
  claim if bounds.size > 0 and bounds[0] <= index {
    0 <= result < bounds.size
      and bounds[result] <= index
      and (result + 1 == bounds.size or index < bounds[result + 1])
  }

  last = bounds.last() else return 0
  if last <= index { bounds.size - 1 } else { last_start(bounds[..bounds.size - 1], index) }
}

pub spec fn has_share(shares: [List<Size>], kind: Int?, pile: Int) -> Bool {
  row = shares.get(kind else -1) else return false
  (row.get(pile) else 0) > 0
}

pub fn Piles.new(sizes: [Int]) -> Piles {
  var bounds: List<Size> = [0]
  for pile, size in sizes { bounds.push(bounds[pile] + Size(size)) }
  Piles { bounds }
}

// `shares[kind][pile]` is how many swatches of that kind go in that pile. Which of them those are
// depends only on the order that they're in.
pub inline fn Piles.deal(
  self,
  edit swatches: [Swatch],
  shares: [List<Size>],
  kind_of: fn(Swatch) -> Int?,
) {
  require swatches.size == @bounds[@bounds.size - 1]
  claim is_permutation(swatches, old swatches)
  claim every i, swatch in swatches { has_share(shares, kind_of(swatch), @pile_at(i)) }

  // A pile is finished up to its `next`, and a kind's swatches go to the pile that it's `filling`.
  ends = @bounds[1..]
  var next = copy @bounds[..ends.size], left = copy shares
  var filling = List<Size>.filled(shares.size, 0)
  while next != ends {
    invariant is_permutation(swatches, old swatches) and is_left_of(left, shares)

    // Each step finishes one more place, and never disturbs a finished one.
    invariant @is_dealt(swatches, next, shares, kind_of)

    for unfinished, end in ends {
      invariant is_permutation(swatches, old swatches) and is_left_of(left, shares)

      // What a swap brings here waits for another pass, so that no step waits for the one before.
      for at in next[unfinished]..end {
        invariant @is_dealt(swatches, next, shares, kind_of) and next[unfinished] <= at

        kind = kind_of(swatches[at]) else panic("every swatch was counted")
        while left[kind][filling[kind]] == 0 { filling[kind] += 1 }
        pile = filling[kind]
        if next[pile] == ends[pile] { panic("a pile's shares add up to its size") }
        swatches.swap(at, next[pile])
        next[pile] += 1
        left[kind][pile] -= 1
      }
    }
  }
}

// No share has more left than it started with.
spec fn is_left_of(left: [List<Size>], shares: [List<Size>]) -> Bool {
  left.size == shares.size and every kind, row in left {
    row.size == shares[kind].size and every pile, count in row { count <= shares[kind][pile] }
  }
}

// Up to its `next`, each pile only has kinds that have a share in it.
spec fn Piles.is_dealt(
  self,
  swatches: [Swatch],
  next: [Size],
  shares: [List<Size>],
  kind_of: fn(Swatch) -> Int?,
) -> Bool {
  next.size == @bounds.size - 1 and every pile, end in next {
    @bounds[pile] <= end <= @bounds[pile + 1] <= swatches.size
      and every i in @bounds[pile]..end { has_share(shares, kind_of(swatches[i]), pile) }
  }
}
