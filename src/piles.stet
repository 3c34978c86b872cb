// Deals an array into piles, in place.
import ./color { Swatch }

// Consecutive parts of an array. `bounds` is where each starts, and then where the last ends.
pub type Piles { bounds: List<Size> }

pub fn Piles.new(sizes: [Int]) -> Piles {
  var bounds: List<Size> = [0]
  for pile, size in sizes { bounds.push(bounds[pile] + size) }
  Piles { bounds }
}

// `shares[kind][pile]` is how many swatches of that kind go in that pile. Which of them those are
// depends only on the order that they're in.
pub inline fn Piles.deal(
  self,
  edit swatches: [Swatch],
  shares: [List<Size>],
  kind_of: fn(Swatch) -> Size,
) {
  // A pile is finished up to its `next`, and a kind's swatches go to the pile that it's `filling`.
  ends = @bounds[1..]
  var next = copy @bounds[..ends.size], left = copy shares
  var filling = List<Size>.filled(shares.size, 0)
  while next != ends {
    for unfinished, end in ends {
      // What a swap brings here waits for another pass, so that no step waits for the one before.
      for at in next[unfinished]..end {
        kind = kind_of(swatches[at])
        while left[kind][filling[kind]] == 0 { filling[kind] += 1 }
        pile = filling[kind]
        if next[pile] == ends[pile] { panic("a pile's shares add up to its size") }
        swatches.swap(at, next[pile])
        next[pile] += 1
        left[kind][pile] -= 1
      }
    }
  }
}
