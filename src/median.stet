// Splits an array at a rank along a color direction, in place and by swaps alone. It's a
// quickselect that works out each key once in a pass, where a general one would work out two for a
// comparison.
import ./color { Swatch }
import ./direction { Direction }

// Below this size, sampling for a pivot costs more than it saves.
const smallest_sampled = 256

// Moves the swatches in `low..high` whose keys are below `limit` to the start of that range, and
// returns where they end. The comparison can't be predicted, so it always swaps, and doesn't
// branch.
fn partition(edit swatches: [Swatch], low: Size, high: Size, along: Direction, limit: Int) -> Size {
  require low <= high <= swatches.size
  claim is_permutation(swatches, old swatches)

  var end = low
  for at in low..high {
    is_below = along.key(swatches[at]) < limit
    swatches.swap(at, end)
    end += Int(is_below)
  }

  end
}

// Returns the index in `low..high` of a swatch whose rank is probably close to `rank`.
fn choose_pivot(
  edit swatches: [Swatch],
  low: Size,
  high: Size,
  rank: Size,
  along: Direction,
) -> Size {
  require low <= rank < high <= swatches.size
  claim is_permutation(swatches, old swatches)

  size = high - low
  if size < smallest_sampled {
    middle = low + size / 2
    (a, b, c) =
      (along.key(swatches[low]), along.key(swatches[middle]), along.key(swatches[high - 1]))
    return if (a < b) == (b < c) { middle } else if (a < b) == (c < a) { low } else { high - 1 }
  }

  count = size.isqrt()
  for i in 0..count {
    invariant is_permutation(swatches, old swatches)

    swatches.swap(low + i, low + i * count)
  }

  // Aiming a little toward the middle leaves `rank` in the smaller part.
  var aim = (rank - low) * count / size
  margin = count.isqrt() / 2
  if aim < count / 4 { aim += margin } else if aim > count - count / 4 { aim -= margin }
  select(edit swatches, low, low + count, low + aim, along)
  low + aim
}

// Reorders `from..to` so that no key before `rank` is above the one there, and none after is below.
pub fn select(edit swatches: [Swatch], from: Size, to: Size, rank: Size, along: Direction) {
  require from <= rank < to <= swatches.size
  claim is_permutation(swatches, old swatches)

  var low = from, high = to
  while high - low > 1 {
    chosen = choose_pivot(edit swatches, low, high, rank, along)
    swatches.swap(chosen, high - 1)
    pivot = along.key(swatches[high - 1])
    middle = partition(edit swatches, low, high - 1, along, pivot)
    swatches.swap(middle, high - 1)
    if rank == middle { return }
    if rank < middle {
      high = middle
    } else if middle > low {
      low = middle + 1
    } else {
      // The pivot was the least key, as happens in a large lot. This sets all of its equals aside.
      low = partition(edit swatches, low, high, along, pivot + 1)
      if rank < low { return }
    }
  }
}
