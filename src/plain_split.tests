// Splitting an item at a time. The fast code has to leave both arrays in exactly this order.
import random
import ./color { Swatch }
import ./direction { Direction, Weight }

const unit = 1024

type Vector = [F32; 3]
type Matrix = [Vector; 3]

// A larger sample gives no better a mosaic.
const sample_size = 256

// Estimates how the colors vary, from evenly spaced swatches.
fn covariance(swatches: [Swatch]) -> Matrix {
  require swatches.size > 0

  var count = 0, sums = [0; 3], products = [[0; 3]; 3]
  for at in 0..swatches.size by swatches.size.ceil_div(sample_size) {
    color = swatches[at].color()
    levels = [Int(color.lightness()), Int(color.a()), Int(color.b())]
    count += 1
    for i in 0..3 {
      sums[i] += levels[i]
      for j in 0..3 { products[i][j] += levels[i] * levels[j] }
    }
  }

  var result = [[F32(0); 3]; 3]
  scale = 1.0 / F32(count * count)
  for i in 0..3 {
    for j in 0..3 {
      result[i][j] = F32(products[i][j] * count - sums[i] * sums[j]) * scale
    }
  }

  result
}

fn dot(first: Vector, second: Vector) -> F32 {
  first[0] * second[0] + first[1] * second[1] + first[2] * second[2]
}

// Returns the direction in which the tiles and the positions vary the most, taken together.
pub fn widest(tiles: [Swatch], positions: [Swatch]) -> Direction {
  require tiles.size > 0, positions.size > 0

  var spread = covariance(tiles)
  wanted = covariance(positions)
  for i in 0..3 {
    for j in 0..3 { spread[i][j] += wanted[i][j] }
  }

  // This is power iteration, from the axis that varies the most. Three steps are close enough, and
  // stay well inside an F32's range.
  var axis = 0
  for i in 1..3 {
    if spread[i][i] > spread[axis][axis] { axis = i }
  }

  if spread[axis][axis] == 0.0 { return Direction { lightness: unit, a: 0, b: 0 } }
  var vector = spread[axis]
  for _ in 0..3 {
    vector = [dot(spread[0], vector), dot(spread[1], vector), dot(spread[2], vector)]
  }

  longest = max(vector[0].abs(), max(vector[1].abs(), vector[2].abs()))
  Direction {
    lightness: weight(vector[0] / longest),
    a: weight(vector[1] / longest),
    b: weight(vector[2] / longest),
  }
}

fn weight(fraction: F32) -> Weight {
  i32((fraction * F32(unit)).to_int(-unit, unit) else panic("it's a fraction of the longest part"))
}

// Below this size, sampling for a pivot costs more than it saves.
const smallest_sampled = 256

// Moves the swatches in `low..high` whose keys are below `limit` to the start of that range, and
// returns where they end. The comparison can't be predicted, so it always swaps, and doesn't
// branch.
pub fn partition(
  edit swatches: [Swatch],
  low: Size,
  high: Size,
  along: Direction,
  limit: Int,
) -> Size {
  require low <= high <= swatches.size

  var end = low
  for at in low..high {
    is_below = along.key(swatches[at]) < limit
    swatches.swap(at, end)
    end += Int(is_below)
  }

  end
}

// Returns the index in `low..high` of a swatch whose rank is probably close to `rank`.
fn choose_pivot(
  edit swatches: [Swatch],
  low: Size,
  high: Size,
  rank: Size,
  along: Direction,
) -> Size {
  require low <= rank < high <= swatches.size

  size = high - low
  if size < smallest_sampled {
    middle = low + size / 2
    (a, b, c) =
      (along.key(swatches[low]), along.key(swatches[middle]), along.key(swatches[high - 1]))
    return if (a < b) == (b < c) { middle } else if (a < b) == (c < a) { low } else { high - 1 }
  }

  count = size.isqrt()
  for i in 0..count { swatches.swap(low + i, low + i * count) }

  // Aiming a little toward the middle leaves `rank` in the smaller part.
  var aim = (rank - low) * count / size
  margin = count.isqrt() / 2
  if aim < count / 4 { aim += margin } else if aim > count - count / 4 { aim -= margin }
  select(edit swatches, low, low + count, low + aim, along)
  low + aim
}

// Reorders `from..to` so that no key before `rank` is above the one there, and none after is below.
pub fn select(edit swatches: [Swatch], from: Size, to: Size, rank: Size, along: Direction) {
  require from <= rank < to <= swatches.size

  var low = from, high = to
  while high - low > 1 {
    chosen = choose_pivot(edit swatches, low, high, rank, along)
    swatches.swap(chosen, high - 1)
    pivot = along.key(swatches[high - 1])
    middle = partition(edit swatches, low, high - 1, along, pivot)
    swatches.swap(middle, high - 1)
    if rank == middle { return }
    if rank < middle {
      high = middle
    } else if middle > low {
      low = middle + 1
    } else {
      // The pivot was the least key, as happens in a large lot. This sets all of its equals aside.
      low = partition(edit swatches, low, high, along, pivot + 1)
      if rank < low { return }
    }
  }
}

pub fn match_by_medians(edit tiles: [Swatch], edit positions: [Swatch]) {
  if tiles.size < 2 or tiles.all(tile => tile.color() == tiles[0].color()) {
    if positions.size > 32 {
      var rng = random.new(positions[0].id())
      rng.shuffle(edit positions)
    }

    return
  }

  along = widest(tiles, positions)
  half = tiles.size / 2
  select(edit tiles, 0, tiles.size, half, along)
  select(edit positions, 0, positions.size, half, along)
  match_by_medians(edit tiles[..half], edit positions[..half])
  match_by_medians(edit tiles[half..], edit positions[half..])
}
