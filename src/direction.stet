// Picks the color direction along which a group of tiles and positions is split.
import ./color { Color, Swatch }
import ./lane_direction { Moments, lanes, middle_color }

pub const unit = 1024

pub type Weight = i32 where -unit <= it <= unit

// A direction in Oklab.
pub data Direction { lightness: Weight, a: Weight, b: Weight }

pub spec fn Direction.distance(self, color: Color) -> Int {
  claim -3 * unit * 1024 < result < 3 * unit * 1024

  @lightness * color.lightness() + @a * color.a() + @b * color.b()
}

// For proofs, what `key` returns.
pub spec fn Direction.rank_key(self, swatch: Swatch) -> Int {
  opaque

  @distance(swatch.color()) * (1 << 32) + scramble(swatch.id())
}

// Orders swatches along the direction. Ties are broken by a hash of the id, so that where the
// picture is flat, unlike tiles are scattered evenly and don't form bands.
pub fn Direction.key(self, swatch: Swatch) -> Int {
  claim result == @rank_key(swatch)

  color = swatch.color()
  along = @lightness * color.lightness() + @a * color.a() + @b * color.b()
  Int(along) * (1 << 32) + scramble(swatch.id())
}

// Each step can be undone, so different ids never tie.
pub fn scramble(id: u32) -> u32 {
  mixed = id *% 0x9e3779b1
  (mixed ^ (mixed >> 15)) *% 0x85ebca6b
}

type Vector = [F32; 3]
type Matrix = [Vector; 3]

// A larger sample gives no better a mosaic.
const sample_size = 256

// Estimates how the colors vary, from evenly spaced swatches.
simd fn covariance(swatches: [Swatch]) -> Matrix {
  require swatches.size > 0

  // The middle color adds nothing, so it fills the spare lanes.
  stride = swatches.size.ceil_div(sample_size)
  count = swatches.size.ceil_div(stride)
  var moments = Moments(), colors = [u32(0); lanes]
  if stride == 1 and count >= lanes {
    for start in 0..count by lanes {
      at = min(start, count - lanes)
      for k in 0..lanes { colors[k] = swatches[at + k].color().bits }
      for k in 0..lanes {
        colors[k] = if i32(k) >= i32(start - at) { colors[k] } else { middle_color.bits }
      }

      moments.add(colors)
    }
  } else {
    var sample = [middle_color.bits; sample_size]
    for i in 0..count { sample[i] = swatches[i * stride].color().bits }
    for start in 0..count by lanes {
      for k in 0..lanes { colors[k] = sample[start + k] }
      moments.add(colors)
    }
  }

  moments.covariance(count)
}

fn dot(first: Vector, second: Vector) -> F32 {
  first[0] * second[0] + first[1] * second[1] + first[2] * second[2]
}

// Returns the direction in which the tiles and the positions vary the most, taken together.
pub fn widest(tiles: [Swatch], positions: [Swatch]) -> Direction {
  require tiles.size > 0, positions.size > 0

  var spread = covariance(tiles)
  wanted = covariance(positions)
  for i in 0..3 {
    for j in 0..3 { spread[i][j] += wanted[i][j] }
  }

  // This is power iteration, from the axis that varies the most. Three steps are close enough, and
  // stay well inside an F32's range.
  var axis = 0
  for i in 1..3 {
    if spread[i][i] > spread[axis][axis] { axis = i }
  }

  if spread[axis][axis] == 0.0 { return Direction { lightness: unit, a: 0, b: 0 } }
  var vector = spread[axis]
  for _ in 0..3 {
    vector = [dot(spread[0], vector), dot(spread[1], vector), dot(spread[2], vector)]
  }

  longest = max(vector[0].abs(), max(vector[1].abs(), vector[2].abs()))
  Direction {
    lightness: weight(vector[0] / longest),
    a: weight(vector[1] / longest),
    b: weight(vector[2] / longest),
  }
}

fn weight(fraction: F32) -> Weight {
  i32((fraction * F32(unit)).to_int(-unit, unit) else panic("it's a fraction of the longest part"))
}
