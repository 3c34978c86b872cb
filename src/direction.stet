// Picks the color direction along which a group of tiles and positions is split.
import ./color { Swatch }

const unit = 1024

pub type Weight = i32 where -unit <= it <= unit

// A direction in Oklab.
pub data Direction { lightness: Weight, a: Weight, b: Weight }

// Orders swatches along the direction. Ties are broken by a hash of the id, so that where the
// picture is flat, unlike tiles are scattered evenly and don't form bands.
pub fn Direction.key(self, swatch: Swatch) -> Int {
  color = swatch.color()
  along = @lightness * color.lightness() + @a * color.a() + @b * color.b()
  Int(along) * (1 << 32) + scramble(swatch.id())
}

// Each step can be undone, so different ids never tie.
fn scramble(id: u32) -> u32 {
  mixed = id *% 0x9e3779b1
  (mixed ^ (mixed >> 15)) *% 0x85ebca6b
}

type Vector = [F32; 3]
type Matrix = [Vector; 3]

// A larger sample gives no better a mosaic.
const sample_size = 256

// Estimates how the colors vary, from evenly spaced swatches.
fn covariance(swatches: [Swatch]) -> Matrix {
  require swatches.size > 0

  var count = 0, sums = [0; 3], products = [[0; 3]; 3]
  for at in 0..swatches.size by swatches.size.ceil_div(sample_size) {
    color = swatches[at].color()
    levels = [Int(color.lightness()), Int(color.a()), Int(color.b())]
    count += 1
    for i in 0..3 {
      sums[i] += levels[i]
      for j in 0..3 { products[i][j] += levels[i] * levels[j] }
    }
  }

  var result = [[F32(0); 3]; 3]
  scale = 1.0 / F32(count * count)
  for i in 0..3 {
    for j in 0..3 {
      result[i][j] = F32(products[i][j] * count - sums[i] * sums[j]) * scale
    }
  }

  result
}

fn dot(first: Vector, second: Vector) -> F32 {
  first[0] * second[0] + first[1] * second[1] + first[2] * second[2]
}

// Returns the direction in which the tiles and the positions vary the most, taken together.
pub fn widest(tiles: [Swatch], positions: [Swatch]) -> Direction {
  require tiles.size > 0, positions.size > 0

  var spread = covariance(tiles)
  wanted = covariance(positions)
  for i in 0..3 {
    for j in 0..3 { spread[i][j] += wanted[i][j] }
  }

  // This is power iteration, from the axis that varies the most. Three steps are close enough, and
  // stay well inside an F32's range.
  var axis = 0
  for i in 1..3 {
    if spread[i][i] > spread[axis][axis] { axis = i }
  }

  if spread[axis][axis] == 0.0 { return Direction { lightness: unit, a: 0, b: 0 } }
  var vector = spread[axis]
  for _ in 0..3 {
    vector = [dot(spread[0], vector), dot(spread[1], vector), dot(spread[2], vector)]
  }

  longest = max(vector[0].abs(), max(vector[1].abs(), vector[2].abs()))
  Direction {
    lightness: weight(vector[0] / longest),
    a: weight(vector[1] / longest),
    b: weight(vector[2] / longest),
  }
}

fn weight(fraction: F32) -> Weight {
  i32((fraction * F32(unit)).to_int(-unit, unit) else panic("it's a fraction of the longest part"))
}
