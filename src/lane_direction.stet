// The direction module's arithmetic for sixteen colors at once, one in each lane of a vector. The
// floats are computed in the same order as there, so that the answers are the same.
import masks
import ./color { Color }
import ./direction { Direction, Weight, unit }

pub const lanes = 16

pub type Count = Int where 1 <= it <= 32 * lanes
type Floats = [F32; lanes]

// Coordinates are measured from the middle of their range, so this color adds nothing to a sum.
pub const middle_color = Color(512, 512, 512)

// For each lane, the sums of up to 32 colors' coordinates, and of their products. Those are whole
// numbers up to 2^23, which a float holds exactly.
pub type Moments {
  sums: [Floats; 3] = [[0.0; lanes]; 3],
  products: [Floats; 6] = [[0.0; lanes]; 6],
}

// The coordinates that each of the products multiplies.
const factors = [(0, 0), (0, 1), (0, 2), (1, 1), (1, 2), (2, 2)]

pub inline fn Moments.new() -> Moments { Moments {} }

pub inline fn Moments.add(edit self, colors: [u32; lanes]) {
  var levels = [[F32(0); lanes]; 3]
  for k in 0..lanes {
    color = Color { bits: colors[k] }
    levels[0][k] = F32(color.lightness() - middle_color.lightness())
    levels[1][k] = F32(color.a() - middle_color.a())
    levels[2][k] = F32(color.b() - middle_color.b())
  }

  for i in 0..3 {
    for k in 0..lanes { @sums[i][k] += levels[i][k] }
  }

  for entry in 0..6 {
    (i, j) = factors[entry]
    for k in 0..lanes {
      @products[entry][k] = levels[i][k].mul_add(levels[j][k], @products[entry][k])
    }
  }
}

inline fn across(row: Floats) -> F64 {
  var eight = [F64(0); 8], four = [F64(0); 4]
  for k in 0..8 { eight[k] = F64(row[k]) + F64(row[k + 8]) }
  for k in 0..4 { four[k] = eight[k] + eight[k + 4] }
  (four[0] + four[1]) + (four[2] + four[3])
}

// An entry of a covariance matrix. Nothing is rounded until it's an F32.
inline fn covariance_entry(count: Count, product: F64, first_sum: F64, second_sum: F64) -> F32 {
  F32(product * F64(count) - first_sum * second_sum) * (1.0 / F32(count * count))
}

// The covariance of the colors in all of the lanes together, of which there are `count`.
pub inline fn Moments.covariance(self, count: Count) -> [[F32; 3]; 3] {
  sums = [across(@sums[0]), across(@sums[1]), across(@sums[2])]
  var result = [[F32(0); 3]; 3]
  for entry in 0..6 {
    (i, j) = factors[entry]
    result[i][j] = covariance_entry(count, across(@products[entry]), sums[i], sums[j])
    result[j][i] = result[i][j]
  }

  result
}

inline fn lane_covariance(rows: [[u32; lanes]]) -> [Floats; 6] {
  require 1 <= rows.size <= 32

  var moments = Moments(), result = [[F32(0); lanes]; 6]
  for row in rows { moments.add(row) }
  for k in 0..lanes {
    (lightness, a, b) = (F64(moments.sums[0][k]), F64(moments.sums[1][k]), F64(moments.sums[2][k]))
    result[0][k] = covariance_entry(rows.size, F64(moments.products[0][k]), lightness, lightness)
    result[1][k] = covariance_entry(rows.size, F64(moments.products[1][k]), lightness, a)
    result[2][k] = covariance_entry(rows.size, F64(moments.products[2][k]), lightness, b)
    result[3][k] = covariance_entry(rows.size, F64(moments.products[3][k]), a, a)
    result[4][k] = covariance_entry(rows.size, F64(moments.products[4][k]), a, b)
    result[5][k] = covariance_entry(rows.size, F64(moments.products[5][k]), b, b)
  }

  result
}

// Two numbers for each lane, side by side. One instruction multiplies such pairs and adds them.
type Pairs = [Half; 2 * lanes]
type Half = i16 where -unit <= it <= unit

inline fn pairs_of(first: fn(masks.Lane16) -> Weight, second: fn(masks.Lane16) -> Weight) -> Pairs {
  var pairs: Pairs = [0; 2 * lanes]
  for k in 0..lanes {
    (pairs[2 * k], pairs[2 * k + 1]) = (i16(first(k)), i16(second(k)))
  }

  pairs
}

inline fn dot_at(x: Pairs, y: Pairs, k: masks.Lane16) -> i32 {
  i32(x[2 * k]) * i32(y[2 * k]) + i32(x[2 * k + 1]) * i32(y[2 * k + 1])
}

// A direction for each lane.
pub type Directions { lightness_and_a: Pairs, b: Pairs }

// Every lane has this direction.
pub spec fn Directions.are_all(self, along: Direction) -> Bool {
  every k in 0..lanes {
    @lightness_and_a[2 * k] == along.lightness
      and @lightness_and_a[2 * k + 1] == along.a
      and @b[2 * k] == along.b
  }
}

pub inline fn Directions.all_of(along: Direction) -> Directions {
  claim result.are_all(along)

  Directions {
    lightness_and_a: pairs_of(_ => along.lightness, _ => along.a),
    b: pairs_of(_ => along.b, _ => 0),
  }
}

const farthest = 3 * unit * 1024

pub type Distance = i32 where -farthest < it < farthest

// How far each lane's color is along its direction, which is the top half of its key.
pub inline fn Directions.distances(self, colors: [u32; lanes]) -> [Distance; lanes] {
  claim every along: Direction {
    if @are_all(along) {
      every k in 0..lanes { result[k] == along.distance(Color { bits: colors[k] }) }
    }
  }

  lightness_and_a =
    pairs_of(k => Color { bits: colors[k] }.lightness(), k => Color { bits: colors[k] }.a())
  b = pairs_of(k => Color { bits: colors[k] }.b(), _ => 0)
  var distances: [Distance; lanes] = [0; lanes]
  for k in 0..lanes {
    distances[k] = dot_at(@lightness_and_a, lightness_and_a, k) + dot_at(@b, b, k)
  }

  distances
}

// Does what `widest` does for a small group in each lane, unless its colors are all the same.
pub inline fn widest_in_lanes(tiles: [[u32; lanes]], positions: [[u32; lanes]]) -> Directions {
  require 1 <= tiles.size <= 32, 1 <= positions.size <= 32

  (own, wanted) = (lane_covariance(tiles), lane_covariance(positions))
  var weights: [[Weight; lanes]; 3] = [[0; lanes]; 3]
  for k in 0..lanes {
    (ll, la, lb) = (own[0][k] + wanted[0][k], own[1][k] + wanted[1][k], own[2][k] + wanted[2][k])
    (aa, ab, bb) = (own[3][k] + wanted[3][k], own[4][k] + wanted[4][k], own[5][k] + wanted[5][k])
    is_a = aa > ll
    is_b = bb > (if is_a { aa } else { ll })
    var x = if is_b { lb } else if is_a { la } else { ll }
    var y = if is_b { ab } else if is_a { aa } else { la }
    var z = if is_b { bb } else if is_a { ab } else { lb }
    (x, y, z) = (ll * x + la * y + lb * z, la * x + aa * y + ab * z, lb * x + ab * y + bb * z)
    (x, y, z) = (ll * x + la * y + lb * z, la * x + aa * y + ab * z, lb * x + ab * y + bb * z)
    (x, y, z) = (ll * x + la * y + lb * z, la * x + aa * y + ab * z, lb * x + ab * y + bb * z)

    // Only a lane of one color has no longest part, and its direction isn't used.
    longest = max(x.abs(), max(y.abs(), z.abs()))
    weights[0][k] = i32((x / longest * F32(unit)).to_int_clamped(-unit, unit))
    weights[1][k] = i32((y / longest * F32(unit)).to_int_clamped(-unit, unit))
    weights[2][k] = i32((z / longest * F32(unit)).to_int_clamped(-unit, unit))
  }

  Directions {
    lightness_and_a: pairs_of(k => weights[0][k], k => weights[1][k]),
    b: pairs_of(k => weights[2][k], _ => 0),
  }
}

// No color has a smaller distance than this.
pub inline fn Directions.least_distances(self) -> [Distance; lanes] {
  var distances: [Distance; lanes] = [0; lanes]
  for k in 0..lanes {
    distances[k] = 1023 * (
      min(i32(@lightness_and_a[2 * k]), 0) + min(i32(@lightness_and_a[2 * k + 1]), 0)
        + min(i32(@b[2 * k]), 0)
    )
  }

  distances
}
