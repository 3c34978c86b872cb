import random
import ./color { Rgb }
import ./samples

type Small = Int where 1 <= it <= 12

// Shares out this many tiles among five colors, at random.
fn random_stock(seed: Int, size: Int) -> Stock {
  var rng = random.new(seed)
  var lots = List<(Rgb, u32)>.filled_by(5, _ => (u32(rng.below(1 << 24)), 0))
  for _ in 0..size { lots[rng.below(5)].1 += 1 }
  samples.stock_of(lots)
}

test "every tile is set once, and the error reported is the wall's" (
  seed: u16,
  width: Small,
  height: Small,
) {
  lots = random_stock(seed, width * height)
  target = samples.noise(Int(seed) + 1, width, height)
  wall = arrange(lots, target, 4)
  var used = [0; 5], error = 0
  for row in 0..height {
    for column in 0..width {
      lot = wall.lot_at(row, column)
      used[lot] += 1
      wanted = Color.of_rgb(target.pixels[row * width + column])
      error += color.error_between(Color.of_rgb(lots.lots[lot].color), wanted)
    }
  }

  expect used == lots.lots.map(lot => Int(lot.count))
  expect error == wall.progress.error_after_refining <= wall.progress.error_after_split
}

test "a stock with too few tiles or too many is refused" {
  size = each(0, 5, 7)
  expect arrange(random_stock(1, size), samples.noise(1, 3, 2), 4) fails Mismatch {
    tiles: size,
    shape: Shape { width: 3, height: 2 },
  }
}

test "counts that only match modulo 2^32 are refused" {
  lots = samples.stock_of([(0, u32.max_value()), (0, 7)])
  expect arrange(lots, samples.noise(1, 3, 2), 4) fails Mismatch { .. }
}

test "ordering the wall keeps each tile with its position" (seed: u16, count: u8) {
  ordered = samples.swatches(seed, count, 50)
  var positions = copy ordered, rng = random.new(seed)
  rng.shuffle(edit positions)
  var tiles = copy positions
  put_in_wall_order(edit tiles, edit positions)
  expect tiles == ordered and positions == ordered
}

fn tiles_from(ids: [u32]) -> List<Swatch> { ids.map(id => Swatch { color: Color(0, 0, 0), id }) }

test "the final check notices a lost, repeated or unknown tile" {
  lots = samples.stock_of([(0, 2), (0, 1)])
  expect uses_every_tile_once(tiles_from([0, 1, 0]), lots)
  expect not uses_every_tile_once(tiles_from([0, 1]), lots)
  expect not uses_every_tile_once(tiles_from([0, 1, 1]), lots)
  expect not uses_every_tile_once(tiles_from([0, 1, 0, 2]), lots)
}
