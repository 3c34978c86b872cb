import random
import ./color { Rgb }
import ./samples

type Small = Int where 1 <= it <= 12

// Shares out this many tiles among five colors, at random.
fn random_stock(seed: Int, size: Int) -> Stock {
  var rng = random.new(seed)
  var lots = List<(Rgb, u32)>.filled_by(5, _ => (u32(rng.below(1 << 24)), 0))
  for _ in 0..size { lots[rng.below(5)].1 += 1 }
  samples.stock_of(lots)
}

test "every tile is set once, pins stay, and the error reported is the wall's" (
  seed: u16,
  width: Small,
  height: Small,
  wishes: [(u8, u8)],
) {
  lots = random_stock(seed, width * height)
  target = samples.noise(Int(seed) + 1, width, height)
  var fixed = Pins(lots, width * height), expected_pins = List<u32?>.filled(width * height, none)
  for (place, choice) in wishes {
    (position, lot) = (Int(place) % (width * height), u32(choice % 5))
    fixed.add(lots, u32(position), lot) catch _ { continue }
    expected_pins[position] = lot
  }

  wall = arrange(lots, target, fixed, 4)
  var used = [0; 5], error = 0
  for row in 0..height {
    for column in 0..width {
      lot = wall.lot_at(row, column)
      used[lot] += 1
      pin = expected_pins[row * width + column]
      expect pin == if wall.is_pinned(row, column) { lot } else { none }
      wanted = Color.of_rgb(target.pixels[row * width + column])
      error += color.error_between(Color.of_rgb(lots.record(lot).color()), wanted)
    }
  }

  expect used == List.filled_by(5, lot => Int(lots.count(u32(lot))))
  expect error == wall.progress.error_after_refining <= wall.progress.error_after_split
}

test "a stock with too few tiles or too many is refused" {
  size = each(0, 5, 7)
  lots = random_stock(1, size)
  expect arrange(lots, samples.noise(1, 3, 2), Pins(lots, 6), 4) fails Mismatch {
    tiles: size,
    shape: Shape { width: 3, height: 2 },
  }
}

test "counts that only match modulo 2^32 are refused" {
  lots = samples.stock_of([(0, u32.max_value()), (0, 7)])
  expect arrange(lots, samples.noise(1, 3, 2), Pins(lots, 6), 4) fails Mismatch { .. }
}

test "a wall may be pinned all over, even in the worst places" {
  lots = samples.stock_of([(0x000000, 1), (0xffffff, 1)])
  var fixed = Pins(lots, 2)
  fixed.add(lots, 1, 0)
  fixed.add(lots, 0, 1)
  target = Picture { shape: Shape { width: 2, height: 1 }, pixels: [0x000000, 0xffffff] }
  expect arrange(lots, target, fixed, 4).tiles.map(tile => tile.id()) == [1, 0]
}

test "ordering the wall keeps each tile with its position" (seed: u16, count: u8) {
  ordered = samples.swatches(seed, count, 50)
  var positions = copy ordered, rng = random.new(seed)
  rng.shuffle(edit positions)
  var tiles = copy positions
  put_in_wall_order(edit tiles, edit positions)
  expect tiles == ordered and positions == ordered
}

fn tiles_from(ids: [u32]) -> List<Swatch> { ids.map(id => Color(0, 0, 0).with_id(id)) }

test "the final check notices a lost, repeated or unknown tile" {
  lots = samples.stock_of([(0, 2), (0, 1)])
  expect uses_every_tile_once(tiles_from([0, 1, 0]), lots)
  expect not uses_every_tile_once(tiles_from([0, 1]), lots)
  expect not uses_every_tile_once(tiles_from([0, 1, 1]), lots)
  expect not uses_every_tile_once(tiles_from([0, 1, 0, 2]), lots)
}

test "the final check notices a pinned tile that has moved" {
  lots = samples.stock_of([(0, 1), (0, 1)])
  var fixed = Pins(lots, 2)
  fixed.add(lots, 1, 0)
  expect keeps_every_pin(tiles_from([1, 0]), fixed)
    and not keeps_every_pin(tiles_from([0, 1]), fixed)
}
