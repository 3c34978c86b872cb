import random
import ./color { Rgb }
import ./picture { Shape }
import ./plain_color
import ./plain_error
import ./plain_limits { Free }
import ./plain_refine
import ./plain_split
import ./samples

type Small = Int where 1 <= it <= 12

// Shares out this many tiles among five lots, at random. Some lots may be of one color.
fn random_stock(seed: Int, size: Int, color_count: Int = 5) -> Stock {
  var rng = random.new(seed)
  colors = List<Rgb>.filled_by(color_count, _ => u32(rng.below(1 << 24)))
  var lots = List<(Rgb, u32)>.filled_by(5, lot => (colors[lot % color_count], 0))
  for _ in 0..size { lots[rng.below(5)].1 += 1 }
  samples.stock_of(lots)
}

fn laid_colors(wall: Wall, lots: Stock) -> List<Rgb> {
  wall.tiles.map(lot => lots.record(lot).color())
}

test "every tile is set once, pins stay, and the error reported is the wall's" (
  seed: u16,
  across: Small,
  down: Small,
  wishes: [(u8, u8)],
) {
  (width, height) = samples.each_size(across, down)
  lots = random_stock(seed, width * height)
  target = samples.noise(Int(seed) + 1, width, height)
  var fixed = Pins(lots, width * height), expected_pins = List<u32?>.filled(width * height, none)
  for (place, choice) in wishes {
    (position, lot) = (Int(place) % (width * height), u32(choice % 5))
    fixed.add(lots, u32(position), lot) catch _ { continue }
    expected_pins[position] = lot
  }

  wall = arrange(lots, Layout.full(target.shape), target, fixed, 4)
  var used = [0; 5]
  for position, lot in wall.tiles {
    used[lot] += 1
    expect expected_pins[position] == if wall.is_pinned(position) { lot } else { none }
  }

  expect used == List.filled_by(5, lot => Int(lots.count(u32(lot))))
  error = plain_error.of_wall(laid_colors(wall, lots), target.pixels)
  expect error == wall.progress.error_after_refining <= wall.progress.error_after_split
}

// A plain model of arranging a wall that's beyond the limits. It keeps the pinned pairs at the
// start of both arrays.
fn plain_arrange(lots: Stock, target: Picture, fixed: Pins, rounds: Int) -> (List<u32>, Progress) {
  var positions = List.filled_by(target.pixels.size, i => {
    plain_color.of_rgb(target.pixels[i]).with_id(u32(i))
  })

  var ids = List<u32>()
  for position in 0..positions.size {
    lot = fixed.lot_at(position) else continue
    positions.swap(ids.size, position)
    ids.push(lot)
  }

  pinned = ids.size
  for lot in 0..lots.lot_count {
    ids.grow_by(Int(lots.count(u32(lot))) - ids[..pinned].count(id => id == lot), u32(lot))
  }

  var tiles = ids.map(id => plain_color.of_rgb(lots.record(id).color()).with_id(id))
  plain_split.match_by_medians(edit tiles[pinned..], edit positions[pinned..])
  error_after_split = color_error.measure_arrays(tiles, positions)
  swaps = plain_refine.refine(edit tiles[pinned..], positions[pinned..], rounds)
  for i, position in positions { ids[position.id()] = tiles[i].id() }
  (
    ids,
    Progress {
      error_after_split,
      error_after_refining: color_error.measure_arrays(tiles, positions),
      swaps,
    },
  )
}

fn unrefined(error: Int) -> Progress {
  Progress { error_after_split: error, error_after_refining: error, swaps: 0 }
}

// Within the limits, it has the least error before any refining. Otherwise it's the plain
// version's.
fn expect_planned(wall: Wall, lots: Stock, target: Picture, fixed: Pins, rounds: Int) {
  free = Free(lots, target.pixels, fixed)
  if not free.is_within_limits() {
    expect (wall.tiles, wall.progress) == plain_arrange(lots, target, fixed, rounds)
    return
  }

  var least = free.least_error()
  for position, pixel in target.pixels {
    if fixed.lot_at(position) is some(lot) {
      least += plain_error.between(lots.record(lot).color(), pixel)
    }
  }

  expect plain_error.of_wall(laid_colors(wall, lots), target.pixels) == least
  expect wall.progress == unrefined(least)
}

test "the wall is the plain version's" (seed: u16, across: Small, down: Small, pin_count: u16) {
  var rng = random.new(seed)
  (width, height) = samples.each_size(across * 5, down)
  size = width * height
  singles = List<(Rgb, u32)>.filled_by(size, _ => (u32(rng.below(1 << 24)) & 0xe0e0c0, 1))
  lots = if each(true, false) { samples.stock_of(singles) } else { random_stock(seed, size) }
  target = samples.noise(Int(seed) + 1, width, height)
  fixed = samples.random_pins(lots, Int(pin_count) % (size * 2), edit rng)
  wall = arrange(lots, Layout.full(target.shape), target, fixed, 2)
  expect_planned(wall, lots, target, fixed, 2)
}

test "a wall with openings is arranged as its positions alone would be" (
  seed: u16,
  across: Small,
  down: Small,
) {
  (width, height) = samples.each_size(across, down, has_openings: true)
  (drawing, target) =
    (samples.drawing(seed, width, height), samples.noise(Int(seed) + 1, width, height))
  var pixels = List<Rgb>()
  for cell, pixel in target.pixels {
    if drawing.pixels[cell] != 0 { pixels.push(pixel) }
  }

  lots = random_stock(seed, pixels.size)
  var rng = random.new(seed)
  fixed = samples.random_pins(lots, rng.below(pixels.size), edit rng)
  wall = arrange(lots, Layout.of_drawing(drawing), target, fixed, 2)
  strip = Picture { shape: Shape { width: pixels.size, height: 1 }, pixels }
  alone = arrange(lots, Layout.full(strip.shape), strip, fixed, 2)
  expect (wall.tiles, wall.progress) == (alone.tiles, alone.progress)
  expect_planned(wall, lots, strip, fixed, 2)
}

// The wall that it would be if it were beyond the limits.
fn split_and_refine(lots: Stock, pixels: [Rgb], fixed: Pins) -> List<u32> {
  var tiles = swatches.list_tiles(lots, fixed), positions = swatches.list_positions(pixels, fixed)
  split.match_by_medians(edit tiles, edit positions)
  _ = refine.refine(edit tiles, positions, 12)
  wall_order.place_lots(tiles, positions, fixed)
}

test "refining leaves no bands across a flag's middle stripe" {
  stripes: List<Rgb> = [0x5e915f, 0xeb6244, 0x517723, 0x32a72f, 0xffd6dd]
  glazes: List<Rgb> = [0x8338ad, 0xbaa501, 0x809c56, 0x53b680, 0x74b676, 0xdbf6e5, 0x8acd9a]
  shape = Shape { width: 240, height: 160 }
  pixels = List.filled_by(shape.area(), at => stripes[at % 240 / 48])
  lots = samples.stock_of(List.filled_by(7, lot => (glazes[lot], u32((shape.area() + lot) / 7))))
  fixed = Pins(lots, shape.area())
  laid = each(
    arrange(lots, Layout.full(shape), Picture { shape, pixels }, fixed, 12).tiles,
    split_and_refine(lots, pixels, fixed),
  )

  var by_band = [[0; 10]; 7]
  for row in 0..160 {
    for lot in laid[row * 240..][96..144] { by_band[lot][row / 16] += 1 }
  }

  // A band has 768 tiles, so chance alone would make a difference of about 45.
  for counts in by_band { expect counts.sorted()[9] - counts.sorted()[0] < 100 }
}

// Each half, quarter and so on of these tiles has about its share of each lot. The margin is at
// least six standard deviations of a fair shuffle.
fn expect_scattered(tiles: [u32], lot_count: Size) {
  for lot in 0..lot_count {
    share = F64(tiles.count(tile => tile == lot)) / F64(tiles.size)
    for bands in [2, 4, 8, 16, 32] {
      for band in tiles.chunks(tiles.size.ceil_div(bands)) {
        excess = F64(band.count(tile => tile == lot)) - share * F64(band.size)
        expect excess.abs() <= 3.0 * F64(band.size).sqrt()
      }
    }
  }
}

test "on the planned wall, each flat area's tiles are scattered, down and across" (seed: u16) {
  set_time_limit(120s)
  var rng = random.new(seed)
  (width, height) = (100 + rng.below(100), 100 + rng.below(100))
  (size, patch) = (width * height, 1 + rng.below(20))
  palette = List<Rgb>.filled_by(1 + rng.below(6), _ => u32(rng.below(1 << 24)))
  pixels =
    List.filled_by(size, at => palette[(at / width / patch + at % width / patch) % palette.size])

  // With noise, five glazes are beyond the limits, and one is every position's nearest.
  (glaze_count, has_noise) = each((5, true), (1 + seed % 2, true), (1 + seed % 5, false))
  lots = random_stock(Int(seed) + 1, size, glaze_count)
  fixed = samples.random_pins(lots, rng.below(2) * rng.below(size / 2), edit rng)
  var target = Picture { shape: Shape { width, height }, pixels }
  if has_noise { samples.add_noisy_edge(edit target) }
  wall = arrange(lots, Layout.full(target.shape), target, fixed, rng.below(13))
  by_row = List.filled_by(size, at => at)
  by_column = List.filled_by(size, at => at % height * width + at / height)
  for order in [by_row, by_column] {
    for flat in palette {
      area = order.filter(at => target.pixels[at] == flat and not wall.is_pinned(at))
      expect_scattered(area.map(at => wall.tiles[at]), lots.lot_count)
    }
  }
}

test "a stock with too few tiles or too many is refused" {
  size = each(0, 5, 7)
  lots = random_stock(1, size)
  expect arrange(
    lots,
    samples.full_wall(3, 2),
    samples.noise(1, 3, 2),
    Pins(lots, 6),
    4,
  ) fails Mismatch { tiles: size, positions: 6 }
}

test "counts that only match modulo 2^32 are refused" {
  lots = samples.stock_of([(0, u32.max_value()), (0, 7)])
  expect arrange(
    lots,
    samples.full_wall(3, 2),
    samples.noise(1, 3, 2),
    Pins(lots, 6),
    4,
  ) fails Mismatch { .. }
}

test "a wall may be pinned all over, even in the worst places" {
  lots = samples.stock_of([(0x000000, 1), (0xffffff, 1)])
  var fixed = Pins(lots, 2)
  fixed.add(lots, 1, 0)
  fixed.add(lots, 0, 1)
  target = Picture { shape: Shape { width: 2, height: 1 }, pixels: [0x000000, 0xffffff] }
  expect arrange(lots, Layout.full(target.shape), target, fixed, 4).tiles == [1, 0]
}

test "a small red square isn't dissolved in the blue" {
  shape = Shape { width: 400, height: 300 }
  in_square = List.filled_by(shape.area(), at => at / 400 / 10 == 15 and at % 400 / 10 == 20)
  pixels = in_square.map(is_red => Rgb(if is_red { 0xd03030 } else { 0x3070c0 }))
  spare = each(u32(0), 5)
  lots = samples.stock_of([(0x3070c0, 119_900 - spare), (0xc02828, 100 + spare)])
  wall = arrange(lots, Layout.full(shape), Picture { shape, pixels }, Pins(lots, shape.area()), 12)
  expect List.filled_by(shape.area(), at => in_square[at] and wall.tiles[at] == 1).count(x => x)
    == 100
}

// Adds a row of pinned tiles, and empty lots, in colors that mustn't count toward any limit.
fn arrange_beside_pins(seed: Int, free_lots: [(Rgb, u32)], pixels: [Rgb], rounds: Size) -> Wall {
  extras = samples.noise(seed, 1 + seed % 300, 1).pixels
  empty_lots = samples.noise(seed + 1, 70, 1).pixels.map(measured => (measured, u32(0)))
  lots = samples.stock_of(free_lots + extras.map(measured => (measured, u32(1))) + empty_lots)
  target = Picture {
    shape: Shape { width: pixels.size + extras.size, height: 1 },
    pixels: pixels + extras,
  }

  var fixed = Pins(lots, target.pixels.size)
  for i in 0..extras.size {
    fixed.add(lots, u32(pixels.size + i), u32(free_lots.size + i))
  }

  // Each pinned tile has just its position's color, so it adds no error.
  arrange(lots, Layout.full(target.shape), target, fixed, rounds)
}

test "if there are just enough tiles for it, each position gets its nearest color" (seed: u16) {
  var rng = random.new(seed)
  glazes = samples.noise(Int(seed) + 1, each(1 + rng.below(8), 64), 1).pixels
  var lots = (glazes + glazes).map(measured => (measured, u32(0)))
  var pixels = List<Rgb>(), least_errors = List<Int>()
  longest_run = each(1, 12)
  for wanted in samples.noise(Int(seed) + 2, 1 + rng.below(600 / longest_run), 1).pixels {
    errors = glazes.map(measured => plain_error.between(measured, wanted))
    least = errors.min() else panic("there's a glaze")
    if errors.count(error => error == least) > 1 { continue }
    for _ in 0..1 + rng.below(longest_run) {
      lots[(errors.find(least) else panic("it's there")) + rng.below(2) * glazes.size].1 += 1
      pixels.push(wanted)
      least_errors.push(least)
    }
  }

  wall = arrange_beside_pins(seed, lots, pixels, rng.below(3))
  expect List.filled_by(pixels.size, at => plain_error.between(lots[wall.tiles[at]].0, pixels[at]))
    == least_errors
  expect wall.progress == unrefined(least_errors.sum())
}

test "a wall with few colors has the least possible error, whatever the counts" (seed: u16) {
  var rng = random.new(seed)
  mask = each(u32(0xffffff), 0xc0c0c0, 0x030303)  // Fewer bits make for more ties.
  glazes = samples.noise(Int(seed) + 1, 1 + rng.below(64), 1).pixels.map(x => x & mask)
  shades = samples.noise(Int(seed) + 2, 1 + rng.below(40), 1).pixels.map(x => x & mask)
  var lots = glazes.map(measured => (Rgb(measured), u32(0)))
  pixels = List<Rgb>.filled_by(rng.below(120), _ => shades[rng.below(1 + rng.below(shades.size))])
  for _ in pixels { lots[rng.below(1 + rng.below(lots.size))].1 += 1 }
  stock = samples.stock_of(lots)
  least = Free(stock, pixels, Pins(stock, pixels.size)).least_error()
  expect arrange_beside_pins(seed, lots, pixels, rng.below(3)).progress == unrefined(least)
}

// Returns this many colors that the error can tell apart, and then one that it can't from the
// first.
fn colors_and_twin(seed: Int, count: Size) -> List<Rgb> {
  first = (List<Rgb>
      .filled_by(255, blue => 0xffff00 + u32(blue))
      .first_where(x => plain_color.of_rgb(x) == plain_color.of_rgb(x + 1)))
    else panic("yellows are close")
  colors = [first] + samples.noise(seed, count - 1, 1).pixels + [first + 1]
  expect Set.of(colors.map(plain_color.of_rgb)).size == count
  colors
}

test "the limits are 64 and 256 colors that the error can tell apart" {
  (glaze_count, shade_count) = (each(64, 65), each(256, 257))
  (glazes, pixels) = (colors_and_twin(1, glaze_count), colors_and_twin(2, shade_count))
  lots = samples.stock_of(List.filled_by(glazes.size, lot => {
    (glazes[lot], u32((pixels.size + lot) / glazes.size))
  }))

  target = Picture { shape: Shape { width: pixels.size, height: 1 }, pixels }
  fixed = Pins(lots, pixels.size)
  expect Free(lots, pixels, fixed).is_within_limits() == (glaze_count == 64 and shade_count == 256)
  expect_planned(arrange(lots, Layout.full(target.shape), target, fixed, 2), lots, target, fixed, 2)
}
