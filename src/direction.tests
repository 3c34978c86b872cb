import ./color { Color, Level }
import ./plain_split
import ./samples

fn swatch(lightness: Level, a: Level, b: Level) -> Swatch { Color(lightness, a, b).with_id(0) }

test "the direction follows the colors" {
  gray = [swatch(500, 512, 512)]
  expect widest([swatch(0, 512, 512), swatch(1000, 512, 512)], gray)
    == Direction { lightness: 1024, a: 0, b: 0 }
  expect widest(gray, [swatch(500, 400, 600), swatch(500, 500, 400)])
    == Direction { lightness: 0, a: -512, b: 1024 }
}

test "there's a direction for the widest spread, the narrowest and none" {
  gray = [swatch(500, 512, 512)]
  corners = [swatch(0, 0, 0), swatch(1023, 1023, 1023)]
  var nearly_flat = List.filled(sample_size, gray[0])
  nearly_flat[7] = swatch(500, 513, 512)
  expect widest(corners, corners) == Direction { lightness: 1024, a: 1024, b: 1024 }
  expect widest(nearly_flat, gray) == Direction { lightness: 0, a: 1024, b: 0 }
  expect widest(gray, gray) == Direction { lightness: 1024, a: 0, b: 0 }
}

test "color comes before the id, and different ids don't tie" (first: u32, second: u32) {
  direction = Direction { lightness: 1, a: 0, b: 0 }
  dark = Color(7, 0, 0).with_id(first)
  expect direction.key(dark) < direction.key(Color(8, 0, 0).with_id(second))
  expect (direction.key(dark) == direction.key(dark.color().with_id(second))) == (first == second)
}

test "it's the plain version's direction" (seed: u16, extra: u16) {
  size = 1 + Int(extra) % each(40, 256, 1500)
  tiles = samples.lots_of_tiles(seed, size, each(2, 300), each(3, 1024))
  positions = samples.swatches(seed, size, 100)
  expect widest(tiles, positions) == plain_split.widest(tiles, positions)
}
