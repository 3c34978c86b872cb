import ./color { Color, Level }

fn swatch(lightness: Level, a: Level, b: Level) -> Swatch { Swatch(Color(lightness, a, b), 0) }

test "the direction follows the colors" {
  gray = [swatch(500, 512, 512)]
  expect widest([swatch(0, 512, 512), swatch(1000, 512, 512)], gray)
    == Direction { lightness: 1024, a: 0, b: 0 }
  expect widest(gray, [swatch(500, 400, 600), swatch(500, 500, 400)])
    == Direction { lightness: 0, a: -512, b: 1024 }
}

test "there's a direction for the widest spread, the narrowest and none" {
  gray = [swatch(500, 512, 512)]
  corners = [swatch(0, 0, 0), swatch(1023, 1023, 1023)]
  var nearly_flat = List.filled(sample_size, gray[0])
  nearly_flat[7] = swatch(500, 513, 512)
  expect widest(corners, corners) == Direction { lightness: 1024, a: 1024, b: 1024 }
  expect widest(nearly_flat, gray) == Direction { lightness: 0, a: 1024, b: 0 }
  expect widest(gray, gray) == Direction { lightness: 1024, a: 0, b: 0 }
}

test "color comes before the id, and different ids don't tie" (first: u32, second: u32) {
  direction = Direction { lightness: 1, a: 0, b: 0 }
  dark = Swatch(Color(7, 0, 0), first)
  expect direction.key(dark) < direction.key(Swatch(Color(8, 0, 0), second))
  expect (direction.key(dark) == direction.key(Swatch(dark.color(), second))) == (first == second)
}
