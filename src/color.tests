import colors
import random
import ./plain_color

fn converted(value: Rgb) -> Color { Color { bits: convert_all([value; batch_size], 1)[0] } }

test "a batch converts as its colors do one at a time" (seed: u16, count: u8) {
  var rng = random.new(seed), batch: [Rgb; batch_size] = [0; batch_size]
  for edit value in batch { value = u32(rng.below(1 << 24)) }
  expect convert_all(batch, Int(count) + 1)[..Int(count) + 1]
    == batch[..Int(count) + 1].map(value => plain_color.of_rgb(value).bits)
}

test parse_hex {
  "#1a2B3c"  => 0x1a2b3c
  "ffffff"   => 0xffffff
  "#fff"     => none
  "#1a2b3c4" => none
  "#+a2b3c"  => none
  "##a2b3c"  => none
  "##1a2b3c" => none
  "orange"   => none
  ""         => none
}

test "hex_digits writes six digits" (value: Rgb) {
  expect hex_digits(value).le_bytes()[..] == concat([value.hex(6), [0, 0]])
}

test "channels undoes rgb" (red: u8, green: u8, blue: u8) {
  expect channels(rgb(red, green, blue)) == [red, green, blue]
}

test "a color keeps its coordinates" (lightness: Level, a: Level, b: Level) {
  color = Color(lightness, a, b)
  expect (color.lightness(), color.a(), color.b()) == (lightness, a, b)
}

test "black, white and the primaries have their published coordinates" {
  expect converted(0x000000) == Color(0, 512, 512)
  expect converted(0xffffff) == Color(1000, 512, 512)
  expect converted(0xff0000) == Color(628, 512 + 225, 512 + 126)
  expect converted(0x00ff00) == Color(866, 512 - 234, 512 + 179)
  expect converted(0x0000ff) == Color(452, 512 - 32, 512 - 312)
}

test "a color is the standard library's Oklab, to the nearest thousandth" (value: Rgb) {
  reference = colors.parse("#{value.hex(6)}") else panic("it's a hex color")
  (lightness, a, b) = reference.to_oklab()
  color = converted(value)
  expect (F64(color.lightness()) - lightness * 1000.0).abs() < 0.51
  expect (F64(color.a() - 512) - a * 1000.0).abs() < 0.51
  expect (F64(color.b() - 512) - b * 1000.0).abs() < 0.51
}
