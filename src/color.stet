// Colors as people write them (sRGB), and as the matching compares them (Oklab), by themselves or
// in a Swatch.
import masks

// An sRGB color, as 0xRRGGBB.
pub type Rgb = u32 where it < 1 << 24

pub fn rgb(red: u8, green: u8, blue: u8) -> Rgb {
  u32(red) * 0x10000 + u32(green) * 0x100 + u32(blue)
}

// Returns the red, green and blue, in that order.
pub fn channels(color: Rgb) -> [u8; 3] { [u8(color >> 16), u8.wrap(color >> 8), u8.wrap(color)] }

// Reads a color such as "#1a2B3c". The # may be left out.
pub inline fn parse_hex(text: [u8]) -> Rgb? {
  digits = if text.size > 0 and text[0] == '#' { text[1..] } else { text }
  if digits.size != 6 { return none }
  var value: u32 = 0, seen: u8 = 0
  for i in 0..6 {
    digit = hex_values[digits[i]]
    (value, seen) = (value | (u32(digit & 15) << (20 - 4 * i)), seen | digit)
  }

  if seen < 16 { value } else { none }
}

// It's 16 for a byte that isn't a digit.
const hex_values: [u8; 256] = {
  var values = [u8(16); 256]
  for byte in 0..256 { values[byte] = u8(u8(byte).to_digit(16) else 16) }
  values
}

const hex_pairs: List<u16> = List.filled_by(256, byte => byte.hex(2).bytes.load_le16(0))

spec fn hex_digit(value: Int) -> u8 { "0123456789abcdef".bytes.get(value) else 0 }

pub spec fn hex_text(color: Rgb) -> [u8] {
  [red, green, blue] = channels(color)
  [
    hex_digit(red / 16),
    hex_digit(red % 16),
    hex_digit(green / 16),
    hex_digit(green % 16),
    hex_digit(blue / 16),
    hex_digit(blue % 16),
  ]
}

// Returns six digits such as 1a2b3c, with the first in the lowest byte.
pub inline fn hex_digits(color: Rgb) -> u64 {
  claim result < 1 << 48 and every k in 0..6 { u8.wrap(result >> (8 * k)) == hex_text(color)[k] }

  [red, green, blue] = channels(color)
  u64(hex_pairs[red]) | (u64(hex_pairs[green]) << 16) | (u64(hex_pairs[blue]) << 32)
}

// One coordinate of Oklab, in thousandths.
pub type Level = i32 where 0 <= it < 1024

// Oklab's a and b lie within 0.32 of zero, so they're stored with this added.
const neutral = 512

// A color in Oklab, where equal distances look about equally different. Its three coordinates take
// ten bits each, so that a color and an id fit in eight bytes.
pub data Color { bits: u32 }

pub fn Color.new(lightness: Level, a: Level, b: Level) -> Color {
  Color { bits: (u32(lightness) << 20) | (u32(a) << 10) | u32(b) }
}

pub fn Color.lightness(self) -> Level { i32((@bits >> 20) & 1023) }
pub fn Color.a(self) -> Level { i32((@bits >> 10) & 1023) }
pub fn Color.b(self) -> Level { i32(@bits & 1023) }

const linear_light: List<F32> =
  List.filled_by(256, channel => F32(undo_gamma(F64(channel) / 255.0)))

fn undo_gamma(value: F64) -> F64 {
  if value <= 0.04045 { value / 12.92 } else { ((value + 0.055) / 1.055).pow(2.4) }
}

inline fn is_level(coordinate: F32) -> Bool { (coordinate >= 0.0) & (coordinate < 1024.0) }

// Returns coordinates whose whole parts are levels. The coefficients are from Björn Ottosson's
// definition of Oklab.
inline fn oklab(red: F32, green: F32, blue: F32) -> (F32, F32, F32) {
  long = (0.4122214708 * red + 0.5363325363 * green + 0.0514459929 * blue).cbrt()
  medium = (0.2119034982 * red + 0.6806995451 * green + 0.1073969566 * blue).cbrt()
  short = (0.0883024619 * red + 0.2817188376 * green + 0.6299787005 * blue).cbrt()
  lightness = 0.2104542553 * long + 0.7936177850 * medium - 0.0040720468 * short
  a = 1.9779984951 * long - 2.4285922050 * medium + 0.4505937099 * short
  b = 0.0259040371 * long + 0.7827717662 * medium - 0.8086757660 * short
  (lightness * 1000.0 + 0.5, a * 1000.0 + F32(neutral) + 0.5, b * 1000.0 + F32(neutral) + 0.5)
}

// For proofs, what `convert_all` makes of a color. That this is Oklab is only tested.
pub spec fn of_rgb(value: Rgb) -> Color {
  opaque

  (red, green, blue) = linear_of(value)
  (lightness, a, b) = oklab(red, green, blue)
  of_coordinates(lightness, a, b)
}

inline fn linear_of(value: Rgb) -> (F32, F32, F32) {
  [red, green, blue] = channels(value)
  (linear_light[red], linear_light[green], linear_light[blue])
}

inline fn of_coordinates(lightness: F32, a: F32, b: F32) -> Color {
  Color(
    i32(lightness.to_int_clamped(0, 1023)),
    i32(a.to_int_clamped(0, 1023)),
    i32(b.to_int_clamped(0, 1023)),
  )
}

// Colors are converted this many at a time.
pub const batch_size = 256

// Converts the first `count` colors to Oklab, sixteen at once, and returns each Color's bits.
pub simd fn convert_all(colors: [Rgb; batch_size], count: Size) -> [u32; batch_size] {
  require count <= batch_size
  claim every i in 0..count { result[i] == of_rgb(colors[i]).bits }

  var linear = [[F32(0); batch_size]; 3], converted = [u32(0); batch_size]
  for i in 0..count {
    invariant every j in 0..i {
      identical((linear[0][j], linear[1][j], linear[2][j]), linear_of(colors[j]))
    }

    (linear[0][i], linear[1][i], linear[2][i]) = linear_of(colors[i])
  }

  for first in 0..count by 16 {
    invariant every i in 0..min(first, count) { converted[i] == of_rgb(colors[i]).bits }

    var coordinates = [[F32(0); 16]; 3]
    for k in 0..16 {
      invariant every j in 0..min(k, count - first) {
        of_coordinates(coordinates[0][j], coordinates[1][j], coordinates[2][j])
          == of_rgb(colors[first + j])
      }

      proof unfold of_rgb(colors[first + k])
      (coordinates[0][k], coordinates[1][k], coordinates[2][k]) =
        oklab(linear[0][first + k], linear[1][first + k], linear[2][first + k])
    }

    is_inside = masks.bitmask_x16(k => {
      is_level(coordinates[0][k]) & is_level(coordinates[1][k]) & is_level(coordinates[2][k])
    })

    // After this test the clamps change nothing. Only that form of conversion is vectorized.
    if is_inside != 0xffff { panic("sRGB lies inside this range") }
    for k in 0..16 {
      converted[first + k] =
        of_coordinates(coordinates[0][k], coordinates[1][k], coordinates[2][k]).bits
    }
  }

  converted
}

// An item of either main array. A tile has its own color and the number of its lot in the stock. A
// position has the color that the picture wants there, and its number in the wall's layout.
// It's one word, so that vector code can move it as one lane.
pub type Swatch = distinct u64

pub fn Color.with_id(self, id: u32) -> Swatch {
  claim result.color() == self and result.id() == id

  Swatch((u64(@bits) << 32) | u64(id))
}

pub fn Swatch.color(self) -> Color { Color { bits: u32(u64(self) >> 32) } }
pub fn Swatch.id(self) -> u32 { u32.wrap(u64(self)) }

pub spec fn ids_of(swatches: [Swatch]) -> [Int] { swatches.map(swatch => Int(swatch.id())) }
