// Converting to Oklab a color at a time. The fast code has to give exactly these colors.
import ./color { Color, Level, Rgb }

fn linear_light(channel: u8) -> F32 {
  value = F64(channel) / 255.0
  F32(if value <= 0.04045 { value / 12.92 } else { ((value + 0.055) / 1.055).pow(2.4) })
}

fn level(coordinate: F32, zero: F32) -> Level {
  i32((coordinate * 1000.0 + zero + 0.5).to_int(0, 1023) else panic("sRGB lies inside this range"))
}

// The coefficients are from Björn Ottosson's definition of Oklab.
pub fn of_rgb(value: Rgb) -> Color {
  [r, g, b] = color.channels(value)
  (red, green, blue) = (linear_light(r), linear_light(g), linear_light(b))
  long = (0.4122214708 * red + 0.5363325363 * green + 0.0514459929 * blue).cbrt()
  medium = (0.2119034982 * red + 0.6806995451 * green + 0.1073969566 * blue).cbrt()
  short = (0.0883024619 * red + 0.2817188376 * green + 0.6299787005 * blue).cbrt()
  Color(
    level(0.2104542553 * long + 0.7936177850 * medium - 0.0040720468 * short, 0.0),
    level(1.9779984951 * long - 2.4285922050 * medium + 0.4505937099 * short, 512.0),
    level(0.0259040371 * long + 0.7827717662 * medium - 0.8086757660 * short, 512.0),
  )
}
