// Reads binary PPM (P6), the plainest format that image editors export.
import ./color
import ./picture { Picture }
import ./problem { refuse }

pub const signature = "P6"

const line_ends = ascii_set("\r\n")

// Reads the header's next number, after any spaces and comments.
fn next_number(file: [u8], edit at: Size) -> Int {
  while file.get(at) is some(byte) and (byte.is_space() or byte == '#') {
    at += if byte == '#' { file[at..].find_in(line_ends) else file.size - at } else { 1 }
  }

  start = at
  while file.get(at) is some(byte) and byte.is_digit() { at += 1 }
  number = file[start..at].to_int() else refuse("its PPM header is damaged")
  number
}

pub fn decode(file: [u8]) -> Picture {
  require file.starts_with(signature)

  var at: Size = signature.size
  width = next_number(file, edit at)
  height = next_number(file, edit at)
  brightest = next_number(file, edit at)
  if not (1 <= brightest <= 65_535 and file.get(at) is some(byte) and byte.is_space()) {
    refuse("its PPM header is damaged")
  }

  shape = picture.declared_shape(width, height)
  samples = file[at + 1..]
  sample_size = if brightest > 255 { 2 } else { 1 }
  expected = shape.area() * 3 * sample_size
  if samples.size != expected {
    refuse("it has {samples.size} bytes of pixels, and its header calls for {expected}")
  }

  var pixels = List<color.Rgb>.filled(shape.area(), 0)
  for i in 0..pixels.size {
    var channels = [u8(0); 3]
    for k in 0..3 {
      start = (i * 3 + k) * sample_size
      sample = if sample_size == 2 { Int(samples.load_be16(start)) } else { Int(samples[start]) }
      if sample > brightest { refuse("a pixel is brighter than its header allows") }
      channels[k] = picture.to_eight_bits(sample, brightest)
    }

    pixels[i] = color.rgb(channels[0], channels[1], channels[2])
  }

  Picture { shape, pixels }
}
