// Writes PNG files.
import crc
import ./picture { Shape }
import ./zlib

pub const signature: [u8; 8] = [0x89, 'P', 'N', 'G', '\r', '\n', 0x1a, '\n']

const chunk_size = 1 << 16

fn write_chunk<E>(kind: Str, body: [u8], add: fn([u8]) fails E) {
  add(u32(body.size).be_bytes())
  add(kind)
  add(body)
  add(crc.crc32(crc.crc32(0, kind), body).be_bytes())
}

pub table Format | color_type: u8 | pixel_size: Size {
  rgb            | 2              | 3
  rgb_alpha      | 6              | 4
}

// Passes `add` a file in pieces. `paint` fills in a row, with a byte for each channel of each
// pixel.
pub fn write<E>(
  shape: Shape,
  format: Format,
  paint: fn(Size, edit [u8]) fails E,
  add: fn([u8]) fails E,
) {
  add(signature)
  eight_bits: [u8; 5] = [8, format.color_type, 0, 0, 0]
  header = concat([u32(shape.width).be_bytes(), u32(shape.height).be_bytes(), eight_bits])
  write_chunk("IHDR", header, add)

  // A line's first byte stays 0, which says that it isn't filtered.
  var line = List.filled(1 + shape.width * format.pixel_size, u8(0)), pending = List<u8>()
  var stream = zlib.Writer.start(edit pending)
  for row in 0..shape.height {
    paint(row, edit line[1..])
    for piece in line.chunks(chunk_size) {
      stream.add(edit pending, piece)
      if pending.size < chunk_size { continue }
      write_chunk("IDAT", pending, add)
      pending.clear()
    }
  }

  stream.finish(edit pending)
  write_chunk("IDAT", pending, add)
  write_chunk("IEND", [], add)
}
