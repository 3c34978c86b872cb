// Reads a PNG file of any color type and depth. Its colors are taken to be sRGB.
import crc
import ./color { Rgb }
import ./picture { Picture, Shape }
import ./png
import ./problem { refuse }
import ./zlib

table Kind   | code: u8 | samples: Int | least_depth: Int | most_depth: Int {
  gray       | 0        | 1            | 1                | 16
  rgb        | 2        | 3            | 8                | 16
  indexed    | 3        | 1            | 1                | 8
  gray_alpha | 4        | 2            | 8                | 16
  rgb_alpha  | 6        | 4            | 8                | 16
}

// `depth` is the bits in a sample.
type Header { shape: Shape, kind: Kind, depth: Int, is_interlaced: Bool }

// The bodies of the chunks that matter here. Those of the IDAT chunks are joined in `stream`.
type Chunks {
  header: [u8] = [],
  palette: [u8] = [],
  transparency: [u8] = [],
  stream: List<u8> = [],
}

fn damaged() -> never { refuse("the PNG file is damaged or cut short") }

fn read_chunks(file: [u8]) -> Chunks {
  var chunks = Chunks {}, at = png.signature.size
  loop {
    size = Int(file.be32(at) else damaged())
    chunk = file.slice(at + 4, at + 8 + size) else damaged()
    if file.be32(at + 8 + size) != crc.crc32(0, chunk) { damaged() }
    body = chunk[4..]
    match chunk[..4].utf8() else damaged() {
      "IHDR" => chunks.header = body
      "PLTE" => chunks.palette = body
      "tRNS" => chunks.transparency = body
      "IDAT" => chunks.stream.extend(body)
      "IEND" => return chunks
      // A capital first letter marks a chunk that a reader mustn't skip.
      else => if chunk[0] is not 'a'..='z' { refuse("the PNG file uses an unknown extension") }
    }

    at += 12 + size
  }
}

fn read_header(body: [u8]) -> Header {
  if body.size != 13 { damaged() }
  [bits, code, 0, 0, interlace] = body[8..] else damaged()
  kind = Kind.all.first_where(each => each.code == code) else damaged()
  depth = Int(bits)
  is_allowed = kind.least_depth <= depth <= kind.most_depth and depth.is_power_of_two()
  if not is_allowed or interlace > 1 { damaged() }
  shape = picture.declared_shape(body.load_be32(0), body.load_be32(4))
  Header { shape, kind, depth, is_interlaced: interlace == 1 }
}

// A grid of pixels that's stored together, as its left, top, step across and step down.
type Pass = (Int, Int, Int, Int)

const single_pass: List<Pass> = [(0, 0, 1, 1)]

const interlaced_passes: List<Pass> = [
  (0, 0, 8, 8),
  (4, 0, 8, 8),
  (0, 4, 4, 8),
  (2, 0, 4, 4),
  (0, 2, 2, 4),
  (1, 0, 2, 2),
  (0, 1, 1, 2),
]

// Returns how many columns and rows a pass has. With no columns, it has no rows either.
fn Header.extent(self, pass: Pass) -> (Int, Int) {
  (left, top, across, down) = pass
  if left >= @shape.width or top >= @shape.height { return (0, 0) }
  ((@shape.width - left).ceil_div(across), (@shape.height - top).ceil_div(down))
}

fn Header.bytes_for(self, pixels: Int) -> Int { (pixels * @kind.samples * @depth).ceil_div(8) }

fn paeth(left: u8, above: u8, corner: u8) -> u8 {
  estimate = Int(left) + above - corner
  (from_left, from_above, from_corner) =
    ((estimate - left).abs(), (estimate - above).abs(), (estimate - corner).abs())
  if from_left <= min(from_above, from_corner) { return left }
  if from_above <= from_corner { above } else { corner }
}

// `step` is the bytes in a pixel.
fn unfilter(filter: u8, edit line: [u8], previous: [u8], step: Int) {
  require previous.size == line.size

  if filter == 0 { return }
  for i, above in previous {
    (left, corner) = if i >= step { (line[i - step], previous[i - step]) } else { (u8(0), u8(0)) }
    line[i] = line[i] +% match filter {
      1 => left
      2 => above
      3 => u8((Int(left) + above) / 2)
      4 => paeth(left, above, corner)
      else => damaged()
    }
  }
}

inline fn sample_at(line: [u8], index: Int, depth: Int) -> Int {
  if depth == 8 { return line[index] }
  if depth == 16 { return line.load_be16(index * 2) }
  bit = index * depth
  (Int(line[bit / 8]) >> (8 - depth - bit % 8)) & ((1 << depth) - 1)
}

// Returns none if the pixel isn't opaque.
inline fn pixel_at(header: Header, chunks: Chunks, line: [u8], column: Int) -> Rgb? {
  (kind, depth) = (header.kind, header.depth)
  first = column * kind.samples
  if kind is :indexed {
    index = sample_at(line, first, depth)
    entry = chunks.palette.slice(index * 3, index * 3 + 3) else damaged()
    if chunks.transparency.get(index) is some(alpha) and alpha != 255 { return none }
    return color.rgb(entry[0], entry[1], entry[2])
  }

  brightest = (1 << depth) - 1
  has_alpha = kind is :gray_alpha | :rgb_alpha
  if has_alpha and sample_at(line, first + kind.samples - 1, depth) != brightest { return none }

  // Without an alpha channel, a file may name one color as transparent.
  var is_key = not has_alpha and chunks.transparency.size == 2 * kind.samples, channels = [u8(0); 3]
  for k in 0..3 {
    source = if kind.samples >= 3 { k } else { 0 }
    sample = sample_at(line, first + source, depth)
    is_key = is_key and chunks.transparency.load_be16(2 * source) == sample
    channels[k] = picture.to_eight_bits(sample, brightest)
  }

  if is_key { none } else { color.rgb(channels[0], channels[1], channels[2]) }
}

pub fn decode(file: [u8]) -> Picture {
  require file.starts_with(png.signature)

  chunks = read_chunks(file)
  header = read_header(chunks.header)
  passes = if header.is_interlaced { interlaced_passes[..] } else { single_pass[..] }
  size = passes.sum(pass => {
    (columns, rows) = header.extent(pass)
    rows * (1 + header.bytes_for(columns))
  })

  var lines = zlib.decompress(chunks.stream, size) catch _ { damaged() }
  var pixels = List<Rgb>.filled(header.shape.area(), 0), at = 0
  for pass in passes {
    (left, top, across, down) = pass
    (columns, rows) = header.extent(pass)
    var previous = List.filled(header.bytes_for(columns), u8(0))
    for row in 0..rows {
      filter = lines[at]
      edit line = lines[at + 1..at + 1 + previous.size]
      unfilter(filter, edit line, previous, header.bytes_for(1))
      for column in 0..columns {
        (x, y) = (left + column * across, top + row * down)
        pixels[y * header.shape.width + x] = pixel_at(header, chunks, line, column)
          else refuse("row {y + 1}, column {x + 1} isn't opaque, and every position needs a color")
      }

      previous.copy_from(line)
      at += 1 + previous.size
    }
  }

  Picture { shape: header.shape, pixels }
}
