// Reads a PNG file of any color type and depth. Its colors are taken to be sRGB.
import crc
import parallel
import ./color { Rgb }
import ./picture { Picture, Shape }
import ./png
import ./png_filters { padding }
import ./problem { Problem, refuse }
import ./zlib

table Kind   | code: u8 | samples: Int | least_depth: Int | most_depth: Int {
  gray       | 0        | 1            | 1                | 16
  rgb        | 2        | 3            | 8                | 16
  indexed    | 3        | 1            | 1                | 8
  gray_alpha | 4        | 2            | 8                | 16
  rgb_alpha  | 6        | 4            | 8                | 16
}

// `depth` is the bits in a sample.
type Header { shape: Shape, kind: Kind, depth: Int, is_interlaced: Bool }

// The bodies of the chunks that matter here. Those of the IDAT chunks are joined in `stream`.
type Chunks {
  header: [u8] = [],
  palette: [u8] = [],
  transparency: [u8] = [],
  stream: List<u8> = [],
}

fn damaged() -> never { refuse("the PNG file is damaged or cut short") }

fn read_chunks(file: [u8]) -> Chunks {
  var chunks = Chunks {}, at = png.signature.size
  chunks.stream.reserve_exact(file.size)
  loop {
    size = Int(file.be32(at) else damaged())
    chunk = file.slice(at + 4, at + 8 + size) else damaged()
    if file.be32(at + 8 + size) != crc.crc32(0, chunk) { damaged() }
    body = chunk[4..]
    match chunk[..4].utf8() else damaged() {
      "IHDR" => chunks.header = body
      "PLTE" => chunks.palette = body
      "tRNS" => chunks.transparency = body
      "IDAT" => chunks.stream.extend(body)
      "IEND" => return chunks
      // A capital first letter marks a chunk that a reader mustn't skip.
      else => if chunk[0] is not 'a'..='z' { refuse("the PNG file uses an unknown extension") }
    }

    at += 12 + size
  }
}

fn read_header(body: [u8]) -> Header {
  if body.size != 13 { damaged() }
  [bits, code, 0, 0, interlace] = body[8..] else damaged()
  kind = Kind.all.first_where(each => each.code == code) else damaged()
  depth = Int(bits)
  is_allowed = kind.least_depth <= depth <= kind.most_depth and depth.is_power_of_two()
  if not is_allowed or interlace > 1 { damaged() }
  shape = picture.declared_shape(body.load_be32(0), body.load_be32(4))
  Header { shape, kind, depth, is_interlaced: interlace == 1 }
}

// A grid of pixels that's stored together, as its left, top, step across and step down.
type Pass = (Int, Int, Int, Int)

const single_pass: List<Pass> = [(0, 0, 1, 1)]

const interlaced_passes: List<Pass> = [
  (0, 0, 8, 8),
  (4, 0, 8, 8),
  (0, 4, 4, 8),
  (2, 0, 4, 4),
  (0, 2, 2, 4),
  (1, 0, 2, 2),
  (0, 1, 1, 2),
]

// Returns how many columns and rows a pass has. With no columns, it has no rows either.
fn Header.extent(self, pass: Pass) -> (Int, Int) {
  (left, top, across, down) = pass
  if left >= @shape.width or top >= @shape.height { return (0, 0) }
  ((@shape.width - left).ceil_div(across), (@shape.height - top).ceil_div(down))
}

fn Header.bytes_for(self, pixels: Int) -> Int { (pixels * @kind.samples * @depth).ceil_div(8) }

inline fn sample_at(line: [u8], index: Int, depth: Int) -> Int {
  if depth == 8 { return line[index] }
  if depth == 16 { return line.load_be16(index * 2) }
  bit = index * depth
  (Int(line[bit / 8]) >> (8 - depth - bit % 8)) & ((1 << depth) - 1)
}

// Returns none if the pixel isn't opaque.
inline fn pixel_at(header: Header, chunks: Chunks, line: [u8], column: Int) -> Rgb? {
  (kind, depth) = (header.kind, header.depth)
  first = column * kind.samples
  if kind is :indexed {
    index = sample_at(line, first, depth)
    entry = chunks.palette.slice(index * 3, index * 3 + 3) else damaged()
    if chunks.transparency.get(index) is some(alpha) and alpha != 255 { return none }
    return color.rgb(entry[0], entry[1], entry[2])
  }

  brightest = (1 << depth) - 1
  has_alpha = kind is :gray_alpha | :rgb_alpha
  if has_alpha and sample_at(line, first + kind.samples - 1, depth) != brightest { return none }

  // Without an alpha channel, a file may name one color as transparent.
  var is_key = not has_alpha and chunks.transparency.size == 2 * kind.samples, channels = [u8(0); 3]
  for k in 0..3 {
    source = if kind.samples >= 3 { k } else { 0 }
    sample = sample_at(line, first + source, depth)
    is_key = is_key and chunks.transparency.load_be16(2 * source) == sample
    channels[k] = picture.to_eight_bits(sample, brightest)
  }

  if is_key { none } else { color.rgb(channels[0], channels[1], channels[2]) }
}

// Converts a line of the commonest kinds, with eight bits for each of red, green and blue. Returns
// false if it's of another kind, or if a pixel may not be opaque.
simd fn convert_quickly(header: Header, chunks: Chunks, line: [u8], edit pixels: [Rgb]) -> Bool {
  if header.depth != 8 or not chunks.transparency.is_empty() { return false }
  var alpha: u32 = 255
  match header.kind {
    :rgb => {
      samples = line[..3 * pixels.size]
      for i in 0..pixels.size {
        pixels[i] = color.rgb(samples[3 * i], samples[3 * i + 1], samples[3 * i + 2])
      }
    }
    :rgb_alpha => {
      samples = line[..4 * pixels.size]
      for i in 0..pixels.size {
        pixel = samples.load_be32(4 * i)
        (pixels[i], alpha) = (pixel >> 8, alpha & pixel)
      }
    }
    :gray | :indexed | :gray_alpha => return false
  }

  alpha == 255
}

// Turns the decompressed bytes into pixels as they arrive. The lists grow only as bytes turn up, so
// a false size costs nothing.
type Canvas {
  stand_in: Rgb? = none,  // for a pixel that isn't opaque
  pixels: List<Rgb> = [],
  pass: Size = 0,
  row: Size = 0,           // within the pass
  pending: List<u8> = [],  // the part of a line that has arrived, starting with its filter
  line: List<u8> = [],
  previous: List<u8> = [],
  problem: Problem? = none,  // the first, which is reported only if the stream is intact
}

fn Header.passes(self) -> [Pass] {
  if @is_interlaced { interlaced_passes[..] } else { single_pass[..] }
}

fn Canvas.add(edit self, header: Header, chunks: Chunks, bytes: [u8]) {
  var left = bytes
  while not left.is_empty() and @problem is none {
    pass = header.passes()[@pass]
    (columns, rows) = header.extent(pass)
    if @row == rows {
      (@pass, @row) = (@pass + 1, 0)
      @previous.clear()
      continue
    }

    size = 1 + header.bytes_for(columns)
    piece = left.first_items(size - @pending.size)
    @pending.extend(piece)
    left = left[piece.size..]
    if @pending.size < size { return }
    @add_line(header, chunks, pass, columns) catch e { @problem = e }
  }
}

fn Canvas.add_line(edit self, header: Header, chunks: Chunks, pass: Pass, columns: Size) {
  @pending.grow_by(padding, 0)
  size = @pending.size - 1
  @previous.grow_to(size, 0)
  @line.grow_to(size, 0)
  @line.truncate(size)
  if not png_filters.unfilter(
    @pending[0],
    @pending[1..],
    @previous,
    edit @line,
    header.bytes_for(1),
  ) {
    damaged()
  }

  (left, top, across, down) = pass
  (y, width) = (top + @row * down, header.shape.width)
  @pixels.grow_to((y + 1) * width, 0)
  edit pixels = @pixels.chunk(y, width)
  if across > 1 or not convert_quickly(header, chunks, @line, edit pixels) {
    for column in 0..columns {
      x = left + column * across
      pixels[x] = (pixel_at(header, chunks, @line, column) else @stand_in)
        else refuse("row {y + 1}, column {x + 1} isn't opaque, and every position needs a color")
    }
  }

  swap(edit @line, edit @previous)
  @pending.clear()
  @row += 1
}

// Fails if the stream is damaged. One core paints while the others decompress what comes next.
fn paint(header: Header, chunks: Chunks, size: Size, stand_in: Rgb?) -> Canvas {
  var canvas = Canvas { stand_in }, reader = zlib.Reader(chunks.stream, size)

  // An interlaced file's first pass reaches all over the picture, so it waits until its size is
  // known to be true.
  var waiting = List<u8>(), next = reader.next()
  while next.take() is some(bytes) {
    (next, _) = parallel.both_complete(
      () => reader.next(),
      () => if header.is_interlaced {
        waiting.extend(bytes)
      } else {
        canvas.add(header, chunks, bytes)
      },
    )
  }

  canvas.add(header, chunks, waiting)
  canvas
}

// A pixel that isn't opaque gets the color `stand_in`. With none, the file is refused.
pub fn decode(file: [u8], stand_in: Rgb? = none) -> Picture {
  require file.starts_with(png.signature)

  chunks = read_chunks(file)
  header = read_header(chunks.header)
  size = header.passes().sum(pass => {
    (columns, rows) = header.extent(pass)
    rows * (1 + header.bytes_for(columns))
  })

  canvas = paint(header, chunks, size, stand_in) catch _ { damaged() }
  if canvas.problem is some(problem) { fail problem }
  Picture { shape: header.shape, pixels: canvas.pixels }
}
