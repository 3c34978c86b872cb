import ./problem { Problem }
import ./samples

// Builds a file from the header's depth, color type and interlacing, some chunks and the raw lines.
fn file_of(
  width: u32,
  height: u32,
  format: [u8; 3],
  extra: [(Str, List<u8>)],
  lines: [u8],
) -> List<u8> {
  var stream = List<u8>(), file = copy png.signature[..]
  var writer = zlib.Writer.start(edit stream)
  writer.add(edit stream, lines)
  writer.finish(edit stream)
  header = concat([width.be_bytes(), height.be_bytes(), [format[0], format[1], 0, 0, format[2]]])
  add_chunk(edit file, "IHDR", header)
  for (kind, body) in extra { add_chunk(edit file, kind, body) }
  add_chunk(edit file, "IDAT", stream[..3])
  add_chunk(edit file, "IDAT", stream[3..])
  add_chunk(edit file, "IEND", [])
  file
}

fn add_chunk(edit file: List<u8>, kind: Str, body: [u8]) {
  chunk = concat([kind, body])
  file.put_be32(u32(body.size))
  file.extend(chunk)
  file.put_be32(crc.crc32(0, chunk))
}

fn describe(file: [u8]) -> Text {
  decoded = decode(file) catch Problem(e) { return e.message }
  decoded.pixels.map(pixel => pixel.hex(6)).join(" ")
}

test "what the writer writes reads back" {
  original = samples.noise(1, each(1, 7, 22_000), each(1, 3))
  var file = List<u8>()
  png.write(
    original.shape,
    :rgb,
    (row, edit line) => {
      pixels = original.pixels.chunk(row, original.shape.width)
      line.copy_from(pixels.flat_map(pixel => copy color.channels(pixel)[..]))
    },
    piece => file.extend(piece),
  )

  expect decode(file) == original
}

test "each color type is read" {
  palette: List<u8> = [1, 2, 3, 4, 5, 6]
  expect describe(file_of(3, 1, [2, 0, 0], [], [0, 0b11_01_00_00])) == "ffffff 555555 000000"
  expect describe(file_of(2, 1, [1, 3, 0], [("PLTE", palette)], [0, 0x80])) == "040506 010203"
  expect describe(file_of(1, 1, [16, 4, 0], [], [0, 0x12, 0x12, 255, 255])) == "121212"
  expect describe(file_of(1, 1, [8, 6, 0], [("tEXt", [])], [0, 1, 2, 3, 255])) == "010203"
}

test "each filter is undone" {
  lines: List<u8> = [1, 0x10, 0x10, 2, 1, 0xff, 3, 0x08, 0x01, 4, 0x30, 0x01]
  expect decode(file_of(2, 4, [8, 0, 0], [], lines)).pixels.map(pixel => pixel & 0xff)
    == [0x10, 0x20, 0x11, 0x1f, 0x10, 0x18, 0x40, 0x41]
}

test "interlaced passes land in their places" {
  lines: List<u8> = [0, 1, 0, 3, 0, 7, 9, 0, 2, 0, 8, 0, 4, 5, 6]
  expect decode(file_of(3, 3, [8, 0, 1], [], lines)).pixels.map(pixel => pixel & 0xff)
    == [1, 2, 3, 4, 5, 6, 7, 8, 9]
}

test "a pixel that isn't opaque is refused" {
  message = "row 1, column 2 isn't opaque, and every position needs a color"
  expect describe(file_of(2, 1, [8, 4, 0], [], [0, 9, 255, 9, 254])) == message
  expect describe(file_of(2, 1, [8, 2, 0], [("tRNS", [0, 1, 0, 2, 0, 3])], [0, 1, 2, 4, 1, 2, 3]))
    == message
  expect describe(file_of(2, 1, [8, 6, 0], [], [0, 1, 2, 3, 255, 1, 2, 3, 254])) == message
  palette: List<u8> = [1, 2, 3, 4, 5, 6]
  expect describe(file_of(2, 1, [8, 3, 0], [("PLTE", palette), ("tRNS", [0])], [0, 1, 0]))
    == message
}

test "a pixel that isn't opaque may get a stand-in" {
  file = file_of(3, 1, [8, 6, 0], [], [0, 1, 2, 3, 0, 1, 2, 3, 255, 1, 2, 3, 254])
  expect decode(file, stand_in: 0x808080).pixels == [0x808080, 0x010203, 0x808080]
}

test "a damaged file is refused" {
  message = "the PNG file is damaged or cut short"
  expect describe(file_of(1, 1, [3, 0, 0], [], [0, 0])) == message  // no such depth
  expect describe(file_of(1, 1, [8, 0, 0], [], [5, 0])) == message  // no such filter
  expect describe(file_of(1, 1, [8, 3, 0], [], [0, 0])) == message  // no palette
  expect describe(file_of(40_000, 40_000, [16, 6, 0], [], [0, 0])) == message
  expect describe(file_of(1, 1, [8, 0, 0], [("ABCD", [])], [0, 0]))
    == "the PNG file uses an unknown extension"

  whole = file_of(1, 1, [8, 0, 0], [], [0, 7])
  for at in png.signature.size..whole.size {
    var changed = copy whole
    changed[at] ^= 1
    expect describe(whole[..at]) == message and describe(changed) == message
  }
}

test "damage is reported, and not a transparent pixel before it" {
  expect describe(file_of(1, 2, [8, 4, 0], [], [0, 9, 0, 0, 9]))
    == "the PNG file is damaged or cut short"
}

test "lines may arrive in pieces of any size" {
  header = Header {
    shape: Shape { width: 3, height: 2 },
    kind: :rgb,
    depth: 8,
    is_interlaced: false,
  }

  lines: List<u8> = [1, 1, 2, 3, 1, 1, 1, 1, 1, 1, 2, 0, 0, 0, 1, 1, 1, 2, 2, 2]
  var canvas = Canvas {}
  for piece in lines.chunks(each(1, 3, 10, 11)) { canvas.add(header, Chunks {}, piece) }
  expect canvas.pixels == [0x010203, 0x020304, 0x030405, 0x010203, 0x030405, 0x050607]
}

test "any header and lines give a picture or a refusal" (lines: [u8], extra: List<u8>) {
  format = [each(u8(1), 8, 16), each(u8(0), 2, 3, 4, 6), each(u8(0), 1)]
  expect not describe(
    file_of(each(u32(1), 2), 1, format, [("PLTE", extra), ("tRNS", extra)], lines)
  ).is_empty()
}
