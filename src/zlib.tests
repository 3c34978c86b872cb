import codec

fn decompress(stream: [u8], size: Size) -> List<u8> {
  var reader = Reader(stream, size, 1000), all = List<u8>()
  while reader.next() is some(bytes) { all.extend(bytes) }
  all
}

test "Adler-32 has its known values" {
  expect adler32(1, "Wikipedia") == 0x11e60398
  expect adler32(adler32(1, "Wiki"), "pedia") == 0x11e60398
  expect adler32(1, List.filled(200_000, u8(255))) == 0x14d06057
}

fn from_hex(hex: Str) -> List<u8> { codec.from_hex(hex) else panic("it's hex") }

// These two streams were made by the zlib library.
fn fixed_sample() -> List<u8> { from_hex("789c2bc9cc49d55128819300303c05a3") }

fn dynamic_sample() -> List<u8> {
  hex = "78daed8c090d03410c03a94c196cfe2c7f62750fc101a8154579c63e18c9c51a2fa2c94b276b049e"
    + "e4308e13463b57443007732ab8a2e55580e6a40e4b173eec52893bab344515666cd3722ce198486e"
    + "b0c55c463d9e7a561df5ea1f245406d9b63f7fbdd6174c0d44fa"

  from_hex(hex)
}

fn dynamic_text() -> Text {
  List.filled_by(60, i => "{i * i % 97}").join(" ") + "!".repeat(300)
}

test "it reads blocks with fixed codes and with their own" {
  expect decompress(fixed_sample(), 16) == "tile, tile, tile".bytes
  expect decompress(dynamic_sample(), dynamic_text().size) == dynamic_text().bytes
}

test "what's written reads back" {
  bytes = List.filled_by(each(0, 1, 65_535, 140_000), i => u8(i % 251))
  var stream = List<u8>()
  var writer = Writer.start(edit stream)
  writer.add(edit stream, bytes[..bytes.size / 3])
  writer.add(edit stream, bytes[bytes.size / 3..])
  writer.finish(edit stream)
  expect decompress(stream, bytes.size) == bytes
}

test "a stream of another size, or one that's cut short, is refused" {
  expect decompress(fixed_sample(), each(0, 15, 17)) fails Damaged {}
  stream = dynamic_sample()
  for size in 0..stream.size {
    expect decompress(stream[..size], dynamic_text().size) fails Damaged {}
  }
}

test "a flipped bit never gives other bytes" {
  var stream = dynamic_sample()
  expected = dynamic_text()
  for bit in 0..stream.size * 8 {
    stream[bit / 8] ^= u8(1) << (bit % 8)
    if (decompress(stream, expected.size) catch _ { none }) is some(bytes) {
      expect bytes == expected.bytes
    }

    stream[bit / 8] ^= u8(1) << (bit % 8)
  }
}

test "Adler-32 is the plain sum" (piece: [u8], times: u8, start: [u8]) {
  bytes = piece.repeat(times)
  var low = 1, high = 0
  for byte in start + bytes {
    low = (low + byte) % 65_521
    high = (high + low) % 65_521
  }

  expect adler32(adler32(1, start), bytes) == high * 0x10000 + low
}
