import random
import ./plain_inflate

// Makes DEFLATE data out of random symbols. `size` counts the bytes that they stand for.
type Encoder { bytes: List<u8> = [], at: Size = 0, size: Size = 0 }

fn Encoder.put(edit self, value: Int, count: Int) {
  for bit in 0..count {
    if @at % 8 == 0 { @bytes.push(0) }
    @bytes[@at / 8] |= u8((value >> bit) & 1) << (@at % 8)
    @at += 1
  }
}

// Returns each symbol's bits and how many they are.
fn code_of(lengths: [Int]) -> List<(Int, Int)> {
  var code = List.filled(lengths.size, (0, 0)), next = 0
  for length in 1..=15 {
    next *= 2
    for symbol in 0..lengths.size {
      if lengths[symbol] != length { continue }
      code[symbol] = (Int(u32(next).reverse_bits() >> (32 - length)), length)
      next += 1
    }
  }

  code
}

// The lengths of a complete code.
fn random_lengths(edit rng: random.Rng, count: Size) -> List<Int> {
  var lengths: List<Int> = [1, 1]
  while lengths.size < count {
    at = rng.below(lengths.size)
    if lengths[at] == 15 { continue }
    lengths[at] += 1
    lengths.push(lengths[at])
  }

  rng.shuffle(edit lengths)
  lengths
}

fn Encoder.add_symbols(
  edit self,
  edit rng: random.Rng,
  literal_lengths: [Int],
  distance_lengths: [Int],
) {
  (literals, distances) = (code_of(literal_lengths), code_of(distance_lengths))
  for _ in 0..rng.below(300) {
    far = rng.below(30)
    far_bits = max(far / 2 - 1, 0)
    farthest = if far < 4 { far + 1 } else { (3 + far % 2) << far_bits }
    symbol = if farthest <= @size and rng.below(3) == 0 {
      257 + rng.below(29)
    } else {
      rng.below(256)
    }

    @put(literals[symbol].0, literals[symbol].1)
    @size += 1
    if symbol < 256 { continue }
    extra_bits = if 265 <= symbol < 285 { (symbol - 261) / 4 } else { 0 }
    extra = rng.below(1 << extra_bits)
    @put(extra, extra_bits)
    @put(distances[far].0, distances[far].1)
    @put(rng.below(1 << far_bits), far_bits)
    @size += match symbol {
      257..=264 => symbol - 255
      285 => 257
      else => 2 + ((4 + (symbol - 261) % 4) << extra_bits) + extra
    }
  }

  @put(literals[256].0, literals[256].1)
}

fn Encoder.add_stored(edit self, bytes: [u8]) {
  @put(0, 2)
  @put(0, @at.round_up(8) - @at)
  @put(bytes.size, 16)
  @put(0xffff - bytes.size, 16)
  for byte in bytes { @put(byte, 8) }
  @size += bytes.size
}

fn Encoder.add_block(edit self, edit rng: random.Rng) {
  match rng.below(6) {
    // What's stored here looks like blocks, so some guesses are wrong.
    0 => @add_stored(copy @bytes.last_items(rng.below(800)))
    1 => {
      @put(1, 2)
      fixed = [8].repeat(144) + [9].repeat(112) + [7].repeat(24) + [8].repeat(8)
      @add_symbols(edit rng, fixed, [5; 32])
    }
    else => {
      (literals, distances) = (random_lengths(edit rng, 286), random_lengths(edit rng, 30))
      for (value, count) in [(2, 2), (29, 5), (29, 5), (15, 4), (0, 9)] { @put(value, count) }
      for _ in 0..16 { @put(4, 3) }
      for length in literals + distances { @put(Int(u32(length).reverse_bits() >> 28), 4) }
      @add_symbols(edit rng, literals, distances)
    }
  }
}

fn random_data(seed: Int, blocks: Size) -> Encoder {
  var rng = random.new(seed), encoder = Encoder {}
  for block in 1..=blocks {
    encoder.put(Int(block == blocks), 1)
    encoder.add_block(edit rng)
  }

  encoder
}

// Each of these returns the bytes and how much input is left over, or none if the data is damaged.
fn plainly(input: [u8], size: Size) -> (List<u8>, Int)? {
  (bytes, rest) = plain_inflate.inflate(input, size) catch _ { return none }
  (bytes, rest.size)
}

fn in_pieces(input: [u8], size: Size, room: Size) -> (List<u8>, Int)? {
  var inflater = Inflater(input, size, room), all = List<u8>()
  while (inflater.next() catch _ { return none }) is some(bytes) { all.extend(bytes) }
  (all, inflater.rest().size)
}

test "pieces of any size give the bytes that the plain way does" {
  encoded = random_data(each(1, 2, 3), each(1, 60))
  input = encoded.bytes + [1, 2, 3]
  expected = plainly(input, encoded.size)
  expect expected is some((_, 3))
  for room in [1000, 20_000, 50_000, piece_size] {
    expect in_pieces(input, encoded.size, room) == expected
  }
}

test "a turn takes several pieces" {
  encoded = random_data(1, 60)
  var inflater = Inflater(encoded.bytes, encoded.size, 30_000)
  expect inflater.next() is some(bytes) and bytes.size > 31_000
}

test "changed data is read or refused as the plain way does" {
  var rng = random.new(4)
  encoded = random_data(4, each(2, 20))
  for _ in 0..40 {
    var input = copy encoded.bytes
    input[rng.below(input.size)] ^= u8(1) << rng.below(8)
    expect in_pieces(input, encoded.size, 20_000) == plainly(input, encoded.size)
  }
}

test "any input is read or refused as the plain way does" (input: [u8], size: u8, room: u8) {
  expect in_pieces(input, size, Int(room) + 1) == plainly(input, size)
}

test "a match can reach the first byte and no further" {
  // A stored block, and then a match of 3 bytes at a distance of 4.
  (stored, room) = (each(3, 4), each(1, 100))
  var encoder = Encoder {}
  encoder.put(0, 1)
  encoder.add_stored(List.filled(stored, 7))
  for (value, count) in [(1, 1), (1, 2), (0b1000000, 7), (0b11000, 5), (0, 7)] {
    encoder.put(value, count)
  }

  expected: (List<u8>, Int)? = if stored == 4 { (List.filled(7, u8(7)), 0) } else { none }
  expect in_pieces(encoder.bytes, stored + 3, room) == expected
}
