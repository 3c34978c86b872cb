// Decompresses DEFLATE data a symbol at a time. `inflate` has to agree with it.
import ./huffman { Damaged }

type BitCount = Int where 0 <= it <= 16

// Reads bits, the lowest of each byte first. `at` counts bits.
type Bits { bytes: [u8], at: Int = 0 }

// Past the end there are zeros, which `skip` refuses to pass over.
fn Bits.peek(self, count: BitCount) -> Int {
  start = @at >> 3
  var word: u32 = 0
  if start + 4 <= @bytes.size {
    word = @bytes.load_le32(start)
  } else {
    for i, byte in @bytes[start..] { word |= u32(byte) << (8 * i) }
  }

  Int(word >> (@at & 7)) & ((1 << count) - 1)
}

fn Bits.skip(edit self, count: BitCount) {
  if @at + count > @bytes.size * 8 { fail Damaged {} }
  @at += count
}

fn Bits.next(edit self, count: BitCount) -> Int {
  value = @peek(count)
  @skip(count)
  value
}

// A Huffman code, as a table from the next `longest` bits to a symbol times 16 plus its length. An
// entry is 0 if no code starts that way.
type Code { longest: BitCount, entries: List<u16> }

fn Code.new(lengths: [u8]) -> Code {
  longest = Int(lengths.max() else 0)
  var entries = List.filled(1 << longest, u16(0)), next = 0
  for length in 1..=longest {
    next *= 2
    for symbol, own_length in lengths {
      if own_length != length { continue }
      if next >= 1 << length { fail Damaged {} }
      first = Int(u32(next).reverse_bits() >> (32 - length))
      for at in first..entries.size by 1 << length { entries[at] = u16(symbol * 16 + length) }
      next += 1
    }
  }

  Code { longest, entries }
}

fn Code.next_symbol(self, edit bits: Bits) -> Int {
  entry = Int(@entries[bits.peek(@longest)])
  if entry == 0 { fail Damaged {} }
  bits.skip(entry & 15)
  entry >> 4
}

type Codes { literals: Code, distances: Code }

fn fixed_length(symbol: Int) -> u8 {
  match symbol {
    144..=255 => 9
    256..=279 => 7
    else => 8
  }
}

const length_order = [16, 17, 18, 0, 8, 7, 9, 6, 10, 5, 11, 4, 12, 3, 13, 2, 14, 1, 15]

fn read_codes(edit bits: Bits) -> Codes {
  literal_count = bits.next(5) + 257
  total = literal_count + bits.next(5) + 1
  var length_lengths = [u8(0); 19]
  for symbol in length_order[..bits.next(4) + 4] { length_lengths[symbol] = u8(bits.next(3)) }

  length_code = Code(length_lengths)
  var lengths = List<u8>()
  while lengths.size < total {
    match length_code.next_symbol(edit bits) {
      16 => {
        previous = lengths.last() else fail Damaged {}
        lengths.grow_by(3 + bits.next(2), previous)
      }
      17 => lengths.grow_by(3 + bits.next(3), 0)
      18 => lengths.grow_by(11 + bits.next(7), 0)
      length => lengths.push(u8(length))
    }
  }

  if lengths.size > total { fail Damaged {} }
  Codes { literals: Code(lengths[..literal_count]), distances: Code(lengths[literal_count..]) }
}

fn read_length(edit bits: Bits, symbol: Int) -> Int {
  if symbol > 285 { fail Damaged {} }
  if symbol == 285 { return 258 }
  if symbol < 265 { return symbol - 254 }
  extra = (symbol - 261) / 4
  3 + ((4 + (symbol - 261) % 4) << extra) + bits.next(extra)
}

fn read_distance(edit bits: Bits, symbol: Int) -> Int {
  if symbol > 29 { fail Damaged {} }
  if symbol < 4 { return symbol + 1 }
  extra = symbol / 2 - 1
  1 + ((2 + symbol % 2) << extra) + bits.next(extra)
}

fn read_coded_block(edit bits: Bits, codes: Codes, edit out: List<u8>, limit: Int) {
  while out.size <= limit {
    symbol = codes.literals.next_symbol(edit bits)
    if symbol == 256 { return }
    if symbol < 256 {
      out.push(u8(symbol))
      continue
    }

    length = read_length(edit bits, symbol)
    distance_symbol = codes.distances.next_symbol(edit bits)
    distance = read_distance(edit bits, distance_symbol)
    if distance > out.size { fail Damaged {} }
    for _ in 0..length { out.push(out[out.size - distance]) }
  }

  fail Damaged {}
}

fn read_stored_block(edit bits: Bits, edit out: List<u8>) {
  bits.at = bits.at.round_up(8)
  size = bits.next(16)
  if bits.next(16) != 0xffff - size { fail Damaged {} }
  out.extend(bits.bytes.slice(bits.at / 8, bits.at / 8 + size) else fail Damaged {})
  bits.at += size * 8
}

// Fails unless the data holds exactly `size` bytes. Memory grows only as they turn up, so a false
// size costs nothing. It also returns the input that follows the data.
pub fn inflate(input: [u8], size: Size) -> (List<u8>, [u8]) {
  fixed = Codes { literals: Code(List.filled_by(288, fixed_length)), distances: Code([5; 32]) }
  var bits = Bits { bytes: input }, out = List<u8>(), is_last = false
  while not is_last {
    is_last = bits.next(1) == 1
    match bits.next(2) {
      0 => read_stored_block(edit bits, edit out)
      1 => read_coded_block(edit bits, fixed, edit out, size)
      2 => {
        codes = read_codes(edit bits)
        read_coded_block(edit bits, codes, edit out, size)
      }
      else => fail Damaged {}
    }
  }

  if out.size != size { fail Damaged {} }
  (out, input[bits.at.ceil_div(8)..])
}
