// The bits and the Huffman codes of DEFLATE data (RFC 1951).

pub data Damaged {}

// Returns at least 57 bits from the bit `at` on, the lowest of each byte first. Past the end there
// are zeros, so a reader has to check where it stopped.
pub inline fn peek(input: [u8], at: Size) -> u64 {
  start = at >> 3
  if start + 8 <= input.size { return input.load_le64(start) >> (at & 7) }
  if start > input.size { fail Damaged {} }
  input[start..].load_le64_padded() >> (at & 7)
}

pub inline fn low_bits(word: u64, count: Int) -> Int { Int(word & ((u64(1) << count) - 1)) }

pub fn next_bits(input: [u8], edit at: Size, count: Int) -> Int {
  require 0 <= count <= 16

  value = low_bits(peek(input, at), count)
  at += count
  value
}

// What a code stands for. It has a kind, a value, how many extra bits add to the value, and the
// code's own length. It's 0 if there's no such code.
pub type Entry = distinct u32

const literal_kind: u32 = 1 << 12
const number_kind: u32 = 1 << 13
const end_kind: u32 = 1 << 14

pub inline fn Entry.length(self) -> Int { u32(self) & 15 }
pub inline fn Entry.extra_bits(self) -> Int { (u32(self) >> 8) & 15 }
pub inline fn Entry.value(self) -> u16 { u16(u32(self) >> 16) }
pub inline fn Entry.is_literal(self) -> Bool { u32(self) & literal_kind != 0 }
pub inline fn Entry.is_number(self) -> Bool { u32(self) & number_kind != 0 }
pub inline fn Entry.is_end(self) -> Bool { u32(self) & end_kind != 0 }

fn number(least: Int, extra_bits: Int) -> u32 {
  u32((least << 16) | (extra_bits << 8)) | number_kind
}

const literal_meanings: List<u32> = List.filled_by(288, symbol => match symbol {
  0..=255 => u32(symbol << 16) | literal_kind
  256 => end_kind
  257..=264 => number(symbol - 254, 0)
  265..=284 => number(3 + ((4 + (symbol - 261) % 4) << ((symbol - 261) / 4)), (symbol - 261) / 4)
  285 => number(258, 0)
  else => 0
})

const distance_meanings: List<u32> = List.filled_by(32, symbol => match symbol {
  0..=3 => number(symbol + 1, 0)
  4..=29 => number(1 + ((2 + symbol % 2) << (symbol / 2 - 1)), symbol / 2 - 1)
  else => 0
})

const longest_code = 15

// Codes up to this long are looked up in a table.
const table_bits = 10

// `in_order` has the entries in the order of their codes, and `counts` how many have each length.
pub type Code {
  table: [Entry; 1 << table_bits] = [Entry(0); 1 << table_bits],
  in_order: [Entry; 288] = [Entry(0); 288],
  counts: [u16; longest_code + 1] = [0; longest_code + 1],
  is_complete: Bool = false,
}

fn Code.new(lengths: [u8], meanings: [u32]) -> Code {
  var code = Code {}, next = [0; longest_code + 1], unused = 1
  for length in lengths { code.counts[length] += 1 }
  for length in 1..=longest_code {
    unused = unused * 2 - code.counts[length]
    if unused < 0 { fail Damaged {} }
    if length > 1 { next[length] = next[length - 1] + code.counts[length - 1] }
  }

  for symbol, length in lengths {
    if length == 0 { continue }
    code.in_order[next[length]] = Entry(meanings[symbol] | u32(length))
    next[length] += 1
  }

  // The table for each length starts as two copies of the one before.
  var bits: u32 = 0, done = 0
  for length in 1..=table_bits {
    half = 1 << (length - 1)
    code.table.copy_items(0, half, half)
    bits *= 2
    for entry in code.in_order[done..next[length]] {
      code.table[bits.reverse_bits() >> (32 - length)] = entry
      bits += 1
    }

    done = next[length]
  }

  code.is_complete = unused == 0
  code
}

// Returns the entry for the code that these bits start with, or 0 if it's too long for the table.
pub inline fn Code.look_up(self, word: u64) -> Entry { @table[low_bits(word, table_bits)] }

pub inline fn Code.decode(self, word: u64) -> Entry {
  entry = @look_up(word)
  if entry != Entry(0) { entry } else { @search(word) }
}

fn Code.search(self, word: u64) -> Entry {
  var offset = 0, shorter = 0
  for length in 1..=longest_code {
    offset = offset * 2 + Int((word >> (length - 1)) & 1)
    count = Int(@counts[length])
    if offset < count { return @in_order[shorter + offset] }
    (offset, shorter) = (offset - count, shorter + count)
  }

  Entry(0)
}

pub data Codes { literals: Code, distances: Code }

fn fixed_length(symbol: Int) -> u8 {
  match symbol {
    144..=255 => 9
    256..=279 => 7
    else => 8
  }
}

pub const fixed_codes = Codes {
  literals: Code(List.filled_by(288, fixed_length), literal_meanings) catch _ {
    panic("it's complete")
  },
  distances: Code([5; 32], distance_meanings) catch _ { panic("it's complete") },
}

const length_order = [16, 17, 18, 0, 8, 7, 9, 6, 10, 5, 11, 4, 12, 3, 13, 2, 14, 1, 15]

// Reads the codes at the start of a block that has its own.
pub fn read_codes(input: [u8], edit at: Size) -> Codes {
  literal_count = next_bits(input, edit at, 5) + 257
  total = literal_count + next_bits(input, edit at, 5) + 1
  var length_lengths = [u8(0); 19]
  for symbol in length_order[..next_bits(input, edit at, 4) + 4] {
    length_lengths[symbol] = u8(next_bits(input, edit at, 3))
  }

  length_code = Code(length_lengths, literal_meanings)
  var lengths = List<u8>()
  while lengths.size < total {
    entry = length_code.look_up(peek(input, at))
    if not entry.is_literal() { fail Damaged {} }
    at += entry.length()
    match entry.value() {
      16 => {
        previous = lengths.last() else fail Damaged {}
        lengths.grow_by(3 + next_bits(input, edit at, 2), previous)
      }
      17 => lengths.grow_by(3 + next_bits(input, edit at, 3), 0)
      18 => lengths.grow_by(11 + next_bits(input, edit at, 7), 0)
      length => lengths.push(u8(length))
    }
  }

  if lengths.size > total { fail Damaged {} }
  Codes {
    literals: Code(lengths[..literal_count], literal_meanings),
    distances: Code(lengths[literal_count..], distance_meanings),
  }
}

// For four lengths of three bits, how many of the 128 seven-bit words their codes would take up.
const words_taken: List<u16> = List.filled_by(1 << 12, lengths => {
  u16([0, 3, 6, 9].sum(shift => (128 >> ((lengths >> shift) & 7)) & 127))
})

// Whether a block with its own codes seems to start at this bit. Encoders make complete codes, and
// other bits hardly ever spell one.
fn seems_to_start_block(input: [u8], at: Size) -> Bool {
  count = low_bits(peek(input, at + 13), 4) + 4
  lengths = low_bits(peek(input, at + 17), 3 * count)
  var taken = 0
  for group in 0..5 { taken += words_taken[(lengths >> (12 * group)) & 0xfff] }
  if taken != 128 { return false }
  var next: Size = at + 3
  codes = read_codes(input, edit next) catch _ { return false }
  codes.literals.is_complete
}

// Returns the first bit of the bytes `from..to` where a block seems to start that isn't the last.
pub fn guess_block_start(input: [u8], from: Size, to: Size) -> Size? {
  for start in from..min(to, input.size - 16) by 6 {
    // Such a block starts with the bits 0, 0 and 1.
    word = input.load_le64(start)
    var candidates = ~word & ~(word >> 1) & (word >> 2) & ((1 << 48) - 1)
    while candidates != 0 {
      at = start * 8 + candidates.trailing_zeros()
      if (seems_to_start_block(input, at) catch _ { false }) { return at }
      candidates &= candidates - 1
    }
  }

  none
}
