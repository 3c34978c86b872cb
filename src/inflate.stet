// Decompresses DEFLATE data (RFC 1951), on all cores.
//
// Each turn takes some more of the input, guesses where blocks start in it, and decodes a piece
// from each guess. A piece counts only if the one before it ended just where it starts. It can't
// know the bytes before it, which its matches may copy, so it writes *marks* that stand for those,
// and they are replaced afterward.
import masks
import parallel
import ./huffman { Codes, Damaged, low_bits, next_bits, peek }

const longest_distance = 1 << 15
const longest_match = 258

// Matches are copied in steps of this many symbols, which may go past their end.
const copy_size = 16

// A symbol below this is a byte. The rest are marks, for each byte of the window in turn.
const first_mark = 256

// Where decoding has got to. `at` counts bits, and there are `codes` inside a block that has them.
type Cursor { at: Size = 0, codes: Codes? = none, is_last_block: Bool = false }

fn Cursor.is_finished(self) -> Bool { @is_last_block and @codes is none }

// The symbols start with the window's marks, and what's been decoded follows, up to `end`.
type Piece {
  cursor: Cursor = Cursor {},
  symbols: List<u16> = [],
  end: Size = 0,
  is_damaged: Bool = false,
}

// Decodes until the block ends or `end` reaches `limit`. Returns whether the block has ended.
simd fn read_coded(
  input: [u8],
  codes: Codes,
  edit bit: Size,
  edit symbols: [u16],
  edit end: Size,
  limit: Size,
) -> Bool {
  require limit + longest_match + 2 * copy_size <= symbols.size

  var at = bit, out = end, has_ended = false
  while out < limit {
    var word = peek(input, at), entry = codes.literals.look_up(word)
    if entry.is_literal() {
      // The word has room for five codes from the table.
      for _ in 0..4 {
        symbols[out] = entry.value()
        (out, at, word) = (out + 1, at + entry.length(), word >> entry.length())
        entry = codes.literals.look_up(word)
        if not entry.is_literal() { break }
      }

      if not entry.is_number() { continue }
      word = peek(input, at)
    } else if not entry.is_number() {
      entry = codes.literals.decode(word)
      if not entry.is_number() {
        at += entry.length()
        has_ended = entry.is_end()
        if has_ended { break }
        if not entry.is_literal() { fail Damaged {} }
        symbols[out] = entry.value()
        out += 1
        continue
      }
    }

    length = Int(entry.value()) + low_bits(word >> entry.length(), entry.extra_bits())
    used = entry.length() + entry.extra_bits()
    far = codes.distances.decode(word >> used)
    distance = Int(far.value()) + low_bits(word >> (used + far.length()), far.extra_bits())
    if not far.is_number() or distance > out { fail Damaged {} }
    copy_match(edit symbols, out, distance, length)
    (out, at) = (out + length, at + used + far.length() + far.extra_bits())
  }

  (bit, end) = (at, out)
  has_ended
}

inline fn copy_match(edit symbols: [u16], to: Size, distance: Size, length: Size) {
  require distance <= to

  // Where a match overlaps itself, each step gets `distance` more of its symbols right.
  step = min(distance, copy_size)
  var at = to
  loop {
    var some_symbols = [u16(0); copy_size]
    from = symbols[at - distance..at - distance + copy_size]
    for k in 0..copy_size { some_symbols[k] = from[k] }
    edit into = symbols[at..at + copy_size]
    for k in 0..copy_size { into[k] = some_symbols[k] }
    at += step
    if at >= to + length { return }
  }
}

fn Piece.read_stored(edit self, input: [u8]) {
  var at: Size = @cursor.at.round_up(8)
  size = next_bits(input, edit at, 16)
  if next_bits(input, edit at, 16) != 0xffff - size { fail Damaged {} }
  bytes = input.slice(at / 8, at / 8 + size) else fail Damaged {}
  @symbols.grow_to(@end + size, 0)
  edit into = @symbols[@end..@end + size]
  for i, byte in bytes { into[i] = byte }
  (@end, @cursor.at) = (@end + size, at + size * 8)
}

// Decodes until the data ends, a block ends at or after the bit `stop`, or there are about `room`
// new symbols.
fn Piece.decode(edit self, input: [u8], stop: Size, window_size: Size, room: Size) {
  limit = window_size + room
  if @symbols.is_empty() {
    @symbols = List.filled(limit + longest_match + 2 * copy_size, 0)
    for i in 0..window_size { @symbols[i] = u16(first_mark + i) }
  }

  @end = window_size
  while @end < limit and not @cursor.is_finished() {
    edit cursor = @cursor
    if cursor.codes is some(codes) {
      if read_coded(input, codes, edit cursor.at, edit @symbols, edit @end, limit) {
        cursor.codes = none
      }
    } else {
      if cursor.at >= stop { return }
      cursor.is_last_block = next_bits(input, edit cursor.at, 1) == 1
      match next_bits(input, edit cursor.at, 2) {
        0 => @read_stored(input)
        1 => cursor.codes = huffman.fixed_codes
        2 => cursor.codes = huffman.read_codes(input, edit cursor.at)
        else => fail Damaged {}
      }
    }

    if @cursor.at > input.size * 8 { fail Damaged {} }
  }
}

// `meanings` has the byte that each symbol stands for.
simd fn replace_marks(symbols: [u16], meanings: [u8], edit bytes: [u8]) {
  require symbols.size == bytes.size

  // Marks soon grow rare, as fewer and fewer matches lead back to them.
  whole = symbols.size.round_down(32)
  for at in 0..whole by 32 {
    if masks.bitmask_x32(k => symbols[at + k] >= first_mark) == 0 {
      for k in 0..32 { bytes[at + k] = u8.wrap(symbols[at + k]) }
    } else {
      for i, symbol in symbols[at..at + 32] { bytes[at + i] = meanings[symbol] }
    }
  }

  for i in whole..symbols.size { bytes[i] = meanings[symbols[i]] }
}

const pieces_per_turn = 8

// How many symbols a piece has room for.
pub const piece_size = 1 << 21

// Memory grows only as bytes turn up, so a false size costs nothing.
pub type Inflater {
  input: [u8],
  size: Size,
  room: Size,
  spacing: Size,       // the bytes of input between guesses
  meanings: List<u8>,  // each byte, and then the window
  pieces: List<Piece> = List.filled(pieces_per_turn, Piece {}),
  cursor: Cursor = Cursor {},
  produced: Size = 0,
}

// The data has to hold exactly `size` bytes.
pub fn Inflater.new(input: [u8], size: Size, room: Size = piece_size) -> Inflater {
  require room > 0

  var meanings = List.filled_by(first_mark, byte => u8(byte))
  meanings.grow_by(min(size, longest_distance), 0)
  Inflater { input, size, room: min(room, size + 1), spacing: room / 16, meanings }
}

fn Inflater.window_size(self) -> Size { @meanings.size - first_mark }

// Returns the bits at which this turn's pieces start, and then where the last of them may stop.
fn Inflater.plan_turn(self) -> List<Size> {
  var starts: List<Size> = [@cursor.at]

  // Data that's packed this tightly is quick to decode, and has few blocks.
  if @spacing <= @room / 128 { return starts + [@input.size * 8 + 1] }
  (input, first, spacing) = (@input, @cursor.at / 8 + 1, @spacing)
  count = min(pieces_per_turn - 1, (input.size - first) / spacing)
  guesses = parallel.filled_by(max(count, 0), i => {
    from = first + (i + 1) * spacing
    huffman.guess_block_start(input, from, from + spacing / 4)
  })

  for guess in guesses {
    if guess is some(at) and at > starts[starts.size - 1] { starts.push(at) }
  }

  starts.push(max((first + pieces_per_turn * spacing) * 8, starts[starts.size - 1] + 1))
  starts
}

// Returns the next bytes, or none after the last.
pub fn Inflater.next(edit self) -> List<u8>? {
  if @cursor.is_finished() {
    if @produced != @size { fail Damaged {} }
    return none
  }

  starts = @plan_turn()
  (input, window_size, room, cursor) = (@input, @window_size(), @room, copy @cursor)
  @pieces[..starts.size - 1].parallel_each((i, edit piece) => {
    piece.cursor = if i == 0 { cursor } else { Cursor { at: starts[i] } }
    piece.is_damaged = {
      piece.decode(input, starts[i + 1], window_size, room)
      false
    } catch _ {
      true
    }
  })

  var bounds: List<Int> = [0], windows = List<List<u8>>()
  for i in 0..starts.size - 1 {
    if i > 0 and (@cursor.at != starts[i] or @cursor.codes is not none or @cursor.is_last_block) {
      break
    }

    windows.push(@meanings)
    bounds.push(bounds[i] + @accept(i))
  }

  var bytes = List.filled(bounds[bounds.size - 1], u8(0))
  pieces = @pieces[..]
  parallel.parts(edit bytes, bounds, (i, edit part) => {
    replace_marks(pieces[i].symbols[window_size..pieces[i].end], windows[i], edit part)
  })

  // The next pieces should fill about a third of their room.
  @spacing = room / 3 * min(@cursor.at / 8 - starts[0] / 8, bytes.size) / max(bytes.size, 1)
  bytes
}

// Moves past a piece that starts at the cursor, and returns how many bytes it has.
fn Inflater.accept(edit self, number: Size) -> Size {
  piece = @pieces[number]
  if piece.is_damaged { fail Damaged {} }
  window_size = @window_size()
  decoded = piece.symbols[window_size..piece.end]
  if decoded.size > @size - @produced { fail Damaged {} }

  // No match may reach back before the first byte. Only those near a piece's start could.
  first_known = first_mark + window_size - @produced
  if decoded.first_items(window_size).any(symbol => first_mark <= symbol < first_known) {
    fail Damaged {}
  }

  var window = List.filled(window_size, u8(0))
  replace_marks(piece.symbols[piece.end - window_size..piece.end], @meanings, edit window)
  @meanings[first_mark..].copy_from(window)
  (@cursor, @produced) = (piece.cursor, @produced + decoded.size)
  decoded.size
}

// The input that follows the data, once that has ended.
pub fn Inflater.rest(self) -> [u8] { @input[@cursor.at.ceil_div(8)..] }
