// The zlib format (RFC 1950), which holds a PNG file's pixels.
import ./huffman { Damaged }
import ./inflate { Inflater }

// Returns the Adler-32 checksum of the earlier bytes followed by these. It starts at 1.
pub simd fn adler32(earlier: u32, bytes: [u8]) -> u32 {
  var low = Int(earlier & 0xffff), high = Int(earlier >> 16)
  for number in 0..bytes.size / run_size {
    run = bytes.chunk(number, run_size)
    var sum: i32 = 0, weighted: i32 = 0
    for i in 0..run_size {
      sum += i32(run[i])
      weighted += i32(run[i]) * i32(weights[i])
    }

    (low, high) = ((low + sum) % 65_521, (high + low * run_size + weighted) % 65_521)
  }

  for byte in bytes.last_items(bytes.size % run_size) {
    low += byte
    high += low
  }

  u32(high % 65_521 * 0x10000 + low % 65_521)
}

const run_size = 512

// A byte of a run counts toward the high half once for itself, and once for each byte after it.
type Weight = i16 where 0 <= it <= run_size
const weights = List<Weight>.filled_by(run_size, i => i16(run_size - i))

// Decompresses a stream a piece at a time.
pub type Reader { inflater: Inflater, checksum: u32 = 1 }

// The stream has to hold exactly `size` bytes.
pub fn Reader.new(stream: [u8], size: Size, piece_size: Size = inflate.piece_size) -> Reader {
  header = stream.be16(0) else fail Damaged {}
  is_deflate_without_dictionary = (header & 0x8f20) == 0x0800
  if not is_deflate_without_dictionary or header % 31 != 0 { fail Damaged {} }
  Reader { inflater: Inflater(stream[2..], size, piece_size) }
}

// Returns the next bytes, or none after the last. Only then is the stream known to be intact.
pub fn Reader.next(edit self) -> List<u8>? {
  next = @inflater.next()
  if next is some(bytes) {
    @checksum = adler32(@checksum, bytes)
  } else if @inflater.rest().be32(0) != @checksum {
    fail Damaged {}
  }

  next
}

const max_stored_block = 0xffff

// Makes a zlib stream a piece at a time, without compressing it.
pub type Writer { checksum: u32 = 1 }

pub fn Writer.start(edit out: List<u8>) -> Writer {
  out.extend([0x78, 0x01])
  Writer {}
}

pub fn Writer.add(edit self, edit out: List<u8>, bytes: [u8]) {
  @checksum = adler32(@checksum, bytes)
  for block in bytes.chunks(max_stored_block) { add_stored_block(edit out, block, false) }
}

pub fn Writer.finish(self, edit out: List<u8>) {
  add_stored_block(edit out, [], true)
  out.put_be32(@checksum)
}

fn add_stored_block(edit out: List<u8>, block: [u8], is_last: Bool) {
  require block.size <= max_stored_block

  out.push(u8(Int(is_last)))
  out.put_le16(u16(block.size))
  out.put_le16(~u16(block.size))
  out.extend(block)
}
