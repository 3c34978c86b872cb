// Finds lots by name, and notices a name that's listed twice.
//
// It's a hash table in sections, each of which is built by one core, inside its cache.
import masks
import parallel
import xxh
import ./problem { refuse }
import ./stock { Stock }

// A bucket is one cache line: up to 15 entries, and then how many there are. If it's full, the
// section's next bucket takes over.
const capacity = 15
type Bucket = [u32; capacity + 1]
const entries_per_bucket = 11

const most_sections = 256

// Lots are sorted into sections this many at a time, so that a u16 can say which is meant.
const chunk_size = 1 << 16

// An entry has a lot's number in the bits of `lot_mask`, and part of its name's hash in the rest.
pub type NameIndex { buckets: List<Bucket>, section_starts: List<Int>, lot_mask: u32 }

inline fn mix(word: u64) -> u64 {
  odd: u64 = 0x9e37_79b9_7f4a_7c15
  word.mul_high(odd) ^ (word *% odd)
}

// The top half picks a section. The bottom half picks a bucket, and tells its entries apart.
pub inline fn hash_of(name: [u8]) -> u64 {
  var hash = u64(name.size) ^ 0x2d35_8dcc_aa6c_78a5
  if name.size < 8 { return mix(mix(hash ^ name.load_le64_padded())) }
  for at in 0..name.size - 8 by 8 { hash = mix(hash ^ name.load_le64(at)) }
  mix(mix(hash ^ name.load_le64(name.size - 8)))
}

// Spreads numbers evenly over `0..count`.
inline fn scale(number: u32, count: Int) -> Int { Int((u64(number) * u64(u32(count))) >> 32) }

inline fn section_of(hash: u64, sections: Int) -> Int { scale(u32(hash >> 32), sections) }

// The part of a hash that an entry keeps: its low bits, since the high ones picked the bucket,
// shifted to just above the lot's number. If that number needs all 32 bits, the tag is 0.
inline fn tag_of(hash: u32, lot_mask: u32) -> u32 { hash *% (lot_mask +% 1) }

// Returns a bit for each entry in use that has these bits under the mask.
inline fn matches(bucket: Bucket, count: u32, bits: u32, mask: u32) -> u64 {
  u64(masks.bitmask_x16(k => (bucket[k] ^ bits) & mask == 0)) & ((u64(1) << (count & 15)) - 1)
}

// Fills in a chunk's hashes and lots in order of section, and returns where each section starts.
//
// It's a counting sort that needs only one list. A section is counted at `starts[section + 2]`, so
// the running sums put its start at `section + 1`. Placing its lots advances that to its end, which
// is the next section's start. That leaves each start at `starts[section]`.
fn sort_chunk(
  stock: Stock,
  first: Size,
  sections: Int,
  edit hashes: [u32],
  edit lots: [u16],
) -> List<u32> {
  var whole = List.filled(hashes.size, u64(0)), starts = List.filled(sections + 2, u32(0))
  stock.each_record(first, first + hashes.size, (lot, record) => {
    hash = hash_of(record.name())
    whole[lot - first] = hash
    starts[section_of(hash, sections) + 2] += 1
  })

  for section in 2..starts.size { starts[section] += starts[section - 1] }
  for lot, hash in whole {
    edit next = starts[section_of(hash, sections) + 1]
    (hashes[next], lots[next]) = (u32.wrap(hash), u16(lot))
    next += 1
  }

  starts
}

// Every lot, sorted by chunk and then by section.
type Sorted { hashes: List<u32>, lots: List<u16>, starts: List<List<u32>> }

// Of the names that are listed twice, the one that's reported is the least in this order. It uses a
// standard hash, and not `hash_of`, so that a change to the table can't change the message.
fn repeat_order(stock: Stock, lot: u32) -> (u32, u32) {
  (u32.wrap(xxh.xxh64(stock.record(lot).name(), 0)), lot)
}

// Adds a section's lots to its buckets. Returns the least `repeat_order` of any that's repeated.
simd fn fill_section(
  stock: Stock,
  sorted: Sorted,
  section: Int,
  lot_mask: u32,
  edit buckets: [Bucket],
) -> (u32, u32)? {
  var hashes = List<Bucket>.filled(buckets.size, [0; capacity + 1]), repeated: (u32, u32)? = none
  for chunk, starts in sorted.starts {
    first = chunk * chunk_size
    for at in first + starts[section]..first + starts[section + 1] {
      (hash, lot) = (sorted.hashes[at], u32(first + sorted.lots[at]))
      var number = scale(hash, buckets.size)
      loop {
        count = buckets[number][capacity]
        alike = matches(hashes[number], count, hash, u32.max_value())
        if alike != 0
            and find_among(stock, buckets[number], alike, lot_mask, stock.record(lot).name())
              is some(earlier) {
          order = repeat_order(stock, earlier)
          repeated = min(order, repeated else order)
          break
        }

        if count < capacity {
          hashes[number][count] = hash
          buckets[number][count] = tag_of(hash, lot_mask) | lot
          buckets[number][capacity] = count + 1
          break
        }

        number = if number + 1 == buckets.size { 0 } else { number + 1 }
      }
    }
  }

  repeated
}

fn find_among(stock: Stock, bucket: Bucket, entries: u64, lot_mask: u32, name: [u8]) -> u32? {
  var left = entries
  while left != 0 {
    lot = bucket[masks.first_set_bit(left)] & lot_mask
    if stock.record(lot).name() == name { return lot }
    left = masks.clear_first_set_bit(left)
  }

  none
}

// Refuses a stock that has a name twice, since a setting list couldn't say which tile it means.
pub fn NameIndex.new(stock: Stock) -> NameIndex {
  chunks = stock.lot_count.ceil_div(chunk_size)
  sections = (chunks * 2).clamp(1, most_sections)
  var hashes = List.filled(stock.lot_count, u32(0)), lots = List.filled(stock.lot_count, u16(0))
  var starts = List.filled(chunks, List<u32>())
  parallel.each_index(chunks, chunk => {
    starts[chunk] = sort_chunk(
      stock,
      chunk * chunk_size,
      sections,
      edit hashes.chunk_up_to(chunk, chunk_size),
      edit lots.chunk_up_to(chunk, chunk_size),
    )
  })

  var section_starts: List<Int> = [0]
  for section in 0..sections {
    size = starts.sum(each => Int(each[section + 1] - each[section]))
    section_starts.push(section_starts[section] + size / entries_per_bucket + 1)
  }

  sorted = Sorted { hashes, lots, starts }
  lot_mask = u32((1 << max(stock.lot_count - 1, 0).bit_width()) - 1)
  var buckets = List<Bucket>.filled(section_starts[sections], [0; capacity + 1])
  repeats = parallel.map_parts(edit buckets, section_starts, (section, edit own) => {
    fill_section(stock, sorted, section, lot_mask, edit own)
  })

  if repeats.filter_map(order => order).min() is some((_, lot)) {
    refuse("the tile \"{stock.name(lot)}\" is listed twice")
  }

  NameIndex { buckets, section_starts, lot_mask }
}

// Returns the buckets of a hash's section, and which of them to look in first.
inline fn NameIndex.home(self, hash: u64) -> ([Bucket], Int) {
  section = section_of(hash, @section_starts.size - 1)
  buckets = @buckets[@section_starts[section]..@section_starts[section + 1]]
  (buckets, scale(u32.wrap(hash), buckets.size))
}

inline fn NameIndex.candidates(self, bucket: Bucket, hash: u64) -> u64 {
  matches(bucket, bucket[capacity], tag_of(u32.wrap(hash), @lot_mask), ~@lot_mask)
}

pub simd fn NameIndex.find(self, stock: Stock, name: [u8]) -> u32? {
  hash = hash_of(name)
  (buckets, first) = @home(hash)
  var number = first
  loop {
    bucket = buckets[number]
    if find_among(stock, bucket, @candidates(bucket, hash), @lot_mask, name) is some(lot) {
      return lot
    }

    if bucket[capacity] < capacity { return none }
    number = if number + 1 == buckets.size { 0 } else { number + 1 }
  }
}

// Finds the first names' lots, and stops at a name that isn't in the stock. It goes through all of
// them at each step, so that their cache misses overlap. A few dozen names at once are enough.
pub simd fn NameIndex.find_all(self, stock: Stock, names: [[u8]], edit lots: List<u32>) {
  if stock.lot_count == 0 { return }
  hashes = names.map(name => hash_of(name))
  for hash in hashes {
    (buckets, number) = @home(hash)
    buckets.prefetch(number)
  }

  // A name that has no candidate gets lot 0, which is as wrong as any other.
  guesses = hashes.map(hash => {
    (buckets, number) = @home(hash)
    entries = @candidates(buckets[number], hash)
    if entries == 0 { u32(0) } else { buckets[number][masks.first_set_bit(entries)] & @lot_mask }
  })

  records = stock.fetch(guesses)
  for i, name in names {
    lots.push(if records[i].name() == name { guesses[i] } else { @find(stock, name) else return })
  }
}
