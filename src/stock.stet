// The donated tiles. A lot is one line of the stock: some tiles that share a name and a color.
//
// There may be millions of lots of one tile each. So a lot's *record* is just the three bytes of
// its color and then its name, the records are kept end to end, and nothing else is kept for each
// lot unless the lots differ in it.
import cores
import io
import ./color { Rgb }
import ./problem { refuse }
import ./sheet { Column, Piece, Sheet }

const color_size = 3

// Some lots that have been read, and not yet added to the stock. `ends` is where each record ends.
type Batch {
  records: List<u8> = [],
  ends: List<u32> = [],
  counts: List<u32> = [],
  longest_name: Size = 0,
  needs_quotes: Bool = false,
}
  claim @counts.size == @ends.size and @start_of(@ends.size) == @records.size
  claim every lot, end in @ends { @start_of(lot) + color_size < end <= @records.size }

spec fn Batch.start_of(self, lot: Int) -> Int { Int(@ends.get(lot - 1) else 0) }

spec fn Batch.record_of(self, lot: Int) -> [u8] {
  between(@records, @start_of(lot), @start_of(lot + 1))
}

spec fn between(bytes: [u8], from: Int, to: Int) -> [u8] {
  if 0 <= from <= to <= bytes.size { bytes[from..to] } else { [] }
}

inline fn Batch.add(edit self, name: [u8], measured: Rgb, count: u32, is_plain: Bool) {
  claim if succeeds { @counts == old @counts + [count] }
  claim if succeeds {
    @record_of(old @ends.size) == color.channels(measured) + name
  }

  claim every lot in 0..old @ends.size { @record_of(lot) == (old self).record_of(lot) }

  if name.is_empty() { refuse("the tile has no name") }
  if not is_plain {
    text = name.utf8() else panic("a cell is UTF-8")
    if text.has_controls() { refuse("the tile's name has a control character") }
    if name.find_in(quoted_characters) is not none { @needs_quotes = true }
  }

  @records.extend(color.channels(measured))
  @records.extend(name)
  @ends.push(u32(@records.size))
  @counts.push(count)
  @longest_name = max(@longest_name, name.size)
}

// A name has no line breaks, so only a comma or a quote calls for quoting.
pub const quoted_characters = ascii_set(",\"")

// Successive lots, whose records start at `start`. Either they all have the size `stride`, or that
// is 0, and their bounds are in the stock's list from `first_bound` on.
type Page { first_lot: Size, end_lot: Size, start: Size, stride: Size, first_bound: Size }

const lots_per_shortcut = 1024

pub type Stock {
  pub readonly lot_count: Size = 0,
  pub readonly tile_count: Int = 0,
  pub readonly longest_name: Size = 0,
  pub readonly needs_quotes: Bool = false,  // whether any name does
  pub readonly has_count_column: Bool,
  records: List<u8> = [],
  bounds: List<u32> = [],
  pages: List<Page> = [],
  shortcuts: List<u32> = [],                       // the page that has every 1,024th lot
  counts: List<u32> = [],                          // empty if every lot is one tile
  starts: ProofOnly<List<Int>> = proof_only([0]),  // where each record starts, and the last ends
}
  claim @lot_count <= 1 << 32
  claim @counts.is_empty() or @counts.size == @lot_count
  claim @tile_count == if @counts.is_empty() { @lot_count } else { @counts.sum() }
  claim @starts.size == @lot_count + 1 and @starts[@lot_count] == @records.size
  claim every lot in 0..@lot_count {
    0 <= @starts[lot] and @starts[lot] + color_size < @starts[lot + 1] <= @records.size
  }
  // The pages have the lots in order, and a shortcut never goes past the page that it's for.
  claim every page in @pages { page.agrees_with(@starts, @bounds) }
  claim every number, page in @pages { page.first_lot == end_of_pages(@pages, number) }
  claim end_of_pages(@pages, @pages.size) == @lot_count
  claim @shortcuts.size == @lot_count.ceil_div(lots_per_shortcut)
  claim every at, number in @shortcuts {
    number < @pages.size and @pages[number].first_lot <= at * lots_per_shortcut
  }

spec fn end_of_pages(pages: [Page], count: Int) -> Int {
  if pages.get(count - 1) is some(page) { page.end_lot } else { 0 }
}

spec fn Page.agrees_with(self, starts: [Int], bounds: [u32]) -> Bool {
  @first_lot <= @end_lot < starts.size
    and (@stride > 0 or @first_bound + @end_lot - @first_lot < bounds.size)
    and every lot in @first_lot..@end_lot + 1 {
      starts[lot] - @start
        == if @stride > 0 {
          (lot - @first_lot) * @stride
        } else {
          Int(bounds[@first_bound + lot - @first_lot])
        }
    }
}

pub spec fn Stock.record_of(self, lot: Int) -> [u8] {
  claim if 0 <= lot < @lot_count { result.size > color_size }

  between(@records, @starts.get(lot) else 0, @starts.get(lot + 1) else 0)
}

pub spec fn color_in(record: [u8]) -> Rgb {
  if record.size < color_size { 0 } else { color.rgb(record[0], record[1], record[2]) }
}

pub spec fn name_in(record: [u8]) -> [u8] { between(record, color_size, record.size) }

pub spec fn Stock.color_of(self, lot: Int) -> Rgb {
  opaque

  color_in(@record_of(lot))
}

// How many tiles each lot has.
pub spec fn Stock.all_counts(self) -> [u32] {
  claim result.size == @lot_count
  claim result.sum() == @tile_count

  if @counts.is_empty() { range_list(0, @lot_count).map(_ => u32(1)) } else { @counts }
}

// Each lot has as many tiles among these as it has in the stock, and there are no others.
pub spec fn is_exactly_the_stock(tiles: [u32], lots: Stock) -> Bool {
  (every tile in tiles { tile < lots.lot_count }) and every lot in 0..lots.lot_count {
    tiles.count(tile => tile == lot) == lots.all_counts()[lot]
  }
}

pub fn Stock.new(has_count_column: Bool = true) -> Stock { Stock { has_count_column } }

pub fn Stock.add(edit self, name: Str, measured: Rgb, count: u32) {
  claim if succeeds { @all_counts() == (old self).all_counts() + [count] }
  claim if succeeds {
    @record_of(old @lot_count) == color.channels(measured) + name.bytes
  }

  var batch = Batch {}
  batch.add(name, measured, count, false)
  @append(batch)
}

simd fn Stock.append(edit self, batch: Batch) {
  claim if succeeds { @all_counts() == (old self).all_counts() + batch.counts }
  claim every lot in 0..@lot_count {
    @record_of(lot)
      == if lot < old @lot_count {
        (old self).record_of(lot)
      } else {
        batch.record_of(lot - old @lot_count)
      }
  }

  first_size = batch.ends.first() else return
  end_lot = @lot_count + batch.ends.size
  if end_lot > 1 << 32 { refuse("there are too many lines to number in 32 bits") }

  var unevenness: u32 = 0, not_single: u32 = 0
  for i in 1..batch.ends.size {
    invariant if unevenness == 0 {
      every k in 0..i { batch.ends[k] == (k + 1) * first_size }
    }

    unevenness |= (batch.ends[i] - batch.ends[i - 1]) ^ first_size
  }

  for i, count in batch.counts {
    invariant (not_single == 0) == every k in 0..i { batch.counts[k] == 1 }

    not_single |= count ^ 1
  }

  stride = if unevenness == 0 { Int(first_size) } else { 0 }
  if stride > 0 and edit @pages.last() is some(page) and page.stride == stride {
    page.end_lot = end_lot
  } else {
    @pages.push(Page {
      first_lot: @lot_count,
      end_lot,
      start: @records.size,
      stride,
      first_bound: @bounds.size,
    })
  }

  if stride == 0 {
    @bounds.push(0)
    @bounds.extend(batch.ends)
  }

  if not_single != 0 or not @counts.is_empty() {
    @counts.grow_to(@lot_count, 1)
    @counts.extend(batch.counts)
  }

  @starts = proof_only(@starts + batch.ends.map(end => @records.size + end))
  prove every lot in @lot_count..end_lot + 1 {
    @starts[lot] == @records.size + batch.start_of(lot - @lot_count)
  }

  prove @pages[@pages.size - 1].agrees_with(@starts, @bounds)
  @records.extend(batch.records)
  @shortcuts.grow_to(end_lot.ceil_div(lots_per_shortcut), u32(@pages.size - 1))
  @tile_count += if not_single == 0 { batch.counts.size } else { batch.counts.sum(n => Int(n)) }
  @longest_name = max(@longest_name, batch.longest_name)
  (@lot_count, @needs_quotes) = (end_lot, @needs_quotes or batch.needs_quotes)
}

pub fn Stock.has_only_single_tiles(self) -> Bool { @counts.is_empty() }

pub inline fn Stock.count(self, lot: u32) -> u32 {
  claim if lot < @lot_count { result == @all_counts()[lot] }

  if @counts.is_empty() { 1 } else { @counts[lot] }
}

// A lot's color and name.
pub type Record { pub readonly bytes: [u8] }

pub inline fn Record.color(self) -> Rgb {
  claim result == color_in(@bytes)

  @bytes.load_be32(0) >> 8
}

pub inline fn Record.name(self) -> [u8] {
  claim result == name_in(@bytes)

  @bytes[color_size..]
}

// Starts loading it. A wall's tiles come from all over a large stock, and fetching many together is
// several times faster than waiting for each in turn.
pub inline fn Record.prefetch(self) { @bytes.prefetch(0) }

inline fn Stock.page_of(self, lot: u32) -> read Page {
  claim result.first_lot <= lot < result.end_lot and result.agrees_with(@starts, @bounds)

  var number = Int(@shortcuts[lot / lots_per_shortcut])
  while lot >= @pages[number].end_lot { number += 1 }

  @pages[number]
}

inline fn Stock.record_in(self, page: Page, lot: Int) -> Record {
  proved require page.first_lot <= lot < page.end_lot and page.agrees_with(@starts, @bounds)
  claim result.bytes == @record_of(lot)

  index = lot - page.first_lot
  if page.stride > 0 {
    start = page.start + index * page.stride
    return Record { bytes: @records[start..start + page.stride] }
  }

  at = page.first_bound + index
  Record { bytes: @records[page.start + @bounds[at]..page.start + @bounds[at + 1]] }
}

pub inline fn Stock.record(self, lot: u32) -> Record {
  claim lot < @lot_count and result.bytes == @record_of(lot)

  @record_in(@page_of(lot), lot)
}

// Calls `visit` with each of the lots `from..to`, and its record.
pub inline fn Stock.each_record(self, from: Size, to: Size, visit: fn(Int, Record)) {
  var next = from
  while next < to {
    page = @page_of(u32(next))
    end = min(to, page.end_lot)
    for lot in next..end { visit(lot, @record_in(page, lot)) }
    next = end
  }
}

// Returns these lots' records, and starts loading them.
pub inline fn Stock.fetch(self, lots: [u32]) -> List<Record> {
  claim result.size == lots.size
  claim every i, lot in lots { result[i].bytes == @record_of(lot) }

  if not @bounds.is_empty() {
    for lot in lots {
      page = @page_of(lot)
      @bounds.prefetch(page.first_bound + lot - page.first_lot)
    }
  }

  lots.map(lot => {
    record = @record(lot)
    record.prefetch()
    record
  })
}

pub fn Stock.name(self, lot: u32) -> Text { @record(lot).name().utf8_lossy() }

fn columns() -> [Column; 3] {
  [Column { name: "tile" }, Column { name: "color" }, Column { name: "count", fallback: "1" }]
}

const count_column = 2  // its index in `columns`

simd fn parse_lots(piece: Piece<3>) -> Batch {
  var batch = Batch {}
  batch.records.reserve(piece.size())
  piece.each_row(columns(), row => {
    [name, hex, digits] = row.cells
    measured = read_color(hex)
    count = parse_count(digits)
      else refuse("\"{digits.utf8_lossy()}\" isn't a count from 0 to 4,294,967,295")
    batch.add(name, measured, count, row.is_plain)
  })

  batch
}

pub inline fn read_color(cell: [u8]) -> Rgb {
  color.parse_hex(cell) else refuse("\"{cell.utf8_lossy()}\" isn't a color such as #1a2b3c")
}

inline fn parse_count(digits: [u8]) -> u32? {
  if digits.size == 1 and digits[0] == '1' { 1 } else { u32.of(try digits.parse_digits(10)) }
}

pub fn read_stock(take input: io.Reader, piece_size: Size = sheet.piece_size) -> Stock {
  source = Sheet(input, columns(), piece_size)
  empty = Stock(has_count_column: source.has_column(count_column))
  (lots, _) = cores.fold_stream(
    source,
    Sheet.next_piece,
    :in_order,
    empty,
    piece => parse_lots(piece),
    (edit lots, take batch) => lots.append(batch),
  )

  lots
}
