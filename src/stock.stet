// The donated tiles. A lot is one line of the stock: some tiles that share a name and a color.
import io
import parallel
import xxh
import ./color { Rgb, Swatch }
import ./problem { refuse }
import ./sheet { Column }

pub data Lot { color: Rgb, count: u32, name_end: Size }

// There may be millions of lots of one tile each, so their names are kept end to end in one text.
pub type Stock { pub readonly lots: List<Lot> = [], names: Text = "" }

pub fn Stock.new() -> Stock { Stock {} }

pub fn Stock.add(edit self, name: Str, color: Rgb, count: u32) {
  if name.is_empty() { refuse("the tile has no name") }
  if name.bytes.any(byte => byte < ' ' or byte == 0x7f) {
    refuse("the tile's name has a control character")
  }

  if @lots.size > u32.max_value() { refuse("there are too many lines to number in 32 bits") }
  @names.add(name)
  @lots.push(Lot { color, count, name_end: @names.size })
}

pub fn Stock.name(self, lot: u32) -> Str {
  start = if lot == 0 { 0 } else { @lots[lot - 1].name_end }
  @names[start..@lots[lot].name_end]
}

// Starts loading these tiles' lots and names. A wall's tiles come from all over a large stock, and
// fetching them together is several times faster than waiting for each in turn.
pub fn Stock.prefetch(self, tiles: [Swatch]) {
  for tile in tiles {
    @lots.prefetch(Int(tile.id()) - 1)
    @lots.prefetch(tile.id())
  }

  for tile in tiles { @names.bytes.prefetch(@lots[tile.id()].name_end - 1) }
}

pub fn Stock.tile_count(self) -> Int { @lots.sum(lot => Int(lot.count)) }

pub fn read_stock(take input: io.Reader) -> Stock {
  var stock = Stock()
  columns = [
    Column { name: "tile" },
    Column { name: "color" },
    Column { name: "count", fallback: "1" },
  ]
  sheet.each_row(input, columns, ([name, hex, digits]) => {
    measured = color.parse_hex(hex) else refuse("\"{hex}\" isn't a color such as #1a2b3c")
    count = parse_count(digits) else refuse("\"{digits}\" isn't a count from 0 to 4,294,967,295")
    stock.add(name, measured, count)
  })

  stock
}

fn parse_count(digits: Str) -> u32? { u32.of(try digits.parse_digits(10)) }

// Finds lots by name, in eight bytes for each. It's sorted by the hash.
pub type NameIndex { entries: List<Entry> }
data Entry { hash: u32, lot: u32 }

fn hash_of(name: Str) -> u32 { u32.wrap(xxh.xxh64(name, 0)) }

// Refuses a stock that has a name twice, since a setting list couldn't say which tile it means.
pub fn NameIndex.new(stock: Stock) -> NameIndex {
  var entries = parallel.filled_by(stock.lots.size, lot => {
    Entry { hash: hash_of(stock.name(u32(lot))), lot: u32(lot) }
  })

  entries.sort_by_int(entry => Int(entry.hash))
  for at, entry in entries {
    for later in entries[at + 1..] {
      if later.hash != entry.hash { break }
      name = stock.name(entry.lot)
      if stock.name(later.lot) == name { refuse("the tile \"{name}\" is listed twice") }
    }
  }

  NameIndex { entries }
}

pub fn NameIndex.find(self, stock: Stock, name: Str) -> u32? {
  hash = hash_of(name)
  for entry in @entries[@entries.partition_point(entry => entry.hash < hash)..] {
    if entry.hash != hash { break }
    if stock.name(entry.lot) == name { return entry.lot }
  }

  none
}
