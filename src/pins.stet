// The tiles that the artists have placed themselves.
import io
import ./picture { Shape }
import ./problem { refuse }
import ./names { NameIndex }
import ./sheet { Column, Sheet }
import ./stock { Stock }

pub type Pins { pub readonly lot_by_position: Map<u32, u32> = Map(), count_by_lot: List<u32> }

pub fn Pins.new(lots: Stock) -> Pins { Pins { count_by_lot: List.filled(lots.lot_count, 0) } }

// How many of this lot's tiles are pinned.
pub fn Pins.count_from(self, lot: u32) -> u32 { @count_by_lot[lot] }

// Repeating a pin changes nothing, so that the artists' file can overlap a finished panel's list.
pub fn Pins.add(edit self, lots: Stock, position: u32, lot: u32) {
  if @lot_by_position.get(position) is some(earlier) {
    if earlier == lot { return }
    refuse("\"{lots.name(earlier)}\" is already pinned there")
  }

  in_stock = lots.count(lot)
  if @count_by_lot[lot] >= in_stock {
    refuse("\"{lots.name(lot)}\" is pinned more often than the {in_stock} in the stock")
  }

  @count_by_lot[lot] += 1
  @lot_by_position[position] = lot
}

pub fn Pins.add_file(
  edit self,
  take input: io.Reader,
  lots: Stock,
  names: NameIndex,
  shape: Shape,
) {
  columns = [Column { name: "row" }, Column { name: "column" }, Column { name: "tile" }]
  var source = Sheet(input, columns)
  while source.next_piece() is some(piece) {
    piece.each_row(columns, each => {
      [row, column, name] = each.cells
      position = coordinate(row, "row", shape.height) * shape.width
        + coordinate(column, "column", shape.width)
      lot = names.find(lots, name) else refuse("the stock has no tile \"{name.utf8_lossy()}\"")
      @add(lots, u32(position), lot)
    })
  }
}

// People count from 1, and the result counts from 0.
fn coordinate(text: [u8], kind: Str, last: Int) -> Int {
  if text.to_int() is some(number) and 1 <= number <= last { return number - 1 }
  refuse("\"{text.utf8_lossy()}\" isn't a {kind} from 1 to {last}")
}
