// Cuts the wall into panels, and writes each one's setting list.
import ./color
import ./picture { Shape }
import ./stock { Stock }
import ./wall { Wall }

// A rectangle of the wall, without its bottom row and right column. These count from 0.
pub data Panel { top: Size, left: Size, bottom: Size, right: Size }

// Panels of one size, laid from the top left. Those at the right and bottom edges may be smaller.
pub data Grid { wall: Shape, panel: Shape }

pub fn Grid.across(self) -> Int { @wall.width.ceil_div(@panel.width) }
pub fn Grid.down(self) -> Int { @wall.height.ceil_div(@panel.height) }

pub fn Grid.panel_at(self, row: Size, column: Size) -> Panel {
  require row < @down(), column < @across()

  (top, left) = (row * @panel.height, column * @panel.width)
  Panel {
    top,
    left,
    bottom: min(top + @panel.height, @wall.height),
    right: min(left + @panel.width, @wall.width),
  }
}

// A name such as r03-c12.csv. The numbers are padded so that the names sort in order.
pub fn Grid.file_name(self, row: Size, column: Size) -> Text {
  "r{(row + 1).zero_pad("{@down()}".size)}-c{(column + 1).zero_pad("{@across()}".size)}.csv"
}

const header = "row,column,panel_row,panel_column,tile,color,pinned\n"
const flush_size = 1 << 16

// Passes `add` the panel's list in pieces: a line for each position, in reading order.
pub fn write_list<E>(plan: Wall, lots: Stock, panel: Panel, add: fn([u8]) fails E) {
  var out = copy header.bytes
  for row in panel.top..panel.bottom {
    records = lots.fetch(plan.row(row)[panel.left..panel.right])
    for column in panel.left..panel.right {
      for number in [row, column, row - panel.top, column - panel.left] {
        out.extend_number(number + 1, 10)
        out.push(',')
      }

      record = records[column - panel.left]
      add_cell(edit out, record.name())
      out.push(',')
      out.extend(color.to_hex(record.color()))
      out.extend(if plan.is_pinned(row, column) { ",yes\n" } else { ",no\n" })
      if out.size >= flush_size {
        add(out)
        out.clear()
      }
    }
  }

  add(out)
}

// A name has no line breaks, so only a comma or a quote calls for quoting.
fn add_cell(edit out: List<u8>, name: [u8]) {
  if name.find_in(stock.quoted_characters) is none {
    out.extend(name)
  } else {
    out.extend(concat(["\"", name.replace("\"", "\"\""), "\""]))
  }
}
