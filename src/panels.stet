// Cuts the wall into panels, and writes each one's setting list.
part proofs/panels

import ./color
import ./picture { Shape }
import ./stock { Record, Stock }
import ./wall { Wall }

// A rectangle of the wall, without its bottom row and right column. These count from 0.
pub data Panel { top: Size, left: Size, bottom: Size, right: Size }

// Panels of one size, laid from the top left. Those at the right and bottom edges may be smaller.
pub data Grid { wall: Shape, panel: Shape }

pub fn Grid.across(self) -> Int { @wall.width.ceil_div(@panel.width) }
pub fn Grid.down(self) -> Int { @wall.height.ceil_div(@panel.height) }

pub fn Grid.panel_at(self, row: Size, column: Size) -> Panel {
  require row < @down(), column < @across()

  // A panel isn't empty, too large or off the wall.
  claim result.top < result.bottom <= min(result.top + @panel.height, @wall.height)
  claim result.left < result.right <= min(result.left + @panel.width, @wall.width)

  (top, left) = (row * @panel.height, column * @panel.width)
  Panel {
    top,
    left,
    bottom: min(top + @panel.height, @wall.height),
    right: min(left + @panel.width, @wall.width),
  }
}

pub spec fn Panel.has(self, y: Int, x: Int) -> Bool { @top <= y < @bottom and @left <= x < @right }

// Each position is on exactly one panel.
pub proof fn panels_cover_once(grid: Grid, y: Size, x: Size, row: Size, column: Size) {
  require y < grid.wall.height, x < grid.wall.width
  claim y / grid.panel.height < grid.down() and x / grid.panel.width < grid.across()
  claim if row < grid.down() and column < grid.across() {
    grid.panel_at(row, column).has(y, x)
      == (row == y / grid.panel.height and column == x / grid.panel.width)
  }
}

// A name such as r03-c12.csv. The numbers are padded so that the names sort in order.
pub fn Grid.file_name(self, row: Size, column: Size) -> Text {
  "r{(row + 1).zero_pad("{@down()}".size)}-c{(column + 1).zero_pad("{@across()}".size)}.csv"
}

// Think of all the lists' lines as one sequence, panel after panel. This returns the panel that has
// a line, and how many of that panel's lines come before it.
fn Grid.locate(self, line: Size) -> (Panel, Size) {
  require line < @wall.area()
  claim result.0 == @panel_of(line) and result.1 == line - @first_line(result.0)
  claim result.1 < result.0.line_count() and @has_panel(result.0)

  row = line / @wall.width / @panel.height
  first = @panel_at(row, 0)
  in_row = line - first.top * @wall.width
  height = first.bottom - first.top
  proof line_is_in_its_panel(self, line)
  proof unfold @panel_of(line)
  panel = @panel_at(row, in_row / height / @panel.width)
  (panel, in_row - panel.left * height)
}

spec fn Panel.line_count(self) -> Int { (@right - @left) * (@bottom - @top) }

// The lines before a panel's are those of the panels above it, and of those to its left.
spec fn Grid.first_line(self, panel: Panel) -> Int {
  panel.top * @wall.width + panel.left * (panel.bottom - panel.top)
}

// It's one of those that `panel_at` returns.
spec fn Grid.has_panel(self, panel: Panel) -> Bool {
  panel.top % @panel.height == 0
    and panel.left % @panel.width == 0
    and panel.top < panel.bottom == min(panel.top + @panel.height, @wall.height)
    and panel.left < panel.right == min(panel.left + @panel.width, @wall.width)
}

// The sequence has each panel's lines together, and no others among them.
pub proof fn lines_are_their_panels(grid: Grid, panel: Panel, line: Int) {
  require grid.has_panel(panel), 0 <= line - grid.first_line(panel) < panel.line_count()
  claim 0 <= line < grid.wall.width * grid.wall.height and grid.panel_of(line) == panel

  (width, height) = (grid.wall.width, panel.bottom - panel.top)
  in_row = line - panel.top * width
  prove panel.left * height <= in_row < panel.right * height
  prove panel.right * height <= width * height
  prove panel.top * width <= line < panel.bottom * width
  prove panel.top <= line / width < panel.bottom
  prove line / width / grid.panel.height * grid.panel.height == panel.top
  prove panel.left <= in_row / height < panel.right
  prove in_row / height / grid.panel.width * grid.panel.width == panel.left
  unfold grid.panel_of(line)
}

fn Panel.width(self) -> Int { @right - @left }
fn Panel.area(self) -> Int { @width() * (@bottom - @top) }

const header = "row,column,panel_row,panel_column,tile,color,pinned\n"
const flush_size = 1 << 16

// The most that a line takes apart from its name, counting what's written past its end.
const line_margin = 80

// Records are fetched this many at a time.
const batch_size = 128

// A number that counts from 1, and a comma. It's always copied whole, which is quicker.
type Label { text: [u8; 16], size: Size } where size <= 11

fn Label.new(index: Size) -> Label {
  number = u32(index + 1)
  var text = [u8(','); 16], left = number
  digits = number.ilog10() + 1
  for at in reverse 0..digits { (text[at], left) = ('0' + u8(left % 10), left / 10) }
  Label { text, size: digits + 1 }
}

inline fn Label.write(self, edit out: [u8], edit at: Size) {
  out[at..at + 16].copy_from(@text)
  at += @size
}

const ending = ",no\n".bytes.load_le64_padded()
const pinned_ending = ",yes\n".bytes.load_le64_padded()

// The buffers for writing lists. `out` has `size` bytes that haven't been passed on.
pub type Formatter { out: List<u8> = [], size: Size = 0, columns: List<(Label, Label)> = [] }

pub fn Formatter.new() -> Formatter { Formatter {} }

// Passes `add` the lines `from..to` of the sequence, in pieces, and says which pieces end a list.
// A list has a header, and then a line for each position in reading order.
pub fn Formatter.write_lines<E>(
  edit self,
  plan: Wall,
  lots: Stock,
  grid: Grid,
  from: Size,
  to: Size,
  add: fn([u8], Bool) fails E,
) {
  var next = from
  while next < to {
    (panel, first) = grid.locate(next)
    end = min(panel.area(), first + to - next)
    @write_part(plan, lots, panel, first, end, bytes => add(bytes, false))
    add(@out[..@size], end == panel.area())
    next += end - first
  }
}

// Writes a panel's lines `first..end`, and leaves the last of them in `out`.
fn Formatter.write_part<E>(
  edit self,
  plan: Wall,
  lots: Stock,
  panel: Panel,
  first: Size,
  end: Size,
  add: fn([u8]) fails E,
) {
  @size = 0
  if first == 0 {
    @out.grow_to(header.size, 0)
    @out[..header.size].copy_from(header)
    @size = header.size
  }

  // The columns' labels repeat from row to row. They start with the first line's.
  width = panel.width()
  @columns.clear()
  for i in 0..min(width, end - first) {
    column = (first + i) % width
    @columns.push((Label(panel.left + column), Label(column)))
  }

  var line = first
  while line < end {
    (row, column, label) = (line / width, line % width, (line - first) % width)
    count = min(min(end - line, batch_size), width - max(column, label))
    records = lots.fetch(plan.row(panel.top + row)[panel.left + column..][..count])
    run = Run {
      rows: (Label(panel.top + row), Label(row)),
      columns: @columns[label..label + count],
      records,
      first_position: (panel.top + row) * plan.shape.width + panel.left + column,
    }

    var done = 0
    while done < count {
      if @size >= flush_size {
        add(@out[..@size])
        @size = 0
      }

      @out.grow_to(flush_size + line_margin + 2 * lots.longest_name, 0)
      (done, @size) = run.write(plan, lots.needs_quotes, done, edit @out, @size)
    }

    line += count
  }
}

// Successive positions in a row of a panel.
type Run {
  rows: (Label, Label),
  columns: [(Label, Label)],
  records: [Record],
  first_position: Size,
}

// Writes lines from the one numbered `first`, at `start`, until it's time to flush. Returns the
// next line's number, and where it would go.
fn Run.write(
  self,
  plan: Wall,
  may_quote: Bool,
  first: Size,
  edit out: [u8],
  start: Size,
) -> (Size, Size) {
  var at = start
  for i in first..@records.size {
    if at >= flush_size { return (i, at) }
    (record, column) = (@records[i], @columns[i])
    @rows.0.write(edit out, edit at)
    column.0.write(edit out, edit at)
    @rows.1.write(edit out, edit at)
    column.1.write(edit out, edit at)
    name = record.name()
    if may_quote and name.find_in(stock.quoted_characters) is not none {
      quoted = concat(["\"", name.replace("\"", "\"\""), "\""])
      out[at..at + quoted.size].copy_from(quoted)
      at += quoted.size
    } else {
      out[at..at + name.size].copy_from(name)
      at += name.size
    }

    is_pinned = plan.is_pinned(@first_position + i)
    out.store_le64(at, (color.hex_digits(record.color()) << 16) | u64(",#".bytes.load_le16(0)))
    out.store_le64(at + 8, if is_pinned { pinned_ending } else { ending })
    at += 12 + Int(is_pinned)
  }

  (@records.size, at)
}
