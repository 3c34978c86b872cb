// Cuts the wall into panels, and writes each one's setting list.
part proofs/panels

import ./bit_list
import ./color { Rgb }
import ./division { divides }
import ./layout { Layout }
import ./picture { Shape }
import ./stock { Record, Stock }
import ./wall { Wall }

// A rectangle of the wall, without its bottom row and right column. These count from 0.
pub data Panel { top: Size, left: Size, bottom: Size, right: Size }

// Panels of one size, laid from the top left. Those at the right and bottom edges may be smaller.
pub data Grid { wall: Shape, panel: Shape }

pub fn Grid.across(self) -> Int { @wall.width.ceil_div(@panel.width) }
pub fn Grid.down(self) -> Int { @wall.height.ceil_div(@panel.height) }

pub fn Grid.panel_at(self, row: Size, column: Size) -> Panel {
  require row < @down(), column < @across()

  // A panel isn't empty, too large or off the wall.
  claim result.top < result.bottom <= min(result.top + @panel.height, @wall.height)
  claim result.left < result.right <= min(result.left + @panel.width, @wall.width)

  (top, left) = (row * @panel.height, column * @panel.width)
  Panel {
    top,
    left,
    bottom: min(top + @panel.height, @wall.height),
    right: min(left + @panel.width, @wall.width),
  }
}

pub spec fn Panel.has(self, y: Int, x: Int) -> Bool { @top <= y < @bottom and @left <= x < @right }

// Each cell is on exactly one panel.
pub proof fn panels_cover_once(grid: Grid, y: Size, x: Size, row: Size, column: Size) {
  require y < grid.wall.height, x < grid.wall.width
  claim y / grid.panel.height < grid.down() and x / grid.panel.width < grid.across()
  claim if row < grid.down() and column < grid.across() {
    grid.panel_at(row, column).has(y, x)
      == (row == y / grid.panel.height and column == x / grid.panel.width)
  }
}

// A panel gets a list unless it's all openings.
pub fn Panel.has_position(self, layout: Layout) -> Bool {
  claim result == any y in @top..@bottom {
    any x in @left..@right { not layout.has_opening_at(y * layout.shape.width + x) }
  }

  for y in @top..@bottom {
    for x in @left..@right {
      if not layout.is_opening(y * layout.shape.width + x) { return true }
    }
  }

  false
}

pub fn Grid.list_count(self, layout: Layout) -> Int {
  var count = 0
  for row in 0..@down() {
    for column in 0..@across() { count += Int(@panel_at(row, column).has_position(layout)) }
  }

  count
}

// A name such as r03-c12.csv. The numbers are padded so that the names sort in order.
pub fn Grid.file_name(self, row: Size, column: Size) -> Text {
  "r{(row + 1).zero_pad("{@down()}".size)}-c{(column + 1).zero_pad("{@across()}".size)}.csv"
}

// Think of all the lists' lines as one sequence, panel after panel, in which an opening has a line
// of no bytes. This returns the panel that has a line, and how many of its lines come before that.
fn Grid.locate(self, line: Size) -> (Panel, Size) {
  require line < @wall.area()
  claim result.0 == @panel_of(line) and result.1 == line - @first_line(result.0)
  claim result.1 < result.0.line_count() and @has_panel(result.0)

  row = line / @wall.width / @panel.height
  first = @panel_at(row, 0)
  in_row = line - first.top * @wall.width
  height = first.bottom - first.top
  proof line_is_in_its_panel(self, line)
  panel = @panel_at(row, in_row / height / @panel.width)
  (panel, in_row - panel.left * height)
}

spec fn Panel.line_count(self) -> Int { (@right - @left) * (@bottom - @top) }

// The lines before a panel's are those of the panels above it, and of those to its left.
spec fn Grid.first_line(self, panel: Panel) -> Int {
  panel.top * @wall.width + panel.left * (panel.bottom - panel.top)
}

// It's one of those that `panel_at` returns.
spec fn Grid.has_panel(self, panel: Panel) -> Bool {
  panel.top % @panel.height == 0
    and panel.left % @panel.width == 0
    and panel.top < panel.bottom == min(panel.top + @panel.height, @wall.height)
    and panel.left < panel.right == min(panel.left + @panel.width, @wall.width)
}

// The sequence has each panel's lines together, and no others among them.
pub proof fn lines_are_their_panels(grid: Grid, panel: Panel, line: Int) {
  require grid.has_panel(panel), 0 <= line - grid.first_line(panel) < panel.line_count()
  claim 0 <= line < grid.wall.width * grid.wall.height and grid.panel_of(line) == panel

  (width, height) = (grid.wall.width, panel.bottom - panel.top)
  in_row = line - panel.top * width
  prove panel.top <= line / width < panel.bottom
  prove line / width / grid.panel.height * grid.panel.height == panel.top
  prove panel.left <= in_row / height < panel.right
}

fn Panel.width(self) -> Int { @right - @left }
fn Panel.area(self) -> Int { @width() * (@bottom - @top) }

// The wall's cell that one of this panel's lines is for.
inline fn Panel.cell_for(self, line: Size, layout: Layout) -> Size {
  (@top + line / @width()) * layout.shape.width + @left + line % @width()
}

const header = "row,column,panel_row,panel_column,tile,color,pinned\n"
const flush_size = 1 << 16

// The most that a line takes apart from its name, counting what's written past its end.
const line_margin = 80

// Records are fetched this many at a time.
const batch_size = 128

// What a list should say. A panel's lines count from 0, in reading order.
spec fn line_of(plan: Wall, lots: Stock, panel: Panel, line: Int) -> [u8] {
  opaque

  if panel.right <= panel.left { return [] }
  (row, column) = (line / (panel.right - panel.left), line % (panel.right - panel.left))
  cell = (panel.top + row) * plan.layout.shape.width + panel.left + column
  if plan.layout.has_opening_at(cell) { return [] }
  position = plan.layout.position_of(cell)
  record = lots.record_of(plan.tiles.get(position) else 0)
  number_cell(panel.top + row)
    + number_cell(panel.left + column)
    + number_cell(row)
    + number_cell(column)
    + name_cell(stock.name_in(record), lots.needs_quotes)
    + last_cells(stock.color_in(record), bit_list.has(plan.pinned, position))
}

spec fn number_cell(index: Int) -> [u8] {
  opaque

  signed_decimal(index + 1) + ",".bytes
}

spec fn name_cell(name: [u8], may_quote: Bool) -> [u8] {
  opaque

  if not (may_quote and (name.has(',') or name.has('"'))) { return name }
  "\"".bytes + with_quotes_doubled(name) + "\"".bytes
}

spec fn with_quotes_doubled(name: [u8]) -> [u8] {
  name.flat_map(byte => if byte == '"' { [byte, byte] } else { [byte] })
}

spec fn last_cells(measured: Rgb, is_pinned: Bool) -> [u8] {
  opaque

  ",#".bytes + color.hex_text(measured) + if is_pinned { ",yes\n".bytes } else { ",no\n".bytes }
}

spec fn lines_of(plan: Wall, lots: Stock, panel: Panel, first: Int, end: Int) -> [u8] {
  decreases end - first

  if end <= first {
    []
  } else {
    lines_of(plan, lots, panel, first, end - 1) + line_of(plan, lots, panel, end - 1)
  }
}

// For proofs, what's passed on is a list of its bytes, with this after the end of each file.
const end_of_file = -1

spec fn as_output(bytes: [u8]) -> [Int] { bytes.map(byte => Int(byte)) }

// A panel's lines `first..end`, with the header if they start its list, and the end if they end it.
spec fn part_of_list(plan: Wall, lots: Stock, panel: Panel, first: Int, end: Int) -> [Int] {
  as_output((if first == 0 { header.bytes } else { [] }) + lines_of(plan, lots, panel, first, end))
    + if end == panel.line_count() { [end_of_file] } else { [] }
}

// The lines `from..to` of the whole sequence.
spec fn output_for(plan: Wall, lots: Stock, grid: Grid, from: Int, to: Int) -> [Int] {
  decreases to - from

  if to <= from { return [] }
  panel = grid.panel_of(to - 1)
  line = to - 1 - grid.first_line(panel)
  output_for(plan, lots, grid, from, to - 1) + part_of_list(plan, lots, panel, line, line + 1)
}

// A panel's part of the sequence is its whole list: the header, a line for each of its positions,
// and the end of the file.
pub proof fn panel_gets_its_list(plan: Wall, lots: Stock, grid: Grid, panel: Panel) {
  require grid.has_panel(panel)

  spec from = grid.first_line(panel)
  claim output_for(plan, lots, grid, from, from + panel.line_count())
    == as_output(header.bytes + lines_of(plan, lots, panel, 0, panel.line_count())) + [end_of_file]

  output_within_panel(plan, lots, grid, panel, from, 0, panel.line_count())
}

// A number that counts from 1, and a comma. It's always copied whole, which is quicker.
type Label { text: [u8; 16], size: Size } where size <= 11

spec fn Label.cell(self) -> [u8] { @text[..@size] }

fn Label.new(index: Size) -> Label {
  claim result.cell() == number_cell(index)

  number = u32(index + 1)
  var text = [u8(','); 16], left = number
  digits = number.ilog10() + 1
  proof digits_are_counted(number)
  for at in reverse 0..digits {
    invariant digits_of(left).size == at and digits_of(left) + text[at..digits] == digits_of(number)

    (text[at], left) = ('0' + u8(left % 10), left / 10)
  }

  Label { text, size: digits + 1 }
}

// `bytes` have been written at `start`, after what was there, and end at `end`.
spec fn is_added(out: [u8], end: Int, before: [u8], start: Int, bytes: [u8]) -> Bool {
  0 <= start <= end <= out.size
    and out.size == before.size
    and out[..end] == before[..start] + bytes
}

inline fn Label.write(self, edit out: [u8], edit at: Size) {
  claim is_added(out, at, old out, old at, @cell())

  out[at..at + 16].copy_from(@text)
  at += @size
}

inline fn write_name(name: [u8], may_quote: Bool, edit out: [u8], edit at: Size) {
  claim is_added(out, at, old out, old at, name_cell(name, may_quote))

  if may_quote and name.find_in(stock.quoted_characters) is not none {
    quoted = quote(name)
    out[at..at + quoted.size].copy_from(quoted)
    at += quoted.size
  } else {
    out[at..at + name.size].copy_from(name)
    at += name.size
  }
}

fn quote(name: [u8]) -> List<u8> {
  claim result == "\"".bytes + with_quotes_doubled(name) + "\"".bytes

  var quoted = List<u8>()
  quoted.reserve(2 * name.size + 2)
  quoted.push('"')
  for byte in name {
    if byte == '"' { quoted.push(byte) }
    quoted.push(byte)
  }

  quoted.push('"')
  quoted
}

const ending = ",no\n".bytes.load_le64_padded()
const pinned_ending = ",yes\n".bytes.load_le64_padded()

inline fn write_last_cells(measured: Rgb, is_pinned: Bool, edit out: [u8], edit at: Size) {
  claim is_added(out, at, old out, old at, last_cells(measured, is_pinned))

  out.store_le64(at, (color.hex_digits(measured) << 16) | u64(",#".bytes.load_le16(0)))
  out.store_le64(at + 8, if is_pinned { pinned_ending } else { ending })
  at += 12 + Int(is_pinned)
}

// The buffers for writing lists. `out` has `size` bytes that haven't been passed on.
pub type Formatter {
  out: List<u8> = [],
  size: Size = 0,
  columns: List<(Label, Label)> = [],
  passed_on: ProofOnly<List<Int>> = proof_only([]),
}
  claim @size <= @out.size

pub fn Formatter.new() -> Formatter { Formatter {} }

// All that it has written so far.
pub spec fn Formatter.output(self) -> [Int] { @passed_on + as_output(@out[..@size]) }

// Nothing else calls `add`, so `passed_on` is just what that was given.
inline fn Formatter.flush<E>(edit self, is_end: Bool, add: fn([u8], Bool) fails E) {
  claim if succeeds {
    @size == 0 and @output() == (old self).output() + if is_end { [end_of_file] } else { [] }
  }

  claim @columns == old @columns

  add(@out[..@size], is_end)
  @passed_on = proof_only(@output() + if is_end { [end_of_file] } else { [] })
  @size = 0
}

// Passes `add` the lines `from..to` of the sequence, in pieces, and says which pieces end a list.
// A list has a header, and then a line for each position in reading order.
pub fn Formatter.write_lines<E>(
  edit self,
  plan: Wall,
  lots: Stock,
  grid: Grid,
  from: Size,
  to: Size,
  add: fn([u8], Bool) fails E,
) {
  require @size == 0
  claim if succeeds {
    @size == 0 and @output() == (old self).output() + output_for(plan, lots, grid, from, to)
  }

  var next = from
  while next < to {
    invariant @output() == (old self).output() + output_for(plan, lots, grid, from, next)

    (panel, first) = grid.locate(next)
    end = min(panel.area(), first + to - next)
    @write_part(plan, lots, panel, first, end, add)
    proof output_within_panel(plan, lots, grid, panel, from, first, end)
    next += end - first
  }
}

// Passes on a panel's lines `first..end`.
fn Formatter.write_part<E>(
  edit self,
  plan: Wall,
  lots: Stock,
  panel: Panel,
  first: Size,
  end: Size,
  add: fn([u8], Bool) fails E,
) {
  proved require @size == 0 and first < end and panel.left < panel.right
  claim if succeeds {
    @size == 0 and @output() == (old self).output() + part_of_list(plan, lots, panel, first, end)
  }

  if first == 0 {
    @out.grow_to(header.size, 0)
    @out[..header.size].copy_from(header)
    @size = header.size
  }

  spec started = @output()
  prove started == (old self).output() + as_output(if first == 0 { header.bytes } else { [] })
  var columns = replace(edit @columns, [])
  label_columns(edit columns, panel, first, end)
  var line = first
  while line < end {
    invariant first <= line <= end
      and @output() == started + as_output(lines_of(plan, lots, panel, first, line))

    if plan.layout.is_opening(panel.cell_for(line, plan.layout)) {
      line += 1
      continue
    }

    run = Run(plan, lots, panel, columns, first, line, end)
    @write_run(run, plan, lots, add)
    proof run_continues(run, plan, lots, panel, first, line, run.records.size)
    line += run.records.size
  }

  @columns = columns
  @flush(end == panel.area(), add)
}

// The columns' labels repeat from row to row. They start with the first line's.
inline fn label_columns(edit columns: List<(Label, Label)>, panel: Panel, first: Size, end: Size) {
  proved require panel.left < panel.right
  claim are_labels_for(columns, panel, first)

  width = panel.width()
  columns.clear()
  for i in 0..min(width, end - first) {
    column = (first + i) % width
    columns.push((Label(panel.left + column), Label(column)))
  }
}

inline fn Formatter.write_run<E>(
  edit self,
  run: Run,
  plan: Wall,
  lots: Stock,
  add: fn([u8], Bool) fails E,
) {
  claim if succeeds {
    @output()
      == (old self).output() + as_output(run.lines(plan, lots.needs_quotes, run.records.size))
  }

  var done: Size = 0
  while done < run.records.size {
    invariant @output() == (old self).output() + as_output(run.lines(plan, lots.needs_quotes, done))

    if @size >= flush_size { @flush(false, add) }
    @out.grow_to(flush_size + line_margin + 2 * lots.longest_name, 0)
    (done, @size) = run.write(plan, lots.needs_quotes, done, edit @out, @size)
  }
}

// Successive positions in a row of a panel.
type Run {
  rows: (Label, Label),
  columns: [(Label, Label)],
  records: List<Record>,
  first_position: Size,
} where columns.size == records.size

// The run that starts at a panel's `line`, and ends by `end` or at an opening. The labels start
// at the line `first`.
inline fn Run.new(
  plan: Wall,
  lots: Stock,
  panel: Panel,
  labels: [(Label, Label)],
  first: Size,
  line: Size,
  end: Size,
) -> Run {
  proved require first <= line < end
    and panel.left < panel.right
    and are_labels_for(labels, panel, first)
  claim line + result.records.size <= end
  claim every i in 0..result.records.size {
    result.line(plan, lots.needs_quotes, i) == line_of(plan, lots, panel, line + i)
  }

  width = panel.width()
  (row, column, label) = (line / width, line % width, (line - first) % width)
  cell = panel.cell_for(line, plan.layout)
  count = plan.layout.run_from(cell, min(min(end - line, batch_size), width - max(column, label)))
  first_position = plan.layout.positions_before(cell)
  run = Run {
    rows: (Label(panel.top + row), Label(row)),
    columns: labels[label..label + count],
    records: lots.fetch(plan.tiles[first_position..first_position + count]),
    first_position,
  }

  prove every i in 0..count {
    run.line(plan, lots.needs_quotes, i) == line_of(plan, lots, panel, line + i)
  } by {
    labels_repeat(first, line, i, width)
    unfold line_of(plan, lots, panel, line + i)
    unfold run.line(plan, lots.needs_quotes, i)
  }

  run
}

// Writes lines from the one numbered `first`, at `start`, until it's time to flush. Returns the
// next line's number, and where it would go.
fn Run.write(
  self,
  plan: Wall,
  may_quote: Bool,
  first: Size,
  edit out: [u8],
  start: Size,
) -> (Size, Size) {
  spec earlier = @lines(plan, may_quote, first)
  proved require first <= @records.size and start <= out.size
  claim first <= result.0 <= @records.size
    and earlier.is_prefix_of(@lines(plan, may_quote, result.0))
  claim is_added(out, result.1, old out, start, @lines(plan, may_quote, result.0)[earlier.size..])

  var at = start
  for i in first..@records.size {
    if at >= flush_size { return (i, at) }
    @write_line(plan, may_quote, i, edit out, edit at)
  }

  (@records.size, at)
}

inline fn Run.write_line(
  self,
  plan: Wall,
  may_quote: Bool,
  i: Size,
  edit out: [u8],
  edit at: Size,
) {
  claim is_added(out, at, old out, old at, @line(plan, may_quote, i))

  (record, column) = (@records[i], @columns[i])
  @rows.0.write(edit out, edit at)
  column.0.write(edit out, edit at)
  @rows.1.write(edit out, edit at)
  column.1.write(edit out, edit at)
  write_name(record.name(), may_quote, edit out, edit at)
  write_last_cells(record.color(), plan.is_pinned(@first_position + i), edit out, edit at)
}
