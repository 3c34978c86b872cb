// Reads a CSV file that has a header, in pieces that any core can parse.
//
// No cell that we read may span lines, so a piece is some whole lines. Nearly every line is plain
// text with commas in it. Blank rows are skipped. The csv library reads the header and any other
// line, so it has the last word on quoting and on what's wrong with a row.
import csv
import io
import masks
import ./problem { Problem, refuse }

// A column that a reader wants. An optional one has the text that stands in when it's absent.
pub data Column { name: Str, fallback: Str? = none }

// `places` says which of a row's `width` cells are in the `n` columns that are read.
type Header<n> { line: List<u8>, width: Size, places: [Size?; n] }

// Small enough to stay in a core's cache.
pub const piece_size = 1 << 19

// Lines are scanned in blocks, so a piece's text is followed by a block of zeros.
const block_size = 64

// The csv library refuses a row of about twice this size.
const longest_plain_line = 1 << 19

pub type Piece<n> { header: Header<n>, first_line: Size, text: List<u8> }

pub type Sheet<n> { input: io.Reader, header: Header<n>, lines_read: Size, piece_size: Size }

// Columns that aren't read may share a name. `locate` refuses a repeat of one that is.
fn new_reader() -> csv.LineReader {
  header_rules = csv.HeaderRules { duplicate_names: :first }
  csv.named_line_reader_with(csv.Options { header_rules })
}

// Reads the header.
pub fn Sheet.new<n>(
  take input: io.Reader,
  columns: [Column; n],
  size: Size = piece_size,
) -> Sheet<n> {
  require size > 0 and columns[0].fallback is none

  var rows = new_reader(), line_number = 0
  loop {
    line = input.read_line() else refuse("it's empty")
    line_number += 1
    _ = add_line(edit rows, line, line_number)
    if rows.names.is_empty() { continue }
    header = Header { line, width: rows.names.size, places: locate(columns, rows.names) }
    return Sheet { input, header, lines_read: line_number, piece_size: size }
  }
}

// `index` is into the columns that the sheet was opened with.
pub fn Sheet.has_column(self, index: Size) -> Bool { @header.places[index] is not none }

type CellState = at_start | unquoted | in_quotes | after_quotes

// Takes the next byte of a blank row. It's none if the byte is content, or isn't valid CSV there.
table after_blank(state: CellState, byte: u8) -> CellState? {
  :in_quotes             | ' ' or '\t' or 0x0c or '\r' => :in_quotes
  :in_quotes             | '"'                         => :after_quotes
  :in_quotes             | _                           => none
  :at_start              | '"'                         => :in_quotes
  :at_start or :unquoted | ' ' or '\t' or 0x0c         => :unquoted
  _                      | ','                         => :at_start
  _                      | _                           => none
}

// Whether a line, without its ending, is valid CSV whose cells are all empty once trimmed.
inline fn is_blank(line: [u8]) -> Bool {
  claim if result { line.all(byte => byte.is_space() or byte is ',' | '"') }
  claim if line.all(byte => byte is ' ' | ',') { result }

  var state = CellState.at_start
  for byte in line { state = after_blank(state, byte) else return false }
  state is not :in_quotes
}

// Returns whether the line is a row that isn't blank.
fn add_line(edit rows: csv.LineReader, line: [u8], line_number: Size) -> Bool {
  // The library only skips a line that's empty.
  match rows.add_line(if is_blank(line) { [] } else { line }) {
    :need_input if rows.is_mid_row() => refuse("line {line_number}: a quote isn't closed")
    :need_input => false
    :invalid(reason) => refuse("line {line_number}: {reason.message()}")
    :row => true
  }
}

fn locate<n>(columns: [Column; n], header: [Text]) -> [Size?; n] {
  names = header.map(name => name.trim().lower_ascii())
  var places: [Size?; n] = [none; n]
  for i, column in columns {
    times = names.count(name => name == column.name)
    if times > 1 { refuse("the header has the column \"{column.name}\" twice") }
    if times == 0 and column.fallback is none {
      refuse("the header has no column \"{column.name}\"")
    }

    if names.find_where(name => name == column.name) is some(place) { places[i] = place }
  }

  places
}

simd fn count_lines(text: [u8]) -> Int {
  var count = 0, at: Size = 0
  while at + block_size <= text.size {
    count += masks.bitmask_x64(k => text[at + k] == '\n').count_ones()
    at += block_size
  }

  count
}

// Returns none at the end of the file.
pub fn Sheet.next_piece(edit self) -> Piece<n>? {
  var wanted = @piece_size
  loop {
    available = @input.fill(wanted)
    if available == 0 { return none }
    buffered = @input.buffered().first_items(wanted)
    size = if available < wanted { available } else { (buffered.find_last('\n') else -1) + 1 }
    if size == 0 {
      wanted *= 2
      continue
    }

    var text = List<u8>()
    text.reserve_exact(size + block_size)
    text.extend(buffered[..size])
    text.grow_by(block_size, 0)
    @input.skip(size)
    first_line = @lines_read + 1
    @lines_read += count_lines(text)
    return Piece { header: @header, first_line, text }
  }
}

// The piece's size in bytes.
pub fn Piece.size(self) -> Int { @text.size - block_size }

// A row's cells in the columns that are read, trimmed. They're valid UTF-8. If it `is_plain`, they
// have no control character, comma or quote.
pub data Row<n> { cells: [[u8]; n], line_number: Size, is_plain: Bool }

// If the line at `start` is plain and has the right number of cells, this sets `bounds` to where
// each of them starts, and then one more than where the last ends. It returns the next line's
// start.
inline fn split_plain_line(text: [u8], start: Size, edit bounds: [Size]) -> Size? {
  var at = start, count = 1
  bounds[0] = start
  while at + block_size < text.size and at - start < longest_plain_line {
    special = masks.bitmask_x64(k => {
      // The control characters U+0080 to U+009F take two bytes.
      (byte, next) = (text[at + k], text[at + k + 1])
      (byte < ' ') | (byte == '"') | (byte == 0x7f) | ((byte == 0xc2) & (next < 0xa0))
    })

    var commas = masks.bitmask_x64(k => text[at + k] == ',') & (special ^ (special -% 1))
    if count + commas.count_ones() >= bounds.size { return none }
    while commas != 0 {
      bounds[count] = at + masks.first_set_bit(commas) + 1
      (count, commas) = (count + 1, masks.clear_first_set_bit(commas))
    }

    if special == 0 {
      at += block_size
      continue
    }

    if count != bounds.size - 1 { return none }
    end = at + masks.first_set_bit(special)
    bounds[count] = end + 1
    if text[end] == '\n' { return end + 1 }
    return if text[end..].starts_with("\r\n") { end + 2 } else { none }
  }

  none
}

inline fn plain_cell(text: [u8], bounds: [Size], place: Size?, column: Column) -> [u8] {
  if place is some(at) { trimmed_cell(text, bounds, at) } else { fallback(column) }
}

inline fn trimmed_cell(text: [u8], bounds: [Size], at: Size) -> [u8] {
  cell = text[bounds[at]..bounds[at + 1] - 1]
  if cell.size > 0 and cell[0] != ' ' and cell[cell.size - 1] != ' ' { cell } else { cell.trim() }
}

inline fn filled_cell(text: [u8], bounds: [Size], at: Size) -> [u8]? {
  cell = trimmed_cell(text, bounds, at)
  if cell.is_empty() { none } else { cell }
}

fn parsed_cell(row: [Text], place: Size?, column: Column) -> [u8] {
  if place is some(at) { row[at].trim().bytes } else { fallback(column) }
}

inline fn fallback(column: Column) -> [u8] {
  (column.fallback else panic("only an optional column can be absent")).bytes
}

// Returns a reader that has been given the header, as the file's own reader was.
fn Header.reader(self) -> csv.LineReader {
  var rows = new_reader()
  _ = rows.add_line(@line)
  rows
}

// Passes `rows` the line at `start`. Returns whether it's a row, and where the next line starts.
fn Piece.parse_line(
  self,
  start: Size,
  line_number: Size,
  edit rows: csv.LineReader,
) -> (Bool, Size) {
  (line, rest) = @text[start..@size()].cut('\n')
  content = if rest is none { line } else { line.strip_suffix("\r") else line }
  (add_line(edit rows, content, line_number), start + line.size + 1)
}

// Calls `handle` with each row that isn't blank, and adds the line's number to any problem. Call it
// in a `simd fn`.
pub inline fn Piece.each_row(self, columns: [Column; n], handle: fn(Row<n>) fails Problem) {
  (text, places) = (@text[..], @header.places)
  first_place = places[0] else panic("the first column isn't optional")
  is_utf8 = text.utf8() is not none
  var bounds = List<Size>.filled(@header.width + 1, 0), parser: csv.LineReader? = none
  var start: Size = 0, line_number = @first_line
  while start < @size() {
    // A row whose first column is empty may be blank, so that's left to `parse_line` too.
    if is_utf8
        and split_plain_line(text, start, edit bounds) is some(next)
        and filled_cell(text, bounds, first_place) is some(first) {
      var cells = [first; n]
      for i in 1..n { cells[i] = plain_cell(text, bounds, places[i], columns[i]) }
      handle(Row { cells, line_number, is_plain: true }) catch e { fail on_line(line_number, e) }
      start = next
    } else {
      if parser is none { parser = @header.reader() }
      edit rows = parser else panic("it has just been made")
      (is_row, next) = @parse_line(start, line_number, edit rows)
      if is_row {
        var cells = [parsed_cell(rows.row, places[0], columns[0]); n]
        for i in 1..n { cells[i] = parsed_cell(rows.row, places[i], columns[i]) }
        handle(Row { cells, line_number, is_plain: false }) catch e { fail on_line(line_number, e) }
      }

      start = next
    }

    line_number += 1
  }
}

pub fn on_line(line_number: Size, problem: Problem) -> Problem {
  Problem { message: "line {line_number}: {problem.message}" }
}
