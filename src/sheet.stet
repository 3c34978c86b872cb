// Reads a CSV file that has a header, a row at a time.
import csv
import io
import ./problem { Problem, refuse }

// A column that a reader wants. An optional one has the text that stands in when it's absent.
pub data Column { name: Str, fallback: Str? = none }

// Calls `handle` with each row's cells in the three columns, trimmed. Other columns are ignored.
pub fn each_row(take input: io.Reader, columns: [Column; 3], handle: fn([Str; 3]) fails Problem) {
  var rows = csv.named_line_reader(','), places: [Int?; 3]? = none
  input.each_line(line => match rows.add_line(line) {
    :need_input => {
      // No cell that we read may span lines, so an open quote is reported where it starts.
      if rows.is_mid_row() { refuse("line {rows.line}: a quote isn't closed") }
      if places is none and not rows.names.is_empty() { places = locate(columns, rows.names) }
    }
    :invalid(reason) => refuse("line {rows.error_line()}: {reason.message()}")
    :row => {
      found = places else panic("the header comes before any row")
      cells = [
        cell(rows.row, found[0], columns[0]),
        cell(rows.row, found[1], columns[1]),
        cell(rows.row, found[2], columns[2]),
      ]

      handle(cells) catch e { refuse("line {rows.line}: {e.message}") }
    }
  })

  if places is none { refuse("it's empty") }
}

fn locate(columns: [Column; 3], header: [Text]) -> [Int?; 3] {
  names = header.map(name => name.trim().lower_ascii())
  var places: [Int?; 3] = [none; 3]
  for i, column in columns {
    times = names.count(name => name == column.name)
    if times > 1 { refuse("the header has the column \"{column.name}\" twice") }
    if times == 0 and column.fallback is none {
      refuse("the header has no column \"{column.name}\"")
    }

    places[i] = names.find_where(name => name == column.name)
  }

  places
}

fn cell(row: [Text], place: Int?, column: Column) -> Str {
  if place is some(at) { return row[at].trim() }
  column.fallback else panic("only an optional column can be absent")
}
