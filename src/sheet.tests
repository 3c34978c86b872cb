import sim
import system { FakeDisk }
import ./samples

with Fs, Disk, FileInfo, FileControl = FakeDisk.new()

fn plain_is_blank(line: [u8]) -> Bool {
  text = "{line.utf8_lossy()}\r\n"
  var reader = csv.reader_with_blank_lines(text, ',')
  (reader.next() catch _ { false }) and reader.row.all(cell => cell.trim().is_empty())
}

// A plain reader, which gives every line to the csv library.
fn plain_each_row(take input: io.Reader, columns: [Column; 3], handle: fn([Str; 3]) fails Problem) {
  header_rules = csv.HeaderRules { duplicate_names: :first }
  var rows = csv.named_line_reader_with(csv.Options { header_rules }), places: [Int?; 3]? = none
  input.each_line(line => match rows.add_line(if plain_is_blank(line) { [] } else { line }) {
    :need_input => {
      // No cell that we read may span lines, so an open quote is reported where it starts.
      if rows.is_mid_row() { refuse("line {rows.line}: a quote isn't closed") }
      if places is none and not rows.names.is_empty() { places = plain_locate(columns, rows.names) }
    }
    :invalid(reason) => refuse("line {rows.error_line()}: {reason.message()}")
    :row => {
      found = places else panic("the header comes before any row")
      cells = [
        old_cell(rows.row, found[0], columns[0]),
        old_cell(rows.row, found[1], columns[1]),
        old_cell(rows.row, found[2], columns[2]),
      ]

      handle(cells) catch e { refuse("line {rows.line}: {e.message}") }
    }
  })

  if places is none { refuse("it's empty") }
}

fn plain_locate(columns: [Column; 3], header: [Text]) -> [Int?; 3] {
  names = header.map(name => name.trim().lower_ascii())
  var places: [Int?; 3] = [none; 3]
  for i, column in columns {
    times = names.count(name => name == column.name)
    if times > 1 { refuse("the header has the column \"{column.name}\" twice") }
    if times == 0 and column.fallback is none {
      refuse("the header has no column \"{column.name}\"")
    }

    places[i] = names.find_where(name => name == column.name)
  }

  places
}

fn old_cell(row: [Text], place: Int?, column: Column) -> Str {
  if place is some(at) { return row[at].trim() }
  column.fallback else panic("only an optional column can be absent")
}

fn columns() -> [Column; 3] {
  [Column { name: "a" }, Column { name: "b" }, Column { name: "c", fallback: "none" }]
}

fn note_row(edit seen: List<Text>, cells: [[u8]; 3]) {
  if cells[0] == "stop".bytes { refuse("it says stop") }
  seen.push(
    cells.map(cell => cell.utf8() else panic("a cell is UTF-8")).map(cell => "<{cell}>").join("")
  )
}

// Both readers have to find the same rows, and then the same problem. Returns those.
fn read_both_ways(file: [u8], size: Size) -> List<Text> {
  io.save("sheet.csv", file)
  var expected = List<Text>(), seen = List<Text>()
  plain_each_row(io.reader("sheet.csv"), columns(), ([a, b, c]) => {
    note_row(edit expected, [a.bytes, b.bytes, c.bytes])
  }) catch Problem(e) {
    expected.push(e.message)
  }

  {
    var source = Sheet(io.reader("sheet.csv"), columns(), size)
    while source.next_piece() is some(piece) {
      piece.each_row(columns(), row => note_row(edit seen, row.cells))
    }
  } catch Problem(e) {
    seen.push(e.message)
  }

  expect seen == expected
  seen
}

fn any_cell() -> List<u8> {
  if Sim.below(25) == 0 {
    return [sim.one_of([u8('"'), '\r', 0, 0x7f, 0xff, 0xc3, ','])]
  }

  long = "x".repeat(Sim.below(140))
  cells: List<Text> = [
    "",
    " ",
    "7",
    " a b ",
    "grès",
    "\t1",
    "\"q, \"\"r\"\"\"",
    "\u{feff}z",
    "tile",
    long,
  ]
  copy (if Sim.below(90) == 0 { "stop" } else { cells[Sim.below(cells.size)] }).bytes
}

test "generated files read as they do with the csv library alone" (lines: u8, size: u8) {
  (header, width) =
    sim.one_of([("a,b", 2), ("B, x ,A,c", 4), ("\u{feff}\"a\",b,c", 3), ("\u{feff}x,x,a,b", 4)])
  var file = concat([sim.one_of(["", "", "\n", "\r\n\n"]), header])
  for _ in 0..lines % 12 {
    file.extend(sim.one_of(["\n", "\n", "\n", "\r\n", "\r\n", "\n\n"]))
    file.extend(List.filled_by(width - Int(Sim.below(30) == 0), _ => any_cell()).join(","))
  }

  file.extend(sim.one_of(["", "\n", "\r\n", "\r", "\r\r\n"]))
  _ = read_both_ways(file, 1 + Int(size) * each(1, 40))
}

test "any bytes read as they do with the csv library alone" (bytes: [u8], size: u8) {
  _ = read_both_ways(concat([each("", "a,b\n"), bytes]), 1 + Int(size))
}

test "other columns change nothing, whatever they're called and wherever they are" (extras: u8) {
  var lines: List<List<Text>> = [["a", "b"], ["1", "2"], ["\"3\"", "4"]]
  others: List<Text> = ["", " ", "x", "X", " x", "ab", "\"x\"", "\"a,b\"", "grès", "stop"]
  for _ in 0..extras % 8 {
    at = Sim.below(lines[0].size + 1)
    for edit cells in lines { cells.insert(at, others[Sim.below(others.size)]) }
  }

  expect read_both_ways(lines.map(cells => cells.join(",")).join("\n"), each(1, 1000))
    == ["<1><2><none>", "<3><4><none>"]
}

test "a column that is read may not be there twice" {
  (name, again) = each(("a", "a"), ("b", " B"), ("c", "\"c\""))
  expect read_both_ways("a,b,c,{again}\n1,2,3,4\n", 1000)
    == ["the header has the column \"{name}\" twice"]
}

test "a line may end anywhere in a block" {
  name = "x".repeat(each(59, 60, 61, 62, 63, 64, 125, 126))
  ending = each("\n", "\r\n")
  expect read_both_ways("a,b\n{name},1{ending}2,{name}{ending}", 1000)
    == ["<{name}><1><none>", "<2><{name}><none>"]
}

test "a row may have a mebibyte, and no more" {
  set_time_limit(120s)
  size = each(longest_plain_line - 9, (1 << 20) - 9, 1 << 20)
  seen = read_both_ways("a,b\n1,{"x".repeat(size)}\n", piece_size)
  expect seen[0].starts_with("line 2: ") == (size == 1 << 20)
}

test "blank rows change only the line numbers, and no other row is skipped" (seed: u16, size: u8) {
  rows: List<Text> = ["1,2,3", "1,,", " ,2,", ",,3", "\"\",,\",\"", "\"\"\"\",,", ",,\u{a0}"]
  file = samples.with_blank_rows(seed, "a,b,x\n{rows.join("\n")}\nstop,,")
  last_line = file.cut_text("stop").0.count("\n") + 1
  expect read_both_ways("{each("", "\u{feff}")}{file}", 1 + Int(size) * each(1, 40)) == [
    "<1><2><none>",
    "<1><><none>",
    "<><2><none>",
    "<><><none>",
    "<><><none>",
    "<\"><><none>",
    "<><><none>",
    "line {last_line}: it says stop",
  ]
}

test "every short line reads as it does with the csv library alone, above the header or below" {
  (before, after) = each(("", "\na,b\n1,2"), ("a,b\n", "\n1,2"), ("a,b\n", ""))
  alphabet = " ,\"\rx".bytes
  for size in 0..=5 {
    for number in 0..alphabet.size.pow(size) {
      line = List.filled_by(size, i => alphabet[number / alphabet.size.pow(i) % alphabet.size])
      _ = read_both_ways(concat([before, line, after]), 1000)
    }
  }
}

test "a row that isn't valid CSV is refused, however little it has" {
  (line, reason) = each(
    (" \"\",", "an unquoted cell contains a quote"),
    ("\"\" ,", "there's text after a cell's closing quote"),
    ("\"\n\",", "a quote isn't closed"),
    ("\r,", "a CR isn't followed by an LF"),
  )

  expect read_both_ways("a,b\n{line}\n", 1000) == ["line 2: {reason}"]
}

test "a blank row may have any number of cells" {
  io.save("sheet.csv", "{",".repeat(1 << 21)}\na,b\n{",".repeat(1 << 21)}\n1,2\n")
  var source = Sheet(io.reader("sheet.csv"), columns()), lines = List<Int>()
  while source.next_piece() is some(piece) {
    piece.each_row(columns(), row => lines.push(row.line_number))
  }

  expect lines == [4]
}
