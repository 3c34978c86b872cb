import system { FakeDisk }
import ./color { Rgb }
import ./picture { Picture, Shape }
import ./samples

with Fs, Disk, FileInfo, FileControl = FakeDisk.new()

fn describe_files(files: [Text], lots: Stock, site: Layout, piece_size: Size) -> Text {
  var paths = List<Path>()
  for i, lines in files {
    paths.push("pins{i}.csv")
    if lines != "missing" { io.save("pins{i}.csv", "row,column,tile\n{lines}") }
  }

  pins = read_pins(paths, lots, NameIndex(lots), site, piece_size) catch BadFile(bad) {
    :refused(problem) = bad.cause else return "file {bad.file} is unreadable"
    return if files.size > 1 { "file {bad.file}: {problem.message}" } else { problem.message }
  }

  var listed = List<Text>()
  for position in pins.in_pages(0, pins.pinned.size) {
    listed.push("{position}={pins.pinned_lot(position)}")
  }

  expect pins.count == listed.size
  listed.join(" ")
}

// Returns these lines' pins on a wall of 3 by 2, as positions and lots, or else why they're
// refused.
fn describe(lines: Str) -> Text {
  lots = samples.stock_of([(0, 1), (0, 5), (0, 0)])
  describe_files([lines], lots, samples.full_wall(3, 2), each(8, 1000))
}

test describe {
  ""                       => ""
  "1,1,t1\n2,3,t0\n2,1,t1" => "0=1 3=1 5=0"
  "1,2,t0\n1,2,t0"         => "1=0"
  "1,2,t0\n1,2,t1"         => "line 3: \"t0\" is already pinned there"
  "1,1,t0\n1,2,t0"         => "line 3: \"t0\" is pinned more often than the 1 in the stock"
  "1,1,t2"                 => "line 2: \"t2\" is pinned more often than the 0 in the stock"
  "1,1,t3"                 => "line 2: the stock has no tile \"t3\""
  "0,1,t1"                 => "line 2: \"0\" isn't a row from 1 to 2"
  "+1,000000002,t1"        => "1=1"
  ",1,t1"                  => "line 2: \"\" isn't a row from 1 to 2"
  "1,1,t3\n0,1,t1"         => "line 2: the stock has no tile \"t3\""
  "1,1,t2\n1,1,t3"         => "line 2: \"t2\" is pinned more often than the 0 in the stock"
  "3,1,t1"                 => "line 2: \"3\" isn't a row from 1 to 2"
  "1,4,t1"                 => "line 2: \"4\" isn't a column from 1 to 3"
}

test "pins count over the whole rectangle, and can't be on an opening" {
  (lots, size) = (samples.stock_of([(0, 4)]), each(8, 1000))
  pixels: List<Rgb> = [0, 0xffffff, 0xffffff, 0xffffff, 0, 0xffffff]
  site = Layout.of_drawing(Picture { shape: Shape { width: 3, height: 2 }, pixels })
  expect describe_files(["1,2,t0\n2,3,t0"], lots, site, size) == "0=0 3=0"
  expect describe_files(["2,3,t0\n\n2,2,t0"], lots, site, size)
    == "line 4: row 2, column 2 is an opening"
}

test "of several files, the first mistake is reported" {
  lots = samples.stock_of([(0, 1), (0, 5)])
  (site, size) = (samples.full_wall(3, 2), each(8, 30, 1000))
  expect describe_files(["1,1,t0", "", "1,1,t0\n2,2,t1"], lots, site, size) == "0=0 4=1"
  expect describe_files(["1,1,t0", "1,1,t1", "\"", "missing"], lots, site, size)
    == "file 1: line 2: \"t0\" is already pinned there"
  expect describe_files(["", "", "", "", "missing", "\""], lots, site, size)
    == "file 4 is unreadable"
}

test "many pins are all found, up to a name that isn't in the stock" {
  lots = samples.stock_of(List<(Rgb, u32)>.filled(600, (0, 1)))
  (site, size) = (samples.full_wall(30, 20), each(100, 100_000))
  lines = List.filled_by(600, i => "{i / 30 + 1},{i % 30 + 1},t{i * 7 % 600}").join("\n")
  expect describe_files([lines], lots, site, size)
    == List.filled_by(600, i => "{i}={i * 7 % 600}").join(" ")
  expect describe_files([lines.replace(",t300\n", ",t600\n")], lots, site, size)
    == "line 302: the stock has no tile \"t600\""
}

test "blank rows never change the pins, in small files or large" (seed: u16) {
  expect describe(samples.with_blank_rows(seed, "1,1,t1\n2,3,t0\n2,1,t1")) == "0=1 3=1 5=0"
}
