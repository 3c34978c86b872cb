import random
import system { FakeDisk, FakeEnv }
import ./color { Rgb }
import ./picture { Picture, Shape }
import ./samples

with Fs, Disk, FileInfo, FileControl = FakeDisk.new()

data CommandLine { files: List<cli.File> }

CommandLine is cli.Cli { files as "FILE" }

// A cli.File can only come from a command line.
fn files_named(arguments: [Text]) -> List<cli.File> {
  with Env = FakeEnv { arguments, trusts_arguments: true } { cli.given<CommandLine>().files }
}

fn describe_files(
  files: [Text],
  lots: Stock,
  layout: Layout,
  piece_size: Size,
  header: Str = "row,column,tile",
) -> Text {
  for i, lines in files {
    if lines != "missing" { io.save("pins{i}.csv", "{header}\n{lines}") }
  }

  named = files_named(List.filled_by(files.size, i => "pins{i}.csv"))
  pins = read_pins(named, lots, NameIndex(lots), layout, piece_size) catch Failure(e) {
    if e.reason is not :refused { return "{e.reason}: {e.message}" }
    return if files.size > 1 { e.message } else { e.message.trim_prefix("pins0.csv: ") }
  }

  var listed = List<Text>()
  for position in pins.in_pages(0, pins.pinned.size) {
    listed.push("{position}={pins.pinned_lot(position)}")
  }

  expect pins.count == listed.size
  listed.join(" ")
}

// Returns these lines' pins on a wall of 3 by 2, as positions and lots, or else why they're
// refused.
fn describe(lines: Str) -> Text {
  lots = samples.stock_of([(0, 1), (0, 5), (0, 0)])
  describe_files([lines], lots, samples.full_wall(3, 2), each(8, 1000))
}

test describe {
  ""                       => ""
  "1,1,t1\n2,3,t0\n2,1,t1" => "0=1 3=1 5=0"
  "1,2,t0\n1,2,t0"         => "1=0"
  "1,2,t0\n1,2,t1"         => "line 3: \"t0\" is already pinned there"
  "1,1,t0\n1,2,t0"         => "line 3: \"t0\" is pinned more often than the 1 in the stock"
  "1,1,t2"                 => "line 2: \"t2\" is pinned more often than the 0 in the stock"
  "1,1,t3"                 => "line 2: the stock has no tile \"t3\""
  "0,1,t1"                 => "line 2: \"0\" isn't a row from 1 to 2"
  "+1,000000002,t1"        => "1=1"
  ",1,t1"                  => "line 2: \"\" isn't a row from 1 to 2"
  "1,1,t3\n0,1,t1"         => "line 2: the stock has no tile \"t3\""
  "1,1,t2\n1,1,t3"         => "line 2: \"t2\" is pinned more often than the 0 in the stock"
  "3,1,t1"                 => "line 2: \"3\" isn't a row from 1 to 2"
  "1,4,t1"                 => "line 2: \"4\" isn't a column from 1 to 3"
}

test "pins count over the whole rectangle, and can't be on an opening" {
  (lots, size) = (samples.stock_of([(0, 4)]), each(8, 1000))
  pixels: List<Rgb> = [0, 0xffffff, 0xffffff, 0xffffff, 0, 0xffffff]
  layout = Layout.of_drawing(Picture { shape: Shape { width: 3, height: 2 }, pixels })
  expect describe_files(["1,2,t0\n2,3,t0"], lots, layout, size) == "0=0 3=0"
  expect describe_files(["2,3,t0\n\n2,2,t0"], lots, layout, size)
    == "line 4: row 2, column 2 is an opening"
}

test "of several files, the first mistake is reported" {
  lots = samples.stock_of([(0, 1), (0, 5)])
  (layout, size) = (samples.full_wall(3, 2), each(8, 30, 1000))
  expect describe_files(["1,1,t0", "", "1,1,t0\n2,2,t1"], lots, layout, size) == "0=0 4=1"
  expect describe_files(["1,1,t0", "1,1,t1", "\"", "missing"], lots, layout, size)
    == "pins1.csv: line 2: \"t0\" is already pinned there"
  expect describe_files(["", "", "", "", "missing", "\""], lots, layout, size)
    == "unreadable: pins4.csv: no such file or folder"
}

test "many pins are all found, up to a name that isn't in the stock" {
  lots = samples.stock_of(List<(Rgb, u32)>.filled(600, (0, 1)))
  (layout, size) = (samples.full_wall(30, 20), each(100, 100_000))
  lines = List.filled_by(600, i => "{i / 30 + 1},{i % 30 + 1},t{i * 7 % 600}").join("\n")
  expect describe_files([lines], lots, layout, size)
    == List.filled_by(600, i => "{i}={i * 7 % 600}").join(" ")
  expect describe_files([lines.replace(",t300\n", ",t600\n")], lots, layout, size)
    == "line 302: the stock has no tile \"t600\""
}

test "blank rows never change the pins, in small files or large" (seed: u16) {
  expect describe(samples.with_blank_rows(seed, "1,1,t1\n2,3,t0\n2,1,t1")) == "0=1 3=1 5=0"
}

// Returns a cell that gives this color, in one of the ways that the stock could.
fn spelled(value: Rgb, edit rng: random.Rng) -> Text {
  digits = if rng.below(2) == 0 { value.hex(6) } else { value.hex(6).upper_ascii() }
  if rng.below(4) == 0 { digits } else { "#{digits}" }
}

test "pins are accepted just when each color that's given is the stock's" (seed: u16) {
  var rng = random.new(seed)
  measured = List<Rgb>.filled_by(1 + rng.below(200), _ => u32(rng.below(1 << 24)))
  lots = samples.stock_of(measured.map(value => (value, u32(1))))
  var order = List.filled_by(4, i => i), files = List<Text>(), pinned = Set<Int>()
  rng.shuffle(edit order)
  var refusal: Text? = none
  for file in 0..2 + rng.below(2) {
    var lines = ""
    for line in 2..2 + rng.below(300) {
      // A lot is always pinned at the position that has its number, so some pins are repeats.
      lot = rng.below(measured.size)
      _ = pinned.add(lot)
      var given = if rng.below(4) == 0 { "" } else { spelled(measured[lot], edit rng) }
      if rng.below(500) == 0 {
        given = spelled(measured[lot] ^ (u32(1) << rng.below(24)), edit rng)
        var reason = "\"t{lot}\" is #{measured[lot].hex(6)} in the stock, not {given}"
        if rng.below(3) == 0 {
          given = given[..rng.below(5) + 1]
          reason = "\"{given}\" isn't a color such as #1a2b3c"
        }

        if refusal is none { refusal = "pins{file}.csv: line {line}: {reason}" }
      }

      cell = [given, " {given} ", "\"{given}\""][rng.below(3)]
      cells: List<Text> = ["1", "{lot + 1}", "t{lot}", cell]
      lines.add("{order.map(i => cells[i]).join(",")}\n")
    }

    files.push(lines)
  }

  header = order.map(i => ["row", "column", "tile", "Color"][i]).join(",")
  expect describe_files(files, lots, samples.full_wall(200, 1), each(100, 100_000), header)
    == (refusal else pinned.keys().sorted().map(lot => "{lot}={lot}").join(" "))
}
