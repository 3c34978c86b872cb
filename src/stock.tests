import random
import system { FakeDisk }
import ./names { NameIndex }
import ./problem { Problem }
import ./samples

with Fs, Disk, FileInfo, FileControl = FakeDisk.new()

// Returns the lots that the text has, or else why it's refused.
fn describe(text: Str, piece_size: Size = 20) -> Text {
  io.save("stock.csv", text)
  {
    stock = read_stock(io.reader("stock.csv"), piece_size)
    _ = NameIndex(stock)
    lots = List.filled_by(stock.lot_count, i => {
      "{stock.name(u32(i))} {stock.record(u32(i)).color().hex(6)} {stock.count(u32(i))}"
    })

    "{stock.tile_count}: {lots.join("; ")}"
  } catch Problem(problem) {
    problem.message
  }
}

test "a stock may be written as spreadsheets write it" {
  expect describe("tile,color,count\nsky,#3366cc,5\nsand,E0C080,0")
    == "5: sky 3366cc 5; sand e0c080 0"
  expect describe("\u{feff}Color, Donor, Tile\r\n\r\n #000001 ,Ann,\"grès, \"\"old\"\"\"\r\n")
    == "1: grès, \"old\" 000001 1"
  expect describe("tile,color\n") == "0: "
}

test "a mistake in a stock is refused, with its line" {
  expect describe("") == "it's empty"
  expect describe("tile,count\n") == "the header has no column \"color\""
  expect describe("tile,color,Tile\n") == "the header has the column \"tile\" twice"
  expect describe("tile,color\n\na,red") == "line 3: \"red\" isn't a color such as #1a2b3c"
  expect describe("tile,color\n,#000000") == "line 2: the tile has no name"
  expect describe("tile,color\na\tb,#000000") == "line 2: the tile's name has a control character"
  expect describe("tile,color\n\"a,#000000\nb,#000000") == "line 2: a quote isn't closed"
  expect describe("tile,color\na,#000000,1").starts_with("line 2: ")
  expect describe("tile,color\na,#000000\nb,#000000\na,#ffffff") == "the tile \"a\" is listed twice"
  count = each("-1", "1.5", "", "4294967296", "99999999999999999999999")
  expect describe("tile,color,count\na,#000000,{count}")
    == "line 2: \"{count}\" isn't a count from 0 to 4,294,967,295"
}

test "every lot is kept, however the names' sizes and the counts vary" (seed: u16, piece: u8) {
  var rng = random.new(seed), text = "tile,color,count\n", expected = List<Text>(), total = 0
  (size, first_multiple) = (each(30, 1100), rng.below(2000))
  for i in 0..size {
    name = if rng.below(40) == 0 { "odd {i}" } else { "t{i}" }
    (hex, count) = (rng.below(1 << 24).hex(6), if i < first_multiple { 1 } else { rng.below(3) })
    text.add("{name},#{hex},{count}\n")
    expected.push("{name} {hex} {count}")
    total += count
  }

  expect describe(text, 1 + Int(piece) * 2) == "{total}: {expected.join("; ")}"
}

test "a name that needs quotes is noticed, in whichever piece it comes" {
  (cell, is_awkward) = each(("\"a,b\"", true), ("\"a\"\"b\"", true), ("\"ab\"", false))
  var lines = List.filled_by(9, i => "t{i},#000000")
  lines[each(0, 4, 8)] = "{cell},#000000"
  io.save("stock.csv", "tile,color\n{lines.join("\n")}")
  expect read_stock(io.reader("stock.csv"), 20).needs_quotes == is_awkward
}

test "the first of several mistakes is the one that's reported" {
  lines = List.filled_by(60, i => if i % 20 == 17 { "t{i},bad" } else { "t{i},#000000" })
  expect describe("tile,color\n{lines.join("\n")}")
    == "line 19: \"bad\" isn't a color such as #1a2b3c"
}

test "two columns that aren't read may have the same name" {
  expect describe("tile,note,color,note\nsky,from Ann,#3366cc,in daylight") == "1: sky 3366cc 1"
}

test "a name may not have a control character from beyond ASCII" {
  expect describe("tile,color\nsky,#3366cc\nsky\u{85},#cc0000")
    == "line 3: the tile's name has a control character"
}

test "a name is refused exactly if it has a control character, wherever that falls in a block" {
  (before, quote) = each(("a", ""), ("a", "\""), ("a".repeat(63), ""), ("a".repeat(64), ""))
  for code in 0..0x180 {
    character = Char.of(u32(code)) else panic("it isn't a surrogate")

    // These are part of a CSV file's syntax.
    if character is '\n' | '\r' | '"' | ',' { continue }
    name = "{before}{character}z"
    expect describe("tile,color\n{quote}{name}{quote},#000000\n")
      == if code < 0x20 or 0x7f <= code <= 0x9f {
        "line 2: the tile's name has a control character"
      } else {
        "1: {name} 000000 1"
      }
  }
}

test "blank rows never change a stock, even where they fill whole pieces" (seed: u16, piece: u8) {
  (text, expected) = each(
    (
      "tile,color,count\na,#000001,1\nb,#000002,3\ncd,#000003,0",
      "4: a 000001 1; b 000002 3; cd 000003 0",
    ),
    ("color,tile\n#000001,a\n#000002,b\n#000003,cd", "3: a 000001 1; b 000002 1; cd 000003 1"),
    ("", "it's empty"),
  )

  expect describe(samples.with_blank_rows(seed, text), 1 + Int(piece)) == expected
}
