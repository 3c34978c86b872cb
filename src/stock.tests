import system { FakeDisk }
import ./problem { Problem }

with Fs, Disk, FileInfo, FileControl = FakeDisk.new()

// Returns the lots that the text has, or else why it's refused.
fn describe(text: Str) -> Text {
  io.save("stock.csv", text)
  {
    stock = read_stock(io.reader("stock.csv"))
    _ = NameIndex(stock)
    lots = List.filled_by(stock.lots.size, i => {
      "{stock.name(u32(i))} {stock.lots[i].color.hex(6)} {stock.lots[i].count}"
    })

    "{stock.tile_count()}: {lots.join("; ")}"
  } catch Problem(problem) {
    problem.message
  }
}

test "a stock may be written as spreadsheets write it" {
  expect describe("tile,color,count\nsky,#3366cc,5\nsand,E0C080,0")
    == "5: sky 3366cc 5; sand e0c080 0"
  expect describe("\u{feff}Color, Donor, Tile\r\n\r\n #000001 ,Ann,\"grès, \"\"old\"\"\"\r\n")
    == "1: grès, \"old\" 000001 1"
  expect describe("tile,color\n") == "0: "
}

test "a mistake in a stock is refused, with its line" {
  expect describe("") == "it's empty"
  expect describe("tile,count\n") == "the header has no column \"color\""
  expect describe("tile,color,Tile\n") == "the header has the column \"tile\" twice"
  expect describe("tile,color\n\na,red") == "line 3: \"red\" isn't a color such as #1a2b3c"
  expect describe("tile,color\n,#000000") == "line 2: the tile has no name"
  expect describe("tile,color\na\tb,#000000") == "line 2: the tile's name has a control character"
  expect describe("tile,color\n\"a,#000000\nb,#000000") == "line 2: a quote isn't closed"
  expect describe("tile,color\na,#000000,1").starts_with("line 2: ")
  expect describe("tile,color\na,#000000\nb,#000000\na,#ffffff") == "the tile \"a\" is listed twice"
  count = each("-1", "1.5", "", "4294967296", "99999999999999999999999")
  expect describe("tile,color,count\na,#000000,{count}")
    == "line 2: \"{count}\" isn't a count from 0 to 4,294,967,295"
}

test "names that share a hash are told apart" {
  var seen = Map<u32, Text>(), name = "0"
  while not seen.has(hash_of(name)) {
    seen[hash_of(name)] = name
    name = "{seen.size}"
  }

  twin = seen.get(hash_of(name)) else panic("the loop ended on it")
  var stock = Stock()
  stock.add(twin, 0, 1)
  expect NameIndex(stock).find(stock, name) is none
  stock.add(name, 0, 1)
  index = NameIndex(stock)
  expect index.find(stock, twin) == 0 and index.find(stock, name) == 1
  stock.add(twin, 0, 1)
  expect NameIndex(stock) fails Problem { .. }
}
