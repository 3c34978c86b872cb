import ./problem { Problem }

fn stock_named(names: [Text]) -> Stock {
  var stock = Stock()
  for name in names { stock.add(name, 0, 1) }
  stock
}

test "every name is found, and no other" {
  set_time_limit(120s)
  size = each(0, 1, 2, 10, 16, 500, chunk_size + 100)
  stock = stock_named(List.filled_by(size, i => "{"tile ".repeat(i / 100 % 5)}{i}"))
  index = NameIndex(stock)
  for lot in 0..size by 1 + size / 1000 {
    expect index.find(stock, stock.name(u32(lot))) == u32(lot)
    expect index.find(stock, "{lot}?") is none
  }

  expect index.find(stock, "") is none
}

test "names that share a hash are told apart" {
  set_time_limit(120s)
  var seen = Map<u64, Text>(), name = "0"
  while not seen.has(bits_used(name)) {
    seen[bits_used(name)] = name
    name = "{seen.size}"
  }

  twin = seen.get(bits_used(name)) else panic("the loop ended on it")
  var stock = stock_named([twin])
  expect NameIndex(stock).find(stock, name) is none
  stock.add(name, 0, 1)
  index = NameIndex(stock)
  expect index.find(stock, twin) == 0 and index.find(stock, name) == 1
  stock.add(twin, 0, 1)
  expect NameIndex(stock) fails Problem { .. }
}

// A small stock has two sections, so one bit of the hash's top half counts.
fn bits_used(name: Str) -> u64 { hash_of(name) & 0x8000_0000_ffff_ffff }

// A plain model of which repeated name is reported, with no hash table.
fn plain_repeat(names: [Text]) -> Text? {
  in_order = names.sorted_by(name => u32.wrap(xxh.xxh64(name, 0)))
  repeated = try in_order.first_where(name => names.count(other => other == name) > 1)
  "the tile \"{repeated}\" is listed twice"
}

test "the same repeated name is reported as by the plain version" (numbers: [u8]) {
  names = numbers.map(number => "t{number}")
  message: Text? = {
    _ = NameIndex(stock_named(names))
    none
  } catch Problem(e) {
    e.message
  }

  expect message == plain_repeat(names)
}
