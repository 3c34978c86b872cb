import ./plain_split
import ./samples

test "it leaves the plain loop's order" (seed: u16, extra: u16, choice: u16, along: Direction) {
  size = 1 + Int(extra) % each(50, 1200)
  var items = samples.lots_of_tiles(seed, size, each(1, 3, 1000), each(4, 1024))
  var expected = copy items
  limit = along.key(items[Int(choice) % size]) + Int(seed % 2)
  expect partition(edit items, along, limit)
    == plain_split.partition(edit expected, 0, size, along, limit)
  expect items == expected
}
