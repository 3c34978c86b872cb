import ./color { Color }
import ./plain_split
import ./samples

fn expect_selects(original: [Swatch], rank: Size, along: Direction) {
  var swatches = copy original, expected = copy original
  select(edit swatches, rank, along)
  plain_split.select(edit expected, 0, expected.size, rank, along)
  expect swatches == expected
  keys = swatches.map(swatch => along.key(swatch))
  in_order = original.map(swatch => along.key(swatch)).sorted()
  expect keys[rank] == in_order[rank]
  expect keys[..rank].sorted() == in_order[..rank] and keys[rank..].sorted() == in_order[rank..]
}

test "it splits where a sort would" (seed: u16, extra: u16, choice: u16, along: Direction) {
  size = 1 + Int(extra) % each(10, 1000)
  expect_selects(samples.swatches(seed, size, each(1, 4, 1000)), Int(choice) % size, along)
}

test "it copes with large lots, and with ordered or periodic input" {
  size = 4096
  pattern = each(0..6)
  swatches = List.filled_by(size, i => {
    level = [7, Int(i == 9), i % 2, i % 64, i / 4, min(i, size - i) / 4][pattern]
    Color(i32(level), 0, 0).with_id(0)
  })

  along = Direction { lightness: each(i32(-1), 1), a: 0, b: 0 }
  expect_selects(swatches, each(0, size / 2, size - 1), along)
}
