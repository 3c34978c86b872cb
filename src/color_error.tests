test "the arrays' error adds up squared distances" {
  tiles = [Color(1, 2, 3).with_id(0), Color(1000, 0, 0).with_id(1)]
  positions = [Color(3, 5, 9).with_id(0), Color(0, 0, 0).with_id(1)]
  expect measure_arrays(tiles, positions) == 4 + 9 + 36 + 1_000_000
}
