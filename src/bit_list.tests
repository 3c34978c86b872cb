test "it gives just the set bits of the words that are asked for" {
  words: [u64; 5] = [1, 0, (1 << 63) | 5, 0, 2]
  expect set_bits(words, 0, 5).list() == [0, 128, 130, 191, 257]
  expect set_bits(words, 1, 4).list() == [128, 130, 191]
  expect set_bits(words, 5, 5).list().is_empty()
  expect count(words) == 5
}
