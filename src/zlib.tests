test "Adler-32 has its known values" {
  expect adler32(1, "Wikipedia") == 0x11e60398
  expect adler32(adler32(1, "Wiki"), "pedia") == 0x11e60398
  expect adler32(1, List.filled(200_000, u8(255))) == 0x14d06057
}
