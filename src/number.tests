test "numbers, worked by hand" {
  bytes: List<u8> = [0xfe, 0xff, 0x01, 0x00]
  expect Kind.u8.load(:little, bytes, 0) == 254
  expect Kind.i8.load(:little, bytes, 0) == -2
  expect Kind.i16.load(:little, bytes, 0) == -2
  expect Kind.i16.load(:big, bytes, 0) == -257
  expect Kind.u16.load(:big, bytes, 2) == 256
  expect Kind.u32.load(:little, bytes, 0) == 0x0001_fffe
  expect Kind.u64.load(:big, [u8(0xff); 8], 0) == 0xffff_ffff_ffff_ffff
  expect Kind.i64.load(:big, [u8(0xff); 8], 0) == -1
}

test "loading agrees with adding up the bytes" (kind: Kind, endian: Endian, bytes: [u8; 8]) {
  digits = if endian is :big { copy bytes[..kind.size] } else { bytes[..kind.size].reversed() }
  var expected: i128 = if kind.name.starts_with("i") and digits[0] >= 128 { -1 } else { 0 }
  for digit in digits { expected = expected * 256 + digit }
  expect kind.load(endian, bytes, 0) == expected
}
