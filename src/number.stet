// Integers as a file stores them. Values are i128s, so that one type holds both a u64 and an i64.

pub table Kind | size: Size | lowest: i128           | highest: i128 {
  u8           | 1          | 0                      | 0xff
  u16          | 2          | 0                      | 0xffff
  u32          | 4          | 0                      | 0xffff_ffff
  u64          | 8          | 0                      | 0xffff_ffff_ffff_ffff
  i8           | 1          | -0x80                  | 0x7f
  i16          | 2          | -0x8000                | 0x7fff
  i32          | 4          | -0x8000_0000           | 0x7fff_ffff
  i64          | 8          | -0x8000_0000_0000_0000 | 0x7fff_ffff_ffff_ffff
}

pub type Endian = little | big

// Any value of any kind.
pub type Number = i128 where -0x8000_0000_0000_0000 <= it <= 0xffff_ffff_ffff_ffff

pub fn Kind.holds(self, value: i128) -> Bool { @lowest <= value <= @highest }

pub fn Kind.load(self, endian: Endian, bytes: [u8], at: Size) -> Number {
  require at + @size <= bytes.size
  claim @holds(result)

  is_big = endian is :big
  unsigned: i128 = match self {
    :u8 | :i8 => i128(bytes[at])
    :u16 | :i16 => i128(if is_big { bytes.load_be16(at) } else { bytes.load_le16(at) })
    :u32 | :i32 => i128(if is_big { bytes.load_be32(at) } else { bytes.load_le32(at) })
    :u64 | :i64 => i128(if is_big { bytes.load_be64(at) } else { bytes.load_le64(at) })
  }

  if unsigned > @highest { unsigned + 2 * @lowest } else { unsigned }
}

pub fn Kind.store(self, endian: Endian, edit bytes: [u8], at: Size, value: Number) {
  require at + @size <= bytes.size, @holds(value)

  // The number reads back as it was written, and no other byte changes.
  claim @load(endian, bytes, at) == value
  claim every i in 0..bytes.size {
    if i < at or i >= at + @size { bytes[i] == (old bytes)[i] }
  }

  // Two's complement.
  unsigned: i128 = if value < 0 { value - 2 * @lowest } else { value }
  match (self, endian) {
    (:u8 | :i8, _) => bytes[at] = u8(unsigned)
    (:u16 | :i16, :little) => bytes.store_le16(at, u16(unsigned))
    (:u16 | :i16, :big) => bytes.store_be16(at, u16(unsigned))
    (:u32 | :i32, :little) => bytes.store_le32(at, u32(unsigned))
    (:u32 | :i32, :big) => bytes.store_be32(at, u32(unsigned))
    (:u64 | :i64, :little) => bytes.store_le64(at, u64(unsigned))
    (:u64 | :i64, :big) => bytes.store_be64(at, u64(unsigned))
  }
}
