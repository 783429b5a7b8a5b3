import random
import ./arrangement { NoRoom }
import ./normal_form { normalize }
import ./plain_reader
import ./samples { bytes_of, layout_of }

// A record has two links, of 3 bytes each, whose first byte says what kind it is.
const records = `; record r {; n: u8; links: link[2]; v: bytes[n]; }; record link {; k: u8`
  + `; wide: u16 -> r if k = 0; low: u8 -> r null 0 if k = 1; ahead: u8 -> r from record if k = 2`
  + `; near: i8 -> r from record null -8 if k = 3; pad 1 if k = 1, 2, 3; }`

// Adds the tightest sort of link that chance offers.
fn add_link(edit file: List<u8>, target: Int, edit rng: random.Rng) {
  distance = target - file.size
  for _ in 0..4 {
    match rng.below(3) {
      0 if 0 < target <= 255 => return file.extend([1, u8(target), 0])
      1 if 0 <= distance <= 255 => return file.extend([2, u8(distance), 0])
      2 if -128 <= distance <= 127 and distance != -8 =>
        return file.extend([3, u8.wrap(distance), 0])
      else => {}
    }
  }

  file.push(0)
  file.put_le16(u16(target))
}

test "a few records that are packed with their links in range are never refused" (seed: u64) {
  var rng = random.new(seed)
  count = rng.between(2, 6)
  lengths = List.filled_by(count, _ => if rng.chance(0.4) { 0 } else { rng.below(200) })
  offsets = List.filled_by(count, index => lengths[..index].sum() + 7 * index)

  // The first links form a ring, so that any record can be a root.
  var ring = List.filled_by(count, index => index), file = List<u8>()
  rng.shuffle(edit ring)
  for index, length in lengths {
    file.push(u8(length))
    add_link(edit file, offsets[ring[((try ring.find(index)) + 1) % count]], edit rng)
    add_link(edit file, offsets[rng.below(count)], edit rng)
    file.grow_by(length, u8(index))
  }

  (fixed, last) = (offsets[rng.below(count - 1)], "root r at end - {7 + lengths[count - 1]}")
  roots: List<Text> = ["root r at {fixed}", last, "root r at {fixed}; {last}"]
  gaps = if fixed > 0 or rng.chance(0.2) { "gaps fill 0; " } else { "" }
  layout = gaps + roots[rng.below(3)] + records
  expect plain_reader.read(layout, normalize(layout_of(layout), file))
    == plain_reader.read(layout, file)
}

test "a root still ends the file if an empty one is near the end" {
  layout = `gaps fill 0; root e at 200; root r at end - 2; record e {; }`
    + `; record r {; size: u8 file_size; to: u8 -> s; }; record s {; v: bytes[100]; }`
  (body, gap) = ("aa".repeat(100), "00".repeat(98))
  expect normalize(layout_of(layout), bytes_of("{gap} {body} c862"))
    == bytes_of("{body} {gap} c800")
}

test "the room before a root is still tried after a search behind it has run out of steps" {
  layout = `gaps fill 0; root r at 200; record r {; e: e[12]; }; record e {; to: u8 -> s; }`
    + `; record s {; next: i8 -> s from field null 0; v: bytes[3]; }`
  chain = bytes_of("04aaaaaa".repeat(11) + "00aaaaaa")
  file = chain + List.filled(152, u8(0)) + List.filled_by(12, i => u8(4 * i))
  expect normalize(layout_of(layout), file) == file
}

test "with no gaps, a table that can't be at 0 is put off, along with all that must follow it" {
  layout = `root r at end - 2; record r {; table: u8 -> t null 0; other: u8 -> s; }`
    + `; record t {; e: e[100]; }; record e {; to: u8 -> s from field; }; record s {; n: u8; }`
  file = bytes_of("bb" + "64".repeat(100) + "aa".repeat(100) + "0100")
  expect normalize(layout_of(layout), file) == file
}

test "a large record that's linked first goes after the many that narrow links lead to" {
  layout = `root r at 0; record r {; blob: u32 -> b; e: e[40]; }; record e {; to: u16 -> s; }`
    + `; record s {; v: bytes[1000]; }; record b {; v: bytes[50000]; }`
  var file = List<u8>()
  file.put_le32(40_084)
  for index in 0..40 { file.put_le16(u16(84 + 1000 * index)) }
  file.grow_by(90_000, 0xaa)
  expect normalize(layout_of(layout), file) == file
}

test "many records that only a root links to are never refused" (seed: u64) {
  var rng = random.new(seed)
  (is_at_end, base) =
    [(false, "start"), (false, "field"), (true, "start"), (true, "field")][rng.below(4)]
  count = rng.between(8, 30)
  sizes = List.filled_by(count, _ => 1 + rng.below(if rng.chance(0.2) { 200 } else { 12 }))
  body = sizes.flat_map(size => List.filled(size, u8(size - 1)))
  (root_start, body_start) = if is_at_end { (body.size, 0) } else { (0, 2 * count) }

  // Each link takes two bytes, of which it uses one if it can.
  var fields = "", root = List<u8>(), targets = List.filled_by(count, index => index)
  rng.shuffle(edit targets)
  for target in targets {
    origin = if base == "field" { root_start + root.size } else { 0 }
    value = body_start + sizes[..target].sum() - origin
    kind = if 0 <= value <= 255 { "u8" } else if -128 <= value < 0 { "i8" } else { "i16" }
    fields.add("; to{target}: {kind} -> s from {base}{if kind == "i16" { "" } else { "; pad 1" }}")
    root.put_le16(u16.wrap(value))
  }

  layout = "root r at {if is_at_end { "end - {root.size}" } else { "0" }}; record r \{{fields}; }"
    + `; record s {; n: u8; v: bytes[n]; }`
  file = if is_at_end { body + root } else { root + body }
  expect plain_reader.read(layout, normalize(layout_of(layout), file))
    == plain_reader.read(layout, file)
}

test "the room between fixed records is used if a link or the file's size needs it" {
  layout = `gaps fill 0; root r at 0; record r {; far: u8 -> b(200) fixed; near: u8 -> b(1) fixed`
    + `; a: u8 -> b(2); }; record b(n) {; v: bytes[n]; }`
  (far, gap) = ("ff".repeat(200), "00".repeat(90))
  expect normalize(layout_of(layout), bytes_of("640408 00 ee 000000 aaaa {gap} {far}"))
    == bytes_of("640405 00 ee aaaa 000000 {gap} {far}")

  sized = `gaps fill 0; root r at 0; record r {; size: u8 file_size; a: u16 -> s`
    + `; b: u8 -> s fixed; }; record s {; n: u8; }`
  room = "00".repeat(249)
  expect normalize(layout_of(sized), bytes_of("ff fd00 fe {room} aa bb"))
    == bytes_of("ff 0400 fe aa {room} bb")
}

test "a record goes before an empty fixed one that it can only link forward to" {
  layout = `gaps fill 0; root r at 0; record r {; to: u8 -> s; }; record e {; }`
    + `; record s {; to: u8 -> e from field null 0 fixed; }`
  expect normalize(layout_of(layout), bytes_of("03 0000 02 00")) == bytes_of("01 04 000000")
}

test "nothing goes after a root at the end that's fixed" {
  layout = `gaps fill 0; root r at end - 2; record r {; a: u8 -> s; b: u8 -> t fixed; }`
    + `; record s {; n: u8; }; record t {; up: u8 -> r fixed; }`
  expect normalize(layout_of(layout), bytes_of("00 aa 03 0102")) == bytes_of("aa 00 03 0002")
}

test "a file is refused sooner than have a fixed record moved" {
  // Once the entries are sorted, the link is a byte further from its target.
  layout = `gaps fill 0; root r at 0; record r {; e: e[2] unordered by k; }; record s {; n: u8; }`
    + `; record e {; k: u8; to: u8 -> s from field fixed if k = 1; }`
  file = bytes_of("02 01ff {"00".repeat(254)} aa")
  expect normalize(layout_of(layout), file) fails NoRoom { value: 256, .. }
  expect normalize(layout_of(layout.replace(" fixed", "")), file) == bytes_of("0102 02 aa")
}

test "many fixed records each keep a neighbor within reach, whatever order they're linked in" {
  layout = `gaps fill 0; root r at 0; record r {; e: e[200]; }; record e {; to: u16 -> f fixed; }`
    + `; record f {; to: u8 -> s from record; v: bytes[99]; }; record s {; n: u8; }`
  var file = List<u8>()
  for index in reverse 0..200 { file.put_le16(u16(400 + 101 * index)) }
  for index in 0..200 { file.extend(bytes_of("64 {"00".repeat(99)}") + [u8(index)]) }
  expect normalize(layout_of(layout), file) == file
}
