import random
import ./arrangement { NoRoom }
import ./samples { bytes_of, layout_of, two_links, two_links_one_fixed, two_links_with_gaps }

// Checks that each file normalizes to `expected`, and that `expected` then stays as it is.
fn expect_normal(layout_text: Str, files: [Str], expected: Str) {
  layout = layout_of(layout_text)
  for file in files {
    expect normalize(layout, bytes_of(file)) == bytes_of(expected)
  }

  expect normalize(layout, bytes_of(expected)) == bytes_of(expected)
}

test "records are packed in the order of their links" {
  expect_normal(
    two_links_with_gaps,
    ["0402 6200 6100", "0306 ee 6100 ee 6200 0000"],
    "0204 6100 6200",
  )
}

test "a shared record stays shared, copies stay apart, and null stays null" {
  expect_normal("gaps fill 0;" + two_links, ["0303 00 6100"], "0202 6100")
  expect_normal(two_links, ["0402 6100 6100"], "0204 6100 6100")
  expect_normal(two_links, [], "0200 6100")
}

test "inner padding is zeroed, gaps are filled, and the file's size is kept right" {
  layout = `gaps fill 0xff; root r at 0; record r {; size: u8 file_size; pad 1; a: u8 -> s; }`
    + `; record s align 4 {; t: text[3]; }`
  expect_normal(layout, ["0c 77 08 ffffffffff 610077 ff"], "07 00 04 ff 610000")
}

test "unordered entries are sorted, with their relative links, and ordered ones aren't" {
  layout = `root r at 0; record r {; e: e[2] unordered by to.t; }`
    + `; record e {; n: u8; to: u8 -> s from record; }; record s {; t: text; }`
  expect_normal(layout, ["0204 0104 6200 6100"], "0104 0204 6100 6200")
  expect_normal(
    layout.replace(" unordered by to.t", ""),
    ["0206 0102 6100 6200"],
    "0204 0104 6200 6100",
  )
}

test "a record that two others share goes after both, so forward links still work" {
  layout = `root r at 0; record r {; a: u8 -> m from field; b: u8 -> m from field; }`
    + `; record m {; n: u8; to: u8 -> s from field; }; record s {; n: u8; }`
  expect_normal(layout, ["0401 bb03 aa01 cc"], "0203 aa03 bb01 cc")
}

test "a cycle is kept" {
  ring = `root r at 0; record r {; n: u8; next: u8 -> r; }`
  expect_normal(ring, ["0104 0300 0202"], "0102 0204 0300")
}

test "targets come first in a file that ends with its root" {
  layout = `root r at end - 2; record r {; a: u8 -> m; b: u8 -> s; }`
    + `; record m {; to: u8 -> s; }; record s {; n: u8; }`
  expect_normal(layout, ["02 bb aa 0001"], "aa 00 bb 0102")
}

test "several roots keep their offsets" {
  layout = `gaps fill 0; root r at 0; root r at 3; record r {; to: u8 -> s; }; record s {; n: u8; }`
  expect_normal(layout, ["02 bb aa 01"], "04 0000 05 aa bb")
}

test "unexplained bytes are neither dropped nor moved" {
  expect normalize(layout_of(two_links), bytes_of("0300 07 6100")) fails Unexplained {
    first: Span { start: 2, end: 3 },
  }
}

test "records change places if a link would overflow or become null" {
  long = "61".repeat(300) + "00"
  expect_normal("gaps fill 0;" + two_links, ["0603 00 6200 00 {long}"], "0402 6200 {long}")
  expect_normal(two_links.replace("null 0", "null 4"), [], "0402 6200 6100")
}

test "a link is refused if it would overflow or become null wherever the records go" {
  // Each link needs its own copy of the pooled record.
  pooled = `root r at 0; record r {; a: u8 -> s null 2; b: u8 -> s; }; record s pooled {; n: u8; }`
  expect normalize(layout_of(pooled), bytes_of("0302 aa aa")) fails NoRoom { field: 0, value: 2 }

  chain = `root r at 0; record r {; v: bytes[300]; a: u8 -> s from field; next: u16 -> r null 0; }`
    + `; record s pooled {; n: u8; }`
  filler = "00".repeat(300)
  expect normalize(
    layout_of(chain),
    bytes_of("{filler} 03 3001 aa {filler} 03 0000 aa"),
  ) fails NoRoom { field: 1, value: 306 }
}

test "a gap keeps a record off the offset that means null" {
  layout =
    `gaps fill 0; root a at end - 1; record a {; s: u8 -> s null 0; }; record s {; t: text; }`
  expect_normal(layout, ["0000 616200 00 02"], "00 616200 01")
}

test "a link that can only point forward does, even in a file that ends with its root" {
  layout = `root a at end - 1; record a {; s: u8 -> b; }; record b {; v: u8 -> s from field; }`
    + `; record s {; t: text; }`
  expect_normal(layout, [], "01 616200 00")
  expect_normal("gaps fill 0;" + layout, ["00 02 00 616200 01"], "01 616200 00")
}

test "the room before a root is used if a link or the file's size needs it" {
  forward =
    `gaps fill 0; root r at 2; record r {; to: u8 -> s; }; record s {; up: u8 -> r from field; }`
  expect_normal(forward, ["00 01 01"], "02 00 00")

  sized = `gaps fill 0; root r at 200; record r {; size: u8 file_size; to: u8 -> s; }`
    + `; record s {; v: bytes[199]; }`
  body = "aa".repeat(199)
  expect_normal(sized, ["00 {body} ca01"], "{body} 00 ca00")
}

test "a link to an empty record always fits" {
  layout = `root r at 0; record r {; to: u8 -> s null 0; v: bytes[300]; }; record s {; }`
  body = "aa".repeat(300)
  expect_normal(layout, ["07 {body}"], "01 {body}")
  expect_normal(layout.replace(" null 0", ""), ["07 {body}"], "00 {body}")
}

test "a long chain of forward links is turned around, and kept off the null offset" {
  layout = layout_of(
    `gaps fill 0; root a at end - 1; record a {; first: u8 -> b null 0; }`
      + `; record b {; next: u8 -> b from field null 0; }`
  )
  chain = List.filled(20_000, u8(1)) + [0]
  expect normalize(layout, [u8(0), 0] + chain + [2]) == [u8(0)] + chain + [1]
}

test "ids are renumbered in key order, and numbers outside the range are kept" {
  layout = `numbering n from 1 to 0xfe; root r at 0; record r {; e: e[3] unordered by name; }`
    + `; record e {; name: u8; id: u8 defines n; to: u8 refers n; }`
  expect_normal(layout, ["cc07ff aa0907 bb0800", "bb0100 aa3002 cc02ff"], "aa0103 bb0200 cc03ff")
}

test "a position in an unordered list follows its entry, and can lead to a key" {
  layout = `numbering n from 0; root r at 0`
    + `; record r {; uses: use[2] unordered by to.name; e: e[3] unordered by name defines n; }`
    + `; record use {; to: u8 refers n; }; record e {; name: u8; }`
  expect_normal(layout, ["0001 ccaabb", "0102 bbccaa"], "0002 aabbcc")
}

test "an id that a narrow field holds gets a number that fits it" {
  layout = `numbering n from 254; root r at 0; record r {; to: u8 refers n; e: e[3]; }`
    + `; record e {; id: u16 defines n; }`
  expect_normal(layout, ["ff 0707 fe00 ff00"], "fe ff00 0001 fe00")
  expect_normal(`numbering n from -1; root r at 0; record r {; id: u8 defines n; }`, ["05"], "00")
}

test "a new number that's too large for a reference is refused" {
  layout = `numbering n from 0; root r at 0`
    + `; record r {; to: u8 refers n; e: e[300] unordered by name defines n; }; record e {; name: u16; }`
  var file: List<u8> = [0]
  for name in reverse 0..300 { file.put_le16(u16(name)) }
  expect normalize(layout_of(layout), file) fails NoRoom { field: 0, value: 299 }
}

test "equal pooled records are merged" {
  pooled = two_links.replace("record s", "record s pooled")
  expect_normal(pooled, ["0402 6100 6100"], "0202 6100")
  expect_normal(pooled, ["0402 6200 6100"], "0204 6100 6200")
}

test "pooled records with the same bytes but different arguments stay apart" {
  layout = `root r at 0; record r {; a: u8 -> s(1, 0); b: u8 -> s(0, 1); }`
    + `; record s(m, n) pooled {; x: bytes[m]; y: bytes[n]; }`
  expect_normal(layout, ["0302 aa aa"], "0203 aa aa")
}

test "a field is a link or a value as its record's kind says" {
  layout = `gaps fill 0; root r at 0; record r {; e: e[3]; }; record s {; n: u8; }`
    + `; record e {; kind: u8; to: u8 -> s if kind = 1, 2; n: u8 if kind = 3; name: text[2] if kind = 4; }`
  expect_normal(layout, ["0208 0308 0400ee 00 aa"], "0207 0308 040000 aa")
}

test "a fixed record keeps its offset, and the others follow it" {
  expect_normal(
    two_links_one_fixed,
    ["0208 6100 00000000 6200", "0508 eeeeee 6100 ee 6200 ee"],
    "0a08 000000000000 6200 6100",
  )
}

test "one fixed link is enough to fix a record, and a null one fixes nothing" {
  expect_normal(two_links_one_fixed, ["0404 eeee 6100"], "0404 0000 6100")
  expect_normal(two_links_one_fixed, ["0400 eeee 6100"], "0200 6100")
}

test "a fixed record's inside is normalized, its links fix nothing, and an empty one counts" {
  layout = `gaps fill 46; root r at 0; record r {; kind: u8; plain: u8 -> t`
    + `; kept: i8 -> t from field fixed if kind != 8; absent: u8 -> s null 0 fixed`
    + `; last: u8 -> nothing fixed; }`
    + `; record t {; pad 1; all: e[2] unordered by k; next: u8 -> s; }`
    + `; record e {; k: u8; }; record s {; t: text; }; record nothing {; }`
  expect_normal(
    layout,
    ["010806000e 7300 2e 50626105 2e2e"],
    "010806000e 2e2e2e 0061620e 2e2e 7300",
  )
}

test "the file reaches an empty fixed record, and a plain link to the same offset is rewritten" {
  layout = `gaps fill 0; root r at 0; record r {; a: u8 -> e; b: u8 -> e fixed; }; record e {; }`
  expect_normal(layout, ["0004 0000 00", "0404 0000"], "0404 0000")
  expect_normal(layout, ["0101"], "0201")
}

test "the others follow both the fixed records and the roots, and a root still ends the file" {
  records = `; record r {; a: u8 -> s; b: u8 -> s fixed; }; record s {; n: u8; }`
  expect_normal("gaps fill 0; root r at 3" + records, ["aa bb 00 0001"], "00 bb 00 0501 aa")
  expect_normal("gaps fill 0; root r at end - 2" + records, ["aa bb 00 0001"], "00 bb aa 0201")
}

test "a root at the end keeps its offset if it's fixed" {
  layout = `gaps fill 0; root r at end - 1; record r {; a: u8 -> s; }`
    + `; record s {; n: u8; up: u8 -> r fixed; }`
  expect_normal(layout, ["0000 aa04 02"], "aa04 0000 00")
}

test "fixed records stay, and the others are packed after them in link order" (seed: u64) {
  var rng = random.new(seed)
  count = rng.between(1, 8)
  layout = `gaps fill 0xff stray any; root r at 0; record r {; n: u8; e: e[n]; }`
    + `; record e {; k: u8; n: u8; a: u8 -> s(n) if k = 0; b: u8 -> s(n) fixed if k = 1; }`
    + `; record s(n) {; v: bytes[n]; }`
  kinds = List.filled_by(count, _ => u8(rng.below(2)))
  bodies = List.filled_by(count, index => List.filled(rng.below(4), u8(index)))
  var file = [u8(count)] + List.filled(3 * count, u8(0)), wanted = copy file
  for index in rng.sample(List.filled_by(count, index => index), Size(count)) {
    file.grow_by(rng.below(3), 0xee)
    entry = [kinds[index], u8(bodies[index].size), u8(file.size)]
    file[1 + 3 * index..4 + 3 * index].copy_from(entry)
    wanted[1 + 3 * index..4 + 3 * index].copy_from(entry)
    if kinds[index] == 1 {
      wanted.grow_to(file.size, 0xff)
      wanted.extend(bodies[index])
    }

    file.extend(bodies[index])
  }

  for index, body in bodies {
    if kinds[index] == 1 { continue }
    wanted[3 + 3 * index] = u8(wanted.size)
    wanted.extend(body)
  }

  expect normalize(layout_of(layout), file) == wanted
}
