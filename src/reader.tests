import ./samples { bytes_of, layout_of, two_links }

// Lists a file's records and unexplained bytes, or says why it doesn't fit.
fn outline(layout_text: Str, hex: Str) -> Text {
  layout = layout_of(layout_text)
  bytes = bytes_of(hex)
  document = read(layout, bytes) catch e { return e.message }
  records = document.records.map(node => {
    "{document.path(node)} {document.nodes[node].start}..{document.nodes[node].end}"
  })

  (records + document.unexplained.map(span => "? {span.start}..{span.end}")).join(", ")
}

test "links are followed, and a shared record is read once" {
  expect outline(two_links, "0402 6100 6200") == "r 0..2, r.b 2..4, r.a 4..6"
  expect outline(two_links, "0202 6100") == "r 0..2, r.a 2..4"
  expect outline(two_links, "0200 6100") == "r 0..2, r.a 2..4"
}

test "links can be relative, and can form a cycle" {
  ring = `root r at 0; record r {; pad 1; next: i8 -> r from BASE; }`
  expect outline(ring.replace("BASE", "field"), "0001 00fd") == "r 0..2, r.next 2..4"
  expect outline(ring.replace("BASE", "record"), "0002 00fe") == "r 0..2, r.next 2..4"
}

test "a root can end the file" {
  trailer = `root r at end - 2; record r {; n: u8; a: u8 -> s(n); }; record s(n) {; b: u16[n]; }`
  expect outline(trailer, "aaaa bbbb 0200") == "r.a 0..4, r 4..6"
  expect outline(trailer, "00") == "the file is too short for r"
  expect outline(trailer.replace("- 2", "- 3"), "000000") == "r at 0x0 doesn't end the file"
}

test "inner padding and fixed-size text take the right room" {
  layout = `root r at 0; record r {; a: text[3]; e: e[2]; }; record e {; t: text; align 2; }`
  expect outline(layout, "6100ff 616200ff 6100") == "r 0..9"
  expect outline(layout, "616263 00ff 00ff") == "r 0..7"
}

test "bytes in no record are padding only as far as the layout says" {
  expect outline(two_links, "0300 00 6100") == "r 0..2, r.a 3..5, ? 2..3"
  expect outline("gaps fill 0;" + two_links, "0300 00 6100 01") == "r 0..2, r.a 3..5, ? 5..6"
  expect outline("gaps fill 0 stray 1;" + two_links, "0300 07 6100 0100")
    == "r 0..2, r.a 3..5, ? 5..7"
  expect outline("gaps fill 0 stray any;" + two_links, "0300 07 6100 0100") == "r 0..2, r.a 3..5"
}

test "empty records are never shared, and can be anywhere" {
  layout = `root r at 0; record r {; a: u8 -> s; b: u8 -> s; c: u8 -> s; }; record s {; }`
  expect outline(layout, "030103") == "r 0..3, r.b 1..1, r.a 3..3, r.c 3..3"
}

test "a file that doesn't fit is refused with the place and the reason" {
  expect outline(two_links, "00") == "r.b at 0x1 runs past the end of the file"
  expect outline(two_links, "0900") == "r.a at 0x0 points outside the file"
  expect outline(two_links, "0200 61") == "r.a.t at 0x2 has no zero byte to end it"
  expect outline(two_links, "0203 6100") == "r.b at 0x3 overlaps r.a at 0x2"
  expect outline("gaps fill 0;" + two_links.replace("record s", "record s align 4"), "0200 6100")
    == "r.a at 0x2 isn't aligned to 4 bytes"
  expect outline(`root r at 0; record r {; m: u8 = 7; }`, "08")
    == "r.m at 0x0 is 8, but should be 7"
  expect outline(`root r at 0; record r {; s: u8 file_size; }`, "08")
    == "r.s at 0x0 is 8, but should be 1"
}

test "a damaged count is refused before memory is set aside" {
  layout = `root r at 0; record r {; n: i64; e: e[n]; }; record e {; }`
  expect outline(layout, "ffffffffffffff7f") == "r.e at 0x8 runs past the end of the file"
  expect outline(layout.replace("e[n]", "u64[n]"), "ffffffffffffff7f")
    == "r.e at 0x8 runs past the end of the file"
  expect outline(layout, "ffffffffffffffff") == "r.e at 0x8 has a count of -1"
  expect outline(layout, "0100000000000000 00") == "r.e[0] at 0x8 is a list entry with no bytes"
}

test "a long chain of links needs no deep recursion, and its path is cut short" {
  layout = layout_of(`root r at 0; record r {; next: u8 -> r from field null 0; }`)
  bytes = List.filled(100_000, u8(1)) + [0]
  document = read(layout, bytes)
  expect document.records.size == 100_001
  expect document.path(document.records[100_000]) == "(…)" + ".next".repeat(16)
}

test "entries are named by their keys, which have to differ" {
  layout = `root r at 0; record r {; e: e[2] unordered by n, to.t; }`
    + `; record e {; n: i8; to: u8 -> s null 0; }; record s {; t: text; }`
  expect outline(layout, "ff04 ff06 6100 0a00")
    == `r 0..4, r.e[n=-1, to="a"].to 4..6, r.e[n=-1, to=<0a>].to 6..8`
  expect outline(layout, "0104 0106 6100 6100")
    == `r.e[n=1, to="a"] at 0x2 has the same key as another entry`
  expect outline(layout, "0100 0100")
    == "r.e[n=1, to=null] at 0x2 has the same key as another entry"
}

test "each number has to be defined exactly once" {
  ids = `numbering n from 1; root r at 0; record r {; e: e[2]; }`
    + `; record e {; id: u8 defines n; to: u8 refers n; }`
  expect outline(ids, "0509 0900") == "r 0..4"
  expect outline(ids, "0500 0500") == "r.e[1].id at 0x2 defines n 5 again"
  expect outline(ids, "0507 0900") == "r.e[0].to at 0x1 refers to n 7, which isn't defined"

  positions =
    `numbering n from 1 to 2; root r at 0; record r {; e: e[3] defines n; }; record e {; v: u8; }`
  expect outline(positions, "000000") == "r.e[2] at 0x2 is past the last n number"
}

test "a field with != is there only if the subject has none of the values" {
  layout = `root r at 0; record r {; k: u8; v: u8 if k != 0, 8; }`
  expect outline(layout, "{each("00", "08")} ee") == "r 0..1, ? 1..2"
  expect outline(layout, "{each("01", "09")} ee") == "r 0..2"
}

test "a link's arguments can be later fields, in a record or an entry" {
  layout = `root r at 0; record r {; a: u8 -> s(n); t: text[2]; e: e(1)[1]; n: u8; }`
    + `; record e(p) {; b: u8 -> s(n); c: u8 -> s(p); n: u8; }; record s(n) {; v: bytes[n]; }`
  expect outline(layout, "07 6100 090c03 02 aaaa bbbbbb cc")
    == "r 0..7, r.a 7..9, r.e[0].b 9..12, r.e[0].c 12..13"
}

const sized = `root r at 0; record r {; n: i8; e: e[n bytes]; last: u8; }; record e {; FIELDS; }`

test "a list sized in bytes has as many entries as fill it" {
  layout = sized.replace("FIELDS", "t: text; to: u8 -> s") + `; record s {; }`
  expect outline(layout, "00 ee") == "r 0..2"
  expect outline(layout, "05 610007 0007 ee") == "r 0..7, r.e[0].to 7..7, r.e[1].to 7..7"
  expect outline(layout, "ff") == "r.e at 0x1 has a count of -1"
  expect outline(layout, "03 0000") == "r.e at 0x1 runs past the end of the file"
  expect outline(layout, "04 0000 0009 ee") == "r.e[1].to at 0x4 points outside the file"
  expect outline(sized.replace("FIELDS", ""), "01 0000")
    == "r.e[0] at 0x1 is a list entry with no bytes"
}

test "an entry that crosses the end of a list sized in bytes is refused for that, whatever follows" {
  fields = each("t: text", "v: u16", "v: u8; m: u8 = 7", "n: u8; v: bytes[n]", "v: u8; align 2")
  expect outline(sized.replace("FIELDS", fields), "01 01 {each("", "00", "0000")}")
    == "r.e at 0x1 ends inside an entry"
}

test "an unordered list sized in bytes can't end inside an entry" {
  layout =
    `root r at 0; record r {; n: u8; all: e[n bytes] unordered by t; }; record e {; t: text; }`
  expect read(layout_of(layout), bytes_of("05") + "a\0bcd\0") fails Misfit {
    message: "r.all at 0x1 ends inside an entry",
  }
}

test "lists sized in bytes can nest" {
  layout = sized.replace("FIELDS", "n: u8; v: v[n bytes]; k: u8") + `; record v {; v: u16; }`
  expect outline(layout, "08 04aaaabbbb01 0002 ee") == "r 0..10"
  expect outline(layout, "08 03aaaabbbb01 0002 ee") == "r.e[0].v at 0x2 ends inside an entry"
  expect outline(layout, "05 04aaaabbbb01 0002 ee") == "r.e at 0x1 ends inside an entry"
  expect outline(layout, "04 04aaaabbbb01 0002 ee") == "r.e at 0x1 ends inside an entry"
}

test "an ordered list can be shown by keys, which may repeat" {
  layout = `root r at 0; record r {; e: e[2] shown by n, to.t; }`
    + `; record e {; n: i8; to: u8 -> s null 0; }; record s {; t: text; }`
  expect outline(layout, "ff04 ff06 6100 6100")
    == `r 0..4, r.e[0 n=-1, to="a"].to 4..6, r.e[1 n=-1, to="a"].to 6..8`
  expect outline(layout, "ff04 ff06 6100 61") == "r.e[1].to.t at 0x6 has no zero byte to end it"
}

test "a name has to lead to a table, and to a text that ends inside it" {
  layout = `root r at 0; record r {; a: i8 name in r.e[which].to.t; which: i8; e: e[1]; }`
    + `; record e {; k: u8; to: u8 -> s(k) null 0 if k != 0; }; record s(k) {; t: bytes[3] if k = 1; }`
  expect outline(layout, "{each("00", "01")} 00 0104 610062") == "r 0..4, r.e[0].to 4..7"
  for hex in ["00 01 0104 610062", "00 ff 0104 610062", "00 00 0100", "00 00 00", "00 00 0204"] {
    expect outline(layout, hex) == "r.a at 0x0 leads to no name, as its table isn't there"
  }

  for offset in [-1, 2, 3] {
    expect outline(layout, "{u8.wrap(offset).hex(2)} 00 0104 610062 00")
      == "r.a at 0x0 leads to no name, as its table has no text at {offset}"
  }
}

test "an entry whose name has no text is shown by its position alone" {
  layout = `root r at 0; record r {; n: u8; all: e[3] shown by name; table: bytes[n]; }`
    + `; record e {; name: u8 name in r.table; }`
  expect read(layout_of(layout), bytes_of("04 000202") + "a\0b\0") succeeds
  expect read(layout_of(layout), bytes_of("04 000202") + "a\0bc\0") fails Misfit {
    message: "r.all[1].name at 0x2 leads to no name, as its table has no text at 2",
  }
}
