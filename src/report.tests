import codec
import ./samples { bytes_of, two_links_one_fixed, two_links_with_gaps, with_files }

fn report_for(
  layout_text: Str,
  old_bytes: [u8],
  new_bytes: [u8],
  is_complete: Bool = false,
) -> Text {
  with_files(layout_text, old_bytes, new_bytes, (before, after) => {
    text(before, after, comparison.compare(before, after), is_complete)
  })
}

// Returns the descriptions of the causes, without their counts.
fn causes(layout_text: Str, before_hex: Str, after_hex: Str) -> Text {
  report = report_for(layout_text, bytes_of(before_hex), bytes_of(after_hex))
  report.lines().filter_map(line => line.trim().cut_text("  ").1).join("; ")
}

// --- The report's form ---

test "a report has the sizes, the causes under their headings, and the verdict" {
  expect report_for(
    two_links_with_gaps,
    bytes_of("0204 6100 626300 ee"),
    bytes_of("0205 616100 626300 0000"),
  ) == """
    The files have 8 and 10 bytes, and differ in 8.

    Real changes: 6 bytes
      6  r.a.t at 0x2: "a" -> "aa", grew by 1 byte
           2 directly, 1 in 1 changed offset, 3 in shifted data (1 record)

    Padding: 2 bytes
      2  the gap at the end: 1 -> 2 bytes

    The files have real changes.

    """
}

test "stray padding and other numbers each have their own heading" {
  layout = `numbering n from 1; root r at 0; record r {; all: e[2]; }`
    + `; record e {; id: u8 defines n; to: u8 refers n; pad 1; }`
  expect report_for(layout, bytes_of("010200 020100"), bytes_of("090778 070900")) == """
    The files have 6 and 6 bytes, and differ in 5.

    Padding: 1 byte
      1  stray bytes in e.pad

    Numbering: 4 bytes
      4  other n numbers

    The files differ only in harmless ways.

    """
}

test "only the ten largest causes of a kind are listed, unless all are asked for" {
  layout = `root r at 0; record r {; e: e[12]; }; record e {; v: u8; }`
  (before, after) = ([u8(0); 12], [u8(1); 12])
  expect report_for(layout, before, after)
    .contains("0x9: 0 -> 1\n   2  and 2 more, which --all lists\n")
  expect report_for(layout, before, after, true).contains("r.e[11].v at 0xb: 0 -> 1\n\n")
}

test "the causes that aren't listed are added up in one row" {
  layout = `root r at 0; record r {; all: e[12]; }; record e {; v: u8; }`
  expect report_for(layout, "a".repeat(12), "b".repeat(12)) == """
    The files have 12 and 12 bytes, and differ in 12.

    Real changes: 12 bytes
       1  r.all[0].v at 0x0: 97 -> 98
       1  r.all[1].v at 0x1: 97 -> 98
       1  r.all[2].v at 0x2: 97 -> 98
       1  r.all[3].v at 0x3: 97 -> 98
       1  r.all[4].v at 0x4: 97 -> 98
       1  r.all[5].v at 0x5: 97 -> 98
       1  r.all[6].v at 0x6: 97 -> 98
       1  r.all[7].v at 0x7: 97 -> 98
       1  r.all[8].v at 0x8: 97 -> 98
       1  r.all[9].v at 0x9: 97 -> 98
       2  and 2 more, which --all lists

    The files have real changes.

    """
}

// --- Values and lists ---

test "a long value is shown from near its first difference" {
  layout = `root r at 0; record r {; t: text; }`
  long = "/home/builder/work/area/"
  expect report_for(layout, "{long}one{"x".repeat(50)}\0", "{long}2\0").contains(
    `"rk/area/one` + "x".repeat(29) + `…" -> "rk/area/2" from byte 16, shrank by 52 bytes`
  )
}

test "a field that comes or goes with its record's kind is shown as absent in one file" {
  layout =
    `root r at 0; record r {; k: u8; p: p if k = 1; t: text if k = 2; }; record p {; v: u8; }`
  expect causes(layout, "01 07", "02 6100")
    == `r.t at 0x1: absent -> "a"; r.k at 0x0: 1 -> 2; r.p at 0x1: present -> absent`
}

test "a text of a fixed size that comes or goes is one change, with its padding" {
  layout = `root r at 0; record r {; k: u8; t: text[4] if k = 1; }`
  expect causes(layout, "00", "01 6100eeee") == `r.t at 0x1: absent -> "a"; r.k at 0x0: 0 -> 1`
  expect causes(layout, "01 61626364", "00") == `r.t at 0x1: "abcd" -> absent; r.k at 0x0: 1 -> 0`
}

test "a record that grew and the size that comes after its link are two changes" {
  layout = `root r at 0; record r {; kind: u8; a: u8 -> s(a_size) if kind != 0, 8; a_size: u8`
    + `; b: u8 -> s(b_size); b_size: u8; spare: u8 if kind != 1, 2; }; record s(n) {; d: bytes[n]; }`
  expect report_for(layout, bytes_of("0105020703") + "abcde", bytes_of("0105030803") + "abxcde")
    == """
      The files have 10 and 11 bytes, and differ in 6.

      Real changes: 6 bytes
        5  r.a.d at 0x5: "ab" -> "abx", grew by 1 byte
             1 directly, 1 in 1 changed offset, 3 in shifted data (1 record)
        1  r.a_size at 0x2: 2 -> 3

      The files have real changes.

      """
}

test "each cause in an unordered list has its own wording" {
  layout = `numbering n from 1; root r at 0; record r {; e: e[2] unordered by k; }`
    + `; record e {; k: u8; id: u8 defines n; to: u8 refers n; pad 1; }`
  before = "0a010100 0b020100"
  expect causes(layout, before, "0b020100 0a010100") == "r.e at 0x0: entries are in another order"
  expect causes(layout, before, "0a0707ee 0b020700") == "stray bytes in e.pad; other n numbers"
  expect causes(layout, before, "0a010200 0b020100")
    == "r.e[k=10].to at 0x2: leads to r.e[k=11], not r.e[k=10]"
  expect causes(layout, before, "0a010100 0c020100")
    == "r.e[k=12] at 0x4: added; r.e[k=11] at 0x4: removed"
}

test "an entry whose key changed is one added and one removed" {
  layout = `root r at 0; record r {; all: e[2] unordered by k; }; record e {; k: u8; v: u8; }`
  expect report_for(layout, bytes_of("0161 0262"), bytes_of("0161 0362")) == """
    The files have 4 and 4 bytes, and differ in 1.

    Real changes: 1 byte
      1  r.all[k=3] at 0x2: added
      0  r.all[k=2] at 0x2: removed

    The files have real changes.

    """
}

test "a list sized in bytes can be unordered" {
  layout =
    `root r at 0; record r {; n: u8; all: e[n bytes] unordered by t; }; record e {; t: text; }`
  file = bytes_of("06") + "a\0bcd\0"
  expect report_for(layout, file, bytes_of("06") + "bcd\0a\0") == """
    The files have 7 and 7 bytes, and differ in 5.

    Placement: 5 bytes
      5  r.all at 0x1: entries are in another order
           5 in shifted data

    The files differ only in harmless ways.

    """
}

// --- Links and sharing ---

test "each cause in a link or a gap has its own wording" {
  layout = two_links_with_gaps
  pooled = layout.replace("record s", "record s pooled")
  expect causes(layout, "0200 6100", "0204 6100 6200") == "r.b at 0x1: null -> a link"
  expect causes(layout, "0204 6100 626200", "0502 626200 6100") == "r.a at 0x5: moved from 0x2"
  expect causes(layout, "0200 6100 ee", "0200 6100 dd") == "stray bytes between records"
  expect causes(layout, "0200 6100", "0300 00 6100") == "the gap before r.a at 0x3: 0 -> 1 byte"
  expect causes(layout, "0200 6100", "0200 6100 eeee")
    == "bytes in no record: none in the first file, 2 from 0x4 in the second"
  expect causes(pooled, "0202 6100", "0204 6100 6100") == "equal s records are shared differently"
  expect causes(pooled, "0202 6100", "0204 6100 6200")
    == `r.b at 0x1: leads to the s "b" at 0x4, not the s "a" at 0x2`
}

const four_links = `root r at 0; record r {; a: u8 -> s; b: u8 -> s; c: u8 -> s; d: u8 -> s`
  + `; t: text; }; record s {; t: text; }`

test "a link that's pointed at another shared record is one real change, shifted or not" {
  texts = "\0hello\0mid\0world\0"
  first = bytes_of("0606100c") + "p{texts}"
  expect report_for(four_links, first, bytes_of("1006100c") + "p{texts}") == """
    The files have 22 and 22 bytes, and differ in 1.

    Real changes: 1 byte
      1  r.a at 0x0: leads to the s "world" at 0x10, not the s "hello" at 0x6

    The files have real changes.

    """
  expect report_for(four_links, first, bytes_of("1107110d") + "pq{texts}") == """
    The files have 22 and 23 bytes, and differ in 21.

    Real changes: 21 bytes
      20  r.t at 0x4: "p" -> "pq", grew by 1 byte
            2 directly, 3 in 3 changed offsets, 15 in shifted data (3 records)
       1  r.a at 0x0: leads to the s "world" at 0x11, not the s "hello" at 0x6

    The files have real changes.

    """
}

test "a link to another copy of a pooled record takes no bytes from a real change" {
  pooled = four_links.replace("record s", "record s pooled")
  texts = "\0hello\0mid\0hello\0"
  first = bytes_of("0606100c") + "p{texts}"
  expect report_for(pooled, first, bytes_of("1107110d") + "pq{texts}") == """
    The files have 22 and 23 bytes, and differ in 20.

    Real changes: 19 bytes
      19  r.t at 0x4: "p" -> "pq", grew by 1 byte
            2 directly, 3 in 3 changed offsets, 14 in shifted data (3 records)

    Placement: 1 byte
       1  equal s records are shared differently

    The files have real changes.

    """
  expect report_for(pooled, first, bytes_of("1006100c") + "p{texts}") == """
    The files have 22 and 22 bytes, and differ in 1.

    Placement: 1 byte
      1  equal s records are shared differently

    The files differ only in harmless ways.

    """
}

test "when a copy is merged into its neighbor, the links that stayed count under a real change" {
  pooled = four_links.replace("record s", "record s pooled")
  first = bytes_of(each("06080808", "08080806")) + "p\0a\0a\0"
  expect report_for(pooled, first, bytes_of("07070707") + "pq\0a\0")
    .contains("3 in 3 changed offsets")
}

// --- Names ---

const one_name = `root r at 0; record r {; a: u8 name in r.to.t; to: u8 -> s(n); n: u8; }`
  + `; record s(n) {; t: bytes[n]; }`

fn named_causes(before: [u8], old_table: Str, after: [u8], new_table: Str) -> Text {
  causes(one_name, codec.hex(concat([before, old_table])), codec.hex(concat([after, new_table])))
}

test "a name's changed text is a real change, even at the same offset" {
  expect named_causes([0, 3, 3], "ab\0", [0, 3, 3], "ac\0")
    == `r.to.t at 0x3: "ab\0" -> "ac\0"; r.a at 0x0: "ab" -> "ac"`
  expect named_causes([1, 3, 3], "ab\0", [0, 3, 3], "ab\0") == `r.a at 0x0: "b" -> "ab"`
}

test "a long name is shown from near its first difference" {
  table = "0123456789abcdefghijA\0" + "0123456789abcdefghijBC\0"
  expect named_causes([0, 3, 45], table, [22, 3, 45], table)
    == `r.a at 0x0: "cdefghijA" -> "cdefghijBC" from byte 12`
}

test "a name's offset counts under whatever real change the second file's table is part of" {
  layout = `root r at 0; record r {; a: u8 name in r.e[n].t; n: u8; more: u8; e: e[more]; }`
    + `; record e {; t: bytes[3]; }`
  report = report_for(layout, bytes_of("000001 610000"), bytes_of("010102 610000 006100"))
  expect report.contains("  4  r.e[1] at 0x6: added\n       3 directly, 1 in 1 changed offset\n")
  expect causes(layout, "000002 610000 006100", "010102 610000 006100")
    == "r.n at 0x1: 0 -> 1; equal names are shared differently"
}

test "a longer name is three changes: itself, its table and the table's size" {
  layout = `root r at 0; record r {; n: u8; all: e[3] shown by name; table: bytes[n]; }`
    + `; record e {; name: u8 name in r.table; }`
  file = bytes_of("0e 000409") + "m.c\0rela.text\0"
  expect report_for(layout, file, bytes_of("10 00060b") + "mod.c\0rela.text\0") == """
    The files have 18 and 20 bytes, and differ in 18.

    Real changes: 18 bytes
      17  r.table at 0x4: "m.c\\0rela.text\\0" -> "mod.c\\0rela.text\\0", grew by 2 bytes
            15 directly, 2 in 2 changed offsets
       1  r.n at 0x0: 14 -> 16
       0  r.all[0 name="mod.c"].name at 0x1: "m.c" -> "mod.c"

    The files have real changes.

    """
}

test "a link to a record that holds only a name shows its text" {
  layout = `root r at 0; record r {; a: u8 -> s; b: u8 -> s; c: u8 -> s; t: bytes[3]; }`
    + `; record s {; name: u8 name in r.t; }`
  expect causes(layout, "060706 616200 00 01", "060707 616200 00 01")
    == `r.c at 0x2: leads to the s "b" at 0x7, not the s "ab" at 0x6`
}

// --- Which records moved ---

test "a record that others swapped around isn't said to have moved" {
  layout = two_links_with_gaps.replace("b: u8", "middle: u8 -> s; b: u8")
  expect causes(layout, "030507 6100 6200 6300", "070503 6300 6200 6100")
    == "r.b at 0x3: moved from 0x7; r.a at 0x7: moved from 0x3"
}

test "three records of one byte are said to have moved, and not one of four" {
  layout = `root r at 0; record r {; e: e[4]; }; record e {; to: u8 -> s; }; record s {; t: text; }`
  expect causes(layout, "04050607 000000 61626300", "08090a04 61626300 000000")
    == "r.e[2].to at 0xa: moved from 0x6; r.e[0].to at 0x8: moved from 0x4"
      + "; r.e[1].to at 0x9: moved from 0x5"
}

// --- Empty records ---

test "an empty record that another pushed along hasn't moved" {
  layout = `root r at 0; record r {; n: u8; m: u8; a: u8 -> d(n); b: u8 -> d(m); }`
    + `; record d(n) {; v: bytes[n]; }`
  expect report_for(layout, bytes_of("00000404"), bytes_of("00020604") + "hi") == """
    The files have 4 and 6 bytes, and differ in 4.

    Real changes: 4 bytes
      3  r.b.v at 0x4: "" -> "hi", grew by 2 bytes
           2 directly, 1 in 1 changed offset
      1  r.m at 0x1: 0 -> 2

    The files have real changes.

    """
}

test "an empty record hasn't moved if it was pushed along with the record that it's inside" {
  layout = `root r at 0; record r {; e: u8 -> e; t: text; u: u8; }; record e {; }`
  expect causes(layout, "03 6100 75", "04 616200 75") == `r.t at 0x1: "a" -> "ab", grew by 1 byte`
}

test "an empty record hasn't moved if it kept its offset while a link to it was pushed along" {
  layout = `root r at 0; record r {; t: text; u: u8; e: u8 -> e from field; v: u8; }; record e {; }`
  expect causes(layout, "616200 75 01 78", "6100 75 02 78")
    == `r.t at 0x0: "ab" -> "a", shrank by 1 byte`
}

test "a gap isn't resized when the links to two empty records after it change places" {
  layout = `gaps fill 0 stray 2; root r at 0; record r {; e: e[2] unordered by k; }`
    + `; record e {; k: u8; to: u8 -> s; }; record s {; }`
  expect causes(layout, "0106 0206 eeee", "0206 0106 dddd")
    == "stray bytes between records; r.e at 0x0: entries are in another order"
}

// --- Fixed records ---

test "a fixed record that stays is compared like any other" {
  expect report_for(
    two_links_one_fixed,
    bytes_of("0208 6100 00000000 6200"),
    bytes_of("0208 6100 00000000 6300"),
  ) == """
    The files have 10 and 10 bytes, and differ in 1.

    Real changes: 1 byte
      1  r.b.t at 0x8: "b" -> "c"

    The files have real changes.

    """
  expect report_for(
    two_links_one_fixed,
    bytes_of("0206 6100 7879 6200"),
    bytes_of("0206 6100 7a7a 6200"),
  ) == """
    The files have 8 and 8 bytes, and differ in 2.

    Padding: 2 bytes
      2  stray bytes between records

    The files differ only in harmless ways.

    """
}

test "a fixed record at another offset is a real change" {
  expect report_for(two_links_one_fixed, bytes_of("0204 6100 6200"), bytes_of("0205 6100 00 6200"))
    == """
      The files have 6 and 7 bytes, and differ in 4.

      Real changes: 4 bytes
        4  r.b at 0x5: moved from 0x4, but is fixed
             1 directly, 1 in 1 changed offset, 2 in shifted data (1 record)

      The files have real changes.

      """
}

test "a fixed record's move gets the fill bytes that were put in before it" {
  layout = `gaps fill 0; root r at 0; record r {; a: u8 -> s; b: u8 -> s fixed; }`
    + `; record s {; t: text; }`
  expect report_for(layout, bytes_of("0204 6100 6200"), bytes_of("0206 6100 0000 6200")) == """
    The files have 6 and 8 bytes, and differ in 4.

    Real changes: 4 bytes
      4  r.b at 0x6: moved from 0x4, but is fixed
           1 directly, 1 in 1 changed offset, 2 in shifted data (1 record)

    The files have real changes.

    """
}

test "a fixed record's move is listed beside a change that shifted it, or one inside it" {
  expect causes(two_links_one_fixed, "0204 6100 6200", "0205 616100 6200")
    == `r.a.t at 0x2: "a" -> "aa", grew by 1 byte; r.b at 0x5: moved from 0x4, but is fixed`
  expect causes(two_links_one_fixed, "0204 6100 6200", "0205 6100 00 6300")
    == `r.b.t at 0x5: "b" -> "c"; r.b at 0x5: moved from 0x4, but is fixed`
}

test "a record that's fixed in only one file may move" {
  expect causes(two_links_one_fixed, "0200 6100", "0303 00 6100")
    == "r.b at 0x1: null -> a link; the gap before r.a at 0x3: 0 -> 1 byte"
}

// --- Which cause gets a byte ---

// Returns the report for two files of linked texts. The root's fields are separated by semicolons.
fn report_for_texts(fields: Str, before_hex: Str, after_hex: Str, alignment: Int = 1) -> Text {
  layout = "gaps fill 0; root r at 0; record r \{; {fields}; }"
    + "; record s align {alignment} \{; t: text; }"
  report_for(layout, bytes_of(before_hex), bytes_of(after_hex))
}

const three_link_fields = "a: u8 -> s; b: u8 -> s; c: u8 -> s"

test "a real change gets the bytes that it shifted, even if a gap is nearer" {
  report = report_for_texts(
    three_link_fields + "; size: u8 file_size",
    "04060a0f 6100 62636400 6566676800",
    "04090d12 61787900 00 62636400 6566676800",
  )
  expect report == """
    The files have 15 and 18 bytes, and differ in 16.

    Real changes: 15 bytes
      15  r.a.t at 0x4: "a" -> "axy", grew by 2 bytes
            3 directly, 3 in 3 changed offsets, 9 in shifted data (2 records)

    Padding: 1 byte
       1  the gap before r.b at 0x9: 0 -> 1 byte

    The files have real changes.

    """
}

test "a gap that's left with no bytes is still listed" {
  report = report_for_texts(
    three_link_fields,
    "03060a 6100 00 62636400 6566676800",
    "03080c 6177787900 62636400 6566676800",
  )
  expect report == """
    The files have 15 and 17 bytes, and differ in 15.

    Real changes: 15 bytes
      15  r.a.t at 0x3: "a" -> "awxy", grew by 3 bytes
            4 directly, 2 in 2 changed offsets, 9 in shifted data (2 records)

    Padding: 0 bytes
       0  the gap before r.b at 0x8: 1 -> 0 bytes

    The files have real changes.

    """
}

test "the nearest cause gets a byte if the real changes cancel out" {
  report = report_for_texts(
    three_link_fields,
    "030509 6100 62636400 6566676800",
    "03060a 617800 626300 00 6566676800",
  )
  expect report == """
    The files have 14 and 15 bytes, and differ in 12.

    Real changes: 5 bytes
       3  r.a.t at 0x3: "a" -> "ax", grew by 1 byte
            2 directly, 1 in 1 changed offset
       2  r.b.t at 0x6: "bcd" -> "bc", shrank by 1 byte

    Padding: 7 bytes
       7  the gap before r.c at 0xa: 0 -> 1 byte
            1 directly, 1 in 1 changed offset, 5 in shifted data (1 record)

    The files have real changes.

    """
}

test "the nearest cause gets a byte if alignment took up the real changes" {
  report = report_for_texts(
    three_link_fields,
    "04080c00 61000000 62636400 6566676800",
    "04081000 61780000 62636400 00000000 6566676800",
    alignment: 4,
  )
  expect report == """
    The files have 17 and 21 bytes, and differ in 11.

    Real changes: 1 byte
       1  r.a.t at 0x4: "a" -> "ax", grew by 1 byte

    Padding: 10 bytes
      10  the gap before r.c at 0x10: 0 -> 4 bytes
            4 directly, 1 in 1 changed offset, 5 in shifted data (1 record)

    The files have real changes.

    """
}

test "a record that moved stays under its move, and one that it passed goes to a real change" {
  report = report_for_texts(
    three_link_fields,
    "030507 6100 6200 6566676800",
    "030b06 617800 6566676800 6200",
  )
  expect report == """
    The files have 12 and 13 bytes, and differ in 11.

    Real changes: 8 bytes
       8  r.a.t at 0x3: "a" -> "ax", grew by 1 byte
            2 directly, 1 in 1 changed offset, 5 in shifted data (1 record)

    Placement: 3 bytes
       3  r.b at 0xb: moved from 0x5
            1 in 1 changed offset, 2 in shifted data (1 record)

    The files have real changes.

    """
}

test "only what changed between a relative link's ends is weighed" {
  fields = "t: text; a: u8 -> s from field; b: u8 -> s from field; k: bytes[2]"
  report = report_for_texts(
    fields,
    "6100 0407 6b6b 62636400 6566676800",
    "617800 050b 6b6b 00 626364797a00 00 6566676800",
  )
  expect report == """
    The files have 15 and 20 bytes, and differ in 17.

    Real changes: 16 bytes
      14  r.a.t at 0x8: "bcd" -> "bcdyz", grew by 2 bytes
            8 directly, 1 in 1 changed offset, 5 in shifted data (1 record)
       2  r.t at 0x0: "a" -> "ax", grew by 1 byte

    Padding: 1 byte
       1  the gap before r.a at 0x8: 0 -> 1 byte
            1 in 1 changed offset
       0  the gap before r.b at 0xf: 0 -> 1 byte

    The files have real changes.

    """
}
