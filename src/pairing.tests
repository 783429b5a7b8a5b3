import ./reader
import ./samples { bytes_of, layout_of, two_links, with_files }

// Lists the causes that pairing finds.
fn differences(layout_text: Str, before_hex: Str, after_hex: Str) -> Text {
  with_files(layout_text, bytes_of(before_hex), bytes_of(after_hex), list_causes)
}

fn list_causes(before: Document, after: Document) -> Text {
  pairing = pair(before, after)
  for record in before.records { expect pairing.before[record] != Fate {} }
  for record in after.records { expect pairing.after[record] != Fate {} }

  names: List<Text> = pairing.causes.list.map(cause => match cause {
    :changed(_, node) => "changed {after.path(node)}"
    :relinked(_, node) => "relinked {after.path(node)}"
    :removed(node) => "removed {before.path(node)}"
    :added(node) => "added {after.path(node)}"
    else => "{cause}"
  })

  names.join(", ")
}

test "records are paired by their links, wherever they are" {
  expect differences(two_links, "0204 6100 6200", "0402 6200 6100") == ""
  expect differences(two_links, "0204 6100 6200", "0402 6300 6100") == "changed r.b.t"
  expect differences(two_links, "0204 6100 6200", "0200 6100") == "changed r.b"
}

test "swapping two links is a real change" {
  expect differences(two_links, "0204 6100 6200", "0402 6100 6200")
    == "changed r.a.t, changed r.b.t"
}

test "sharing matters unless the record is pooled" {
  pooled = two_links.replace("record s", "record s pooled")
  expect differences(two_links, "0202 6100", "0204 6100 6100") == "relinked r.b"
  expect differences(pooled, "0202 6100", "0204 6100 6100") == "copies(1)"
  expect differences(pooled, "0202 6100", "0204 6200 6100") == "relinked r.a"
}

const symbols = `root r at 0; record r {; n: u8; e: e[n] unordered by key; }`
  + `; record e {; key: u8; to: u8 -> s; }; record s {; v: u8; }`

test "unordered entries are matched by key, and ordered ones by position" {
  expect differences(symbols, "02 0105 0206 aabb", "02 0205 0106 bbaa") == ""
  expect differences(symbols, "02 0105 0206 aabb", "02 0305 0206 aacc")
    == "removed r.e[key=1], added r.e[key=3], changed r.e[key=2].to.v"
  expect differences(symbols.replace(" unordered by key", ""), "01 0103 aa", "02 0105 0206 aabb")
    == "changed r.n, added r.e[1]"
  expect differences(symbols.replace(" unordered by key", ""), "02 0105 0206 aabb", "01 0103 aa")
    == "changed r.n, removed r.e[1]"
}

test "a link that's pointed elsewhere doesn't make two unchanged records look changed" {
  layout = `root r at 0; record r {; main: u8 -> s; table: u8 -> t; }; record s {; v: u8; }`
    + `; record t {; e: e[2] unordered by key; }; record e {; key: u8; to: u8 -> s; }`
  expect differences(layout, "0602 0106 0207 aabb", "0702 0106 0207 aabb") == "relinked r.main"
}

test "a new number is harmless, but a reference to another record isn't" {
  layout = `numbering n from 1; root r at 0; record r {; e: e[2]; }`
    + `; record e {; id: u8 defines n; to: u8 refers n; }`
  expect differences(layout, "0102 0200", "0907 0700") == "renumbered(0)"
  expect differences(layout, "0102 0200", "0101 0200") == "relinked r.e[0].to"
  expect differences(layout, "0102 0200", "0202 0100") == "renumbered(0), relinked r.e[0].to"
  expect differences(layout, "0102 0200", "0100 0200") == "changed r.e[0].to"
}

test "what follows the end of a fixed-size text is padding" {
  layout = `root r at 0; record r {; t: text[3]; }`
  expect differences(layout, "6100ee", "6100ff") == "padding(1)"
  expect differences(layout, "6100ee", "616200") == "changed r.t"
}

test "many links to one large pooled record don't each compare it" {
  layout = layout_of(
    `root r at 0; record r {; e: e[100000]; }; record e {; to: u32 -> s; }`
      + `; record s pooled {; v: bytes[20000000]; }`
  )
  var file = List<u8>()
  for _ in 0..100_000 { file.put_le32(400_000) }
  file.grow_by(20_000_000, 7)
  other = file + [0]
  expect pair(reader.read(layout, file), reader.read(layout, other)).causes.list == []
}

test "a key that stops early, or at an absent field, doesn't match one whose value is 0" {
  layout = `root r at 0; record r {; e: e[1] unordered by inner.n; }`
    + `; record e {; k: u8; inner: i if k = 1; }; record i {; k: u8; n: u8 if k = 1; }`
  expect differences(layout, "00", "0100") == "removed r.e[inner=absent], added r.e[inner=absent]"
  expect differences(layout, "0100", "010100") == "removed r.e[inner=absent], added r.e[inner=0]"
}

test "a list that's shown by a key is still matched by position" {
  expect differences(
    symbols.replace("unordered", "shown"),
    "02 0105 0206 aaaa",
    "02 0205 0106 aaaa",
  ) == "changed r.e[0 key=2].key, changed r.e[1 key=1].key"
}

test "entries are matched by their names' texts, wherever those are in the two tables" {
  layout = `root r at 0; record r {; e: e[2] unordered by name; t: bytes[5]; }`
    + `; record e {; name: u8 name in r.t; v: u8; }`
  expect differences(layout, "00aa 01bb 6263006400", "03bb 00dd 6100626300")
    == `added r.e[name="a"], removed r.e[name="bc"], changed r.t`
}

test "the link that changed may be the one that's in a keyed entry" {
  layout = `root r at 0; record r {; e: e[1] unordered by key; a: u8 -> s; b: u8 -> s; }`
    + `; record e {; key: u8; to: u8 -> s; }; record s {; v: u8; }`
  expect differences(layout, "0104 0405 aabb", "0105 0405 aabb") == "relinked r.e[key=1].to"
}

test "of equal records, the one that a link has left for good is told by its place" {
  layout = `root r at 0; record r {; a: u8 -> s; b: u8 -> s; c: u8 -> s; }; record s {; v: u8; }`
  expect differences(layout, "030405 aaaaaa", "040304 aaaa") == "relinked r.a"

  // Here it's still there, as stray bytes.
  expect differences(layout, "030405 aaaaaa", "040405 aaaaaa") == "relinked r.a"
  expect differences(layout, "030405 aaaaaa", "030305 aaaaaa") == "relinked r.b"
}

test "pooled records with the same bytes but other arguments aren't copies" {
  layout = `root r at 0; record r {; a: u8 -> s(0, 1); b: u8 -> s(0, 1); c: u8 -> s(1, 0)`
    + `; d: u8 -> s(1, 0); }; record s(n, m) pooled {; x: bytes[n]; y: bytes[m]; }`
  expect differences(layout, "04040506 aaaaaa", "05060404 aaaaaa") == "copies(1)"
}

test "if one of two equal neighbors was taken out, most links say which is left" {
  layout = `root r at 0; record r {; a: u8 -> s; b: u8 -> s; c: u8 -> s; }; record s {; v: u8; }`
  (name, first) = each(("a", "030404"), ("b", "040304"), ("c", "040403"), ("a", "040303"))
  expect differences(layout, "{first} aaaa", "030303 aa") == "relinked r.{name}"
  expect differences(layout, "030303 aa", "{first} aaaa") == "relinked r.{name}"
}

test "equal records that stayed in place are told apart, before their own links are seen" {
  layout = `root r at 0; record r {; a: u8 -> s; b: u8 -> s; }; record s {; next: u8 -> s; }`
  expect differences(layout, "0502 04040305", "0402 04040305") == "relinked r.a"
}

test "a link may switch to the next copy of a pooled record as the old one is changed" {
  layout =
    `root r at 0; record r {; a: u8 -> s; b: u8 -> s; c: u8 -> s; }; record s pooled {; t: text; }`
  expect differences(layout, "030305 6100 6100", "060306 616200 6100") == "copies(1), changed r.b.t"
}

test "a keyed entry has no priority among the links to changed pooled records" {
  layout = `root r at 0; record r {; a: u8 -> s; e: e[1] unordered by key; }`
    + `; record e {; key: u8; to: u8 -> s; }; record s pooled {; v: u8; }`
  expect differences(layout, "03 0104 aabb", "03 0104 ccdd")
    == "changed r.a.v, changed r.e[key=1].to.v"
}
