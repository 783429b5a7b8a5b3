import ./reader
import ./samples { bytes_of, layout_of }

// Returns the positions of the root's entries, in the order of their keys.
fn key_order(layout_text: Str, hex: Str) -> List<Int> {
  layout = layout_of(layout_text)
  bytes = bytes_of(hex)
  document = reader.read(layout, bytes)
  list = document.children(document.roots[0]).start
  sorted_entries(document, list).map(entry => entry.node - document.children(list).start)
}

test "numbers sort by value, whatever their byte order and sign" {
  layout = `root r at 0; record r {; e: e[3] unordered by n; }; record e {; n: i16; }`
  expect key_order(layout, "0001 0200 ffff") == [2, 1, 0]
}

test "a null link sorts first" {
  layout = `root r at 0; record r {; e: e[2] unordered by to.n; }`
    + `; record e {; to: u8 -> s null 0xff; }; record s {; n: u8; }`
  expect key_order(layout, "02 ff 00") == [1, 0]
}

type Digit = u8 where it <= 2

fn encoded(first: [Digit], second: [Digit]) -> List<u8> {
  var key = List<u8>()
  add_bytes(edit key, first.map(digit => u8(digit)))
  add_bytes(edit key, second.map(digit => u8(digit)))
  key
}

test "a key of two parts sorts as the pair does" (
  a: List<Digit>,
  b: List<Digit>,
  c: List<Digit>,
  d: List<Digit>,
) {
  expect (encoded(a, b) < encoded(c, d)) == ((a, b) < (c, d))
  expect (encoded(a, b) == encoded(c, d)) == ((a, b) == (c, d))
}

test "an absent field sorts before any value" {
  layout =
    `root r at 0; record r {; e: e[2] unordered by n; }; record e {; k: u8; n: u8 if k = 1; }`
  expect key_order(layout, "0100 02") == [1, 0]
}
