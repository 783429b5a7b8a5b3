import ./reader
import ./samples { bytes_of, layout_of }

// Returns the positions of the root's entries, in the order of their keys.
fn key_order(layout_text: Str, hex: Str) -> List<Int> {
  layout = layout_of(layout_text)
  bytes = bytes_of(hex)
  document = reader.read(layout, bytes)
  list = document.children(document.roots[0]).start
  entries = sorted_entries(document, list, rank_strings(document, [list]))
  entries.map(entry => entry.node - document.children(list).start)
}

test "numbers sort by value, whatever their byte order and sign" {
  layout = `root r at 0; record r {; e: e[3] unordered by n; }; record e {; n: i16; }`
  expect key_order(layout, "0001 0200 ffff") == [2, 1, 0]
}

test "a null link sorts first" {
  layout = `root r at 0; record r {; e: e[2] unordered by to.n; }`
    + `; record e {; to: u8 -> s null 0xff; }; record s {; n: u8; }`
  expect key_order(layout, "02 ff 00") == [1, 0]
}

type Digit = u8 where it <= 2

type Key = (List<Digit>, List<Digit>)

const two_parts = `root r at 0; record r {; n: u16; e: e[n] unordered by a, b; }`
  + `; record e {; m: u16; a: bytes[m]; n: u16; b: bytes[n]; }`

fn file_with(keys: [Key]) -> List<u8> {
  var file = List<u8>()
  file.put_le16(u16(keys.size))
  for (first, second) in keys {
    for part in [first, second] {
      file.put_le16(u16(part.size))
      for digit in part { file.push(digit) }
    }
  }

  file
}

fn only_list(document: Document) -> List<Entry> { document.sorted_lists.values()[0] }

test "a key of two parts sorts as the pair does, in one file and across two" (
  first: List<Key>,
  second: List<Key>,
  common: List<Key>,
) {
  layout = layout_of(two_parts)
  (old_keys, new_keys) = (Set.of(first + common).keys(), Set.of(common + second).keys())
  (old_file, new_file) = (file_with(old_keys), file_with(new_keys))
  (before, after) = (reader.read(layout, old_file), reader.read(layout, new_file))
  (olds, news) = (only_list(before), only_list(after))
  (old_sorted, new_sorted) = (old_keys.sorted(), new_keys.sorted())
  expect olds.flat_map(entry => copy before.bytes_of(entry.node)) == file_with(old_sorted)[2..]

  glossary = Glossary.new(before.names, after.names)
  scale = Scale.new(before, after, glossary)
  for i, old_key in old_sorted {
    for j, new_key in new_sorted {
      order = scale.compare(olds[i].key, news[j].key)
      expect (order is :less) == (old_key < new_key)
      expect (order is :equal) == (old_key == new_key)
    }
  }
}

test "an absent field sorts before any value" {
  layout =
    `root r at 0; record r {; e: e[2] unordered by n; }; record e {; k: u8; n: u8 if k = 1; }`
  expect key_order(layout, "0100 02") == [1, 0]
}

const keyed_by_name = `root r at 0; record r {; e: e[3] unordered by name; t: bytes[6]; }`
  + `; record e {; name: u8 name in r.t; }`

test "names sort by their texts, and two copies of one text are the same key" {
  expect key_order(keyed_by_name, "000301 626100 616200") == [2, 1, 0]
  expect key_order(keyed_by_name, "000401 626100 616100") fails reader.Misfit {
    message: `r.e[name="a"] at 0x2 has the same key as another entry`,
  }
}
