// Sorts unordered entries by their keys. Any number of keys can lead to one long string, so a key
// holds a string's rank. Copying or comparing the string for each entry would be quadratic.
import ./coverage { are_entries_of }
import ./document { Document, Entry }
import ./names { Glossary }

// Where one path of a key ends. Paths that stop at the same depth stop at the same field, so their
// values are of the same sort, unless one is absent.
pub data KeyPart { depth: Size, value: KeyValue }

pub type KeyValue =
  | absent
  | number(u64)         // counting from its kind's lowest
  | string(rank: Size)  // in `Document.key_strings`
  | name(text: Size)    // in `Names.texts`

// A file's values for one field sort by this.
fn KeyValue.position(self) -> i128 {
  match self {
    :absent => -1
    :number(value) => i128(value)
    :string(index) | :name(index) => i128(index)
  }
}

// The strings that some lists' keys lead to.
pub data KeyStrings {
  sorted: List<Size> = [],  // a field for each different string, in the order of their bytes
  ranks: List<Size> = [],   // by a string's node, the index of the same bytes in `sorted`
}

pub fn rank_strings(document: Document, lists: [Size]) -> KeyStrings {
  all = sorted_strings(document, lists)
  var strings = KeyStrings {}
  for index, (bytes, field) in all {
    if index == 0 or all[index - 1].0 != bytes { strings.sorted.push(field) }
    strings.ranks.grow_to(field + 1, 0)
    strings.ranks[field] = strings.sorted.size - 1
  }

  strings
}

// Each field is listed once, however many keys lead to it.
fn sorted_strings(document: Document, lists: [Size]) -> List<([u8], Size)> {
  var strings = List<([u8], Size)>(), is_listed = List.filled(document.nodes.size, false)
  for list in lists {
    entries = document.children(list)
    for path in document.listing_of(list).key {
      for entry in entries.start..entries.end {
        (field, _) = document.follow(entry, path)
        if is_listed[field] or document.field_of(field).form is :number(_) | :name(_, _) {
          continue
        }

        is_listed[field] = true
        strings.push((document.bytes_of(field), field))
      }
    }
  }

  strings.sort_by(((bytes, _)) => bytes)
  strings
}

// `strings` has to have been ranked with this list.
pub fn sorted_entries(document: Document, list: Size, strings: KeyStrings) -> List<Entry> {
  claim are_entries_of(document.layout, document.nodes[list], result)

  paths = document.listing_of(list).key[..]
  children = document.children(list)
  var entries = List<Entry>(), key = List<KeyPart>()
  for node in children.start..children.end {
    invariant entries.map(entry => Int(entry.node)) == range_list(children.start, node)

    key.clear()
    for path in paths {
      (field, depth) = document.follow(node, path)
      key.push(KeyPart { depth, value: key_value(document, field, strings) })
    }

    entries.push(Entry { node, key })
  }

  entries.sort_with((one, other) => is_less(one.key, other.key))
  entries
}

fn key_value(document: Document, field: Size, strings: KeyStrings) -> KeyValue {
  match (document.nodes[field].part, document.field_of(field).form) {
    (:absent, _) => :absent
    (:name(_), _) => :name(document.name_at(field).text)
    (_, :number(kind)) => :number(u64(document.number_at(field, kind) - kind.lowest))
    else => :string(strings.ranks[field])
  }
}

// Both keys are from one list.
fn is_less(one: [KeyPart], other: [KeyPart]) -> Bool {
  compare_by(one, other, (first, second) => (first.position(), second.position())) is :less
}

pub type Order = less | equal | greater

// The first part that differs decides, by its depth and then by its value. `positions` puts two
// values on one scale.
fn compare_by(
  one: [KeyPart],
  other: [KeyPart],
  positions: fn(KeyValue, KeyValue) -> (i128, i128),
) -> Order {
  for index, first in one {
    second = other[index]
    (first_position, second_position) = positions(first.value, second.value)
    left = (first.depth, first_position)
    right = (second.depth, second_position)
    if left != right {
      return if left < right { :less } else { :greater }
    }
  }

  :equal
}

// Returns an entry that has the same key as the one before it.
pub fn find_repeat(sorted: [Entry]) -> Size? {
  claim (result is none) == every i in 1..sorted.size { sorted[i - 1].key != sorted[i].key }

  for i in 1..sorted.size {
    if sorted[i - 1].key == sorted[i].key { return sorted[i].node }
  }

  none
}

// Compares keys from two files, which rank their strings differently. For each string of the second
// file, it has twice the rank of the same string in the first, or an odd number if it lies between.
// Names are compared by their ranks in the glossary.
pub type Scale { positions: List<Int>, glossary: read Glossary }

pub fn Scale.new(before: Document, after: Document, glossary: Glossary) -> Scale {
  olds = before.key_strings[..]
  var positions = List<Int>(), rank: Size = 0
  for field in after.key_strings {
    string = after.bytes_of(field)
    while rank < olds.size and before.bytes_of(olds[rank]) < string { rank += 1 }
    is_in_both = rank < olds.size and before.bytes_of(olds[rank]) == string
    positions.push(if is_in_both { 2 * rank } else { 2 * rank - 1 })
  }

  Scale { positions, glossary }
}

// Says how a key of the first file compares with one from the same list in the second.
pub fn Scale.compare(self, before: [KeyPart], after: [KeyPart]) -> Order {
  compare_by(before, after, (first, second) => match (first, second) {
    (:string(one), :string(other)) => (2 * i128(one), i128(@positions[other]))
    (:name(one), :name(other)) => (i128(@glossary.before[one]), i128(@glossary.after[other]))
    else => (first.position(), second.position())
  })
}
