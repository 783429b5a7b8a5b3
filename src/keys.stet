// Sorts unordered entries by their keys. Any number of keys can lead to one long string, so a key
// holds a string's rank. Copying or comparing the string for each entry would be quadratic.
import ./coverage { are_entries_of }
import ./document { Document, Entry, KeyPart }
import ./names { Glossary }

// The strings that some lists' keys lead to.
pub data KeyStrings {
  sorted: List<Size> = [],  // a field for each different string, in the order of their bytes
  ranks: List<Size> = [],   // by a string's node, the index of the same bytes in `sorted`
}

pub fn rank_strings(document: Document, lists: [Size]) -> KeyStrings {
  all = sorted_strings(document, lists)
  var strings = KeyStrings {}
  for index, (bytes, field) in all {
    if index == 0 or all[index - 1].0 != bytes { strings.sorted.push(field) }
    strings.ranks.grow_to(field + 1, 0)
    strings.ranks[field] = strings.sorted.size - 1
  }

  strings
}

// Each field is listed once, however many keys lead to it.
fn sorted_strings(document: Document, lists: [Size]) -> List<([u8], Size)> {
  var strings = List<([u8], Size)>(), is_listed = List.filled(document.nodes.size, false)
  for list in lists {
    entries = document.children(list)
    for path in document.listing_of(list).key {
      for entry in entries.start..entries.end {
        (field, _) = document.follow(entry, path)
        if is_listed[field] or document.field_of(field).form is :number(_) | :name(_, _) {
          continue
        }

        is_listed[field] = true
        strings.push((document.bytes_of(field), field))
      }
    }
  }

  strings.sort_by(((bytes, _)) => bytes)
  strings
}

// `strings` has to have been ranked with this list.
pub fn sorted_entries(document: Document, list: Size, strings: KeyStrings) -> List<Entry> {
  claim are_entries_of(document.layout, document.nodes[list], result)

  paths = document.listing_of(list).key[..]
  children = document.children(list)
  var entries = List<Entry>(), key = List<KeyPart>()
  for node in children.start..children.end {
    invariant entries.map(entry => Int(entry.node)) == range_list(children.start, node)

    key.clear()
    for path in paths {
      (field, depth) = document.follow(node, path)
      key.push(key_part(document, field, depth, strings))
    }

    entries.push(Entry { node, key })
  }

  entries.sort_by(entry => entry.key[..])
  entries
}

fn key_part(document: Document, field: Size, depth: Size, strings: KeyStrings) -> KeyPart {
  if document.nodes[field].part is :absent { return KeyPart { depth, is_present: false, value: 0 } }
  if document.field_of(field).form is :number(kind) {
    KeyPart { depth, value: u64(document.number_at(field, kind) - kind.lowest) }
  } else if document.nodes[field].part is :name(_) {
    KeyPart { depth, is_name: true, value: u64(document.name_at(field).text) }
  } else {
    KeyPart { depth, is_string: true, value: u64(strings.ranks[field]) }
  }
}

// Returns an entry that has the same key as the one before it.
pub fn find_repeat(sorted: [Entry]) -> Size? {
  claim (result is none) == every i in 1..sorted.size { sorted[i - 1].key != sorted[i].key }

  for i in 1..sorted.size {
    if sorted[i - 1].key == sorted[i].key { return sorted[i].node }
  }

  none
}

// Compares keys from two files, which rank their strings differently. For each string of the second
// file, it has twice the rank of the same string in the first, or an odd number if it lies between.
// Names are compared by their ranks in the glossary.
pub type Scale { positions: List<Int>, glossary: read Glossary }

pub fn Scale.new(before: Document, after: Document, glossary: Glossary) -> Scale {
  olds = before.key_strings[..]
  var positions = List<Int>(), rank: Size = 0
  for field in after.key_strings {
    string = after.bytes_of(field)
    while rank < olds.size and before.bytes_of(olds[rank]) < string { rank += 1 }
    is_in_both = rank < olds.size and before.bytes_of(olds[rank]) == string
    positions.push(if is_in_both { 2 * rank } else { 2 * rank - 1 })
  }

  Scale { positions, glossary }
}

// Says how a key of the first file compares with one from the same list in the second.
pub fn Scale.compare(self, before: [KeyPart], after: [KeyPart]) -> Order {
  for index, first in before {
    second = after[index]
    (first_value, second_value) = if first.is_string and second.is_string {
      (2 * i128(first.value), i128(@positions[Int(second.value)]))
    } else if first.is_name and second.is_name {
      (i128(@glossary.before[Int(first.value)]), i128(@glossary.after[Int(second.value)]))
    } else {
      (i128(first.value), i128(second.value))
    }

    left = (first.depth, first.is_present, first_value)
    right = (second.depth, second.is_present, second_value)
    if left != right {
      return if left < right { :less } else { :greater }
    }
  }

  :equal
}

pub type Order = less | equal | greater
