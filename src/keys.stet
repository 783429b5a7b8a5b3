// Turns the key of an unordered entry into bytes that sort as its values do.
import ./document { Document, Entry }

pub fn sorted_entries(document: Document, list: Size) -> List<Entry> {
  paths = document.listing_of(list).key[..]
  children = document.children(list)
  var entries = List<Entry>(), key = List<u8>()
  for node in children.start..children.end {
    key.clear()
    for path in paths {
      (field, depth) = document.follow(node, path)

      // Paths that stop at the same depth stop at the same field, so their values are comparable.
      key.grow_by(depth, 1)
      key.push(0)
      add_value(edit key, document, field)
    }

    entries.push(Entry { node, key })
  }

  entries.sort_by(entry => entry.key[..])
  entries
}

// Returns an entry that has the same key as the one before it.
pub fn find_repeat(sorted: [Entry]) -> Size? {
  claim (result is none) == every i in 1..sorted.size { sorted[i - 1].key != sorted[i].key }

  for i in 1..sorted.size {
    if sorted[i - 1].key == sorted[i].key { return sorted[i].node }
  }

  none
}

fn add_value(edit key: List<u8>, document: Document, field: Size) {
  is_present = document.nodes[field].part is not :absent
  key.push(u8(is_present))
  if not is_present { return }

  if document.field_of(field).form is :number(kind) {
    key.put_be64(u64(document.number_at(field, kind) - kind.lowest))
  } else {
    add_bytes(edit key, document.bytes_of(field))
  }
}

// Zeros are escaped so that 0, 0 can mark the end, and one part of a key can't run into the next.
fn add_bytes(edit key: List<u8>, bytes: [u8]) {
  for byte in bytes {
    key.push(byte)
    if byte == 0 { key.push(1) }
  }

  key.extend([0, 0])
}
