// Terms for claiming that no meaningful byte is lost between a file and its content. None of this
// runs, and it uses none of the functions that it describes.
import ./document { Document, Node }
import ./layout { Layout }

// A node's children in file order, as the first and the one after the last.
pub spec fn child_range(layout: Layout, node: Node) -> (Int, Int)? {
  match node.part {
    :fields(shape, first) => (first, first + (layout.shapes.get(shape)?.field_count else 0))
    :entries(first, count) => (first, first + count)
    else => none
  }
}

// A node's children, with unordered entries in the order of their keys.
pub spec fn ordered_children(document: Document, node: Int) -> [Int] {
  found = document.nodes.get(node) else return []
  if found.part is :entries(_, _) and document.sorted_lists.get(node) is some(entries) {
    return entries.map(entry => Int(entry.node))
  }

  (first, end) = child_range(document.layout, found) else return []
  range_list(first, end)
}

// The innermost fields of a node, in that order.
pub spec fn leaves(document: Document, node: Int) -> [Node] {
  decreases (max(document.nodes.size - node, 0), 1, 0)

  found = document.nodes.get(node) else return []
  if child_range(document.layout, found) is none { return [found] }
  leaves_below(document, node, ordered_children(document, node).size)
}

// The leaves of a node's first `count` children.
pub spec fn leaves_below(document: Document, node: Int, count: Int) -> [Node] {
  decreases (max(document.nodes.size - node, 0), 0, max(count, 0))

  child = ordered_children(document, node).get(count - 1) else return []
  if child <= node { return [] }
  leaves_below(document, node, count - 1) + leaves(document, child)
}

// What a content keeps of a leaf: a value's own bytes, and only the room of anything else.
pub spec fn kept_bytes(file: [u8], leaf: Node) -> [u8] {
  if leaf.part is :absent or leaf.start > leaf.end { return [] }
  if leaf.part is :value and leaf.end <= file.size { return file[leaf.start..leaf.end] }
  repeated_byte(0, leaf.end - leaf.start)
}

pub spec fn stripped(file: [u8], fields: [Node]) -> [u8] {
  fields.flat_map(leaf => kept_bytes(file, leaf))
}

// The shape and the bytes that a content has to have for a record. All of a pooled one is kept.
pub spec fn essence(document: Document, record: Int) -> (Int, [u8])? {
  opaque

  node = try document.nodes.get(record)
  :fields(shape, _) = node.part else return none
  if (try document.layout.shapes.get(shape)).is_pooled {
    (shape, try document.bytes.slice(node.start, node.end))
  } else {
    (shape, stripped(document.bytes, leaves(document, record)))
  }
}

// Children come after their parents, so that the nodes form trees.
pub spec fn is_forest(document: Document) -> Bool {
  every node in 0..document.nodes.size {
    every child in ordered_children(document, node) { child > node }
  }
}
