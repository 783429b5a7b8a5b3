// Terms for claiming that no meaningful byte is lost between a file and its content. None of this
// runs, and it uses none of the functions that it describes.
import ./document { Document, Entry, Node }
import ./layout { Field, Layout }

// A node's children in file order, as the first and the one after the last.
pub spec fn child_range(layout: Layout, node: Node) -> (Int, Int)? {
  match node.part {
    :fields(shape, first) => (first, first + (layout.shapes.get(shape)?.field_count else 0))
    :entries(first, count) => (first, first + count)
    else => none
  }
}

// A node's children, with unordered entries in the order of their keys.
pub spec fn ordered_children(document: Document, node: Int) -> [Int] {
  found = document.nodes.get(node) else return []
  if found.part is :entries(_, _) and document.sorted_lists.get(node) is some(entries) {
    return entries.map(entry => Int(entry.node))
  }

  (first, end) = child_range(document.layout, found) else return []
  range_list(first, end)
}

// The innermost fields of a node, in that order.
pub spec fn leaves(document: Document, node: Int) -> [Node] {
  decreases (max(document.nodes.size - node, 0), 1, 0)

  found = document.nodes.get(node) else return []
  if child_range(document.layout, found) is none { return [found] }
  leaves_below(document, node, ordered_children(document, node).size)
}

// The leaves of a node's first `count` children.
pub spec fn leaves_below(document: Document, node: Int, count: Int) -> [Node] {
  decreases (max(document.nodes.size - node, 0), 0, max(count, 0))

  child = ordered_children(document, node).get(count - 1) else return []
  if child <= node { return [] }
  leaves_below(document, node, count - 1) + leaves(document, child)
}

// What a content keeps of a leaf: a value's own bytes, and only the room of anything else.
pub spec fn kept_bytes(file: [u8], leaf: Node) -> [u8] {
  if leaf.part is :absent or leaf.start > leaf.end { return [] }
  if leaf.part is :value and leaf.end <= file.size { return file[leaf.start..leaf.end] }
  repeated_byte(0, leaf.end - leaf.start)
}

pub spec fn stripped(file: [u8], fields: [Node]) -> [u8] {
  fields.flat_map(leaf => kept_bytes(file, leaf))
}

// The shape, the bytes and any fixed offset that a content has to have for a record. All of a
// pooled one is kept, and it's never fixed.
pub spec fn essence(document: Document, record: Int) -> (Int, [u8], Int?)? {
  opaque

  node = try document.nodes.get(record)
  :fields(shape, _) = node.part else return none
  if (try document.layout.shapes.get(shape)).is_pooled {
    (shape, try document.bytes.slice(node.start, node.end), none)
  } else {
    offset: Int? = if document.fixed.has(record) { node.start } else { none }
    (shape, stripped(document.bytes, leaves(document, record)), offset)
  }
}

// For each record of one file, the other has one of the same kind with the same values. If
// either is fixed, both are, at the same offset.
pub spec fn has_twins_in(document: Document, other: Document) -> Bool {
  every record in document.records {
    essence(document, record) is not none
      and any twin in other.records { essence(other, twin) == essence(document, record) }
  }
}

// Children come after their parents, so that the nodes form trees.
pub spec fn is_forest(document: Document) -> Bool {
  every node in 0..document.nodes.size {
    every child in ordered_children(document, node) { child > node }
  }
}

// A field is taken for what the layout declares, and a number for as many bytes as its kind has. So
// nothing but declared padding is padding, and a plain value is never an offset or a label.
pub spec fn suits(field: Field, node: Node) -> Bool {
  size = node.end - node.start
  if node.part is :absent { return size == 0 and field.condition is not none }
  match field.form {
    :number(kind) | :constant(kind, _) => node.part is :value and size == kind.size
    :array(_, _) | :text(_) => node.part is :value
    :padding(:fixed(declared)) => node.part is :padding and size == declared
    :padding(_) => node.part is :padding
    :file_size(kind) => node.part is :file_size and size == kind.size
    :link(link) => node.part is :value | :link(_) and size == link.kind.size
    :name(kind, _) => node.part is :name(_) and size == kind.size
    :id(kind, _) => node.part is :value | :id and size == kind.size
    :reference(kind, _) => node.part is :value | :reference(_) and size == kind.size
    :nested(instance) => node.part is :fields(shape, _) and shape == instance.shape
    :list(_) => node.part is :entries(_, _)
  }
}

// The nodes from `first` to `end` lie end to end, and cover the bytes from `from` to `to`.
pub spec fn fill(nodes: [Node], first: Int, end: Int, from: Int, to: Int) -> Bool {
  0 <= first <= end <= nodes.size
    and to == (if first == end { from } else { nodes[end - 1].end })
    and every i in first..end {
      nodes[i].start == if i == first { from } else { nodes[i - 1].end }
    }
}

// A node's children come after it, fill it, and are what the layout declares.
pub spec fn is_split(layout: Layout, nodes: [Node], index: Int) -> Bool {
  node = nodes.get(index) else return false
  (first, end) = child_range(layout, node) else return true
  index < first
    and fill(nodes, first, end, node.start, node.end)
    and every child in first..end { is_declared(layout, node, child - first, nodes[child]) }
}

pub spec fn is_declared(layout: Layout, parent: Node, position: Int, child: Node) -> Bool {
  :fields(shape, _) = parent.part else return child.part is :fields(_, _)
  layout.shapes.get(shape) is some(found)
    and layout.fields.get(found.first_field + position) is some(field)
    and suits(field, child)
}

pub spec fn are_split(layout: Layout, nodes: [Node], first: Int, end: Int) -> Bool {
  every index in first..end { is_split(layout, nodes, index) }
}

// Only ranks have changed, and where links and references lead.
pub spec fn are_alike(before: [Node], after: [Node]) -> Bool {
  before.size == after.size and every i, node in before {
    after[i].start == node.start and after[i].end == node.end and match node.part {
      :link(_) => after[i].part is :link(_)
      :reference(_) => after[i].part is :reference(_)
      else => after[i].part == node.part
    }
  }
}

// These are a list's entries, in some order.
pub spec fn are_entries_of(layout: Layout, list: Node, entries: [Entry]) -> Bool {
  (first, end) = child_range(layout, list) else return true
  is_permutation(entries.map(entry => Int(entry.node)), range_list(first, end))
}

// No byte of a record has been lost in splitting it up, and no entry in sorting a list.
pub spec fn is_whole(document: Document) -> Bool {
  are_split(document.layout, document.nodes, 0, document.nodes.size)
    and every list, entries in document.sorted_lists {
      list < document.nodes.size and are_entries_of(document.layout, document.nodes[list], entries)
    }
}

pub spec fn is_outside_records(document: Document, start: Int, end: Int) -> Bool {
  every record in document.records {
    if document.nodes.get(record) is some(node) {
      node.end <= start or end <= node.start or node.start == node.end
    }
  }
}

pub spec fn is_declared_gap(layout: Layout, file: [u8], start: Int, end: Int) -> Bool {
  layout.gaps is some(gaps)
    and (end - start <= gaps.max_stray or every at in start..end { file.get(at) == gaps.fill })
}

// Every run of bytes before `limit` that's in no record is one that the layout calls padding.
pub spec fn has_only_declared_gaps(document: Document, limit: Int) -> Bool {
  every start in 0..limit {
    every end in start + 1..=document.bytes.size {
      if is_outside_records(document, start, end) {
        is_declared_gap(document.layout, document.bytes, start, end)
      }
    }
  }
}

pub proof fn whole_is_forest(document: Document) {
  require is_whole(document)
  claim is_forest(document)
}

// So what a content keeps of a record's leaves accounts for every byte of the record.
pub proof fn each_byte_is_in_a_leaf(document: Document, node: Int, at: Int) {
  require is_whole(document), 0 <= node < document.nodes.size
  require document.nodes[node].start <= at < document.nodes[node].end
  claim any leaf in leaves(document, node) { leaf.start <= at < leaf.end }
  decreases document.nodes.size - node

  if child_range(document.layout, document.nodes[node]) is some((first, end)) {
    whole_is_forest(document)
    one_covers(document.nodes, first, end, document.nodes[node].start, document.nodes[node].end, at)
    children = ordered_children(document, node)
    prove every child in first..end { children.has(child) } by {
      prove range_list(first, end)[child - first] == child
    }

    if children.find_where(
      child => document.nodes.get(child) is some(found) and found.start <= at < found.end
    ) is some(index) {
      each_byte_is_in_a_leaf(document, children[index], at)
      has_leaves_of_child(document, node, index, children.size)
    }
  }
}

proof fn one_covers(nodes: [Node], first: Int, end: Int, from: Int, to: Int, at: Int) {
  require fill(nodes, first, end, from, to), from <= at < to
  claim any i in first..end { nodes[i].start <= at < nodes[i].end }
  decreases end - first

  if at < nodes[end - 1].start {
    one_covers(nodes, first, end - 1, from, nodes[end - 1].start, at)
  }
}

proof fn has_leaves_of_child(document: Document, node: Int, index: Int, count: Int) {
  require is_forest(document), 0 <= index < count <= ordered_children(document, node).size
  claim every leaf in leaves(document, ordered_children(document, node)[index]) {
    leaves_below(document, node, count).has(leaf)
  }

  decreases count

  if index < count - 1 { has_leaves_of_child(document, node, index, count - 1) }
}
