// What holds while a file is being read, for the proofs in reader.stet.
part of reader

// Any children of this node are at `limit` or later.
spec fn has_children_from(layout: Layout, node: Node, limit: Int) -> Bool {
  (first, _) = child_range(layout, node) else return true
  first >= limit
}

// `node` has been read, with new nodes for all that's inside it, and no other has changed.
spec fn has_read(layout: Layout, before: [Node], after: [Node], node: Int) -> Bool {
  0 <= node < before.size <= after.size
    and (every i in 0..before.size { i == node or after[i] == before[i] })
    and is_split(layout, after, node)
    and has_children_from(layout, after[node], before.size)
    and are_split(layout, after, before.size, after.size)
}

spec fn Reader.has_same_input(self, earlier: Reader) -> Bool {
  identical(@document.layout, earlier.document.layout)
    and @document.bytes == earlier.document.bytes
    and @document.sorted_lists.size == earlier.document.sorted_lists.size
}

spec fn is_all_split(document: Document) -> Bool {
  are_split(document.layout, document.nodes, 0, document.nodes.size)
}

spec fn Reader.stays_split(self, earlier: Reader) -> Bool {
  @has_same_input(earlier) and (is_all_split(@document) or not is_all_split(earlier.document))
}

spec fn Reader.has_read(self, earlier: Reader, node: Int, start: Int, end: Int) -> Bool {
  has_read(@document.layout, earlier.document.nodes, @document.nodes, node)
    and @has_same_input(earlier)
    and @document.nodes[node].start == start
    and @document.nodes[node].end == end
}

// Of the `count` children of `node`, which are the first new nodes, `done` have been read, up to
// `at`.
spec fn Reader.is_reading(
  self,
  earlier: Reader,
  node: Int,
  count: Int,
  done: Int,
  at: Int,
) -> Bool {
  (layout, nodes, first) = (@document.layout, @document.nodes, earlier.document.nodes.size)
  @has_same_input(earlier)
    and 0 <= node < first
    and 0 <= done <= count <= nodes.size - first
    and (every i in 0..first { i == node or nodes[i] == earlier.document.nodes[i] })
    and fill(nodes, first, first + done, nodes[node].start, at)
    and (every child in first..first + done {
      is_declared(layout, nodes[node], child - first, nodes[child])
        and has_children_from(layout, nodes[child], first + count)
    })
    and (every child in first + done..first + count { nodes[child].part is :value })
    and are_split(layout, nodes, first, first + done)
    and are_split(layout, nodes, first + count, nodes.size)
}
