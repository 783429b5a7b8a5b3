import ./document { NodePair }

// Queues a link for each item, which says whether it's keyed and what doubts it raises. Returns the
// items' positions, in the order that their links come out.
fn turns(items: [(Bool, Doubts)]) -> List<Size> {
  var queue = LinkQueue.new(), order = List<Size>()
  for position, (is_keyed, _) in items {
    nodes = NodePair { before: position, after: position }
    queue.push(LinkPair { fields: nodes, targets: nodes, is_keyed })
  }

  while queue.pop_least_doubted(link => items[link.fields.after].1) is some(link) {
    order.push(link.fields.after)
  }

  order
}

test "a link gives way for going against values, or else other links, or else a place" {
  items = [
    (true, Doubts { is_against_values: true }),
    (true, Doubts { is_disputed: true, is_outvoted: true, is_against_place: true }),
    (true, Doubts { is_disputed: true }),
    (true, Doubts { is_outvoted: true, is_against_place: true }),
    (true, Doubts { is_outvoted: true }),
    (true, Doubts { is_against_place: true }),
    (false, Doubts {}),
  ]
  expect turns(items) == [6, 5, 4, 3, 2, 1, 0]
}

test "links in equal doubt keep their order, with the keyed ones first" {
  doubts = Doubts { is_outvoted: each(false, true) }
  expect turns([(false, doubts), (true, doubts), (false, doubts), (true, doubts)]) == [1, 3, 0, 2]
}
