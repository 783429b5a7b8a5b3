// Decides which items kept their order and which moved, so that as few bytes as possible moved.

// `rank` is the item's position in the old order, if it was there. It's in place if it has the same
// offset in both files, or in both lists.
pub data Item { rank: Size?, size: Size = 0, is_in_place: Bool = false }

// Each field only breaks ties in the one before. The last keeps an empty item from moving for no
// reason.
data Weight { in_place: Int = 0, bytes: Int = 0, items: Int = 0 }

Weight is Ordered

fn Weight.plus(self, item: Item) -> Weight {
  Weight {
    in_place: @in_place + Int(item.is_in_place),
    bytes: @bytes + item.size,
    items: @items + 1,
  }
}

// The heaviest increasing run found so far, and its last item.
data Run { weight: Weight = Weight {}, last: Size? = none }

// Marks the heaviest subsequence whose ranks increase. It takes O(n log n) time.
pub fn find_steady(items: [Item], rank_count: Size) -> List<Bool> {
  if is_in_order(items) { return items.map(item => item.rank is not none) }

  // This is a Fenwick tree, in which a prefix gives the best run that ends below a rank.
  var tree = List.filled(rank_count + 1, Run {})
  var previous = List<Size?>.filled(items.size, none)
  for index, item in items {
    rank = item.rank else continue
    best = best_below(tree, rank)
    previous[index] = best.last
    run = Run { weight: best.weight.plus(item), last: index }
    var at: Int = rank + 1
    while at < tree.size {
      if run.weight > tree[at].weight { tree[at] = run }
      at += at & -at
    }
  }

  var is_steady = List.filled(items.size, false), next = best_below(tree, rank_count).last
  while next is some(index) {
    is_steady[index] = true
    next = previous[index]
  }

  is_steady
}

fn is_in_order(items: [Item]) -> Bool {
  var last = -1
  for item in items {
    rank = item.rank else continue
    if rank <= last { return false }
    last = rank
  }

  true
}

fn best_below(tree: [Run], rank: Size) -> Run {
  var best = Run {}, at: Int = rank
  while at > 0 {
    if tree[at].weight > best.weight { best = tree[at] }
    at &= at - 1
  }

  best
}
