test "one heavy item stays, and two light ones move past it" {
  items = [Item { rank: 1, size: 2 }, Item { rank: 2, size: 2 }, Item { rank: 0, size: 9 }]
  expect find_steady(items, 3) == [false, false, true]
}

test "an empty item stays if it can" {
  items = [Item { rank: 2, size: 1 }, Item { rank: 0, size: 9 }, Item { rank: 1 }]
  expect find_steady(items, 3) == [false, true, true]
}

type Rank = u8 where it < 12
type Pairs = List<(Rank?, u8)> where it.size <= 9

// Returns the weight of the chosen items, or none if they aren't in order.
fn weight_of(items: [Item], is_chosen: fn(Int) -> Bool) -> Int? {
  var total = 0, last = -1
  for index, item in items {
    if not is_chosen(index) { continue }
    rank = try item.rank
    if rank <= last { return none }
    last = rank
    total += item.size
  }

  total
}

test "no other choice of items in order is heavier" (pairs: Pairs) {
  items = pairs.map(((rank, size)) => Item { rank: rank.map(r => Size(r)), size })
  var best = 0
  for subset in 0..1 << items.size {
    if weight_of(items, index => (subset >> index) & 1 == 1) is some(weight) {
      best = max(best, weight)
    }
  }

  is_steady = find_steady(items, 12)
  expect weight_of(items, index => is_steady[index]) == best
}
