// Compares the texts in a string table, each of which runs from some offset to the next zero. They
// can all overlap, so comparing them byte by byte would be quadratic.
import ./suffixes

pub type Ranking {
  // For each offset, how many different texts are less than the one that starts there.
  pub readonly ranks: List<Size>,

  // The second half has how many bytes each rank's text has in common with the one before. The
  // first half is a segment tree over those, in which item i is the lesser of items 2i and 2i + 1.
  common: List<Size>,
}

pub fn rank(table: [u8]) -> Ranking {
  require table.is_empty() or table.last() == 0

  (ranks, common) = rank_in_order(table, suffixes.sort(table))
  var tree = List.filled(common.size, Size(0)) + common
  for index in reverse 1..common.size { tree[index] = min(tree[2 * index], tree[2 * index + 1]) }
  Ranking { ranks, common: tree }
}

// Returns each offset's rank, and what each rank's text has in common with the one before.
fn rank_in_order(table: [u8], order: [Size]) -> (List<Size>, List<Size>) {
  sizes = common_with_previous(table, order)
  var ranks = List.filled(table.size, Size(0)), common = List<Size>()
  for at in order {
    if common.is_empty() or table[at + sizes[at]] != 0 { common.push(sizes[at]) }
    ranks[at] = common.size - 1
  }

  (ranks, common)
}

// Returns how many bytes the text at each offset has in common with the one before it in `order`.
// That's at most one less than for the offset before, so the work is linear (Kasai's algorithm).
fn common_with_previous(table: [u8], order: [Size]) -> List<Size> {
  var previous = List.filled(table.size, Size(0))
  for index in 1..order.size { previous[order[index]] = order[index - 1] }

  var sizes = List<Size>(), size: Size = 0
  for at, other in previous {
    while table[at + size] != 0 and table[at + size] == table[other + size] { size += 1 }
    sizes.push(size)
    if size > 0 { size -= 1 }
  }

  sizes
}

// Returns how many bytes the texts of two different ranks start with alike.
pub fn Ranking.common_size(self, one: Size, other: Size) -> Size {
  require one != other

  count = @common.size / 2
  var low = count + min(one, other) + 1, high = count + max(one, other)
  var least = min(@common[low], @common[high])
  while low < high {
    least = min(least, min(@common[low], @common[high]))
    low = (low + 1) / 2
    high = (high - 1) / 2
  }

  if low == high { min(least, @common[low]) } else { least }
}
