// Compares the texts in a string table, each of which runs from some offset to the next zero. They
// can all overlap, so comparing them byte by byte would be quadratic.
import ./suffixes

pub type Ranking {
  // For each offset, how many different texts are less than the one that starts there.
  pub readonly ranks: List<Size>,

  // The second half has how many bytes each rank's text has in common with the one before. The
  // first half is a segment tree over those, in which item i is the lesser of items 2i and 2i + 1.
  common: List<Size>,
}

// The texts at two offsets have the same bytes, up to and including a zero.
pub spec fn is_same_text(table: [u8], one: Int, other: Int) -> Bool {
  decreases max(table.size - one, 0)

  byte = table.get(one) else return false
  table.get(other) == byte and (byte == 0 or is_same_text(table, one + 1, other + 1))
}

pub fn rank(table: [u8]) -> Ranking {
  require table.is_empty() or table[table.size - 1] == 0
  claim result.ranks.size == table.size
  claim every one in 0..table.size {
    every other in 0..table.size {
      (result.ranks[one] == result.ranks[other]) == is_same_text(table, one, other)
    }
  }

  (ranks, common) = rank_in_order(table, suffixes.sort(table))
  check_ranks(table, ranks, common.size)
  prove every one in 0..table.size {
    every other in 0..table.size {
      (ranks[one] == ranks[other]) == is_same_text(table, one, other)
    }
  } by {
    ranks_tell_texts_apart(table, ranks, one, other)
  }

  var tree = List.filled(common.size, Size(0)) + common
  for index in reverse 1..common.size { tree[index] = min(tree[2 * index], tree[2 * index + 1]) }
  Ranking { ranks, common: tree }
}

// A text is its first byte, and then the text at the next offset, unless that byte is the zero.
spec fn is_ranked_by_first_byte_and_rest(table: [u8], ranks: [Size]) -> Bool {
  ranks.size == table.size
    and (table.size == 0 or table[table.size - 1] == 0)
    and every one in 0..table.size {
      every other in 0..table.size {
        (ranks[one] == ranks[other])
          == (table[one] == table[other]
            and (table[one] == 0 or ranks[one + 1] == ranks[other + 1]))
      }
    }
}

// A fault in the sorting must never make two texts pass for one.
fn check_ranks(table: [u8], ranks: [Size], count: Size) {
  require ranks.size == table.size, table.is_empty() or table[table.size - 1] == 0
  claim is_ranked_by_first_byte_and_rest(table, ranks)

  var by_rank = List.filled(count, (u8(0), Size(0)))
  for at, rank in ranks { by_rank[rank] = first_byte_and_rest(table, ranks, at) }
  for at, rank in ranks {
    invariant every done in 0..at {
      by_rank.get(ranks[done]) is some((byte, rest))
        and byte == table[done]
        and rest == if byte == 0 { 0 } else { ranks[done + 1] }
    }

    if by_rank[rank] != first_byte_and_rest(table, ranks, at) { panic("a rank has one text") }
  }

  for rank in 1..count {
    invariant every lower in 0..rank {
      every higher in lower + 1..rank { by_rank[lower] < by_rank[higher] }
    }

    if by_rank[rank - 1] >= by_rank[rank] { panic("a higher rank has a greater text") }
  }
}

fn first_byte_and_rest(table: [u8], ranks: [Size], at: Size) -> (u8, Size) {
  (table[at], if table[at] == 0 { 0 } else { ranks[at + 1] })
}

proof fn ranks_tell_texts_apart(table: [u8], ranks: [Size], one: Int, other: Int) {
  require is_ranked_by_first_byte_and_rest(table, ranks)
  require 0 <= one < table.size, 0 <= other < table.size
  claim (ranks[one] == ranks[other]) == is_same_text(table, one, other)
  decreases table.size - one

  if table[one] != 0 and table[other] != 0 {
    ranks_tell_texts_apart(table, ranks, one + 1, other + 1)
  }
}

// Returns each offset's rank, and what each rank's text has in common with the one before.
fn rank_in_order(table: [u8], order: [Size]) -> (List<Size>, List<Size>) {
  sizes = common_with_previous(table, order)
  var ranks = List.filled(table.size, Size(0)), common = List<Size>()
  for at in order {
    if common.is_empty() or table[at + sizes[at]] != 0 { common.push(sizes[at]) }
    ranks[at] = common.size - 1
  }

  (ranks, common)
}

// Returns how many bytes the text at each offset has in common with the one before it in `order`.
// That's at most one less than for the offset before, so the work is linear (Kasai's algorithm).
fn common_with_previous(table: [u8], order: [Size]) -> List<Size> {
  var previous = List.filled(table.size, Size(0))
  for index in 1..order.size { previous[order[index]] = order[index - 1] }

  var sizes = List<Size>(), size: Size = 0
  for at, other in previous {
    while table[at + size] != 0 and table[at + size] == table[other + size] { size += 1 }
    sizes.push(size)
    if size > 0 { size -= 1 }
  }

  sizes
}

// Returns how many bytes the texts of two different ranks start with alike.
pub fn Ranking.common_size(self, one: Size, other: Size) -> Size {
  require one != other

  count = @common.size / 2
  var low = count + min(one, other) + 1, high = count + max(one, other)
  var least = min(@common[low], @common[high])
  while low < high {
    least = min(least, min(@common[low], @common[high]))
    low = (low + 1) / 2
    high = (high - 1) / 2
  }

  if low == high { min(least, @common[low]) } else { least }
}
