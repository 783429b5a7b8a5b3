// Sorts the suffixes of a string in linear time, however much it repeats itself. This is induced
// sorting (SA-IS), by Nong, Zhang and Chan.

// Returns the offset of each suffix, in the order of their bytes.
pub fn sort(bytes: [u8]) -> List<Size> { sort_symbols(bytes.map(byte => Size(byte)), 256) }

// A suffix rises if it's less than the next one. A valley rises, and the suffix before it doesn't.
type Sorter {
  symbols: [Size],
  is_rising: List<Bool>,
  buckets: List<Size>,  // where the suffixes that begin with each symbol go, and then the end
}

// The valleys are at most half of the suffixes, and their order gives that of all the others.
fn sort_symbols(symbols: [Size], alphabet_size: Size) -> List<Size> {
  if symbols.is_empty() { return [] }

  sorter = Sorter.new(symbols, alphabet_size)
  var valleys = List<Size>()
  for at in 0..symbols.size {
    if sorter.is_valley(at) { valleys.push(at) }
  }

  (ranks, rank_count) = sorter.rank_pieces(valleys)
  var order = sort_symbols(ranks, rank_count)
  for edit index in order { index = valleys[index] }
  sorter.induce(order)
}

fn Sorter.new(symbols: [Size], alphabet_size: Size) -> Sorter {
  var is_rising = List.filled(symbols.size, false)
  for at in reverse 1..symbols.size {
    (symbol, next) = (symbols[at - 1], symbols[at])
    is_rising[at - 1] = symbol < next or (symbol == next and is_rising[at])
  }

  var buckets = List.filled(alphabet_size + 1, Size(0))
  for symbol in symbols { buckets[symbol + 1] += 1 }
  for symbol in 0..alphabet_size { buckets[symbol + 1] += buckets[symbol] }
  Sorter { symbols, is_rising, buckets }
}

fn Sorter.is_valley(self, at: Size) -> Bool { at > 0 and @is_rising[at] and not @is_rising[at - 1] }

// Returns every suffix in order, if the valleys are. If they aren't, it still sorts each suffix as
// far as its next valley.
fn Sorter.induce(self, valleys: [Size]) -> List<Size> {
  // No suffix comes before the one at 0, so 0 also does for a place that hasn't been filled.
  var order = List.filled(@symbols.size, Size(0)), ends = copy @buckets[1..]
  for at in reverse valleys { put_last(edit order, edit ends[@symbols[at]], at) }

  var starts = copy @buckets
  last: Size = @symbols.size - 1
  put_first(edit order, edit starts[@symbols[last]], last)
  for index in 0..order.size {
    at = order[index] - 1
    if at >= 0 and not @is_rising[at] { put_first(edit order, edit starts[@symbols[at]], at) }
  }

  ends.copy_from(@buckets[1..])
  for index in reverse 0..order.size {
    at = order[index] - 1
    if at >= 0 and @is_rising[at] { put_last(edit order, edit ends[@symbols[at]], at) }
  }

  order
}

fn put_first(edit order: [Size], edit start: Size, at: Size) {
  order[start] = at
  start += 1
}

fn put_last(edit order: [Size], edit end: Size, at: Size) {
  end -= 1
  order[end] = at
}

// A valley's piece runs to the next valley. Returns each one's rank, and how many ranks there are.
fn Sorter.rank_pieces(self, valleys: [Size]) -> (List<Size>, Size) {
  // Valleys are never next to each other, so half of an offset is enough to tell them apart.
  var ranks = List.filled(@symbols.size / 2 + 1, Size(0)), count: Size = 0, previous: Size? = none
  for at in @induce(valleys) {
    if not @is_valley(at) { continue }
    if not (previous is some(other) and @are_same_piece(other, at)) { count += 1 }
    ranks[at / 2] = count - 1
    previous = at
  }

  (valleys.map(at => ranks[at / 2]), count)
}

fn Sorter.are_same_piece(self, one: Size, other: Size) -> Bool {
  for step in 0..@symbols.size - max(one, other) {
    if @symbols[one + step] != @symbols[other + step] { return false }
    if step > 0 and @is_valley(one + step) { return @is_valley(other + step) }
  }

  false
}
