// Finds the text that each name stands for. Any number of names can overlap in one long text, so
// each has its text's rank, and no name is copied or compared byte by byte.
import ./number { Number }
import ./texts { Ranking }

pub data Names {
  all: List<Name> = [],
  tables: List<Excerpt> = [],  // those that names lead to, each as far as its last zero
  texts: List<Excerpt> = [],   // each different text without its zero, in the order of their bytes
}

// `table` is a node, and `text` is an index in `Names.texts`. `lowest_offset` is the first in that
// table that stands for the same text.
pub data Name { table: Size, text: Size, lowest_offset: Size }

// `start` is where the bytes are once the tables have been joined end to end.
pub data Excerpt { start: Size, bytes: [u8] }

fn Excerpt.end(self) -> Size { @start + @bytes.size }

fn joined(tables: [Excerpt]) -> List<u8> {
  var bytes = List<u8>()
  for table in tables { bytes.extend(table.bytes) }
  bytes
}

pub fn Names.text_of(self, name: Size) -> [u8] { @texts[@all[name].text].bytes }

pub type Builder {
  tables: List<Excerpt> = [],
  by_node: Map<Size, Size> = Map(),  // each table's index
  uses: List<Use> = [],
}

data Use { node: Size, table: Size, offset: Size }

pub fn Builder.new() -> Builder { Builder {} }

// Adds the next name, given its table's node and bytes. Returns false if no text is at its offset.
pub fn Builder.add(edit self, node: Size, bytes: [u8], offset: Number) -> Bool {
  from bytes

  table = @by_node.get_or_insert(node, @tables.size)
  if table == @tables.size {
    size = if bytes.find_last(0) is some(last) { last + 1 } else { 0 }
    @tables.push(Excerpt { start: @tables.last()?.end() else 0, bytes: bytes[..size] })
  }

  if not 0 <= offset < @tables[table].bytes.size { return false }
  @uses.push(Use { node, table, offset: Size(offset) })
  true
}

fn Builder.start_of(self, name: Use) -> Size { @tables[name.table].start + name.offset }

pub fn Builder.finish(self) -> Names {
  if @uses.is_empty() { return Names {} }

  bytes = joined(@tables)
  ranking = texts.rank(bytes)
  ranks = ranking.ranks[..]
  lowest = lowest_offsets(ranks, @tables)
  zeros = find_zeros(bytes)

  // One name for each different text.
  var examples = copy @uses
  examples.sort_by_int(name => ranks[@start_of(name)])
  examples.dedup_by(name => ranks[@start_of(name)])
  used_ranks = examples.map(name => ranks[@start_of(name)])

  Names {
    all: @uses.map(name => Name {
      table: name.node,
      text: used_ranks.partition_point(rank => rank < ranks[@start_of(name)]),
      lowest_offset: lowest[@start_of(name)],
    }),
    tables: @tables,
    texts: examples.map(name => {
      start = @start_of(name)
      size = zeros[zeros.partition_point(zero => zero < start)] - start
      Excerpt { start, bytes: @tables[name.table].bytes[name.offset..name.offset + size] }
    }),
  }
}

// Returns, for each place in the joined tables, the first offset in its table that has its rank.
fn lowest_offsets(ranks: [Size], tables: [Excerpt]) -> List<Size> {
  var by_rank = List.filled(ranks.size, Size(0)), lowest = List<Size>()
  for table in tables {
    lowest.extend(first_copies(ranks[table.start..table.end()], edit by_rank))
  }

  lowest
}

// `by_rank` is only room to work in, so that a small table doesn't pay for all the ranks.
fn first_copies(ranks: [Size], edit by_rank: [Size]) -> List<Size> {
  claim result.size == ranks.size
  claim every offset, first in result {
    first <= offset and ranks[first] == ranks[offset] and not ranks[..first].has(ranks[offset])
  }

  for offset, rank in reverse ranks {
    invariant every later in offset..ranks.size {
      by_rank.get(ranks[later]) is some(first)
        and offset <= first <= later
        and ranks[first] == ranks[later]
        and every other in offset..first { ranks[other] != ranks[later] }
    }

    by_rank[rank] = offset
  }

  ranks.map(rank => by_rank[rank])
}

fn find_zeros(bytes: [u8]) -> List<Size> {
  var zeros = List<Size>()
  for at, byte in bytes {
    if byte == 0 { zeros.push(at) }
  }

  zeros
}

// Ranks the texts of two files together. Each list is by index in that file's `Names.texts`.
pub type Glossary {
  ranking: Ranking,
  pub readonly before: List<Size>,
  pub readonly after: List<Size>,
}

pub fn Glossary.new(before: Names, after: Names) -> Glossary {
  ranking = texts.rank(joined(before.tables + after.tables))
  after_start = before.tables.last()?.end() else 0
  Glossary {
    before: before.texts.map(text => ranking.ranks[text.start]),
    after: after.texts.map(text => ranking.ranks[after_start + text.start]),
    ranking,
  }
}

// Returns the first byte at which two names' texts differ, or none if they're the same text.
pub fn Glossary.first_difference(self, before: Name, after: Name) -> Size? {
  (one, other) = (@before[before.text], @after[after.text])
  if one == other { none } else { @ranking.common_size(one, other) }
}
